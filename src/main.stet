// The knitpass command.
import cli
import io
import system
import ./backing { Backing }
import ./chart { Chart, Invalid }
import ./failure { Failure }
import ./input { Input }
import ./job { Job, Summary }
import ./output { Output }
import ./pace { Pace }
import ./pass_file { Damaged }
import ./printer { View }
import ./source { Source, Unreadable }
import ./tiling { OnAir, Tiling, TooLarge }

// Splits a color chart into needle selections for a knitting machine with two beds.
type Command =
  | split(chart: cli.FileOrDash, SplitOptions)  // write the passes that knit a chart
  | replay(passes: cli.FileOrDash, ReplayOptions)  // print the chart that some passes knit
  | list(passes: cli.FileOrDash)  // print each move, and the needles that it selects

data SplitOptions {
  out: cli.File,                 // where to write the passes
  preview: cli.File?,            // where to draw both faces of the knitted fabric
  backing: Backing = :birdseye,  // the pattern on the back
  repeat: Tiling = tiling.once,  // knit the chart A times across and U times up, as one piece
}

data ReplayOptions {
  back: Bool,  // print the backing instead
}

Command is cli.Cli

SplitOptions is cli.Cli {
  out as "-o --out PASSES",
  preview as "-p --preview PNG",
  backing as "--backing",
  repeat as "--repeat AxU"
}

fn SplitOptions.job(self) -> Job {
  Job {
    pattern: @backing,
    out: Output { path: @out.path(), option: "--out" },
    picture: @preview.map(file => Output { path: file.path(), option: "--preview" }),
  }
}

fn split_chart(file: cli.FileOrDash, options: SplitOptions) {
  input = Input.open(file)
  job = options.job()
  job.check_outputs(input.stat)
  summary = if options.repeat == tiling.once {
    split_as_written(input, job)
  } else {
    split_parsed(read_repeated(input, options.repeat), job)
  }

  io.print_error("{summary}")
}

// A tidy chart is split where it lies, and only any other is parsed whole.
fn split_as_written(input: Input, job: Job) -> Summary {
  summary = job.split_if_tidy(input.source) catch trouble {
    // The split may have stopped short of a mistake in the chart, which is reported first.
    _ = read_chart(input)
    fail trouble
  }

  summary else split_parsed(read_chart(input), job)
}

fn split_parsed(take design: Chart, job: Job) -> Summary {
  text = Source.of_bytes(design.to_text())
  drop(design)  // It's as large as its text, so it's freed before the split.
  job.split_if_tidy(text) else panic("a chart's own text is tidy")
}

fn read_chart(input: Input) -> Chart { parse_chart(input, input.read_all().bytes()) }

fn read_repeated(input: Input, repeat: Tiling) -> Chart {
  text = input.read_all()
  motif = parse_chart(input, text.bytes())
  repeat.lay_out(motif) catch e {
    match e {
      TooLarge(size) => fail Failure.cannot_start("{size}")
      OnAir { column } => {
        fault = Invalid { line: chart.bottom_line(text.bytes()), problem: :on_air_at_join(column) }
        fail input.refusal("{fault}")
      }
    }
  }
}

fn parse_chart(input: Input, text: [u8]) -> Chart {
  chart.parse(text) catch fault { fail input.refusal("{fault}") }
}

fn print(file: cli.FileOrDash, view: View) {
  input = Input.open(file)
  pace = Pace(input.source.size())
  printer.print(
    input.source,
    view,
    pace,
    (),
    (edit _, text) => io.with_stdout(add => add(text)),
  ) catch e {
    match e {
      Damaged(fault) => fail input.refusal("{fault}")
      Unreadable(failure) => fail failure
      io.Error(reason) => fail Failure.write_failed("{reason}")
    }
  }
}

fn report_error(exit_code: u8, message: Str) -> u8 {
  io.report(exit_code, "knitpass: {system.unquoted_line(message)}")
}

fn run(command: Command) {
  match command {
    :split(file, options) => split_chart(file, options)
    :replay(file, options) => print(file, :knitted(if options.back { :back } else { :front }))
    :list(file) => print(file, :moves)
  }
}

pub fn main() -> u8 {
  command = cli.read<Command>("knitpass") catch e { return cli.report(e) }
  run(command) catch failure {
    return match failure {
      Failure(:bad_input(message)) => report_error(1, message)
      Failure(:cannot_start(message)) => report_error(2, message)
      Unreadable(input) => report_error(2, input.reason)
      Failure(:write_failed(message)) => report_error(3, message)
    }
  }

  0
}
