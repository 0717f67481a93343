// The knitpass command.
import cli
import io
import system
import ./backing { Backing }
import ./chart { Chart, Invalid }
import ./failure { Failure }
import ./output { Output, Saved }
import ./pace { Pace }
import ./pass_file { Damaged }
import ./preview
import ./printer { View }
import ./schedule { Counts }
import ./sheet { Sheet, Untidy }
import ./source { Source, Unreadable }
import ./splitter
import ./survey
import ./tiling { OnAir, Tiling, TooLarge }

// Splits a color chart into needle selections for a knitting machine with two beds.
type Command =
  | split(chart: cli.FileOrDash, SplitOptions)  // write the passes that knit a chart
  | replay(passes: cli.FileOrDash, ReplayOptions)  // print the chart that some passes knit
  | list(passes: cli.FileOrDash)  // print each move, and the needles that it selects

data SplitOptions {
  out: cli.File,                 // where to write the passes
  preview: cli.File?,            // where to draw both faces of the knitted fabric
  backing: Backing = :birdseye,  // the pattern on the back
  repeat: Tiling = tiling.once,  // knit the chart A times across and U times up, as one piece
}

data ReplayOptions {
  back: Bool,  // print the backing instead
}

Command is cli.Cli

SplitOptions is cli.Cli {
  out as "-o --out PASSES",
  preview as "-p --preview PNG",
  backing as "--backing",
  repeat as "--repeat AxU"
}

// `stat` says which file it is, even if standard input was redirected from it.
data Input { source: Source, stat: io.Stat? }

fn open_input(file: cli.FileOrDash) -> Input {
  open_path_or_stdin(file.path()) catch e { fail Failure.cannot_start("{e}") }
}

fn open_path_or_stdin(file: Path?) -> Input {
  if file is some(path) {
    return Input { source: Source.of(io.open(path)), stat: io.stat(path) }
  }

  redirected = io.open_stdin() else return Input { source: :memory(io.read_stdin()), stat: none }
  stat = redirected.stat()
  Input { source: Source.of(redirected), stat }
}

fn SplitOptions.passes(self) -> Output { Output { path: @out.path(), option: "--out" } }

fn SplitOptions.picture(self) -> Output? {
  Output { path: (try @preview).path(), option: "--preview" }
}

fn split_chart(file: cli.FileOrDash, options: SplitOptions) {
  input = open_input(file)
  out = options.passes()
  out.refuse_same_file(input.stat, "--out is the chart itself")
  out.refuse_users_file()
  if options.picture() is some(picture) {
    picture.refuse_same_file(input.stat, "--preview is the chart itself")
    picture.refuse_users_file()
    out.refuse_one_file(picture)
  }

  if options.repeat != tiling.once {
    text = read_piece(file, input.source, options.repeat).to_text()
    return split_own_text(text, options)
  }

  split_tidy(input.source, options) catch e {
    // A mistake in the chart is reported before any trouble with the output.
    design = read_piece(file, input.source, tiling.once)
    match e {
      Untidy(_) => split_own_text(design.to_text(), options)
      Failure(failure) => fail failure
      Unreadable(failure) => fail failure
    }
  }
}

fn read_piece(file: cli.FileOrDash, text: Source, repeat: Tiling) -> Chart {
  whole = text.window(0, text.size())
  motif = chart.parse(whole.bytes()) catch e { fail Failure.bad_input("{file.text()}: {e}") }
  if repeat == tiling.once { return motif }

  repeat.lay_out(motif) catch e {
    match e {
      TooLarge(size) => fail Failure.cannot_start("{size}")
      OnAir { column } => {
        fault = Invalid { line: chart.bottom_line(whole.bytes()), problem: :on_air_at_join(column) }
        fail Failure.bad_input("{file.text()}: {fault}")
      }
    }
  }
}

// For the text that a good chart was written as.
fn split_own_text(take text: List<u8>, options: SplitOptions) {
  split_tidy(:memory(text), options) catch Untidy(_) { panic("a chart's own text is tidy") }
}

// If the text is untidy, this fails and has saved nothing.
fn split_tidy(text: Source, options: SplitOptions) {
  design = Sheet.of(text)
  pace = Pace(text.size())
  out = options.passes()
  var counts = Counts {}
  is_streamed = pace.is_shared and options.preview is none and splitter.has_short_rounds(design)
  if is_streamed and out.is_replaced() {
    out.save_with((edit writer, watch) => {
      counts = splitter.split(
        text,
        design,
        options.backing,
        pace,
        () => watch.check(),
        bytes => writer.add(bytes),
      )
    })
  } else {
    var passes = List<u8>()
    passes.reserve(text.size())
    counts = splitter.split(text, design, options.backing, pace, bytes => passes.extend(bytes))
    if options.picture() is some(picture) {
      save_with_preview(passes, out, picture)
    } else {
      out.save(passes)
    }
  }

  passes = counts.passes.with_noun("pass", "passes")
  empty_moves = counts.empty_moves.with_noun("empty move", "empty moves")
  io.print_error("{design.width} x {design.height} stitches, {passes}, {empty_moves}")
}

fn save_with_preview(take passes: List<u8>, out: Output, picture: Output) {
  // A file may have turned up there during a long split.
  picture.refuse_users_file()

  made = Source.memory(passes)
  :memory(bytes) = made else panic("the passes are in memory")
  png = out.save_beside(bytes, () => draw(made))

  // Two names for a new file can only be told from two files once it exists.
  out.refuse_one_file(picture)
  drawn = png else fail Failure.write_failed("the preview is too large for a PNG file")
  picture.save(drawn)
  output.keep_together(Saved { output: out, bytes }, Saved { output: picture, bytes: drawn })
}

// Returns none if the picture is too large.
fn draw(passes: Source) -> List<u8>? {
  checked = survey.of(passes, :knitting, Pace.alone()) catch e {
    panic("the machine refused the passes: {e}")
  }

  preview.to_png(passes, checked) catch preview.TooLarge(_) { return none }
}

fn print(file: cli.FileOrDash, view: View) {
  input = open_input(file)
  pace = Pace(input.source.size())
  printer.print(
    input.source,
    view,
    pace,
    (),
    (edit _, text) => io.with_stdout(add => add(text)),
  ) catch e {
    match e {
      Damaged(fault) => fail Failure.bad_input("{file.text()}: {fault}")
      Unreadable(failure) => fail failure
      io.Error(reason) => fail Failure.write_failed("{reason}")
    }
  }
}

fn report_error(exit_code: u8, message: Str) -> u8 {
  io.report(exit_code, "knitpass: {system.unquoted_line(message)}")
}

fn run(command: Command) {
  match command {
    :split(file, options) => split_chart(file, options)
    :replay(file, options) => print(file, :knitted(if options.back { :back } else { :front }))
    :list(file) => print(file, :moves)
  }
}

fn main() -> u8 {
  command = cli.read<Command>("knitpass") catch e { return cli.report(e) }
  run(command) catch failure {
    return match failure {
      Failure(:bad_input(message)) => report_error(1, message)
      Failure(:cannot_start(message)) => report_error(2, message)
      Unreadable(input) => report_error(2, input.reason)
      Failure(:write_failed(message)) => report_error(3, message)
    }
  }

  0
}
