// The knitpass command. This is the only module that reads or writes files.
import cli
import io
import system
import ./chart

// Splits a color chart into needle selections for a knitting machine with two beds.
type Command =
  | split(chart: cli.FileOrDash)  // read a chart, and say how large it is

Command is cli.Cli

// Each case holds the message for the user.
type Failure = bad_input(Text) | unreadable(Text)

fn read_input(file: cli.FileOrDash) -> List<u8> {
  io.reader_or_stdin(file.path()).read_all() catch e { fail Failure.unreadable("{e}") }
}

fn split_chart(file: cli.FileOrDash) {
  text = read_input(file)
  design = chart.parse(text) catch e { fail Failure.bad_input("{file.text()}: {e}") }
  Console.print("{design.width} x {design.height} stitches")
}

fn report_error(exit_code: u8, message: Str) -> u8 {
  io.report(exit_code, "knitpass: {system.unquoted_line(message)}")
}

fn run(command: Command) {
  match command {
    :split(file) => split_chart(file)
  }
}

fn main() -> u8 {
  command = cli.read<Command>("knitpass") catch e { return cli.report(e) }
  run(command) catch failure {
    return match failure {
      :bad_input(message) => report_error(1, message)
      :unreadable(message) => report_error(2, message)
    }
  }

  0
}
