// The file that a command reads, or its standard input.

import cli
import io
import ./failure { Failure }
import ./source { Source, Window }

// `name` is what the command line calls it. `stat` says which file it is, even if standard input
// was redirected from it.
pub data Input { name: Text, source: Source, stat: io.Stat? }

pub fn Input.open(file: cli.FileOrDash) -> Input {
  open_path_or_stdin("{file.text()}", file.path()) catch e { fail Failure.cannot_start("{e}") }
}

fn open_path_or_stdin(take name: Text, file: Path?) -> Input {
  if file is some(path) {
    return Input { name, source: Source.of(io.open(path)), stat: io.stat(path) }
  }

  redirected = io.open_stdin()
    else return Input { name, source: Source.of_bytes(io.read_stdin()), stat: none }
  stat = redirected.stat()
  Input { name, source: Source.of(redirected), stat }
}

pub fn Input.read_all(self) -> Window { @source.window(0, @source.size()) }

// The failure for a fault in what it holds.
pub fn Input.refusal(self, fault: Str) -> Failure { :bad_input("{@name}: {fault}") }
