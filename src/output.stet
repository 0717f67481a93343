// Saves what `split` makes. No other module writes a file.

import file_changes { Writer }
import io
import system { Disk }
import ./failure { Failure }
import ./pass_file
import ./png

// `option` is the one that named it.
pub data Output { path: Path, option: Text }

// Whether a file that starts with these bytes may be replaced. A damaged output still may.
fn is_expendable(start: [u8]) -> Bool {
  start.is_empty() or start.starts_with(pass_file.magic) or start.starts_with(png.magic)
}

fn Output.stat(self) -> io.Stat? {
  io.stat(@path) catch e { fail Failure.write_failed("{e}") }
}

pub fn Output.refuse_same_file(self, kept: io.Stat?, message: Str) {
  if kept is some(file) and @stat() is some(target) and file.is_same_file(target) {
    fail Failure.cannot_start(message)
  }
}

pub fn Output.refuse_one_file(self, other: Output) {
  other.refuse_same_file(@stat(), "{@option} and {other.option} are the same file")
}

pub fn Output.refuse_users_file(self) {
  if @stat()?.kind != :file { return }

  var start = List.filled(max(pass_file.magic.size, png.magic.size), u8(0))
  size = io.open(@path).read_at(0, edit start) catch e { fail Failure.write_failed("{e}") }
  if not is_expendable(start[..size]) {
    fail Failure.cannot_start("{@option} would overwrite a file that is neither passes nor a PNG")
  }
}

// Whether it's saved all or nothing, by a hidden file that's renamed. What's written to anything
// else, such as a pipe or a redirected /dev/stdout, can't be taken back.
pub fn Output.is_replaced(self) -> Bool {
  stat = io.stat_no_follow(@path) catch e { fail Failure.write_failed("{e}") }
  match stat?.kind else :file {
    :file => true
    :link => (@stat()?.kind else :file) == :file and Disk.save_target(@path) is :other(_)
    else => false
  }
}

pub fn Output.save(self, bytes: [u8]) {
  if @is_replaced() { return @replace((edit writer) => writer.add(bytes)) }

  io.save_or_print(@path, add => add(bytes)) catch e { fail Failure.write_failed("{e}") }
}

// For an output that `is_replaced`.
pub fn Output.replace<E>(self, fill: fn(edit Writer) fails E | io.Error) {
  file_changes.save_by_writer(@path, (edit writer) => {
    fill(edit writer)

    // Someone may have saved a file at this name meanwhile, so look again when all that's left to
    // do is the rename.
    writer.sync()
    @refuse_users_file()
  }) catch io.Error(e) {
    fail Failure.write_failed("{e}")
  }
}
