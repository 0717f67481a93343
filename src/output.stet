// A name that `split` writes to, and what's there now. This module only looks.

import io
import system { Disk }
import ./failure { Failure }

// `option` is the one that named it.
pub data Output { path: Path, option: Text }

// The failure for any trouble with an output's file, even in reading it.
pub fn failed(error: io.Error) -> Failure { :write_failed("{error}") }

pub fn Output.stat(self) -> io.Stat? {
  io.stat(@path) catch e { fail failed(e) }
}

// Returns none unless it's an ordinary file that may be read.
pub fn Output.open(self) -> io.File? {
  if @stat()?.kind != :file { return none }

  io.open(@path) catch e {
    if e.reason is :missing | :denied { return none } else { fail failed(e) }
  }
}

// Whether it's saved all or nothing, by a hidden file that's renamed. What's written to anything
// else, such as a pipe or a redirected /dev/stdout, can't be taken back.
pub fn Output.is_saved_by_rename(self) -> Bool {
  stat = io.stat_no_follow(@path) catch e { fail failed(e) }
  match stat?.kind else :file {
    :file => true
    :link => (@stat()?.kind else :file) == :file and Disk.save_target(@path) is :other(_)
    else => false
  }
}
