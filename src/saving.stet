// Writes an output. No other module writes a file.

import file_changes { Writer }
import io
import ./output { Output, failed }
import ./overwriting
import ./signals { Watch }

// Saves bytes to an output of any kind.
pub fn save(target: Output, bytes: [u8]) {
  if not target.is_saved_by_rename() { return write_directly(target, bytes) }

  signals.hold_back(watch => save_by_rename(target, bytes, watch))
}

// For an output that isn't saved by a rename, such as a pipe.
pub fn write_directly(target: Output, bytes: [u8]) {
  io.save_or_print(target.path, add => add(bytes)) catch e { fail failed(e) }
}

pub fn save_by_rename(target: Output, bytes: [u8], watch: Watch) {
  stream_by_rename(
    target,
    watch,
    (edit writer) => for part in bytes.chunks(1 << 20) {
      watch.check()
      writer.add(part)
    },
  )
}

// Has `fill` write a hidden file, which then takes the output's name. `fill` has to check the watch
// often, since after a signal the hidden file is only removed once `fill` has failed.
pub fn stream_by_rename<E>(target: Output, watch: Watch, fill: fn(edit Writer) fails E | io.Error) {
  file_changes.save_by_writer(target.path, (edit writer) => {
    fill(edit writer)

    // Someone may have saved a file at this name meanwhile, so look again when all that's left to
    // do is the rename.
    watch.cancel(() => writer.sync())
    overwriting.refuse_users_file(target)
  }) catch io.Error(e) {
    fail failed(e)
  }
}
