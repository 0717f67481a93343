// Judges what an output may overwrite.

import io
import ./failure { Failure }
import ./output { Output, failed }
import ./pass_file
import ./png

// `chart` is the file that the chart comes from, if there is one.
pub fn refuse_chart(target: Output, chart: io.Stat?) {
  if leads_to(target, chart) {
    fail Failure.cannot_start("{target.option} is the chart itself")
  }
}

pub fn refuse_same_file(first: Output, second: Output) {
  // Another split may replace the first file, and its next file could then get the same number,
  // unless this one is held open.
  held = first.open()
  stat = if held is some(file) {
    file.stat() catch e { fail failed(e) }
  } else {
    first.stat()
  }

  if leads_to(second, stat) {
    fail Failure.cannot_start("{first.option} and {second.option} are the same file")
  }
}

fn leads_to(target: Output, stat: io.Stat?) -> Bool {
  stat is some(file) and target.stat() is some(found) and file.is_same_file(found)
}

// Refuses an ordinary file, unless it's empty, a pass file or a PNG.
pub fn refuse_users_file(target: Output) {
  if target.stat()?.kind != :file { return }

  var start = List.filled(max(pass_file.magic.size, png.magic.size), u8(0))
  size = io.open(target.path).read_at(0, edit start) catch e { fail failed(e) }
  if not is_expendable(start[..size]) {
    fail Failure.cannot_start(
      "{target.option} would overwrite a file that is neither passes nor a PNG"
    )
  }
}

// Whether a file that starts with these bytes may be replaced. A damaged output still may.
fn is_expendable(start: [u8]) -> Bool {
  start.is_empty() or start.starts_with(pass_file.magic) or start.starts_with(png.magic)
}
