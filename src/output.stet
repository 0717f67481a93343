// Saves what `split` makes. No other module writes a file.

import cores
import file_changes { Writer }
import io
import system { Disk }
import tasks
import ./failure { Failure }
import ./pass_file
import ./png
import ./signals { Watch }

// `option` is the one that named it.
pub data Output { path: Path, option: Text }

// Whether a file that starts with these bytes may be replaced. A damaged output still may.
fn is_expendable(start: [u8]) -> Bool {
  start.is_empty() or start.starts_with(pass_file.magic) or start.starts_with(png.magic)
}

fn failed(error: io.Error) -> Failure { :write_failed("{error}") }

fn Output.stat(self) -> io.Stat? {
  io.stat(@path) catch e { fail failed(e) }
}

// Returns none unless it's an ordinary file that may be read.
fn Output.open(self) -> io.File? {
  if @stat()?.kind != :file { return none }

  io.open(@path) catch e {
    if e.reason is :missing | :denied { return none } else { fail failed(e) }
  }
}

pub fn Output.refuse_same_file(self, kept: io.Stat?, message: Str) {
  if kept is some(file) and @stat() is some(target) and file.is_same_file(target) {
    fail Failure.cannot_start(message)
  }
}

pub fn Output.refuse_one_file(self, other: Output) {
  // Another split may replace this file, and its next file could then get the same number, unless
  // this one is held open.
  held = @open()
  stat = if held is some(file) {
    file.stat() catch e { fail failed(e) }
  } else {
    @stat()
  }

  other.refuse_same_file(stat, "{@option} and {other.option} are the same file")
}

pub fn Output.refuse_users_file(self) {
  if @stat()?.kind != :file { return }

  var start = List.filled(max(pass_file.magic.size, png.magic.size), u8(0))
  size = io.open(@path).read_at(0, edit start) catch e { fail failed(e) }
  if not is_expendable(start[..size]) {
    fail Failure.cannot_start("{@option} would overwrite a file that is neither passes nor a PNG")
  }
}

// Whether it's saved all or nothing, by a hidden file that's renamed. What's written to anything
// else, such as a pipe or a redirected /dev/stdout, can't be taken back.
pub fn Output.is_replaced(self) -> Bool {
  stat = io.stat_no_follow(@path) catch e { fail failed(e) }
  match stat?.kind else :file {
    :file => true
    :link => (@stat()?.kind else :file) == :file and Disk.save_target(@path) is :other(_)
    else => false
  }
}

pub fn Output.save(self, bytes: [u8]) {
  if not @is_replaced() { return @send(bytes) }

  signals.hold_back(watch => @replace_by(bytes, watch))
}

// For an output that `is_replaced`. `fill` has to check its watch often, since the hidden file is
// only removed once it has failed.
pub fn Output.save_with<E>(self, fill: fn(edit Writer, Watch) fails E | io.Error) {
  signals.hold_back(watch => @replace(watch, (edit writer) => fill(edit writer, watch)))
}

// Runs `draw` on another core meanwhile.
pub fn Output.save_beside<E: Copy>(
  self,
  bytes: [u8],
  draw: concurrent fn() -> List<u8>? fails E,
) -> List<u8>? {
  if cores.count() == 1 {
    @save(bytes)
    return draw()
  }

  with Easel = Canvas {} {
    if @is_replaced() {
      signals.hold_back(watch => beside(draw, () => {
        @replace_by(bytes, watch) catch e {
          wait_for_picture(watch)
          fail e
        }

        wait_for_picture(watch)
      }))
    } else {
      beside(draw, () => @send(bytes))
    }

    Easel.collect()
  }
}

// Carries the picture from the core that drew it.
locked port Easel = Canvas { put, is_done, collect }

type Canvas { png: List<u8>? = none, has_ended: Bool = false }

const drawn = tasks.Notify.new()

fn Canvas.put(edit self, take png: List<u8>?) {
  (@png, @has_ended) = (png, true)
  drawn.wake_all()
}

fn Canvas.is_done(self) -> Bool { @has_ended }

fn Canvas.collect(edit self) -> List<u8>? { @png.take() }

// A map might draw on this core, which has to be free to notice a signal.
fn beside<E: Copy>(draw: concurrent fn() -> List<u8>? fails E, save: concurrent fn() fails E) {
  cores.each(2, core => if core == 0 { save() } else { Easel.put(draw()) })
}

// Drawing can't be stopped, so once the hidden file is gone, a signal ends the program from here.
fn wait_for_picture(watch: Watch) {
  watch.cancel(() => { _ = drawn.wait_until(() => Easel.is_done()) })
  watch.obey()
}

fn Output.send(self, bytes: [u8]) {
  io.save_or_print(@path, add => add(bytes)) catch e { fail failed(e) }
}

fn Output.replace_by(self, bytes: [u8], watch: Watch) {
  @replace(
    watch,
    (edit writer) => for part in bytes.chunks(1 << 20) {
      watch.check()
      writer.add(part)
    },
  )
}

fn Output.replace<E>(self, watch: Watch, fill: fn(edit Writer) fails E | io.Error) {
  file_changes.save_by_writer(@path, (edit writer) => {
    fill(edit writer)

    // Someone may have saved a file at this name meanwhile, so look again when all that's left to
    // do is the rename.
    watch.cancel(() => writer.sync())
    @refuse_users_file()
  }) catch io.Error(e) {
    fail failed(e)
  }
}

// An output, and what this split has saved there.
pub data Saved { output: read Output, bytes: [u8] }

// Makes sure that two outputs end up from one split, though others may be saving to the same names.
// `last` is the one that was saved second.
//
// After each save, a split that finds its own bytes there, and another's in the other file, saves
// that one again. So whichever split makes the very last save has seen that both files are its own.
// This takes no lock, since some folders can't have one, and a split that's held up would keep it.
pub fn keep_together(first: Saved, last: Saved) {
  if not first.output.is_replaced() or not last.output.is_replaced() { return }

  var older = first, newer = last, patience = 2ms
  while is_mixed(older, newer) {
    // Two splits that each have one of the files mustn't trade them forever.
    patience = min(patience * 2, 1s)
    _ = tasks.sleep(Duration.from_ms(Random.below(patience.ms())))
    if not is_mixed(older, newer) { return }

    first.output.refuse_one_file(last.output)
    older.output.save(older.bytes)
    swap(edit older, edit newer)
  }
}

fn is_mixed(older: Saved, newer: Saved) -> Bool {
  older.is_overtaken() and not newer.is_overtaken()
}

// Whether the file now has other bytes.
fn Saved.is_overtaken(self) -> Bool {
  file = @output.open() else return false
  {
    if file.size() != @bytes.size { return true }

    var buffer = List.filled(min(@bytes.size, 1 << 17), u8(0)), at = 0
    for part in @bytes.chunks(1 << 17) {
      if buffer[..file.read_at(at, edit buffer)] != part { return true }
      at += part.size
    }
  } catch e {
    fail failed(e)
  }

  false
}
