// Keeps the passes and the preview from one split, though others may be saving to the same names.

import tasks
import ./output { Output, failed }
import ./overwriting
import ./saving

// An output, and what this split has saved there.
pub data Saved { output: read Output, bytes: [u8] }

// Call this once both are saved. `last` is the one that was saved second.
//
// After each save, a split that finds its own bytes there, and another's in the other file, saves
// that one again. So whichever split makes the very last save has seen that both files are its own.
// This takes no lock, since some folders can't have one, and a split that's held up would keep it.
pub fn keep_together(first: Saved, last: Saved) {
  if not first.output.is_saved_by_rename() or not last.output.is_saved_by_rename() { return }

  var older = first, newer = last, patience = 2ms
  while is_mixed(older, newer) {
    // Two splits that each have one of the files mustn't trade them forever.
    patience = min(patience * 2, 1s)
    _ = tasks.sleep(Duration.from_ms(Random.below(patience.ms())))
    if not is_mixed(older, newer) { return }

    overwriting.refuse_same_file(first.output, last.output)
    saving.save(older.output, older.bytes)
    swap(edit older, edit newer)
  }
}

fn is_mixed(older: Saved, newer: Saved) -> Bool {
  older.is_overtaken() and not newer.is_overtaken()
}

// Whether the file now has other bytes.
fn Saved.is_overtaken(self) -> Bool {
  file = @output.open() else return false
  {
    if file.size() != @bytes.size { return true }

    var buffer = List.filled(min(@bytes.size, 1 << 17), u8(0)), at = 0
    for part in @bytes.chunks(1 << 17) {
      if buffer[..file.read_at(at, edit buffer)] != part { return true }
      at += part.size
    }
  } catch e {
    fail failed(e)
  }

  false
}
