// An input that's read a part at a time, in any order.

import io

// Vector code reads whole blocks, which may reach this far past either end of what it needs.
pub const slack = 32

// The size that files in /sys claim to have, whatever is in them.
const page = 4096

// The input from offset `start` on, with `slack` bytes of no meaning before and after it.
pub data Window { start: Size = 0, padded: List<u8> = List.filled(2 * slack, 0) }
  where padded.size >= 2 * slack

pub fn Window.bytes(self) -> [u8] { @padded[slack..@padded.size - slack] }

// Leaves the bytes with no meaning, and only clears those that are new.
pub fn Window.resize(edit self, size: Size) {
  @padded.truncate(size + 2 * slack)
  @padded.grow_to(size + 2 * slack, 0)
}

// A file is kept with its size and time from when it was opened. It can't be read once either has
// changed, so all its parts are of one version. Bytes in memory can be shared without a copy.
pub type Source = memory(Frozen<List<u8>>) | file(io.File, io.Stat)

pub fn Source.of_bytes(take bytes: List<u8>) -> Source { :memory(Frozen.of(bytes)) }

// A file that has no fixed size, such as a pipe or one in /proc, can only be read once.
pub fn Source.of(take file: io.File) -> Source {
  stat = file.stat()
  if stat.kind is :file and stat.size > page { return :file(file, stat) }

  Source.of_bytes(file.read_all())
}

pub fn Source.size(self) -> Size {
  match self {
    :memory(bytes) => bytes.size
    :file(_, opened) => opened.size
  }
}

pub data Unreadable { reason: Text }

// The failure for a file that didn't read the same way twice.
pub fn Source.changed(self) -> Unreadable {
  :file(file, _) = self else panic("bytes in memory can't change")
  Unreadable { reason: "{file.error(:changed)}" }
}

// The window stops short of `end` if the input does.
pub fn Source.window(self, start: Size, end: Int) -> Window {
  var part = Window {}
  @read_into(start, end, edit part)
  part
}

// The same, in the memory of a window that's no longer needed.
pub fn Source.read_into(self, start: Size, end: Int, edit part: Window) {
  require start <= min(end, @size())

  size = min(end, @size()) - start
  part.resize(size)
  part.start = start
  match self {
    :memory(bytes) => part.padded[slack..slack + size].copy_from(bytes[start..start + size])
    :file(file, opened) => {
      (count, now) = (
        file.read_at(start, edit part.padded[slack..slack + size]),
        file.stat(),
      ) catch e {
        fail Unreadable { reason: "{e}" }
      }

      if count < size or now.size != opened.size or now.modified != opened.modified {
        fail @changed()
      }
    }
  }
}
