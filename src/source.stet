// An input that's read a part at a time, in any order.

// Vector code reads whole blocks, which may reach this far past either end of what it needs.
pub const slack = 32

// The input from offset `start` on, with `slack` bytes of no meaning before and after it.
pub data Window { start: Size, padded: List<u8> } where padded.size >= 2 * slack

pub fn Window.bytes(self) -> [u8] { @padded[slack..@padded.size - slack] }

pub type Source = memory(List<u8>)

pub fn Source.size(self) -> Size {
  match self {
    :memory(bytes) => bytes.size
  }
}

// The window stops short of `end` if the input does.
pub fn Source.window(self, start: Size, end: Int) -> Window {
  require start <= min(end, @size())

  // Where it can be, the slack is the input's own bytes, so that nothing has to be moved.
  size = min(end, @size()) - start
  (from, to) = (max(start - slack, 0), min(start + size + slack, @size()))
  var padded = match self {
    :memory(bytes) => copy bytes[from..to]
  }

  if start < slack { padded = List.filled(slack - start, u8(0)) + padded }
  padded.grow_to(size + 2 * slack, 0)
  Window { start, padded }
}
