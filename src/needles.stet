// The vector code that turns a row of stitches into packed needle selections.
//
// Each back needle stands just to the right of its front needle, so from the left the carriage
// meets front 0, back 0, front 1, back 1 and so on. A selection has a bit for each needle, in the
// order that its pass meets them, starting from the lowest bit of the first byte.
//
// The row is interleaved and reversed as bytes, once for all of its yarns. A pass in either
// direction is then one comparison for 32 needles, and no bits have to be shifted between words.

import masks
import ./chart { Side, Symbol }

// How many needles are packed at a time.
const block = 64

pub fn selection_size(width: Size) -> Size { (width + 3) / 4 }

// The symbol that each needle knits, as seen from either end. Both lists are filled out to whole
// blocks with zeros, which match no symbol.
pub type Needles { pub readonly width: Size, from_left: List<u8>, from_right: List<u8> }

pub fn Needles.new(width: Size) -> Needles {
  zeros = List.filled((2 * width).round_up(block), u8(0))
  Needles { width, from_left: zeros, from_right: zeros }
}

pub fn Needles.load(edit self, front: [u8], back: [u8]) {
  require front.size == @width, back.size == @width

  interleave(front, back, edit @from_left[..2 * @width])
  reverse_into(@from_left[..2 * @width], edit @from_right[..2 * @width])
}

// Appends the selection for a pass of this yarn that starts on side `from`.
pub fn Needles.append_selection(self, symbol: Symbol, from: Side, edit out: List<u8>) {
  needles = if from is :left { @from_left[..] } else { @from_right[..] }
  start = out.size
  out.grow_by(needles.size / 8, 0)
  separate(needles, symbol, edit out[start..])
  out.truncate(start + selection_size(@width))
}

simd fn interleave(front: [u8], back: [u8], edit needles: [u8]) {
  require back.size == front.size, needles.size == 2 * front.size
  claim every i in 0..front.size { needles[2 * i] == front[i] and needles[2 * i + 1] == back[i] }

  for i in 0..front.size {
    needles[2 * i] = front[i]
    needles[2 * i + 1] = back[i]
  }
}

simd fn reverse_into(needles: [u8], edit reversed: [u8]) {
  require reversed.size == needles.size
  claim every i in 0..needles.size { reversed[i] == needles[needles.size - 1 - i] }

  for i in 0..needles.size { reversed[i] = needles[needles.size - 1 - i] }
}

simd fn separate(needles: [u8], symbol: u8, edit bits: [u8]) {
  require needles.size % block == 0, needles.size == 8 * bits.size
  tested claim every i in 0..needles.size {
    (((bits[i / 8] >> (i % 8)) & 1) == 1) == (needles[i] == symbol)
  }

  for word in 0..needles.size / block {
    bits.store_le64(8 * word, masks.bitmask_x64(k => needles[block * word + k] == symbol))
  }
}
