// The vector code that turns a row of stitches into packed needle selections.
//
// Each back needle stands just to the right of its front needle, so from the left the carriage
// meets front 0, back 0, front 1, back 1 and so on. A selection has a bit for each needle, in the
// order that its pass meets them, starting from the lowest bit of the first byte.
//
// The row is interleaved and reversed as bytes, once for all of its yarns. A pass in either
// direction is then one comparison for 32 needles, and no bits have to be shifted between words.

import masks
import ./chart { Side, Symbol }

// How many needles are packed at a time.
const block = 64

pub fn selection_size(width: Size) -> Size { (width + 3) / 4 }

// The symbol that each needle knits, as seen from either end. Both lists are filled out to whole
// blocks with zeros, which match no symbol.
pub type Needles { pub readonly width: Size, from_left: List<u8>, from_right: List<u8> }
  claim @from_left.size == @from_right.size == (2 * @width + 63) / 64 * 64
  claim every i in 0..2 * @width { @from_right[i] == @from_left[2 * @width - 1 - i] }

spec fn Needles.front(self, column: Int) -> u8? { @from_left.get(2 * column) }
spec fn Needles.back(self, column: Int) -> u8? { @from_left.get(2 * column + 1) }

spec fn is_set(bits: [u8], at: Int) -> Bool {
  0 <= at < 8 * bits.size and ((bits[at / 8] >> (at % 8)) & 1) == 1
}

pub fn Needles.new(width: Size) -> Needles {
  zeros = List.filled((2 * width).round_up(block), u8(0))
  Needles { width, from_left: zeros, from_right: zeros }
}

pub fn Needles.load(edit self, front: [u8], back: [u8]) {
  require front.size == @width, back.size == @width
  claim @width == old @width
  claim every x in 0..@width { @front(x) == front[x] and @back(x) == back[x] }

  interleave(front, back, edit @from_left[..2 * @width])
  reverse_into(@from_left[..2 * @width], edit @from_right[..2 * @width])
}

// Appends the selection for a pass of this yarn that starts on side `from`.
pub fn Needles.append_selection(self, symbol: Symbol, from: Side, edit out: List<u8>) {
  claim out.size == old out.size + selection_size(@width) and out[..old out.size] == old out

  // A needle is selected exactly if its stitch has this yarn's color, in either direction.
  claim every x in 0..@width {
    is_set(out[old out.size..], if from is :left { 2 * x } else { 2 * (@width - x) - 1 })
      == (@front(x) == symbol)
  }

  claim every x in 0..@width {
    is_set(out[old out.size..], if from is :left { 2 * x + 1 } else { 2 * (@width - x) - 2 })
      == (@back(x) == symbol)
  }

  needles = if from is :left { @from_left[..] } else { @from_right[..] }
  start = out.size
  out.grow_by(needles.size / 8, 0)
  separate(needles, symbol, edit out[start..])
  out.truncate(start + selection_size(@width))
}

simd fn interleave(front: [u8], back: [u8], edit needles: [u8]) {
  require back.size == front.size, needles.size == 2 * front.size
  claim every i in 0..front.size { needles[2 * i] == front[i] and needles[2 * i + 1] == back[i] }

  for i in 0..front.size {
    needles[2 * i] = front[i]
    needles[2 * i + 1] = back[i]
  }
}

simd fn reverse_into(needles: [u8], edit reversed: [u8]) {
  require reversed.size == needles.size
  claim every i in 0..needles.size { reversed[i] == needles[needles.size - 1 - i] }

  for i in 0..needles.size { reversed[i] = needles[needles.size - 1 - i] }
}

simd fn separate(needles: [u8], symbol: u8, edit bits: [u8]) {
  require needles.size % block == 0, needles.size == 8 * bits.size
  claim every i in 0..needles.size { is_set(bits, i) == (needles[i] == symbol) }

  for word in 0..needles.size / block {
    invariant every i in 0..block * word { is_set(bits, i) == (needles[i] == symbol) }

    mask = masks.bitmask_x64(k => needles[block * word + k] == symbol)
    store_mask(edit bits, word, mask)
  }
}

inline fn store_mask(edit bits: [u8], word: Size, mask: u64) {
  require 8 * word + 8 <= bits.size
  claim every i in 0..block * word { is_set(bits, i) == is_set(old bits, i) }
  claim every i in block * word..block * word + block {
    is_set(bits, i) == has_bit(mask, i - block * word)
  }

  bits.store_le64(8 * word, mask)
}
