// The vector code that turns a row of stitches into packed needle selections.
//
// Each back needle stands just to the right of its front needle, so from the left the carriage
// meets front 0, back 0, front 1, back 1 and so on. A selection has a bit for each needle, in the
// order that its pass meets them, starting from the lowest bit of the first byte.
//
// A yarn's stitches are separated into a bit each, reading the row backward for a returning pass.
// Those bits are then spread apart, and the backing's are laid between them.

part proofs/needles

import masks
import ./backing { Share, block_bytes }
import ./bits { bit_of, is_set }
import ./chart { Side }
import ./source { slack }

pub fn selection_size(width: Size) -> Size { (width + 3) / 4 }

// `real` has the bits of a selection that stand for needles, in whole blocks. `fronts` is scratch
// space, with a bit for each stitch.
pub type Needles { pub readonly width: Size, real: List<u8>, fronts: List<u8> }
  where real.size == (width + 127) / 128 * block_bytes and real.size == 2 * fronts.size
  claim every i in 0..8 * @real.size { is_set(@real, i) == (i < 2 * @width) }

pub fn Needles.new(width: Size) -> Needles {
  claim result.width == width

  size = selection_size(width).round_up(block_bytes)
  var real = List.filled(size, u8(0))
  real[..width / 4].fill(0xff)
  if width % 4 > 0 { real[width / 4] = u8((1 << (2 * (width % 4))) - 1) }

  Needles { width, real, fronts: List.filled(size / 2, u8(0)) }
}

// Writes the selection for a pass of this yarn that starts on side `from`, and zeros to the end of
// its last block. `row` has slack on both sides.
pub inline fn Needles.select(
  edit self,
  row: [u8],
  symbol: u8,
  from: Side,
  back: Share,
  edit out: [u8],
) {
  require row.size == @width + 2 * slack, out.size >= @real.size

  // In either direction, a front needle is selected exactly if its stitch has this yarn's color,
  // and a back needle exactly if it's in this yarn's share. No bit is set after the last needle's.
  claim every x in 0..@width {
    is_set(out, bit_of(2 * x, @width, from)) == (row[slack + x] == symbol)
      and is_set(out, bit_of(2 * x + 1, @width, from))
        == back.has(if from is :left { x } else { @width - 1 - x })
  }

  claim every at in 2 * @width..8 * selection_size(@width) { not is_set(out, at) }

  if from is :left {
    separate(row, symbol, edit @fronts)
    interleave(@fronts, back, @real, :left, edit out)
  } else {
    separate_reversed(row, symbol, edit @fronts)
    interleave(@fronts, back, @real, :right, edit out)
  }
}

// The same for a row that has a symbol for each needle, from the left, and none in its slack. It
// writes zeros to the end of the last four bytes.
pub inline fn select_spelled(spelled: [u8], symbol: u8, from: Side, edit out: [u8]) {
  spec size = spelled.size - 2 * slack
  require spelled.size >= 2 * slack, out.size >= (spelled.size - 2 * slack + 31) / 32 * 4
  claim out.size >= (size + 7) / 8
  claim every at in 0..(size + 7) / 8 * 8 {
    is_set(out, at)
      == (spelled[if from is :left { slack + at } else { slack + size - 1 - at }] == symbol)
  }

  if from is :left {
    separate(spelled, symbol, edit out)
  } else {
    separate_reversed(spelled, symbol, edit out)
  }
}

// Both of these go on into the slack, to the end of a word.
inline fn separate(row: [u8], symbol: u8, edit bits: [u8]) {
  require row.size >= 2 * slack, 4 * ((row.size - 2 * slack + 31) / 32) <= bits.size
  claim every x in 0..(row.size - 2 * slack + 31) / 32 * 32 {
    is_set(bits, x) == (row[slack + x] == symbol)
  }

  for word in 0..(row.size - 2 * slack + 31) / 32 {
    invariant every x in 0..32 * word { is_set(bits, x) == (row[slack + x] == symbol) }

    store_word(edit bits, word, masks.bitmask_x32(k => row[slack + 32 * word + k] == symbol))
  }
}

inline fn separate_reversed(row: [u8], symbol: u8, edit bits: [u8]) {
  require row.size >= 2 * slack, 4 * ((row.size - 2 * slack + 31) / 32) <= bits.size
  claim every x in 0..(row.size - 2 * slack + 31) / 32 * 32 {
    is_set(bits, x) == (row[row.size - slack - 1 - x] == symbol)
  }

  for word in 0..(row.size - 2 * slack + 31) / 32 {
    invariant every x in 0..32 * word {
      is_set(bits, x) == (row[row.size - slack - 1 - x] == symbol)
    }

    start = row.size - slack - 32 * (word + 1)
    var stitches = [u8(0); 32]
    for k in 0..32 { stitches[k] = row[start + k] }
    store_word(edit bits, word, masks.bitmask_x32(k => stitches[31 - k] == symbol))
  }
}

inline fn store_word(edit bits: [u8], word: Int, mask: u32) {
  claim every x in 0..32 * word { is_set(bits, x) == is_set(old bits, x) }
  claim every x in 32 * word..32 * word + 32 { is_set(bits, x) == has_bit(mask, x - 32 * word) }

  bits.store_le32(4 * word, mask)
}

inline fn interleave(fronts: [u8], back: Share, real: [u8], from: Side, edit out: [u8]) {
  require 2 * fronts.size == real.size, out.size >= real.size
  claim every i in 0..real.size / block_bytes * 8 * block_bytes {
    is_set(out, i) == is_woven(fronts, back, real, from, i)
  }

  var phase = back.phase
  for number in 0..real.size / block_bytes {
    // The backing runs on unbroken from each block to the next.
    invariant phase == back.phase_of(number)

    at = block_bytes * number
    behind = back.next_block(number, edit phase)
    var bits = [u16(0); 16]
    for k in 0..16 { bits[k] = u16(fronts[16 * number + k]) }
    for k in 0..16 { bits[k] = spread(bits[k]) }
    for k in 0..16 {
      bits[k] = pair(bits[k], behind.load_le16(2 * k), from) & real.load_le16(at + 2 * k)
    }

    for k in 0..16 {
      invariant every j in 0..k { out.load_le16(at + 2 * j) == bits[j] }

      out.store_le16(at + 2 * k, bits[k])
    }

    prove every i in 8 * at..8 * (at + block_bytes) {
      is_set(out, i) == is_woven(fronts, back, real, from, i)
    } by {
      k = (i - 8 * at) / 16
      lane_has_bits(out, at + 2 * k, i % 16)
      lane_has_bits(real, at + 2 * k, i % 16)
      lane_has_bits(behind, 2 * k, i % 16 / 2 * 2)
      lane_is_woven(
        fronts[16 * number + k],
        behind.load_le16(2 * k),
        real.load_le16(at + 2 * k),
        from,
        i % 16,
      )
    }
  }
}

// Moves each of eight stitches' bits to an even place.
inline fn spread(stitches: u16) -> u16 {
  fours = (stitches | (stitches <<% 4)) & 0x0f0f
  twos = (fours | (fours <<% 2)) & 0x3333
  (twos | (twos <<% 1)) & 0x5555
}

// Joins eight stitches' front needles with their back ones, given each in the even bits.
inline fn pair(front: u16, behind: u16, from: Side) -> u16 {
  if from is :left { front | (behind <<% 1) } else { behind | (front <<% 1) }
}
