// The vector code that turns a row of stitches into packed needle selections.
//
// Each back needle stands just to the right of its front needle, so from the left the carriage
// meets front 0, back 0, front 1, back 1 and so on. A selection has a bit for each needle, in the
// order that its pass meets them, starting from the lowest bit of the first byte.
//
// A yarn's stitches are separated into a bit each, reading the row backward for a returning pass.
// Those bits are then spread apart, and the backing's are laid between them.

import masks
import ./backing { Share, block }
import ./bits { is_set }
import ./chart { Side }
import ./source { slack }

pub fn selection_size(width: Size) -> Size { (width + 3) / 4 }

// `real` has the bits of a selection that stand for needles, in whole blocks. `fronts` is scratch
// space, with a bit for each stitch.
pub type Needles { pub readonly width: Size, real: List<u8>, fronts: List<u8> }
  claim @real.size % block == 0 and @real.size == 2 * @fronts.size
  claim every i in 0..2 * @width { is_set(@real, i) }

pub fn Needles.new(width: Size) -> Needles {
  size = selection_size(width).round_up(block)
  var real = List.filled(size, u8(0))
  real[..width / 4].fill(0xff)
  if width % 4 > 0 { real[width / 4] = u8((1 << (2 * (width % 4))) - 1) }

  Needles { width, real, fronts: List.filled(size / 2, u8(0)) }
}

// Writes the selection for a pass of this yarn that starts on side `from`, and zeros to the end of
// its last block. `row` has slack on both sides.
pub inline fn Needles.select(
  edit self,
  row: [u8],
  symbol: u8,
  from: Side,
  back: Share,
  edit out: [u8],
) {
  require row.size == @width + 2 * slack, out.size >= @real.size

  // A front needle is selected exactly if its stitch has this yarn's color, in either direction.
  tested claim every x in 0..@width {
    is_set(out, if from is :left { 2 * x } else { 2 * (@width - x) - 1 })
      == (row[slack + x] == symbol)
  }

  if from is :left {
    separate(row, symbol, edit @fronts)
    interleave(@fronts, back, @real, edit out, (front, behind) => front | (behind <<% 1))
  } else {
    separate_reversed(row, symbol, edit @fronts)
    interleave(@fronts, back, @real, edit out, (front, behind) => behind | (front <<% 1))
  }
}

// Both of these leave bits of no meaning after the last stitch's.
inline fn separate(row: [u8], symbol: u8, edit bits: [u8]) {
  require 8 * bits.size >= row.size - 2 * slack + 31 - (row.size - 2 * slack + 31) % 32

  for word in 0..(row.size - 2 * slack + 31) / 32 {
    bits.store_le32(4 * word, masks.bitmask_x32(k => row[slack + 32 * word + k] == symbol))
  }
}

inline fn separate_reversed(row: [u8], symbol: u8, edit bits: [u8]) {
  require 8 * bits.size >= row.size - 2 * slack + 31 - (row.size - 2 * slack + 31) % 32

  for word in 0..(row.size - 2 * slack + 31) / 32 {
    start = row.size - slack - 32 * (word + 1)
    var stitches = [u8(0); 32]
    for k in 0..32 { stitches[k] = row[start + k] }
    bits.store_le32(4 * word, masks.bitmask_x32(k => stitches[31 - k] == symbol))
  }
}

// `pair` joins eight stitches' front needles with their back ones, given each in the even bits.
inline fn interleave(
  fronts: [u8],
  back: Share,
  real: [u8],
  edit out: [u8],
  pair: fn(u16, u16) -> u16,
) {
  require 2 * fronts.size == real.size, out.size >= real.size

  var phase = back.phase
  for number in 0..real.size / block {
    invariant phase == back.phase_of(number)

    at = block * number
    behind = back.next_block(number, edit phase)
    var bits = [u16(0); 16]
    for k in 0..16 { bits[k] = u16(fronts[16 * number + k]) }
    for k in 0..16 { bits[k] = (bits[k] | (bits[k] <<% 4)) & 0x0f0f }
    for k in 0..16 { bits[k] = (bits[k] | (bits[k] <<% 2)) & 0x3333 }
    for k in 0..16 { bits[k] = (bits[k] | (bits[k] <<% 1)) & 0x5555 }
    for k in 0..16 {
      bits[k] = pair(bits[k], behind.load_le16(2 * k)) & real.load_le16(at + 2 * k)
    }

    for k in 0..16 { out.store_le16(at + 2 * k, bits[k]) }
  }
}
