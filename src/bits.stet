// The words that claims use for a list of bytes as a row of bits. There's no code here.

import ./chart { Side }

// Bits are counted from the lowest of the first byte.
pub spec fn is_set(bytes: [u8], at: Int) -> Bool {
  0 <= at < 8 * bytes.size and has_bit(bytes[at / 8], at % 8)
}

// Where a needle is in the selection of a pass that starts on side `from`. Needles are numbered
// from the left: front 0, back 0, front 1 and so on.
pub spec fn bit_of(needle: Int, width: Int, from: Side) -> Int {
  if from is :left { needle } else { 2 * width - 1 - needle }
}

// The fewest bytes that have just these bits set.
pub spec fn packed(bits: [Bool]) -> [u8] {
  claim result.size == (bits.size + 7) / 8
  claim every at in 0..8 * result.size { is_set(result, at) == (at < bits.size and bits[at]) }

  range_list(0, (bits.size + 7) / 8).map(i => byte_from(bits, 8 * i))
}

spec fn byte_from(bits: [Bool], start: Int) -> u8 {
  claim every k in 0..8 { has_bit(result, k) == (bits.get(start + k) else false) }

  var byte: u8 = 0
  for k in 0..8 {
    if bits.get(start + k) else false { byte |= u8(1) << k }
  }

  byte
}

pub proof fn same_bits_are_equal(a: [u8], b: [u8]) {
  require a.size == b.size, every at in 0..8 * a.size { is_set(a, at) == is_set(b, at) }
  claim a == b

  prove every i in 0..a.size { a[i] == b[i] } by {
    if a[i] != b[i] {
      at = 8 * i + (a[i] ^ b[i]).trailing_zeros()
      prove is_set(a, at) != is_set(b, at)
    }
  }
}
