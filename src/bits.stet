// The words that claims use for a list of bytes as a row of bits. There's no code here.

import ./chart { Side }

// Bits are counted from the lowest of the first byte.
pub spec fn is_set(bytes: [u8], at: Int) -> Bool {
  0 <= at < 8 * bytes.size and has_bit(bytes[at / 8], at % 8)
}

// Where a needle is in the selection of a pass that starts on side `from`. Needles are numbered
// from the left: front 0, back 0, front 1 and so on.
pub spec fn bit_of(needle: Int, width: Int, from: Side) -> Int {
  if from is :left { needle } else { 2 * width - 1 - needle }
}
