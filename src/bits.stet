// The words that claims use for a list of bytes as a row of bits. There's no code here.

// Bits are counted from the lowest of the first byte.
pub spec fn is_set(bytes: [u8], at: Int) -> Bool {
  0 <= at < 8 * bytes.size and has_bit(bytes[at / 8], at % 8)
}
