part of needles

// What `interleave` puts in bit i.
spec fn is_woven(fronts: [u8], back: Share, real: [u8], from: Side, i: Int) -> Bool {
  is_set(real, i)
    and if (i % 2 == 0) == (from is :left) { is_set(fronts, i / 2) } else { back.has(i / 2) }
}

proof fn lane_has_bits(bytes: [u8], at: Int, bit: Int) {
  require 0 <= at, at + 2 <= bytes.size, 0 <= bit < 16
  claim has_bit(bytes.load_le16(at), bit) == is_set(bytes, 8 * at + bit)
}

proof fn lane_is_woven(front: u8, behind: u16, real: u16, from: Side, bit: Int) {
  require 0 <= bit < 16,
    bit % 2 == 0 or not has_bit(behind, bit),
    bit % 2 == 1 or bit == 0 or not has_bit(behind, bit - 1)
  claim has_bit(pair(spread(u16(front)), behind, from) & real, bit)
    == (has_bit(real, bit)
      and if (bit % 2 == 0) == (from is :left) {
        has_bit(front, bit / 2)
      } else {
        has_bit(behind, bit / 2 * 2)
      })
}
