// Joins the CRC-32s of two runs of bytes, without reading the bytes again.
//
// A CRC is a remainder of polynomials, with the lowest power in its highest bit. Each byte that
// follows the first run multiplies that run's remainder by x^8.

const polynomial: u32 = 0xedb8_8320

// The factor for 1, 2, 4, 8 … bytes.
const factors = doubled_factors()

fn doubled_factors() -> List<u32> {
  var list: List<u32> = [1 << (31 - 8)]
  for i in 0..56 { list.push(multiply(list[i], list[i])) }
  list
}

fn multiply(a: u32, b: u32) -> u32 {
  var product: u32 = 0, shifted = b
  for power in 0..32 {
    product ^= shifted * ((a >> (31 - power)) & 1)
    shifted = (shifted >> 1) ^ (polynomial * (shifted & 1))
  }

  product
}

pub fn join(first: u32, second: u32, second_size: Size) -> u32 {
  var moved = first
  for bit in 0..second_size.bit_width() {
    if ((second_size >> bit) & 1) == 1 { moved = multiply(moved, factors[bit]) }
  }

  moved ^ second
}
