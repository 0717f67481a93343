// The codes of DEFLATE (RFC 1951) and zlib's checksum (RFC 1950), for a caller that knows where its
// data repeats, and so never has to write the data out.

// Up to 56 bits of a stream, above a byte that says how many there are. The first is the lowest.
pub type Code = u64

pub const max_code_size = 56
pub const max_distance = 32_768
pub const min_repeat = 3
const max_repeat = 258

// No symbol's code is longer than 14 bits, so this many always fit in one Code.
pub const literals_per_code = 4

inline fn code_of(bits: Int, size: Int) -> Code { (u64(bits) << 8) | u64(size) }

pub inline fn size_of(code: Code) -> Int { Int(code & 63) }

pub inline fn join(first: Code, second: Code) -> Code {
  require size_of(first) + size_of(second) <= max_code_size

  (first | ((second & ~u64(0xff)) <<% size_of(first))) + (second & 63)
}

// Every stream has the same Huffman codes. The weights are roughly how often a preview uses each
// symbol: its literals are small changes of shade, or changes of yarn, which are multiples of 8.
const symbol_codes = huffman_codes(List.filled_by(286, symbol => match symbol {
  0 => 600
  1 | 255 => 300
  2 | 254 => 150
  3..=7 | 249..=253 => 40
  8..=56 | 200..=248 if symbol % 8 == 0 => 25
  262 | 265..=284 => 60
  257..=264 => 10
  285 => 800
  else => 1
}))

const distance_codes = huffman_codes(List.filled_by(30, symbol => match symbol {
  0 | 5 | 7 => 40
  8..=21 => 10
  else => 1
}))

const length_codes = List.filled_by(max_repeat + 1, length => length_code(length))

fn huffman_codes(weights: [Int]) -> List<Code> {
  // Joining the two lightest groups of symbols makes each of their codes a bit longer.
  var groups = List.filled_by(weights.size, symbol => (weights[symbol], [symbol].list()))
  var sizes = List.filled(weights.size, 0)
  while groups.size > 1 {
    groups.sort_by_int(group => -group.0)
    (lightest, next) = (groups.remove(groups.size - 1), groups.remove(groups.size - 1))
    symbols = lightest.1 + next.1
    for symbol in symbols { sizes[symbol] += 1 }
    groups.push((lightest.0 + next.0, symbols))
  }

  var codes = List.filled(weights.size, Code(0)), unused = 0
  for size in 1..=15 {
    for symbol in 0..sizes.size {
      if sizes[symbol] != size { continue }
      codes[symbol] = highest_bit_first(unused, size)
      unused += 1
    }

    unused *= 2
  }

  codes
}

// Unlike the other numbers, a Huffman code is written from its highest bit.
fn highest_bit_first(code: Int, size: Int) -> Code {
  code_of(u16(code).reverse_bits() >> (16 - size), size)
}

// Lengths and distances are each a code for a range, and then extra bits for a place in it.
fn length_code(length: Int) -> Code {
  if length < min_repeat { return 0 }
  if length == max_repeat { return symbol_codes[285] }

  extra = max((length - 3).bit_width() - 3, 0)
  range = symbol_codes[257 + 4 * extra + ((length - 3) >> extra)]
  join(range, code_of((length - 3) % (1 << extra), extra))
}

inline fn distance_code(distance: Int) -> Code {
  require 1 <= distance <= max_distance

  extra = max((distance - 1).bit_width() - 2, 0)
  range = distance_codes[2 * extra + ((distance - 1) >> extra)]
  join(range, code_of((distance - 1) & ((1 << extra) - 1), extra))
}

pub fn literals(bytes: [u8]) -> Code {
  require bytes.size <= literals_per_code

  var code: Code = 0
  for byte in bytes { code = join(code, symbol_codes[byte]) }
  code
}

// Gives `add` the codes that copy `length` bytes, starting `distance` bytes back.
pub inline fn repeat(length: Int, distance: Int, add: fn(Code)) {
  require length >= min_repeat

  from = distance_code(distance)
  var left = length
  while left > 0 {
    part = if left <= max_repeat { left } else { min(max_repeat, left - min_repeat) }
    add(join(length_codes[part], from))
    left -= part
  }
}

// Opens a zlib stream and its only block.
pub const opening = opening_codes()
pub const end_of_block = symbol_codes[256]

fn opening_codes() -> List<Code> {
  // It's the last block, and has codes of its own: 286 for symbols and 30 for distances.
  var codes: List<Code> = [code_of(0x0178, 16), code_of(0b101, 3), code_of(29, 5), code_of(29, 5)]

  // Their sizes are written in four bits each, without the format's three kinds of run.
  codes.push(code_of(15, 4))
  for place in 0..19 {
    codes.push(code_of(if place < 3 { 0 } else { 4 }, 3))
  }

  for code in symbol_codes + distance_codes { codes.push(highest_bit_first(size_of(code), 4)) }
  codes
}

// The stream is `bytes[..size]`, and then the `pending` lowest bits of `word`.
pub data Writer { bytes: List<u8>, size: Size, word: u64 = 0, pending: Int = 0 }

pub inline fn Writer.put_each(edit self, count: Size, code_at: fn(Int) -> Code) {
  @bytes.grow_to(@size + 7 * count + 8, 0)
  edit room = @bytes[@size..]
  var at = 0, word = @word, pending = @pending & 7
  for i in 0..count {
    code = code_at(i)
    word |= (code >> 8) <<% pending
    filled = (pending + size_of(code)) & 63
    room.store_le64(at, word)
    (at, word, pending) = (at + (filled >> 3), word >> (filled & 56), filled & 7)
  }

  (@size, @word, @pending) = (@size + at, word, pending)
}

pub fn Writer.put_all(edit self, codes: [Code]) { @put_each(codes.size, i => codes[i]) }

// Ends the stream, given the sums of the bytes that it stands for.
pub fn Writer.close(edit self, sums: Sums) {
  @put_all([end_of_block])
  @put_all([code_of(0, (8 - @pending) % 8), code_of(sums.adler32().swap_bytes(), 32)])
}

const modulus = 65_521

type Residue = Int where 0 <= it < modulus

pub fn residue(n: Int) -> Residue { n.floor_mod(modulus) }

// What Adler-32 needs to know of some bytes: how many there are, their sum, and the sum of each
// times its offset. These add up without a second look at the bytes.
pub data Sums { size: Residue = 0, total: Residue = 0, moment: Residue = 0 }

pub fn Sums.of(values: [Int]) -> Sums {
  var total = 0, moment = 0
  for offset, value in values { (total, moment) = (total + value, moment + offset * value) }

  Sums { size: residue(values.size), total: residue(total), moment: residue(moment) }
}

pub fn Sums.then(self, next: Sums) -> Sums {
  Sums {
    size: residue(@size + next.size),
    total: residue(@total + next.total),
    moment: residue(@moment + next.moment + @size * next.total),
  }
}

pub fn Sums.repeated(self, count: Size) -> Sums {
  times = residue(count)
  Sums {
    size: residue(times * @size),
    total: residue(times * @total),
    moment: residue(times * @moment + residue(times * (times - 1) / 2) * @size * @total),
  }
}

fn Sums.adler32(self) -> u32 {
  u32(residue(@size * (@total + 1) - @moment) * 65_536 + residue(@total + 1))
}
