import cursor/low_bits { Reader }

// The tables of RFC 1951, section 3.2.5: where each code's range starts, and where the last ends.
const lengths = [
  3, 4, 5, 6, 7, 8, 9, 10, 11, 13, 15, 17, 19, 23, 27, 31, 35, 43, 51, 59, 67, 83, 99, 115, 131,
  163, 195, 227, 259,
]

const distances = [
  1, 2, 3, 4, 5, 7, 9, 13, 17, 25, 33, 49, 65, 97, 129, 193, 257, 385, 513, 769, 1025, 1537, 2049,
  3073, 4097, 6145, 8193, 12_289, 16_385, 24_577, 32_769,
]

// The symbols that have a code of each size.
fn by_size(sizes: [Int]) -> List<List<Int>> {
  var groups = List.filled(16, List<Int>())
  for symbol, size in sizes { groups[size].push(symbol) }
  groups
}

fn read_symbol(edit input: Reader, groups: [List<Int>]) -> Int {
  var place = 0
  for group in groups[1..] {
    place = 2 * place + input.unsigned(1)
    if place < group.size { return group[place] }
    place -= group.size
  }

  panic("no symbol has this code")
}

fn read_in_range(edit input: Reader, starts: [Int], code: Int) -> Int {
  starts[code] + input.unsigned((starts[code + 1] - starts[code]).trailing_zeros())
}

fn plain_adler32(bytes: [u8]) -> u32 {
  var low = 1, high = 0
  for byte in bytes {
    low = (low + byte) % 65_521
    high = (high + low) % 65_521
  }

  u32(high * 65_536 + low)
}

// Reads a zlib stream of one block, with codes of its own, and checks its checksum.
pub fn decompress(stream: [u8]) -> List<u8> {
  var input = low_bits.reader(stream[2..]), bytes = List<u8>()
  expect stream[..2] == [0x78, 0x01] and input.unsigned(3) == 0b101
  (symbol_count, distance_count) = (257 + input.unsigned(5), 1 + input.unsigned(5))
  order = [16, 17, 18, 0, 8, 7, 9, 6, 10, 5, 11, 4, 12, 3, 13, 2, 14, 1, 15]
  var sizes = [0; 19]
  for place in 0..4 + input.unsigned(4) { sizes[order[place]] = input.unsigned(3) }
  size_groups = by_size(sizes)
  symbols = by_size(List.filled_by(symbol_count, _ => read_symbol(edit input, size_groups)))
  ranges = by_size(List.filled_by(distance_count, _ => read_symbol(edit input, size_groups)))

  loop {
    symbol = read_symbol(edit input, symbols)
    if symbol == 256 { break }
    if symbol < 256 {
      bytes.push(u8(symbol))
      continue
    }

    length = if symbol == 285 { 258 } else { read_in_range(edit input, lengths, symbol - 257) }
    distance = read_in_range(edit input, distances, read_symbol(edit input, ranges))
    for _ in 0..length { bytes.push(bytes[bytes.size - distance]) }
  }

  expect stream[2 + input.bytes_read().size..] == plain_adler32(bytes).be_bytes()
  bytes
}

pub fn sums_of(bytes: [u8]) -> Sums { Sums.of(bytes.map(byte => Int(byte))) }

expect sums_of("Wikipedia").adler32() == 0x11e6_0398
expect symbol_codes.all(code => 1 <= size_of(code) <= max_code_size / literals_per_code)
expect distance_codes.all(code => 1 <= size_of(code) <= 15)

test "sums add up without the bytes" (first: List<u8>, run: List<u8>, times: u8) {
  expect sums_of(first).then(sums_of(run).repeated(times)).adler32()
    == plain_adler32(first + run.repeat(times))
}

expect sums_of("ab").repeated(70_000) == sums_of("ab".repeat(70_000))

// Writes each run as literals, and then as a repeat of that many more bytes.
fn expect_round_trip(runs: [(List<u8>, Int)]) {
  var out = Writer { bytes: [], size: 0 }, bytes = List<u8>()
  out.put_all(opening)
  for (run, more) in runs {
    for part in run.chunks(literals_per_code) { out.put_all([literals(part)]) }
    bytes.extend(run)
    if run.is_empty() or more < min_repeat { continue }

    repeat(more, run.size, code => out.put_all([code]))
    for _ in 0..more { bytes.push(bytes[bytes.size - run.size]) }
  }

  out.close(sums_of(bytes))
  expect decompress(out.bytes[..out.size]) == bytes
}

test "repeated runs decompress to what they were" (runs: List<(List<u8>, u16)>) {
  expect_round_trip(runs.first_items(8).map(((run, more)) => (run, Int(more) % 1100)))
}

test "a repeat of every length up to several codes" {
  expect_round_trip(List.filled_by(530, more => ([u8.wrap(more)].list(), more)))
}

test "a repeat from the window's edge" {
  expect_round_trip([(List.filled_by(max_distance - each(0, 1), i => u8(i % 251)), 13)])
}
