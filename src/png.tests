import codec
import cursor/low_bits { Reader }

expect adler32("Wikipedia") == 0x11e6_0398

// The expected bytes were made with zlib itself.
test "a picture of two pixels" {
  file = encode(2, [[0, 0, 0], [255, 128, 0]], [1, 0])
  expect codec.hex(file)
    == [
      "89504e470d0a1a0a",
      "0000000d4948445200000002000000010803000000c3fc8fb8",
      "00000006504c5445000000ff8000207c1569",
      "0000000b494441547801636064000000050002e5333021",
      "0000000049454e44ae426082",
    ].join("")
}

// The tables of RFC 1951, section 3.2.5: where each code's range starts, and where the last ends.
const lengths = [
  3, 4, 5, 6, 7, 8, 9, 10, 11, 13, 15, 17, 19, 23, 27, 31, 35, 43, 51, 59, 67, 83, 99, 115, 131,
  163, 195, 227, 259,
]

const distances = [
  1, 2, 3, 4, 5, 7, 9, 13, 17, 25, 33, 49, 65, 97, 129, 193, 257, 385, 513, 769, 1025, 1537, 2049,
  3073, 4097, 6145, 8193, 12_289, 16_385, 24_577, 32_769,
]

fn read_code(edit input: Reader, size: Int, start: Int = 0) -> Int {
  var code = start
  for _ in 0..size { code = 2 * code + input.unsigned(1) }
  code
}

fn read_symbol(edit input: Reader) -> Int {
  seven = read_code(edit input, 7)
  if seven < 24 { return 256 + seven }
  eight = read_code(edit input, 1, seven)
  if eight < 192 { return eight - 48 }
  if eight < 200 { return 280 + eight - 192 }
  144 + read_code(edit input, 1, eight) - 400
}

fn read_in_range(edit input: Reader, starts: [Int], code: Int) -> Int {
  starts[code] + input.unsigned((starts[code + 1] - starts[code]).trailing_zeros())
}

fn decompress(stream: [u8]) -> List<u8> {
  var input = low_bits.reader(stream[2..]), bytes = List<u8>()
  expect input.unsigned(3) == 0b011
  loop {
    symbol = read_symbol(edit input)
    if symbol == 256 { return bytes }
    if symbol < 256 {
      bytes.push(u8(symbol))
      continue
    }

    length = if symbol == 285 { 258 } else { read_in_range(edit input, lengths, symbol - 257) }
    distance = read_in_range(edit input, distances, read_code(edit input, 5))
    for _ in 0..length { bytes.push(bytes[bytes.size - distance]) }
  }
}

test "repeated pieces decompress to what they were" (pieces: List<(List<u8>, u8)>) {
  bytes = pieces.first_items(8).flat_map(((piece, times)) => piece.first_items(20).repeat(times))
  expect decompress(compress(bytes)) == bytes
}

test "a repeat at either side of the window's edge" {
  bytes =
    concat(["a long phrase", List.filled(window - 13 + each(-1, 0, 1), u8(0)), "a long phrase"])
  expect decompress(compress(bytes)) == bytes
}
