import codec

pub data Picture { width: Size, palette: List<[u8; 3]>, pixels: List<u8> }

// Reads a file that `Png` wrote, and checks each of its checksums.
pub fn decode(file: [u8]) -> Picture {
  var chunks = Map<List<u8>, List<u8>>(), at = 8
  while at < file.size {
    end = at + 8 + file.load_be32(at)
    expect file.load_be32(end) == crc.crc32(0, file[at + 4..end])
    chunks.get_or_insert(file[at + 4..at + 8], []).extend(file[at + 8..end])
    at = end + 4
  }

  width = Int(chunks["IHDR".bytes].load_be32(0))
  var pixels = List<u8>(), line = List.filled(width, u8(0))
  for changes in deflate.decompress(chunks["IDAT".bytes]).chunks(1 + width) {
    expect changes[0] == up_filter
    for x in 0..width { line[x] +%= changes[1 + x] }
    pixels.extend(line)
  }

  expect pixels.size == width * chunks["IHDR".bytes].load_be32(4)
  palette = chunks["PLTE".bytes].chunks(3).map(color => [color[0], color[1], color[2]])
  Picture { width, palette, pixels }
}

fn encode_line(pixels: [u8]) -> List<u8> {
  var png = Png(pixels.size, 1, [[0, 0, 0], [255, 128, 0]])
  line = concat([[up_filter], pixels])
  for part in line.chunks(4) {
    png.stream.put_all([deflate.literals(part)])
    png.limit_chunk()
  }

  png.finish(deflate.sums_of(line))
}

// The expected bytes were made with zlib itself.
test "a picture of two pixels" {
  file = encode_line([1, 0])
  expect codec.hex(file).starts_with(
    [
      "89504e470d0a1a0a",
      "0000000d4948445200000002000000010803000000c3fc8fb8",
      "00000006504c5445000000ff8000207c1569",
    ].join("")
  )

  expect codec.hex(file).ends_with("0000000049454e44ae426082")
  expect decode(file).pixels == [1, 0]
}

test "a long stream is cut into chunks" {
  pixels = List.filled(chunk_size * 2 / 3, u8(99))
  file = encode_line(pixels)
  expect file.find_all_bytes("IDAT").size == 2
  expect decode(file).pixels == pixels
}
