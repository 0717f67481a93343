// Wraps a compressed picture with a palette as a PNG file.

import crc
import ./deflate { Sums, Writer }

pub const magic: [u8] = [0x89, 'P', 'N', 'G', '\r', '\n', 0x1a, '\n']
pub const max_side = (1 << 31) - 1

// Starts a line whose bytes are each the difference from the pixel above.
pub const up_filter: u8 = 2

const chunk_size = 1 << 19

// `stream` holds the whole file so far. Its last chunk of pixels is still open, at `chunk_start`.
pub type Png { pub stream: Writer, chunk_start: Size }

pub fn Png.new(width: Size, height: Size, palette: [[u8; 3]]) -> Png {
  require 1 <= width <= max_side, 1 <= height <= max_side, 1 <= palette.size <= 256

  var file = List<u8>()
  file.reserve(chunk_size)
  file.extend(magic)
  size = concat([u32(width).be_bytes(), u32(height).be_bytes()])
  put_chunk(edit file, "IHDR", concat([size, [8, 3, 0, 0, 0]]))  // 8 bits a pixel, with a palette
  put_chunk(edit file, "PLTE", palette.flat_map(color => color.list()))

  chunk_start = open_chunk(edit file, "IDAT")
  var stream = Writer { size: file.size, bytes: file }
  stream.put_all(deflate.opening)
  Png { stream, chunk_start }
}

// Call this as the stream grows, since a chunk has to be under 2 GB.
pub fn Png.limit_chunk(edit self) {
  if @stream.size - @chunk_start < chunk_size { return }

  @close_pixels()
  @chunk_start = open_chunk(edit @stream.bytes, "IDAT")
  @stream.size = @stream.bytes.size
}

// `sums` are those of all the filtered lines.
pub fn Png.finish(take self, sums: Sums) -> List<u8> {
  @stream.close(sums)
  @close_pixels()
  put_chunk(edit @stream.bytes, "IEND", [])
  take @stream.bytes
}

fn Png.close_pixels(edit self) {
  @stream.bytes.truncate(@stream.size)
  close_chunk(edit @stream.bytes, @chunk_start)
}

fn put_chunk(edit file: List<u8>, kind: Str, contents: [u8]) {
  start = open_chunk(edit file, kind)
  file.extend(contents)
  close_chunk(edit file, start)
}

fn open_chunk(edit file: List<u8>, kind: Str) -> Size {
  start = file.size
  file.put_be32(0)
  file.extend(kind)
  start
}

fn close_chunk(edit file: List<u8>, start: Size) {
  file.store_be32(start, u32(file.size - start - 8))
  file.put_be32(crc.crc32(0, file[start + 4..]))
}
