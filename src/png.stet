// Writes a picture with a palette as a PNG file. There's no library for DEFLATE, so this has a
// small one, which finds repeats by a hash and uses the fixed codes (RFC 1951).

import crc
import cursor/low_bits { Writer }

pub const max_side = (1 << 31) - 1

const window = 32_768
const max_repeat = 258
const hash_bits = 15

// Each byte of `pixels` is an index into the palette. The top line comes first.
pub fn encode(width: Size, palette: [[u8; 3]], pixels: [u8]) -> List<u8> {
  require 1 <= width <= max_side, pixels.size % width == 0, 1 <= pixels.size / width <= max_side
  require 1 <= palette.size <= 256

  var lines = List<u8>()
  lines.reserve(pixels.size + pixels.size / width)
  for line in pixels.chunks(width) {
    lines.push(0)  // The line isn't filtered.
    lines.extend(line)
  }

  var file: List<u8> = [0x89, 'P', 'N', 'G', '\r', '\n', 0x1a, '\n']
  size = concat([u32(width).be_bytes(), u32(pixels.size / width).be_bytes()])
  put_chunk(edit file, "IHDR", concat([size, [8, 3, 0, 0, 0]]))  // 8 bits a pixel, with a palette
  put_chunk(edit file, "PLTE", palette.flat_map(color => color.list()))
  for part in compress(lines).chunks(1 << 20) { put_chunk(edit file, "IDAT", part) }
  put_chunk(edit file, "IEND", [])
  file
}

fn put_chunk(edit file: List<u8>, kind: Str, contents: [u8]) {
  file.put_be32(u32(contents.size))
  start = file.size
  file.extend(kind)
  file.extend(contents)
  file.put_be32(crc.crc32(0, file[start..]))
}

// Returns a zlib stream of one block.
fn compress(bytes: [u8]) -> List<u8> {
  var out = Writer.append_to([0x78, 0x01])
  out.put(0b011, 3)  // It's the last block, and has the fixed codes.

  var last_seen = List.filled(1 << hash_bits, 0), at = 0
  while at < bytes.size {
    hash = (bytes[at..].load_le64_padded() *% 0x9e37_79b9_7f4a_7c15) >> (64 - hash_bits)
    from = replace(edit last_seen[Int(hash)], at)
    ahead = bytes[at..].first_items(max_repeat)
    length = if 0 < at - from <= window { ahead.common_prefix(bytes[from..]).size } else { 0 }
    if length >= 3 {
      put_repeat(edit out, length, at - from)
      at += length
    } else {
      put_symbol(edit out, bytes[at])
      at += 1
    }
  }

  put_symbol(edit out, 256)  // This ends the block.
  var stream = out.finish()
  stream.put_be32(adler32(bytes))
  stream
}

// Lengths and distances are each a code for a range, and then extra bits for a place in it.
fn put_repeat(edit out: Writer, length: Int, distance: Int) {
  if length == max_repeat {
    put_symbol(edit out, 285)
  } else {
    extra = max((length - 3).bit_width() - 3, 0)
    put_symbol(edit out, 257 + 4 * extra + ((length - 3) >> extra))
    out.put((length - 3) % (1 << extra), extra)
  }

  extra = max((distance - 1).bit_width() - 2, 0)
  put_code(edit out, 2 * extra + ((distance - 1) >> extra), 5)
  out.put((distance - 1) % (1 << extra), extra)
}

fn put_symbol(edit out: Writer, symbol: Int) {
  match symbol {
    0..=143 => put_code(edit out, 0x30 + symbol, 8)
    144..=255 => put_code(edit out, 0x190 + symbol - 144, 9)
    256..=279 => put_code(edit out, symbol - 256, 7)
    else => put_code(edit out, 0xc0 + symbol - 280, 8)
  }
}

// Unlike the other numbers, a Huffman code is written from its highest bit.
fn put_code(edit out: Writer, code: Int, size: Int) {
  out.put(u16(code).reverse_bits() >> (16 - size), size)
}

fn adler32(bytes: [u8]) -> u32 {
  var low = 1, high = 0
  for part in bytes.chunks(1 << 16) {
    for byte in part {
      low += byte
      high += low
    }

    (low, high) = (low % 65_521, high % 65_521)
  }

  u32(high * 65_536 + low)
}
