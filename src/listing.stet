// Shows a pass file as text, with a line for each casting and each move.

import ./chart { Side, Symbol }
import ./pass_file { Casting, Header, Pass, Reader }
import ./source { Window }
import ./unpack { Lanes, block_stitches }

// A pass's needles are drawn from left to right whichever way it goes, so that they line up with
// the chart. A pair is "f" if the front needle knits, "b" for the back, "B" for both, and "." if
// neither does. These have the mark for a pair's bits in either half of four, from each side.
const marks: [[u8; 16]; 2] = [marks_of(".fbB"), marks_of(".bfB")]

// A column is "+" if it's cast on and "-" if it's cast off. It can't be both.
const casting_marks = marks_of(".+-")

fn marks_of(pairs: Str) -> [u8; 16] {
  var by_bits = [u8(0); 16]
  for pair, mark in pairs.bytes {
    by_bits[pair] = mark
    by_bits[pair << 2] = mark
  }

  by_bits
}

// Lists the window's rows, which a survey has checked.
pub simd fn lines(window: Window, header: Header, first_row: Size, rows: Size) -> List<u8> {
  width = header.width
  lanes = [Lanes(width, :left, none), Lanes(width, :right, none)]
  var reader = Reader(window, header, window.start), heading = Heading(first_row + 1), at: Size = 0

  // Lines are written in whole blocks, and the next line covers any excess.
  room = width.round_up(block_stitches) + 2 * block_stitches
  var text = List.filled(4 * window.bytes().size + rows * heading.size + room, u8(0))
  for _ in 0..rows {
    next_line(edit text, at, room)[..heading_room].copy_from(heading.line)
    at += heading.size
    heading.count_up()

    casting = reader.next_casting() catch e { panic("the survey missed a fault: {e}") }
    if casting is some(columns) {
      at += put_casting(edit next_line(edit text, at, room), columns, lanes[Int(Side.left)], width)
    }

    loop {
      edit line = next_line(edit text, at, room)
      match reader.next_step() catch e { panic("the survey missed a fault: {e}") } {
        :pass(pass) => at += put_pass(edit line, pass, lanes[Int(pass.from)], width)
        :empty(from) => {
          line[..10].copy_from("  ? empty\n")
          line[2] = pass_file.arrow(from)
          at += 10
        }
        :end_of_row => break
      }
    }
  }

  text.truncate(at)
  text
}

// Returns `room` bytes of the text from `at` on, and grows it if it's too short for that.
inline fn next_line(edit text: List<u8>, at: Size, room: Size) -> edit [u8] {
  if text.size - at < room { text.grow_by(room + at / 8, 0) }
  text[at..at + room]
}

// Both of these return the size of the line.
inline fn put_casting(edit line: [u8], casting: Casting, lanes: Lanes, width: Size) -> Size {
  line[..6].copy_from("  set ")
  put_marks(edit line, casting.padded, lanes, casting_marks, width)
  width + 7
}

inline fn put_pass(edit line: [u8], pass: Pass, lanes: Lanes, width: Size) -> Size {
  line[..8].copy_from("  ? ?   ")
  (line[2], line[4]) = (pass_file.arrow(pass.from), pass.symbol)
  put_marks(edit line, pass.padded, lanes, marks[Int(pass.from)], width)
  if Symbol.of(pass.symbol) is not none { return width + 7 }

  // No yarn has such a symbol, but a file that `replay` refuses may.
  name = name_of(pass.symbol)
  line.copy_items(5, 4 + name.size, width + 2)
  line[4..4 + name.size].copy_from(name)
  width + 6 + name.size
}

// Writes all but the first six bytes of a line.
inline fn put_marks(edit line: [u8], padded: [u8], lanes: Lanes, shown: [u8; 16], width: Size) {
  var by_bits = [u8(0); 16]
  for k in 0..16 { by_bits[k] = shown[k] }
  lanes.unpack(padded, edit line[6..6 + width.round_up(block_stitches)], (bits, _) => {
    by_bits[(bits | (bits >> 4)) & 15]
  })

  line[6 + width] = '\n'
}

fn name_of(symbol: u8) -> Text {
  if symbol == ' ' or Char(symbol).is_unsafe_to_print() {
    "\\x{symbol.hex(2)}"
  } else {
    "{Char(symbol)}"
  }
}

// Bytes that are enough for any row's heading.
const heading_room = 32

// The line "row N", which is counted up as text, since formatting it takes as long as a pass.
type Heading { number: Int, line: [u8; heading_room], size: Size }

fn Heading.new(number: Int) -> Heading {
  text = "row {number}\n"
  var line = [u8(0); heading_room]
  line[..text.size].copy_from(text)
  Heading { number, line, size: text.size }
}

inline fn Heading.count_up(edit self) {
  @number += 1
  var at = @size - 2
  while @line[at] == '9' {
    @line[at] = '0'
    at -= 1
  }

  if @line[at] == ' ' { self = Heading(@number) } else { @line[at] += 1 }
}
