import crc
import ./chart { Chart }
import ./pace { Pace }
import ./samples { Recipe }
import ./survey

pub fn put_checksum(edit out: List<u8>) { out.put_le32(crc.crc32(0, out)) }

// A file with this header and the right checksum, whatever `rows` holds.
pub fn by_hand(header: Header, rows: [u8]) -> List<u8> {
  var file = List<u8>()
  put_header(edit file, header)
  file.extend(rows)
  put_checksum(edit file)
  file
}

const navy = Yarn { symbol: 'x', color: [0x1d, 0x35, 0x57], start: :right }

// A file of one row of five stitches, which starts at byte 30.
fn unshaped_file(row: [u8]) -> List<u8> {
  by_hand(Header { width: 5, height: 1, yarns: [navy] }, row)
}

fn read_row(file: [u8]) {
  _ = survey.of(Source.of_bytes(copy file), :format, Pace(file.size))
}

fn header_of(file: [u8]) -> Header { read_header(Source.of_bytes(copy file)) }

test "each kind of step reads back" {
  var moves: List<u8> = [0, 0, 0, 0, 0b1001_0001, 0b11, row_end]
  put_move(edit moves, :left, none)
  put_move(edit moves[2..], :right, 'x')

  file = unshaped_file(moves)
  window = Source.of_bytes(file).window(30, file.size)
  var reader = Reader(window, header_of(file), 30)
  expect reader.next_step() is :empty(:left)
  expect reader.next_step() is :pass(Pass { from: :right, symbol: 'x', padded })
    and padded[slack..padded.size - slack] == [0b1001_0001, 0b11]
  expect reader.next_step() is :end_of_row
  read_row(file)
}

test "a header reads back" (recipe: Recipe, is_shaped: Bool) {
  Chart { width, height, yarns, gap, .. } = if is_shaped { recipe.shaped() } else { recipe.chart() }
  header = Header { width, height, yarns, gap }
  var file = List<u8>()
  put_header(edit file, header)
  expect header.is_written_as(file)
  expect not Header { ..header, height: header.height + 1 }.is_written_as(file)

  file.grow_by(recipe.width * recipe.height, 0)
  expect header_of(file) == header
}

expect read_row("yarn x #000000") fails Damaged { offset: 0, fault: :not_a_pass_file }
expect read_row(unshaped_file("?\n")) fails Damaged { offset: 30, fault: :bad_move }

expect read_row(unshaped_file(['<', 'x', 0xff, 0b111, '\n'])) fails Damaged {
  offset: 30,
  fault: :needle_past_end,
}

expect read_row(concat([with_byte(31, 'x'), "?"])) fails Damaged {
  offset: 39,
  fault: :trailing_bytes,
}

expect read_row(with_byte(31, 'y')) fails Damaged { offset: 35, fault: :bad_checksum }

test "a file that's cut anywhere is refused" {
  size = each(8..39)
  expect read_row(unshaped_file(['<', 'x', 0xff, 0b11, '\n'])[..size]) fails Damaged {
    offset: size,
    fault: :truncated,
  }
}

fn with_byte(at: Int, byte: u8) -> List<u8> {
  var file = unshaped_file(['<', 'x', 0xff, 0b11, '\n'])
  file[at] = byte
  file
}

expect header_of(with_byte(8, 0)) fails Damaged { offset: 8, fault: :bad_header }
expect header_of(with_byte(23, 0xff)) fails Damaged { offset: 16, fault: :bad_header }
expect header_of(with_byte(each(14, 22), 0xff)) fails Damaged { offset: 39, fault: :truncated }
expect header_of(with_byte(each(25, 29), ' ')) fails Damaged { offset: 25, fault: :bad_header }

test "two yarns can't share a symbol" {
  var file = List<u8>()
  put_header(edit file, Header { width: 1, height: 1, yarns: [navy, navy] })
  expect header_of(file) fails Damaged { offset: 30, fault: :bad_header }
}

// A file of one row of five columns, with the gap's entry at byte 30. The row starts at byte 35.
fn shaped_file(row: [u8], gap: Symbol = '.') -> List<u8> {
  by_hand(Header { width: 5, height: 1, yarns: [navy], gap }, row)
}

test "the gap is listed as a yarn with no side, which older versions refuse" {
  expect shaped_file("\n")[24..35] == [2, 'x', 0x1d, 0x35, 0x57, 'R', '.', 0, 0, 0, 'G']
}

expect header_of(shaped_file("\n\n", gap: 'x')) fails Damaged { offset: 30, fault: :bad_header }

test "the gap has to come after the yarns" {
  file = shaped_file("\n\n")
  swapped = concat([file[..25], file[30..35], file[25..30], file[35..]])
  expect header_of(swapped) fails Damaged { offset: 25, fault: :bad_header }
}

test "a casting changes some of the bed's columns, each in one way" {
  expect read_row(shaped_file(['=', 0b1001_0000, 0b01, '\n'])) succeeds
  columns: [u8; 2] = each([0, 0], [0b1100, 0], [1, 0b0100])
  expect read_row(shaped_file(concat(["=", columns, "\n"]))) fails Damaged {
    offset: 35,
    fault: :bad_casting,
  }
}

test "a casting can only begin a shaped piece's row" {
  expect read_row(unshaped_file("=\u{1}\0\n")) fails Damaged { offset: 30, fault: :bad_move }
  expect read_row(shaped_file(">\0=\u{1}\0\n")) fails Damaged { offset: 37, fault: :bad_move }
  expect read_row(shaped_file("=\u{1}\0=\u{4}\0\n")) fails Damaged { offset: 38, fault: :bad_move }
}

test "a shaped file that's cut anywhere is refused" {
  size = each(8..47)
  expect read_row(shaped_file("=\u{1}\0>x\u{3}\0\n")[..size]) fails Damaged {
    offset: size,
    fault: :truncated,
  }
}
