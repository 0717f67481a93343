// The file that the machine knits from. Numbers are little-endian.
//
//   8 bytes   "KNITPASS"
//   8 bytes   the width in stitches
//   8 bytes   the number of rows
//   1 byte    the number of yarns, plus one if the piece is shaped
//   5 bytes   for each yarn: its symbol, red, green and blue, and "L" or "R" for its starting side
//   5 bytes   only if it's shaped: the gap's symbol and "\0\0\0G", which older versions refuse
//
// Then come the rows, from the bottom up. A row is its moves and a line feed, and a move is:
//
//   1 byte    ">" if the carriage goes from left to right, or "<" if it returns
//   1 byte    the yarn's symbol, or 0 for an empty move
//   the rest  a selection as needles.stet describes it, unless the move is empty
//
// A shaped piece starts with no needles in work. If one of its rows casts any on or off, a casting
// comes before that row's moves:
//
//   1 byte    "="
//   the rest  two bits for each column from the left, packed like a selection. They're 1 to cast
//             it on, 2 to cast it off or 0 for neither, and not every column's are 0.
//
// The last 4 bytes are the CRC-32 of all the others.

import cursor { Cursor }
import ./bits { bit_of, is_set }
import ./chart { Side, Symbol, Yarn }
import ./needles
import ./source { Source, Window, slack }

pub const magic = "KNITPASS"
const no_yarn: u8 = 0
pub const row_end: u8 = '\n'
pub const casting_mark: u8 = '='
const gap_mark = "\0\0\0G"

// A header has the magic, the width, the height and a count of symbols, and then an entry for each.
const fixed_size = magic.size + 8 + 8 + 1
const entry_size = 5
const most_symbols = 255  // The count is one byte.

fn header_size(symbols: Size) -> Size { fixed_size + entry_size * symbols }

pub data Header { width: Size, height: Size, yarns: List<Yarn>, gap: Symbol? = none }

fn Header.symbol_count(self) -> Size { @yarns.size + Int(@gap is not none) }

fn side_letter(side: Side) -> u8 {
  if side is :left { 'L' } else { 'R' }
}

// The direction of a move that starts on this side.
pub fn arrow(from: Side) -> u8 {
  if from is :left { '>' } else { '<' }
}

pub fn put_header(edit out: List<u8>, header: Header) {
  out.extend(magic)
  out.put_le64(u64(header.width))
  out.put_le64(u64(header.height))
  out.push(u8(header.symbol_count()))
  for yarn in header.yarns {
    out.push(yarn.symbol)
    out.extend(yarn.color)
    out.push(side_letter(yarn.start))
  }

  if header.gap is some(symbol) {
    out.push(symbol)
    out.extend(gap_mark)
  }
}

// Writes the two bytes that a move begins with.
pub inline fn put_move(edit out: [u8], from: Side, symbol: Symbol?) {
  (out[0], out[1]) = (arrow(from), if symbol is some(yarn) { u8(yarn) } else { no_yarn })
}

// `padded` is the selection, with a window's slack on both sides.
pub data Pass { from: Side, symbol: u8, padded: [u8] }

pub spec fn Pass.selects(self, needle: Int, width: Int) -> Bool {
  is_set(@padded, 8 * slack + bit_of(needle, width, @from))
}

// `padded` has the columns' bits, with a window's slack on both sides.
pub data Casting { padded: [u8] }

pub spec fn Casting.casts_on(self, x: Int) -> Bool { is_set(@padded, 8 * slack + 2 * x) }
pub spec fn Casting.casts_off(self, x: Int) -> Bool { is_set(@padded, 8 * slack + 2 * x + 1) }

// An empty move holds the side that it starts on.
pub type Step = pass(Pass) | empty(Side) | end_of_row

// The first eight are about the format, and the rest are moves that the machine can't make.
pub table Fault        | message: Str {
  not_a_pass_file      | "this isn't a pass file"
  truncated            | "the file is cut short"
  bad_header           | "the size or the list of yarns is impossible"
  bad_move             | "expected a move or the end of a row"
  bad_casting          | "the columns to cast on and off are impossible"
  needle_past_end      | "the pass selects a needle that the bed doesn't have"
  bad_checksum         | "the checksum is wrong, so the file is damaged"
  trailing_bytes       | "there's more after the checksum"
  carriage_elsewhere   | "the carriage is on the other side"
  unknown_yarn         | "the pass uses a yarn that isn't listed"
  yarn_elsewhere       | "the yarn last stopped on the other side"
  missed_needle        | "a needle wasn't knitted in the row that ends here"
  doubled_needle       | "a needle was knitted twice in the row that ends here"
  needle_out_of_work   | "a needle that's out of work was selected in the row that ends here"
  cast_on_in_work      | "the row casts on a needle that's already in work"
  cast_off_out_of_work | "the row casts off a needle that isn't in work"
  only_gaps            | "the row has only gaps"
  on_air               | "the row has a section with no stitch beneath it"
}

pub data Damaged { offset: Int, fault: Fault }

Damaged is Shown {
  fn text(self) -> Text { "byte {@offset}: {@fault.message}" }
}

// The offset of the first row.
pub fn Header.size(self) -> Size { header_size(@symbol_count()) }

pub fn read_header(file: Source) -> Header {
  top = file.window(0, header_size(most_symbols))
  if not top.bytes().starts_with(magic) { fail Damaged { offset: 0, fault: :not_a_pass_file } }

  cut_short = Damaged { offset: file.size(), fault: :truncated }
  var input = cursor.new(top.bytes())
  header = read_fields(edit input) catch cursor.Error(_) { fail cut_short }

  // The file needs a byte for each row and room for one selection, so a short one can't make
  // its reader set aside a huge row. Whether a row has its passes is for the machine to say.
  if max(header.height, needles.selection_size(header.width)) > file.size() - header.size() {
    fail cut_short
  }

  header
}

// Whether these bytes are read as exactly this header.
pub fn Header.is_written_as(self, bytes: [u8]) -> Bool {
  var input = cursor.new(bytes)
  found = read_fields(edit input) catch _ { return false }
  bytes.starts_with(magic) and input.is_at_end() and found == self
}

fn read_fields(edit input: Cursor) -> Header {
  _ = input.bytes(magic.size)
  width = read_size(edit input)
  height = read_size(edit input)
  count = input.u8()
  var yarns = List<Yarn>(), gap: Symbol? = none
  for number in 0..count {
    impossible = Damaged { offset: input.position(), fault: :bad_header }
    entry = input.bytes(entry_size)
    symbol = Symbol.of(entry[0]) else fail impossible
    if yarns.any(yarn => yarn.symbol == symbol) { fail impossible }
    if number == count - 1 and entry.ends_with(gap_mark) {
      gap = symbol
    } else {
      start = Side.all.first_where(side => side_letter(side) == entry[4]) else fail impossible
      yarns.push(Yarn { symbol, color: [entry[1], entry[2], entry[3]], start })
    }
  }

  Header { width, height, yarns, gap }
}

fn read_size(edit input: Cursor) -> Size {
  offset = input.position()
  if Size.of(input.le64()) is some(size) and size > 0 { return size }

  fail Damaged { offset, fault: :bad_header }
}

// Reads the rows in a window. `at` is a place in `padded`, and `spare_bits` are those of a
// selection's last byte that have no needle.
pub type Reader {
  padded: [u8],
  start: Size,
  at: Size,
  pub readonly selection_size: Size,
  spare_bits: u8,
  is_shaped: Bool,
}
  claim @at >= slack

pub inline fn Reader.new(window: Window, header: Header, offset: Size) -> Reader {
  require offset >= window.start

  Reader {
    padded: window.padded,
    start: window.start,
    at: slack + offset - window.start,
    selection_size: needles.selection_size(header.width),
    spare_bits: u8.wrap(0xfc << (2 * ((header.width + 3) % 4))),
    is_shaped: header.gap is not none,
  }
}

// Where the next step is in the file.
pub inline fn Reader.offset(self) -> Int { @start + @at - slack }

// The passes from here to the end of the row.
pub spec fn Reader.passes(self) -> [Pass] { passes_from(@padded, @at, @selection_size) }

spec fn passes_from(padded: [u8], at: Int, size: Size) -> [Pass] {
  decreases padded.size - at

  if at < slack or at + 2 > padded.size - slack or padded[at] == row_end { return [] }
  if padded[at] == casting_mark { return passes_from(padded, at + 1 + size, size) }
  if padded[at + 1] == no_yarn { return passes_from(padded, at + 2, size) }

  next = at + 2 + size
  if next > padded.size - slack { return [] }
  from: Side = if padded[at] == '>' { :left } else { :right }
  [Pass { from, symbol: padded[at + 1], padded: padded[at + 2 - slack..next + slack] }]
    + passes_from(padded, next, size)
}

// The side where each move starts, empty or not, from here to the end of the row.
pub spec fn Reader.sides(self) -> [Side] { sides_from(@padded, @at, @selection_size) }

spec fn sides_from(padded: [u8], at: Int, size: Size) -> [Side] {
  decreases padded.size - at

  if at < slack or at + 2 > padded.size - slack or padded[at] == row_end { return [] }
  if padded[at] == casting_mark { return sides_from(padded, at + 1 + size, size) }

  next = if padded[at + 1] == no_yarn { at + 2 } else { at + 2 + size }
  if next > padded.size - slack { return [] }
  from: Side = if padded[at] == '>' { :left } else { :right }
  [from] + sides_from(padded, next, size)
}

// The casting that the row from here begins with, if it has one.
pub spec fn Reader.casting(self) -> Casting? {
  if not @is_shaped or @at + 1 + @selection_size > @padded.size - slack { return none }
  if @padded[@at] != casting_mark { return none }

  Casting { padded: @padded[@at + 1 - slack..@at + 1 + @selection_size + slack] }
}

// Call this at the start of each row, before its steps.
pub inline fn Reader.next_casting(edit self) -> Casting? {
  claim @selection_size == old @selection_size
  claim if succeeds {
    result == (old self).casting()
      and @passes() == (old self).passes()
      and @sides() == (old self).sides()
  }

  if not @is_shaped { return none }

  (at, end) = (@at, @padded.size - slack)
  if at >= end { fail @cut_short() }
  if @padded[at] != casting_mark { return none }

  next = at + 1 + @selection_size
  if next > end { fail @cut_short() }

  var changed: u8 = 0, clashes: u8 = 0
  for byte in @padded[at + 1..next] {
    changed |= byte
    clashes |= byte & (byte >> 1) & 0x55
  }

  if changed == 0 or clashes != 0 or (@padded[next - 1] & @spare_bits) != 0 {
    fail Damaged { offset: @offset(), fault: :bad_casting }
  }

  @at = next
  Casting { padded: @padded[at + 1 - slack..next + slack] }
}

// A step that runs past the window is `truncated`, even if the file goes on.
pub inline fn Reader.next_step(edit self) -> Step {
  claim @selection_size == old @selection_size
  claim if succeeds {
    match result {
      :pass(pass) => (old self).passes() == [pass] + @passes()
      :empty(_) => (old self).passes() == @passes()
      :end_of_row => (old self).passes().is_empty()
    }
  }

  claim if succeeds {
    match result {
      :pass(pass) => (old self).sides() == [pass.from] + @sides()
      :empty(side) => (old self).sides() == [side] + @sides()
      :end_of_row => (old self).sides().is_empty()
    }
  }

  (at, end) = (@at, @padded.size - slack)
  if at >= end { fail @cut_short() }

  first = @padded[at]
  if first == row_end {
    @at = at + 1
    return :end_of_row
  }

  // The two arrows differ in one bit, so this takes no branch on the direction.
  if (first | 2) != arrow(:left) { fail Damaged { offset: @offset(), fault: :bad_move } }
  if at + 2 > end { fail @cut_short() }

  from: Side = if first == arrow(:left) { :left } else { :right }
  symbol = @padded[at + 1]
  if symbol == no_yarn {
    @at = at + 2
    return :empty(from)
  }

  next = at + 2 + @selection_size
  if next > end { fail @cut_short() }
  if (@padded[next - 1] & @spare_bits) != 0 {
    fail Damaged { offset: @offset(), fault: :needle_past_end }
  }

  @at = next
  :pass(Pass { from, symbol, padded: @padded[at + 2 - slack..next + slack] })
}

inline fn Reader.cut_short(self) -> Damaged {
  Damaged { offset: @start + @padded.size - 2 * slack, fault: :truncated }
}

// Nothing marks a row's start for certain, since a selection can hold any bytes. But a walk that
// skips whatever isn't a move soon falls into step with the real ones. Returns the first start that
// it comes to from offset `from` on.
pub fn guess_row_start(window: Window, header: Header, from: Int) -> Size? {
  if from == header.size() { return from }

  bytes = window.bytes()
  var at = 0
  while at + 1 < bytes.size {
    is_move = bytes[at] == arrow(:left) or bytes[at] == arrow(:right)
    if is_move and header.yarns.any(yarn => yarn.symbol == bytes[at + 1]) {
      at += 2 + needles.selection_size(header.width)
    } else if header.gap is not none and bytes[..=at].ends_with([row_end, casting_mark]) {
      at += 1 + needles.selection_size(header.width)
    } else {
      at += 1
      if bytes[at - 1] == row_end and window.start + at >= from { return window.start + at }
    }
  }

  none
}

// Checks what follows the last row, which ends at `offset`.
pub fn read_ending(file: Source, offset: Size, checksum: u32) {
  ending = file.window(offset, offset + 4)
  stored = ending.bytes().le32(0) else fail Damaged { offset: file.size(), fault: :truncated }
  if stored != checksum { fail Damaged { offset, fault: :bad_checksum } }
  if file.size() > offset + 4 { fail Damaged { offset: offset + 4, fault: :trailing_bytes } }
}
