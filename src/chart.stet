// A color chart, and the text that it's written in:
//
//   # A comment. These and blank lines may come anywhere before "chart".
//   yarn . #f4efe2
//   yarn x #1d3557 left
//   gap -
//   chart
//   -x.-
//   x.x.
//
// As on paper, the bottom row is knitted first. The gap line is only for a shaped piece, and names
// the symbol for "no stitch here".

import codec
import ./outline

// A yarn is known everywhere by its symbol, so a chart's cells never need translating.
pub type Symbol = u8 where '!' <= it <= '~'

pub type Side = left | right

pub fn Side.opposite(self) -> Side {
  if self is :left { :right } else { :left }
}

// Where a carriage that starts here is after it has crossed this many times.
pub spec fn Side.after(self, crossings: Int) -> Side {
  if crossings % 2 == 0 { self } else if self is :left { :right } else { :left }
}

// `start` is the side where the yarn is parked before the first row.
pub data Yarn { symbol: Symbol, color: [u8; 3], start: Side }

// `cells` has a symbol for each stitch or gap, row after row, in the order that they're knitted.
pub data Chart {
  yarns: List<Yarn>,
  gap: Symbol? = none,
  width: Size,
  height: Size,
  cells: List<u8>,
} where width > 0 and height > 0 and cells.size == width * height

// Row 0 is at the bottom.
pub fn Chart.row(self, number: Int) -> [u8] {
  require 0 <= number < @height

  @cells[number * @width..(number + 1) * @width]
}

pub type Problem =
  | not_a_yarn
  | bad_symbol
  | bad_color
  | bad_side
  | repeated_symbol
  | bad_gap
  | second_gap
  | gap_is_a_yarn
  | no_rows
  | blank_row
  | uneven_row(width: Int, expected: Int)
  | unknown_symbol(column: Int)
  | only_gaps
  | on_air(column: Int)
  | on_air_at_join(column: Int)

pub data Invalid { line: Int, problem: Problem }

Invalid is Shown {
  fn text(self) -> Text {
    reason = match @problem {
      :not_a_yarn => "expected 'yarn SYMBOL #RRGGBB [left|right]' or 'chart'"
      :bad_symbol => "a symbol is one printable ASCII character"
      :bad_color => "a color is written as #RRGGBB"
      :bad_side => "a yarn starts on the left or the right"
      :repeated_symbol => "another yarn already has this symbol"
      :bad_gap => "expected 'gap SYMBOL'"
      :second_gap => "the chart already has a gap line"
      :gap_is_a_yarn => "a yarn and the gap can't have the same symbol"
      :no_rows => "expected 'chart' and at least one row of stitches"
      :blank_row => "the row is blank"
      :uneven_row(width, expected) => "the row is {width} wide, but the top row is {expected} wide"
      :unknown_symbol(column) => "no yarn has the symbol in column {column}"
      :only_gaps => "the row has only gaps"
      :on_air(column) => "the section that starts in column {column} has no stitch beneath it"
      :on_air_at_join(column) =>
        "the section that starts in column {column} has no stitch beneath it when the chart is "
          + "repeated up, so that this row stands on the top row"
    }

    "line {@line}: {reason}"
  }
}

const byte_order_mark: [u8] = [0xef, 0xbb, 0xbf]

// Whether this is the line between the legend and the rows.
pub fn opens_rows(line: [u8]) -> Bool { line.trim() == "chart".bytes }

pub fn parse(text: [u8]) -> Chart {
  lines = (text.strip_prefix(byte_order_mark) else text).trim_end().lines()
  var yarns = List<Yarn>(), gap: Symbol? = none
  for index, line in lines {
    words = line.words_n(5)
    if words.is_empty() or words[0].starts_with("#") { continue }
    if opens_rows(line) { return parse_rows(yarns, gap, lines[index + 1..], index + 2) }

    {
      if words[0] == "gap".bytes {
        gap = parse_gap(words, gap)
      } else {
        yarns.push(parse_yarn(words, yarns))
      }

      if yarns.any(yarn => yarn.symbol == gap) { fail Problem.gap_is_a_yarn }
    } catch problem {
      fail Invalid { line: index + 1, problem }
    }
  }

  fail Invalid { line: lines.size + 1, problem: :no_rows }
}

// The line that a good chart's bottom row is on.
pub fn bottom_line(text: [u8]) -> Int { text.trim_end().lines().size }

fn parse_gap(words: [[u8]], earlier: Symbol?) -> Symbol {
  [_, word] = words else fail Problem.bad_gap
  if earlier is not none { fail Problem.second_gap }

  parse_symbol(word)
}

fn parse_symbol(word: [u8]) -> Symbol {
  [byte] = word else fail Problem.bad_symbol
  Symbol.of(byte) else fail Problem.bad_symbol
}

fn parse_yarn(words: [[u8]], earlier: [Yarn]) -> Yarn {
  if words.size is not 3..=4 or words[0] != "yarn".bytes { fail Problem.not_a_yarn }

  symbol = parse_symbol(words[1])
  if earlier.any(yarn => yarn.symbol == symbol) { fail Problem.repeated_symbol }
  color = parse_color(words[2]) else fail Problem.bad_color

  // Yarns on opposite sides can follow each other with no empty move, so they alternate by default.
  var start: Side = if earlier.size % 2 == 0 { :left } else { :right }
  if words.get(3) is some(word) {
    start = Side.from_name(word.utf8_lossy()) else fail Problem.bad_side
  }

  Yarn { symbol, color, start }
}

fn parse_color(word: [u8]) -> [u8; 3]? {
  [red, green, blue] = try codec.from_hex(try word.strip_prefix("#")) else return none
  [red, green, blue]
}

fn parse_rows(take yarns: List<Yarn>, gap: Symbol?, lines: [[u8]], first_line: Int) -> Chart {
  top = lines.first() else fail Invalid { line: first_line, problem: :no_rows }
  width = top.trim_end().size
  known = ascii_set_where(byte => gap == byte or yarns.any(yarn => yarn.symbol == byte))
  for index, line in lines {
    if row_problem(line.trim_end(), width, known, gap) is some(problem) {
      fail Invalid { line: first_line + index, problem }
    }
  }

  if gap is some(symbol) {
    for index in 0..lines.size - 1 {
      if outline.first_on_air(lines[index][..width], lines[index + 1][..width], symbol) is some(x) {
        fail Invalid { line: first_line + index, problem: :on_air(x + 1) }
      }
    }
  }

  var cells = List<u8>()
  cells.reserve(width * lines.size)
  for line in reverse lines { cells.extend(line[..width]) }

  Chart { yarns, gap, width, height: lines.size, cells }
}

fn row_problem(row: [u8], width: Size, known: AsciiSet, gap: Symbol?) -> Problem? {
  if row.is_empty() { return :blank_row }
  end = row.skip(0, known)
  if end < row.size { return :unknown_symbol(end + 1) }
  if row.size != width { return :uneven_row(row.size, width) }
  if row.all(cell => gap == cell) { return :only_gaps }

  none
}

// Returns text that `parse` reads back as the same chart.
pub fn Chart.to_text(self) -> List<u8> {
  var text = concat([legend(@yarns, @gap), "chart\n"])
  text.reserve(@cells.size + @height)
  for number in reverse 0..@height {
    text.extend(@row(number))
    text.push('\n')
  }

  text
}

pub fn legend(yarns: [Yarn], gap: Symbol?) -> Text {
  var text = yarns.map(yarn => "{yarn.legend_line()}\n").join("")
  if gap is some(symbol) { text.add("gap {Char(symbol)}\n") }
  text
}

pub fn Yarn.legend_line(self) -> Text { "yarn {Char(@symbol)} #{codec.hex(@color)} {@start.name}" }
