// The plain versions of repeating, splitting, replaying and listing, which go a byte and a needle
// at a time. The tests compare the real ones with these, on good input and bad.
import crc
import ./backing { Backing }
import ./test_only/carriage { Carriage }
import ./chart { Chart, Side, Symbol, Yarn }
import ./pass_file { Damaged, Header }

// The text of a motif that's pasted across and up by hand.
pub fn paste(motif: Chart, across: Int, up: Int) -> List<u8> {
  var text = concat([chart.legend(motif.yarns, motif.gap), "chart\n"])
  for y in reverse 0..motif.height * up {
    for x in 0..motif.width * across { text.push(motif.row(y % motif.height)[x % motif.width]) }
    text.push('\n')
  }

  text
}

pub fn selection(front: [u8], back: [u8], symbol: u8, from: Side) -> List<u8> {
  var choices = List<Bool>(), bytes = List<u8>()
  for i in 0..front.size { choices.extend([front[i] == symbol, back[i] == symbol]) }
  if from is :right { choices.reverse() }
  for i, is_chosen in choices {
    if i % 8 == 0 { bytes.push(0) }
    if is_chosen { bytes[i / 8] += u8(1) << (i % 8) }
  }

  bytes
}

// Packs marks such as "-..+." as a casting.
pub fn casting(marks: [u8]) -> List<u8> {
  var bytes = List.filled(marks.size.ceil_div(4), u8(0))
  for x, mark in marks {
    bytes[x / 4] += u8((".+-".find(mark) else 3) << (2 * (x % 4)))
  }

  concat(["=", bytes])
}

// Returns the symbols that a row uses, in the order of the legend.
pub fn symbols_in(design: Chart, number: Int) -> List<u8> {
  row = design.row(number)
  var symbols = List<u8>()
  for yarn in design.yarns {
    if row.has(yarn.symbol) { symbols.push(yarn.symbol) }
  }

  symbols
}

// The back of a row, with the gap's symbol at each gap.
pub fn back_of(design: Chart, number: Size, pattern: Backing) -> List<u8> {
  var back = List<u8>()
  for run in design.row(number).chunks_by(cell => design.gap == cell) {
    symbols = design.yarns.map(yarn => u8(yarn.symbol)).filter(symbol => run.has(symbol))
    for cell in run {
      turn = match pattern {
        :birdseye => back.size + number
        :stripes => back.size
        :checks => back.size / 2 + number / 2
      }

      back.push(if design.gap == cell { cell } else { symbols[turn % symbols.size] })
    }
  }

  back
}

pub fn split(design: Chart, pattern: Backing) -> List<u8> {
  Chart { yarns, gap, width, height, .. } = design
  var file = List<u8>(), carriage = Carriage(yarns), in_work = List.filled(width, gap is none)
  pass_file.put_header(edit file, Header { width, height, yarns, gap })
  for number in 0..height {
    wanted = design.row(number).map(cell => gap != cell)
    if wanted != in_work {
      file.extend(casting(List.filled_by(width, x => ".+-."[Int(wanted[x]) + 2 * Int(in_work[x])])))
      in_work = wanted
    }

    symbols = symbols_in(design, number)
    back = back_of(design, number, pattern)
    var from = carriage.side
    for move in carriage.plan_row(symbols) {
      file.push(if from is :left { '>' } else { '<' })
      file.extend(match move {
        :pass(symbol) => concat([[symbol], selection(design.row(number), back, symbol, from)])
        :empty => [0]
      })

      from = from.opposite()
    }

    file.push('\n')
  }

  pass_file.put_checksum(edit file)
  file
}

type Input { file: [u8], at: Size = 0 }

// `needles` says which are selected, from the left: front 0, back 0, front 1 and so on.
type Step = pass(from: Side, symbol: u8, needles: List<Bool>) | empty(Side) | end_of_row

fn Input.read(edit self, count: Int) -> [u8] {
  if count > @file.size - @at { fail Damaged { offset: @file.size, fault: :truncated } }

  @at += count
  @file[@at - count..@at]
}

fn Input.read_size(edit self) -> Size {
  if Size.of(@read(8).load_le64(0)) is some(size) and size > 0 { return size }

  fail Damaged { offset: @at - 8, fault: :bad_header }
}

fn Input.read_header(edit self) -> Header {
  if not @file.starts_with("KNITPASS") { fail Damaged { offset: 0, fault: :not_a_pass_file } }

  @at = 8
  width = @read_size()
  height = @read_size()
  var yarns = List<Yarn>(), gap: Symbol? = none
  for left in reverse 0..@read(1)[0] {
    bytes = @read(5)
    is_gap = left == 0 and bytes[1..] == [0, 0, 0, 'G']
    if bytes[0] is not '!'..='~'
        or bytes[4] is not 'L' | 'R' and not is_gap
        or yarns.any(yarn => yarn.symbol == bytes[0]) {
      fail Damaged { offset: @at - 5, fault: :bad_header }
    }

    if is_gap {
      gap = Symbol(bytes[0])
      break
    }

    start: Side = if bytes[4] == 'L' { :left } else { :right }
    yarns.push(Yarn { symbol: Symbol(bytes[0]), color: [bytes[1], bytes[2], bytes[3]], start })
  }

  if max(height, width.ceil_div(4)) > @file.size - @at {
    fail Damaged { offset: @file.size, fault: :truncated }
  }

  Header { width, height, yarns, gap }
}

// Returns marks such as "-..+.", if the row begins with a casting.
fn Input.read_casting(edit self, width: Size) -> List<u8>? {
  offset = @at
  if @file.get(offset) != '=' { return none }

  bytes = @read(1 + width.ceil_div(4))[1..]
  var marks = List.filled_by(4 * bytes.size, x => ".+-?"[(bytes[x / 4] >> (2 * (x % 4))) & 3])
  spare = marks.split_off(width)
  if spare.any(mark => mark != '.') or marks.has('?') or marks.all(mark => mark == '.') {
    fail Damaged { offset, fault: :bad_casting }
  }

  marks
}

fn Input.read_step(edit self, width: Size) -> Step {
  offset = @at
  from: Side = match @read(1)[0] {
    '\n' => return :end_of_row
    '>' => :left
    '<' => :right
    else => fail Damaged { offset, fault: :bad_move }
  }

  symbol = @read(1)[0]
  if symbol == 0 { return :empty(from) }

  bytes = @read(width.ceil_div(4))
  var needles = List.filled_by(8 * bytes.size, i => ((bytes[i / 8] >> (i % 8)) & 1) == 1)
  if needles.split_off(2 * width).has(true) { fail Damaged { offset, fault: :needle_past_end } }
  if from is :right { needles.reverse() }
  :pass(from, symbol, needles)
}

fn Input.finish(edit self) {
  offset = @at
  if @read(4).load_le32(0) != crc.crc32(0, @file[..offset]) {
    fail Damaged { offset, fault: :bad_checksum }
  }

  if @at < @file.size { fail Damaged { offset: @at, fault: :trailing_bytes } }
}

// Makes the casting that a shaped row may begin with.
fn Input.cast(edit self, edit in_work: List<Bool>, is_bottom: Bool) {
  offset = @at
  marks = @read_casting(in_work.size) else List.filled(in_work.size, u8('.'))
  columns = List.filled_by(marks.size, x => (marks[x], in_work[x]))
  if columns.has(('+', true)) { fail Damaged { offset, fault: :cast_on_in_work } }
  if columns.has(('-', false)) { fail Damaged { offset, fault: :cast_off_out_of_work } }

  // A stitch is "s" if there's one beneath it, and otherwise "+".
  row = columns.map(((mark, was)) => if was and mark == '.' {
    u8('s')
  } else if mark == '+' {
    mark
  } else {
    ' '
  })

  if row.words().count() == 0 { fail Damaged { offset, fault: :only_gaps } }
  if not is_bottom and row.words().any(section => not section.has('s')) {
    fail Damaged { offset, fault: :on_air }
  }

  in_work = row.map(cell => cell != ' ')
}

pub data Fabric { front: Chart, back: Chart }

pub fn replay(file: [u8]) -> Fabric {
  var input = Input { file }, carriage = Side.left, front = List<u8>(), back = List<u8>()
  Header { width, height, yarns, gap } = input.read_header()
  var parked = Map.of(yarns, yarn => (u8(yarn.symbol), yarn.start))
  var counts = List.filled(2 * width, 0), stitches = List.filled(2 * width, u8(0))
  var in_work = List.filled(width, gap is none), is_new_row = true
  while front.size < width * height {
    if gap is not none and is_new_row { input.cast(edit in_work, is_bottom: front.is_empty()) }

    offset = input.at
    step = input.read_step(width)
    is_new_row = step is :end_of_row
    if step is :empty(from) | :pass(from, _, _) {
      if from != carriage { fail Damaged { offset, fault: :carriage_elsewhere } }
      carriage = from.opposite()
    }

    if step is :pass(from, symbol, needles) {
      side = parked.get(symbol) else fail Damaged { offset, fault: :unknown_yarn }
      if side != from { fail Damaged { offset, fault: :yarn_elsewhere } }
      parked[symbol] = carriage
      for i, is_selected in needles {
        if is_selected { (counts[i], stitches[i]) = (counts[i] + 1, symbol) }
      }
    }

    if step is :end_of_row {
      needles = List.filled_by(2 * width, i => (in_work[i / 2], counts[i] > 0))
      if needles.has((true, false)) { fail Damaged { offset, fault: :missed_needle } }
      if needles.has((false, true)) { fail Damaged { offset, fault: :needle_out_of_work } }
      if counts.any(count => count > 1) { fail Damaged { offset, fault: :doubled_needle } }
      for x in 0..width {
        if gap is some(symbol) and not in_work[x] { stitches[2 * x..2 * x + 2].fill(symbol) }
        front.push(stitches[2 * x])
        back.push(stitches[2 * x + 1])
      }

      counts.fill(0)
    }
  }

  input.finish()
  Fabric {
    front: Chart { yarns, gap, width, height, cells: front },
    back: Chart { yarns, gap, width, height, cells: back },
  }
}

pub fn list(file: [u8]) -> List<u8> {
  var input = Input { file }, text = List<u8>()
  Header { width, height, yarns, gap } = input.read_header()
  for yarn in yarns { text.extend("{yarn.legend_line()}\n") }
  if gap is some(symbol) { text.extend("gap {Char(symbol)}\n") }

  for row in 1..=height {
    text.extend("row {row}\n")
    if gap is not none and input.read_casting(width) is some(marks) {
      text.extend(concat(["  set ", marks, "\n"]))
    }

    loop {
      match input.read_step(width) {
        :pass(from, symbol, needles) => {
          name = if symbol is 0..=0x20 | 0x7f..=0x9f {
            "\\x{symbol.hex(2)}"
          } else {
            "{Char(symbol)}"
          }

          text.extend("  {if from is :left { ">" } else { "<" }} {name} ")
          for pair in needles.chunks(2) { text.push(".fbB"[Int(pair[0]) + 2 * Int(pair[1])]) }
          text.push('\n')
        }
        :empty(from) => text.extend("  {if from is :left { ">" } else { "<" }} empty\n")
        :end_of_row => break
      }
    }
  }

  input.finish()
  text
}
