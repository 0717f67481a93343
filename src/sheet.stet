// Reads a chart's rows where they lie in its text, from the bottom up.
//
// That works if the text is tidy, which means that it's a good chart, and all its rows end alike.
// For any other text, `chart.parse` either says what's wrong or returns a chart that can be written
// tidily.

import ./chart { Symbol, Yarn }
import ./outline
import ./pass_file { Header }
import ./source { Source, Window, slack }
import ./yarn_set { Finder, YarnSet }

pub data Untidy {}

// The top row is at offset `top`. Rows are `stride` bytes apart, and a line feed comes just before
// each. If there's one more byte between them, such as a CR, it's `after_row`.
pub type Sheet {
  pub readonly yarns: List<Yarn>,
  pub readonly gap: Symbol?,
  pub readonly width: Size,
  pub readonly height: Size,
  pub readonly stride: Size,
  top: Size,
  after_row: u8,
  finder: Finder,
}
  claim @finder.width == @width and @finder.yarns == with_gap(@yarns, @gap)

// The finder takes the gap for one more yarn, which is then left out of what it finds.
fn with_gap(yarns: [Yarn], gap: Symbol?) -> List<Yarn> {
  claim every byte: u8 {
    (any yarn in result { yarn.symbol == byte })
      == (gap == byte or any yarn in yarns { yarn.symbol == byte })
  }

  var symbols = copy yarns
  if gap is some(symbol) {
    symbols.push(Yarn { symbol, color: [0, 0, 0], start: :left })
  }

  symbols
}

// How much is read from either end of the text at first.
const glance = 4096

// This only reads the ends of the text. The rest is checked by `read`.
pub fn Sheet.of(text: Source) -> Sheet {
  (head, top) = read_head(text)
  start = chart.parse(head) catch _ { fail Untidy {} }
  after_row = head.get(top + start.width) else '\n'
  stride = max(head.size - top, start.width + 1)

  tail = text.window(max(text.size() - glance, 0), text.size())
  size = tail.start + tail.bytes().trim_end().size - top + (stride - start.width)
  if stride > start.width + 2 or size < stride or size % stride != 0 { fail Untidy {} }

  Sheet {
    yarns: start.yarns,
    gap: start.gap,
    width: start.width,
    height: size / stride,
    stride,
    top,
    after_row,
    finder: Finder(with_gap(start.yarns, start.gap), start.width),
  }
}

// The header of its pass file.
pub fn Sheet.header(self) -> Header {
  Header { width: @width, height: @height, yarns: @yarns, gap: @gap }
}

// Returns the text to the end of the line after "chart", and where that line starts.
fn read_head(text: Source) -> (List<u8>, Size) {
  var size = glance
  loop {
    window = text.window(0, size)
    bytes = window.bytes()
    var at = 0
    while bytes[at..].find('\n') is some(length) {
      is_chart = chart.opens_rows(bytes[at..at + length])
      at += length + 1
      if not is_chart { continue }
      if bytes[at..].find('\n') is some(row) { return (copy bytes[..=at + row], at) }
      if size >= text.size() { return (copy bytes, at) }
    }

    if size >= text.size() { fail Untidy {} }
    size *= 16  // Each try reads from the start again, so there should be few.
  }
}

// Some rows of a chart, from the bottom up, and the yarns that each one shows. If it's shaped, the
// window also has the row beneath them.
pub data Batch { first: Size = 0, yarns: List<YarnSet> = [], window: Window = Window {} }

// The batch's row `number`.
pub inline fn Sheet.row(self, batch: Batch, number: Int) -> [u8] {
  @padded_row(batch, number)[slack..slack + @width]
}

// The same, with a window's slack on both sides.
pub inline fn Sheet.padded_row(self, batch: Batch, number: Int) -> [u8] {
  start = (batch.yarns.size - 1 - number) * @stride
  batch.window.padded[start..start + @width + 2 * slack]
}

// The row beneath the batch's row `number`, in a shaped chart. The bottom row has none.
pub inline fn Sheet.row_beneath(self, batch: Batch, number: Int) -> [u8]? {
  if batch.first + number == 0 { return none }

  start = slack + (batch.yarns.size - number) * @stride
  batch.window.padded[start..start + @width]
}

// The stitches of the batch's row `number`.
pub spec fn Sheet.stitches(self, batch: Batch, number: Int) -> [u8] {
  line_of(batch.window, batch.yarns.size - 1 - number, @stride, @width)
}

spec fn line_of(window: Window, line: Int, stride: Int, width: Int) -> [u8] {
  window.padded.slice(slack + line * stride, slack + line * stride + width) else []
}

// Whether each row's set has just the yarns that it shows, and all its stitches are yarns or
// gaps.
pub spec fn Sheet.has_found_yarns(self, batch: Batch) -> Bool {
  every number, shown in batch.yarns { shown.is_shown_by(@stitches(batch, number), @yarns, @gap) }
}

// Replaces `batch` with the `count` rows from row `first` up.
pub fn Sheet.read(self, text: Source, first: Size, count: Size, edit batch: Batch) {
  require count > 0, first + count <= @height
  claim if succeeds {
    batch.first == first and batch.yarns.size == count and @has_found_yarns(batch)
  }

  lines = count + Int(@gap is not none and first > 0)
  start = @top + (@height - first - count) * @stride
  text.read_into(start, start + lines * @stride, edit batch.window)
  batch.first = first
  batch.yarns.truncate(count)
  batch.yarns.grow_to(count, YarnSet {})
  @find_yarns(batch.window, first == 0, edit batch.yarns)
  if @gap is some(gap) { @check_outline(batch, gap) }
}

simd fn Sheet.check_outline(self, batch: Batch, gap: Symbol) {
  for number, shown in batch.yarns {
    if shown.count() == 0 { fail Untidy {} }

    row = @row(batch, number)
    beneath = @row_beneath(batch, number) else continue
    if outline.differs(row, beneath, gap) and outline.first_on_air(row, beneath, gap) is not none {
      fail Untidy {}
    }
  }
}

simd fn Sheet.find_yarns(self, window: Window, is_bottom: Bool, edit yarns: [YarnSet]) {
  claim if succeeds {
    every number, shown in yarns {
      shown.is_shown_by(line_of(window, yarns.size - 1 - number, @stride, @width), @yarns, @gap)
    }
  }

  listed = YarnSet.of(@yarns, _ => true)
  for line in 0..yarns.size {
    row = window.padded[slack + line * @stride..]
    found = @finder.yarns_in(row) else fail Untidy {}
    proof gap_is_left_out(found, listed, row[..@width], @finder.yarns, @yarns, @gap)
    yarns[yarns.size - 1 - line] = found.within(listed)
    if row[@width] != @after_row or row[@stride - 1] != '\n' {
      // Only blank space follows the bottom row.
      if not is_bottom or line < yarns.size - 1 { fail Untidy {} }
    }
  }
}

proof fn gap_is_left_out(
  found: YarnSet,
  listed: YarnSet,
  stitches: [u8],
  sought: [Yarn],
  yarns: [Yarn],
  gap: Symbol?,
) {
  require found.is_shown_by(stitches, sought, none), yarns.is_prefix_of(sought)
  require every yarn in sought[yarns.size..] { gap == yarn.symbol }
  require every place in 0..128 { listed.holds(place) == (place < yarns.size) }
  claim found.within(listed).is_shown_by(stitches, yarns, gap)
}
