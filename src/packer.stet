// Writes the moves that were planned for a batch of rows, as pass_file.stet lays them out.

part proofs/packer

import ./backing { Backing, PackedBackings }
import ./bits { bit_of, is_set }
import ./chart { Side, Symbol, Yarn }
import ./needles { Needles }
import ./pass_file
import ./planner { Order, Planner }
import ./schedule { Plan }
import ./shaper { Shaper }
import ./sheet { Batch, Sheet }
import ./source { Window, slack }
import ./yarn_set { YarnSet }

// A row of the chart, and the backing that was asked for. `shown` has the yarns that it uses.
// `beneath` is the row before it, and is empty for the bottom one.
spec data Row {
  number: Int,
  stitches: List<u8>,
  beneath: List<u8>,
  shown: YarnSet,
  legend: List<Yarn>,
  gap: Symbol?,
  pattern: Backing,
}

spec fn Row.symbol(self, yarn: Int) -> u8 {
  if @legend.get(yarn) is some(found) { found.symbol } else { 0 }
}

// A front needle is knitted by the yarn that's charted there, and a back one by the yarn whose turn
// it is in the pattern, among those of its section.
spec fn Row.gives(self, needle: Int, yarn: Int) -> Bool {
  if needle % 2 == 0 { return @stitches.get(needle / 2) == some(@symbol(yarn)) }
  if @gap is some(gap) {
    return shaper.back_at(@stitches, gap, @legend, @pattern, @number, needle / 2) == @symbol(yarn)
  }

  yarns = @shown.places()
  yarns.size > 0 and yarns.get(@pattern.turn_at(@number, yarns.size, needle / 2)) == some(yarn)
}

spec fn Row.selection(self, yarn: Int, from: Side) -> [u8] {
  width = @stitches.size
  bits.packed(range_list(0, 2 * width).map(at => @gives(bit_of(at, width, from), yarn)))
}

// Whichever way each goes, the row's yarns leave no hole and knit no needle twice, on either bed,
// and select none at a gap.
pub proof fn each_needle_is_knitted_once(row: Row, from: fn(Int) -> Side, needle: Int) {
  spec width = row.stitches.size

  require row.shown.is_shown_by(row.stitches, row.legend, row.gap),
    row.legend.all_distinct(yarn => yarn.symbol),
    every yarn in row.legend { row.gap != yarn.symbol }
  require row.legend.size <= 128, row.number >= 0, 0 <= needle < 2 * width

  claim row.shown.places()
      .count(yarn => is_set(row.selection(yarn, from(yarn)), bit_of(needle, width, from(yarn))))
    == Int(row.gap != row.stitches[needle / 2])

  has_one_yarn(row, from, needle)
}

// The bit for casting a column on is set if it gains a stitch, and the next if it loses one.
spec fn Row.casts(self, gap: u8, bit: Int) -> Bool {
  has_stitch = (@stitches.get(bit / 2) else gap) != gap
  had_stitch = (@beneath.get(bit / 2) else gap) != gap
  has_stitch != had_stitch and has_stitch == (bit % 2 == 0)
}

spec fn Row.casting(self) -> [u8] {
  gap = @gap else return []
  casts = range_list(0, 2 * @stitches.size).map(bit => @casts(gap, bit))
  if casts.has(true) { ['='] + bits.packed(casts) } else { [] }
}

spec fn Row.move(self, from: Side, yarn: Int?) -> [u8] {
  arrow: u8 = if from is :left { '>' } else { '<' }
  if yarn is some(place) { [arrow, @symbol(place)] + @selection(place, from) } else { [arrow, 0] }
}

spec fn Row.first_moves(self, order: Order, count: Int) -> [u8] {
  decreases count

  if count <= 0 { return [] }
  @first_moves(order, count - 1) + @move(order.from.after(count - 1), order.yarn_at(count - 1))
}

spec fn Row.moves(self, order: Order) -> [u8] { @first_moves(order, order.moves) + ['\n'] }

spec fn Row.bytes(self, order: Order) -> [u8] { @casting() + @moves(order) }

spec fn row_of(design: Sheet, batch: Batch, pattern: Backing, number: Int) -> Row {
  require 0 <= number < batch.yarns.size

  Row {
    number: batch.first + number,
    stitches: design.stitches(batch, number),
    beneath: if batch.first + number == 0 { [] } else { design.stitches(batch, number - 1) },
    shown: batch.yarns[number],
    legend: design.yarns,
    gap: design.gap,
    pattern,
  }
}

spec fn first_rows(
  design: Sheet,
  batch: Batch,
  pattern: Backing,
  start: Planner,
  count: Int,
) -> [u8] {
  require count <= batch.yarns.size
  decreases count

  if count <= 0 { return [] }
  order = start.after(batch.yarns[..count - 1]).order_for(batch.yarns[count - 1])
  first_rows(design, batch, pattern, start, count - 1)
    + row_of(design, batch, pattern, count - 1).bytes(order)
}

// Another core may have read the rows, so each is fetched this many bytes before it's needed.
const fetch_ahead = 4096

pub simd fn pack(
  design: Sheet,
  batch: Batch,
  planned: Plan,
  backings: PackedBackings,
  edit moves: Window,
) {
  require backings.width == design.width

  proved require planned.counts.are_for(planned.planner, batch.yarns)

  // It writes just the castings that the outline needs and the moves that were planned, and every
  // bit of each selection is right.
  claim moves.bytes()
    == first_rows(design, batch, backings.pattern, planned.planner, batch.yarns.size)

  size = needles.selection_size(design.width)

  // There's room for a casting in every row of a shaped piece, and what's left is given back.
  row_size = if design.gap is none { 1 } else { 2 + size }
  moves.resize(
    row_size * batch.yarns.size
      + (2 + size) * planned.counts.passes
      + 2 * planned.counts.empty_moves
  )

  // Each call is compiled by itself, so a chart with no gap line doesn't pay for shaping.
  edit out = moves.padded[slack..]
  written = if design.gap is some(gap) {
    shaped = Shaper(design.width, gap, design.yarns, backings.pattern)
    pack_rows(design, batch, planned.planner, backings, shaped, edit out)
  } else {
    pack_rows(design, batch, planned.planner, backings, none, edit out)
  }

  moves.resize(written)
}

// Returns how many bytes it wrote.
inline fn pack_rows(
  design: Sheet,
  batch: Batch,
  start: Planner,
  backings: PackedBackings,
  take shaped: Shaper?,
  edit out: [u8],
) -> Size {
  proved require backings.width == design.width, is_for(shaped, design, backings.pattern)
  claim result <= out.size
    and out[..result] == first_rows(design, batch, backings.pattern, start, batch.yarns.size)

  var course = start, bed = Needles(design.width), at: Size = 0
  var fetched = batch.window.padded.size
  for number, yarns in batch.yarns {
    invariant course == start.after(batch.yarns[..number]) and bed.width == design.width
    invariant at <= out.size
      and out[..at] == first_rows(design, batch, backings.pattern, start, number)
    invariant is_for(shaped, design, backings.pattern)

    while fetched > (batch.yarns.size - 1 - number) * design.stride - fetch_ahead {
      fetched -= 64
      batch.window.padded.prefetch(fetched)
    }

    if edit shaped is some(shaper) {
      begin_shaped_row(design, batch, number, edit shaper, edit out, edit at)
    }

    pack_row(
      design,
      batch,
      number,
      course.plan_row(yarns),
      backings,
      shaped,
      edit bed,
      edit out,
      edit at,
    )
  }

  at
}

// Writes the row's casting, if it has one, and spells it out for its passes.
inline fn begin_shaped_row(
  design: Sheet,
  batch: Batch,
  number: Size,
  edit shaped: Shaper,
  edit out: [u8],
  edit at: Size,
) {
  proved require number < batch.yarns.size, at <= out.size, is_for(shaped, design, shaped.pattern)
  spec charted = row_of(design, batch, old shaped.pattern, number)
  claim is_for(shaped, design, old shaped.pattern) and has_spelled(shaped, charted)
  claim at <= out.size and out[..at] == (old out)[..old at] + charted.casting()

  row = design.row(batch, number)
  is_cast = if design.row_beneath(batch, number) is some(beneath) {
    shaped.cast(row, beneath, edit out[at + 1..])
  } else {
    shaped.cast(row, List.filled(design.width, u8(shaped.gap)), edit out[at + 1..])
  }

  proof is_casting(charted, shaped.gap, is_cast, out[at + 1..])
  if is_cast {
    out[at] = pass_file.casting_mark
    at += 1 + needles.selection_size(design.width)
  }

  shaped.spell_row(row, batch.first + number)
}

inline fn pack_row(
  design: Sheet,
  batch: Batch,
  number: Size,
  order: Order,
  backings: PackedBackings,
  shaped: Shaper?,
  edit bed: Needles,
  edit out: [u8],
  edit at: Size,
) {
  proved require number < batch.yarns.size,
    at <= out.size,
    bed.width == design.width,
    backings.width == design.width
  proved require is_within(order, batch.yarns[number])
  spec charted = row_of(design, batch, backings.pattern, number)
  proved require is_for(shaped, design, backings.pattern)
  proved require if shaped is some(shaper) { has_spelled(shaper, charted) }
  claim bed.width == design.width
  claim at <= out.size and out[..at] == (old out)[..old at] + charted.moves(order)

  yarns = batch.yarns[number]
  row = design.padded_row(batch, number)
  back = backings.for_row(yarns.count())
  first_turn = back.first_turn(batch.first + number)
  var left = order
  for made in 0..order.moves {
    invariant left.from == order.from.after(made) and left.moves == order.moves - made
    invariant every move in 0..left.moves { left.yarn_at(move) == order.yarn_at(made + move) }
    invariant bed.width == design.width
    invariant at <= out.size and out[..at] == (old out)[..old at] + charted.first_moves(order, made)

    spec before = out[..at]
    (from, yarn) = left.take_move()
    prove from == order.from.after(made) and yarn == order.yarn_at(made)
    if yarn is some(place) {
      symbol = design.yarns[place].symbol
      pass_file.put_move(edit out[at..], from, symbol)
      if shaped is some(shaper) {
        shaper.select(symbol, from, edit out[at + 2..])
      } else {
        share = back.share(first_turn, yarns.turn_of(place), from)
        bed.select(row, symbol, from, share, edit out[at + 2..])
      }

      size = needles.selection_size(design.width)
      proof is_selection(charted, place, from, out[at + 2..])
      at += 2 + size
    } else {
      pass_file.put_move(edit out[at..], from, none)
      at += 2
    }

    prove out[..at] == before + charted.move(from, order.yarn_at(made))
  }

  out[at] = pass_file.row_end
  at += 1
}
