// Packs the castings and the selections of a shaped piece's rows.
//
// Each section has a backing of its own, so there's no one pattern to lay between the front's
// stitches. Instead a row is spelled out with a symbol for each needle, and a yarn's selection is
// the needles that have its symbol.

part proofs/shaper

import ./backing { Backing }
import ./bits { bit_of, is_set }
import ./chart { Side, Symbol, Yarn }
import ./needles
import ./outline
import ./source { slack }
import ./yarn_set { YarnSet }

// Whether a stitch has this symbol, with no gap between it and column x.
pub spec fn is_within_reach(row: [u8], gap: u8, x: Int, symbol: u8) -> Bool {
  any y in 0..row.size {
    row[y] == symbol and every between in min(x, y)..=max(x, y) { row.get(between) != some(gap) }
  }
}

// The symbols of the yarns that column x's section shows, in the order of the legend.
pub spec fn backers(row: [u8], gap: u8, legend: [Yarn], x: Int) -> [u8] {
  claim every symbol in result {
    is_within_reach(row, gap, x, symbol) and any yarn in legend { yarn.symbol == symbol }
  }

  claim every yarn in legend {
    if is_within_reach(row, gap, x, yarn.symbol) { result.has(yarn.symbol) }
  }

  last = legend.last() else return []
  earlier = backers(row, gap, legend[..legend.size - 1], x)
  if is_within_reach(row, gap, x, last.symbol) { earlier + [u8(last.symbol)] } else { earlier }
}

// Those yarns take turns, which are counted from the chart's left edge. A gap has no yarn.
pub spec fn back_at(
  row: [u8],
  gap: u8,
  legend: [Yarn],
  pattern: Backing,
  number: Int,
  x: Int,
) -> u8 {
  yarns = backers(row, gap, legend, x)
  if yarns.is_empty() { gap } else { yarns.get(pattern.turn_at(number, yarns.size, x)) else gap }
}

// `by_symbol` has the yarn for each byte. `spelled` has a byte for each needle, and zeros for slack
// on both sides. `turns` and `back` are scratch space.
pub type Shaper {
  pub readonly width: Size,
  pub readonly gap: Symbol,
  pub readonly legend: List<Yarn>,
  pub readonly pattern: Backing,
  by_symbol: List<YarnSet>,
  turns: List<u8>,
  back: List<u8>,
  spelled: List<u8>,
}
  claim @legend.size <= 128 and are_sets_of(@by_symbol, @legend)
  claim @back.size == @width and is_padded(@spelled, 2 * @width)

pub fn Shaper.new(width: Size, gap: Symbol, legend: [Yarn], pattern: Backing) -> Shaper {
  require legend.size <= 128
  claim result.width == width
    and result.gap == gap
    and result.legend == legend
    and result.pattern == pattern

  Shaper {
    width,
    gap,
    legend,
    pattern,
    by_symbol: List.filled_by(256, symbol => YarnSet.of(legend, yarn => yarn.symbol == symbol)),
    turns: [],
    back: List.filled(width, u8(0)),
    spelled: List.filled(2 * width + 2 * slack, u8(0)),
  }
}

// The symbol that a needle has in the row that was last spelled out.
pub spec fn Shaper.symbol_of(self, needle: Int) -> u8 { @spelled.get(slack + needle) else 0 }

// Writes the bits that cast on each column that gains a stitch, and cast off each that loses one.
// If there's none, it returns false and writes nothing.
pub inline fn Shaper.cast(edit self, row: [u8], beneath: [u8], edit out: [u8]) -> Bool {
  require row.size == @width, beneath.size == @width
  claim result == any x in 0..@width { (row[x] == @gap) != (beneath[x] == @gap) }
  claim if not result { out == old out }
  claim if result {
    out.size >= needles.selection_size(@width)
      and (every x in 0..@width {
        is_set(out, 2 * x) == (row[x] != @gap and beneath[x] == @gap)
          and is_set(out, 2 * x + 1) == (row[x] == @gap and beneath[x] != @gap)
      })
      and every at in 2 * @width..8 * needles.selection_size(@width) { not is_set(out, at) }
  }

  gap = u8(@gap)
  if not outline.differs(row, beneath, gap) { return false }

  spell(
    edit @spelled,
    x => u8(row[x] != gap and beneath[x] == gap),
    x => u8(row[x] == gap and beneath[x] != gap),
  )
  needles.select_spelled(@spelled, 1, :left, edit out)
  true
}

// Spells out row `number` of the chart, and its backing.
pub inline fn Shaper.spell_row(edit self, row: [u8], number: Size) {
  require row.size == @width
  claim every x in 0..@width {
    @symbol_of(2 * x) == row[x]
      and @symbol_of(2 * x + 1) == back_at(row, @gap, @legend, @pattern, number, x)
  }

  @back.copy_from(row)
  var from: Size = 0
  while outline.next_section(row, @gap, from) is some((start, end)) {
    invariant from <= row.size and (from == 0 or from == row.size or row[from] == @gap)
    invariant @back.size == row.size and every x in 0..row.size {
      @back[x] == if x < from { back_at(row, @gap, @legend, @pattern, number, x) } else { row[x] }
    }

    find_turns(row[start..end], @by_symbol, @legend, edit @turns)
    take_turns(@pattern, number, start, @turns, edit @back[start..end])
    prove every x in start..end { backers(row, @gap, @legend, x) == @turns } by {
      section_has_backers(row, @gap, @legend, start, end, x)
    }

    from = end
  }

  back = @back[..row.size]
  spell(edit @spelled, x => row[x], x => back[x])
}

// Writes the selection for a pass of this yarn in the row that was last spelled out.
pub inline fn Shaper.select(self, symbol: Symbol, from: Side, edit out: [u8]) {
  claim out.size >= needles.selection_size(@width)
  claim every needle in 0..2 * @width {
    is_set(out, bit_of(needle, @width, from)) == (@symbol_of(needle) == symbol)
  }

  claim every at in 2 * @width..8 * needles.selection_size(@width) { not is_set(out, at) }

  needles.select_spelled(@spelled, symbol, from, edit out)
}

// Leaves the slack as it was.
inline fn spell(edit spelled: [u8], front: fn(Int) -> u8, back: fn(Int) -> u8) {
  spec width = (spelled.size - 2 * slack) / 2
  proved require is_padded(spelled, 2 * width) and width >= 0
  claim is_padded(spelled, 2 * width)
  claim every x in 0..width {
    spelled[slack + 2 * x] == front(x) and spelled[slack + 2 * x + 1] == back(x)
  }

  for x in 0..(spelled.size - 2 * slack) / 2 {
    spelled.store_le16(slack + 2 * x, u16(front(x)) | (u16(back(x)) << 8))
  }
}

// Sets `turns` to the symbols of the yarns that a section shows, in the order of the legend.
inline fn find_turns(section: [u8], by_symbol: [YarnSet], legend: [Yarn], edit turns: List<u8>) {
  proved require legend.size <= 128 and are_sets_of(by_symbol, legend)
  claim turns == shown_in(section, legend)

  var shown = YarnSet {}
  for at, stitch in section {
    invariant every place in 0..128 {
      shown.holds(place) == (place < legend.size and section[..at].has(legend[place].symbol))
    }

    shown = shown.union(by_symbol[stitch])
  }

  spec places = shown.places()
  proof places_are_shown(shown, section, legend, 128)
  turns.clear()
  while shown.take_first() is some(place) {
    invariant turns.size <= places.size and shown.places() == places[turns.size..]

    turns.push(legend[place].symbol)
  }
}

// Fills the back of a section that starts in column `start`.
inline fn take_turns(pattern: Backing, number: Size, start: Size, turns: [u8], edit back: [u8]) {
  require turns.size > 0
  claim turns.size > 0 and has_turns(back, pattern, number, start, turns)

  first = if pattern.is_staggered { number / pattern.run } else { 0 }
  period = min(pattern.run * turns.size, back.size)
  for i in 0..period {
    turn = (first + (start + i) / pattern.run) % turns.size
    back[i] = turns[turn]
  }

  // Each copy doubles the periods that are there.
  var filled = period
  spec var periods = 1
  while filled < back.size {
    // What's filled is whole periods of the pattern, so a copy of it carries on in step.
    invariant periods >= 1 and filled == min(periods * pattern.run * turns.size, back.size)
    invariant has_turns(back[..filled], pattern, number, start, turns)

    count = min(filled, back.size - filled)
    back.copy_items(0, filled, count)
    prove every i in filled..filled + count {
      pattern.turn_at(number, turns.size, start + i)
        == pattern.turn_at(number, turns.size, start + i - filled)
    } by {
      turns_repeat(pattern, number, turns.size, start + i - filled, periods)
    }

    filled += count
    spec periods = 2 * periods
  }
}
