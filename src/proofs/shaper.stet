part of shaper

spec fn are_sets_of(by_symbol: [YarnSet], legend: [Yarn]) -> Bool {
  by_symbol.size == 256 and every symbol, set in by_symbol {
    every place in 0..128 {
      set.holds(place) == (place < legend.size and legend[place].symbol == symbol)
    }
  }
}

spec fn is_padded(bytes: [u8], size: Int) -> Bool {
  bytes.size == size + 2 * slack
    and every i, byte in bytes { slack <= i < slack + size or byte == 0 }
}

// The symbols of the yarns that these stitches show, in the order of the legend.
spec fn shown_in(stitches: [u8], legend: [Yarn]) -> [u8] {
  last = legend.last() else return []
  earlier = shown_in(stitches, legend[..legend.size - 1])
  if stitches.has(last.symbol) { earlier + [u8(last.symbol)] } else { earlier }
}

proof fn places_are_shown(set: YarnSet, stitches: [u8], legend: [Yarn], end: Int) {
  require 0 <= end <= 128,
    every place in 0..128 {
      set.holds(place) == (place < legend.size and stitches.has(legend[place].symbol))
    }

  decreases end

  spec symbols = shown_in(stitches, legend[..min(end, legend.size)])
  claim symbols.size == set.places_below(end).size
  claim every i, place in set.places_below(end) { symbols[i] == legend[place].symbol }

  if end > 0 { places_are_shown(set, stitches, legend, end - 1) }
}

proof fn section_has_backers(row: [u8], gap: u8, legend: [Yarn], start: Int, end: Int, x: Int) {
  require outline.is_section(row, gap, start, end), start <= x < end
  decreases legend.size
  claim backers(row, gap, legend, x) == shown_in(row[start..end], legend)

  if legend.last() is some(last) {
    section_has_backers(row, gap, legend[..legend.size - 1], start, end, x)
  }
}

pub proof fn gap_has_no_backers(row: [u8], gap: u8, legend: [Yarn], x: Int) {
  claim if row.get(x) == some(gap) { backers(row, gap, legend, x).is_empty() }
}

spec fn has_turns(back: [u8], pattern: Backing, number: Int, start: Int, turns: [u8]) -> Bool {
  turns.size > 0 and every i, symbol in back {
    turns.get(pattern.turn_at(number, turns.size, start + i)) == some(symbol)
  }
}

proof fn turns_repeat(pattern: Backing, number: Int, yarns: Int, x: Int, periods: Int) {
  require number >= 0, yarns > 0, x >= 0, periods >= 0
  claim pattern.turn_at(number, yarns, x + periods * pattern.run * yarns)
    == pattern.turn_at(number, yarns, x)
}
