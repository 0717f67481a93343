part of packer

spec fn is_within(order: Order, yarns: YarnSet) -> Bool {
  every yarn in 0..128 {
    if order.near.holds(yarn) or order.far.holds(yarn) { yarns.holds(yarn) }
  }
}

spec fn is_for(shaped: Shaper?, design: Sheet, pattern: Backing) -> Bool {
  shaper = shaped else return design.gap is none
  design.gap == shaper.gap
    and shaper.width == design.width
    and shaper.legend == design.yarns
    and shaper.pattern == pattern
}

spec fn has_spelled(shaped: Shaper, row: Row) -> Bool {
  row.stitches.size == shaped.width and every x in 0..shaped.width {
    shaped.symbol_of(2 * x) == row.stitches[x]
      and shaped.symbol_of(2 * x + 1)
        == shaper.back_at(row.stitches, shaped.gap, row.legend, row.pattern, row.number, x)
  }
}

proof fn is_casting(row: Row, gap: u8, is_cast: Bool, out: [u8]) {
  spec width = row.stitches.size

  require row.gap == gap
  require is_cast == any x in 0..width { row.casts(gap, 2 * x) or row.casts(gap, 2 * x + 1) }
  require if is_cast {
    out.size >= (width + 3) / 4
      and (every x in 0..width {
        is_set(out, 2 * x) == row.casts(gap, 2 * x)
          and is_set(out, 2 * x + 1) == row.casts(gap, 2 * x + 1)
      })
      and every at in 2 * width..8 * ((width + 3) / 4) { not is_set(out, at) }
  }

  claim row.casting() == if is_cast { ['='] + out[..(width + 3) / 4] } else { [] }

  casts = range_list(0, 2 * width).map(bit => row.casts(gap, bit))
  prove every x in 0..width {
    casts[2 * x] == row.casts(gap, 2 * x) and casts[2 * x + 1] == row.casts(gap, 2 * x + 1)
  }

  if is_cast {
    bits.same_bits_are_equal(out[..(width + 3) / 4], bits.packed(casts))
  }
}

proof fn is_selection(row: Row, yarn: Int, from: Side, out: [u8]) {
  spec width = row.stitches.size

  require out.size >= (width + 3) / 4
  require every x in 0..width {
    is_set(out, bit_of(2 * x, width, from)) == row.gives(2 * x, yarn)
      and is_set(out, bit_of(2 * x + 1, width, from)) == row.gives(2 * x + 1, yarn)
  }

  require every at in 2 * width..8 * ((width + 3) / 4) { not is_set(out, at) }

  claim out[..(width + 3) / 4] == row.selection(yarn, from)

  bits.same_bits_are_equal(out[..(width + 3) / 4], row.selection(yarn, from))
}

spec fn Row.is_well_formed(self) -> Bool {
  @shown.is_shown_by(@stitches, @legend, @gap)
    and @legend.all_distinct(yarn => yarn.symbol)
    and (every yarn in @legend { @gap != yarn.symbol })
    and @legend.size <= 128
    and @number >= 0
}

proof fn has_one_yarn(row: Row, from: fn(Int) -> Side, needle: Int) {
  spec width = row.stitches.size

  require row.is_well_formed(), 0 <= needle < 2 * width

  claim row.shown.places()
      .count(yarn => is_set(row.selection(yarn, from(yarn)), bit_of(needle, width, from(yarn))))
    == Int(row.gap != row.stitches[needle / 2])

  yarns = row.shown.places()
  x = needle / 2
  if row.gap == row.stitches[x] {
    shaper.gap_has_no_backers(row.stitches, row.stitches[x], row.legend, x)
    prove every yarn in yarns { not row.gives(needle, yarn) }
    return
  }

  if row.gap is some(gap) {
    prove shaper.is_within_reach(row.stitches, gap, x, row.stitches[x])
  }

  symbol = if needle % 2 == 1 and row.gap is some(gap) {
    shaper.back_at(row.stitches, gap, row.legend, row.pattern, row.number, x)
  } else {
    row.stitches[x]
  }

  charted = row.legend.find_where(yarn => yarn.symbol == symbol) else 0
  prove row.shown.holds(charted) and yarns.has(charted)
  turn = if needle % 2 == 0 or row.gap is not none {
    yarns.find(charted) else 0
  } else {
    row.pattern.turn_at(row.number, yarns.size, x)
  }

  prove every i, yarn in yarns { row.gives(needle, yarn) == (i == turn) }
  prove every i, yarn in yarns {
    is_set(row.selection(yarn, from(yarn)), bit_of(needle, width, from(yarn))) == (i == turn)
  }
}
