part of packer

spec fn is_within(order: Order, yarns: YarnSet) -> Bool {
  every yarn in 0..128 {
    if order.near.holds(yarn) or order.far.holds(yarn) { yarns.holds(yarn) }
  }
}

proof fn is_selection(row: Row, yarn: Int, from: Side, out: [u8]) {
  spec width = row.stitches.size

  require out.size >= (width + 3) / 4
  require every x in 0..width {
    is_set(out, bit_of(2 * x, width, from)) == row.gives(2 * x, yarn)
      and is_set(out, bit_of(2 * x + 1, width, from)) == row.gives(2 * x + 1, yarn)
  }

  require every at in 2 * width..8 * ((width + 3) / 4) { not is_set(out, at) }

  claim out[..(width + 3) / 4] == row.selection(yarn, from)

  bits.same_bits_are_equal(out[..(width + 3) / 4], row.selection(yarn, from))
}

proof fn has_one_yarn(row: Row, from: fn(Int) -> Side, needle: Int) {
  spec width = row.stitches.size

  require row.shown.is_shown_by(row.stitches, row.legend),
    row.legend.all_distinct(yarn => yarn.symbol)
  require row.legend.size <= 128, row.number >= 0, 0 <= needle < 2 * width

  claim row.shown.places()
      .count(yarn => is_set(row.selection(yarn, from(yarn)), bit_of(needle, width, from(yarn))))
    == 1

  yarns = row.shown.places()
  charted = row.legend.find_where(yarn => yarn.symbol == row.stitches[needle / 2]) else 0
  prove row.shown.holds(charted) and yarns.has(charted)
  turn = if needle % 2 == 0 {
    yarns.find(charted) else 0
  } else {
    row.pattern.turn_at(row.number, yarns.size, needle / 2)
  }

  prove every i, yarn in yarns { row.gives(needle, yarn) == (i == turn) }
  prove every i, yarn in yarns {
    is_set(row.selection(yarn, from(yarn)), bit_of(needle, width, from(yarn))) == (i == turn)
  }
}

proof fn moves_have_size(row: Row, order: Order, count: Int) {
  require count >= 0
  decreases count

  spec passes =
    min(order.near.places().size, (count + 1) / 2) + min(order.far.places().size, count / 2)
  claim row.first_moves(order, count).size == 2 * count + (row.stitches.size + 3) / 4 * passes

  if count > 0 { moves_have_size(row, order, count - 1) }
}

proof fn groups_add_up(yarns: YarnSet, near: YarnSet, far: YarnSet, end: Int) {
  require end <= 128,
    every yarn in 0..128 {
      Int(near.holds(yarn)) + Int(far.holds(yarn)) == Int(yarns.holds(yarn))
    }

  decreases end
  claim near.places_below(end).size + far.places_below(end).size == yarns.places_below(end).size

  if end > 0 { groups_add_up(yarns, near, far, end - 1) }
}

proof fn rows_have_size(design: Sheet, batch: Rows, pattern: Backing, start: Planner, count: Int) {
  require 0 <= count <= batch.yarns.size,
    every n in 0..count { design.stitches(batch, n).size == design.width }
  decreases count
  claim first_rows(design, batch, pattern, start, count).size
    == count
      + 2 * start.moves_for(batch.yarns[..count])
      + (design.width + 3) / 4 * passes_for(batch.yarns[..count])

  if count > 0 {
    rows_have_size(design, batch, pattern, start, count - 1)
    order = start.after(batch.yarns[..count - 1]).order_for(batch.yarns[count - 1])
    planner.one_more_row(start, batch.yarns, count - 1)
    groups_add_up(batch.yarns[count - 1], order.near, order.far, 128)
    moves_have_size(row_of(design, batch, pattern, count - 1), order, order.moves)
    prove passes_for(batch.yarns[..count])
      == passes_for(batch.yarns[..count - 1]) + batch.yarns[count - 1].places().size
  }
}
