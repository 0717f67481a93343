part of tiling

// The motif's first `count` rows, each repeated across.
spec fn widened(motif: Chart, across: Size, count: Int) -> [u8] {
  require count <= motif.height
  decreases count
  claim result.size == max(count, 0) * motif.width * across

  if count <= 0 { return [] }
  widened(motif, across, count - 1) + row_of(motif, count - 1).repeat(across)
}

proof fn item_of_repeat(items: [u8], times: Int, which: Int, at: Int) {
  require 0 <= which < times, 0 <= at < items.size
  decreases times
  claim items.repeat(times).get(which * items.size + at) == items.get(at)

  if which < times - 1 { item_of_repeat(items, times - 1, which, at) }
}

proof fn item_of_widened(motif: Chart, across: Size, count: Int, x: Int, y: Int) {
  require 0 <= y < count <= motif.height, 0 <= x < motif.width * across
  decreases count
  claim widened(motif, across, count).get(y * motif.width * across + x)
    == cell(motif, x % motif.width, y)

  if y < count - 1 {
    item_of_widened(motif, across, count - 1, x, y)
  } else {
    item_of_repeat(row_of(motif, y), across, x / motif.width, x % motif.width)
  }
}

spec fn is_copied(piece: Chart, motif: Chart, across: Size, up: Size) -> Bool {
  piece.width == motif.width * across
    and piece.height == motif.height * up
    and piece.cells == widened(motif, across, motif.height).repeat(up)
}

proof fn cell_is_copied(piece: Chart, motif: Chart, across: Size, up: Size, x: Int, y: Int) {
  require is_copied(piece, motif, across, up), 0 <= x < piece.width, 0 <= y < piece.height
  claim cell(piece, x, y) == cell(motif, x % motif.width, y % motif.height)

  spec band = widened(motif, across, motif.height)
  spec at = y % motif.height * piece.width + x
  item_of_repeat(band, up, y / motif.height, at)
  item_of_widened(motif, across, motif.height, x, y % motif.height)
}

proof fn copies_are_tiled(piece: Chart, motif: Chart, across: Size, up: Size) {
  require is_copied(piece, motif, across, up)
  claim is_tiled(piece, motif)

  prove every y in 0..piece.height {
    every x in 0..piece.width {
      cell(piece, x, y) == cell(motif, x % motif.width, y % motif.height)
    }
  } by {
    cell_is_copied(piece, motif, across, up, x, y)
  }
}

spec fn is_repeat_of(wide: [u8], row: [u8], across: Int) -> Bool {
  row.size > 0
    and wide.size == row.size * across
    and every x in 0..wide.size { wide.get(x) == row.get(x % row.size) }
}

// The part of a section that's in its first copy is a section of the motif.
proof fn first_part_is_on_air(
  wide: [u8],
  under: [u8],
  row: [u8],
  beneath: [u8],
  across: Int,
  gap: u8,
  start: Int,
  end: Int,
) {
  require is_repeat_of(wide, row, across),
    is_repeat_of(under, beneath, across),
    beneath.size == row.size
  require outline.is_on_air(wide, under, gap, start, end)

  spec left = start / row.size * row.size
  claim outline.is_on_air(row, beneath, gap, start - left, min(end - left, row.size))

  prove every x in 0..row.size {
    row.get(x) == wide.get(left + x) and beneath.get(x) == under.get(left + x)
  }
}

proof fn row_is_repeat(piece: Chart, motif: Chart, across: Size, y: Int) {
  require is_tiled(piece, motif), piece.width == motif.width * across, 0 <= y < piece.height
  claim is_repeat_of(row_of(piece, y), row_of(motif, y % motif.height), across)
  claim row_of(motif, y % motif.height).size == motif.width
}

proof fn row_stands(piece: Chart, motif: Chart, across: Size, y: Int) {
  require is_tiled(piece, motif), piece.width == motif.width * across, piece.gap == motif.gap
  require 0 < y < piece.height, stands_on(motif, y % motif.height, (y - 1) % motif.height)
  claim stands_on(piece, y, y - 1)

  row_is_repeat(piece, motif, across, y)
  row_is_repeat(piece, motif, across, y - 1)
  if piece.gap is some(gap) {
    prove every start in 0..piece.width {
      every end in 0..=piece.width {
        not outline.is_on_air(row_of(piece, y), row_of(piece, y - 1), gap, start, end)
      }
    } by {
      if outline.is_on_air(row_of(piece, y), row_of(piece, y - 1), gap, start, end) {
        first_part_is_on_air(
          row_of(piece, y),
          row_of(piece, y - 1),
          row_of(motif, y % motif.height),
          row_of(motif, (y - 1) % motif.height),
          across,
          gap,
          start,
          end,
        )
      }
    }
  }
}

proof fn tiles_stand(piece: Chart, motif: Chart, across: Size, up: Size) {
  require is_tiled(piece, motif), piece.width == motif.width * across, piece.gap == motif.gap
  require piece.height == motif.height * up, up == 1 or stands_on(motif, 0, motif.height - 1)
  claim if stands(motif) { stands(piece) }

  if stands(motif) {
    prove every y in 1..piece.height { stands_on(piece, y, y - 1) } by {
      row_stands(piece, motif, across, y)
    }
  }
}
