// The sections of a chart's row, which are its unbroken runs of stitches, and what holds them up.

pub spec fn is_section(row: [u8], gap: u8, start: Int, end: Int) -> Bool {
  0 <= start < end <= row.size
    and (start == 0 or row[start - 1] == gap)
    and (end == row.size or row[end] == gap)
    and every x in start..end { row[x] != gap }
}

// Returns the start and the end of the next run of stitches, from column `from` on.
pub inline fn next_section(row: [u8], gap: u8, from: Size) -> (Size, Size)? {
  require from <= row.size
  claim if result is some((start, end)) {
    from <= start < end <= row.size
      and (end == row.size or row[end] == gap)
      and every x in from..end { (row[x] == gap) == (x < start) }
  } else {
    every x in from..row.size { row[x] == gap }
  }

  start = from + try row[from..].find_where(cell => cell != gap)
  (start, start + row[start..].find_or_end(gap))
}

// Whether two rows have their gaps in different columns.
pub inline fn differs(row: [u8], other: [u8], gap: u8) -> Bool {
  require other.size == row.size
  claim result == any x in 0..row.size { (row[x] == gap) != (other[x] == gap) }

  var changes: u8 = 0
  for x in 0..row.size { changes |= u8((row[x] == gap) != (other[x] == gap)) }
  changes != 0
}

// Whether these columns are a section that has no stitch beneath any of its own.
pub spec fn is_on_air(row: [u8], beneath: [u8], gap: u8, start: Int, end: Int) -> Bool {
  is_section(row, gap, start, end) and every x in start..end { beneath.get(x) == some(gap) }
}

// Returns where the leftmost such section starts.
pub inline fn first_on_air(row: [u8], beneath: [u8], gap: u8) -> Size? {
  require beneath.size == row.size
  claim if result is some(start) {
    any end in 0..=row.size { is_on_air(row, beneath, gap, start, end) }
  }

  claim every start in 0..(result else row.size) {
    every end in 0..=row.size { not is_on_air(row, beneath, gap, start, end) }
  }

  var from: Size = 0
  while next_section(row, gap, from) is some((start, end)) {
    invariant from <= row.size and (from == 0 or from == row.size or row[from] == gap)
    invariant every first in 0..from {
      every last in 0..=row.size { not is_on_air(row, beneath, gap, first, last) }
    }

    if beneath[start..end].all(cell => cell == gap) { return start }

    from = end
  }

  none
}
