import ./chart { Symbol }

// Five yarns that all start on the left.
fn five_yarns() -> Schedule {
  Schedule(List.filled_by(5, i => Yarn {
    symbol: Symbol(u8('a' + i)),
    color: [0, 0, 0],
    start: :left,
  }))
}

test "the counts are the same wherever the batches are cut" {
  // The moves are a-b-c-d-e, then a, then -e, and then abec-d, with a dash for an empty one.
  rows = [0b11111, 0b00001, 0b10000, 0b11111].map(low => YarnSet { low: u64(low) })
  cut = each(0..=4)
  var course = five_yarns()
  (first, second) = (course.plan(rows[..cut]), course.plan(rows[cut..]))
  expect course.counts == Counts { passes: 12, empty_moves: 6 }
  expect first.counts.empty_moves + second.counts.empty_moves == 6
}
