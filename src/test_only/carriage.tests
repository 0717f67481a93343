fn threaded(left: Str, right: Str) -> Carriage {
  Carriage(
    left.bytes.map(symbol => Yarn { symbol, color: [0, 0, 0], start: :left })
      + right.bytes.map(symbol => Yarn { symbol, color: [0, 0, 0], start: :right })
  )
}

// Shows an empty move as a dash.
fn Carriage.order(edit self, symbols: Str) -> Text {
  @plan_row(symbols).map(move => if move is :pass(symbol) { symbol } else { u8('-') }).utf8_lossy()
}

test "yarns on opposite sides take turns, with no empty move" {
  var carriage = threaded("ab", "cd")
  expect carriage.order("abcd") == "acbd"
  expect carriage.order("abcd") == "cadb"
}

test "the carriage goes back empty for a yarn that it left behind" {
  var carriage = threaded("ab", "c")
  expect carriage.order("ab") == "a-b"
  expect carriage.order("c") == "c"
  expect carriage.order("a") == "-a"
  expect carriage.order("") == ""
}

// Tries every order of every row, and both places for the carriage between rows. A set of yarns is
// four bits, and `on_right` is the set that's parked on the right.
fn fewest_moves(rows: [Int], on_right: Int) -> Int {
  var from_left = 0, from_right = 1, parked = on_right
  for row in rows {
    to_left =
      min(from_left + crossings(row, parked, 0, 0), from_right + crossings(row, parked, 1, 0))
    to_right =
      min(from_left + crossings(row, parked, 0, 1), from_right + crossings(row, parked, 1, 1))
    (from_left, from_right, parked) = (to_left, to_right, parked ^ row)
  }

  min(from_left, from_right)
}

// The fewest moves that knit the yarns in `row`, with the carriage going from `at` to `end`. A side
// is 0 for left and 1 for right.
fn crossings(row: Int, on_right: Int, at: Int, end: Int) -> Int {
  var counts = List<Int>()
  for yarn in 0..4 {
    if ((row >> yarn) & 1) == 0 { continue }
    side = (on_right >> yarn) & 1
    counts.push(Int(side != at) + 1 + crossings(row ^ (1 << yarn), on_right, 1 - side, end))
  }

  counts.min() else Int(at != end)
}

type YarnSet = Int where 0 <= it < 16

fn symbols_of(set: Int) -> Text {
  "abcd".bytes.filter(symbol => ((set >> (symbol - 'a')) & 1) == 1).utf8_lossy()
}

test "no order needs fewer moves, over a whole chart" (rows: List<YarnSet>, on_right: YarnSet) {
  var carriage = threaded(symbols_of(15 - on_right), symbols_of(on_right)), moves = 0
  for row in rows { moves += carriage.plan_row(symbols_of(row)).size }

  expect moves == fewest_moves(rows.map(row => Int(row)), on_right)
}
