import ./test_only/carriage { Carriage, Move }
import ./chart { Symbol }
import ./samples { YarnCount }

fn expect_plain_moves(count: YarnCount, on_right: YarnSet, rows: [YarnSet]) {
  yarns = List.filled_by(count, place => Yarn {
    symbol: Symbol(u8('~' - place)),
    color: [0, 0, 0],
    start: if on_right.has(place) { :right } else { :left },
  })

  var planner = Planner(yarns), plain = Carriage(yarns)
  for row in rows {
    shown = row.before(count)
    var moves = List<Move>(), side = plain.side
    var order = planner.plan_row(shown)
    while order.moves > 0 {
      (from, yarn) = order.take_move()
      expect from == side
      side = side.opposite()
      moves.push(if yarn is some(place) { :pass(yarns[place].symbol) } else { :empty })
    }

    places = List.filled_by(count, place => place).filter(place => shown.has(place))
    expect moves == plain.plan_row(places.map(place => u8(yarns[place].symbol)))
  }
}

test "the moves are the plain version's" (
  count: YarnCount,
  on_right: YarnSet,
  rows: List<YarnSet>,
) {
  expect_plain_moves(count, on_right, rows.first_items(10))
}

test "the moves are the plain version's for every two rows of four yarns" {
  for n in 0..u64(1 << 12) {
    rows = [YarnSet { low: (n >> 4) & 15 }, YarnSet { low: n >> 8 }]
    expect_plain_moves(4, YarnSet { low: n & 15 }, rows)
  }
}
