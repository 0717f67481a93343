part of planner

spec fn Planner.is_order_of(self, yarns: YarnSet, order: Order) -> Bool {
  order.from == @side
    and order.moves == max(2 * order.near.places().size - 1, 2 * order.far.places().size)
    and every yarn in 0..128 {
      order.near.holds(yarn) == (yarns.holds(yarn) and @side_of(yarn) == @side)
        and order.far.holds(yarn) == (yarns.holds(yarn) and @side_of(yarn) != @side)
    }
}

proof fn order_knits(planner: Planner, yarns: YarnSet, order: Order) {
  require planner.is_order_of(yarns, order)
  claim planner.can_knit(yarns, order.list())

  prove every i, yarn in order.near.places() { order.list()[2 * i] == some(yarn) }
  prove every i, yarn in order.far.places() { order.list()[2 * i + 1] == some(yarn) }
}

proof fn no_order_is_shorter(planner: Planner, yarns: YarnSet, order: Order, other: [Int?]) {
  require planner.is_order_of(yarns, order)
  claim if planner.can_knit(yarns, other) { order.moves <= other.size }

  // No two yarns from one side can share a round trip.
  if planner.can_knit(yarns, other) {
    pigeonhole_in_range(
      order.near.places(),
      yarn => (other.find(some(yarn)) else 0) / 2,
      0,
      (other.size + 1) / 2,
    )
    pigeonhole_in_range(
      order.far.places(),
      yarn => (other.find(some(yarn)) else 0) / 2,
      0,
      other.size / 2,
    )
  }
}

proof fn makes_one_pass_each(planner: Planner, yarns: YarnSet, moves: [Int?]) {
  require planner.can_knit(yarns, moves)
  claim moves.size - moves.count(move => move is none) <= yarns.places().size

  passes = moves.filter(move => move is not none)
  pigeonhole(passes, move => move else 0, yarns.places())
}

// A row leaves its yarns on the same sides whatever their order. So another order can only have the
// carriage somewhere else by having made more moves, and that saves it at most one in the next row.
proof fn never_behind(start: Planner, rows: [YarnSet], orders: [[Int?]], n: Int) {
  require start.can_knit_all(rows, orders), 0 <= n <= rows.size
  decreases n
  claim start.moves_for(rows[..n]) <= orders[..n].sum(moves => moves.size)
  claim orders[..n].sum(moves => moves.size)
      - orders[..n].sum(moves => moves.count(move => move is none))
    <= passes_for(rows[..n])

  if n > 0 {
    never_behind(start, rows, orders, n - 1)
    ours = start.after(rows[..n - 1])
    theirs = start.moved(rows[..n - 1], orders[..n - 1].sum(moves => moves.size))
    at_most_one_longer(ours, theirs, rows[n - 1], orders[n - 1])
    makes_one_pass_each(theirs, rows[n - 1], orders[n - 1])
  }
}

proof fn at_most_one_longer(ours: Planner, theirs: Planner, yarns: YarnSet, moves: [Int?]) {
  require ours.on_right == theirs.on_right, theirs.can_knit(yarns, moves)
  claim ours.order_for(yarns).moves <= moves.size + Int(ours.side != theirs.side)

  no_order_is_shorter(theirs, yarns, theirs.order_for(yarns), moves)
}

// Planning can stop after any row, and go on from there.
pub proof fn rows_join(start: Planner, first: [YarnSet], second: [YarnSet]) {
  decreases second.size
  claim start.moves_for(first + second)
    == start.moves_for(first) + start.after(first).moves_for(second)
  claim start.after(first + second) == start.after(first).after(second)

  if second.size > 0 { rows_join(start, first, second[..second.size - 1]) }
}

pub proof fn one_more_row(start: Planner, rows: [YarnSet], n: Int) {
  require 0 <= n < rows.size

  spec moves = start.after(rows[..n]).order_for(rows[n]).moves
  claim start.moves_for(rows[..n + 1]) == start.moves_for(rows[..n]) + moves
  claim start.after(rows[..n + 1]) == start.after(rows[..n]).moved([rows[n]], moves)
}
