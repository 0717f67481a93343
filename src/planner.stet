// Orders each row's yarns to limit empty travel, with sets of bits.
//
// The carriage crosses the machine in every move, and can only take a yarn that's parked on its own
// side. So a row's even moves are open to the yarns that start near the carriage, and its odd moves
// to those on the far side. Each yarn takes the first that's free, and the rest are empty moves.
//
// That's also the best order for the whole chart. A row leaves its yarns on the same sides whatever
// their order, so a longer row could only leave the carriage somewhere better, which saves at most
// the one move that it cost.

part proofs/planner

import ./chart { Side, Yarn }
import ./yarn_set { Place, YarnSet }

// Where the carriage is, and which yarns last stopped on the right.
pub type Planner { pub readonly side: Side, pub readonly on_right: YarnSet }

pub fn Planner.new(yarns: [Yarn]) -> Planner {
  claim result.side is :left
  claim if yarns.size <= 128 {
    every place, yarn in yarns { result.side_of(place) == yarn.start }
  }

  Planner { side: :left, on_right: YarnSet.of(yarns, yarn => yarn.start is :right) }
}

pub spec fn Planner.side_of(self, yarn: Int) -> Side {
  if @on_right.holds(yarn) { :right } else { :left }
}

// Whether these moves knit a row of `yarns` from here. A move holds its yarn, unless it's empty.
// Each of the row's yarns makes exactly one pass, from the side where it stopped, and no other
// does.
pub spec fn Planner.can_knit(self, yarns: YarnSet, moves: [Int?]) -> Bool {
  (every yarn in yarns.places() { moves.has(some(yarn)) }) and every i, move in moves {
    if move is some(yarn) {
      yarns.holds(yarn)
        and @side_of(yarn) == @side.after(i)
        and every j in 0..i { moves[j] != move }
    }
  }
}

// A row's moves, of which the first starts on side `from`. The `near` yarns take the even ones and
// the `far` yarns the odd ones, and the rest are empty moves.
pub data Order { from: Side, near: YarnSet, far: YarnSet, moves: Size }

pub spec fn Order.yarn_at(self, move: Int) -> Int? {
  (if move % 2 == 0 { @near } else { @far }).places().get(move / 2)
}

pub spec fn Order.list(self) -> [Int?] { range_list(0, @moves).map(move => @yarn_at(move)) }

// The order that `plan_row` chooses.
pub spec fn Planner.order_for(self, yarns: YarnSet) -> Order {
  claim @is_order_of(yarns, result)

  on_right = yarns.within(@on_right)
  far = if @side is :left { on_right } else { yarns.toggled(on_right) }
  near = yarns.toggled(far)
  Order { from: @side, near, far, moves: max(2 * near.places().size - 1, 2 * far.places().size) }
}

// Where everything is once these rows have been knitted, in any order that takes this many moves.
pub spec fn Planner.moved(self, rows: [YarnSet], moves: Int) -> Planner {
  Planner { side: @side.after(moves), on_right: crossed(@on_right, rows) }
}

spec fn crossed(on_right: YarnSet, rows: [YarnSet]) -> YarnSet {
  last = rows.last() else return on_right
  crossed(on_right, rows[..rows.size - 1]).toggled(last)
}

// The number of moves that `plan_row` takes for these rows, one after another.
pub spec fn Planner.moves_for(self, rows: [YarnSet]) -> Int {
  claim result >= 0

  last = rows.last() else return 0
  earlier = rows[..rows.size - 1]
  @moves_for(earlier) + @moved(earlier, @moves_for(earlier)).order_for(last).moves
}

pub spec fn Planner.after(self, rows: [YarnSet]) -> Planner { @moved(rows, @moves_for(rows)) }

pub spec fn passes_for(rows: [YarnSet]) -> Int { rows.sum(yarns => yarns.places().size) }

// Whether `orders` has moves for each of these rows, which knit it from where the last one ended.
pub spec fn Planner.can_knit_all(self, rows: [YarnSet], orders: [[Int?]]) -> Bool {
  orders.size == rows.size and every n in 0..rows.size {
    @moved(rows[..n], orders[..n].sum(moves => moves.size)).can_knit(rows[n], orders[n])
  }
}

// Over a whole chart, no other order has fewer empty moves than the planner's.
pub proof fn no_order_has_fewer_empty_moves(start: Planner, rows: [YarnSet], orders: [[Int?]]) {
  require start.can_knit_all(rows, orders)
  claim start.moves_for(rows) - passes_for(rows)
    <= orders.sum(moves => moves.count(move => move is none))

  never_behind(start, rows, orders, rows.size)
}

// Returns the moves that knit a row of these yarns, and leaves everything where those moves end.
pub inline fn Planner.plan_row(edit self, yarns: YarnSet) -> Order {
  // Each of the row's yarns is in one group, by the side where it last stopped, and no other is.
  claim result.from == old @side
  claim every yarn: Place {
    result.near.has(yarn) == (yarns.has(yarn) and (old self).side_of(yarn) == result.from)
      and result.far.has(yarn) == (yarns.has(yarn) and (old self).side_of(yarn) != result.from)
  }

  // The next row is planned from where this one really ends.
  claim (@side == old @side) == (result.moves % 2 == 0)
  claim every yarn: Place {
    (@side_of(yarn) != (old self).side_of(yarn)) == yarns.has(yarn)
  }

  // The moves knit the row, and no others would do it in fewer.
  claim (old self).can_knit(yarns, result.list())
  claim every other: List<Int?> {
    if (old self).can_knit(yarns, other) { result.moves <= other.size }
  } by {
    no_order_is_shorter(old self, yarns, result, other)
  }

  claim result == (old self).order_for(yarns) and self == (old self).moved([yarns], result.moves)

  // The choice of side is a mask, since a branch on it would often be mispredicted.
  flip = u64.wrap(-Int(@side))
  far = yarns.within(@on_right.toggled(YarnSet { low: flip, high: flip }))
  near = yarns.toggled(far)
  order = Order { from: @side, near, far, moves: max(2 * near.count() - 1, 2 * far.count()) }
  prove near == @order_for(yarns).near and far == @order_for(yarns).far
  proof order_knits(self, yarns, order)

  @on_right = @on_right.toggled(yarns)
  @side = Side.all[(Int(@side) + order.moves) % 2]
  order
}

// Removes the first move. Returns the side where it starts, and its yarn unless it's empty.
pub inline fn Order.take_move(edit self) -> (Side, Place?) {
  require @moves > 0
  claim result.0 == old @from and result.1 == (old self).yarn_at(0)

  // The other moves are left as they were, and start from the other side.
  claim @from != old @from and @moves == old @moves - 1
  claim every move in 0..@moves { @yarn_at(move) == (old self).yarn_at(move + 1) }

  (from, yarn) = (@from, @near.take_first())
  self = Order { from: from.opposite(), near: @far, far: @near, moves: @moves - 1 }
  (from, yarn)
}
