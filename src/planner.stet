// Orders each row's yarns as carriage.stet does, which explains the order and proves it the best.
// This works on sets of bits instead of lists.

import ./chart { Side, Yarn }
import ./yarn_set { Place, YarnSet }

// Where the carriage is, and which yarns last stopped on the right.
pub type Planner { pub readonly side: Side, pub readonly on_right: YarnSet }

pub fn Planner.new(yarns: [Yarn]) -> Planner {
  Planner { side: :left, on_right: YarnSet.of(yarns, yarn => yarn.start is :right) }
}

spec fn Planner.side_of(self, yarn: Place) -> Side {
  if @on_right.has(yarn) { :right } else { :left }
}

// A row's moves, of which the first starts on side `from`. The `near` yarns take the even ones and
// the `far` yarns the odd ones, and any gaps are empty moves.
pub data Order { from: Side, near: YarnSet, far: YarnSet, moves: Size }

// Returns the moves that knit a row of these yarns, and leaves everything where those moves end.
pub inline fn Planner.plan_row(edit self, yarns: YarnSet) -> Order {
  // Each of the row's yarns is in one group, by the side where it last stopped, and no other is.
  claim result.from == old @side
  claim every yarn: Place {
    result.near.has(yarn) == (yarns.has(yarn) and (old self).side_of(yarn) == result.from)
      and result.far.has(yarn) == (yarns.has(yarn) and (old self).side_of(yarn) != result.from)
  }

  // The next row is planned from where this one really ends.
  claim (@side == old @side) == (result.moves % 2 == 0)
  claim every yarn: Place {
    (@side_of(yarn) != (old self).side_of(yarn)) == yarns.has(yarn)
  }

  // The choice of side is a mask, since a branch on it would often be mispredicted.
  flip = u64.wrap(-Int(@side))
  far = yarns.within(@on_right.toggled(YarnSet { low: flip, high: flip }))
  near = yarns.toggled(far)
  order = Order { from: @side, near, far, moves: max(2 * near.count() - 1, 2 * far.count()) }

  @on_right = @on_right.toggled(yarns)
  @side = Side.all[(Int(@side) + order.moves) % 2]
  order
}

// Gives `make` the side where each move starts, and its yarn unless it's empty.
pub inline fn Order.each_move(self, make: fn(Side, Place?)) {
  var from = @from, waiting = @near, opposite = @far
  for _ in 0..@moves {
    make(from, waiting.take_first())
    (from, waiting, opposite) = (from.opposite(), opposite, waiting)
  }
}
