part of planner

spec fn without_first(yarns: [Int], count: Int) -> [Int] { yarns[min(max(count, 0), yarns.size)..] }

spec fn Planner.is_order_of(self, yarns: YarnSet, order: Order) -> Bool {
  order.from == @side
    and order.moves == max(2 * order.near.places().size - 1, 2 * order.far.places().size)
    and every yarn in 0..128 {
      order.near.holds(yarn) == (yarns.holds(yarn) and @side_of(yarn) == @side)
        and order.far.holds(yarn) == (yarns.holds(yarn) and @side_of(yarn) != @side)
    }
}

proof fn order_knits(planner: Planner, yarns: YarnSet, order: Order) {
  require planner.is_order_of(yarns, order)
  claim planner.can_knit(yarns, order.list())

  prove every i, yarn in order.near.places() { order.list()[2 * i] == some(yarn) }
  prove every i, yarn in order.far.places() { order.list()[2 * i + 1] == some(yarn) }
}

proof fn no_order_is_shorter(planner: Planner, yarns: YarnSet, order: Order, other: [Int?]) {
  require planner.is_order_of(yarns, order)
  claim if planner.can_knit(yarns, other) { order.moves <= other.size }

  // No two yarns from one side can share a round trip.
  if planner.can_knit(yarns, other) {
    pigeonhole_in_range(
      order.near.places(),
      yarn => (other.find(some(yarn)) else 0) / 2,
      0,
      (other.size + 1) / 2,
    )
    pigeonhole_in_range(
      order.far.places(),
      yarn => (other.find(some(yarn)) else 0) / 2,
      0,
      other.size / 2,
    )
  }
}
