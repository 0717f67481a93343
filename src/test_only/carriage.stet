// The plain version of planner.stet, which explains the order. Only tests use it, to compare the
// two. It isn't a .tests file because `stet prove` would then leave out its claims.

import ../chart { Side, Yarn }

// A pass holds its yarn's symbol.
pub type Move = empty | pass(u8)

// `parked` has the side where each yarn last stopped, by its symbol.
pub type Carriage { pub readonly side: Side, pub readonly parked: [Side; 256] }

pub fn Carriage.new(yarns: [Yarn]) -> Carriage {
  var parked = [Side.left; 256]
  for yarn in yarns { parked[yarn.symbol] = yarn.start }

  Carriage { side: :left, parked }
}

// Where a carriage is after it has crossed this many times.
spec fn side_after(start: Side, crossings: Int) -> Side {
  if crossings % 2 == 0 { start } else if start is :left { :right } else { :left }
}

spec fn all_differ(symbols: [u8]) -> Bool {
  every i in 0..symbols.size {
    every j in 0..i { symbols[i] != symbols[j] }
  }
}

// Returns the moves that knit a row of these yarns, and leaves everything where those moves end.
pub fn Carriage.plan_row(edit self, symbols: [u8]) -> List<Move> {
  // Each of the row's yarns makes a pass, no other yarn does, and none makes two.
  claim every symbol in symbols { result.has(:pass(symbol)) }
  claim every move in result {
    if move is :pass(symbol) { symbols.has(symbol) }
  }

  claim if all_differ(symbols) {
    every i in 0..result.size {
      every j in 0..i { result[i] is :empty or result[i] != result[j] }
    }
  }

  // A pass starts with the carriage on the side where its yarn last stopped.
  claim every i, move in result {
    if move is :pass(symbol) { (old @parked)[symbol] == side_after(old @side, i) }
  }

  // The next row is planned from where this one really ends.
  claim @side == side_after(old @side, result.size)
  claim every symbol: u8 {
    (@parked[symbol] != (old @parked)[symbol]) == symbols.has(symbol)
  }

  // A row never ends with an empty move, or has one while a yarn is waiting beside the carriage.
  claim result.last() != :empty
  claim every i in 0..result.size {
    every j in i..result.size {
      if result[i] is :empty and result[j] is :pass(symbol) {
        (old @parked)[symbol] != side_after(old @side, i)
      }
    }
  }

  // The row is as short as it can be, by `no_order_is_shorter`.
  claim result.size == shortest_row(old self, symbols)

  near = symbols.filter(symbol => @parked[symbol] == @side)
  far = symbols.filter(symbol => @parked[symbol] != @side)
  moves = alternate(near, far)

  for at, symbol in symbols {
    invariant every each: u8 {
      (@parked[each] != (old @parked)[each]) == symbols[..at].has(each)
    }

    @parked[symbol] = if near.has(symbol) { @side.opposite() } else { @side }
  }

  if moves.size % 2 == 1 { @side = @side.opposite() }

  moves
}

fn alternate(near: [u8], far: [u8]) -> List<Move> {
  claim every symbol in near { result.has(:pass(symbol)) }
  claim every symbol in far { result.has(:pass(symbol)) }

  moves = List.filled_by(max(2 * near.size - 1, 2 * far.size), i => {
    waiting = if i % 2 == 0 { near } else { far }
    if i / 2 < waiting.size { Move.pass(waiting[i / 2]) } else { Move.empty }
  })

  prove every i, symbol in near { moves[2 * i] == :pass(symbol) }
  prove every i, symbol in far { moves[2 * i + 1] == :pass(symbol) }
  moves
}

spec fn shortest_row(carriage: Carriage, symbols: [u8]) -> Int {
  near = symbols.filter(symbol => carriage.parked[symbol] == carriage.side)
  far = symbols.filter(symbol => carriage.parked[symbol] != carriage.side)
  max(2 * near.size - 1, 2 * far.size)
}

// Any other way to give each of a row's yarns a pass from its own side takes at least as many
// moves.
pub proof fn no_order_is_shorter(carriage: Carriage, symbols: [u8], other: [Move]) {
  require all_differ(symbols), every symbol in symbols { other.has(:pass(symbol)) }
  require every i, move in other {
    if move is :pass(symbol) { carriage.parked[symbol] == side_after(carriage.side, i) }
  }

  claim shortest_row(carriage, symbols) <= other.size

  // No two yarns from one side can share a round trip.
  near = symbols.filter(symbol => carriage.parked[symbol] == carriage.side)
  far = symbols.filter(symbol => carriage.parked[symbol] != carriage.side)
  pigeonhole_in_range(
    near,
    symbol => (other.find(:pass(symbol)) else 0) / 2,
    0,
    (other.size + 1) / 2,
  )
  pigeonhole_in_range(far, symbol => (other.find(:pass(symbol)) else 0) / 2, 0, other.size / 2)
}
