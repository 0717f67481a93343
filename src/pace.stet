// How a job is cut into pieces, and whether cores share them.

import cores

pub data Pace { piece_size: Size, is_shared: Bool } where piece_size > 0

// Starting the cores takes about as long as this many bytes do.
const worth_sharing = 1 << 21

// Handing a piece to another core takes a while, so shared ones are large. A core that works alone
// is better off with small ones, as it's slow to touch memory for the first time.
const shared_output = 480_000
const lone_size = 1 << 14

// For a job that reads `size` bytes, and writes up to `growth` times as many.
pub fn Pace.new(size: Size, growth: Size) -> Pace {
  require 1 <= growth <= 4

  if size < worth_sharing { return Pace { piece_size: lone_size, is_shared: false } }

  Pace { piece_size: shared_output / growth, is_shared: true }
}

// Passes what `work` makes of each item to `add`, in order.
pub inline fn Pace.fold<T: Any, S: Owned, R: Copy + Owned, E: Copy>(
  self,
  items: [T],
  take initial: S,
  work: concurrent fn(T) -> R fails E,
  add: concurrent fn(edit S, take R) fails E,
) -> S {
  if @is_shared { return cores.fold(items, :in_order, initial, work, add) }

  var total = initial
  for item in items { add(edit total, work(item)) }
  total
}

// The same, for items that `next` makes in turn from `source`, which is returned too.
pub inline fn Pace.fold_stream<T: Owned, Q: Owned, S: Owned, R: Copy + Owned, E: Copy>(
  self,
  take source: Q,
  next: concurrent fn(edit Q) -> T? fails E,
  take initial: S,
  work: concurrent fn(take T) -> R fails E,
  add: concurrent fn(edit S, take R) fails E,
) -> (S, Q) {
  if @is_shared {
    return cores.fold_stream(source, next, :in_order, initial, work, add)
  }

  var total = initial
  while next(edit source) is some(item) { add(edit total, work(item)) }
  (total, source)
}
