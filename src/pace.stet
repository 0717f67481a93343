// How a job is cut into parts, and whether cores share them.

import cores
import parallel

pub data Pace { part_size: Size, is_shared: Bool } where part_size > 0

// Starting the cores takes about as long as this many bytes do.
const worth_sharing = 1 << 21

// For a job that reads this many bytes. Handing a part to another core takes a while, so shared
// ones are large. A core that works alone is better off with small ones, as it's slow to touch
// memory for the first time.
pub fn Pace.new(size: Size) -> Pace {
  if size >= worth_sharing { Pace { part_size: 240_000, is_shared: true } } else { Pace.alone() }
}

pub fn Pace.alone() -> Pace { Pace { part_size: 1 << 14, is_shared: false } }

// Passes what `work` makes of each item to `add`, in order.
pub inline fn Pace.fold<T: Any, S: Owned, R: Copy + Owned, E: Copy>(
  self,
  items: [T],
  take initial: S,
  work: concurrent fn(T) -> R fails E,
  add: concurrent fn(edit S, take R) fails E,
) -> S {
  if @is_shared { return cores.fold(items, :in_order, initial, work, add) }

  var total = initial
  for item in items { add(edit total, work(item)) }
  total
}

// Has `work`, which may read files, change each item.
pub inline fn Pace.each<T: Copy + Owned, E: Copy>(
  self,
  edit items: List<T>,
  work: concurrent fn(Int, edit T) fails E,
) {
  if not @is_shared {
    for i in 0..items.size { work(i, edit items[i]) }
    return
  }

  // An item has to be moved to the core that changes it, and back.
  count = items.size
  items.reverse()
  (items, _) = cores.fold_stream(
    items.take(),
    (edit left) => (count - left.size, try left.pop()),
    :in_order,
    List<T>(),
    (take numbered) => {
      work(numbered.0, edit numbered.1)
      take numbered.1
    },
    (edit done, take item) => done.push(item),
  )
}

// Runs `task` on this core, while the others have `work` change each item.
pub inline fn Pace.beside<T: Owned, E>(
  self,
  task: nonblocking fn() fails E,
  edit items: [T],
  work: pure fn(Int, edit T),
) {
  if @is_shared {
    _ = parallel.both_complete(task, () => items.parallel_each(work))
  } else {
    task()
    for i in 0..items.size { work(i, edit items[i]) }
  }
}
