// Splits a chart into passes, a batch of rows at a time. The simulated machine knits each batch
// before it's passed on.

import crc
import ./backing { Backing, PackedBackings }
import ./checksums
import ./fabric
import ./machine { Machine, Threading }
import ./pace { Pace }
import ./packer
import ./pass_file { Header, Reader }
import ./schedule { Counts, Plan, Schedule }
import ./sheet { Batch, Sheet }
import ./source { Source, Window }
import ./unpack { Face }

const batches_per_round = 16

// A whole pass file, and how many moves it has.
pub data Split { file: List<u8>, counts: Counts }

pub fn split_in_memory(text: Source, design: Sheet, pattern: Backing, pace: Pace) -> Split {
  var file = List<u8>()
  file.reserve(text.size())
  counts = split(text, design, pattern, pace, () => {}, bytes => file.extend(bytes))
  Split { file, counts }
}

// Gives `add` a whole pass file in order. If the text turns out to be untidy, it's only a part.
// It works in rounds of whole rows, and `before_round` can stop it by failing.
pub fn split<E>(
  text: Source,
  design: Sheet,
  pattern: Backing,
  pace: Pace,
  before_round: fn() fails E,
  add: nonblocking fn([u8]) fails E,
) -> Counts {
  header = design.header()
  var top = List<u8>()
  pass_file.put_header(edit top, header)
  if not header.is_written_as(top) { panic("the header doesn't read back") }
  add(top)

  backings = PackedBackings(pattern, header.yarns.size, header.width)
  var written = Written { checksum: crc.crc32(0, top), threading: Threading(header) }
  var course = Schedule(header.yarns)
  batch_rows = max(pace.part_size / design.stride, 1)
  round_rows = batch_rows * if pace.is_shared { batches_per_round } else { 1 }

  // One round's passes are written while the next are packed. A fold could do that too, but the
  // runtime only starts the disk early for writes from outside one, which saves a third of the
  // time.
  var batches = List<Batch>(), packed = List<Passes>(), waiting = List<Passes>()
  for start in 0..header.height by round_rows {
    before_round()
    count = min(round_rows, header.height - start).ceil_div(batch_rows)
    batches.truncate(count)
    batches.grow_to(count, Batch {})
    packed.truncate(count)
    packed.grow_to(count, Passes { before: copy written.threading, after: copy written.threading })

    pace.each(edit batches, (i, edit batch) => {
      first = start + i * batch_rows
      design.read(text, first, min(batch_rows, header.height - first), edit batch)
    })

    var plans = List<Plan>()
    for i, batch in batches {
      invariant plans.size == i
        and every j in 0..i { plans[j].counts.are_for(plans[j].planner, batches[j].yarns) }

      plans.push(course.plan(batch.yarns))
    }

    pace.beside(() => written.write(waiting, add), edit packed, (i, edit passes) => {
      packer.pack(design, batches[i], plans[i], backings, edit passes.moves)
      passes.check(design, header, pattern, batches[i]) catch e {
        panic("the machine refused the passes: {e}")
      }
    })

    swap(edit packed, edit waiting)
  }

  written.write(waiting, add)
  if written.counts != course.counts {
    panic("the machine didn't make the moves that were planned")
  }

  add(written.checksum.le_bytes())
  written.counts
}

// A batch's moves. They knit its rows if everything is where `before` has it.
data Passes {
  moves: Window = Window {},
  checksum: u32 = 0,
  counts: Counts = Counts {},
  before: Threading,
  after: Threading,
}

// The checksum of the file so far, the moves that the machine made of it, and where they leave it.
data Written { checksum: u32, counts: Counts = Counts {}, threading: Threading }

inline fn Written.write<E>(edit self, packed: [Passes], add: nonblocking fn([u8]) fails E) {
  for passes in packed {
    if not @threading.follow(passes.before, passes.after) {
      panic("the machine refused the passes: they don't start where the last ones stopped")
    }

    @checksum = checksums.join(@checksum, passes.checksum, passes.moves.bytes().size)
    @counts.passes += passes.counts.passes
    @counts.empty_moves += passes.counts.empty_moves
    add(passes.moves.bytes())
  }
}

type Mistake = not_the_chart | not_the_backing | needless_move

// Has the machine knit the moves, and compares what it knits with the rows.
simd fn Passes.check(edit self, design: Sheet, header: Header, pattern: Backing, batch: Batch) {
  width = header.width
  @before = Threading.guess(@moves, header, 0)
  var reader = Reader(@moves, header, 0), knitter = Machine(width, @before)
  var front = Face(width, :front), counts = Counts {}
  for number, yarns in batch.yarns {
    var moves = 0, passes = 0, far = 0
    if header.gap is some(gap) { front.clear(gap) }
    knitter.knit_row(edit reader, move => {
      if move is some(pass) {
        front.paint(pass, pass.symbol)
        (passes, far) = (passes + 1, far + (moves & 1))
      }

      moves += 1
    })

    if front.finish_row() != design.row(batch, number) { fail Mistake.not_the_chart }

    // Each yarn needs one pass, and each pass from one side needs a round trip of its own.
    if passes != yarns.count() or moves != max(2 * (passes - far) - 1, 2 * far) {
      fail Mistake.needless_move
    }

    counts.passes += passes
    counts.empty_moves += moves - passes
  }

  if reader.offset() != @moves.bytes().size { fail Mistake.not_the_chart }
  if not starts_with_backing(@moves, design, header, pattern, batch) {
    fail Mistake.not_the_backing
  }

  (@after, @counts, @checksum) = (knitter.threading, counts, crc.crc32(0, @moves.bytes()))
}

// `pack` is proved to follow the pattern that it's given, so a batch's first row is enough to show
// that it was given the right one. Comparing every row would slow a long split by about 7%.
fn starts_with_backing(
  moves: Window,
  design: Sheet,
  header: Header,
  pattern: Backing,
  batch: Batch,
) -> Bool {
  front = design.row(batch, 0)
  shown = design.yarns.map(yarn => u8(yarn.symbol)).filter(symbol => front.has(symbol))
  var wanted = copy front, start: Size = 0

  // No stitch is a zero, so with no gap the row is one section.
  gap: u8 = if design.gap is some(symbol) { symbol } else { 0 }
  for section in front.split(gap) {
    if not section.is_empty() {
      symbols = shown.filter(symbol => section.has(symbol))
      pattern.fill_row(batch.first, symbols, edit wanted[start..start + section.size], start)
    }

    start += section.size + 1
  }

  fabric.lines(moves, header, 1, :back, fabric.symbols).starts_with(wanted)
}
