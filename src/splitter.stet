// Splits a chart into passes, a batch of rows at a time. The simulated machine knits each batch
// before it's passed on.

import crc
import ./backing { Backing, Repeat }
import ./machine { Machine, Threading }
import ./needles { Needles }
import ./pace { Pace }
import ./pass_file { Header, Reader }
import ./planner { Planner }
import ./sheet { Rows, Sheet }
import ./source { Source, Window, slack }
import ./unpack { Face }

pub data Counts { passes: Int = 0, empty_moves: Int = 0 }

// Gives `add` a whole pass file in order, along with `out`, which it then returns. If the text
// turns out to be untidy, that's only part of a file.
pub fn split<S: Owned, E: Copy>(
  text: Source,
  design: Sheet,
  pattern: Backing,
  pace: Pace,
  take out: S,
  add: concurrent fn(edit S, [u8]) fails E,
) -> (S, Counts) {
  header = Header { width: design.width, height: design.height, yarns: design.yarns }
  var top = List<u8>()
  pass_file.put_header(edit top, header)
  add(edit out, top)

  repeats = List.filled_by(header.yarns.size, i => Repeat(pattern, i + 1, header.width))
  rows_per_batch = max(pace.piece_size / design.stride, 1)
  var (file, plan) = pace.fold_stream(
    Plan { planner: Planner(design.yarns) },
    (edit so_far) => so_far.next_batch(text, design, rows_per_batch),
    Output { out, checksum: crc.crc32(0, top), threading: Threading(header.yarns) },
    (take batch) => {
      moves = pack(batch, header, repeats)
      check(moves, header, batch.rows) catch e { panic("the machine refused the passes: {e}") }
    },
    (edit so_far, take knitted) => {
      if not so_far.threading.follow(knitted.before, knitted.after) {
        panic("the machine refused the passes: a yarn or the carriage is on the other side")
      }

      so_far.checksum = crc.crc32(so_far.checksum, knitted.moves.bytes())
      add(edit so_far.out, knitted.moves.bytes())
    },
  )

  add(edit file.out, file.checksum.le_bytes())
  (take file.out, plan.counts)
}

// The file so far, and where its moves leave the machine.
data Output<S> { out: S, checksum: u32, threading: Threading }

// Rows have to be planned in order, but can then be packed in any.
data Plan { planner: Planner, rows: Size = 0, counts: Counts = Counts {} }

// `planner` is as it is before the first row.
data Batch { rows: Rows, planner: Planner, counts: Counts }

simd fn Plan.next_batch(edit self, text: Source, design: Sheet, max_rows: Size) -> Batch? {
  if @rows == design.height { return none }

  rows = design.read(text, @rows, min(max_rows, design.height - @rows))
  planner = @planner
  var counts = Counts {}
  for yarns in rows.yarns {
    counts.passes += yarns.count()
    counts.empty_moves += @planner.plan_row(yarns).moves - yarns.count()
  }

  @rows += rows.yarns.size
  @counts.passes += counts.passes
  @counts.empty_moves += counts.empty_moves
  Batch { rows, planner, counts }
}

// `repeats` has the backing for each number of yarns, from one up.
simd fn pack(batch: Batch, header: Header, repeats: [Repeat]) -> Window {
  size = needles.selection_size(header.width)
  rows = batch.rows.yarns
  total = rows.size + (2 + size) * batch.counts.passes + 2 * batch.counts.empty_moves
  var out = List.filled(total + 2 * slack, u8(0)), at: Size = slack
  var planner = batch.planner, bed = Needles(header.width)
  for number, yarns in rows {
    row = batch.rows.padded(number)
    back = repeats[yarns.count() - 1]
    first_turn = back.first_turn(batch.rows.first + number)
    planner.plan_row(yarns).each_move((from, yarn) => {
      if yarn is some(place) {
        symbol = header.yarns[place].symbol
        pass_file.put_move(edit out[at..], from, symbol)
        share = back.share(first_turn, yarns.before(place).count(), from)
        bed.select(row, symbol, from, share, edit out[at + 2..])
        at += 2 + size
      } else {
        pass_file.put_move(edit out[at..], from, none)
        at += 2
      }
    })

    out[at] = pass_file.row_end
    at += 1
  }

  Window { start: 0, padded: out }
}

// Moves that knit their rows, if everything is where `before` has it.
data Knitted { moves: Window, before: Threading, after: Threading }

data NotTheChart {}

simd fn check(take moves: Window, header: Header, rows: Rows) -> Knitted {
  width = header.width
  before = Threading.guess(moves, header, 0)
  var reader = Reader(moves, width, 0)
  var knitter = Machine(width, before)
  var front = Face(width, :front)
  for number in 0..rows.yarns.size {
    knitter.knit_row(edit reader, pass => front.paint(pass, pass.symbol))
    if front.finish_row() != rows.padded(number)[slack..slack + width] { fail NotTheChart {} }
  }

  if reader.offset() != moves.bytes().size { fail NotTheChart {} }

  Knitted { moves, before, after: knitter.threading }
}
