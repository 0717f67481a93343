// Splits a chart into passes, a batch of rows at a time. The simulated machine knits each batch
// before it's passed on.

import crc
import ./backing { Backing }
import ./chart
import ./machine { Machine, Threading }
import ./needles { Needles }
import ./pace { Pace }
import ./pass_file { Header, Reader }
import ./planner { Planner }
import ./sheet { Rows, Sheet }
import ./source { Source, Window, slack }
import ./unpack { Face }
import ./yarn_set { YarnSet }

pub data Counts { passes: Int = 0, empty_moves: Int = 0 }

// Gives `add` a whole pass file in order, along with `out`, which it then returns. If the text
// turns out to be untidy, that's only part of a file.
pub fn split<S: Owned, E: Copy>(
  text: Source,
  design: Sheet,
  pattern: Backing,
  pace: Pace,
  take out: S,
  add: concurrent fn(edit S, [u8]) fails E,
) -> (S, Counts) {
  header = Header { width: design.width, height: design.height, yarns: design.yarns }
  var top = List<u8>()
  pass_file.put_header(edit top, header)
  add(edit out, top)

  rows_per_batch = max(pace.piece_size / design.stride, 1)
  var (file, plan) = pace.fold_stream(
    Plan { planner: Planner(design.yarns) },
    (edit so_far) => so_far.next_batch(text, design, rows_per_batch),
    Output { out, checksum: crc.crc32(0, top), threading: Threading(header.yarns) },
    (take batch) => {
      moves = pack(batch, header, pattern)
      check(moves, header, batch.rows) catch e { panic("the machine refused the passes: {e}") }
    },
    (edit so_far, take knitted) => {
      if not so_far.threading.follow(knitted.before, knitted.after) {
        panic("the machine refused the passes: a yarn or the carriage is on the other side")
      }

      so_far.checksum = crc.crc32(so_far.checksum, knitted.moves.bytes())
      add(edit so_far.out, knitted.moves.bytes())
    },
  )

  add(edit file.out, file.checksum.le_bytes())
  (take file.out, plan.counts)
}

// The file so far, and where its moves leave the machine.
data Output<S> { out: S, checksum: u32, threading: Threading }

// Rows have to be planned in order, but can then be packed in any.
data Plan { planner: Planner, rows: Size = 0, counts: Counts = Counts {} }

// `planner` is as it is before the first row.
data Batch { rows: Rows, planner: Planner }

fn symbols_of(set: YarnSet, yarns: [chart.Yarn]) -> List<u8> {
  var symbols = List<u8>()
  for place, yarn in yarns {
    if set.has(place) { symbols.push(yarn.symbol) }
  }

  symbols
}

simd fn Plan.next_batch(edit self, text: Source, design: Sheet, max_rows: Size) -> Batch? {
  if @rows == design.height { return none }

  rows = design.read(text, @rows, min(max_rows, design.height - @rows))
  planner = @planner
  for yarns in rows.yarns {
    @counts.passes += yarns.count()
    @counts.empty_moves += @planner.plan_row(yarns).moves - yarns.count()
  }

  @rows += rows.yarns.size
  Batch { rows, planner }
}

fn pack(batch: Batch, header: Header, pattern: Backing) -> Window {
  var out = List.filled(slack, u8(0)), planner = batch.planner, row = Needles(header.width)
  var back = List.filled(header.width, u8(0))
  for number, yarns in batch.rows.yarns {
    symbols = symbols_of(yarns, header.yarns)
    pattern.fill_row(batch.rows.first + number, symbols, edit back)
    row.load(batch.rows.padded(number)[slack..slack + header.width], back)

    planner.plan_row(yarns).each_move((from, yarn) => match yarn {
      some(place) => pass_file.put_pass(edit out, from, header.yarns[place].symbol, row)
      none => pass_file.put_empty_move(edit out, from)
    })

    pass_file.put_row_end(edit out)
  }

  out.grow_by(slack, 0)
  Window { start: 0, padded: out }
}

// Moves that knit their rows, if everything is where `before` has it.
data Knitted { moves: Window, before: Threading, after: Threading }

data NotTheChart {}

simd fn check(take moves: Window, header: Header, rows: Rows) -> Knitted {
  width = header.width
  before = Threading.guess(moves, header, 0)
  var reader = Reader(moves, width, 0)
  var knitter = Machine(width, before)
  var front = Face(width, :front)
  for number in 0..rows.yarns.size {
    knitter.knit_row(edit reader, pass => front.paint(pass, pass.symbol))
    if front.finish_row() != rows.padded(number)[slack..slack + width] { fail NotTheChart {} }
  }

  if reader.offset() != moves.bytes().size { fail NotTheChart {} }

  Knitted { moves, before, after: knitter.threading }
}
