// A simulated knitting machine, which replays a pass file and refuses any move that the real one
// couldn't make. It's the check on the splitter, so it shares none of the code that orders yarns or
// packs selections.

import ./chart { Chart, Side }
import ./pass_file { Damaged, Fault, Header, Pass, Reader }

// Both faces are charted as seen from the front, so a column is the same needle pair in each.
pub data Fabric { front: Chart, back: Chart }

pub fn replay(file: [u8]) -> Fabric {
  var reader = Reader(file)
  Header { width, height, yarns } = copy reader.header
  var machine = Machine(reader.header)
  var front = List.filled(width * height, u8(0)), back = List.filled(width * height, u8(0))

  var row = 0
  while row < height {
    offset = reader.offset()
    step = reader.next_step()
    (start, end) = (row * width, (row + 1) * width)
    {
      match step {
        :empty(from) => machine.cross(from)
        :pass(pass) => machine.knit(pass)
        :end_of_row => {
          machine.finish_row(edit front[start..end], edit back[start..end])
          row += 1
        }
      }
    } catch fault {
      fail Damaged { offset, fault }
    }
  }

  reader.finish()
  Fabric {
    front: Chart { yarns, width, height, cells: front },
    back: Chart { yarns, width, height, cells: back },
  }
}

// The two lists have the symbol that each needle has knitted in this row, or 0, in the order of a
// pass from that side. `stitches` counts the row's stitches so far.
type Machine {
  carriage: Side,
  parked: [Side?; 256],
  from_left: List<u8>,
  from_right: List<u8>,
  stitches: Int,
}

fn Machine.new(header: Header) -> Machine {
  var parked: [Side?; 256] = [none; 256]
  for yarn in header.yarns { parked[yarn.symbol] = yarn.start }
  zeros = List.filled((2 * header.width).round_up(64), u8(0))

  Machine { carriage: :left, parked, from_left: zeros, from_right: zeros, stitches: 0 }
}

fn Machine.cross(edit self, from: Side) {
  if from != @carriage { fail Fault.carriage_elsewhere }
  @carriage = from.opposite()
}

fn Machine.knit(edit self, pass: Pass) {
  // A pass is accepted exactly when its yarn and the carriage are both on the side where it starts.
  claim succeeds == (old @carriage == pass.from and (old @parked)[pass.symbol] == pass.from)
  claim if succeeds { @carriage != pass.from and @parked[pass.symbol] == @carriage }

  @cross(pass.from)
  side = @parked[pass.symbol] else fail Fault.unknown_yarn
  if side != pass.from { fail Fault.yarn_elsewhere }
  @parked[pass.symbol] = @carriage

  edit needles = if pass.from is :left { @from_left } else { @from_right }
  @stitches += knit_selected(pass.selection, pass.symbol, edit needles)
}

// If no needle was missed, and there were only as many stitches as needles, each has exactly one.
fn Machine.finish_row(edit self, edit front: [u8], edit back: [u8]) {
  needle_count = 2 * front.size
  merge(edit @from_left[..needle_count], @from_right[..needle_count])
  if @from_left[..needle_count].has(0) { fail Fault.missed_needle }
  if @stitches != needle_count { fail Fault.doubled_needle }

  split_beds(@from_left[..needle_count], edit front, edit back)
  @from_left.fill(0)
  @from_right.fill(0)
  @stitches = 0
}

// Returns how many needles were selected.
simd fn knit_selected(selection: [u8], symbol: u8, edit needles: [u8]) -> Int {
  require needles.size == 8 * selection.size.round_up(8)

  var count = 0
  for at in 0..selection.size by 8 {
    bits = selection[at..].load_le64_padded()
    count += bits.count_ones()
    for k in 0..64 {
      needles[8 * at + k] = if ((bits >> k) & 1) == 1 { symbol } else { needles[8 * at + k] }
    }
  }

  count
}

simd fn merge(edit from_left: [u8], from_right: [u8]) {
  require from_right.size == from_left.size

  for i in 0..from_left.size { from_left[i] |= from_right[from_right.size - 1 - i] }
}

simd fn split_beds(needles: [u8], edit front: [u8], edit back: [u8]) {
  require back.size == front.size, needles.size == 2 * front.size

  for i in 0..front.size {
    front[i] = needles[2 * i]
    back[i] = needles[2 * i + 1]
  }
}
