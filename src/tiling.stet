// Repeats a motif across and up, to make the chart of a whole piece.

import ./chart { Chart }

pub type Copies = Int where 1 <= it <= 10_000

pub data Tiling { across: Copies, up: Copies }

pub const once = Tiling { across: 1, up: 1 }

// The most that a repeated piece's width times its height may be.
const max_cells = 100_000_000

pub data TooLarge { width: Int, height: Int }

TooLarge is Shown {
  fn text(self) -> Text {
    "the piece is too large: {@width} x {@height} is over {max_cells.with_commas()} stitches"
  }
}

pub fn Tiling.lay_out(self, motif: Chart) -> Chart {
  (width, height) = (motif.width * @across, motif.height * @up)
  if width > max_cells / height { fail TooLarge { width, height } }

  var band = List<u8>()
  band.reserve(width * motif.height)
  for number in 0..motif.height { band.extend(motif.row(number).repeat(@across)) }

  Chart { yarns: motif.yarns, gap: motif.gap, width, height, cells: band.repeat(@up) }
}
