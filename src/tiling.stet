// Repeats a motif across and up, to make the chart of a whole piece.

import ./chart { Chart }
import ./outline

pub type Copies = Int where 1 <= it <= 10_000

pub data Tiling { across: Copies, up: Copies }

pub Tiling is Shown {
  fn text(self) -> Text { "{@across}x{@up}" }
}

pub Tiling is FromText {
  misfit = "must be two whole numbers from 1 to 10000 with an x between them, as in 3x2"

  fn read(text: Str) -> Tiling? {
    (across, some(up)) = text.cut('x') else return none
    Tiling { across: try parse_copies(across), up: try parse_copies(up) }
  }
}

fn parse_copies(digits: Str) -> Copies? { Copies.of(try digits.parse_digits(10)) }

pub const once = Tiling { across: 1, up: 1 }

// The most that a repeated piece's width times its height may be.
const max_cells = 100_000_000

pub data TooLarge { width: Int, height: Int }

pub TooLarge is Shown {
  fn text(self) -> Text {
    "the piece is too large: {@width} x {@height} is over {max_cells.with_commas()} stitches"
  }
}

// A section of the motif's bottom row that has only gaps of the top row beneath it. `column` counts
// from 1.
pub data OnAir { column: Int }

pub fn Tiling.lay_out(self, motif: Chart) -> Chart {
  (width, height) = (motif.width * @across, motif.height * @up)
  if width > max_cells / height { fail TooLarge { width, height } }
  if @up > 1 { check_join(motif) }

  var band = List<u8>()
  band.reserve(width * motif.height)
  for number in 0..motif.height { band.extend(motif.row(number).repeat(@across)) }

  Chart { yarns: motif.yarns, gap: motif.gap, width, height, cells: band.repeat(@up) }
}

// Each copy's bottom row is knitted on the top row of the one beneath. One copy across is enough to
// try: a section that a neighbor would hold up has no neighbor at the piece's edge.
fn check_join(motif: Chart) {
  gap = motif.gap else return
  if outline.first_on_air(motif.row(0), motif.row(motif.height - 1), gap) is some(x) {
    fail OnAir { column: x + 1 }
  }
}
