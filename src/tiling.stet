// Repeats a motif across and up, to make the chart of a whole piece.

part proofs/tiling

import ./chart { Chart }
import ./outline

pub type Copies = Int where 1 <= it <= 10_000

pub data Tiling { across: Copies, up: Copies }

pub Tiling is Shown {
  fn text(self) -> Text { "{@across}x{@up}" }
}

pub Tiling is FromText {
  misfit = "must be two whole numbers from 1 to 10000 with an x between them, as in 3x2"

  fn read(text: Str) -> Tiling? {
    (across, some(up)) = text.cut('x') else return none
    Tiling { across: try parse_copies(across), up: try parse_copies(up) }
  }
}

fn parse_copies(digits: Str) -> Copies? { Copies.of(try digits.parse_digits(10)) }

pub const once = Tiling { across: 1, up: 1 }

// The most that a repeated piece's width times its height may be.
const max_cells = 100_000_000

pub data TooLarge { width: Int, height: Int }

pub TooLarge is Shown {
  fn text(self) -> Text {
    "the piece is too large: {@width} x {@height} is over {max_cells.with_commas()} stitches"
  }
}

// A section of the motif's bottom row that has only gaps of the top row beneath it. `column` counts
// from 1.
pub data OnAir { column: Int }

// Column x of row y, counting from the bottom left.
spec fn cell(design: Chart, x: Int, y: Int) -> u8? { design.cells.get(y * design.width + x) }

spec fn is_tiled(piece: Chart, motif: Chart) -> Bool {
  every y in 0..piece.height {
    every x in 0..piece.width {
      cell(piece, x, y) == cell(motif, x % motif.width, y % motif.height)
    }
  }
}

// Whether each section of row y has a stitch of row `beneath` under it.
spec fn stands_on(design: Chart, y: Int, beneath: Int) -> Bool {
  gap = design.gap else return true
  every start in 0..design.width {
    every end in 0..=design.width {
      not outline.is_on_air(row_of(design, y), row_of(design, beneath), gap, start, end)
    }
  }
}

spec fn row_of(design: Chart, y: Int) -> [u8] {
  design.cells.slice(y * design.width, (y + 1) * design.width) else []
}

spec fn stands(design: Chart) -> Bool {
  every y in 1..design.height { stands_on(design, y, y - 1) }
}

pub fn Tiling.lay_out(self, motif: Chart) -> Chart {
  spec fits = motif.width * @across * motif.height * @up <= 100_000_000
  claim (fails TooLarge) == not fits
  claim succeeds == (fits and (@up == 1 or stands_on(motif, 0, motif.height - 1)))

  // The piece shows the motif exactly that many times.
  claim if succeeds {
    result.width == motif.width * @across
      and result.height == motif.height * @up
      and result.yarns == motif.yarns
      and result.gap == motif.gap
      and is_tiled(result, motif)
  }

  // Repeating never leaves a section on air.
  claim if succeeds and stands(motif) { stands(result) }

  (width, height) = (motif.width * @across, motif.height * @up)
  if width > max_cells / height { fail TooLarge { width, height } }
  if @up > 1 { check_join(motif) }

  var band = List<u8>()
  band.reserve(width * motif.height)
  for number in 0..motif.height {
    invariant band == widened(motif, @across, number)

    band.extend(motif.row(number).repeat(@across))
  }

  piece = Chart { yarns: motif.yarns, gap: motif.gap, width, height, cells: band.repeat(@up) }
  proof copies_are_tiled(piece, motif, @across, @up)
  proof tiles_stand(piece, motif, @across, @up)
  piece
}

// Each copy's bottom row is knitted on the top row of the one beneath. One copy across is enough to
// try: a section that a neighbor would hold up has no neighbor at the piece's edge.
fn check_join(motif: Chart) {
  claim succeeds == stands_on(motif, 0, motif.height - 1)

  gap = motif.gap else return
  if outline.first_on_air(motif.row(0), motif.row(motif.height - 1), gap) is some(x) {
    fail OnAir { column: x + 1 }
  }
}
