// Turns a pass file into text, a piece at a time. Nothing is shown of a file that's damaged.

import ./chart
import ./fabric
import ./listing
import ./source { Source }
import ./survey { Piece }
import ./unpack { Bed }

// The chart that a bed knits, or the list of moves.
pub type View = knitted(Bed) | moves

pub fn print<E>(file: Source, view: View, piece_size: Size, add: fn([u8]) fails E) {
  checked = survey.of(file, if view is :moves { :format } else { :knitting }, piece_size)
  add(chart.legend(checked.header.yarns))
  if view is :knitted(_) { add("chart\n") }

  // A chart's top row is the last in the file.
  pieces = if view is :moves { checked.pieces } else { checked.pieces.reversed() }
  for piece in pieces { add(text_of(file, checked.header.width, view, piece)) }
}

fn text_of(file: Source, width: Size, view: View, piece: Piece) -> List<u8> {
  window = piece.read(file)
  match view {
    :knitted(bed) => fabric.lines(window, width, piece.rows, bed, fabric.symbols)
    :moves => listing.lines(window, width, piece.first_row, piece.rows)
  }
}
