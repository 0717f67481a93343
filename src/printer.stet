// Turns a pass file into text, a piece at a time. Nothing is shown of a file that's damaged.

import ./chart
import ./fabric
import ./listing
import ./pace { Pace }
import ./pass_file { Header }
import ./source { Source }
import ./survey { Piece }
import ./unpack { Bed }

// The chart that a bed knits, or the list of moves.
pub type View = knitted(Bed) | moves

// Gives `add` the text in order, along with `out`, which it then returns.
pub fn print<S: Owned, E: Copy>(
  file: Source,
  view: View,
  pace: Pace,
  take out: S,
  add: concurrent fn(edit S, [u8]) fails E,
) -> S {
  // A listing is about twice as long as a chart, so its pieces are half the size.
  checked = match view {
    :knitted(_) => survey.of(file, :knitting, pace)
    :moves => survey.of(file, :format, Pace { ..pace, piece_size: pace.piece_size.ceil_div(2) })
  }

  add(
    edit out,
    chart.legend(checked.header.yarns, checked.header.gap)
      + if view is :moves { "" } else { "chart\n" },
  )

  // A chart's top row is the last in the file.
  pieces = if view is :moves { checked.pieces } else { checked.pieces.reversed() }
  pace.fold(
    pieces,
    out,
    piece => text_of(file, checked.header, view, piece),
    (edit so_far, take text) => add(edit so_far, text),
  )
}

fn text_of(file: Source, header: Header, view: View, piece: Piece) -> List<u8> {
  window = piece.read(file)
  match view {
    :knitted(bed) => fabric.lines(window, header, piece.rows, bed, fabric.symbols)
    :moves => listing.lines(window, header, piece.first_row, piece.rows)
  }
}
