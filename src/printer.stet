// Turns a pass file into text, a segment at a time. Nothing is shown of a file that's damaged.

import ./chart
import ./fabric
import ./listing
import ./pace { Pace }
import ./pass_file { Header }
import ./source { Source }
import ./survey { Segment }
import ./unpack { Bed }

// The chart that a bed knits, or the list of moves.
pub type View = knitted(Bed) | moves

// Gives `add` the text in order, along with `out`, which it then returns.
pub fn print<S: Owned, E: Copy>(
  file: Source,
  view: View,
  pace: Pace,
  take out: S,
  add: concurrent fn(edit S, [u8]) fails E,
) -> S {
  // A listing is about twice as long as a chart, so its segments are half the size.
  checked = match view {
    :knitted(_) => survey.of(file, :knitting, pace)
    :moves => survey.of(file, :format, Pace { ..pace, part_size: pace.part_size.ceil_div(2) })
  }

  add(
    edit out,
    chart.legend(checked.header.yarns, checked.header.gap)
      + if view is :moves { "" } else { "chart\n" },
  )

  // A chart's top row is the last in the file.
  segments = if view is :moves { checked.segments } else { checked.segments.reversed() }
  pace.fold(
    segments,
    out,
    segment => text_of(file, checked.header, view, segment),
    (edit so_far, take text) => add(edit so_far, text),
  )
}

fn text_of(file: Source, header: Header, view: View, segment: Segment) -> List<u8> {
  window = segment.read(file)
  match view {
    :knitted(bed) => fabric.lines(window, header, segment.rows, bed, fabric.symbols)
    :moves => listing.lines(window, header, segment.first_row, segment.rows)
  }
}
