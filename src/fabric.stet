// Charts what a pass file knits, once its survey has checked the knitting.

import ./chart { Symbol }
import ./pass_file { Header, Pass, Reader }
import ./source { Window }
import ./unpack { Bed, Face }

// Charts each stitch by its yarn's symbol.
pub const symbols = List.filled_by(256, symbol => u8(symbol))

// Returns a line for each of the window's rows, from the top down. `inks` has the byte to show for
// each symbol, the gap's too.
pub simd fn lines(window: Window, header: Header, rows: Size, bed: Bed, inks: [u8]) -> List<u8> {
  require inks.size == 256

  width = header.width
  var text = List.filled(rows * (width + 1), u8('\n'))
  var reader = Reader(window, header, window.start), face = Face(width, bed)
  for line in reverse 0..rows {
    paint_row(edit reader, header.gap, inks, edit face)
    start = line * (width + 1)
    text[start..start + width].copy_from(face.finish_row())
  }

  text
}

inline fn paint_row(edit reader: Reader, gap: Symbol?, inks: [u8], edit face: Face) {
  require inks.size == 256

  // A stitch shows the yarn of a pass that selects its needle, and a column that no pass selects is
  // a gap. The survey has seen that just one selects each needle in work, and none any other.
  claim every x in 0..face.width { shows_a_pass(face, x, (old reader).passes(), gap, inks) }

  _ = reader.next_casting() catch e { panic("the survey missed a fault: {e}") }
  if gap is some(symbol) { face.clear(inks[symbol]) }

  spec var done = List<Pass>()
  loop {
    invariant (old reader).passes() == done + reader.passes()

    // The stitches are right for the passes so far.
    invariant every x in 0..face.width { shows_a_pass(face, x, done, gap, inks) }
    invariant done.is_empty() and gap is none or not face.is_blank

    match reader.next_step() catch e { panic("the survey missed a fault: {e}") } {
      :pass(pass) => {
        face.paint(pass, inks[pass.symbol])
        spec done = done + [pass]
      }
      :empty(_) => {}
      :end_of_row => return
    }
  }
}

spec fn shows_a_pass(face: Face, x: Int, passes: [Pass], gap: Symbol?, inks: [u8]) -> Bool {
  needle = face.bed.needle(x)
  if any pass in passes { pass.selects(needle, face.width) } {
    any pass in passes {
      pass.selects(needle, face.width) and face.stitches.get(x) == inks.get(pass.symbol)
    }
  } else if gap is some(symbol) {
    face.stitches.get(x) == inks.get(symbol)
  }
}
