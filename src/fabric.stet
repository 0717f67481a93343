// Charts what a pass file knits, once its survey has checked the knitting.

import ./pass_file { Damaged, Reader }
import ./source { Window }
import ./unpack { Bed, Face }

// Charts each stitch by its yarn's symbol.
pub const symbols = List.filled_by(256, symbol => u8(symbol))

// Returns a line for each of the window's rows, from the top down. `inks` has the byte to show for
// each symbol.
pub simd fn lines(window: Window, width: Size, rows: Size, bed: Bed, inks: [u8]) -> List<u8> {
  require inks.size == 256

  var text = List.filled(rows * (width + 1), u8('\n'))
  var reader = Reader(window, width, window.start), face = Face(width, bed)
  for line in reverse 0..rows {
    loop {
      match reader.next_step() catch e { panic("the survey missed a fault: {e}") } {
        :pass(pass) => face.paint(pass, inks[pass.symbol])
        :empty(_) => {}
        :end_of_row => break
      }
    }

    start = line * (width + 1)
    text[start..start + width].copy_from(face.finish_row())
  }

  text
}
