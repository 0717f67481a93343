// Shows a pass file as text, with a line for each move.

import ./pass_file { Pass, Reader }

// A pass's needles are drawn from left to right whichever way it goes, so that they line up with
// the chart. A pair is "f" if the front needle knits, "b" for the back, "B" for both, and "." if
// neither does.
pub fn list(file: [u8]) -> List<u8> {
  var reader = Reader(file), text = List<u8>()
  (width, height) = (reader.header.width, reader.header.height)
  for yarn in reader.header.yarns { text.extend("{yarn.legend_line()}\n") }

  for row in 1..=height {
    text.extend("row {row}\n")
    loop {
      match reader.next_step() {
        :pass(pass) => add_pass(edit text, pass, width)
        :empty(from) => text.extend("  {Char(pass_file.arrow(from))} empty\n")
        :end_of_row => break
      }
    }
  }

  reader.finish()
  text
}

fn add_pass(edit text: List<u8>, pass: Pass, width: Size) {
  text.extend("  {Char(pass_file.arrow(pass.from))} {Char(pass.symbol)} ")

  // A returning pass meets each pair's back needle first.
  marks = if pass.from is :left { ".fbB" } else { ".bfB" }
  for column in 0..width {
    pair = if pass.from is :left { column } else { width - 1 - column }
    text.push(marks[(pass.selection[pair / 4] >> (2 * (pair % 4))) & 3])
  }

  text.push('\n')
}
