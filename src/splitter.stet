// Splits a chart into passes.

import ./backing { Backing }
import ./carriage { Carriage }
import ./chart { Chart }
import ./needles { Needles }
import ./pass_file { Header }

// `file` is a whole pass file.
pub data Split { file: List<u8> = [], passes: Int = 0, empty_moves: Int = 0 }

pub fn split(design: Chart, pattern: Backing) -> Split {
  var out = Split {}, machine = Carriage(design.yarns), row = Needles(design.width)
  var back = List.filled(design.width, u8(0))
  header = Header { width: design.width, height: design.height, yarns: design.yarns }
  pass_file.put_header(edit out.file, header)

  for number in 0..design.height {
    symbols = design.symbols_in(number)
    pattern.fill_row(number, symbols, edit back)
    row.load(design.row(number), back)
    out.add_row(edit machine, symbols, row)
  }

  pass_file.put_checksum(edit out.file)
  out
}

fn Split.add_row(edit self, edit machine: Carriage, symbols: [u8], row: Needles) {
  var from = machine.side
  for move in machine.plan_row(symbols) {
    match move {
      :pass(symbol) => {
        pass_file.put_pass(edit @file, from, symbol, row)
        @passes += 1
      }
      :empty => {
        pass_file.put_empty_move(edit @file, from)
        @empty_moves += 1
      }
    }

    from = from.opposite()
  }

  pass_file.put_row_end(edit @file)
}
