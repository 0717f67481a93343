// Charts for the tests of other modules.
import random
import ./chart { Chart, Symbol, Yarn }

pub const winter: [u8] = embed "../examples/winter.chart"

// A recipe for a chart. Widths reach past several vectors, and each row uses only some of the
// yarns.
pub data Recipe { width: Width, yarn_count: YarnCount, height: Height, seed: u32 }
pub type Width = Int where 1 <= it <= 140
pub type Height = Int where 1 <= it <= 6
pub type YarnCount = Int where 1 <= it <= 94

pub fn Recipe.chart(self) -> Chart {
  var rng = random.new(@seed)
  yarns = List.filled_by(@yarn_count, i => Yarn {
    symbol: Symbol(u8('~' - i)),
    color: [u8(rng.below(256)), u8(rng.below(256)), u8(rng.below(256))],
    start: if rng.below(2) == 0 { :left } else { :right },
  })

  var cells = List<u8>()
  for _ in 0..@height {
    palette = List.filled_by(1 + rng.below(@yarn_count), _ => yarns[rng.below(@yarn_count)].symbol)
    for _ in 0..@width { cells.push(palette[rng.below(palette.size)]) }
  }

  Chart { yarns, width: @width, height: @height, cells }
}
