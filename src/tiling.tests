import ./plain
import ./samples { Recipe }

const legend = "yarn a #ffffff\nyarn b #000000\ngap .\nchart\n"

fn chart_of(rows: Str) -> Chart { chart.parse("{legend}{rows}") }

expect Tiling { across: 3, up: 2 }.lay_out(chart_of("b.\nab"))
  == chart_of("b.b.b.\nababab\nb.b.b.\nababab")

type Few = Int where 1 <= it <= 4

test "a piece is the chart that pasting its motif would give" (
  recipe: Recipe,
  across: Few,
  up: Few,
) {
  motif = recipe.chart()
  expect Tiling { across, up }.lay_out(motif) == chart.parse(plain.paste(motif, across, up))
}

test "a piece that's over the limit is refused, and its gaps count" {
  expect Tiling { across: 10_000, up: 5001 }.lay_out(chart_of(each("ab", "a."))) fails TooLarge {
    width: 20_000,
    height: 5001,
  }

  // This is just one over.
  expect Tiling { across: 1, up: 17 }.lay_out(chart_of("a".repeat(5_882_353))) fails TooLarge {
    width: 5_882_353,
    height: 17,
  }
}
