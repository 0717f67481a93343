import ./plain
import ./samples { Recipe }

const legend = "yarn a #ffffff\nyarn b #000000\ngap .\nchart\n"

fn chart_of(rows: Str) -> Chart { chart.parse("{legend}{rows}") }

expect Tiling { across: 3, up: 2 }.lay_out(chart_of("b.\nab"))
  == chart_of("b.b.b.\nababab\nb.b.b.\nababab")

type Few = Int where 1 <= it <= 4

test "a piece is the chart that pasting its motif would give" (
  recipe: Recipe,
  across: Few,
  up: Few,
) {
  motif = recipe.chart()
  expect Tiling { across, up }.lay_out(motif) == chart.parse(plain.paste(motif, across, up))
}

test "a piece that's over the limit is refused, and its gaps count" {
  expect Tiling { across: 10_000, up: 5001 }.lay_out(chart_of(each("ab", "a."))) fails TooLarge {
    width: 20_000,
    height: 5001,
  }

  // This is just one over.
  expect Tiling { across: 1, up: 17 }.lay_out(chart_of("a".repeat(5_882_353))) fails TooLarge {
    width: 5_882_353,
    height: 17,
  }
}

test "a motif that can't stand on its own top row can only be repeated across" {
  motif = chart_of("a....\naaaaa\na.b.b")
  expect Tiling { across: each(1, 2), up: 2 }.lay_out(motif) fails OnAir { column: 3 }
  expect Tiling { across: 2, up: 1 }.lay_out(motif)
    == chart_of("a....a....\naaaaaaaaaa\na.b.ba.b.b")
}

// Every top row and bottom row that's four wide, with a full row between them.
test "a piece is refused just when the pasted chart would be, for the same section" {
  rows = List.filled_by(15, i => (i + 1).to_radix(2, 4).replace("0", ".").replace("1", "a"))
  (across, up) = (each(1..=3), each(1..=3))
  for top in rows {
    for bottom in rows {
      motif = chart_of("{top}\naaaa\n{bottom}")
      pasted = chart.parse(plain.paste(motif, across, up)) catch e {
        :on_air(column) = e.problem else panic("{e}")
        expect Tiling { across, up }.lay_out(motif) fails OnAir { column: (column - 1) % 4 + 1 }
        continue
      }

      expect Tiling { across, up }.lay_out(motif) == pasted
    }
  }
}

test "a tiling reads back from its text" (tiling: Tiling) {
  expect Tiling.read("{tiling}") == tiling
}

expect Tiling.read("10000x1") == Tiling { across: 10_000, up: 1 }
expect Tiling.read("03x{"0".repeat(30)}2") == Tiling { across: 3, up: 2 }

test "each number is from 1 to 10000, in digits alone" {
  bad = each(
    "",
    "0",
    "10001",
    "18446744073709551618",
    "+2",
    "-2",
    " 2",
    "2 ",
    "2\n",
    "2.0",
    "1_0",
    "1e1",
    "\u{ff12}",
  )
  expect Tiling.read("{bad}x2") is none and Tiling.read("2x{bad}") is none
}

expect Tiling.read(each("", "3", "3X2", "3*2", "3\u{d7}2", "3xx2", "3x2x", "3x2x1")) is none
