import ./chart { Chart }
import ./plain
import ./samples { Recipe }

fn shaper_for(design: Chart, pattern: Backing) -> Shaper {
  Shaper(design.width, design.gap else panic("the chart isn't shaped"), design.yarns, pattern)
}

fn back_of(row: Str, pattern: Backing, number: Size) -> Text {
  legend = "yarn a #000000\nyarn b #808080\nyarn c #ffffff\ngap .\n"
  var shaper = shaper_for(chart.parse("{legend}chart\n{row}"), pattern)
  shaper.spell_row(row, number)
  shaper.back.utf8_lossy()
}

test "each section is backed by its own yarns, in the order of the legend" {
  expect back_of("bbba..cccc.cbac", :stripes, 0) == "abab..cccc.cabc"
}

test "narrowing doesn't shift a pattern" {
  expect back_of("aaaabbb", :checks, 2) == "bbaabba"
  expect back_of(".aaabb.", :checks, 2) == ".baabb."
  expect back_of("...abb.", :birdseye, 1) == "...aba."
}

test "castings and selections match the plain version's" (recipe: Recipe, pattern: Backing) {
  design = Recipe {
    ..recipe,
    yarn_count: if recipe.seed % 4 == 0 { recipe.yarn_count } else { 3 },
  }.shaped()

  size = needles.selection_size(design.width)
  var shaper = shaper_for(design, pattern), out = List.filled(size + slack, u8(0xff))
  var beneath = List.filled(design.width, u8('!'))
  for number in 0..design.height {
    row = design.row(number)
    marks =
      List.filled_by(design.width, x => ".+-."[Int(row[x] != '!') + 2 * Int(beneath[x] != '!')])
    is_cast = shaper.cast(row, beneath, edit out)
    expect is_cast == marks.any(mark => mark != '.')
    if is_cast { expect out[..size] == plain.casting(marks)[1..] }

    shaper.spell_row(row, number)
    back = plain.back_of(design, number, pattern)
    for yarn in design.yarns {
      for from in Side.all {
        shaper.select(yarn.symbol, from, edit out)
        expect out[..size] == plain.selection(row, back, yarn.symbol, from)
      }
    }

    beneath = row
  }
}
