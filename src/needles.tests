import ./plain
import ./samples { Recipe }

fn Needles.selection(self, symbol: Symbol, from: Side) -> List<u8> {
  var out = List<u8>()
  @append_selection(symbol, from, edit out)
  out
}

test "five stitches, worked by hand" {
  var needles = Needles(5)
  needles.load("xx...", "x.x.x")
  expect needles.selection('x', :left) == [0b0010_0111, 0b10]
  expect needles.selection('x', :right) == [0b1001_0001, 0b11]
  expect needles.selection('.', :left) == [0b1101_1000, 0b01]
  expect needles.selection('o', :right) == [0, 0]
}

fn expect_plain_selections(recipe: Recipe) {
  chart = recipe.chart()
  var needles = Needles(chart.width), packed = List<u8>(), expected = List<u8>()
  for number in 0..chart.height {
    (front, back) = (chart.row(number), chart.row(chart.height - 1 - number))
    needles.load(front, back)
    for yarn in chart.yarns {
      for from in Side.all {
        needles.append_selection(yarn.symbol, from, edit packed)
        expected.extend(plain.selection(front, back, yarn.symbol, from))
      }
    }
  }

  expect packed == expected
}

test "selections match the plain version's" (recipe: Recipe) { expect_plain_selections(recipe) }

test "selections match the plain version's at every width up to several blocks" {
  for width in 1..=140 {
    expect_plain_selections(Recipe { width, yarn_count: 3, height: 2, seed: u32(width) })
  }
}
