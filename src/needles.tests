import ./samples { Recipe }

fn Needles.selection(self, symbol: Symbol, from: Side) -> List<u8> {
  var out = List<u8>()
  @append_selection(symbol, from, edit out)
  out
}

test "five stitches, worked by hand" {
  var needles = Needles(5)
  needles.load("xx...", "x.x.x")
  expect needles.selection('x', :left) == [0b0010_0111, 0b10]
  expect needles.selection('x', :right) == [0b1001_0001, 0b11]
  expect needles.selection('.', :left) == [0b1101_1000, 0b01]
  expect needles.selection('o', :right) == [0, 0]
}

// The plain version, which sets one bit at a time.
fn plain_selection(front: [u8], back: [u8], symbol: u8, from: Side) -> List<u8> {
  var choices = List<Bool>(), bytes = List<u8>()
  for i in 0..front.size { choices.extend([front[i] == symbol, back[i] == symbol]) }
  if from is :right { choices.reverse() }
  for i, is_chosen in choices {
    if i % 8 == 0 { bytes.push(0) }
    if is_chosen { bytes[i / 8] += u8(1) << (i % 8) }
  }

  bytes
}

fn expect_plain_selections(recipe: Recipe) {
  chart = recipe.chart()
  var needles = Needles(chart.width), packed = List<u8>(), plain = List<u8>()
  for number in 0..chart.height {
    (front, back) = (chart.row(number), chart.row(chart.height - 1 - number))
    needles.load(front, back)
    for yarn in chart.yarns {
      for from in Side.all {
        needles.append_selection(yarn.symbol, from, edit packed)
        plain.extend(plain_selection(front, back, yarn.symbol, from))
      }
    }
  }

  expect packed == plain
}

test "selections match the plain version's" (recipe: Recipe) { expect_plain_selections(recipe) }

test "selections match the plain version's at every width up to several blocks" {
  for width in 1..=140 {
    expect_plain_selections(Recipe { width, yarn_count: 3, height: 2, seed: u32(width) })
  }
}
