import ./backing { Backing, PackedBacking }
import ./plain
import ./samples { Recipe }

// `symbols` are the yarns that share the backing. The slack is full of stitches that mustn't count.
fn selection(
  front: [u8],
  symbols: [u8],
  turn: Size,
  from: Side,
  pattern: Backing,
  y: Size,
) -> List<u8> {
  var needles = Needles(front.size)
  var out = List.filled(selection_size(front.size) + block_bytes, u8(0xff))
  back = PackedBacking(pattern, symbols.size, front.size)
  edge = List.filled(slack, symbols[turn])
  share = back.share(back.first_turn(y), turn, from)
  needles.select(concat([edge, front, edge]), symbols[turn], from, share, edit out)
  out.truncate(selection_size(front.size))
  out
}

test "five stitches, worked by hand" {
  // The back is x.x.x
  expect selection("xx...", "x.", 0, :left, :stripes, 0) == [0b0010_0111, 0b10]
  expect selection("xx...", "x.", 0, :right, :stripes, 0) == [0b1001_0001, 0b11]
  expect selection("xx...", "x.", 1, :left, :stripes, 0) == [0b1101_1000, 0b01]
  expect selection("xx...", "x.abco", 5, :right, :stripes, 0) == [0, 0]
}

fn expect_plain_selections(recipe: Recipe, pattern: Backing, y: Size) {
  chart = recipe.chart()
  symbols = chart.yarns.map(yarn => u8(yarn.symbol))
  var back = List.filled(chart.width, u8(0))
  for number in 0..chart.height {
    pattern.fill_row(y + number, symbols, edit back)
    for turn, symbol in symbols {
      for from in Side.all {
        expect selection(chart.row(number), symbols, turn, from, pattern, y + number)
          == plain.selection(chart.row(number), back, symbol, from)
      }
    }
  }
}

test "selections match the plain version's" (recipe: Recipe, pattern: Backing, y: u32) {
  expect_plain_selections(Recipe { ..recipe, height: min(recipe.height, 2) }, pattern, y)
}

test "selections match the plain version's at every width up to several blocks" {
  pattern = each(Backing.all)
  for width in 1..=270 {
    expect_plain_selections(
      Recipe { width, yarn_count: 3, height: 2, seed: u32(width) },
      pattern,
      width,
    )
  }
}
