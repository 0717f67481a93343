import ./samples { Recipe }

const two_yarns = "yarn . #ffffff\nyarn x #1D3557\n"

test "the bottom row comes first, and yarns start on alternate sides" {
  expect parse("{two_yarns}chart\n..x\nxx.\n") == Chart {
    yarns: [
      Yarn { symbol: '.', color: [255, 255, 255], start: :left },
      Yarn { symbol: 'x', color: [0x1d, 0x35, 0x57], start: :right },
    ],
    width: 3,
    height: 2,
    cells: copy "xx...x".bytes,
  }
}

test "comments, CR LF, a byte-order mark and trailing spaces change nothing" {
  untidy = "# Stars\r\n\r\n yarn . #ffffff\r\nyarn\tx #1D3557 right\r\nchart \r\n.x \r\nx.\r\n\r\n"
  expect parse(concat([byte_order_mark, untidy])) == parse("{two_yarns}chart\n.x\nx.")
}

expect parse("yarn # #000000\nchart\n##\n").cells == "##".bytes
expect parse("{two_yarns}chart\nx.\n..").symbols_in(0) == ".".bytes
expect parse("{two_yarns}chart\nx.\n..").symbols_in(1) == ".x".bytes

expect parse("") fails Invalid { line: 1, problem: :no_rows }
expect parse("{two_yarns}chart\n\n") fails Invalid { line: 4, problem: :no_rows }
expect parse("{two_yarns}..x") fails Invalid { line: 3, problem: :not_a_yarn }
expect parse("yarn x #000000 left over") fails Invalid { line: 1, problem: :not_a_yarn }
expect parse("yarn {each("ab", "é")} #000000") fails Invalid { line: 1, problem: :bad_symbol }

expect parse("yarn x {each("000000", "#000", "#00000g", "#00000000")}") fails Invalid {
  line: 1,
  problem: :bad_color,
}

expect parse("yarn x #000000 up") fails Invalid { line: 1, problem: :bad_side }
expect parse("{two_yarns}yarn x #000000") fails Invalid { line: 3, problem: :repeated_symbol }
expect parse("{two_yarns}chart\n\n.x") fails Invalid { line: 4, problem: :blank_row }
expect parse("{two_yarns}chart\n.x\n\n.x") fails Invalid { line: 5, problem: :blank_row }
expect parse("{two_yarns}chart\n.x\n.x.") fails Invalid { line: 5, problem: :uneven_row(3, 2) }
expect parse("{two_yarns}chart\n.x\n.o") fails Invalid { line: 5, problem: :unknown_symbol(2) }
expect parse("chart\nx") fails Invalid { line: 2, problem: :unknown_symbol(1) }

test "a chart reads back as it was written" (recipe: Recipe) {
  chart = recipe.chart()
  expect parse(chart.to_text()) == chart
}

test "a damaged chart is refused, or has a yarn for every stitch" (position: u8, new_byte: u8?) {
  var text = concat(["# Stars\n{two_yarns}yarn o #102030 left\nchart\n.xo\nox.\n"])
  at = Int(position) % text.size
  if new_byte is some(byte) { text[at] = byte } else { text.truncate(at) }

  chart = parse(text) catch _ { return }
  expect chart.cells.all(cell => chart.yarns.count(yarn => yarn.symbol == cell) == 1)
}
