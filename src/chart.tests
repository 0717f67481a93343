import ./plain
import ./samples { Recipe }

const two_yarns = "yarn . #ffffff\nyarn x #1D3557\n"

test "the bottom row comes first, and yarns start on alternate sides" {
  expect parse("{two_yarns}chart\n..x\nxx.\n") == Chart {
    yarns: [
      Yarn { symbol: '.', color: [255, 255, 255], start: :left },
      Yarn { symbol: 'x', color: [0x1d, 0x35, 0x57], start: :right },
    ],
    width: 3,
    height: 2,
    cells: copy "xx...x".bytes,
  }
}

test "comments, CR LF, a byte-order mark and trailing spaces change nothing" {
  untidy = "# Stars\r\n\r\n yarn . #ffffff\r\nyarn\tx #1D3557 right\r\nchart \r\n.x \r\nx.\r\n\r\n"
  expect parse(concat([byte_order_mark, untidy])) == parse("{two_yarns}chart\n.x\nx.")
}

expect parse("yarn # #000000\nchart\n##\n").cells == "##".bytes
expect plain.symbols_in(parse("{two_yarns}chart\nx.\n.."), 0) == ".".bytes
expect plain.symbols_in(parse("{two_yarns}chart\nx.\n.."), 1) == ".x".bytes

expect parse("") fails Invalid { line: 1, problem: :no_rows }
expect parse("{two_yarns}chart\n\n") fails Invalid { line: 4, problem: :no_rows }
expect parse("{two_yarns}..x") fails Invalid { line: 3, problem: :not_a_yarn }
expect parse("yarn x #000000 left over") fails Invalid { line: 1, problem: :not_a_yarn }
expect parse("yarn {each("ab", "é")} #000000") fails Invalid { line: 1, problem: :bad_symbol }

expect parse("yarn x {each("000000", "#000", "#00000g", "#00000000")}") fails Invalid {
  line: 1,
  problem: :bad_color,
}

expect parse("yarn x #000000 up") fails Invalid { line: 1, problem: :bad_side }
expect parse("{two_yarns}yarn x #000000") fails Invalid { line: 3, problem: :repeated_symbol }
expect parse("{two_yarns}chart\n\n.x") fails Invalid { line: 4, problem: :blank_row }
expect parse("{two_yarns}chart\n.x\n\n.x") fails Invalid { line: 5, problem: :blank_row }
expect parse("{two_yarns}chart\n.x\n.x.") fails Invalid { line: 5, problem: :uneven_row(3, 2) }
expect parse("{two_yarns}chart\n.x\n.o") fails Invalid { line: 5, problem: :unknown_symbol(2) }
expect parse("chart\nx") fails Invalid { line: 2, problem: :unknown_symbol(1) }

test "a chart reads back as it was written" (recipe: Recipe) {
  chart = recipe.chart()
  expect parse(chart.to_text()) == chart
}

test "a damaged chart is refused, or has a yarn for every stitch" (position: u8, new_byte: u8?) {
  var text = concat(["# Stars\n{two_yarns}yarn o #102030 left\nchart\n.xo\nox.\n"])
  at = Int(position) % text.size
  if new_byte is some(byte) { text[at] = byte } else { text.truncate(at) }

  chart = parse(text) catch _ { return }
  expect chart.cells.all(cell => chart.yarns.count(yarn => yarn.symbol == cell) == 1)
}

test "a gap line may come anywhere in the legend, and doesn't count when the sides alternate" {
  legend = each(
    "gap #\n{two_yarns}",
    two_yarns.replace("\nyarn", "\n gap\t# \nyarn"),
    "{two_yarns}gap #\n",
  )
  expect parse("{legend}chart\n#x#\n.x.\n")
    == Chart { ..parse("{two_yarns}chart\n...\n..."), gap: '#', cells: copy ".x.#x#".bytes }
}

expect parse("{two_yarns}{each("gap", "gap - -", "gap - #ffffff")}") fails Invalid {
  line: 3,
  problem: :bad_gap,
}

expect parse("gap {each("--", "é", "\u{7f}")}") fails Invalid { line: 1, problem: :bad_symbol }

expect parse("gap -\n{two_yarns}gap {each("-", "+")}") fails Invalid {
  line: 4,
  problem: :second_gap,
}

expect parse("{two_yarns}gap .\nchart\nx") fails Invalid { line: 3, problem: :gap_is_a_yarn }
expect parse("gap x\n{two_yarns}chart\nx") fails Invalid { line: 3, problem: :gap_is_a_yarn }
expect parse("gap -\nchart\n-") fails Invalid { line: 3, problem: :only_gaps }

// The top row is on line 5.
fn shape(rows: Str) -> Chart { parse("{two_yarns}gap -\nchart\n{rows.replace(" ", "\n")}") }

expect shape("--- xxx") fails Invalid { line: 5, problem: :only_gaps }
expect shape("xxx ---") fails Invalid { line: 6, problem: :only_gaps }

test "one stitch beneath a section is enough, but one at its corner isn't" {
  expect shape("-xxx- {each("-x---", "--x--", "---x-")}") succeeds
  expect shape("-xxx- x---x") fails Invalid { line: 5, problem: :on_air(2) }
}

test "the topmost section on air is named, and then the leftmost" {
  expect shape("x-x--xx-x x-xx----- x--------") fails Invalid { line: 5, problem: :on_air(6) }
}

test "a section on air is only named if there's no other fault" {
  expect shape("x-x x-- x?x") fails Invalid { line: 7, problem: :unknown_symbol(2) }
  expect shape("x-x x-- xx") fails Invalid { line: 7, problem: :uneven_row(2, 3) }
  expect shape("x-x x-- ---") fails Invalid { line: 7, problem: :only_gaps }
}

test "a shaped chart reads back as it was written" (recipe: Recipe) {
  chart = recipe.shaped(3)
  expect parse(chart.to_text()) == chart
}
