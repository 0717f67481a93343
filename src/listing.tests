import ./chart
import ./pass_file { Header }
import ./plain
import ./printer
import ./samples { Recipe }
import ./splitter

test "passes in both directions line up with the chart" {
  design = chart.parse("yarn o #ffffff left\nyarn x #1d3557 left\nchart\nxxooo\nxxooo\n")
  expect printer.text(splitter.passes_of(design, :stripes), :moves).utf8() == """
    yarn o #ffffff left
    yarn x #1d3557 left
    row 1
      > o b.BfB
      < empty
      > x fB.b.
    row 2
      < o b.BfB
      > empty
      < x fB.b.

    """
}

test "headings count up through each power of ten" {
  var heading = Heading(1)
  for number in 1..1100 {
    expect heading.line[..heading.size] == "row {number}\n".bytes
    heading.count_up()
  }
}

test "a symbol that isn't ASCII is listed as UTF-8" {
  file =
    pass_file.by_hand(Header { width: 2, height: 1, yarns: [] }, ['>', 0xfc, 0b0111, '<', 0, '\n'])
  expect printer.text(file, :moves).utf8() == "row 1\n  > ü Bf\n  < empty\n"
}

test "a symbol that's a control character is listed by its number" {
  file = pass_file.by_hand(Header { width: 2, height: 1, yarns: [] }, [
    '>', '\n', 0b0111, '<', 0x1b, 0b0111, '>', 0x9b, 0b0111, '\n',
  ])
  expect printer.text(file, :moves).utf8() == "row 1\n  > \\x0a Bf\n  < \\x1b bB\n  > \\x9b Bf\n"
}

test "whatever its symbol, a pass is one line of three words that's safe to print" {
  width = each(1, 32, 33)
  row = List.filled(width, u8('a'))
  var moves = List<u8>()
  for symbol in 1..256 {
    moves.extend(concat([['>', u8(symbol)], plain.selection(row, row, 'a', :left)]))
  }

  file = pass_file.by_hand(Header { width, height: 1, yarns: [] }, concat([moves, "\n"]))
  text = printer.text(file, :moves).utf8() else panic("the listing isn't UTF-8")
  passes = text.lines()[1..]
  expect passes.size == 255 and Set.of(passes.map(line => "{line}")).size == 255
  for line in passes {
    expect line.words().list() is [">", _, needles] and needles == "B".repeat(width)
    expect not line.chars.any(char => char.is_unsafe_to_print())
  }
}

test "a row that casts anything on or off begins with a line that shows it" {
  design = chart.parse("gap -\nyarn a #ffffff\nchart\n-aaa-\n-aaa-\naaa--\n")
  expect printer.text(plain.split(design, :stripes), :moves).utf8() == """
    yarn a #ffffff left
    gap -
    row 1
      set +++..
      > a BBB..
    row 2
      set -..+.
      < a .BBB.
    row 3
      > a .BBB.

    """
}

test "a shaped piece's listing is the plain version's" (recipe: Recipe) {
  file = plain.split(recipe.shaped(2), :birdseye)
  expect printer.text(file, :moves) == plain.list(file)
}
