import ./chart
import ./pass_file { Header }
import ./printer
import ./splitter

test "passes in both directions line up with the chart" {
  design = chart.parse("yarn o #ffffff left\nyarn x #1d3557 left\nchart\nxxooo\nxxooo\n")
  expect printer.text(splitter.file_of(design, :stripes), :moves).utf8() == """
    yarn o #ffffff left
    yarn x #1d3557 left
    row 1
      > o b.BfB
      < empty
      > x fB.b.
    row 2
      < o b.BfB
      > empty
      < x fB.b.

    """
}

test "headings count up through each power of ten" {
  var heading = Heading(1)
  for number in 1..1100 {
    expect heading.line[..heading.size] == "row {number}\n".bytes
    heading.count_up()
  }
}

test "a symbol that isn't ASCII is listed as UTF-8" {
  var file = List<u8>()
  pass_file.put_header(edit file, Header { width: 2, height: 1, yarns: [] })
  file.extend(['>', 0xfc, 0b0111, '<', 0, '\n'])
  pass_file.put_checksum(edit file)
  expect printer.text(file, :moves).utf8() == "row 1\n  > ü Bf\n  < empty\n"
}

test "a symbol that's a control character is listed by its number" {
  var file = List<u8>()
  pass_file.put_header(edit file, Header { width: 2, height: 1, yarns: [] })
  file.extend(['>', '\n', 0b0111, '<', 0x1b, 0b0111, '>', 0x9b, 0b0111, '\n'])
  pass_file.put_checksum(edit file)
  expect printer.text(file, :moves).utf8() == "row 1\n  > \\x0a Bf\n  < \\x1b bB\n  > \\x9b Bf\n"
}
