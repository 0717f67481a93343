import ./chart
import ./splitter

test "passes in both directions line up with the chart" {
  design = chart.parse("yarn o #ffffff left\nyarn x #1d3557 left\nchart\nxxooo\nxxooo\n")
  expect list(splitter.split(design, :stripes).file).utf8() == """
    yarn o #ffffff left
    yarn x #1d3557 left
    row 1
      > o b.BfB
      < empty
      > x fB.b.
    row 2
      < o b.BfB
      > empty
      < x fB.b.

    """
}
