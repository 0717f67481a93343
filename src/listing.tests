import ./backing { Backing }
import ./chart
import ./plain
import ./samples { Damage, Recipe, outcome_of }
import ./splitter

test "passes in both directions line up with the chart" {
  design = chart.parse("yarn o #ffffff left\nyarn x #1d3557 left\nchart\nxxooo\nxxooo\n")
  expect list(splitter.split(design, :stripes).file).utf8() == """
    yarn o #ffffff left
    yarn x #1d3557 left
    row 1
      > o b.BfB
      < empty
      > x fB.b.
    row 2
      < o b.BfB
      > empty
      < x fB.b.

    """
}

test "a listing is the plain version's, even of a damaged file" (
  recipe: Recipe,
  pattern: Backing,
  changes: List<Damage>,
  is_sealed: Bool,
) {
  file = samples.damage(splitter.split(recipe.chart(), pattern).file, changes, is_sealed)
  expect outcome_of(() => list(file)) == outcome_of(() => plain.list(file))
}
