import ./chart { Chart }
import ./samples { Damage, Recipe }

// Returns none if the text is untidy.
fn read_whole(text: [u8], rows_at_once: Size) -> Chart? {
  input = Source.of_bytes(copy text)
  design = Sheet.of(input) catch Untidy(_) { return none }
  var cells = List<u8>(), batch = Batch {}
  for first in 0..design.height by rows_at_once {
    count = min(rows_at_once, design.height - first)
    design.read(input, first, count, edit batch) catch Untidy(_) { return none }
    for number, shown in batch.yarns {
      row = design.row(batch, number)
      for place, yarn in design.yarns { expect shown.has(place) == row.has(yarn.symbol) }
      expect shown == shown.before(design.yarns.size)
      cells.extend(row)
    }
  }

  Chart { yarns: design.yarns, gap: design.gap, width: design.width, height: design.height, cells }
}

test "a chart's own text is tidy, with either line ending" (recipe: Recipe, is_crlf: Bool) {
  design = recipe.chart()
  text = if is_crlf { design.to_text().replace("\n", "\r\n") } else { design.to_text() }
  expect read_whole(text, 2) == design
}

test "a long legend, a wide row and blank space at the end are tidy" {
  comment = "#".repeat(each(1, glance - 25, glance - 23, 3 * glance))
  rows = "{"x".repeat(each(1, glance))}\n".repeat(each(1, 2)).trim_end()
  text = "{comment}\nyarn x #000000\nchart\n{rows}{each("", "\n", "\r", "\n \n\n")}"
  expect read_whole(text, 1) == chart.parse(text)
}

expect read_whole("yarn x #000000\nchart\n{each("x\nx \nx", "x\r\nx\nx", "x\n\nx")}", 9) is none
expect read_whole("yarn x #000000\nchart\n{each("xx\nxxxxx", "xx\nx\nxxx", "x\no", "")}", 9) is none

test "a text that's taken as tidy is read as the plain parser reads it" (
  recipe: Recipe,
  changes: List<Damage>,
  is_crlf: Bool,
) {
  small = Recipe { ..recipe, width: 1 + recipe.width % 40, yarn_count: 1 + recipe.yarn_count % 10 }
  text = small.taller(3).to_text().replace("\n", if is_crlf { "\r\n" } else { "\n" })
  damaged = samples.damage(text, changes, is_sealed: false)
  if read_whole(damaged, 4) is some(design) { expect chart.parse(damaged) == design }
}

test "a stitch that isn't a yarn is noticed in any column, however many yarns there are" {
  design = Recipe { width: 70, yarn_count: each(1, 8, 9, 93), height: 1, seed: 1 }.chart()
  stranger: u8 = each('!', 0, 0xfe)
  for column in 0..design.width {
    // The plain parser reads the top row, so the stranger goes in the one below.
    var row = copy design.cells
    expect read_whole(concat([design.to_text(), row]), 2) is not none
    row[column] = stranger
    expect read_whole(concat([design.to_text(), row]), 2) is none
  }
}

test "a shaped text is taken as tidy only if the plain parser reads it, and as the same chart" (
  recipe: Recipe,
  changes: List<(u16, Bool)>,
  is_crlf: Bool,
  rows_at_once: u8,
) {
  var design = Recipe {
    ..recipe,
    width: 1 + recipe.width % 40,
    yarn_count: 1 + recipe.yarn_count % 10,
  }.shaped(3)

  for (at, is_gap) in changes.first_items(3) {
    design.cells[Int(at) % design.cells.size] = if is_gap { '!' } else { '~' }
  }

  text = design.to_text().replace("\n", if is_crlf { "\r\n" } else { "\n" })
  parsed: Chart? = chart.parse(text) catch _ { none }
  expect read_whole(text, 1 + rows_at_once % 4) == parsed
}

test "a row of gaps or a section on air is noticed in any row, wherever the batches are cut" {
  (at, rows_at_once) = (each(0..5), each(1..=5))
  var rows = List.filled(6, "xx..")
  rows[at] = each("....", "xx.x", "..x.")
  expect read_whole("yarn x #000000\ngap .\nchart\n{rows.join("\n")}", rows_at_once) is none
}
