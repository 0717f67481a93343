import ./backing { Backing }
import ./chart { Side }
import ./pass_file { Damaged, Header }
import ./plain
import ./samples { Damage, Recipe, Width, outcome_of, yarn_a }
import ./splitter

pub fn text(file: [u8], view: View, pace: Pace = samples.alone(1000)) -> List<u8> {
  print(
    Source.of_bytes(copy file),
    view,
    pace,
    List<u8>(),
    (edit printed, part) => printed.extend(part),
  )
}

pub fn expect_plain_text(file: [u8], part_size: Size) {
  moves = outcome_of(() => plain.list(file))
  front = outcome_of(() => plain.replay(file).front.to_text())
  back = outcome_of(() => plain.replay(file).back.to_text())
  for is_shared in [false, true] {
    pace = Pace { part_size, is_shared }
    expect outcome_of(() => text(file, :moves, pace)) == moves
    expect outcome_of(() => text(file, :knitted(:front), pace)) == front
    expect outcome_of(() => text(file, :knitted(:back), pace)) == back
  }
}

test "the text is the plain version's, even of a damaged file" (
  recipe: Recipe,
  pattern: Backing,
  changes: List<Damage>,
  is_sealed: Bool,
  part_size: u8,
) {
  file = splitter.passes_of(recipe.chart(), pattern)
  expect_plain_text(samples.damage(file, changes, is_sealed), 1 + Int(part_size))
}

test "the text is the plain version's at every width up to several blocks" {
  for width in 1..=270 {
    design = Recipe { width, yarn_count: 3, height: 2, seed: u32(width) }.chart()
    expect_plain_text(splitter.passes_of(design, :checks), 50)
  }
}

test "a real chart's text is the plain version's" {
  file = splitter.passes_of(chart.parse(samples.winter), :birdseye)
  expect_plain_text(file, each(1, 300, 10_000))
}

test "rows may be far longer than the splitter's, and mostly empty moves" {
  wandering = ">\0<\0".repeat(200)
  rows = "{wandering}>a\u{1}<a\u{1}\n>a\u{3}<\0{wandering}\n"
  file = pass_file.by_hand(Header { width: 1, height: 2, yarns: [yarn_a] }, rows)

  expect text(file, :knitted(:front)).ends_with("chart\na\na\n")
  expect_plain_text(file, each(1, 900))
}

test "a long file's text is the plain version's, even if it's damaged" (
  seed: u32,
  width: u8,
  changes: List<Damage>,
  is_sealed: Bool,
) {
  design = Recipe { width: 1 + width % 20, yarn_count: 3, height: 6, seed }.taller(10)
  expect_plain_text(samples.damage(splitter.passes_of(design, :checks), changes, is_sealed), 1)
}

test "a whole file isn't called cut short because some of its rows have no pass" {
  rows = concat([">a", List.filled(10, u8(0xff)), "\n\n\n"])
  file = pass_file.by_hand(Header { width: 40, height: 3, yarns: [yarn_a] }, rows)

  expect text(file, :knitted(:front)) fails Damaged { offset: 43, fault: :missed_needle }
  expect text(file, :moves).ends_with("row 1\n  > a {"B".repeat(40)}\nrow 2\nrow 3\n")
}

// A move that some other program wrote, whether or not the machine could make it.
type Move = empty(Side) | pass(Side)

// Returns a file in the right format, of one good row and then these.
fn file_of_moves(width: Width, rows: [List<Move>]) -> List<u8> {
  stitches = "a".repeat(width)
  all_needles = plain.selection(stitches, stitches, 'a', :left)
  var bytes = concat([">a", all_needles, "\n"])
  for row in rows {
    for move in row {
      bytes.extend(match move {
        :empty(from) => concat([[pass_file.arrow(from), 0]])
        :pass(from) => concat([[pass_file.arrow(from), 'a'], all_needles])
      })
    }

    bytes.push('\n')
  }

  pass_file.by_hand(Header { width, height: 1 + rows.size, yarns: [yarn_a] }, bytes)
}

test "any moves in the right format are listed, and only refused for what they knit" (
  width: Width,
  drawn: List<List<Move>>,
  rows_left_out: u8,
  part_size: u8,
  is_shared: Bool,
) {
  rows = drawn + List.filled(rows_left_out, List<Move>())
  file = file_of_moves(width, rows)
  pace = Pace { part_size: 1 + Int(part_size), is_shared }

  // There's a line for the yarn, for each row and for each move.
  expect text(file, :moves, pace).lines().size == 3 + rows.sum(row => 1 + row.size)
  if outcome_of(() => text(file, :knitted(:front), pace)) is :refused(damage) {
    expect damage.fault is :carriage_elsewhere | :yarn_elsewhere | :missed_needle | :doubled_needle
  }

  expect_plain_text(file, pace.part_size)
}

test "a shaped piece's text is the plain version's, even if its file is damaged" (
  recipe: Recipe,
  pattern: Backing,
  changes: List<Damage>,
  is_sealed: Bool,
  part_size: u8,
) {
  file = plain.split(recipe.shaped(2), pattern)
  expect_plain_text(samples.damage(file, changes, is_sealed), 1 + Int(part_size))
}

test "a long shaped piece's text is the plain version's, even if its file is damaged" (
  seed: u32,
  width: u8,
  changes: List<Damage>,
  is_sealed: Bool,
) {
  design = Recipe { width: 1 + width % 20, yarn_count: 2, height: 6, seed }.shaped(10)
  expect_plain_text(samples.damage(plain.split(design, :checks), changes, is_sealed), 1)
}
