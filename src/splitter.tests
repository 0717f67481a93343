import ./chart { Chart }
import ./plain
import ./samples { Recipe }

fn split_text(text: [u8], pattern: Backing, pace: Pace) -> Split {
  input = Source.of_bytes(copy text)
  split_in_memory(input, Sheet.of(input), pattern, pace)
}

pub fn passes_of(design: Chart, pattern: Backing) -> List<u8> {
  split_text(design.to_text(), pattern, samples.alone(1000)).file catch e { panic("{e}") }
}

test "a whole file, worked by hand" {
  design = chart.parse("yarn . #ffffff left\nyarn x #1d3557 left\nchart\nxxxxx\nxx...\n")
  expect split_text(design.to_text(), :birdseye, samples.alone(1)) == Split {
    file: concat([
      "KNITPASS",
      u64(5).le_bytes(),
      u64(2).le_bytes(),
      [2, '.', 0xff, 0xff, 0xff, 'L', 'x', 0x1d, 0x35, 0x57, 'L'],
      // The front is xx... and the back is .x.x.
      ['>', '.', 0b0111_0010, 0b11, '<', 0, '>', 'x', 0b1000_1101, 0b00, '\n'],
      ['<', 'x', 0b1111_1111, 0b11, '\n'],
      u32(0xa7d535ac).le_bytes(),
    ]),
    counts: Counts { passes: 3, empty_moves: 1 },
  }
}

test "the file is the plain version's" (
  recipe: Recipe,
  pattern: Backing,
  part_size: u8,
  is_shared: Bool,
) {
  design = recipe.taller(3)
  pace = Pace { part_size: 1 + 4 * Int(part_size), is_shared }
  split = split_text(design.to_text(), pattern, pace)
  expect split.file == plain.split(design, pattern)

  moves = plain.list(split.file).lines().filter(line => line.starts_with("  "))
  expect split.counts.empty_moves == moves.count(line => line[4..] == "empty".bytes)
  expect split.counts.passes == moves.size - split.counts.empty_moves
}

test "a real chart's file is the plain version's" {
  pattern = each(Backing.all)
  pace = Pace { part_size: 200, is_shared: each(true, false) }
  text = each(samples.winter, samples.sweater_front)
  expect split_text(text, pattern, pace).file == plain.split(chart.parse(text), pattern)
}

test "the file is the plain version's at every width up to several blocks" {
  for width in 1..=270 {
    design = Recipe { width, yarn_count: 5, height: 3, seed: u32(width) }.chart()
    pattern = Backing.all[width % 3]
    expect passes_of(design, pattern) == plain.split(design, pattern)
  }
}

// Runs the check on these moves, as if they were for this chart.
fn check_moves(bytes: [u8], text: Str, pattern: Backing = :birdseye) -> Counts {
  input = Source.of_bytes(copy text.bytes)
  design = Sheet.of(input)
  header = design.header()
  moves = Source.of_bytes(copy bytes).window(0, bytes.size)
  var batch = Batch {}
  var passes = Passes { moves, before: Threading(header), after: Threading(header) }
  design.read(input, 0, design.height, edit batch)
  passes.check(design, header, pattern, batch)
  passes.counts
}

// Runs the check on the passes for one chart, as if they were for another.
fn check_against(text: Str, other: Str) {
  file = plain.split(chart.parse(text), :birdseye)
  header = pass_file.read_header(Source.of_bytes(file))
  _ = check_moves(file[header.size()..file.size - 4], other)
}

test "the check stops passes that knit something else" {
  two_yarns = "yarn a #000000\nyarn b #ffffff\nchart\n"
  check_against("{two_yarns}ab\nba", "{two_yarns}ab\nba")
  expect check_against("{two_yarns}ab\nba", "{two_yarns}aa\nba") fails :not_the_chart

  // This has a row too many.
  expect check_moves(">a\u{3}\n<a\u{3}\n", "{two_yarns}a") fails :not_the_chart
}

test "the check stops passes that knit another backing" {
  text = "yarn a #000000\nyarn b #ffffff\nchart\nab"
  (alternating, paired) = (">a\u{3}<b\u{3}\n", ">a\u{b}<b\u{2}\n")
  expect check_moves(alternating, text, :stripes) succeeds
  expect check_moves(paired, text, :checks) succeeds
  expect check_moves(alternating, text, :checks) fails :not_the_backing
  expect check_moves(paired, text, :stripes) fails :not_the_backing
}

test "the check counts the moves, and stops any that aren't needed" {
  text = "yarn a #000000 left\nyarn b #ffffff left\nyarn c #808080 right\nchart\nab"
  (a, b) = (">a\u{3}", ">b\u{c}")
  expect check_moves("{a}<\0{b}\n", text) == Counts { passes: 2, empty_moves: 1 }

  // The machine could make all of these, and they knit the same.
  needless = each(
    "{a}<\0{b}<\0\n",
    "{a}<\0>\0<\0{b}\n",
    ">\0<\0{a}<\0{b}\n",
    "{a}<\0>\0<b\u{3}\n",
    "{a}<a\0{b}\n",
    "{a}<c\0{b}\n",
  )
  expect check_moves(needless, text) fails :needless_move
}

test "a file of several rounds is the plain version's" (seed: u32, times: u8) {
  design = Recipe { width: 9, yarn_count: 4, height: 1, seed }.taller(1 + Int(times) / 2)
  expect split_text(design.to_text(), :checks, Pace { part_size: 20, is_shared: true }).file
    == plain.split(design, :checks)
}

test "a shaped file, worked by hand" {
  file = passes_of(chart.parse("yarn a #ffffff\ngap .\nchart\n.aaa.\n.aaa.\naa...\n"), :birdseye)
  expect file[..file.size - 4] == concat([
    "KNITPASS",
    u64(5).le_bytes(),
    u64(3).le_bytes(),
    [2, 'a', 0xff, 0xff, 0xff, 'L', '.', 0, 0, 0, 'G'],
    ['=', 0b0000_0101, 0b00, '>', 'a', 0b0000_1111, 0b00, '\n'],
    ['=', 0b0101_0010, 0b00, '<', 'a', 0b1111_1100, 0b00, '\n'],
    ['>', 'a', 0b1111_1100, 0b00, '\n'],
  ])
}

test "a shaped file is the plain version's, and replays as its chart" (
  recipe: Recipe,
  pattern: Backing,
  part_size: u8,
  is_shared: Bool,
) {
  design = recipe.shaped(2)
  pace = Pace { part_size: 1 + 4 * Int(part_size), is_shared }
  file = split_text(design.to_text(), pattern, pace).file
  expect file == plain.split(design, pattern)
  expect plain.replay(file).front == design
}

test "a shaped file is the plain version's at every width up to several blocks" {
  for width in 1..=270 {
    design = Recipe { width, yarn_count: 1 + width % 9, height: 4, seed: u32(width) }.shaped()
    pattern = Backing.all[width / 9 % 3]
    expect passes_of(design, pattern) == plain.split(design, pattern)
  }
}

test "the check stops passes that knit another outline, or back a section with another's yarn" {
  legend = "yarn a #000000\nyarn b #ffffff\ngap .\nchart\n"
  check_against("{legend}a.b\nabb", "{legend}a.b\nabb")
  expect check_against("{legend}a.b\nabb", "{legend}abb\nabb") fails :not_the_chart
  expect check_against("{legend}abb\nabb", "{legend}a.b\nabb") fails :not_the_chart
  expect check_moves("=\u{11}>a\u{3}<b\u{3}\n", "{legend}a.b", :stripes) succeeds
  expect check_moves("=\u{11}>a\u{23}<b\u{2}\n", "{legend}a.b", :stripes) fails :not_the_backing
}
