import ./backing { Backing }
import ./chart { Chart }
import ./pass_file { Header }
import ./plain { Fabric }
import ./printer
import ./samples { Recipe, yarn_a, yarn_b }
import ./splitter

fn replay(file: [u8]) -> Fabric {
  face = [printer.text(file, :knitted(:front)), printer.text(file, :knitted(:back))].map(
    text => chart.parse(text) catch e { panic("the replay isn't a chart: {e}") }
  )
  Fabric { front: face[0], back: face[1] }
}

// One row of two stitches, with yarn a on the left and b on the right. Its moves start at byte 35.
fn two_stitch_file(moves: [u8]) -> List<u8> {
  pass_file.by_hand(Header { width: 2, height: 1, yarns: [yarn_a, yarn_b] }, concat([moves, "\n"]))
}

test "a returning pass is read from the right" {
  fabric = replay(two_stitch_file(['>', 'a', 0b0001, '<', 'b', 0b0111]))
  expect fabric.front.cells == "ab".bytes
  expect fabric.back.cells == "bb".bytes
}

fn fault_of(moves: [u8]) -> (Int, Fault)? {
  _ = replay(two_stitch_file(moves)) catch Damaged(e) { return (e.offset, e.fault) }
  none
}

expect fault_of(['>', 0, '<', 'b', 0b1111]) is none
expect fault_of(['<', 'b', 0b1111]) == (35, :carriage_elsewhere)
expect fault_of(['>', 0, '>', 0]) == (37, :carriage_elsewhere)
expect fault_of(['>', 'b', 0b1111]) == (35, :yarn_elsewhere)
expect fault_of(['>', 'a', 0b0011, '<', 0, '>', 'a', 0b1100]) == (40, :yarn_elsewhere)
expect fault_of(['>', 'c', 0b1111]) == (35, :unknown_yarn)
expect fault_of(['>', 'a', 0b0111]) == (38, :missed_needle)
expect fault_of(['>', 'a', 0b0011, '<', 'b', 0b0101]) == (41, :missed_needle)
expect fault_of(['>', 'a', 0b0011, '<', 'b', 0b0111]) == (41, :doubled_needle)
expect fault_of(['>', 'a', 0b1111, '<', 'a', 0b0001]) == (41, :doubled_needle)

test "replaying the passes reproduces the chart and its backing" (
  recipe: Recipe,
  pattern: Backing,
) {
  design = recipe.chart()
  fabric = replay(splitter.passes_of(design, pattern))
  expect fabric.front == design

  var back = List.filled(design.width, u8(0))
  for number in 0..design.height {
    pattern.fill_row(number, plain.symbols_in(design, number), edit back)
    expect fabric.back.row(number) == back
  }
}

test "a flipped bit is always noticed" (recipe: Recipe, position: u16, bit: u8) {
  var file = splitter.passes_of(recipe.chart(), :birdseye)
  file[Int(position) % file.size] ^= u8(1) << (bit % 8)
  expect replay(file) fails Damaged { .. }
}

test "a flipped bit is noticed even if it names another yarn on the same side" {
  design = chart.parse("yarn p #000000 left\nyarn q #ffffff left\nchart\npp")
  var file = splitter.passes_of(design, :birdseye)
  expect file[36] == 'p'
  file[36] = 'q'
  expect replay(file) fails Damaged { offset: 39, fault: :bad_checksum }
}

// Each row is its casting's marks, if it has one, and an "a" for each column that its one pass
// knits. Returns the row, counting from 1, that's refused, and whether at its start.
fn fault_of_shape(rows: [(Str, Str)]) -> (Int, Bool, Fault)? {
  header = Header { width: rows[0].1.size, height: rows.size, yarns: [yarn_a], gap: '.' }
  var bytes = List<u8>(), starts = List<Int>()
  for number, (marks, knitted) in rows {
    from = Side.all[number % 2]
    starts.push(header.size() + bytes.size)
    if not marks.is_empty() { bytes.extend(plain.casting(marks)) }
    bytes.extend(concat([
      [pass_file.arrow(from), 'a'],
      plain.selection(knitted, knitted, 'a', from),
      "\n",
    ]))
  }

  file = pass_file.by_hand(header, bytes)
  expect printer.text(file, :moves) == plain.list(file)
  printer.expect_plain_text(file, 1)
  _ = replay(file) catch Damaged(e) {
    expect starts.has(e.offset) or file[e.offset] == '\n'
    return (starts.count(start => start <= e.offset), starts.has(e.offset), e.fault)
  }

  none
}

expect fault_of_shape([("+.+", "a.a"), ("", "a.a"), ("-+.", ".aa")]) is none
expect fault_of_shape([("++.", "aaa")]) == (1, false, :needle_out_of_work)
expect fault_of_shape([("+++", "aaa"), ("..-", "aaa")]) == (2, false, :needle_out_of_work)
expect fault_of_shape([("+++", "aaa"), ("", "aa.")]) == (2, false, :missed_needle)
expect fault_of_shape([("++.", "aa."), (".++", "aaa")]) == (2, true, :cast_on_in_work)
expect fault_of_shape([("++-", "aa.")]) == (1, true, :cast_off_out_of_work)
expect fault_of_shape([("", "...")]) == (1, true, :only_gaps)
expect fault_of_shape([("+..", "a.."), ("-..", "...")]) == (2, true, :only_gaps)
expect fault_of_shape([("+..", "a.."), ("..+", "a.a")]) == (2, true, :on_air)
expect fault_of_shape([("+..", "a.."), ("-+.", ".a.")]) == (2, true, :on_air)

fn is_chart(text: [u8]) -> Bool {
  _ = chart.parse(text) catch _ { return false }
  true
}

test "an outline is refused exactly when its chart is, for every two rows of five columns" {
  offset = each(0, 3, 126)
  rows = List.filled_by(32, bits => List.filled_by(offset + 5, x => {
    if x >= offset and ((bits >> (x - offset)) & 1) == 1 { u8('a') } else { '.' }
  }))

  for bottom in rows {
    for top in rows {
      design = Chart { yarns: [yarn_a], gap: '.', width: top.size, height: 2, cells: bottom + top }
      file = plain.split(design, :stripes)
      if is_chart(design.to_text()) {
        expect printer.text(file, :knitted(:front)) == design.to_text()
      } else if offset > 3 and not design.cells.has('a') {
        // Its two row ends and its checksum are too short to hold even one pass.
        expect printer.text(file, :knitted(:front)) fails Damaged { fault: :truncated, .. }
      } else {
        expect printer.text(file, :knitted(:front)) fails Damaged {
          fault: :only_gaps | :on_air,
          ..,
        }
      }
    }
  }
}
