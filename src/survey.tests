import ./chart
import ./plain
import ./samples { Recipe }
import ./splitter

const on_cores = Pace { part_size: 300, is_shared: true }

// A wrong guess only costs time, so no other test would notice one.
fn expect_right_guesses(take passes: List<u8>) {
  file = Source.of_bytes(passes)
  header = pass_file.read_header(file)
  var progress = Progress { at: header.size(), checksum: 0, threading: Threading(header) }
  for from in header.size()..file.size() - 300 by 300 {
    rows = guess_rows(file, header, :knitting, from, from + 300) else panic("no guess")
    expect progress.accept(header, rows)
  }
}

test "guesses about a real chart's passes are right" {
  expect_right_guesses(splitter.file_of(chart.parse(samples.winter), :checks))
}

// Each row is good by itself, so only the place where two cores' rows meet is wrong.
test "a yarn that jumps across between two rows is noticed, wherever the stretches end" {
  yarns = chart.parse("yarn a #000000\nyarn b #ffffff\nchart\na").yarns
  var file = List<u8>()
  pass_file.put_header(edit file, Header { width: 1, height: 122, yarns })
  file.extend(">a\u{3}<\0\n")
  file.extend(">\0<b\u{3}\n>b\u{3}<\0\n".repeat(each(0..60)))
  jump = file.size
  file.extend(">a\u{3}\n<a\u{3}\n".repeat(100))
  pass_file.put_checksum(edit file)

  expect of(Source.of_bytes(file), :knitting, on_cores) fails Damaged {
    offset: jump,
    fault: :yarn_elsewhere,
  }
}

test "so is a carriage that jumps across between two rows" {
  yarns = chart.parse("yarn a #000000\nyarn b #ffffff\nchart\na").yarns
  var file = List<u8>()
  pass_file.put_header(edit file, Header { width: 1, height: 120, yarns })
  file.extend(">a\u{3}\n<a\u{3}\n".repeat(each(0..60)))
  jump = file.size
  file.extend("<b\u{3}\n>b\u{3}\n".repeat(100))
  pass_file.put_checksum(edit file)

  expect of(Source.of_bytes(file), :knitting, on_cores) fails Damaged {
    offset: jump,
    fault: :carriage_elsewhere,
  }
}

test "guesses about a shaped piece's passes are right" {
  design = Recipe { width: 49, yarn_count: 3, height: 6, seed: each(1, 2, 3) }.shaped(20)
  expect_right_guesses(plain.split(design, :checks))
}

test "loops that are dropped between two rows are noticed, wherever the stretches end" {
  yarns = chart.parse("yarn a #000000\nchart\na").yarns
  var file = List<u8>()
  pass_file.put_header(edit file, Header { width: 2, height: 200, yarns, gap: '.' })
  file.extend("=\u{5}")
  file.extend(">a\u{f}\n<a\u{f}\n".repeat(each(1..80)))
  first_end = file.size + 3
  file.extend(">a\u{3}\n<a\u{c}\n".repeat(100))
  pass_file.put_checksum(edit file)

  expect of(Source.of_bytes(file), :knitting, on_cores) fails Damaged {
    offset: first_end,
    fault: :missed_needle,
  }
}
