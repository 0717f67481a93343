import ./chart
import ./plain
import ./samples { Recipe, yarn_a, yarn_b }
import ./splitter

fn survey_on_cores(header: Header, rows: [u8]) -> Survey {
  file = Source.of_bytes(pass_file.by_hand(header, rows))
  of(file, :knitting, Pace { part_size: 300, is_shared: true })
}

// A wrong guess only costs time, so no other test would notice one.
fn expect_right_guesses(take passes: List<u8>) {
  file = Source.of_bytes(passes)
  header = pass_file.read_header(file)
  var progress = Progress { at: header.size(), checksum: 0, threading: Threading(header) }
  for from in header.size()..file.size() - 300 by 300 {
    rows = guess_rows(file, header, :knitting, from, from + 300) else panic("no guess")
    expect progress.accept(header, rows)
  }
}

test "guesses about a real chart's passes are right" {
  expect_right_guesses(splitter.passes_of(chart.parse(samples.winter), :checks))
}

// Each row is good by itself, so only the place where two cores' rows meet is wrong.
test "a yarn that jumps across between two rows is noticed, wherever the stretches end" {
  header = Header { width: 1, height: 122, yarns: [yarn_a, yarn_b] }
  before = ">a\u{3}<\0\n" + ">\0<b\u{3}\n>b\u{3}<\0\n".repeat(each(0..60))
  expect survey_on_cores(header, before + ">a\u{3}\n<a\u{3}\n".repeat(100)) fails Damaged {
    offset: header.size() + before.size,
    fault: :yarn_elsewhere,
  }
}

test "a carriage that jumps across between two rows is noticed, wherever the stretches end" {
  header = Header { width: 1, height: 120, yarns: [yarn_a, yarn_b] }
  before = ">a\u{3}\n<a\u{3}\n".repeat(each(0..60))
  expect survey_on_cores(header, before + "<b\u{3}\n>b\u{3}\n".repeat(100)) fails Damaged {
    offset: header.size() + before.size,
    fault: :carriage_elsewhere,
  }
}

test "guesses about a shaped piece's passes are right" {
  design = Recipe { width: 49, yarn_count: 3, height: 6, seed: each(1, 2, 3) }.shaped(20)
  expect_right_guesses(plain.split(design, :checks))
}

test "loops that are dropped between two rows are noticed, wherever the stretches end" {
  header = Header { width: 2, height: 200, yarns: [yarn_a], gap: '.' }
  before = "=\u{5}" + ">a\u{f}\n<a\u{f}\n".repeat(each(1..80))
  expect survey_on_cores(header, before + ">a\u{3}\n<a\u{c}\n".repeat(100)) fails Damaged {
    offset: header.size() + before.size + 3,
    fault: :missed_needle,
  }
}
