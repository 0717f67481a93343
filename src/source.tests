import file_details
import system { FakeDisk }
import ./chart
import ./samples
import ./sheet { Sheet }
import ./splitter
import ./survey

with Fs, Disk, FileInfo, FileControl = FakeDisk.new()

fn on_disk(bytes: [u8]) -> Source {
  io.save("input", bytes)
  Source.of(io.open("input"))
}

test "a window has the input's bytes, at its ends too" {
  bytes = List.filled_by(page + 100, i => u8(i % 251))
  input = if each(true, false) { on_disk(bytes) } else { Source.of_bytes(bytes) }
  start = each(0, 1, slack, bytes.size - slack - 1, bytes.size)
  size = each(0, 40, 9000)
  expect input.window(start, start + size).bytes() == bytes[start..].first_items(size)
}

test "a file that's cut short while it's open is refused" {
  input = on_disk(List.filled(2 * page, u8(0)))
  io.open_to_write("input").resize(page)
  expect input.window(0, 2 * page) fails Unreadable { .. }
}

test "a chart that's rewritten during its split is refused" {
  legend = "yarn a #000000\nyarn b #ffffff\nchart\n"
  input = on_disk("{legend}{"aaaa\n".repeat(2000)}")
  editor = io.open_to_write("input")
  var parts = 0
  expect splitter.split(
    input,
    Sheet.of(input),
    :birdseye,
    samples.alone(1000),
    () => {},
    _ => {
      parts += 1
      if parts == 3 { editor.write_at(legend.size, "bbbb\n".repeat(2000)) }
    },
  ) fails Unreadable { .. }
}

test "passes that change after their survey are refused" {
  design = chart.parse("yarn a #000000\nchart\n{"aaaa\n".repeat(2000)}")
  input = on_disk(splitter.passes_of(design, :birdseye))
  segment = survey.of(input, :knitting, samples.alone(1000)).segments[1]
  expect segment.read(input).bytes()[1] == 'a'

  // The time is put back, so only the segment's checksum can tell.
  opened = io.open("input").stat()
  io.open_to_write("input").write_at(segment.start + 1, "b")
  file_details.set_times("input", opened.modified, opened.modified)
  expect input.window(0, 1) succeeds
  expect segment.read(input) fails Unreadable { .. }
}

test "a file that's replaced by a rename is still read as it was" {
  input = on_disk(List.filled(2 * page, u8(1)))
  io.save("input", List.filled(3 * page, u8(2)))
  expect input.window(0, 3 * page).bytes() == List.filled(2 * page, u8(1))
}
