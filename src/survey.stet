// Checks a whole pass file before any of it is shown, and notes where it can be cut into segments.

import crc
import ./checksums
import ./machine { Machine, Threading }
import ./needles
import ./pace { Pace }
import ./pass_file { Damaged, Header, Reader }
import ./source { Source, Window }

// With `knitting`, the moves also have to be ones that the machine can make.
pub type Checks = format | knitting

// Some whole rows of a file, and the CRC-32 of their bytes.
pub data Segment { start: Size, end: Size, first_row: Size, rows: Size, checksum: u32 }

pub type Survey { pub readonly header: Header, pub readonly segments: List<Segment> }

// Each segment has the rows that start in a stretch of the file.
pub fn of(file: Source, checks: Checks, pace: Pace) -> Survey {
  header = pass_file.read_header(file)
  var progress = Progress {
    at: header.size(),
    checksum: crc.crc32(0, file.window(0, header.size()).bytes()),
    threading: Threading(header),
  }

  // A core can't know how its stretch begins until those before it are done. So it guesses, and if
  // it was wrong or found a fault, the stretch is checked again in its turn.
  stretch = max(pace.part_size, longest_row(header))
  if pace.is_shared {
    stops =
      List.filled_by((file.size() - progress.at) / stretch, i => progress.at + (i + 1) * stretch)
    progress = pace.fold(
      stops,
      progress,
      stop => (stop, guess_rows(file, header, checks, stop - stretch, stop)),
      (edit so_far, take found) => {
        if found.1 is some(rows) { _ = so_far.accept(header, rows) }
        so_far.advance(file, header, checks, found.0)
      },
    )
  }

  while progress.rows < header.height {
    progress.advance(file, header, checks, progress.at + stretch)
  }

  pass_file.read_ending(file, progress.at, progress.checksum)
  Survey { header, segments: progress.segments }
}

// Returns the very bytes that were checked, or fails.
pub fn Segment.read(self, file: Source) -> Window {
  window = file.window(@start, @end)
  if crc.crc32(0, window.bytes()) != @checksum { fail file.changed() }
  window
}

// The file is good up to `at`, where a row starts.
type Progress {
  at: Size,
  rows: Size = 0,
  checksum: u32,
  threading: Threading,
  segments: List<Segment> = [],
}

// Rows that are good, if one does start at `start`, with everything where it is in `before`.
data CheckedRows {
  start: Size,
  end: Size,
  count: Size,
  checksum: u32,
  before: Threading,
  after: Threading,
}

// Returns false if the rows don't follow on from here.
fn Progress.accept(edit self, header: Header, rows: CheckedRows) -> Bool {
  if rows.start != @at or not 0 < rows.count <= header.height - @rows { return false }
  if not @threading.follow(rows.before, rows.after) { return false }

  CheckedRows { start, end, count, checksum, .. } = rows
  @segments.push(Segment { start, end, first_row: @rows, rows: count, checksum })
  (@at, @rows, @checksum) = (end, @rows + count, checksums.join(@checksum, checksum, end - start))
  true
}

// Checks any rows that are left and start before `stop`.
fn Progress.advance(edit self, file: Source, header: Header, checks: Checks, stop: Int) {
  if @at >= stop or @rows == header.height { return }

  // Other programs may write longer rows than this one does, so a window can be too short.
  var end = stop + longest_row(header)
  loop {
    limits = Limits { start: @at, stop, rows: header.height - @rows }
    rows = check_rows(file.window(@at, end), header, checks, @threading, limits) catch Damaged(e) {
      if e.fault is not :truncated or end >= file.size() { fail e }
      end += end - @at
      continue
    }

    if not @accept(header, rows) { panic("the rows were checked from the wrong place") }
    return
  }
}

// A pass of each yarn, an empty move before it, and a casting. Each stretch sets aside a row of
// needles, so it counts one pass even if no yarn is listed.
fn longest_row(header: Header) -> Int {
  parts = max(header.yarns.size, 1) + Int(header.gap is not none)
  parts * (needles.selection_size(header.width) + 4) + 1
}

// Checks what seem to be the rows that start from `from` up to `stop`.
fn guess_rows(file: Source, header: Header, checks: Checks, from: Int, stop: Int) -> CheckedRows? {
  reach = longest_row(header)
  window = file.window(max(from - reach, header.size()), stop + reach) catch _ { return none }
  start = try pass_file.guess_row_start(window, header, from)
  threading = if checks is :knitting {
    Threading.guess(window, header, start)
  } else {
    Threading(header)
  }

  limits = Limits { start, stop, rows: header.height }
  check_rows(window, header, checks, threading, limits) catch _ { return none }
}

// At most `rows` rows, of which the first starts at `start`, and the last before `stop`.
data Limits { start: Size, stop: Int, rows: Int }

simd fn check_rows(
  window: Window,
  header: Header,
  checks: Checks,
  before: Threading,
  limits: Limits,
) -> CheckedRows {
  var reader = Reader(window, header, limits.start), machine = Machine(header.width, before)
  var count = 0
  while count < limits.rows and reader.offset() < limits.stop {
    match checks {
      :format => {
        _ = reader.next_casting()
        while reader.next_step() is not :end_of_row {}
      }
      :knitting => machine.knit_row(edit reader, _ => {})
    }

    count += 1
  }

  (start, end) = (limits.start, reader.offset())
  checksum = crc.crc32(0, window.bytes()[start - window.start..end - window.start])
  CheckedRows { start, end, count, checksum, before, after: machine.threading }
}
