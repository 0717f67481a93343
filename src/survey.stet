// Checks a whole pass file before any of it is shown, and notes where it can be cut into pieces.

import crc
import ./checksums
import ./machine { Machine, Threading }
import ./needles
import ./pass_file { Damaged, Header, Reader }
import ./source { Source, Window }

// With `knitting`, the moves also have to be ones that the machine can make.
pub type Checks = format | knitting

// Some whole rows of a file, and the CRC-32 of their bytes.
pub data Piece { start: Size, end: Size, first_row: Size, rows: Size, checksum: u32 }

pub type Survey { pub readonly header: Header, pub readonly pieces: List<Piece> }

// Each piece has the rows that start in a stretch of `piece_size` bytes.
pub fn of(file: Source, checks: Checks, piece_size: Size) -> Survey {
  require piece_size > 0

  header = pass_file.read_header(file)
  var progress = Progress {
    at: header.size(),
    checksum: crc.crc32(0, file.window(0, header.size()).bytes()),
    threading: Threading(header.yarns),
  }

  while progress.rows < header.height {
    progress.advance(file, header, checks, progress.at + piece_size)
  }

  pass_file.read_ending(file, progress.at, progress.checksum)
  Survey { header, pieces: progress.pieces }
}

// Returns the very bytes that were checked, or fails.
pub fn Piece.read(self, file: Source) -> Window {
  window = file.window(@start, @end)
  if crc.crc32(0, window.bytes()) != @checksum { fail file.changed() }
  window
}

// The file is good up to `at`, where a row starts.
type Progress {
  at: Size,
  rows: Size = 0,
  checksum: u32,
  threading: Threading,
  pieces: List<Piece> = [],
}

// Checks the rows that start before `stop`.
fn Progress.advance(edit self, file: Source, header: Header, checks: Checks, stop: Int) {
  // Other programs may write longer rows than this one does, so a window can be too short.
  var end = stop + longest_row(header)
  loop {
    window = file.window(@at, end)
    var machine = Machine(header.width, @threading)
    rows = header.height - @rows
    stretch = check_rows(window, header.width, checks, edit machine, stop, rows) catch e {
      if e.fault is not :truncated or end >= file.size() { fail e }
      end += end - @at
      continue
    }

    checksum = crc.crc32(0, window.bytes()[..stretch.end - @at])
    @pieces.push(Piece {
      start: @at,
      end: stretch.end,
      first_row: @rows,
      rows: stretch.rows,
      checksum,
    })

    @checksum = checksums.join(@checksum, checksum, stretch.end - @at)
    (@at, @rows, @threading) = (stretch.end, @rows + stretch.rows, machine.threading)
    return
  }
}

// A pass of each yarn, and an empty move before it.
fn longest_row(header: Header) -> Int {
  header.yarns.size * (needles.selection_size(header.width) + 4) + 1
}

data Stretch { end: Size, rows: Size }

simd fn check_rows(
  window: Window,
  width: Size,
  checks: Checks,
  edit machine: Machine,
  stop: Int,
  max_rows: Int,
) -> Stretch {
  var reader = Reader(window, width), rows = 0
  while rows < max_rows and reader.offset() < stop {
    match checks {
      :format => while reader.next_step() is not :end_of_row {}
      :knitting => machine.knit_row(edit reader, _ => {})
    }

    rows += 1
  }

  Stretch { end: reader.offset(), rows }
}
