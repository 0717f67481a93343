// Shares a row's back needles among the yarns that it shows on the front.

import ./chart { Side }

// The yarns take turns along the row, with `run` needles each. If the pattern `is_staggered`, the
// turns move along by one after every `run` rows.
pub table Backing | run: Int | is_staggered: Bool {
  birdseye        | 1        | true
  stripes         | 1        | false
  checks          | 2        | true
}

// Sets each of `back`'s needles to the symbol of the yarn that knits it. This is the plain version.
// The program uses a `Repeat`, and the tests compare the two.
pub fn Backing.fill_row(self, row_number: Size, symbols: [u8], edit back: [u8]) {
  require not symbols.is_empty()
  claim every symbol in back { symbols.has(symbol) }

  first_turn = if @is_staggered { row_number / @run } else { 0 }
  var filled = min(@run * symbols.size, back.size)
  for x in 0..filled { back[x] = symbols[(first_turn + x / @run) % symbols.size] }

  // That's one whole repeat, and each copy doubles it.
  while filled < back.size {
    count = min(filled, back.size - filled)
    back.copy_items(0, filled, count)
    filled += count
  }
}

// The bytes of a selection that are packed at once. They hold the needles of 128 stitches.
pub const block = 32

// A backing's needles, ready packed, for rows of one width that show `yarns` yarns.
//
// In either direction, a yarn knits `run` needles in every `period`, so its passes only differ in
// their phase. In the block for phase p, stitch i's even bit is set if (i + p) % period < run. The
// phase moves on by `step` with each block, and is `mirror` - p from the other end of the row.
pub type Repeat {
  pattern: Backing,
  yarns: Size,
  period: Size,
  step: Size,
  mirror: Size,
  blocks: List<u8>,
}

pub fn Repeat.new(pattern: Backing, yarns: Size, width: Size) -> Repeat {
  require yarns > 0

  period = pattern.run * yarns
  var blocks = List.filled(block * period, u8(0))
  for phase in 0..period {
    for start in -phase..4 * block by period {
      for i in max(start, 0)..min(start + pattern.run, 4 * block) {
        blocks[block * phase + i / 4] |= u8(1) << (2 * (i % 4))
      }
    }
  }

  mirror = (pattern.run - width).floor_mod(period)
  Repeat { pattern, yarns, period, step: 4 * block % period, mirror, blocks }
}

// Which of the row's yarns, counting in the order of the legend, has the leftmost back needle.
pub inline fn Repeat.first_turn(self, row_number: Size) -> Size {
  if @pattern.is_staggered { row_number / @pattern.run % @yarns } else { 0 }
}

// The back needles of one pass.
pub data Share { phase: Int, step: Size, period: Size, blocks: [u8] }

pub inline fn Repeat.share(self, first_turn: Size, turn: Size, from: Side) -> Share {
  from_left = within_period((first_turn - turn) * @pattern.run, @period)
  phase = if from is :left { from_left } else { within_period(@mirror - from_left, @period) }
  Share { phase, step: @step, period: @period, blocks: @blocks }
}

pub inline fn Share.next_phase(self, phase: Int) -> Int {
  within_period(phase + @step - @period, @period)
}

// For a phase that may be up to a period below 0.
inline fn within_period(phase: Int, period: Size) -> Int { phase + (period & (phase >> 63)) }
