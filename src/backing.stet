// Shares a row's back needles among the yarns that it shows on the front.

part proofs/backing

import ./bits { is_set }
import ./chart { Side }

// The yarns take turns along the row, with `run` needles each. If the pattern `is_staggered`, the
// turns move along by one after every `run` rows.
pub table Backing | run: Int | is_staggered: Bool {
  birdseye        | 1        | true
  stripes         | 1        | false
  checks          | 2        | true
}

// Which of a row's yarns, counting in the order of the legend, knits back needle x.
pub spec fn Backing.turn_at(self, row_number: Int, yarns: Int, x: Int) -> Int {
  require yarns > 0

  // So every back needle gets one of the row's yarns.
  claim if row_number >= 0 and x >= 0 { 0 <= result < yarns }

  turns = match self {
    :birdseye => x + row_number
    :stripes => x
    :checks => x / 2 + row_number / 2
  }

  turns % yarns
}

// Sets each of `back`'s needles to the symbol of the yarn that knits it. This is the plain version.
// The program packs from a `PackedBacking`, and checks a row of each batch against this. `back` may
// be just the section that starts in column `start`.
pub fn Backing.fill_row(self, row_number: Size, symbols: [u8], edit back: [u8], start: Size = 0) {
  require not symbols.is_empty()
  claim every symbol in back { symbols.has(symbol) }

  first_turn = if @is_staggered { row_number / @run } else { 0 }
  var filled = min(@run * symbols.size, back.size)
  for x in 0..filled {
    back[x] = symbols[(first_turn + (start + x) / @run) % symbols.size]
  }

  // That's one whole period, and each copy doubles it.
  while filled < back.size {
    count = min(filled, back.size - filled)
    back.copy_items(0, filled, count)
    filled += count
  }
}

// The bytes of a selection that are packed at once. They hold the needles of 128 stitches.
pub const block_bytes = 32

// A backing's needles, ready packed, for rows of one width that show `yarns` yarns.
//
// In either direction, a yarn knits `run` needles in every `period`, so its passes only differ in
// their phase. In the block for phase p, stitch i's even bit is set if (i + p) % period < run. The
// phase moves on by `step` with each block, and is `mirror` - p from the other end of the row.
pub type PackedBacking {
  pub readonly pattern: Backing,
  pub readonly yarns: Size,
  pub readonly width: Size,
  period: Size,
  step: Size,
  mirror: Size,
  blocks: List<u8>,
}
  claim @yarns > 0 and @period == @pattern.run * @yarns
  claim @step == 4 * block_bytes % @period and @mirror == (@pattern.run - @width).floor_mod(@period)
  claim are_packed(@blocks, @period, @pattern.run)

pub fn PackedBacking.new(pattern: Backing, yarns: Size, width: Size) -> PackedBacking {
  require yarns > 0
  claim result.pattern == pattern and result.yarns == yarns and result.width == width

  period = pattern.run * yarns
  var blocks = List.filled(block_bytes * period, u8(0))
  for phase in 0..period {
    invariant every p in 0..phase {
      is_block(blocks[block_bytes * p..block_bytes * p + block_bytes], p, period, pattern.run)
    }

    blocks[block_bytes * phase..block_bytes * phase + block_bytes].copy_from(
      pack_block(phase, period, pattern.run)
    )
  }

  mirror = (pattern.run - width).floor_mod(period)
  PackedBacking { pattern, yarns, width, period, step: 4 * block_bytes % period, mirror, blocks }
}

fn pack_block(phase: Size, period: Size, run: Int) -> [u8; block_bytes] {
  require phase < period, 0 < run <= period
  claim is_block(result, phase, period, run)

  var packed = [u8(0); block_bytes], start = -phase
  spec var rounds = 0
  while start < 4 * block_bytes {
    invariant start + phase == rounds * period and rounds >= 0
    invariant every at in 0..8 * block_bytes {
      is_set(packed, at)
        == (at % 2 == 0 and at / 2 < start and is_in_run(phase + at / 2, period, run))
    }

    spec before = packed
    for i in max(start, 0)..min(start + run, 4 * block_bytes) {
      invariant every at in 0..8 * block_bytes {
        is_set(packed, at) == (is_set(before, at) or at % 2 == 0 and start <= at / 2 < i)
      }

      set_even_bit(edit packed, i)
    }

    start += period
    spec rounds += 1
  }

  packed
}

inline fn set_even_bit(edit packed: [u8; block_bytes], stitch: Int) {
  require 0 <= stitch < 4 * block_bytes
  claim every at in 0..8 * block_bytes {
    is_set(packed, at) == (is_set(old packed, at) or at == 2 * stitch)
  }

  packed[stitch / 4] |= u8(1) << (2 * (stitch % 4))
}

// One backing, for rows of each number of yarns from one up.
pub type PackedBackings {
  pub readonly pattern: Backing,
  pub readonly width: Size,
  by_count: List<PackedBacking>,
}
  claim every i, backing in @by_count {
    backing.pattern == @pattern and backing.width == @width and backing.yarns == i + 1
  }

pub fn PackedBackings.new(pattern: Backing, most_yarns: Size, width: Size) -> PackedBackings {
  claim result.pattern == pattern and result.width == width

  PackedBackings {
    pattern,
    width,
    by_count: List.filled_by(most_yarns, i => PackedBacking(pattern, i + 1, width)),
  }
}

pub inline fn PackedBackings.for_row(self, yarns: Size) -> read PackedBacking {
  claim result.pattern == @pattern and result.width == @width and result.yarns == yarns

  @by_count[yarns - 1]
}

pub spec fn PackedBacking.turn_at(self, first_turn: Int, x: Int) -> Int {
  (first_turn + x / @pattern.run) % @yarns
}

// Which of the row's yarns, counting in the order of the legend, has the leftmost back needle.
pub inline fn PackedBacking.first_turn(self, row_number: Size) -> Size {
  claim result < @yarns
  claim every x in 0..@width {
    @turn_at(result, x) == @pattern.turn_at(row_number, @yarns, x)
  } by {
    remainders_add(row_number / @pattern.run, x / @pattern.run, @yarns)
  }

  if @pattern.is_staggered { row_number / @pattern.run % @yarns } else { 0 }
}

// The back needles of one pass. It's cut into blocks, of which the first has phase `phase`.
pub type Share { pub readonly phase: Int, run: Int, step: Size, period: Size, blocks: [u8] }
  claim 0 <= @phase < @period and @step == 4 * block_bytes % @period
  claim are_packed(@blocks, @period, @run)

// Whether the pass knits the back needle of a stitch, counting in the order that it meets them.
pub spec fn Share.has(self, stitch: Int) -> Bool { is_in_run(@phase + stitch, @period, @run) }

pub spec fn Share.phase_of(self, number: Int) -> Int {
  (@phase + 4 * block_bytes * number) % @period
}

pub inline fn PackedBacking.share(self, first_turn: Size, turn: Size, from: Side) -> Share {
  proved require first_turn < @yarns, turn < @yarns

  // A yarn gets just the needles that the pattern gives it, in either direction.
  claim every x in 0..@width {
    result.has(if from is :left { x } else { @width - 1 - x }) == (@turn_at(first_turn, x) == turn)
  } by {
    run_is_turn(@pattern.run, @yarns, first_turn, turn, x)
    run_is_mirrored(
      @pattern.run,
      @period,
      @width,
      wrapped((first_turn - turn) * @pattern.run, @period),
      x,
    )
  }

  from_left = within_period((first_turn - turn) * @pattern.run, @period)
  phase = if from is :left { from_left } else { within_period(@mirror - from_left, @period) }
  Share { phase, run: @pattern.run, step: @step, period: @period, blocks: @blocks }
}

// Returns block `number`, with each stitch in an even bit, and moves `phase` on to the next
// block's.
pub inline fn Share.next_block(self, number: Size, edit phase: Int) -> [u8] {
  proved require phase == @phase_of(number)
  claim phase == @phase_of(number + 1) and result.size == block_bytes
  claim every at in 0..8 * block_bytes {
    is_set(result, at) == (at % 2 == 0 and @has(4 * block_bytes * number + at / 2))
  } by {
    remainders_add(@phase + 4 * block_bytes * number, at / 2, @period)
  }

  proof remainders_add(@phase + 4 * block_bytes * number, 4 * block_bytes, @period)
  packed = @blocks[block_bytes * phase..block_bytes * phase + block_bytes]
  phase = within_period(phase + @step - @period, @period)
  packed
}

// For a phase that may be up to a period below 0.
inline fn within_period(phase: Int, period: Size) -> Int {
  claim result == wrapped(phase, period)

  phase + (period & (phase >> 63))
}
