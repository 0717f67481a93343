part of backing

spec fn is_in_run(stitch: Int, period: Int, run: Int) -> Bool {
  period > 0 and stitch % period < run
}

spec fn is_block(packed: [u8], phase: Int, period: Int, run: Int) -> Bool {
  every at in 0..8 * block_bytes {
    is_set(packed, at) == (at % 2 == 0 and is_in_run(phase + at / 2, period, run))
  }
}

spec fn are_packed(blocks: [u8], period: Int, run: Int) -> Bool {
  blocks.size == block_bytes * period and every phase in 0..period {
    is_block(blocks[block_bytes * phase..block_bytes * phase + block_bytes], phase, period, run)
  }
}

spec fn wrapped(phase: Int, period: Int) -> Int {
  if phase < 0 { phase + period } else { phase }
}

proof fn remainders_add(a: Int, b: Int, period: Int) {
  require a >= 0, b >= 0, period > 0
  claim (a % period + b) % period == (a + b) % period
  claim (a + b) % period == wrapped(a % period + b % period - period, period)
}

proof fn run_is_turn(run: Int, yarns: Int, first: Int, turn: Int, x: Int) {
  require 1 <= run <= 2, 0 <= first < yarns, 0 <= turn < yarns, x >= 0

  spec period = run * yarns
  claim is_in_run(wrapped((first - turn) * run, period) + x, period, run)
    == ((first + x / run) % yarns == turn)

  turns = first + x / run
  rounds = turns / yarns + Int(first < turn) - Int(turns % yarns < turn)
  rest = run * wrapped(turns % yarns - turn, yarns) + x % run

  // After some whole periods, the stitch is one run further along for each turn since this yarn's.
  division_is_unique(wrapped((first - turn) * run, period) + x, period, rounds, rest)
}

proof fn run_is_mirrored(run: Int, period: Int, width: Size, phase: Int, x: Int) {
  require 1 <= run <= 2, run <= period <= 1 << 60, 0 <= phase < period, 0 <= x < width

  spec mirror = (run - width).floor_mod(period)
  claim is_in_run(wrapped(mirror - phase, period) + width - 1 - x, period, run)
    == is_in_run(phase + x, period, run)

  along = (phase + x) % period
  rounds =
    Int(mirror < phase) - (run - width).floor_div(period) - (phase + x) / period - Int(along >= run)
  division_is_unique(
    wrapped(mirror - phase, period) + width - 1 - x,
    period,
    rounds,
    wrapped(run - 1 - along, period),
  )
}
