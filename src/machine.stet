// A simulated knitting machine, which refuses any move that the real one couldn't make. It's the
// check on the splitter, so it shares none of the code that orders yarns or packs selections.

part proofs/machine

import masks
import ./bits { bit_of, is_set }
import ./chart { Side }
import ./in_work { InWork }
import ./pass_file { Casting, Damaged, Fault, Header, Pass, Reader }
import ./source { Window, slack }

// Where the carriage is, and each yarn by its symbol. Unless the piece is shaped, `in_work` is none
// and every needle is in work.
pub data Threading { carriage: Side, parked: [Side?; 256], in_work: InWork? }

pub spec fn Threading.works(self, x: Int) -> Bool {
  if @in_work is some(needles) { needles.has(x) } else { true }
}

pub fn Threading.new(header: Header) -> Threading {
  var parked: [Side?; 256] = [none; 256]
  for yarn in header.yarns { parked[yarn.symbol] = yarn.start }

  Threading { carriage: :left, parked, in_work: header.gap.map(_ => InWork(header.width)) }
}

// Takes the word of the moves from offset `start` on: the carriage is where the first one starts,
// and each yarn where its first pass does. A yarn that makes no pass is nowhere.
pub fn Threading.guess(window: Window, header: Header, start: Size) -> Threading {
  var reader = Reader(window, header, start), carriage: Side? = none
  var parked: [Side?; 256] = [none; 256], found = 0
  _ = reader.next_casting() catch _ { none }
  while found < header.yarns.size {
    match reader.next_step() catch _ { break } {
      :empty(from) => carriage = carriage else from
      :pass(pass) => {
        carriage = carriage else pass.from
        if parked[pass.symbol] is none {
          parked[pass.symbol] = pass.from
          found += 1
        }
      }
      :end_of_row => _ = reader.next_casting() catch _ { break }
    }
  }

  in_work = header.gap.map(_ => InWork.guess(window, header, start))
  Threading { carriage: carriage else :left, parked, in_work }
}

// Makes some moves that were tried from `before` and led to `after`. Returns false, and changes
// nothing, unless the carriage and each yarn that `before` has are really there, and the same
// needles are in work.
pub fn Threading.follow(edit self, before: Threading, after: Threading) -> Bool {
  claim result
    == (before.carriage == old @carriage
      and before.in_work == old @in_work
      and every symbol in 0..256 {
        before.parked[symbol] is none or before.parked[symbol] == (old @parked)[symbol]
      })

  claim if result {
    @carriage == after.carriage and @in_work == after.in_work
  } else {
    self == old self
  }

  claim if result {
    every symbol in 0..256 {
      @parked[symbol] == (after.parked[symbol] else (old @parked)[symbol])
    }
  }

  if before.carriage != @carriage or before.in_work != @in_work { return false }
  for symbol in 0..256 {
    if before.parked[symbol] is not none and before.parked[symbol] != @parked[symbol] {
      return false
    }
  }

  (@carriage, @in_work) = (after.carriage, after.in_work)
  for symbol in 0..256 { @parked[symbol] = after.parked[symbol] else @parked[symbol] }
  true
}

inline fn Threading.cross(edit self, from: Side) {
  // Any move has to start where the carriage is, and an empty one takes no yarn along.
  claim succeeds == (old @carriage == from) and @parked == old @parked
  claim if succeeds { @carriage != from }

  if from != @carriage { fail Fault.carriage_elsewhere }
  @carriage = from.opposite()
}

inline fn Threading.carry(edit self, from: Side, symbol: u8) {
  // A pass is accepted exactly when its yarn and the carriage are both on the side where it starts.
  claim succeeds == (old @carriage == from and (old @parked)[symbol] == from)
  claim if succeeds { @carriage != from and @parked[symbol] == @carriage }
  claim every other: u8 { other == symbol or @parked[other] == (old @parked)[other] }

  @cross(from)
  side = @parked[symbol] else fail Fault.unknown_yarn
  if side != from { fail Fault.yarn_elsewhere }
  @parked[symbol] = @carriage
}

// Whether a row that begins with this casting, or with none, can follow on from `before`.
spec fn is_cast(before: InWork?, casting: Casting?, after: InWork?) -> Bool {
  was = before else return after is none
  now = after else return false
  not now.has_none()
    and if casting is some(columns) { was.leads_to(columns, now) } else { now == was }
}

inline fn cast(edit in_work: InWork?, casting: Casting?) {
  claim if succeeds { is_cast(old in_work, casting, in_work) }

  edit needles = in_work else return
  if casting is some(columns) { needles.cast(columns) }
  if needles.is_empty() { fail Fault.only_gaps }
}

// Bytes of a selection that are handled at once, and the columns whose needles they hold.
pub const block_bytes = 32
pub const block_columns = 4 * block_bytes

// Each list has a bit for each needle, in whole blocks. `real` has the needles that exist.
// `knitted` has those that this row's passes from the left have selected, then a block of zeros,
// then the same for passes from the right, in their own order, and another block of zeros.
pub type Machine {
  pub readonly threading: Threading,
  pub readonly width: Size,
  real: List<u8>,
  knitted: List<u8>,
}
  claim has_needles(@real, @width) and @knitted.size == 2 * (@real.size + block_bytes)
  claim if @threading.in_work is some(needles) { needles.width == @width }

// True unless it has refused a row.
pub spec fn Machine.is_between_rows(self) -> Bool { is_clear(@knitted) }

pub fn Machine.new(width: Size, threading: Threading) -> Machine {
  require threading.in_work is none or threading.in_work?.width == width
  claim result.width == width and result.threading == threading and result.is_between_rows()

  var real = List.filled(width / 4, u8(0xff))
  if width % 4 > 0 { real.push(u8((1 << (2 * (width % 4))) - 1)) }
  real.grow_to(real.size.round_up(block_bytes), 0)

  Machine { threading, width, real, knitted: List.filled(2 * (real.size + block_bytes), u8(0)) }
}

// How many of these passes select a needle.
pub spec fn stitches_on(needle: Int, width: Int, passes: [Pass]) -> Int {
  passes.count(pass => pass.selects(needle, width))
}

// Where a yarn stops after these passes, or none if the machine doesn't have it.
spec fn Threading.stop_of(self, symbol: u8, passes: [Pass]) -> Side? {
  side = try @parked[symbol]
  side.after(passes.count(pass => pass.symbol == symbol))
}

spec fn Threading.is_after(self, start: Threading, passes: [Pass]) -> Bool {
  (every i, pass in passes { start.stop_of(pass.symbol, passes[..i]) == pass.from })
    and every symbol: u8 { @parked[symbol] == start.stop_of(symbol, passes) }
}

spec fn alternate_from(first: Side, sides: [Side]) -> Bool {
  every i, side in sides { side == first.after(i) }
}

// Makes the casting and the moves of the reader's next row, and shows `watch` each move: its pass,
// unless it's empty.
pub inline fn Machine.knit_row(edit self, edit reader: Reader, watch: fn(Pass?)) {
  proved require @is_between_rows() and reader.selection_size == (@width + 3) / 4
  claim @width == old @width and reader.selection_size == old reader.selection_size

  // No loop is dropped, and nothing is knitted on air: only the row's casting changes the needles
  // in work, and it leaves some, with a stitch beneath each section of any row but the first.
  claim if succeeds {
    is_cast(old @threading.in_work, (old reader).casting(), @threading.in_work)
  }

  // A row is only accepted if its passes select every needle in work exactly once, front and back,
  // and no other.
  spec row = (old reader).passes()
  claim if succeeds {
    @is_between_rows() and every needle in 0..2 * @width {
      stitches_on(needle, @width, row) == Int(@threading.works(needle / 2))
    }
  }

  // Each of its passes starts where that yarn stopped, and the yarns are left where it ends.
  claim if succeeds { @threading.is_after(old @threading, row) }

  // The carriage never jumps: each move, empty or not, starts where the one before it ended.
  spec sides = (old reader).sides()
  spec first_side = old @threading.carriage
  claim if succeeds {
    alternate_from(first_side, sides) and @threading.carriage == first_side.after(sides.size)
  }

  // It's only refused for a jump, or for a needle that's missed, doubled or out of work, if it has
  // one.
  claim if fails Damaged { fault: :carriage_elsewhere, .. } {
    not alternate_from(first_side, sides)
  }

  claim if fails Damaged { fault: :missed_needle, .. } {
    any needle in 0..2 * @width {
      @threading.works(needle / 2) and stitches_on(needle, @width, row) == 0
    }
  }

  claim if fails Damaged { fault: :doubled_needle, .. } {
    any needle in 0..2 * @width { stitches_on(needle, @width, row) > 1 }
  }

  claim if fails Damaged { fault: :needle_out_of_work, .. } {
    any needle in 0..2 * @width {
      not @threading.works(needle / 2) and stitches_on(needle, @width, row) > 0
    }
  }

  row_start = reader.offset()
  casting = reader.next_casting()
  cast(edit @threading.in_work, casting) catch fault { fail Damaged { offset: row_start, fault } }

  var doubled = [u8(0); block_bytes]
  spec var done = List<Pass>()
  spec var crossed = List<Side>()
  loop {
    invariant sides == crossed + reader.sides() and alternate_from(first_side, crossed)
    invariant @threading.carriage == first_side.after(crossed.size)
    invariant row == done + reader.passes()
    invariant @threading.is_after(old @threading, done)
    invariant is_record_of(done, @width, @knitted, doubled)

    offset = reader.offset()
    step = reader.next_step()
    {
      match step {
        :empty(from) => {
          @threading.cross(from)
          spec crossed = crossed + [from]
          watch(none)
        }
        :pass(pass) => {
          @threading.carry(pass.from, pass.symbol)
          start = Int(pass.from) * (@real.size + block_bytes)
          spec (knitted_before, doubled_before) = (@knitted, doubled)
          select(pass.padded[slack..], @real, edit @knitted[start..], edit doubled)
          proof pass_is_recorded(
            done, pass, @width, @real, knitted_before, doubled_before, @knitted, doubled,
          )
          spec done = done + [pass]
          spec crossed = crossed + [pass.from]
          watch(pass)
        }
        :end_of_row => {
          proof both_sides_add_up(done, @width)
          working = if @threading.in_work is some(shaped) { shaped.needles[..] } else { @real[..] }
          finish_row(@width, working, edit @knitted, edit doubled)
          return
        }
      }
    } catch fault {
      fail Damaged { offset, fault }
    }
  }
}

// Adds a selection's needles to `knitted`, and leaves a mark in `doubled` if it had any of them.
inline fn select(selection: [u8], real: [u8], edit knitted: [u8], edit doubled: [u8; block_bytes]) {
  require selection.size >= real.size, knitted.size >= real.size
  proved require real.size % block_bytes == 0
  claim every i in 0..knitted.size {
    knitted[i] == (old knitted)[i] | chosen_at(selection, real, i)
  }

  claim is_clear(doubled)
    == (is_clear(old doubled)
      and every i in 0..real.size { (chosen_at(selection, real, i) & (old knitted)[i]) == 0 })

  for number in 0..real.size / block_bytes {
    invariant every i in 0..knitted.size {
      knitted[i]
        == if i < block_bytes * number {
          (old knitted)[i] | chosen_at(selection, real, i)
        } else {
          (old knitted)[i]
        }
    }

    invariant is_clear(doubled)
      == (is_clear(old doubled) and every i in 0..block_bytes * number {
        (chosen_at(selection, real, i) & (old knitted)[i]) == 0
      })

    at = block_bytes * number
    var chosen = [u8(0); block_bytes]
    for k in 0..block_bytes { chosen[k] = selection[at + k] & real[at + k] }
    for k in 0..block_bytes { doubled[k] |= chosen[k] & knitted[at + k] }

    for k in 0..block_bytes { knitted[at + k] |= chosen[k] }
  }
}

// Turns the passes from the right around, and lays them over those from the left. `working` has
// the needles in work.
inline fn finish_row(
  width: Size,
  working: [u8],
  edit knitted: [u8],
  edit doubled: [u8; block_bytes],
) {
  require knitted.size == 2 * (working.size + block_bytes), width / 4 <= working.size
  proved require is_on_bed(working, width) and is_within_bed(knitted, width)
  claim is_clear(knitted)
  claim succeeds
    == (is_clear(old doubled) and every needle in 0..2 * width {
      Int(has_from(:left, old knitted, width, needle))
          + Int(has_from(:right, old knitted, width, needle))
        == Int(is_set(working, needle))
    })

  claim succeeds or (fails :missed_needle) or (fails :doubled_needle) or (fails :needle_out_of_work)
  claim (fails :missed_needle) == any needle in 0..2 * width {
    is_set(working, needle) and not has_either(old knitted, width, needle)
  }

  claim if fails :needle_out_of_work {
    any needle in 0..2 * width {
      not is_set(working, needle) and has_either(old knitted, width, needle)
    }
  }

  claim if fails :doubled_needle {
    not is_clear(old doubled) or any needle in 0..2 * width {
      has_from(:left, old knitted, width, needle) and has_from(:right, old knitted, width, needle)
    }
  }

  var missed = [u8(0); block_bytes], stray = [u8(0); block_bytes]
  (end, shift) = (working.size + block_bytes + width / 4, 2 * (width % 4))
  for number in 0..working.size / block_bytes {
    invariant is_clear(missed)
      == every i in 0..block_bytes * number { missed_at(working, knitted, width, i) == 0 }
    invariant is_clear(stray)
      == every i in 0..block_bytes * number { stray_at(working, knitted, width, i) == 0 }
    invariant is_clear(doubled)
      == (is_clear(old doubled)
        and every i in 0..block_bytes * number { doubled_at(knitted, width, i) == 0 })

    (at, far) = (block_bytes * number, end - block_bytes * (number + 1))
    var bits = [u8(0); block_bytes], turned = [u8(0); block_bytes]
    for k in 0..block_bytes {
      bits[k] = u8.wrap(((u16(knitted[far + k + 1]) << 8) | u16(knitted[far + k])) >> shift)
    }

    for k in 0..block_bytes { turned[k] = bits[block_bytes - 1 - k].reverse_bits() }
    prove every k in 0..block_bytes { turned[k] == turned_at(knitted, width, at + k) }
    spec (missed_before, stray_before, doubled_before) = (missed, stray, doubled)
    for k in 0..block_bytes {
      missed[k] |= working[at + k] & ~(knitted[at + k] | turned[k])
    }

    for k in 0..block_bytes { stray[k] |= ~working[at + k] & (knitted[at + k] | turned[k]) }
    for k in 0..block_bytes { doubled[k] |= knitted[at + k] & turned[k] }
    prove every k in 0..block_bytes {
      (missed[k] == 0)
        == (missed_before[k] == 0 and missed_at(working, knitted, width, at + k) == 0)
    }

    prove every k in 0..block_bytes {
      (stray[k] == 0) == (stray_before[k] == 0 and stray_at(working, knitted, width, at + k) == 0)
    }

    prove every k in 0..block_bytes {
      (doubled[k] == 0) == (doubled_before[k] == 0 and doubled_at(knitted, width, at + k) == 0)
    }
  }

  proof bytes_show_needles(working, knitted, width)
  for number in 0..working.size / block_bytes {
    invariant every i in 0..knitted.size {
      if i < block_bytes * number
          or working.size <= i < working.size + block_bytes + block_bytes * number
          or i >= 2 * working.size + block_bytes {
        knitted[i] == 0
      }
    }

    for k in 0..block_bytes { knitted[block_bytes * number + k] = 0 }
    for k in 0..block_bytes {
      knitted[working.size + block_bytes + block_bytes * number + k] = 0
    }
  }

  if masks.bitmask_x32(k => (missed[k] | stray[k] | doubled[k]) != 0) == 0 { return }
  fail if masks.bitmask_x32(k => missed[k] != 0) != 0 {
    Fault.missed_needle
  } else if masks.bitmask_x32(k => stray[k] != 0) != 0 {
    Fault.needle_out_of_work
  } else {
    Fault.doubled_needle
  }
}
