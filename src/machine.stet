// A simulated knitting machine, which refuses any move that the real one couldn't make. It's the
// check on the splitter, so it shares none of the code that orders yarns or packs selections.

import masks
import ./chart { Side, Yarn }
import ./pass_file { Damaged, Fault, Header, Pass, Reader }
import ./source { Window, slack }

// Where the carriage is, and each yarn by its symbol.
pub data Threading { carriage: Side, parked: [Side?; 256] }

pub fn Threading.new(yarns: [Yarn]) -> Threading {
  var parked: [Side?; 256] = [none; 256]
  for yarn in yarns { parked[yarn.symbol] = yarn.start }

  Threading { carriage: :left, parked }
}

// Takes the word of the moves from offset `start` on: the carriage is where the first one starts,
// and each yarn where its first pass does. A yarn that makes no pass is nowhere.
pub fn Threading.guess(window: Window, header: Header, start: Size) -> Threading {
  var reader = Reader(window, header.width, start), carriage: Side? = none
  var parked: [Side?; 256] = [none; 256], found = 0
  while found < header.yarns.size {
    match reader.next_step() catch _ { break } {
      :empty(from) => carriage = carriage else from
      :pass(pass) => {
        carriage = carriage else pass.from
        if parked[pass.symbol] is none {
          parked[pass.symbol] = pass.from
          found += 1
        }
      }
      :end_of_row => {}
    }
  }

  Threading { carriage: carriage else :left, parked }
}

// Makes some moves that were tried from `before` and led to `after`. Returns false, and changes
// nothing, unless the carriage and each yarn that `before` has are really there.
pub fn Threading.follow(edit self, before: Threading, after: Threading) -> Bool {
  claim result
    == (before.carriage == old @carriage and every symbol in 0..256 {
      before.parked[symbol] is none or before.parked[symbol] == (old @parked)[symbol]
    })

  claim if result { @carriage == after.carriage } else { self == old self }
  claim if result {
    every symbol in 0..256 {
      @parked[symbol] == (after.parked[symbol] else (old @parked)[symbol])
    }
  }

  if before.carriage != @carriage { return false }
  for symbol in 0..256 {
    if before.parked[symbol] is not none and before.parked[symbol] != @parked[symbol] {
      return false
    }
  }

  @carriage = after.carriage
  for symbol in 0..256 { @parked[symbol] = after.parked[symbol] else @parked[symbol] }
  true
}

inline fn Threading.cross(edit self, from: Side) {
  if from != @carriage { fail Fault.carriage_elsewhere }
  @carriage = from.opposite()
}

inline fn Threading.carry(edit self, from: Side, symbol: u8) {
  // A pass is accepted exactly when its yarn and the carriage are both on the side where it starts.
  claim succeeds == (old @carriage == from and (old @parked)[symbol] == from)
  claim if succeeds { @carriage != from and @parked[symbol] == @carriage }

  @cross(from)
  side = @parked[symbol] else fail Fault.unknown_yarn
  if side != from { fail Fault.yarn_elsewhere }
  @parked[symbol] = @carriage
}

// Bytes of a selection that are handled at once.
const block = 32

// Each list has a bit for each needle, in whole blocks. `real` has the needles that exist.
// `knitted` has those that this row's passes from the left have selected, then a block of zeros,
// then the same for passes from the right, in their own order, and another block of zeros.
pub type Machine { pub threading: Threading, width: Size, real: List<u8>, knitted: List<u8> }

pub fn Machine.new(width: Size, threading: Threading) -> Machine {
  var real = List.filled(width / 4, u8(0xff))
  if width % 4 > 0 { real.push(u8((1 << (2 * (width % 4))) - 1)) }
  real.grow_to(real.size.round_up(block), 0)

  Machine { threading, width, real, knitted: List.filled(2 * (real.size + block), u8(0)) }
}

// Makes the moves of the reader's next row, and shows `watch` each pass.
pub inline fn Machine.knit_row(edit self, edit reader: Reader, watch: fn(Pass)) {
  var doubled = [u8(0); block]
  loop {
    offset = reader.offset()
    step = reader.next_step()
    {
      match step {
        :empty(from) => @threading.cross(from)
        :pass(pass) => {
          @threading.carry(pass.from, pass.symbol)
          start = Int(pass.from) * (@real.size + block)
          select(pass.padded[slack..], @real, edit @knitted[start..], edit doubled)
          watch(pass)
        }
        :end_of_row => {
          finish_row(@width, @real, edit @knitted, edit doubled)
          return
        }
      }
    } catch fault {
      fail Damaged { offset, fault }
    }
  }
}

inline fn select(selection: [u8], real: [u8], edit knitted: [u8], edit doubled: [u8; block]) {
  require selection.size >= real.size, knitted.size >= real.size

  for number in 0..real.size / block {
    at = block * number
    var chosen = [u8(0); block]
    for k in 0..block { chosen[k] = selection[at + k] & real[at + k] }
    for k in 0..block { doubled[k] |= chosen[k] & knitted[at + k] }
    for k in 0..block { knitted[at + k] |= chosen[k] }
  }
}

// Turns the passes from the right around, and lays them over those from the left.
inline fn finish_row(width: Size, real: [u8], edit knitted: [u8], edit doubled: [u8; block]) {
  require knitted.size == 2 * (real.size + block), width / 4 <= real.size

  var missed = [u8(0); block]
  (end, shift) = (real.size + block + width / 4, 2 * (width % 4))
  for number in 0..real.size / block {
    (at, far) = (block * number, end - block * (number + 1))
    var bits = [u8(0); block], turned = [u8(0); block]
    for k in 0..block {
      bits[k] = u8.wrap(((u16(knitted[far + k + 1]) << 8) | u16(knitted[far + k])) >> shift)
    }

    for k in 0..block { turned[k] = bits[block - 1 - k].reverse_bits() }
    for k in 0..block { missed[k] |= real[at + k] ^ (knitted[at + k] | turned[k]) }
    for k in 0..block { doubled[k] |= knitted[at + k] & turned[k] }
  }

  for number in 0..real.size / block {
    for k in 0..block { knitted[block * number + k] = 0 }
    for k in 0..block { knitted[real.size + block + block * number + k] = 0 }
  }

  if masks.bitmask_x32(k => (missed[k] | doubled[k]) != 0) == 0 { return }
  fail if masks.bitmask_x32(k => missed[k] != 0) != 0 {
    Fault.missed_needle
  } else {
    Fault.doubled_needle
  }
}
