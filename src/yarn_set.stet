// Sets of a chart's yarns, and the vector code that finds which a row uses.

part proofs/yarn_set

import masks
import ./chart { Symbol, Yarn }
import ./source { slack }

// Has a bit for each yarn, by its place in the legend. There are only 94 symbols.
pub data YarnSet { low: u64 = 0, high: u64 = 0 }

pub type Place = Int where 0 <= it < 128

pub inline fn YarnSet.has(self, place: Place) -> Bool {
  (((if place < 64 { @low } else { @high }) >> (place % 64)) & 1) == 1
}

// What `has` says, of any number.
pub spec fn YarnSet.holds(self, place: Int) -> Bool {
  if place < 64 { has_bit(@low, place) } else { has_bit(@high, place - 64) }
}

// The set's yarns, in the order of the legend.
pub spec fn YarnSet.places(self) -> [Int] { @places_below(128) }

pub spec fn YarnSet.places_below(self, end: Int) -> [Int] {
  decreases end
  claim result.size <= max(end, 0)
  claim every place in result { 0 <= place < end and @holds(place) }
  claim every place in 0..end {
    if @holds(place) { result.has(place) }
  }

  claim every j in 0..result.size {
    every i in 0..j { result[i] < result[j] }
  }

  if end <= 0 { return [] }
  if @holds(end - 1) { @places_below(end - 1) + [end - 1] } else { @places_below(end - 1) }
}

pub inline fn YarnSet.count(self) -> Size {
  claim result == @places().size

  proof bits_are_counted(self, 128)
  @low.count_ones() + @high.count_ones()
}

// How many of the set's yarns come before this one.
pub inline fn YarnSet.turn_of(self, place: Place) -> Size {
  claim if @holds(place) { result < @places().size and @places()[result] == place }

  proof {
    bits_are_counted(self, place)
    places_grow(self, place + 1, 128)
  }

  earlier = @before(place)
  earlier.low.count_ones() + earlier.high.count_ones()
}

pub inline fn YarnSet.within(self, other: YarnSet) -> YarnSet {
  YarnSet { low: @low & other.low, high: @high & other.high }
}

pub inline fn YarnSet.union(self, other: YarnSet) -> YarnSet {
  YarnSet { low: @low | other.low, high: @high | other.high }
}

// The yarns that are in one set and not in both.
pub inline fn YarnSet.toggled(self, other: YarnSet) -> YarnSet {
  YarnSet { low: @low ^ other.low, high: @high ^ other.high }
}

pub inline fn YarnSet.before(self, place: Place) -> YarnSet {
  below = (u64(1) << (place % 64)) - 1
  if place < 64 {
    YarnSet { low: @low & below }
  } else {
    YarnSet { low: @low, high: @high & below }
  }
}

// Removes and returns the yarn that comes first in the legend.
pub inline fn YarnSet.take_first(edit self) -> Place? {
  claim if result is some(place) {
    (old self).places() == [Int(place)] + @places()
  } else {
    (old self).places().is_empty() and self == old self
  }

  spec whole = self
  if @low != 0 {
    place = masks.first_set_bit(@low)
    @low = masks.clear_first_set_bit(@low)
    proof first_is_removed(whole, self, place, 128)
    return place
  }

  if @high == 0 { return none }

  place = 64 + masks.first_set_bit(@high)
  @high = masks.clear_first_set_bit(@high)
  proof first_is_removed(whole, self, place, 128)
  place
}

pub fn YarnSet.of(yarns: [Yarn], is_wanted: fn(Yarn) -> Bool) -> YarnSet {
  claim if yarns.size <= 128 {
    every place in 0..128 {
      result.holds(place) == (place < yarns.size and is_wanted(yarns[place]))
    }
  }

  var set = YarnSet {}
  for place, yarn in yarns {
    invariant if yarns.size <= 128 {
      every each in 0..128 { set.holds(each) == (each < place and is_wanted(yarns[each])) }
    }

    bit = u64(Int(is_wanted(yarn))) << (place % 64)
    if place < 64 { set.low |= bit } else { set.high |= bit }
  }

  set
}

// Stitches that are looked up at once.
const block_stitches = 32

// A byte's bits are those that its two halves have in common.
data Lookup { by_low: [u8; 16] = [0; 16], by_high: [u8; 16] = [0; 16] }

fn Lookup.add(edit self, symbol: u8, bit: Int) {
  require 0 <= bit < 8
  claim every half in 0..16 {
    every b in 0..8 {
      has_bit(@by_low[half], b)
          == (has_bit((old @by_low)[half], b) or b == bit and half == symbol % 16)
        and has_bit(@by_high[half], b)
          == (has_bit((old @by_high)[half], b) or b == bit and half == symbol / 16)
    }
  }

  @by_low[symbol & 15] |= u8(1) << bit
  @by_high[symbol >> 4] |= u8(1) << bit
}

// Whether a set has just the yarns that these stitches show, and each stitch is one of the yarns
// or a gap.
pub spec fn YarnSet.is_shown_by(self, stitches: [u8], yarns: [Yarn], gap: Symbol?) -> Bool {
  are_known(stitches, yarns, gap) and every place in 0..128 {
    @holds(place) == (place < yarns.size and stitches.has(yarns[place].symbol))
  }
}

pub spec fn are_known(stitches: [u8], yarns: [Yarn], gap: Symbol?) -> Bool {
  every stitch in stitches {
    gap == stitch or any yarn in yarns { yarn.symbol == stitch }
  }
}

// Each of `eights` gives eight yarns a bit each, and `known` gives some bit to every yarn. `tail`
// has ones for the stitches of a row's last block.
pub type Finder {
  pub readonly width: Size,
  pub readonly yarns: ProofOnly<List<Yarn>>,
  eights: List<Lookup>,
  known: Lookup,
  tail: [u8; block_stitches],
}
  claim @width > 0 and @yarns.size <= 128 and @eights.size == (@yarns.size + 7) / 8
  claim are_eights_of(@eights, @yarns) and @known.knows(@yarns)
  claim every k in 0..block_stitches {
    @tail[k] == if k <= (@width - 1) % block_stitches { 0xff } else { 0 }
  }

pub fn Finder.new(yarns: [Yarn], width: Size) -> Finder {
  require yarns.size <= 128, width > 0
  claim result.width == width and result.yarns == yarns

  var eights = List.filled(yarns.size.ceil_div(8), Lookup {}), known = Lookup {}
  for place, yarn in yarns {
    invariant are_eights_of(eights, yarns[..place]) and known.knows(yarns[..place])

    eights[place / 8].add(yarn.symbol, place % 8)
    known.add(yarn.symbol, yarn.symbol >> 4)
  }

  var tail = [u8(0); block_stitches]
  tail[..=(width - 1) % block_stitches].fill(0xff)
  Finder { width, yarns: proof_only(yarns), eights, known, tail }
}

// `row` has slack after it. Returns none if a stitch isn't one of the yarns.
pub inline fn Finder.yarns_in(self, row: [u8]) -> YarnSet? {
  require row.size >= @width + slack
  claim if result is some(found) {
    found.is_shown_by(row[..@width], @yarns, none)
  } else {
    not are_known(row[..@width], @yarns, none)
  }

  if @eights.size == 1 {
    (bits, is_whole) = @scan(row, @eights[0])
    proof {
      eight_finds_yarns(@eights, @yarns, 0, row[..@width], bits)
      one_eight_knows_all(@eights, @yarns, row[..@width])
    }

    return if is_whole { YarnSet { low: bits } } else { none }
  }

  proof known_has_a_bit(@known, @yarns, row[..@width])
  if not @scan(row, @known).1 { return none }

  var found = YarnSet {}
  for number, eight in @eights {
    invariant every place in 0..128 {
      found.holds(place)
        == (place < min(8 * number, @yarns.size) and row[..@width].has(@yarns[place].symbol))
    }

    bits = @scan(row, eight).0
    found.add_eight(number, bits)
  }

  found
}

inline fn YarnSet.add_eight(edit self, number: Size, bits: u8) {
  proved require number < 16
  claim every place in 0..128 {
    @holds(place) == ((old self).holds(place) or place / 8 == number and has_bit(bits, place % 8))
  }

  shifted = u64(bits) << (8 * (number % 8))
  if number < 8 { @low |= shifted } else { @high |= shifted }
}

// Returns all the bits that the row's stitches have, and whether each has one.
inline fn Finder.scan(self, row: [u8], lookup: Lookup) -> (u8, Bool) {
  require row.size >= @width + slack
  claim lookup.finds(row[..@width], result.0)
  claim result.1 == every stitch in row[..@width] { lookup.bits_of(stitch) != 0 }

  var seen = [u8(0); block_stitches], least = [u8(0); block_stitches]
  last = max(@width - 1, 0) / block_stitches
  for k in 0..block_stitches {
    bits = lookup.bits_of(row[block_stitches * last + k])
    (seen[k], least[k]) = (bits & @tail[k], bits | ~@tail[k])
  }

  for number in 0..last {
    invariant every k in 0..block_stitches {
      lookup.is_lane(row[..@width], k, number, seen[k], least[k])
    }

    for k in 0..block_stitches {
      bits = lookup.bits_of(row[block_stitches * number + k])
      (seen[k], least[k]) = (seen[k] | bits, min(least[k], bits))
    }
  }

  var all: u8 = 0
  for k in 0..block_stitches {
    invariant every b in 0..8 {
      has_bit(all, b) == any j in 0..k { has_bit(seen[j], b) }
    }

    all |= seen[k]
  }

  proof lanes_cover_row(lookup, row[..@width], seen, least, all)
  (all, masks.bitmask_x32(k => least[k] == 0) == 0)
}

inline fn Lookup.bits_of(self, byte: u8) -> u8 { @by_low[byte & 15] & @by_high[byte >> 4] }
