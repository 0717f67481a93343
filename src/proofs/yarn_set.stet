part of yarn_set

spec fn low_bits(word: u64, count: Int) -> u64 {
  if count <= 0 { 0 } else if count >= 64 { word } else { word & ((u64(1) << count) - 1) }
}

proof fn one_more_bit(word: u64, count: Int) {
  require 0 <= count < 64
  claim low_bits(word, count + 1).count_ones()
      == low_bits(word, count).count_ones() + Int(has_bit(word, count)) by {
    cases count
  }
}

proof fn bits_are_counted(set: YarnSet, end: Int) {
  require 0 <= end <= 128
  decreases end
  claim set.places_below(end).size
    == low_bits(set.low, end).count_ones() + low_bits(set.high, end - 64).count_ones()

  if end > 0 {
    bits_are_counted(set, end - 1)
    if end <= 64 { one_more_bit(set.low, end - 1) } else { one_more_bit(set.high, end - 65) }
  }
}

proof fn places_grow(set: YarnSet, from: Int, to: Int) {
  require from <= to
  decreases to - from
  claim set.places_below(from).is_prefix_of(set.places_below(to))

  if from < to { places_grow(set, from, to - 1) }
}

proof fn first_is_removed(set: YarnSet, rest: YarnSet, first: Int, end: Int) {
  require 0 <= end <= 128, 0 <= first, set.holds(first)
  require every place in 0..first { not set.holds(place) }
  require every place in 0..128 { rest.holds(place) == (set.holds(place) and place != first) }
  decreases end
  claim if end <= first {
    set.places_below(end).is_empty() and rest.places_below(end).is_empty()
  } else {
    set.places_below(end) == [first] + rest.places_below(end)
  }

  if end > 0 { first_is_removed(set, rest, first, end - 1) }
}

spec fn are_eights_of(eights: [Lookup], yarns: [Yarn]) -> Bool {
  every place in 0..8 * eights.size {
    every half in 0..16 {
      has_bit(eights[place / 8].by_low[half], place % 8)
          == (place < yarns.size and yarns[place].symbol % 16 == half)
        and has_bit(eights[place / 8].by_high[half], place % 8)
          == (place < yarns.size and yarns[place].symbol / 16 == half)
    }
  }
}

// A symbol's bit is the number in its high half.
spec fn Lookup.knows(self, yarns: [Yarn]) -> Bool {
  every half in 0..16 {
    every b in 0..8 {
      has_bit(@by_low[half], b) == (any yarn in yarns { yarn.symbol == 16 * b + half })
        and has_bit(@by_high[half], b)
          == (b == half and any yarn in yarns { yarn.symbol / 16 == half })
    }
  }
}

spec fn Lookup.finds(self, stitches: [u8], bits: u8) -> Bool {
  every b in 0..8 {
    has_bit(bits, b) == any stitch in stitches { has_bit(@bits_of(stitch), b) }
  }
}

// Lane k has seen its stitch of the last block, and of each of the first `blocks`.
spec fn is_seen(x: Int, width: Int, k: Int, blocks: Int) -> Bool {
  x % block_stitches == k
    and (x / block_stitches < blocks or x / block_stitches == (width - 1) / block_stitches)
}

spec fn Lookup.is_lane(self, stitches: [u8], k: Int, blocks: Int, seen: u8, least: u8) -> Bool {
  (every b in 0..8 {
    has_bit(seen, b) == any x in 0..stitches.size {
      is_seen(x, stitches.size, k, blocks) and has_bit(@bits_of(stitches[x]), b)
    }
  })
    and (least == 0) == any x in 0..stitches.size {
      is_seen(x, stitches.size, k, blocks) and @bits_of(stitches[x]) == 0
    }
}

proof fn lanes_cover_row(
  lookup: Lookup,
  stitches: [u8],
  seen: [u8; block_stitches],
  least: [u8; block_stitches],
  all: u8,
) {
  require every k in 0..block_stitches {
    lookup.is_lane(stitches, k, (stitches.size - 1) / block_stitches, seen[k], least[k])
  }

  require every b in 0..8 {
    has_bit(all, b) == any k in 0..block_stitches { has_bit(seen[k], b) }
  }

  claim lookup.finds(stitches, all)
  claim (every k in 0..block_stitches { least[k] != 0 })
    == every stitch in stitches { lookup.bits_of(stitch) != 0 }

  prove every x in 0..stitches.size {
    is_seen(x, stitches.size, x % block_stitches, (stitches.size - 1) / block_stitches)
      and if lookup.bits_of(stitches[x]) == 0 { least[x % block_stitches] == 0 }
  }
}

proof fn eight_finds_yarns(eights: [Lookup], yarns: [Yarn], number: Int, stitches: [u8], bits: u8) {
  require are_eights_of(eights, yarns),
    0 <= number < eights.size,
    eights[number].finds(stitches, bits)
  claim every place in 8 * number..8 * number + 8 {
    has_bit(bits, place % 8) == (place < yarns.size and stitches.has(yarns[place].symbol))
  }
}

proof fn one_eight_knows_all(eights: [Lookup], yarns: [Yarn], stitches: [u8]) {
  require are_eights_of(eights, yarns), eights.size == 1, yarns.size <= 8
  claim every stitch in stitches {
    (eights[0].bits_of(stitch) != 0) == any yarn in yarns { yarn.symbol == stitch }
  } by {
    prove every place in 0..8 {
      has_bit(eights[0].bits_of(stitch), place)
        == (place < yarns.size and yarns[place].symbol == stitch)
    }
  }
}

proof fn known_has_a_bit(known: Lookup, yarns: [Yarn], stitches: [u8]) {
  require known.knows(yarns)
  claim every stitch in stitches {
    (known.bits_of(stitch) != 0) == any yarn in yarns { yarn.symbol == stitch }
  } by {
    bits = known.bits_of(stitch)
    prove every b in 0..8 {
      has_bit(bits, b) == (b == stitch / 16 and any yarn in yarns { yarn.symbol == stitch })
    }
  }
}
