part of yarn_set

spec fn low_bits(word: u64, count: Int) -> u64 {
  if count <= 0 { 0 } else if count >= 64 { word } else { word & ((u64(1) << count) - 1) }
}

proof fn one_more_bit(word: u64, count: Int) {
  require 0 <= count < 64
  claim low_bits(word, count + 1).count_ones()
      == low_bits(word, count).count_ones() + Int(has_bit(word, count)) by {
    cases count
  }
}

proof fn bits_are_counted(set: YarnSet, end: Int) {
  require 0 <= end <= 128
  decreases end
  claim set.places_below(end).size
    == low_bits(set.low, end).count_ones() + low_bits(set.high, end - 64).count_ones()

  if end > 0 {
    bits_are_counted(set, end - 1)
    if end <= 64 { one_more_bit(set.low, end - 1) } else { one_more_bit(set.high, end - 65) }
  }
}

proof fn places_grow(set: YarnSet, from: Int, to: Int) {
  require from <= to
  decreases to - from
  claim set.places_below(from).is_prefix_of(set.places_below(to))

  if from < to { places_grow(set, from, to - 1) }
}

proof fn first_is_removed(set: YarnSet, rest: YarnSet, first: Int, end: Int) {
  require 0 <= end <= 128, 0 <= first, set.holds(first)
  require every place in 0..first { not set.holds(place) }
  require every place in 0..128 { rest.holds(place) == (set.holds(place) and place != first) }
  decreases end
  claim if end <= first {
    set.places_below(end).is_empty() and rest.places_below(end).is_empty()
  } else {
    set.places_below(end) == [first] + rest.places_below(end)
  }

  if end > 0 { first_is_removed(set, rest, first, end - 1) }
}
