part of shaper

spec fn are_sets_of(by_symbol: [YarnSet], legend: [Yarn]) -> Bool {
  by_symbol.size == 256 and every symbol, set in by_symbol {
    every place in 0..128 {
      set.holds(place) == (place < legend.size and legend[place].symbol == symbol)
    }
  }
}

spec fn is_padded(bytes: [u8], size: Int) -> Bool {
  bytes.size == size + 2 * slack
    and every i, byte in bytes { slack <= i < slack + size or byte == 0 }
}
