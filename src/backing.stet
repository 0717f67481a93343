// Shares a row's back needles among the yarns that it shows on the front.

// The yarns take turns along the row, with `run` needles each. If the pattern `is_staggered`, the
// turns move along by one after every `run` rows.
pub table Backing | run: Int | is_staggered: Bool {
  birdseye        | 1        | true
  stripes         | 1        | false
  checks          | 2        | true
}

// Sets each of `back`'s needles to the symbol of the yarn that knits it.
pub fn Backing.fill_row(self, row_number: Size, symbols: [u8], edit back: [u8]) {
  require not symbols.is_empty()
  claim every symbol in back { symbols.has(symbol) }

  first_turn = if @is_staggered { row_number / @run } else { 0 }
  var filled = min(@run * symbols.size, back.size)
  for x in 0..filled { back[x] = symbols[(first_turn + x / @run) % symbols.size] }

  // That's one whole repeat, and each copy doubles it.
  while filled < back.size {
    count = min(filled, back.size - filled)
    back.copy_items(0, filled, count)
    filled += count
  }
}
