part of machine

spec fn is_clear(bytes: [u8]) -> Bool {
  every i in 0..bytes.size { bytes[i] == 0 }
}

spec fn byte_at(bytes: [u8], i: Int) -> u8 { bytes.get(i) else 0 }

spec fn has_needles(real: [u8], width: Int) -> Bool {
  real.size == (width + block_columns - 1) / block_columns * block_bytes
    and every i in 0..8 * real.size { is_set(real, i) == (i < 2 * width) }
}

spec fn is_on_bed(working: [u8], width: Int) -> Bool {
  working.size == (width + block_columns - 1) / block_columns * block_bytes
    and every i in 2 * width..8 * working.size { not is_set(working, i) }
}

spec fn chosen_at(selection: [u8], real: [u8], i: Int) -> u8 {
  byte_at(selection, i) & byte_at(real, i)
}

// The bit of `knitted` for a needle in a pass from this side.
spec fn place_of(from: Side, knitted: [u8], width: Int, needle: Int) -> Int {
  if from is :left { needle } else { 8 * (knitted.size / 2) + 2 * width - 1 - needle }
}

spec fn has_from(from: Side, knitted: [u8], width: Int, needle: Int) -> Bool {
  is_set(knitted, place_of(from, knitted, width, needle))
}

spec fn has_either(knitted: [u8], width: Int, needle: Int) -> Bool {
  has_from(:left, knitted, width, needle) or has_from(:right, knitted, width, needle)
}

// Only the bits that stand for needles are set.
spec fn is_within_bed(knitted: [u8], width: Int) -> Bool {
  every i in 0..8 * knitted.size {
    if is_set(knitted, i) { i < 2 * width or 0 <= i - 8 * (knitted.size / 2) < 2 * width }
  }
}

spec fn stitches_from(from: Side, needle: Int, width: Int, passes: [Pass]) -> Int {
  passes.count(pass => pass.from == from and pass.selects(needle, width))
}

// What `knit_row` keeps of a row's passes so far.
spec fn is_record_of(passes: [Pass], width: Int, knitted: [u8], doubled: [u8]) -> Bool {
  is_within_bed(knitted, width)
    and (every needle in 0..2 * width {
      has_from(:left, knitted, width, needle) == (stitches_from(:left, needle, width, passes) > 0)
        and has_from(:right, knitted, width, needle)
          == (stitches_from(:right, needle, width, passes) > 0)
    })
    and is_clear(doubled) == every needle in 0..2 * width {
      stitches_from(:left, needle, width, passes) <= 1
        and stitches_from(:right, needle, width, passes) <= 1
    }
}

proof fn pass_is_recorded(
  passes: [Pass],
  pass: Pass,
  width: Size,
  real: [u8],
  knitted: [u8],
  doubled: [u8],
  knitted_after: [u8],
  doubled_after: [u8],
) {
  spec start = Int(pass.from) * (real.size + block_bytes)

  require has_needles(real, width),
    knitted.size == 2 * (real.size + block_bytes),
    knitted_after.size == knitted.size,
    pass.padded.size >= slack + real.size
  require is_record_of(passes, width, knitted, doubled)
  require every i in 0..knitted.size {
    knitted_after[i] == knitted[i] | chosen_at(pass.padded[slack..], real, i - start)
  }

  require is_clear(doubled_after)
    == (is_clear(doubled) and every i in 0..real.size {
      (chosen_at(pass.padded[slack..], real, i) & knitted[start + i]) == 0
    })

  claim is_record_of(passes + [pass], width, knitted_after, doubled_after)

  selection = pass.padded[slack..]
  prove every i in 0..8 * knitted.size {
    is_set(knitted_after, i)
      == (is_set(knitted, i)
        or 0 <= i - 8 * start < 2 * width and is_set(pass.padded, 8 * slack + i - 8 * start))
  }

  prove every needle in 0..2 * width {
    stitches_from(:left, needle, width, passes + [pass])
        == stitches_from(:left, needle, width, passes)
          + Int(pass.from is :left and pass.selects(needle, width))
      and stitches_from(:right, needle, width, passes + [pass])
        == stitches_from(:right, needle, width, passes)
          + Int(pass.from is :right and pass.selects(needle, width))
  }

  overlap_is_a_needle(pass, width, real, knitted)
}

proof fn overlap_is_a_needle(pass: Pass, width: Size, real: [u8], knitted: [u8]) {
  spec start = Int(pass.from) * (real.size + block_bytes)

  require has_needles(real, width),
    knitted.size == 2 * (real.size + block_bytes),
    pass.padded.size >= slack + real.size

  claim (every i in 0..real.size {
    (chosen_at(pass.padded[slack..], real, i) & knitted[start + i]) == 0
  })
    == every needle in 0..2 * width {
      not (pass.selects(needle, width) and has_from(pass.from, knitted, width, needle))
    }

  overlap = range_list(0, real.size)
    .map(i => chosen_at(pass.padded[slack..], real, i) & byte_at(knitted, start + i))
  prove every i in 0..real.size {
    overlap[i] == chosen_at(pass.padded[slack..], real, i) & knitted[start + i]
  }

  prove every i in 0..8 * real.size {
    is_set(overlap, i)
      == (i < 2 * width
        and pass.selects(bit_of(i, width, pass.from), width)
        and has_from(pass.from, knitted, width, bit_of(i, width, pass.from)))
  }

  prove every needle in 0..2 * width {
    is_set(overlap, bit_of(needle, width, pass.from))
      == (pass.selects(needle, width) and has_from(pass.from, knitted, width, needle))
  }
}

proof fn clear_has_no_bits(bytes: [u8]) {
  claim is_clear(bytes) == every i in 0..8 * bytes.size { not is_set(bytes, i) }
}

proof fn both_sides_add_up(passes: [Pass], width: Int) {
  claim every needle in 0..2 * width {
    stitches_on(needle, width, passes)
      == stitches_from(:left, needle, width, passes) + stitches_from(:right, needle, width, passes)
  }
}

// Byte i of the passes from the right, once they're turned around.
spec fn turned_at(knitted: [u8], width: Size, i: Int) -> u8 {
  at = knitted.size / 2 + width / 4 - 1 - i
  u8.wrap(((u16(byte_at(knitted, at + 1)) << 8) | u16(byte_at(knitted, at))) >> (2 * (width % 4)))
    .reverse_bits()
}

spec fn missed_at(working: [u8], knitted: [u8], width: Size, i: Int) -> u8 {
  byte_at(working, i) & ~(byte_at(knitted, i) | turned_at(knitted, width, i))
}

spec fn stray_at(working: [u8], knitted: [u8], width: Size, i: Int) -> u8 {
  ~byte_at(working, i) & (byte_at(knitted, i) | turned_at(knitted, width, i))
}

spec fn doubled_at(knitted: [u8], width: Size, i: Int) -> u8 {
  byte_at(knitted, i) & turned_at(knitted, width, i)
}

proof fn turned_has_needle(knitted: [u8], width: Size, needle: Int) {
  require needle >= 0
  claim has_bit(turned_at(knitted, width, needle / 8), needle % 8)
      == has_from(:right, knitted, width, needle) by {
    cases width % 4, needle % 8
  }
}

proof fn bytes_show_needles(working: [u8], knitted: [u8], width: Size) {
  require is_on_bed(working, width),
    knitted.size == 2 * (working.size + block_bytes),
    is_within_bed(knitted, width)
  claim (every i in 0..working.size { missed_at(working, knitted, width, i) == 0 })
    == every needle in 0..2 * width {
      not is_set(working, needle) or has_either(knitted, width, needle)
    }

  claim (every i in 0..working.size { stray_at(working, knitted, width, i) == 0 })
    == every needle in 0..2 * width {
      is_set(working, needle) or not has_either(knitted, width, needle)
    }

  claim (every i in 0..working.size { doubled_at(knitted, width, i) == 0 })
    == every needle in 0..2 * width {
      not has_from(:left, knitted, width, needle) or not has_from(:right, knitted, width, needle)
    }

  missed = range_list(0, working.size).map(i => missed_at(working, knitted, width, i))
  stray = range_list(0, working.size).map(i => stray_at(working, knitted, width, i))
  doubled = range_list(0, working.size).map(i => doubled_at(knitted, width, i))
  prove every i in 0..working.size {
    missed[i] == missed_at(working, knitted, width, i)
      and stray[i] == stray_at(working, knitted, width, i)
      and doubled[i] == doubled_at(knitted, width, i)
  }

  prove every i in 0..8 * working.size {
    is_set(missed, i)
        == (i < 2 * width and is_set(working, i) and not has_either(knitted, width, i))
      and is_set(stray, i)
        == (i < 2 * width and not is_set(working, i) and has_either(knitted, width, i))
      and is_set(doubled, i)
        == (i < 2 * width
          and has_from(:left, knitted, width, i)
          and has_from(:right, knitted, width, i))
  } by {
    turned_has_needle(knitted, width, i)
    prove i < 2 * width or not is_set(working, i)
    prove i < 2 * width
      or not has_from(:left, knitted, width, i) and not has_from(:right, knitted, width, i)
  }

  clear_has_no_bits(missed)
  clear_has_no_bits(stray)
  clear_has_no_bits(doubled)
}
