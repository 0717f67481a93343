// The simulated machine's needles in work, for a shaped piece. Only a casting changes them.

import ./bits { is_set }
import ./machine { block_bytes, block_columns }
import ./pass_file { Casting, Fault, Header, Reader }
import ./source { Window, slack }
import ./unpack { Face }

// `needles` is laid out like a selection from the left, and filled out to the machine's blocks. A
// column's two needles are in work together.
pub type InWork { pub readonly width: Size, pub readonly needles: List<u8> }
  claim @needles.size == (@width + block_columns - 1) / block_columns * block_bytes
  claim every i in 0..8 * @needles.size { is_set(@needles, i) == (i < 2 * @width and @has(i / 2)) }

pub spec fn InWork.has(self, x: Int) -> Bool { is_set(@needles, 2 * x) }

// A piece starts with no needles in work.
pub fn InWork.new(width: Size) -> InWork {
  claim result.width == width and result.has_none()

  InWork { width, needles: List.filled(width.ceil_div(block_columns) * block_bytes, u8(0)) }
}

inline fn InWork.add(edit self, x: Size) {
  require x < @width

  @needles[x / 4] |= u8(3) << (2 * (x % 4))
}

// Takes the word of the row at offset `start`: before it, the needles in work were those that it
// knits, with its casting undone.
pub simd fn InWork.guess(window: Window, header: Header, start: Size) -> InWork {
  var reader = Reader(window, header, start), face = Face(header.width, :front)
  casting = reader.next_casting() catch _ { none }
  face.clear(0)
  loop {
    match reader.next_step() catch _ { break } {
      :pass(pass) => face.paint(pass, 1)
      :empty(_) => {}
      :end_of_row => break
    }
  }

  var before = InWork(header.width)
  for x, knitted in face.finish_row() {
    is_cast = casting is some(columns) and pair_at(columns.padded[slack..], x) != 0
    if (knitted == 1) != is_cast { before.add(x) }
  }

  before
}

inline fn pair_at(bytes: [u8], x: Size) -> u8 { (bytes[x / 4] >> (2 * (x % 4))) & 3 }

pub spec fn InWork.has_none(self) -> Bool {
  every x in 0..@width { not @has(x) }
}

pub inline fn InWork.is_empty(self) -> Bool {
  claim result == @has_none()

  @needles.all(byte => byte == 0)
}

// Whether these columns are a whole section, all of which has just been cast on.
spec fn InWork.is_on_air(self, casting: Casting, start: Int, end: Int) -> Bool {
  start < end
    and not @has(start - 1)
    and not @has(end)
    and every x in start..end { casting.casts_on(x) }
}

// Whether the machine can make this casting, and have `after` in work.
pub spec fn InWork.leads_to(self, casting: Casting, after: InWork) -> Bool {
  after.width == @width
    and (every x in 0..@width {
      (if @has(x) { not casting.casts_on(x) } else { not casting.casts_off(x) })
        and after.has(x) == (casting.casts_on(x) or @has(x) and not casting.casts_off(x))
    })
    and (@has_none() or not after.has_section_on_air(casting))
}

spec fn InWork.has_section_on_air(self, casting: Casting) -> Bool {
  any start in 0..@width {
    any end in 0..=@width { @is_on_air(casting, start, end) }
  }
}

// Only the bottom row starts with nothing in work, so only its sections need nothing beneath them.
pub simd fn InWork.cast(edit self, casting: Casting) {
  require casting.padded.size == (@width + 3) / 4 + 2 * slack
  require @width % 4 == 0 or (casting.padded[slack + @width / 4] >> (2 * (@width % 4))) == 0
  claim @width == old @width
  claim if succeeds { (old self).leads_to(casting, self) }

  // It's only refused for a fault that it has.
  claim if fails :cast_on_in_work {
    any x in 0..@width { casting.casts_on(x) and (old self).has(x) }
  }

  claim if fails :cast_off_out_of_work {
    any x in 0..@width { casting.casts_off(x) and not (old self).has(x) }
  }

  claim if fails :on_air { not (old self).has_none() and @has_section_on_air(casting) }

  columns = casting.padded[slack..casting.padded.size - slack]
  prove every x in 0..@width {
    casting.casts_on(x) == is_set(columns, 2 * x)
      and casting.casts_off(x) == is_set(columns, 2 * x + 1)
  }

  prove every i in 2 * @width..8 * columns.size { not is_set(columns, i) }

  if casts_any(columns, 0x55, @needles, is_in_work: true) { fail Fault.cast_on_in_work }
  if casts_any(columns, 0xaa, @needles, is_in_work: false) { fail Fault.cast_off_out_of_work }

  is_bottom = @is_empty()
  toggle(edit @needles, columns)
  if not is_bottom and @finds_section_on_air(casting) { fail Fault.on_air }
}

// Whether the casting has one of the `wanted` bits at a needle that's in work, or else out of it.
inline fn casts_any(columns: [u8], wanted: u8, needles: [u8], is_in_work: Bool) -> Bool {
  require columns.size <= needles.size
  claim result == any at in 0..8 * columns.size {
    is_set(columns, at) and has_bit(wanted, at % 8) and is_set(needles, at) == is_in_work
  }

  var found: u8 = 0
  for i, byte in columns {
    found |= byte & wanted & if is_in_work { needles[i] } else { ~needles[i] }
  }

  found != 0
}

// Moves both needles of each column that's cast, into work or out of it.
inline fn toggle(edit needles: [u8], columns: [u8]) {
  require columns.size <= needles.size
  claim every at in 0..8 * needles.size {
    is_set(needles, at)
      == (is_set(old needles, at)
        != (is_set(columns, at / 2 * 2) or is_set(columns, at / 2 * 2 + 1)))
  } by {
    cases at % 8  // This spares a long search.
  }

  for i, byte in columns {
    invariant every j in 0..needles.size {
      needles[j]
        == if j < i { (old needles)[j] ^ whole_pairs(columns[j]) } else { (old needles)[j] }
    }

    needles[i] ^= whole_pairs(byte)
  }
}

inline fn whole_pairs(byte: u8) -> u8 { byte | ((byte >> 1) & 0x55) | ((byte & 0x55) << 1) }

inline fn InWork.finds_section_on_air(self, casting: Casting) -> Bool {
  proved require every x in 0..@width {
    if casting.casts_on(x) { @has(x) }
  }

  claim result == @has_section_on_air(casting)

  columns = casting.padded[slack..]
  var x: Size = 0
  while x < @width {
    // No section that starts to the left of here is on air.
    invariant every first in 0..x {
      every last in 0..=@width { not @is_on_air(casting, first, last) }
    }

    // Few columns are cast on, so they're passed over four at a time.
    if (columns[x / 4] & 0x55) == 0 {
      prove every near in x..x / 4 * 4 + 4 { not casting.casts_on(near) }
      x = x / 4 * 4 + 4
      continue
    }

    start = x
    while x < @width and (pair_at(columns, x) & 1) == 1 {
      invariant start <= x <= @width and every earlier in start..x { casting.casts_on(earlier) }

      x += 1
    }

    prove x == @width or not casting.casts_on(x)
    if x > start and not @holds(start - 1) and not @holds(x) { return true }

    x += 1
  }

  false
}

inline fn InWork.holds(self, x: Int) -> Bool {
  claim result == @has(x)

  0 <= x < @width and pair_at(@needles, x) != 0
}
