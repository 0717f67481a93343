// The simulated machine's needles in work, for a shaped piece. Only a casting changes them.

import ./bits { is_set }
import ./pass_file { Casting, Fault, Header, Reader }
import ./source { Window, slack }
import ./unpack { Face }

// `needles` is laid out like a selection from the left, and filled out to the machine's blocks. A
// column's two needles are in work together.
pub type InWork { pub readonly width: Size, pub readonly needles: List<u8> }
  claim @needles.size == (@width + 127) / 128 * 32
  claim every i in 0..8 * @needles.size { is_set(@needles, i) == (i < 2 * @width and @has(i / 2)) }

pub spec fn InWork.has(self, x: Int) -> Bool { is_set(@needles, 2 * x) }

pub fn InWork.of(width: Size, has: fn(Size) -> Bool) -> InWork {
  claim result.width == width and every x in 0..width { result.has(x) == has(x) }

  var needles = List.filled((width + 127) / 128 * 32, u8(0))
  for x in 0..width {
    invariant every i in 0..8 * needles.size { is_set(needles, i) == (i < 2 * x and has(i / 2)) }

    if has(x) { needles[x / 4] |= u8(3) << (2 * (x % 4)) }
  }

  InWork { width, needles }
}

// Takes the word of the row at offset `start`: before it, the needles in work were those that it
// knits, with its casting undone.
pub simd fn InWork.guess(window: Window, header: Header, start: Size) -> InWork {
  var reader = Reader(window, header, start), face = Face(header.width, :front)
  casting = reader.next_casting() catch _ { none }
  face.clear(0)
  loop {
    match reader.next_step() catch _ { break } {
      :pass(pass) => face.paint(pass, 1)
      :empty(_) => {}
      :end_of_row => break
    }
  }

  knitted = face.finish_row()
  InWork.of(header.width, x => {
    is_cast = casting is some(columns) and pair_at(columns.padded[slack..], x) != 0
    (knitted[x] == 1) != is_cast
  })
}

inline fn pair_at(bytes: [u8], x: Size) -> u8 { (bytes[x / 4] >> (2 * (x % 4))) & 3 }

pub spec fn InWork.has_none(self) -> Bool {
  every x in 0..@width { not @has(x) }
}

pub inline fn InWork.is_empty(self) -> Bool {
  claim result == @has_none()

  @needles.all(byte => byte == 0)
}

// Whether these columns are a whole section, all of which has just been cast on.
spec fn InWork.is_on_air(self, casting: Casting, start: Int, end: Int) -> Bool {
  start < end
    and not @has(start - 1)
    and not @has(end)
    and every x in start..end { casting.casts_on(x) }
}

// Whether the machine can make this casting, and have `after` in work.
pub spec fn InWork.leads_to(self, casting: Casting, after: InWork) -> Bool {
  after.width == @width
    and (every x in 0..@width {
      (if @has(x) { not casting.casts_on(x) } else { not casting.casts_off(x) })
        and after.has(x) == (casting.casts_on(x) or @has(x) and not casting.casts_off(x))
    })
    and (@has_none() or not after.has_section_on_air(casting))
}

spec fn InWork.has_section_on_air(self, casting: Casting) -> Bool {
  any start in 0..@width {
    any end in 0..=@width { @is_on_air(casting, start, end) }
  }
}

// Only the bottom row starts with nothing in work, so only its sections need nothing beneath them.
pub simd fn InWork.cast(edit self, casting: Casting) {
  require casting.padded.size == (@width + 3) / 4 + 2 * slack
  require @width % 4 == 0 or (casting.padded[slack + @width / 4] >> (2 * (@width % 4))) == 0
  claim @width == old @width
  claim if succeeds { (old self).leads_to(casting, self) }

  // It's only refused for a fault that it has.
  claim if fails :cast_on_in_work {
    any x in 0..@width { casting.casts_on(x) and (old self).has(x) }
  }

  claim if fails :cast_off_out_of_work {
    any x in 0..@width { casting.casts_off(x) and not (old self).has(x) }
  }

  claim if fails :on_air { not (old self).has_none() and @has_section_on_air(casting) }

  columns = casting.padded[slack..casting.padded.size - slack]
  var on_in_work: u8 = 0, off_out_of_work: u8 = 0
  for i, byte in columns {
    on_in_work |= byte & 0x55 & @needles[i]
    off_out_of_work |= byte & 0xaa & ~@needles[i]
  }

  if on_in_work != 0 { fail Fault.cast_on_in_work }
  if off_out_of_work != 0 { fail Fault.cast_off_out_of_work }

  is_bottom = @is_empty()
  for i, byte in columns { @needles[i] ^= ((byte | (byte >> 1)) & 0x55) * 3 }

  if not is_bottom and @finds_section_on_air(casting) { fail Fault.on_air }
}

inline fn InWork.finds_section_on_air(self, casting: Casting) -> Bool {
  proved require every x in 0..@width {
    if casting.casts_on(x) { @has(x) }
  }

  claim result == @has_section_on_air(casting)

  columns = casting.padded[slack..]
  var x: Size = 0
  while x < @width {
    // Few columns are cast on, so they're passed over four at a time.
    if (columns[x / 4] & 0x55) == 0 {
      x = x / 4 * 4 + 4
      continue
    }

    start = x
    while x < @width and (pair_at(columns, x) & 1) == 1 { x += 1 }
    if x > start and not @holds(start - 1) and not @holds(x) { return true }
    x += 1
  }

  false
}

inline fn InWork.holds(self, x: Int) -> Bool {
  claim result == @has(x)

  0 <= x < @width and pair_at(@needles, x) != 0
}
