// Compresses a picture of two faces of stitches, without ever drawing its pixels.
//
// A band is the lines of pixels that go with one row of stitches. A pixel is its yarn's ink, which
// is a place in the palette, plus a shade. So once each line has had the line above subtracted, all
// of a band's stitches look alike, except where a stitch's top edge meets the stitch above. There
// the difference of their inks, the step, is added. Repeats are found once among a band's steps,
// and serve all of its lines. Paper has no shades, so along a shaped edge a band has several looks,
// and repeats are only found within a stretch of one.

import ./deflate { Code, Sums }
import ./png { Png }

// Around each face, in stitches.
pub const margin = 2

// The pixels of a stitch. Each column hangs `drops[x]` lines low, which is less than `height`.
// `shades` has a line for each of the `height` pixels of a column, from its top.
pub data Stitch { width: Size, height: Size, drops: List<Size>, shades: List<List<u8>> }

// A code for every line of a band: `shared`, or if that's empty, the line's own in that slot of
// `Pattern.literals`.
data Token { shared: Code = 0, slot: Size = 0 }

// A place's look has bit 0 set if it has a stitch, and bit 1 if the place above it has.
const look_count = 4

// What places with one look have in common.
type Cell {
  lines: List<List<Int>>,  // the filtered lines, before a step is added
  sums: List<Sums>,        // of each of those
  slots: [u16; 256],       // the first slot that spells it with each step, or 0
}

// Some of a face's columns, which all have one look.
data Stretch { look: u8, start: Size, end: Size }

// What bands have in common if they agree on where their row, and the row above, is paper.
type Pattern {
  cells: List<Cell>,              // for each look
  literals: List<Code>,           // for each slot, a code for each line
  stretches: [List<Stretch>; 2],  // for each face
  level: List<Token>,             // a line with no steps
  sums: Sums,                     // of a band with no steps
}

// Where each run of eight, two and one steps was last seen. These are never cleared, since a stale
// place is only a poor guess.
type Sightings { eights: [u32; 1024], twos: [u32; 256], ones: [u32; 256] }

// `above` has the inks of the last row, with its back turned over, and `looks` has the looks of its
// front. `steps` is scratch space.
pub type Bands {
  stitch: Stitch,
  width: Size,
  pattern: Pattern,
  above: [List<u8>; 2],
  looks: List<u8>,
  steps: [List<u8>; 2],
  seen: Sightings,
  tokens: List<Token>,
  sums: Sums,
  png: Png,
}

// Steps are compared this many at a time, so each list of them has this many to spare.
const word = 8

pub fn Bands.new(stitch: Stitch, width: Size, height: Size, palette: [[u8; 3]]) -> Bands {
  zeros = List.filled(width + word, u8(0))
  var bands = Bands {
    stitch,
    width,
    pattern: Pattern {
      cells: List.filled_by(look_count, look => stitch.cell(look)),
      literals: List.filled(stitch.height, Code(0)),
      stretches: [[], []],
      level: [],
      sums: Sums {},
    },
    above: [zeros, zeros],
    looks: List.filled(width, u8(0)),
    steps: [zeros, zeros],
    seen: Sightings { eights: [0; 1024], twos: [0; 256], ones: [0; 256] },
    tokens: [],
    sums: Sums {},
    png: Png(
      (2 * width + 3 * margin) * stitch.width,
      (height + 2 * margin) * stitch.height,
      palette,
    ),
  }

  bands.lay_out()
  bands
}

// The shade in a band's line `y`, which is -1 for the last line of the band above.
fn Stitch.shade(self, x: Int, y: Int, is_knitted: Bool, is_above_knitted: Bool) -> Int {
  is_drawn = if y < @drops[x] { is_above_knitted } else { is_knitted }
  if is_drawn { Int(@shades[(y - @drops[x]).floor_mod(@height)][x]) } else { 0 }
}

fn Stitch.cell(self, look: Int) -> Cell {
  (is_knitted, is_above_knitted) = ((look & 1) != 0, (look & 2) != 0)
  lines = List.filled_by(@height, y => List.filled_by(@width, x => {
    change =
      @shade(x, y, is_knitted, is_above_knitted) - @shade(x, y - 1, is_knitted, is_above_knitted)

    // On the top edge, the sum with the step is a byte as it stands. Between two stitches the
    // change is 0, as a column's ends have the same shade, and beside paper the sum is a whole
    // pixel's.
    if y == @drops[x] { change } else { change.floor_mod(256) }
  }))

  Cell { lines, sums: lines.map(line => Sums.of(line)), slots: [0; 256] }
}

// Makes the pattern for bands that have these `looks`.
fn Bands.lay_out(edit self) {
  var front = List<Stretch>(), at: Size = 0
  for run in @looks.chunks_by(look => look) {
    front.push(Stretch { look: run[0], start: at, end: at + run.size })
    at += run.size
  }

  back = front.reversed()
    .map(part => Stretch { ..part, start: @width - part.end, end: @width - part.start })
  @pattern.stretches = [front, back]

  var sums = Sums {}
  margin_sums = Sums { size: margin * @stitch.width }
  for y in 0..@stitch.height {
    sums = sums.then(Sums.of([png.up_filter])).then(margin_sums)
    for face in @pattern.stretches {
      for part in face {
        sums = sums.then(@pattern.cells[part.look].sums[y].repeated(part.end - part.start))
      }

      sums = sums.then(margin_sums)
    }
  }

  @pattern.sums = sums
  for edit steps in @steps { steps.fill(0) }
  @find_tokens()
  @pattern.level = @tokens
}

// Adds the next band down, given its row's inks as seen from the front. Paper's ink is 0, and both
// faces have it in the same columns.
pub fn Bands.add(edit self, front: [u8], back: [u8]) {
  require front.size == @width, back.size == @width

  // A stitch of one pixel has no shades, so all its looks are the same.
  if @stitch.width > 1 and take_looks(front, edit @looks) { @lay_out() }

  take_steps(front, edit @above[0][..@width], edit @steps[0][..@width])
  take_steps_turned(back, edit @above[1][..@width], edit @steps[1][..@width])
  @sums = @sums.then(@band_sums())
  @find_tokens()

  lines = @stitch.height
  lowest_step = @stitch.drops.max() else 0
  for y in 0..lines {
    tokens = if y <= lowest_step { @tokens[..] } else { @pattern.level[..] }
    literals = @pattern.literals[y..]
    for part in tokens.chunks(1 << 16) {
      @png.stream.put_each(part.size, i => part[i].shared | literals[part[i].slot])
      @png.limit_chunk()
    }
  }
}

pub fn Bands.finish(take self) -> List<u8> { (take @png).finish(@sums) }

// Moves the looks down a row, and returns whether any has changed.
simd fn take_looks(inks: [u8], edit looks: [u8]) -> Bool {
  require looks.size == inks.size

  var changes: u8 = 0
  for x in 0..inks.size {
    look = min(inks[x], 1) | ((looks[x] & 1) << 1)
    changes |= look ^ looks[x]
    looks[x] = look
  }

  changes != 0
}

simd fn take_steps(inks: [u8], edit above: [u8], edit steps: [u8]) {
  require above.size == inks.size, steps.size == inks.size

  for x in 0..inks.size { steps[x] = inks[x] -% above[x] }
  above.copy_from(inks)
}

simd fn take_steps_turned(inks: [u8], edit above: [u8], edit steps: [u8]) {
  require above.size == inks.size, steps.size == inks.size

  for x in 0..inks.size {
    ink = inks[inks.size - 1 - x]
    steps[x] = ink -% above[x]
    above[x] = ink
  }
}

// A step is added once in each of its stitch's columns, so its share of the sums is linear.
fn Bands.band_sums(self) -> Sums {
  margin_sums = Sums { size: margin }
  var steps = margin_sums
  for face in @steps {
    for part in face[..@width].chunks(4096) { steps = steps.then(sums_of(part)) }
    steps = steps.then(margin_sums)
  }

  columns = @stitch.width
  line_size = 1 + columns * steps.size
  var offsets = 0
  for x, drop in @stitch.drops { offsets += drop * line_size + 1 + x }

  moment = offsets * steps.total + columns * columns * steps.moment
  Sums {
    size: @pattern.sums.size,
    total: deflate.residue(@pattern.sums.total + columns * steps.total),
    moment: deflate.residue(@pattern.sums.moment + moment),
  }
}

// So few bytes can't overflow either sum.
simd fn sums_of(bytes: [u8]) -> Sums {
  require bytes.size <= 4096

  var total: u32 = 0, moment: u32 = 0
  for at in 0..bytes.size {
    total +%= u32(bytes[at])
    moment +%= u32(at) * u32(bytes[at])
  }

  Sums { size: bytes.size, total: deflate.residue(total), moment: deflate.residue(moment) }
}

// Sets `tokens` to a line of the band whose steps are in `steps`.
simd fn Bands.find_tokens(edit self) {
  @tokens.clear()
  columns = @stitch.width
  reach = deflate.max_distance / columns
  shortest = 4.ceil_div(columns)
  var waiting = deflate.literals([png.up_filter])
  for face in 0..2 {
    add_margin(edit @tokens, edit waiting, columns)
    steps = @steps[face][..]
    for number in 0..@pattern.stretches[face].size {
      stretch = @pattern.stretches[face][number]
      var at = stretch.start
      while at < stretch.end {
        (from, length) = @seen.find_repeat(steps, at, stretch.end, min(reach, at - stretch.start))
        if length >= shortest {
          deflate.repeat(length * columns, (at - from) * columns, code => {
            add_shared(edit @tokens, edit waiting, code)
          })

          at += length
        } else {
          if waiting != 0 { @tokens.push(Token { shared: replace(edit waiting, 0) }) }
          first = @pattern.first_slot(stretch.look, steps[at], @stitch)
          for part in 0..columns.ceil_div(deflate.literals_per_code) {
            @tokens.push(Token { slot: first + part * @stitch.height })
          }

          at += 1
        }
      }
    }
  }

  add_margin(edit @tokens, edit waiting, columns)
  @tokens.push(Token { shared: waiting })
}

// Shared codes wait until they fill a token, so that each line has fewer to write.
inline fn add_shared(edit tokens: List<Token>, edit waiting: Code, code: Code) {
  if deflate.size_of(waiting) + deflate.size_of(code) <= deflate.max_code_size {
    waiting = deflate.join(waiting, code)
  } else {
    tokens.push(Token { shared: replace(edit waiting, code) })
  }
}

const zero = deflate.literals([0])

inline fn add_margin(edit tokens: List<Token>, edit waiting: Code, columns: Size) {
  size = margin * columns
  if size <= deflate.min_repeat {
    for _ in 0..size { add_shared(edit tokens, edit waiting, zero) }
    return
  }

  add_shared(edit tokens, edit waiting, zero)
  deflate.repeat(size - 1, 1, code => add_shared(edit tokens, edit waiting, code))
}

inline fn Pattern.first_slot(edit self, look: u8, step: u8, stitch: Stitch) -> Size {
  if @cells[look].slots[step] == 0 { @spell(look, step, stitch) }
  @cells[look].slots[step]
}

fn Pattern.spell(edit self, look: u8, step: u8, stitch: Stitch) {
  @cells[look].slots[step] = u16(@literals.size)
  for start in 0..stitch.width by deflate.literals_per_code {
    count = min(deflate.literals_per_code, stitch.width - start)
    for y, line in @cells[look].lines {
      var bytes = [u8(0); deflate.literals_per_code]
      for i in 0..count {
        bytes[i] = u8.wrap(line[start + i]) +% if y == stitch.drops[start + i] { step } else { 0 }
      }

      @literals.push(deflate.literals(bytes[..count]))
    }
  }
}

// Returns an earlier place within `reach`, and how many steps from `at` up to `end` are the same
// as there.
inline fn Sightings.find_repeat(
  edit self,
  steps: [u8],
  at: Int,
  end: Int,
  reach: Int,
) -> (Int, Int) {
  ahead = steps.load_le64(at)
  eights = Int(replace(edit @eights[Int((ahead *% 0x9e37_79b9_7f4a_7c15) >> 54)], u32(at)))
  twos = Int(replace(edit @twos[Int(((ahead <<% 48) *% 0x9e37) >> 56)], u32(at)))
  ones = Int(replace(edit @ones[Int(ahead & 0xff)], u32(at)))

  // Each guess is scored as one number, so that choosing among them takes no branch.
  var best = 0
  for guess in [eights, twos, ones] {
    same = (steps.load_le64(guess) ^ ahead).trailing_zeros() / 8
    best = max(best, if u64.wrap(at - guess - 1) < u64(reach) { (same << 32) | guess } else { 0 })
  }

  var from = best & 0xffff_ffff, length = best >> 32
  if length == word and at + word < end {
    length += steps[at + word..end].common_prefix(steps[from + word..]).size
  }

  (from, min(length, end - at))
}
