// Charts for the tests of other modules.
import crc
import random
import ./chart { Chart, Symbol, Yarn }
import ./pace { Pace }
import ./pass_file { Damaged }
import ./source { Unreadable }

pub const winter: [u8] = embed "../examples/winter.chart"
pub const sweater_front: [u8] = embed "../examples/sweater_front.chart"

// A good chart that can't stand on its own top row.
pub const hook = "yarn a #ffffff\ngap .\nchart\na..\naaa\na.a\n"

// The yarns of most files that are built by hand.
pub const yarn_a = Yarn { symbol: 'a', color: [0, 0, 0], start: :left }
pub const yarn_b = Yarn { symbol: 'b', color: [255, 255, 255], start: :right }

// A recipe for a chart. Widths reach past several vectors, and each row uses only some of the
// yarns.
pub data Recipe { width: Width, yarn_count: YarnCount, height: Height, seed: u32 }
pub type Width = Int where 1 <= it <= 270
pub type Height = Int where 1 <= it <= 6
pub type YarnCount = Int where 1 <= it <= 94

pub fn Recipe.chart(self) -> Chart { @taller(1) }

// A chart that's this many times as tall.
pub fn Recipe.taller(self, times: Size) -> Chart {
  var rng = random.new(@seed)
  yarns = List.filled_by(@yarn_count, i => Yarn {
    symbol: Symbol(u8('~' - i)),
    color: [u8(rng.below(256)), u8(rng.below(256)), u8(rng.below(256))],
    start: if rng.below(2) == 0 { :left } else { :right },
  })

  var cells = List<u8>()
  for _ in 0..@height * times {
    palette = List.filled_by(1 + rng.below(@yarn_count), _ => yarns[rng.below(@yarn_count)].symbol)
    for _ in 0..@width { cells.push(palette[rng.below(palette.size)]) }
  }

  Chart { yarns, width: @width, height: @height * times, cells }
}

// The same chart with an outline. Each row is the one beneath with a few stretches cast on or off,
// and some are as full of holes as lace.
pub fn Recipe.shaped(self, times: Size = 1) -> Chart {
  var design = Recipe { ..self, yarn_count: min(@yarn_count, 93) }.taller(times)
  var rng = random.new(@seed), beneath = List.filled(@width, true)
  for number in 0..design.height {
    var row = copy beneath
    for _ in 0..rng.below(4) {
      (start, kind) = (rng.below(@width), rng.below(5))
      for x in start..min(start + 1 + rng.below(1 + @width / 2), @width) {
        row[x] = kind < 2 or kind == 2 and rng.below(2) == 0
      }
    }

    // Only the sections that have a stitch beneath them are kept.
    var kept = List.filled(@width, false)
    for x in 0..@width { kept[x] = row[x] and (beneath[x] or x > 0 and kept[x - 1]) }
    for x in reverse 0..@width - 1 { kept[x] = row[x] and (kept[x] or kept[x + 1]) }
    if kept.has(true) { beneath = kept }
    for x in 0..@width {
      if not beneath[x] { design.cells[number * @width + x] = '!' }
    }
  }

  Chart { ..design, gap: '!' }
}

// A change to a file. A `flip` is of one bit, and a `cut` takes a byte out.
pub type Damage = flip(at: u16, bit: u8) | set(at: u16, byte: u8) | cut(at: u16) | end(at: u16)

// If the file `is_sealed`, it gets a checksum to match, so that only its moves can give it away.
pub fn damage(take file: List<u8>, changes: [Damage], is_sealed: Bool) -> List<u8> {
  for change in changes.first_items(2) {
    if file.is_empty() { break }
    match change {
      :flip(at, bit) => file[Int(at) % file.size] ^= u8(1) << (bit % 8)
      :set(at, byte) => file[Int(at) % file.size] = "\n<>\0~} \r".get(byte % 16) else byte
      :cut(at) => file.remove(Int(at) % file.size)
      :end(at) => file.truncate(Int(at) % file.size)
    }
  }

  if is_sealed and file.size >= 4 {
    file.store_le32(file.size - 4, crc.crc32(0, file[..file.size - 4]))
  }

  file
}

// What a reader printed, or why it refused.
pub type Outcome = printed(List<u8>) | refused(Damaged)

pub fn outcome_of(read: fn() -> List<u8> fails Damaged | Unreadable) -> Outcome {
  :printed(read() catch Damaged(e) { return :refused(e) })
}

pub fn alone(part_size: Int) -> Pace { Pace { part_size, is_shared: false } }
