// Draws a knitted fabric: its front on the left, and its back on the right, turned over.

import ./bands { Bands, Stitch, margin }
import ./chart { Yarn }
import ./fabric
import ./pass_file { Header }
import ./png
import ./source { Source }
import ./survey { Survey }

// The size of a stitch in pixels.
data Scale { width: Size, height: Size }

// A large fabric gets smaller stitches, down to a single pixel each.
const scales = [
  Scale { width: 16, height: 12 },
  Scale { width: 8, height: 6 },
  Scale { width: 4, height: 3 },
]

const comfortable_pixels = 32_000_000

const paper: [u8; 3] = [0x8a, 0x8d, 0x91]

// Two colors are near if their red, green and blue each differ by less than this.
const apart = 32

// A spare paper's red, green and blue are each one of these. No level is near two of them.
const spare_levels: [u8; 5] = [0, 63, 126, 189, 252]

// No color is near two of these 125, and there are fewer yarns, so one is always near none.
const spare_papers: List<[u8; 3]> =
  List.filled_by(125, i => [spare_levels[i / 25], spare_levels[i / 5 % 5], spare_levels[i % 5]])

// PNG can't describe a picture with a side of 2^31 pixels.
pub data TooLarge {}

pub fn to_png(file: Source, checked: Survey) -> List<u8> {
  columns = 2 * checked.header.width + 3 * margin
  rows = checked.header.height + 2 * margin
  if max(columns, rows) > png.max_side { fail TooLarge {} }

  draw(file, checked, scale_for(columns * rows))
}

fn scale_for(stitches: Int) -> Scale {
  scales.first_where(scale => stitches <= comfortable_pixels / (scale.width * scale.height))
    else Scale { width: 1, height: 1 }
}

fn draw(file: Source, checked: Survey, scale: Scale) -> List<u8> {
  Header { yarns, width, height, .. } = checked.header
  shades = min(8, 255 / yarns.size)

  // The gap is no yarn, so it keeps the paper's ink.
  var palette: List<[u8; 3]> = [paper_for(checked.header, scale)], inks = [u8(0); 256]
  for yarn in yarns {
    inks[yarn.symbol] = u8(palette.size)
    for shade in 0..shades { palette.push(darken(yarn, shade, shades)) }
  }

  var picture = Bands(stitch_of(scale, shades), width, height, palette)
  blank = List.filled(width, u8(0))
  for _ in 0..margin { picture.add(blank, blank) }

  for segment in reverse checked.segments {
    window = segment.read(file)
    front = fabric.lines(window, checked.header, segment.rows, :front, inks)
    back = fabric.lines(window, checked.header, segment.rows, :back, inks)
    for line in 0..segment.rows {
      picture.add(front.chunk(line, width + 1)[..width], back.chunk(line, width + 1)[..width])
    }
  }

  for _ in 0..margin { picture.add(blank, blank) }

  picture.finish()
}

// A stitch of one pixel has no shading, so only its color tells it from a gap.
fn paper_for(header: Header, scale: Scale) -> [u8; 3] {
  if header.gap is none or scale.width > 1 or clearance(paper, header.yarns) >= apart {
    return paper
  }

  spare_papers.max_by(color => clearance(color, header.yarns)) else panic("there are spare papers")
}

// How far a color is from the nearest yarn's.
fn clearance(color: [u8; 3], yarns: [Yarn]) -> Int {
  var nearest = 255
  for yarn in yarns {
    var distance = 0
    for i in 0..3 {
      distance = max(distance, (Int(color[i]) - Int(yarn.color[i])).abs())
    }

    nearest = min(nearest, distance)
  }

  nearest
}

// Shade 0 is the yarn's own color, and the last is a little over half as bright.
fn darken(yarn: Yarn, shade: Int, shades: Int) -> [u8; 3] {
  percent = 100 - 45 * shade / (shades - 1)
  var color = yarn.color
  for edit level in color { level = u8(level * percent / 100) }
  color
}

// A stitch is a V of two rounded legs, whose point dips into the notch of the stitch below.
fn stitch_of(scale: Scale, shades: Int) -> Stitch {
  Scale { width, height } = scale
  if width == 1 { return Stitch { width, height, drops: [0], shades: [[0]] } }

  drops = List.filled_by(width, x => Size(min(x, width - 1 - x)))
  Stitch {
    width,
    height,
    drops,
    shades: List.filled_by(height, y => drops.map(from_edge => {
      roundness = off_center(from_edge, width / 2) + off_center(y, height)
      u8(min(roundness * roundness * shades / 22_000, shades - 1))
    })),
  }
}

// The square of a pixel's distance from the middle of `size` pixels, as a percentage of the edge's.
fn off_center(at: Int, size: Int) -> Int { 100 * (2 * at + 1 - size).pow(2) / size.pow(2) }
