// Draws a knitted fabric: its front on the left, and its back on the right, turned over.

import ./chart { Chart, Yarn }
import ./machine { Fabric }
import ./png

// The size of a stitch in pixels.
data Scale { width: Int, height: Int }

// A large fabric gets smaller stitches, down to a single pixel each.
const scales = [
  Scale { width: 16, height: 12 },
  Scale { width: 8, height: 6 },
  Scale { width: 4, height: 3 },
]

const comfortable_pixels = 32_000_000

// Around each face, in stitches.
const margin = 2
const paper: [u8; 3] = [0x8a, 0x8d, 0x91]

data Picture { width: Size, palette: List<[u8; 3]>, pixels: List<u8> }

// PNG can't describe a picture with a side of 2^31 pixels.
pub data TooLarge {}

pub fn to_png(fabric: Fabric) -> List<u8> {
  columns = 2 * fabric.front.width + 3 * margin
  rows = fabric.front.height + 2 * margin
  if max(columns, rows) > png.max_side { fail TooLarge {} }

  picture = draw(fabric, scale_for(columns * rows))
  png.encode(picture.width, picture.palette, picture.pixels)
}

fn scale_for(stitches: Int) -> Scale {
  scales.first_where(scale => stitches <= comfortable_pixels / (scale.width * scale.height))
    else Scale { width: 1, height: 1 }
}

fn draw(fabric: Fabric, scale: Scale) -> Picture {
  Chart { yarns, width, height, .. } = fabric.front
  shades = min(8, 255 / yarns.size)
  var palette: List<[u8; 3]> = [paper], brightest = [u8(0); 256]
  for yarn in yarns {
    brightest[yarn.symbol] = u8(palette.size)
    for shade in 0..shades { palette.push(darken(yarn, shade, shades)) }
  }

  line_width = (2 * width + 3 * margin) * scale.width
  var pixels = List.filled(line_width * (height + 2 * margin) * scale.height, u8(0))
  dots = stitch_dots(scale, shades, line_width)
  for row in 0..height {
    top = (margin + height - 1 - row) * scale.height * line_width
    colors = concat([fabric.front.row(row), [0; margin], fabric.back.row(row).reversed()])
    for column, symbol in colors {
      if symbol == 0 { continue }
      corner = top + (margin + column) * scale.width
      for dot in dots { pixels[corner + dot.offset] = brightest[symbol] + dot.shade }
    }
  }

  Picture { width: line_width, palette, pixels }
}

// Shade 0 is the yarn's own color, and the last is a little over half as bright.
fn darken(yarn: Yarn, shade: Int, shades: Int) -> [u8; 3] {
  percent = 100 - 45 * shade / (shades - 1)
  var color = yarn.color
  for edit level in color { level = u8(level * percent / 100) }
  color
}

// A pixel of a stitch. `offset` is how far it is in the picture from the stitch's top left corner.
data Dot { offset: Int, shade: u8 }

// A stitch is a V of two rounded legs, whose point dips into the notch of the stitch below.
fn stitch_dots(scale: Scale, shades: Int, line_width: Int) -> List<Dot> {
  if scale.width == 1 { return [Dot { offset: 0, shade: 0 }] }

  var dots = List<Dot>()
  leg = scale.width / 2
  for y in 0..scale.height {
    for x in 0..scale.width {
      from_edge = min(x, scale.width - 1 - x)
      roundness = off_center(from_edge, leg) + off_center(y, scale.height)
      shade = min(roundness * roundness * shades / 22_000, shades - 1)
      dots.push(Dot { offset: (y + from_edge) * line_width + x, shade: u8(shade) })
    }
  }

  dots
}

// The square of a pixel's distance from the middle of `size` pixels, as a percentage of the edge's.
fn off_center(at: Int, size: Int) -> Int { 100 * (2 * at + 1 - size).pow(2) / size.pow(2) }
