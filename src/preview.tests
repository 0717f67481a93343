import ./backing { Backing }
import ./chart { Chart, Symbol, Yarn }
import ./deflate
import ./plain { Fabric }
import ./png { Picture }
import ./samples { Recipe }
import ./splitter

const one_pixel = Scale { width: 1, height: 1 }
const every_scale = [scales[0], scales[1], scales[2], one_pixel]

fn picture_of(file: [u8], scale: Scale) -> Picture {
  passes = Source.of_bytes(copy file)
  png.decode(draw(passes, survey.of(passes, :knitting, samples.alone(60)), scale))
}

test "each stitch is drawn in its yarn's color, with the back turned over" (recipe: Recipe) {
  design = Recipe { ..recipe, width: 1 + recipe.width % 12 }.chart()
  file = splitter.passes_of(design, :birdseye)
  fabric = plain.replay(file)
  for scale in every_scale {
    picture = picture_of(file, scale)
    for row in 0..design.height {
      for column in 0..design.width {
        down = margin + design.height - 1 - row
        behind = 2 * margin + 2 * design.width - 1 - column
        expect color_at(picture, margin + column, down, scale)
          == color_of(fabric.front, row, column)
        expect color_at(picture, behind, down, scale) == color_of(fabric.back, row, column)
      }
    }
  }
}

// Looks at the middle of a stitch's left leg.
fn color_at(picture: Picture, across: Int, down: Int, scale: Scale) -> [u8; 3] {
  x = across * scale.width + scale.width / 4
  y = down * scale.height + scale.height / 2 + scale.width / 4
  picture.palette[picture.pixels[y * picture.width + x]]
}

fn color_of(face: Chart, row: Int, column: Int) -> [u8; 3]? {
  face.yarns.first_where(yarn => yarn.symbol == face.row(row)[column])?.color
}

expect scale_for(406 * 304).width == 16
expect scale_for(1_000_000).width == 4
expect scale_for(1_000_000_000).width == 1

// The plain version, which sets every pixel.
fn plain_draw(fabric: Fabric, scale: Scale, background: [u8; 3] = gray) -> Picture {
  Chart { yarns, width, height, .. } = fabric.front
  shades = min(8, 255 / yarns.size)
  var palette: List<[u8; 3]> = [background], brightest = [u8(0); 256]
  for yarn in yarns {
    brightest[yarn.symbol] = u8(palette.size)
    for shade in 0..shades { palette.push(darken(yarn, shade, shades)) }
  }

  line_width = (2 * width + 3 * margin) * scale.width
  var pixels = List.filled(line_width * (height + 2 * margin) * scale.height, u8(0))
  dots = stitch_dots(scale, shades, line_width)
  for row in 0..height {
    top = (margin + height - 1 - row) * scale.height * line_width
    colors = concat([fabric.front.row(row), [0; margin], fabric.back.row(row).reversed()])
    for column, symbol in colors {
      if symbol == 0 or fabric.front.gap == symbol { continue }
      corner = top + (margin + column) * scale.width
      for dot in dots { pixels[corner + dot.offset] = brightest[symbol] + dot.shade }
    }
  }

  Picture { width: line_width, palette, pixels }
}

// A pixel of a stitch. `offset` is how far it is in the picture from the stitch's top left corner.
data Dot { offset: Int, shade: u8 }

// A stitch is a V of two rounded legs, whose point dips into the notch of the stitch below.
fn stitch_dots(scale: Scale, shades: Int, line_width: Int) -> List<Dot> {
  if scale.width == 1 { return [Dot { offset: 0, shade: 0 }] }

  var dots = List<Dot>()
  leg = scale.width / 2
  for y in 0..scale.height {
    for x in 0..scale.width {
      from_edge = min(x, scale.width - 1 - x)
      roundness = off_center(from_edge, leg) + off_center(y, scale.height)
      shade = min(roundness * roundness * shades / 22_000, shades - 1)
      dots.push(Dot { offset: (y + from_edge) * line_width + x, shade: u8(shade) })
    }
  }

  dots
}

fn expect_plain_pixels(design: Chart, pattern: Backing, scale: Scale) {
  file = splitter.passes_of(design, pattern)
  expect picture_of(file, scale) == plain_draw(plain.replay(file), scale)
}

test "the pixels match the plain version's" (recipe: Recipe, pattern: Backing, scale: u8) {
  expect_plain_pixels(recipe.chart(), pattern, every_scale[scale % 4])
}

test "a real chart's pixels match the plain version's" {
  expect_plain_pixels(
    chart.parse(each(samples.winter, samples.sweater_front)),
    :checks,
    every_scale[each(1..4)],
  )
}

test "a stitch isn't copied from beyond the window" {
  between = ".".repeat(deflate.max_distance / 4 + each(-2, -1, 0))
  design = chart.parse("yarn . #ffffff\nyarn x #000000\nchart\nx{between}x")
  expect_plain_pixels(design, :birdseye, scales[2])
}

test "a shaped piece's pixels match the plain version's" (
  recipe: Recipe,
  pattern: Backing,
  scale: u8,
) {
  design = recipe.shaped()
  file = plain.split(design, pattern)
  size = every_scale[scale % 4]
  background = checked_background(design.yarns.map(yarn => yarn.color), true, size)
  expect picture_of(file, size) == plain_draw(plain.replay(file), size, background)
}

test "a gap is paper on both faces, and the stitch above it is whole" {
  scale = each(every_scale)
  picture =
    picture_of(plain.split(chart.parse("yarn x #1d3557\ngap .\nchart\nxx\nx."), :stripes), scale)
  expect color_at(picture, margin + 1, margin + 1, scale) == paper
  expect color_at(picture, 2 * margin + 2, margin + 1, scale) == paper
  expect picture.pixels.count(pixel => pixel != 0) == 6 * scale.width * scale.height
}

fn looks_alike(first: [u8; 3], second: [u8; 3]) -> Bool {
  [0, 1, 2].all(i => (Int(first[i]) - Int(second[i])).abs() < 32)
}

test "a gray yarn doesn't look like the gap beside it" {
  file = plain.split(chart.parse("yarn g #8a8d91\ngap .\nchart\ng.\ngg"), :birdseye)
  picture = picture_of(file, one_pixel)
  yarn = color_at(picture, margin, margin, one_pixel)
  expect yarn == [0x8a, 0x8d, 0x91]
  expect not looks_alike(color_at(picture, margin + 1, margin, one_pixel), yarn)
}

const gray: [u8; 3] = [0x8a, 0x8d, 0x91]

// Checks the background of a fabric that lists these colors and shows the first, and returns it.
fn checked_background(colors: [[u8; 3]], is_shaped: Bool, scale: Scale) -> [u8; 3] {
  design = Chart {
    yarns: List.filled_by(colors.size, i => {
      Yarn { symbol: Symbol(u8('~' - i)), color: colors[i], start: :left }
    }),
    gap: if is_shaped { '!' } else { none },
    width: 1,
    height: 1,
    cells: ['~'],
  }

  background = color_at(picture_of(plain.split(design, :birdseye), scale), 0, 0, scale)
  if is_shaped and scale == one_pixel and colors.any(color => looks_alike(color, gray)) {
    expect not colors.any(color => looks_alike(color, background))
  } else {
    expect background == gray
  }

  background
}

test "the background is gray, unless a gap of one pixel would look like a yarn" (
  others: List<[u8; 3]>,
  offsets: [i8; 3],
  place: u8,
) {
  var colors = copy others.first_items(92), grayish = gray
  for i in 0..3 { grayish[i] = u8(Int(gray[i]) + Int(offsets[i]) % 40) }
  colors.insert(Int(place) % (colors.size + 1), grayish)
  for scale in every_scale {
    for is_shaped in [true, false] { _ = checked_background(colors, is_shaped, scale) }
  }
}

test "a yarn is near the gray up to a difference of 31" {
  var color = gray
  level = each(0..3)
  color[level] = u8(Int(gray[level]) + each(-32, -31, 31, 32))
  _ = checked_background([color], true, one_pixel)
}

test "a background is found even if each new yarn takes the last one" {
  var colors: List<[u8; 3]> = [gray]
  for _ in 0..93 { colors.push(checked_background(colors, true, one_pixel)) }
}
