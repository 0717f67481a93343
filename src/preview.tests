import ./samples { Recipe }
import ./splitter

test "each stitch is drawn in its yarn's color, with the back turned over" (recipe: Recipe) {
  design = Recipe { ..recipe, width: 1 + recipe.width % 12 }.chart()
  fabric = machine.replay(splitter.split(design, :birdseye).file)
  for scale in [scales[0], scales[1], scales[2], Scale { width: 1, height: 1 }] {
    picture = draw(fabric, scale)
    for row in 0..design.height {
      for column in 0..design.width {
        down = margin + design.height - 1 - row
        behind = 2 * margin + 2 * design.width - 1 - column
        expect picture.color_at(margin + column, down, scale) == color_of(fabric.front, row, column)
        expect picture.color_at(behind, down, scale) == color_of(fabric.back, row, column)
      }
    }
  }
}

// Looks at the middle of a stitch's left leg.
fn Picture.color_at(self, across: Int, down: Int, scale: Scale) -> [u8; 3] {
  x = across * scale.width + scale.width / 4
  y = down * scale.height + scale.height / 2 + scale.width / 4
  @palette[@pixels[y * @width + x]]
}

fn color_of(face: Chart, row: Int, column: Int) -> [u8; 3]? {
  face.yarns.first_where(yarn => yarn.symbol == face.row(row)[column])?.color
}

expect scale_for(406 * 304).width == 16
expect scale_for(1_000_000).width == 4
expect scale_for(1_000_000_000).width == 1
