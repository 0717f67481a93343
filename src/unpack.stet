// The vector code that spreads a packed selection out to a byte for each stitch, from left to right
// whichever way its pass goes.

part proofs/unpack

import ./bits { bit_of }
import ./chart { Side }
import ./pass_file { Pass }
import ./source { slack }

// Stitches that are unpacked at once.
pub const block_stitches = 32

pub type Bed = front | back

// The number of this bed's needle in column x.
pub spec fn Bed.needle(self, x: Int) -> Int {
  if self is :front { 2 * x } else { 2 * x + 1 }
}

// How to find some needles in a pass from one side. A block's needles are among 16 bytes, which for
// block 0 start at `first` in the padded selection, and move by `step` for each block after it. Of
// those, stitch k has the `bits[k]` of byte `byte_of[k]`.
pub type Lanes { first: Size, step: i8, byte_of: [u8; block_stitches], bits: [u8; block_stitches] }

// Picks the needles of one bed, or of both.
pub fn Lanes.new(width: Size, from: Side, bed: Bed?) -> Lanes {
  claim if bed is some(one) { result.are_for(width, from, one) }

  // A returning pass meets each pair's back needle first.
  pair_bits: u8 = match bed {
    none => 3
    some(one) => if (one is :front) == (from is :left) { 1 } else { 2 }
  }

  first = if from is :left { 0 } else { (width - 1).floor_div(4) - 8 }
  var byte_of = [u8(0); block_stitches], bits = [u8(0); block_stitches]
  for k in 0..block_stitches {
    pair = if from is :left { k } else { width - 1 - k }
    byte_of[k] = u8(pair.floor_div(4) - first)
    bits[k] = pair_bits << (2 * pair.floor_mod(4))
  }

  Lanes { first: slack + first, step: if from is :left { 8 } else { -8 }, byte_of, bits }
}

// Sets each stitch to `show(its selected bits, what it was)`. The bits aren't shifted down.
// `padded` is a selection or a casting, and `stitches` is a row that's filled out to whole blocks.
pub inline fn Lanes.unpack(self, padded: [u8], edit stitches: [u8], show: fn(u8, u8) -> u8) {
  claim every x in 0..stitches.size / block_stitches * block_stitches {
    stitches[x] == show(@picked(padded, x), (old stitches)[x])
  }

  var byte_of = [u8(0); block_stitches], bits = [u8(0); block_stitches]
  for k in 0..block_stitches { byte_of[k] = @byte_of[k] }
  for k in 0..block_stitches { bits[k] = @bits[k] }
  (first, step) = (@first, Int(@step))
  for number in 0..stitches.size / block_stitches {
    invariant every x in 0..stitches.size {
      stitches[x]
        == if x < block_stitches * number {
          show(@picked(padded, x), (old stitches)[x])
        } else {
          (old stitches)[x]
        }
    }

    from = first + step * number
    bytes = padded[from..from + 16]
    var near = [u8(0); 16], picked = [u8(0); block_stitches]
    for k in 0..16 { near[k] = bytes[k] }
    for k in 0..block_stitches { picked[k] = near[byte_of[k] & 15] & bits[k] }

    for k in 0..block_stitches {
      stitches[block_stitches * number + k] = show(picked[k], stitches[block_stitches * number + k])
    }
  }
}

// One bed's stitches in the row that's being knitted. Both beds are seen from the front, so a
// column is the same needle pair in each.
pub type Face {
  pub readonly width: Size,
  pub readonly bed: ProofOnly<Bed>,
  lanes: [Lanes; 2],
  pub readonly stitches: List<u8>,
  pub readonly is_blank: Bool = true,
}
  claim @stitches.size == (@width + block_stitches - 1) / block_stitches * block_stitches
  claim @lanes[0].are_for(@width, :left, @bed) and @lanes[1].are_for(@width, :right, @bed)

pub fn Face.new(width: Size, bed: Bed) -> Face {
  claim result.width == width and result.bed == bed and result.is_blank

  Face {
    width,
    bed: proof_only(bed),
    lanes: [Lanes(width, :left, bed), Lanes(width, :right, bed)],
    stitches: List.filled(width.round_up(block_stitches), u8(0)),
  }
}

// Begins a row in which some columns may have no stitch. Those keep this ink.
pub inline fn Face.clear(edit self, ink: u8) {
  claim @width == old @width and @bed == old @bed and not @is_blank
  claim every x in 0..@width { @stitches[x] == ink }

  @stitches.fill(ink)
  @is_blank = false
}

// Unless the row was cleared, its first pass gets every stitch that no later pass takes. So it's
// only right if the machine agrees that each needle was knitted once.
pub inline fn Face.paint(edit self, pass: Pass, ink: u8) {
  claim @width == old @width and @bed == old @bed and not @is_blank
  claim every x in 0..@width {
    @stitches[x]
      == if old @is_blank or pass.selects(@bed.needle(x), @width) {
        ink
      } else {
        (old @stitches)[x]
      }
  } by {
    lanes_pick_needle(@lanes[Int(pass.from)], pass, @width, @bed, x)
  }

  if replace(edit @is_blank, false) {
    @lanes[Int(pass.from)].unpack(pass.padded, edit @stitches, (_, _) => ink)
  } else {
    @lanes[Int(pass.from)].unpack(pass.padded, edit @stitches, (bits, was) => if bits != 0 {
      ink
    } else {
      was
    })
  }
}

pub inline fn Face.finish_row(edit self) -> edit [u8] {
  @is_blank = true
  @stitches[..@width]
}
