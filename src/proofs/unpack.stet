part of unpack

spec fn Lanes.are_for(self, width: Int, from: Side, bed: Bed) -> Bool {
  @step == (if from is :left { 8 } else { -8 }) and every k in 0..block_stitches {
    at = 8 * slack + bit_of(bed.needle(k), width, from)
    @byte_of[k] < 16 and at >= 0 and @first + @byte_of[k] == at / 8 and @bits[k] == 1 << (at % 8)
  }
}

// The bits that `unpack` finds for stitch x.
spec fn Lanes.picked(self, padded: [u8], x: Int) -> u8 {
  require x >= 0

  (padded.get(@first + @step * (x / block_stitches) + @byte_of[x % block_stitches] % 16) else 0)
    & @bits[x % block_stitches]
}

proof fn lanes_pick_needle(lanes: Lanes, pass: Pass, width: Int, bed: Bed, x: Int) {
  require lanes.are_for(width, pass.from, bed), 0 <= x < width
  claim (lanes.picked(pass.padded, x) != 0) == pass.selects(bed.needle(x), width)
}
