test "a whole file, worked by hand" {
  design = chart.parse("yarn . #ffffff left\nyarn x #1d3557 left\nchart\nxxxxx\nxx...\n")
  expect split(design, :birdseye) == Split {
    file: concat([
      "KNITPASS",
      u64(5).le_bytes(),
      u64(2).le_bytes(),
      [2, '.', 0xff, 0xff, 0xff, 'L', 'x', 0x1d, 0x35, 0x57, 'L'],
      // The front is xx... and the back is .x.x.
      ['>', '.', 0b0111_0010, 0b11, '<', 0, '>', 'x', 0b1000_1101, 0b00, '\n'],
      ['<', 'x', 0b1111_1111, 0b11, '\n'],
      u32(0xa7d535ac).le_bytes(),
    ]),
    passes: 3,
    empty_moves: 1,
  }
}
