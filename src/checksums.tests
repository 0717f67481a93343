import crc

test "a joined checksum is that of the joined bytes" (first: List<u8>, part: List<u8>, times: u16) {
  second = part.first_items(9).repeat(times)
  expect join(crc.crc32(0, first), crc.crc32(0, second), second.size)
    == crc.crc32(0, first + second)
}
