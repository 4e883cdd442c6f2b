// These were worked out with Python's binascii.crc_hqx.
test "headers match another implementation of the check" {
  expect header_for(0) == [0xb6, 0xab, 0x31, 0xe0]
  expect header_for(1) == [0xb6, 0xaa, 0x21, 0xc1]
  expect header_for(76) == [0xb6, 0xe7, 0xb8, 0xa8]
  expect header_for(256) == [0xb7, 0xab, 0x02, 0xd1]
  expect header_for(65_535) == [0x49, 0x54, 0x2c, 0xef]
}

test "a frame is its header and then its payload, with nothing escaped" {
  var wire: List<u8> = [7]
  append_frame(edit wire, [0xb6, 0xab, 0x31, 0xe0, 0])
  expect wire == [7, 0xb6, 0xae, 0x61, 0x45, 0xb6, 0xab, 0x31, 0xe0, 0]
}

test "a payload that's too long for a header is refused" {
  var wire = List<u8>()
  expect append_frame(edit wire, List.filled(65_536, u8(0))) fails TooLong { size: 65_536 }
  expect wire.is_empty()

  append_frame(edit wire, List.filled(65_535, u8(0)))
  expect wire.size == 65_539
}
