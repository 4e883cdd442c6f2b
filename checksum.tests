import ./wires

test "it gives the catalog's value for CRC-32/BZIP2" {
  expect ~add_bits(u32.max_value(), "123456789", 0, 72) == 0xfc89_1918
  expect wires.crc_32("123456789") == 0xfc89_1918
}

test "whole bytes add up to what their bits do, in any range" (register: u32, bytes: [u8; 4]) {
  bits = wires.unpack(bytes)
  for start in 0..=32 {
    var expected = register
    for end in start..=32 {
      expect add_bits(register, bytes, start, end) == expected
      if end < 32 { expected = add_bit(expected, bits[end]) }
    }
  }
}

test "a register that takes its own check comes to the residue" (register: u32) {
  expect add_bits(register, (~register).be_bytes(), 0, 32) == residue
}
