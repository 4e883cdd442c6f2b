// The four bytes that end a checked frame: the CRC-32/BZIP2 of its header and then its payload.
//
// A register holds the remainder of the bits so far, so it can take them as they come.

import ./header

// How many bytes a check takes.
pub const size = 4

const polynomial: u32 = 0x04c1_1db7

// What any register comes to once it has also taken its own check.
pub const residue: u32 = 0xc704_dd7b

// What each value of a register's highest byte leaves behind as it's shifted out.
const byte_terms: List<u32> = List.filled_by(256, byte => shift_byte(u32.wrap(byte) <<% 24))

// Returns the register after the header that gives this length.
pub fn after_header(length: u16) -> u32 {
  add_bits(u32.max_value(), header.encode(length).be_bytes(), 0, header.width)
}

pub fn add_bit(register: u32, bit: Bool) -> u32 {
  (register <<% 1) ^ if (register >> 31 == 1) != bit { polynomial } else { 0 }
}

// Adds the bits in start..end, where 0 is the highest bit of the first byte.
pub fn add_bits(register: u32, bytes: [u8], start: Size, end: Size) -> u32 {
  require start <= end <= 8 * bytes.size

  var sum = register, at = start
  while at < end {
    decreases end - at

    byte = bytes[at / 8]
    if at % 8 == 0 and end - at >= 8 {
      sum = (sum <<% 8) ^ byte_terms[(sum >> 24) ^ u32(byte)]
      at += 8
    } else {
      sum = add_bit(sum, (byte >> (7 - at % 8)) & 1 == 1)
      at += 1
    }
  }

  sum
}

fn shift_byte(register: u32) -> u32 {
  var shifted = register
  for _ in 0..8 { shifted = add_bit(shifted, false) }
  shifted
}
