// The four bytes that end a checked frame: the CRC-32/BZIP2 of its header and then its payload.
//
// A register holds the remainder of the bits so far, so it can take them as they come.

part proofs/checksum, proofs/checksum_damage

import ./header
import ./packed
import ./stream

// How many bytes a check takes.
pub const size = 4

const polynomial: u32 = 0x04c1_1db7

// What any register comes to once it has also taken its own check.
pub const residue: u32 = 0xc704_dd7b

// What each value of a register's highest byte leaves behind as it's shifted out.
const byte_terms: List<u32> = List.filled_by(256, byte => shift_byte(u32.wrap(byte) <<% 24))

// The usual shift register, a bit at a time. The polynomial is written out again here, so that a
// slip above can't change both.
pub spec fn divide(register: u32, bits: [Bool]) -> u32 {
  last = bits.last() else return register
  step(divide(register, bits[..bits.size - 1]), last)
}

pub spec fn step(register: u32, bit: Bool) -> u32 {
  if has_bit(register, 31) == bit { register <<% 1 } else { (register <<% 1) ^ 0x04c1_1db7 }
}

// A word's bits, from the highest.
pub spec fn bits_of(word: u32) -> [Bool] {
  opaque

  claim result.size == 32
  claim every k in 0..32 { result[k] == has_bit(word, 31 - k) }

  range_list(0, 32).map(k => has_bit(word, 31 - k))
}

// The check that goes after this payload, behind a header of this length.
pub spec fn check_of(length: u16, payload: [Bool]) -> u32 {
  ~divide(0xffff_ffff, bits_of(header.encode(length)) + payload)
}

// Whether the bits behind a header of this length are a payload and then its check.
pub spec fn is_intact(length: u16, bits: [Bool]) -> Bool {
  opaque

  bits.size >= 32 and bits[bits.size - 32..] == bits_of(check_of(length, bits[..bits.size - 32]))
}

// Whether these are the first and last bits that were flipped, and either they're the only ones or
// they're within 32 consecutive bits. For a single flipped bit they're the same.
pub spec fn has_small_damage(sent: [Bool], heard: [Bool], first: Int, last: Int) -> Bool {
  heard.size == sent.size
    and 0 <= first <= last < sent.size
    and heard[first] != sent[first]
    and heard[last] != sent[last]
    and every at in 0..sent.size {
      heard[at] == sent[at]
        or at == first
        or at == last
        or (first < at < last and last - first < 32)
    }
}

pub spec fn header_register(length: u16) -> u32 {
  divide(0xffff_ffff, bits_of(header.encode(length)))
}

// Returns the register after the header that gives this length.
pub fn after_header(length: u16) -> u32 {
  claim result == header_register(length)

  proof bytes_of_a_word(header.encode(length))
  add_bits(u32.max_value(), header.encode(length).be_bytes(), 0, header.width)
}

pub fn add_bit(register: u32, bit: Bool) -> u32 {
  claim result == step(register, bit) by bits

  (register <<% 1) ^ if (register >> 31 == 1) != bit { polynomial } else { 0 }
}

// Adds the bits in start..end, where 0 is the highest bit of the first byte.
pub fn add_bits(register: u32, bytes: [u8], start: Size, end: Size) -> u32 {
  require start <= end <= 8 * bytes.size

  claim result == divide(register, packed.bits(bytes, start, end))

  var sum = register, at = start
  while at < end {
    invariant start <= at <= end and sum == divide(register, packed.bits(bytes, start, at))
    decreases end - at

    byte = bytes[at / 8]
    if at % 8 == 0 and end - at >= 8 {
      proof a_byte_is_eight_steps(register, bytes, start, at)
      sum = (sum <<% 8) ^ byte_terms[(sum >> 24) ^ u32(byte)]
      at += 8
    } else {
      sum = add_bit(sum, (byte >> (7 - at % 8)) & 1 == 1)
      at += 1
    }
  }

  sum
}

fn shift_byte(register: u32) -> u32 {
  var shifted = register
  for _ in 0..8 { shifted = add_bit(shifted, false) }
  shifted
}
