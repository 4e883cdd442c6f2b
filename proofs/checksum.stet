// Why the table gives what the shift register does, and the residue shows that a check is right.

part of checksum

// A register after some zeros.
spec fn shifted(register: u32, count: Int) -> u32 {
  if count <= 0 { register } else { step(shifted(register, count - 1), false) }
}

pub proof fn dividing_adds_up(register: u32, early: [Bool], late: [Bool]) {
  decreases late.size

  claim divide(register, early + late) == divide(divide(register, early), late)

  if late.size > 0 { dividing_adds_up(register, early, late[..late.size - 1]) }
}

pub proof fn bytes_of_a_word(word: u32) {
  claim packed.bits(word.be_bytes(), 0, 32) == bits_of(word)
}

// Taking a word's highest bits is like adding them to the register and then taking zeros.
proof fn a_word_can_be_added_first(register: u32, word: u32, bits: [Bool]) {
  require bits.size <= 32, every k in 0..bits.size { bits[k] == has_bit(word, 31 - k) }
  decreases bits.size

  claim divide(register, bits)
    == shifted(register ^ word, bits.size) ^ u32.wrap(u64(word) << bits.size)

  if bits.size > 0 {
    a_word_can_be_added_first(register, word, bits[..bits.size - 1])
    one_bit_of_a_word(shifted(register ^ word, bits.size - 1), word, bits.size - 1)
  }
}

proof fn one_bit_of_a_word(register: u32, word: u32, done: Int) {
  require 0 <= done < 32

  claim step(register ^ u32.wrap(u64(word) << done), has_bit(word, 31 - done))
    == step(register, false) ^ u32.wrap(u64(word) << (done + 1)) by bits
}

proof fn a_byte_is_eight_steps(register: u32, bytes: [u8], start: Int, at: Int) {
  require 0 <= start <= at, at % 8 == 0, at + 8 <= 8 * bytes.size

  spec before = divide(register, packed.bits(bytes, start, at))
  spec byte = bytes[at / 8]

  claim divide(register, packed.bits(bytes, start, at + 8))
    == (before <<% 8) ^ byte_terms[(before >> 24) ^ u32(byte)]

  packed.runs_of_bits_join(bytes, start, at, at + 8)
  dividing_adds_up(register, packed.bits(bytes, start, at), packed.bits(bytes, at, at + 8))
  a_word_can_be_added_first(before, u32(byte) <<% 24, packed.bits(bytes, at, at + 8))
  the_table_shifts_a_byte(before, byte)
}

proof fn the_table_shifts_a_byte(register: u32, byte: u8) {
  spec word = u32(byte) <<% 24
  spec top = (register >> 24) ^ u32(byte)

  claim shifted(register ^ word, 8) ^ u32.wrap(u64(word) << 8) == (register <<% 8) ^ byte_terms[top]

  prove byte_terms[top] == shift_byte(top <<% 24)
  prove shifted(register ^ word, 8) == shift_byte(register ^ word)

  prove shift_byte(register ^ word) == (register <<% 8) ^ shift_byte(top <<% 24) by bits
}

// No two registers are ever shifted into the same one.
proof fn shifting_loses_nothing(a: u32, b: u32, count: Int) {
  decreases count

  claim (shifted(a, count) == shifted(b, count)) == (a == b)

  if count > 0 {
    shifting_loses_nothing(a, b, count - 1)
    a_step_loses_nothing(shifted(a, count - 1), shifted(b, count - 1), false)
  }
}

proof fn a_step_loses_nothing(a: u32, b: u32, bit: Bool) {
  claim (step(a, bit) == step(b, bit)) == (a == b) by bits
}

proof fn any_32_bits_are_a_word(bits: [Bool]) {
  require bits.size == 32

  claim bits == bits_of(stream.window_at(bits, 32))
}

// From one register, different runs of 32 bits lead to different registers.
proof fn a_word_shows_in_the_register(register: u32, a: [Bool], b: [Bool]) {
  require a.size == 32, b.size == 32

  claim (divide(register, a) == divide(register, b)) == (a == b)

  spec first = stream.window_at(a, 32)
  spec second = stream.window_at(b, 32)
  any_32_bits_are_a_word(a)
  a_whole_word_can_be_added_first(register, first)
  a_whole_word_can_be_added_first(register, second)
  shifting_loses_nothing(register ^ first, register ^ second, 32)
}

proof fn a_whole_word_can_be_added_first(register: u32, word: u32) {
  claim divide(register, bits_of(word)) == shifted(register ^ word, 32)

  a_word_can_be_added_first(register, word, bits_of(word))
}

proof fn a_right_check_leaves_the_residue(register: u32) {
  claim divide(register, bits_of(~register)) == residue

  a_whole_word_can_be_added_first(register, ~register)

  // A register and its check add up to all ones, so this is where the residue comes from.
  prove shifted(0xffff_ffff, 32) == residue
}

pub proof fn the_residue_shows_a_right_check(length: u16, bits: [Bool]) {
  claim is_intact(length, bits)
    == (bits.size >= 32 and divide(header_register(length), bits) == residue)

  if bits.size < 32 { return }
  spec payload = bits[..bits.size - 32]
  spec check = bits[bits.size - 32..]
  spec register = divide(header_register(length), payload)
  dividing_adds_up(0xffff_ffff, bits_of(header.encode(length)), payload)
  a_right_check_leaves_the_residue(register)
  a_word_shows_in_the_register(register, check, bits_of(~register))
}
