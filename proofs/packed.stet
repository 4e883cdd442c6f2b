// Why loads and shifts of whole words move each bit to the right place.

part of packed

spec fn byte_of(word: u64, index: Int) -> u8 {
  require 0 <= index < 8

  u8.wrap(word >> (56 - 8 * index))
}

// The byte that starts this many bits into the first of two.
spec fn straddling(high: u8, low: u8, shift: Int) -> u8 {
  require 1 <= shift <= 7

  (high <<% shift) | (low >> (8 - shift))
}

// Whether the output's first count bytes are the input's, moved up by some bits.
spec fn is_shifted(output: [u8], input: [u8], shift: Int, count: Int) -> Bool {
  1 <= shift <= 7
    and count <= output.size < input.size
    and every i in 0..count { output[i] == straddling(input[i], input[i + 1], shift) }
}

proof fn top_of_a_word(word: u64, count: Int) {
  require 1 <= count <= 32

  spec top = u32(word >> 32) >> (32 - count)

  claim u64(top) >> count == 0 by bits
  claim every k in 0..count { has_bit(top, count - 1 - k) == has_bit(word, 63 - k) }
}

proof fn bytes_of_a_load(bytes: [u8], first: Int, index: Int) {
  require 0 <= first, first + 8 <= bytes.size, 0 <= index < 8

  claim byte_of(bytes.load_be64(first), index) == bytes[first + index]
}

proof fn bit_of_a_byte(word: u64, k: Int) {
  require 0 <= k < 64

  claim has_bit(word, 63 - k) == has_bit(byte_of(word, k / 8), 7 - k % 8) by bits
}

proof fn bit_of_a_load(bytes: [u8], first: Int, k: Int) {
  require 0 <= first, first + 8 <= bytes.size, 0 <= k < 64

  claim has_bit(bytes.load_be64(first), 63 - k) == bit_at(bytes, 8 * first + k)

  bit_of_a_byte(bytes.load_be64(first), k)
}

proof fn bit_of_a_shift(word: u64, next: u8, shift: Int, k: Int) {
  require 0 <= shift < 8, 0 <= k < 64

  claim has_bit(word <<% shift, 63 - k) == has_bit(word, 63 - (k + shift)) by bits
  claim has_bit((word <<% shift) | (u64(next) >> (8 - shift)), 63 - k)
    == if k + shift < 64 {
      has_bit(word, 63 - (k + shift))
    } else {
      has_bit(next, 71 - (k + shift))
    } by bits
}

proof fn bit_of_a_word(bytes: [u8], at: Int, k: Int) {
  require 0 <= at, at / 8 + 8 < bytes.size, 0 <= k < 64

  spec loaded = bytes.load_be64(at / 8)
  spec next = bytes[at / 8 + 8]

  claim has_bit((loaded <<% (at % 8)) | (u64(next) >> (8 - at % 8)), 63 - k)
    == bit_at(bytes, at + k)

  bit_of_a_shift(loaded, next, at % 8, k)
  if k + at % 8 < 64 { bit_of_a_load(bytes, at / 8, k + at % 8) }
}

proof fn bytes_of_a_swap(word: u64, index: Int) {
  require 0 <= index < 8

  claim byte_of(word.swap_bytes(), index) == u8.wrap(word >> (8 * index)) by bits
}

proof fn bit_of_a_last_word(bytes: [u8], at: Int, k: Int) {
  require 0 <= at < 8 * bytes.size, at / 8 + 8 >= bytes.size, 0 <= k < 64

  spec loaded = bytes[at / 8..].load_le64_padded()
  spec place = k + at % 8

  claim has_bit(loaded.swap_bytes() <<% (at % 8), 63 - k) == bit_at(bytes, at + k)

  bit_of_a_shift(loaded.swap_bytes(), 0, at % 8, k)
  if place < 64 {
    bit_of_a_byte(loaded.swap_bytes(), place)
    bytes_of_a_swap(loaded, place / 8)
    prove (at + k) / 8 == at / 8 + place / 8 and (at + k) % 8 == place % 8
    prove byte_of(loaded.swap_bytes(), place / 8) == (bytes.get((at + k) / 8) else 0)
  }
}

proof fn byte_of_a_shift(word: u64, next: u8, shift: Int, index: Int) {
  require 1 <= shift <= 7, 0 <= index < 8

  spec low = if index < 7 { byte_of(word, index + 1) } else { next }

  claim byte_of((word <<% shift) | u64(next >> (8 - shift)), index)
    == straddling(byte_of(word, index), low, shift) by bits
}

proof fn a_word_shifts_eight_bytes(before: [u8], after: [u8], input: [u8], shift: Int, done: Int) {
  require 0 <= done, done + 8 <= before.size, is_shifted(before, input, shift, done)
  require after.size == before.size, after[..done] == before[..done]
  require after.load_be64(done)
    == (input.load_be64(done) <<% shift) | u64(input[done + 8] >> (8 - shift))

  claim is_shifted(after, input, shift, done + 8)

  prove every i in done..done + 8 { after[i] == straddling(input[i], input[i + 1], shift) } by {
    bytes_of_a_load(after, done, i - done)
    byte_of_a_shift(input.load_be64(done), input[done + 8], shift, i - done)
  }
}

proof fn shifted_bytes_have_shifted_bits(output: [u8], bytes: [u8], at: Int) {
  require 0 <= at, at / 8 + output.size < bytes.size
  require is_shifted(output, bytes[at / 8..at / 8 + output.size + 1], at % 8, output.size)

  claim every k in 0..8 * output.size { bit_at(output, k) == bit_at(bytes, at + k) }
}

pub proof fn runs_of_bits_join(bytes: [u8], start: Int, turn: Int, stop: Int) {
  require start <= turn <= stop

  claim bits(bytes, start, turn) + bits(bytes, turn, stop) == bits(bytes, start, stop)
}
