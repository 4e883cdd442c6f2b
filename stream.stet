// How claims speak of a wire, which is a list of all the bits that a receiver will hear. Nothing in
// this file is built. A position counts the bits before it.

import ./header

// The 32 bits before this position.
pub spec fn window_at(wire: [Bool], end: Int) -> u32 {
  if 0 < end <= wire.size { (window_at(wire, end - 1) <<% 1) | u32(wire[end - 1]) } else { 0 }
}

// The body's size, if an exact header ends here.
pub spec fn size_at(wire: [Bool], end: Int) -> u16? {
  if 32 <= end <= wire.size { header.decode(window_at(wire, end)) } else { none }
}

// Whether these bits come next.
pub spec fn carries(wire: [Bool], at: Int, bits: [Bool]) -> Bool {
  0 <= at and at + bits.size <= wire.size and every k in 0..bits.size { wire[at + k] == bits[k] }
}

pub proof fn a_word_slides_the_window(wire: [Bool], at: Int, word: u64, count: Int) {
  require 0 <= at, 0 <= count <= 64, at + count <= wire.size
  require every k in 0..count { has_bit(word, 63 - k) == wire[at + k] }

  claim window_at(wire, at + count) == header.slid(window_at(wire, at), word, count)

  if count > 0 {
    a_word_slides_the_window(wire, at, word, count - 1)
    one_more_slide(window_at(wire, at), word, count)
  }
}

proof fn one_more_slide(window: u32, word: u64, count: Int) {
  require 1 <= count <= 64

  claim header.slid(window, word, count)
    == (header.slid(window, word, count - 1) <<% 1) | u32(has_bit(word, 64 - count)) by bits
}

pub proof fn a_number_slides_the_window(wire: [Bool], at: Int, number: u32, count: Int) {
  require 0 <= at, 1 <= count <= 32, at + count <= wire.size, u64(number) >> count == 0
  require every k in 0..count { has_bit(number, count - 1 - k) == wire[at + k] }

  spec before = window_at(wire, at)
  spec word = u64(number) <<% (64 - count)

  claim window_at(wire, at + count) == u32.wrap(u64(before) << count) | number
  claim if count == 32 { window_at(wire, at + count) == number }

  a_word_slides_the_window(wire, at, word, count)
  prove header.slid(before, word, count) == u32.wrap(u64(before) << count) | number by bits
}
