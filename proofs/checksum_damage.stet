// Why two flipped bits, or any damage within 32 bits, always leave a different remainder.

part of checksum

const longest_frame_bits = 8 * 65_535

// One flipped bit leaves the polynomial as the difference between two registers. A second could
// only cancel it once it had been shifted into a lone highest bit, which takes at least this many
// bits.
type SafeDistance { bits: Size }
  claim every count in 0..@bits { shifted(polynomial, count) != 0x8000_0000 }

// The build tries every distance that a frame has room for.
const safe_distance = try_distances(longest_frame_bits)

fn try_distances(limit: Size) -> SafeDistance {
  var register = polynomial
  for done in 0..limit {
    invariant register == shifted(polynomial, done)

    if register == 0x8000_0000 { return SafeDistance { bits: done } }
    register = add_bit(register, false)
  }

  SafeDistance { bits: limit }
}

proof fn a_frame_is_too_short_to_cancel(distance: SafeDistance, count: Int) {
  require 0 <= count < distance.bits

  claim shifted(polynomial, count) != 0x8000_0000
}

// How two registers differ after taking this many bits of a and of b.
spec fn difference(register: u32, a: [Bool], b: [Bool], count: Int) -> u32 {
  require 0 <= count <= a.size, count <= b.size

  divide(register, a[..count]) ^ divide(register, b[..count])
}

proof fn steps_are_linear(a: u32, b: u32, a_bit: Bool, b_bit: Bool) {
  claim step(a, a_bit) ^ step(b, b_bit) == step(a ^ b, a_bit != b_bit) by bits
}

proof fn a_difference_steps(register: u32, a: [Bool], b: [Bool], at: Int) {
  require 0 <= at < a.size, b.size == a.size

  claim difference(register, a, b, at + 1) == step(difference(register, a, b, at), a[at] != b[at])

  steps_are_linear(divide(register, a[..at]), divide(register, b[..at]), a[at], b[at])
}

proof fn equal_bits_shift_the_difference(register: u32, a: [Bool], b: [Bool], from: Int, to: Int) {
  require 0 <= from <= to <= a.size, b.size == a.size, every at in from..to { a[at] == b[at] }
  decreases to - from

  spec before = difference(register, a, b, from)

  claim difference(register, a, b, to) == shifted(before, to - from)
  claim (difference(register, a, b, to) == 0) == (before == 0)

  if to > from {
    equal_bits_shift_the_difference(register, a, b, from, to - 1)
    a_difference_steps(register, a, b, to - 1)
  }
}

proof fn a_damaged_word_shows(register: u32, a: [Bool], b: [Bool], start: Int) {
  spec end = start + 32

  require 0 <= start, end <= a.size, b.size == a.size
  require a[..start] == b[..start], a[start..end] != b[start..end]

  claim difference(register, a, b, end) != 0

  dividing_adds_up(register, a[..start], a[start..end])
  a_word_shows_in_the_register(divide(register, a[..start]), a[start..end], b[start..end])
  prove divide(register, a[..end]) != divide(register, b[..end])
}

pub proof fn small_damage_shows(register: u32, sent: [Bool], heard: [Bool], first: Int, last: Int) {
  require 32 <= sent.size <= longest_frame_bits, has_small_damage(sent, heard, first, last)

  claim divide(register, sent) != divide(register, heard)

  if last - first < 32 {
    spec start = min(first, sent.size - 32)
    a_damaged_word_shows(register, sent, heard, start)
    equal_bits_shift_the_difference(register, sent, heard, start + 32, sent.size)
  } else {
    a_difference_steps(register, sent, heard, first)

    // The first flip leaves the polynomial.
    prove difference(register, sent, heard, first + 1) == polynomial
    equal_bits_shift_the_difference(register, sent, heard, first + 1, last)
    a_frame_is_too_short_to_cancel(safe_distance, last - first - 1)

    // This is the only difference that the second could cancel.
    prove difference(register, sent, heard, last) != 0x8000_0000
    a_difference_steps(register, sent, heard, last)
    equal_bits_shift_the_difference(register, sent, heard, last + 1, sent.size)
  }

  // Without these, the search takes many times as long.
  prove difference(register, sent, heard, sent.size) != 0
  prove sent[..sent.size] == sent and heard[..sent.size] == heard
}
