// The lemmas behind header.stet and laws/header.stet.

part of header

proof fn flips_leave_their_own_remainder(size: u16, flips: u32) {
  claim syndrome(encode(size) ^ flips) == remainder(flips) by bits
}

proof fn the_check_is_linear(window: u32, flips: u32) {
  claim syndrome(window ^ flips) == syndrome(window) ^ remainder(flips) by bits
}

proof fn a_matching_flip_leaves_a_header(window: u32, place: Place) {
  spec flip = u32(1) << place

  require remainder(flip) == syndrome(window)

  claim window == encode(size_field(window ^ flip)) ^ flip

  the_check_is_linear(window, flip)
  prove decode(window ^ flip) == size_field(window ^ flip)
}

proof fn other_damage_is_refused(window: u32) {
  require syndrome(window) != 0 and is_no_single_flip(syndrome(window))

  claim is_refused(window)

  if flipped_place(syndrome(window)) is some(place) {
    prove not is_no_single_flip(remainder(u32(1) << place)) by bits
  }
}

// The rest shows why the 64 divisions that find_ends does side by side give each window's own
// remainder.

// The term of find_ends for this power of x, when some of the division's 16 steps are left.
spec fn term(earlier: u64, word: u64, left: Int, power: Int) -> u64 {
  require 0 <= left <= 16, 0 <= power < 32
  decreases 16 - left

  if left == 16 {
    unmask = u64(0) -% u64((mask >> power) & 1)
    return ((word >> power) | ((earlier <<% 1) <<% (63 - power))) ^ unmask
  }

  before = term(earlier, word, left + 1, power)
  if is_tap(power - left) { before ^ term(earlier, word, left + 1, left + 16) } else { before }
}

// Whether the polynomial has this power of x, apart from its highest.
spec fn is_tap(power: Int) -> Bool { power == 0 or power == 5 or power == 12 }

// Has a 1 for each window whose remainder has no power of x below this one.
spec fn zeros_below(earlier: u64, word: u64, power: Int) -> u64 {
  require 0 <= power <= 16

  if power == 0 { return u64.max_value() }
  zeros_below(earlier, word, power - 1) & ~term(earlier, word, 0, power - 1)
}

// One window's division, when some of its steps are left. The quotient builds up in the high half.
spec fn partly_divided(window: u32, left: Int) -> u32 {
  require 0 <= left <= 16

  top = (window ^ mask) >> 16
  quotient = ((top ^ (top >> 4) ^ (top >> 8) ^ (top >> 11) ^ (top >> 12)) >> left) <<% left
  window ^ mask ^ quotient ^ (quotient <<% 5) ^ (quotient <<% 12)
}

proof fn a_step_of_one_division(window: u32, left: Int, power: Int) {
  require 0 <= left < 16, 0 <= power < 32

  spec before = partly_divided(window, left + 1)

  claim has_bit(partly_divided(window, left), power)
    == (has_bit(before, power) != (is_tap(power - left) and has_bit(before, left + 16))) by bits
}

proof fn bit_of_two_words(a: u64, b: u64, place: Int) {
  require 0 <= place < 64

  claim has_bit(a ^ b, place) == (has_bit(a, place) != has_bit(b, place)) by bits
  claim has_bit(a & ~b, place) == (has_bit(a, place) and not has_bit(b, place)) by bits
}

proof fn terms_hold_each_division(earlier: u64, word: u64, count: Int, left: Int, power: Int) {
  require 1 <= count <= 64, 0 <= left <= 16, 0 <= power < 32
  decreases 16 - left

  spec window = slid(u32.wrap(earlier), word, count)

  claim has_bit(term(earlier, word, left, power), 64 - count)
    == has_bit(partly_divided(window, left), power)

  if left < 16 {
    spec leading = term(earlier, word, left + 1, left + 16)
    terms_hold_each_division(earlier, word, count, left + 1, power)
    terms_hold_each_division(earlier, word, count, left + 1, left + 16)
    a_step_of_one_division(window, left, power)
    bit_of_two_words(term(earlier, word, left + 1, power), leading, 64 - count)
  }
}

proof fn one_more_zero(rest: u32, power: Int) {
  require 1 <= power <= 16

  claim ends_in_zeros(rest, power)
    == (ends_in_zeros(rest, power - 1) and not has_bit(rest, power - 1)) by bits
}

spec fn ends_in_zeros(rest: u32, count: Int) -> Bool {
  require 0 <= count <= 16

  (rest >> count) <<% count == rest
}

proof fn zeros_hold_each_remainder(earlier: u64, word: u64, count: Int, power: Int) {
  require 1 <= count <= 64, 0 <= power <= 16

  spec rest = partly_divided(slid(u32.wrap(earlier), word, count), 0)

  claim has_bit(zeros_below(earlier, word, power), 64 - count) == ends_in_zeros(rest, power)

  if power > 0 {
    zeros_hold_each_remainder(earlier, word, count, power - 1)
    terms_hold_each_division(earlier, word, count, 0, power - 1)
    bit_of_two_words(
      zeros_below(earlier, word, power - 1),
      term(earlier, word, 0, power - 1),
      64 - count,
    )
    one_more_zero(rest, power)
  }
}

proof fn a_whole_division_leaves_the_syndrome(window: u32) {
  claim ends_in_zeros(partly_divided(window, 0), 16) == (syndrome(window) == 0) by bits
}

proof fn zero_remainders_mark_ends(earlier: u64, word: u64) {
  spec ends = zeros_below(earlier, word, 16)
  spec window = u32.wrap(earlier)

  claim marks_ends(ends, window, word)

  prove every count in 1..=64 {
    has_bit(ends, 64 - count) == (syndrome(slid(window, word, count)) == 0)
  } by {
    zeros_hold_each_remainder(earlier, word, count, 16)
    a_whole_division_leaves_the_syndrome(slid(window, word, count))
  }
}
