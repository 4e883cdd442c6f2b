// What a header's check can tell, of any 32 bits by themselves. laws/damage.stet has what that
// means for a lock.

part of header

pub proof fn rolling_keeps_the_syndrome(window: u32, bit: Bool) {
  claim roll(syndrome(window), window >> 31 == 1, bit)
    == syndrome((window <<% 1) | u32(bit)) by bits
}

pub proof fn every_header_checks_out(size: u16) { claim decode(encode(size)) == size }

pub proof fn one_flipped_bit_is_mended(size: u16, place: Int) {
  require 0 <= place < 32

  spec flip = u32(1) << place

  claim decode(encode(size) ^ flip) is none and mend(encode(size) ^ flip) == size

  flips_leave_their_own_remainder(size, flip)
  prove remainder(flip) != 0 by bits
  if flipped_place(remainder(flip)) is some(found) {
    prove if remainder(u32(1) << found) == remainder(flip) { found == place } by bits
  }

  prove encode(size) ^ flip ^ flip == encode(size) by bits
}

spec fn is_refused(window: u32) -> Bool { decode(window) is none and mend(window) is none }

pub proof fn two_flipped_bits_are_refused(size: u16, first: Int, second: Int) {
  require 0 <= first < second < 32

  spec flips = (u32(1) << first) | (u32(1) << second)

  claim is_refused(encode(size) ^ flips)

  flips_leave_their_own_remainder(size, flips)
  prove remainder(flips) != 0 and is_no_single_flip(remainder(flips)) by bits
}

// If a listener's clock loses or gains a few bits, it reads the next header too late or too early,
// along with some bits of a neighboring body.
pub proof fn a_slipped_header_is_refused(size: u16, slip: Int, neighbor: u8) {
  require 1 <= slip <= 6, neighbor >> slip == 0

  spec late = (encode(size) <<% slip) | u32(neighbor)
  spec early = (encode(size) >> slip) | (u32(neighbor) <<% (32 - slip))

  claim is_refused(late) and is_refused(early)

  prove syndrome(late) != 0 and is_no_single_flip(syndrome(late)) by bits
  prove syndrome(early) != 0 and is_no_single_flip(syndrome(early)) by bits

  // Neither syndrome is that of a header, or of one with a flipped bit.
  other_damage_is_refused(late)
  other_damage_is_refused(early)
}

// What's read in place of a header that comes after a gap, in which the wire stayed high or low.
pub spec fn after_gap(size: u16, gap: Int, is_high: Bool) -> u32 {
  require 1 <= gap <= 32

  idle: u64 = if is_high { 0xffff_ffff_0000_0000 } else { 0 }
  u32.wrap((idle | u64(encode(size))) >> gap)
}

// Such a window can pass for a header, but only if both that size and the real one are large.
pub proof fn a_gap_only_confuses_large_sizes(size: u16, gap: Int, is_high: Bool, taken: u16) {
  require 1 <= gap <= 32

  spec window = after_gap(size, gap, is_high)

  require (decode(window) else mend(window)) == taken

  claim size >= 827 and taken >= 2388

  prove if syndrome(window) == 0 { size >= 827 and size_field(window) >= 2388 } by bits
  if flipped_place(syndrome(window)) is some(place) {
    prove if syndrome(window) == remainder(u32(1) << place) {
      size >= 827 and size_field(window ^ (u32(1) << place)) >= 2388
    } by bits
  }
}
