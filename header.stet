// The 32 bits that start a frame. They're sent highest bit first:
//
//   16 bits  the size in bytes of the frame's body, which is its payload and any check after that
//   16 bits  the check, which makes the 32 bits a multiple of x^16 + x^12 + x^5 + 1
//
// All 32 are then XORed with a fixed mask. This is the core header of GFP (ITU-T G.7041).
//
// A window is any 32 consecutive bits of the wire, with the newest as its lowest bit.

part laws/header, proofs/header

pub const width = 32

const polynomial: u32 = 0x1_1021

// Without the mask, a silent wire would read as a run of empty frames. And since the code is
// cyclic, a header that had slipped by a bit would pass for another one, or be mended into it.
const mask: u32 = 0xb6ab_31e0

// What a bit adds to the syndrome once it has slid out of the window.
const leaving_term = times_x(remainder(1 << 31))

// The mask stays where it is as the bits slide past it, and this makes up for that.
const mask_term = times_x(remainder(mask)) ^ remainder(mask)

type Place = Int where 0 <= it < width

// No frame reaches further than this.
pub const max_frame_bits = 8 * 65_535 + width

// Returns how many bits there are from the end of one header to the end of the next.
pub fn frame_bits(size: u16) -> u32 { 8 * u32(size) + width }

pub fn encode(size: u16) -> u32 {
  claim size_field(result) == size and remainder(result ^ mask) == 0

  shifted = u32(size) << 16
  (shifted | u32(remainder(shifted))) ^ mask
}

// Returns the body's size, if the window is exactly a header.
pub fn decode(window: u32) -> u16? {
  claim if result is some(size) { window == encode(size) }

  prove window == encode(size_field(window)) ^ u32(syndrome(window)) by bits
  if syndrome(window) == 0 { size_field(window) } else { none }
}

// Returns the body's size, if the window is a header with exactly one bit flipped.
pub fn mend(window: u32) -> u16? {
  claim if result is some(size) { is_one_flip_from(window, encode(size)) }

  place = try flipped_place(syndrome(window))
  proof a_matching_flip_leaves_a_header(window, place)
  size_field(window ^ (u32(1) << place))
}

pub spec fn is_one_flip_from(window: u32, sent: u32) -> Bool {
  any place in 0..32 { window == sent ^ (u32(1) << place) }
}

// The remainder of a window, which is 0 for a header.
pub fn syndrome(window: u32) -> u16 { remainder(window ^ mask) }

// Returns a window's syndrome after it has slid by one bit, from its syndrome before.
pub fn roll(before: u16, leaving: Bool, entering: Bool) -> u16 {
  times_x(before) ^ (u16(entering) ^ (u16(leaving) * leaving_term) ^ mask_term)
}

// A window after it has slid over the highest count bits of a word.
pub spec fn slid(window: u32, word: u64, count: Int) -> u32 {
  require 0 <= count <= 64

  if count == 0 { return window }
  u32.wrap(((u64(window) <<% 1) <<% (count - 1)) | (word >> (64 - count)))
}

// Whether ends has a 1 at just those bits of a word that end a header.
pub spec fn marks_ends(ends: u64, window: u32, word: u64) -> Bool {
  every count in 1..=64 {
    has_bit(ends, 64 - count) == (syndrome(slid(window, word, count)) == 0)
  }
}

// Checks all 64 windows that end in each of some words of the wire, given the word before each.
// Returns words with a 1 wherever a header ends.
pub inline fn find_ends<n>(earlier: [u64; n], words: [u64; n]) -> [u64; n] {
  claim every k in 0..n { marks_ends(result[k], u32.wrap(earlier[k]), words[k]) } by {
    zero_remainders_mark_ends(earlier[k], words[k])
  }

  // These are long divisions side by side. Each term holds one bit of every window.
  var terms = [[u64(0); n]; width]
  for place in 0..width {
    invariant every done in 0..place {
      every k in 0..n { terms[done][k] == term(earlier[k], words[k], 16, done) }
    }

    unmask = u64(0) -% u64((mask >> place) & 1)
    for k in 0..n {
      terms[place][k] = ((words[k] >> place) | ((earlier[k] <<% 1) <<% (63 - place))) ^ unmask
    }
  }

  for place in reverse 0..16 {
    invariant every power in 0..width {
      every k in 0..n { terms[power][k] == term(earlier[k], words[k], place, power) }
    }

    for k in 0..n { terms[place + 12][k] ^= terms[place + 16][k] }
    for k in 0..n { terms[place + 5][k] ^= terms[place + 16][k] }
    for k in 0..n { terms[place][k] ^= terms[place + 16][k] }
  }

  var ends = [u64.max_value(); n]
  for place in 0..16 {
    invariant every k in 0..n { ends[k] == zeros_below(earlier[k], words[k], place) }

    for k in 0..n { ends[k] &= ~terms[place][k] }
  }

  ends
}

fn times_x(term: u16) -> u16 { (term <<% 1) ^ ((term >> 15) * u16.wrap(polynomial)) }

// Returns the place of the one bit that would leave this syndrome if it were flipped in a header.
// The check is linear, so a flipped bit leaves the remainder that it would have by itself.
fn flipped_place(damage: u16) -> Place? {
  claim if result is some(place) { remainder(u32(1) << place) == damage }
  claim if result is none { is_no_single_flip(damage) }

  for place in 0..width {
    if remainder(u32(1) << place) == damage { return place }
  }

  none
}

spec fn is_no_single_flip(damage: u16) -> Bool {
  every place in 0..32 { remainder(u32(1) << place) != damage }
}

fn size_field(window: u32) -> u16 { u16((window ^ mask) >> 16) }

// Divides by the polynomial in a few shifts, with no table and no loop.
fn remainder(word: u32) -> u16 {
  claim result == long_division(word) by bits

  // Each bit of the quotient feeds back 4 and 11 places below itself. These are the shifts that add
  // up from those two in an odd number of ways.
  top = word >> 16
  quotient = top ^ (top >> 4) ^ (top >> 8) ^ (top >> 11) ^ (top >> 12)
  u16.wrap(word ^ quotient ^ (quotient <<% 5) ^ (quotient <<% 12))
}

// The schoolbook method, which only claims use.
fn long_division(word: u32) -> u32 {
  var rest = word
  for place in reverse 0..16 {
    if (rest >> (place + 16)) & 1 == 1 { rest ^= polynomial << place }
  }

  rest
}
