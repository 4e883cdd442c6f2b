// The 32 bits that start a frame. They're sent highest bit first:
//
//   16 bits  the payload's size in bytes
//   16 bits  the check, which makes the 32 bits a multiple of x^16 + x^12 + x^5 + 1
//
// All 32 are then XORed with a fixed mask. This is the core header of GFP (ITU-T G.7041).
//
// A window is any 32 consecutive bits of the wire, with the newest as its lowest bit.

pub const width = 32

const polynomial: u32 = 0x1_1021

// Without the mask, a silent wire would read as a run of empty frames. And since the code is
// cyclic, a header that had slipped by a bit would pass for another one, or be mended into it.
const mask: u32 = 0xb6ab_31e0

pub fn encode(size: u16) -> u32 {
  claim decode(result) == size

  shifted = u32(size) << 16
  (shifted | u32(remainder(shifted))) ^ mask
}

// Returns the payload's size, if the window is exactly a header.
pub fn decode(window: u32) -> u16? {
  if remainder(window ^ mask) == 0 { size_field(window) } else { none }
}

fn size_field(window: u32) -> u16 { u16((window ^ mask) >> 16) }

// Divides by the polynomial in a few shifts, with no table and no loop.
fn remainder(word: u32) -> u16 {
  claim result == long_division(word) by bits

  // Each bit of the quotient feeds back 4 and 11 places below itself. These are the shifts that add
  // up from those two in an odd number of ways.
  top = word >> 16
  quotient = top ^ (top >> 4) ^ (top >> 8) ^ (top >> 11) ^ (top >> 12)
  u16.wrap(word ^ quotient ^ (quotient <<% 5) ^ (quotient <<% 12))
}

// The schoolbook method, which only claims use.
fn long_division(word: u32) -> u32 {
  var rest = word
  for place in reverse 0..16 {
    if (rest >> (place + 16)) & 1 == 1 { rest ^= polynomial << place }
  }

  rest
}
