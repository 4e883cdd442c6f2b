// The last 32 bits of the wire, with a check that's rolled along as they slide.

import ./header
import ./stream

pub type Window {
  pub readonly bits: u32,
  // How many more bits it takes to fill the window. Until then, some of its bits were never heard.
  pub readonly missing: u8,
  syndrome: u16,
}
  claim @syndrome == header.syndrome(@bits)

// Whether it holds what it would after sliding over this many bits of the wire.
pub spec fn Window.is_at(self, wire: [Bool], at: Int) -> Bool {
  @bits == stream.window_at(wire, at) and @missing == max(32 - at, 0)
}

pub fn Window.empty() -> Window {
  Window { bits: 0, missing: header.width, syndrome: header.syndrome(0) }
}

pub fn Window.holding(bits: u32) -> Window {
  Window { bits, missing: 0, syndrome: header.syndrome(bits) }
}

pub fn Window.slide(edit self, bit: Bool) {
  // One roll gives what a whole division of the new window would.
  proof header.rolling_keeps_the_syndrome(@bits, bit)
  @syndrome = header.roll(@syndrome, @bits >> 31 == 1, bit)
  @bits = (@bits <<% 1) | u32(bit)
  if @missing > 0 { @missing -= 1 }
}

// Slides by the highest count bits of a word, all at once.
pub fn Window.jump(edit self, word: u64, count: Size) {
  require 1 <= count <= 64

  claim @bits == header.slid(old @bits, word, count)
  claim @missing == max(old @missing - count, 0)

  kept = if count < 32 { @bits <<% count } else { 0 }
  @bits = kept | u32.wrap(word >> (64 - count))
  @syndrome = header.syndrome(@bits)
  @missing -= u8(min(count, @missing))
}

// Returns the body's size, if the window holds an exact header.
pub fn Window.decode(self) -> u16? {
  claim result == if @missing == 0 { header.decode(@bits) } else { none }

  if @syndrome == 0 and @missing == 0 { header.decode(@bits) } else { none }
}
