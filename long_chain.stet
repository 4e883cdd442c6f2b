// The one candidate that's being followed through a long frame. The ring of the others doesn't
// reach that far, and one that did would grow with skip_up_to.

pub type LongChain {
  // How many bits from now the header after the long frame will end.
  pub readonly ahead: Size = 0,
  // How many headers are in the chain, or 0 once that bit has gone by.
  length: u8 = 0,
}
  claim @length > 0 or @ahead == 0

pub fn LongChain.empty() -> LongChain { LongChain {} }

// Whether it can follow a header that has just ended, which may be the one that it was waiting for.
pub fn LongChain.is_free(self) -> Bool { @ahead == 0 }

// Returns the chain's length, if it expects a header to end this many bits from now, or else 0.
pub fn LongChain.chain_at(self, ahead: Size) -> u8 {
  if ahead == @ahead { @length } else { 0 }
}

pub fn LongChain.predict(edit self, ahead: Size, length: u8) {
  require @is_free() and length > 0

  @ahead = ahead
  @length = length
}

// Moves on by some bits, and forgets the chain if it's left behind.
pub fn LongChain.advance(edit self, count: Size) {
  if @length == 0 { return }
  if count <= @ahead { @ahead -= count } else { self = LongChain.empty() }
}
