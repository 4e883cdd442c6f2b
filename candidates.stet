// The competing guesses at where the frames are. Each header that checks out predicts the bit at
// which the next one will end, and a candidate is a chain of headers whose predictions came true.
//
// They're kept in a ring with a slot for each bit that a frame can reach, if it fits. So there's
// room for every such candidate, and following any number of them takes constant time per bit. A
// ring for long frames would grow with skip_up_to, so those share one place beside it.

import ./header { max_frame_bits }
import ./ring { Distance, Ring }

pub type Candidates {
  pub readonly ring: Ring,
  // No chain is due this far ahead or further. While that's 0, the ring needn't be turned.
  reach: Size = 0,
  // The chain that was last followed through a long frame, and how far short of the reach it's due.
  // It's measured that way for speed, so that each bit only has to count down the reach. A second
  // count slowed push_bit by about 15%.
  long_chain: u8 = 0,
  long_margin: Size = 1,
} where reach <= max_frame_bits + 1 and long_margin >= 1
  claim every ahead: Size { ahead < @reach or @ring.chain_at(ahead) == 0 }

// Its ring has room for a frame of this many bits. Only a long frame's chain can be due later.
pub fn Candidates.new(max_fit_bits: Distance) -> Candidates {
  claim result.ring.max_ahead() == max_fit_bits
  claim every ahead: Size { result.chain_at(ahead) == 0 }
  claim result.long_wait() == 0

  Candidates { ring: Ring.new(max_fit_bits) }
}

// Returns the length of the longest chain that expects a header to end this many bits from now.
pub fn Candidates.chain_at(self, ahead: Size) -> u8 {
  if ahead >= @reach { return 0 }
  long = if ahead + @long_margin == @reach { @long_chain } else { 0 }
  max(long, @ring.chain_at(ahead))
}

// Returns how many more bits it takes for the place for a long frame to be free. That happens with
// the last bit of the header that's due after the frame, so that this header may be long too.
pub fn Candidates.long_wait(self) -> Size { max(@reach - @long_margin, 0) }

// Records a chain's prediction. Where two chains meet, they carry on as the longer one.
pub fn Candidates.predict(edit self, ahead: Size, chain: u8) {
  require ahead <= @ring.max_ahead()

  claim @ring.max_ahead() == (old @ring).max_ahead()
  claim @long_wait() == (old self).long_wait()
  claim @chain_at(ahead) == max(chain, (old self).chain_at(ahead))
  claim every other: Size {
    other == ahead or @chain_at(other) == (old self).chain_at(other)
  }

  @reach_past(ahead)
  @ring.predict(ahead, chain)
}

// Does the same for a chain whose latest frame is long, in place of the last such chain.
pub fn Candidates.predict_long(edit self, ahead: Distance, chain: u8) {
  require @long_wait() == 0, ahead > 0

  claim @ring.max_ahead() == (old @ring).max_ahead()
  claim @long_wait() == ahead
  claim @chain_at(ahead) == max(chain, (old self).chain_at(ahead))
  claim every other: Size {
    other == 0 or other == ahead or @chain_at(other) == (old self).chain_at(other)
  }

  @reach_past(ahead)
  @long_margin = @reach - ahead
  @long_chain = chain
}

// Moves on by some bits, and forgets the chains that are left behind.
pub fn Candidates.advance(edit self, count: Size) {
  claim @ring.max_ahead() == (old @ring).max_ahead()
  claim @long_wait() == max((old self).long_wait() - count, 0)
  claim every ahead: Size {
    if @chain_at(ahead) > 0 { ahead + count <= max_frame_bits }
  }

  claim every ahead in 0..=max_frame_bits - count {
    @chain_at(ahead) == (old self).chain_at(ahead + count)
  }

  if @reach == 0 { return }

  // Once the ring is empty, it doesn't matter how much further it turns.
  passed = min(count, @reach)
  if count == 1 { @ring.turn_by_one() } else { @ring.turn(passed) }
  @reach -= passed
}

// Forgets every chain, in constant time.
pub fn Candidates.clear(edit self) {
  claim @ring.max_ahead() == (old @ring).max_ahead()
  claim every ahead: Size { @chain_at(ahead) == 0 }
  claim @long_wait() == 0

  @ring.clear()
  @reach = 0
}

// Makes the reach cover a chain that's due this far ahead. The margin grows with it, so no chain
// moves. If the long frame's chain is already behind, its margin is cut to where it's just behind,
// or it would grow without end.
fn Candidates.reach_past(edit self, ahead: Size) {
  require ahead <= max_frame_bits

  growth = max(ahead + 1 - @reach, 0)
  @long_margin = min(@long_margin, @reach + 1) + growth
  @reach += growth
}
