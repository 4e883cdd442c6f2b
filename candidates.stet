// The competing guesses at where the frames are. Each header that checks out predicts the bit at
// which the next one will end, and a candidate is a chain of headers whose predictions came true.
//
// They're kept in a ring with a slot for each bit that a frame can reach. So there's room for every
// candidate, and following any number of them takes constant time per bit.

pub type Candidates {
  // How many headers are in the chain that predicts each bit, or 0 if none does.
  chains: List<u8>,
  // The slot of the bit that was heard last.
  now: Size = 0,
  // Slots this far ahead or further are all 0, which saves clearing them.
  reach: Size = 0,
} where now < chains.size and reach <= chains.size
  claim every at, chain in @chains {
    chain == 0 or @now <= at < @now + @reach or at + @chains.size < @now + @reach
  }

pub fn Candidates.new(max_ahead: u32) -> Candidates {
  claim result.max_ahead() == max_ahead
  claim every ahead in 0..=max_ahead { result.chain_at(ahead) == 0 }

  Candidates { chains: List.filled(Int(max_ahead) + 1, u8(0)) }
}

pub fn Candidates.max_ahead(self) -> Size { @chains.size - 1 }

// Returns the length of the longest chain that expects a header to end this many bits from now.
pub fn Candidates.chain_at(self, ahead: Size) -> u8 {
  if ahead < @reach { @chains[slot(@now, ahead, @chains.size)] } else { 0 }
}

// Records a chain's prediction. Where two chains meet, they carry on as the longer one.
pub fn Candidates.predict(edit self, ahead: Size, chain: u8) {
  require ahead <= @max_ahead()

  claim @max_ahead() == (old self).max_ahead()
  claim @chain_at(ahead) == max(chain, (old self).chain_at(ahead))
  claim every other: Size {
    other == ahead or @chain_at(other) == (old self).chain_at(other)
  }

  at = slot(@now, ahead, @chains.size)
  @chains[at] = max(@chains[at], chain)
  @reach = max(@reach, ahead + 1)
}

// Moves on by some bits, and forgets the chains that are left behind.
pub fn Candidates.advance(edit self, count: Size) {
  claim @max_ahead() == (old self).max_ahead()
  claim every ahead: Size {
    if @chain_at(ahead) > 0 { ahead + count <= @max_ahead() }
  }

  claim every ahead in 0..=@max_ahead() - count {
    @chain_at(ahead) == (old self).chain_at(ahead + count)
  }

  if @reach == 0 { return }

  // Once the ring is empty, it doesn't matter how much further it turns.
  turn = min(count, @reach)
  end = @now + turn
  if count == 1 {
    @chains[@now] = 0  // This saves push_bit a call, and the registers that it would spill.
  } else {
    @chains[@now..min(end, @chains.size)].fill(0)
    if end > @chains.size { @chains[..end - @chains.size].fill(0) }
  }

  @now = slot(@now, turn, @chains.size)
  @reach -= turn
}

// Forgets every chain.
pub fn Candidates.clear(edit self) { @advance(@reach) }

fn slot(now: Size, ahead: Size, size: Size) -> Int {
  if now + ahead < size { now + ahead } else { now + ahead - size }
}
