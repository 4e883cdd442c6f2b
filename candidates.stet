// The competing guesses at where the frames are. Each header that checks out predicts the bit at
// which the next one will end, and a candidate is a chain of headers whose predictions came true.
//
// They're kept in a ring with a slot for each bit that a frame can reach, if it fits. So there's
// room for every such candidate, and following any number of them takes constant time per bit. A
// ring for long frames would grow with skip_up_to, so those share one place beside it.

import ./header { max_frame_bits }

type Distance = u32 where it <= max_frame_bits

// Forgetting every chain at once would take time that grows with the ring. So its blocks are only
// marked as stale, and each is wiped when it's next needed.
const block_size = 1024
const stale_words = 9  // These have a bit for each block of the largest ring.

pub type Candidates {
  // How many headers are in the chain that predicts each bit, or 0 if none does.
  chains: List<u8>,
  // The slot of the bit that was heard last.
  now: Size = 0,
  // No chain is due this far ahead or further, which saves clearing those slots.
  reach: Size = 0,
  // The slots of a stale block count as 0, whatever they hold.
  stale: [u64; stale_words] = [0; stale_words],
  // The chain that was last followed through a long frame, and how far short of the reach it's due.
  // Measured that way, it comes nearer with no work for each bit.
  long_chain: u8 = 0,
  long_margin: Size = 1,
} where now < chains.size <= max_frame_bits + 1 and reach <= max_frame_bits + 1 and long_margin >= 1
  claim every at, chain in @chains {
    chain == 0
      or is_stale(@stale, at)
      or @now <= at < @now + @reach
      or at + @chains.size < @now + @reach
  }

pub fn Candidates.new(max_ahead: Distance) -> Candidates {
  claim result.max_ahead() == max_ahead
  claim every ahead: Size { result.chain_at(ahead) == 0 }
  claim result.long_ahead() == -1

  Candidates { chains: List.filled(Int(max_ahead) + 1, u8(0)) }
}

pub fn Candidates.max_ahead(self) -> Size { @chains.size - 1 }

// Returns the length of the longest chain that expects a header to end this many bits from now.
pub fn Candidates.chain_at(self, ahead: Size) -> u8 {
  if ahead >= @reach { return 0 }
  long = if ahead == @long_ahead() { @long_chain } else { 0 }
  if ahead > @max_ahead() { return long }
  at = slot(@now, ahead, @chains.size)
  if is_stale(@stale, at) { long } else { max(long, @chains[at]) }
}

// Returns how many bits from now the header after a long frame is due, or -1 if none is.
pub fn Candidates.long_ahead(self) -> Int { max(@reach - @long_margin, -1) }

// Records a chain's prediction. Where two chains meet, they carry on as the longer one.
pub fn Candidates.predict(edit self, ahead: Size, chain: u8) {
  require ahead <= @max_ahead()

  claim @max_ahead() == (old self).max_ahead()
  claim @long_ahead() == (old self).long_ahead()
  claim @chain_at(ahead) == max(chain, (old self).chain_at(ahead))
  claim every other: Size {
    other == ahead or @chain_at(other) == (old self).chain_at(other)
  }

  long_ahead = @long_ahead()
  at = slot(@now, ahead, @chains.size)
  if is_stale(@stale, at) { @wipe(at / block_size) }
  @chains[at] = max(@chains[at], chain)
  @reach = max(@reach, ahead + 1)
  @long_margin = @reach - long_ahead
}

// Does the same for a chain whose latest frame is long, in place of the last such chain.
pub fn Candidates.predict_long(edit self, ahead: Distance, chain: u8) {
  require @long_ahead() <= 0 < ahead

  claim @max_ahead() == (old self).max_ahead()
  claim @long_ahead() == ahead
  claim @chain_at(ahead) == max(chain, (old self).chain_at(ahead))
  claim every other: Size {
    other == 0 or other == ahead or @chain_at(other) == (old self).chain_at(other)
  }

  @reach = max(@reach, ahead + 1)
  @long_margin = @reach - ahead
  @long_chain = chain
}

// Moves on by some bits, and forgets the chains that are left behind.
pub fn Candidates.advance(edit self, count: Size) {
  claim @max_ahead() == (old self).max_ahead()
  claim @long_ahead() == max((old self).long_ahead() - count, -1)
  claim every ahead: Size {
    if @chain_at(ahead) > 0 { ahead + count <= max_frame_bits }
  }

  claim every ahead in 0..=max_frame_bits - count {
    @chain_at(ahead) == (old self).chain_at(ahead + count)
  }

  if @reach == 0 { return }

  // Once the ring is empty, it doesn't matter how much further it turns.
  passed = min(count, @reach)
  turn = if count == 1 { 1 } else { min(passed, @chains.size) }
  end = @now + turn
  if count == 1 {
    @chains[@now] = 0  // This saves push_bit a call, and the registers that it would spill.
  } else {
    @chains[@now..min(end, @chains.size)].fill(0)
    if end > @chains.size { @chains[..end - @chains.size].fill(0) }
  }

  @now = slot(@now, turn, @chains.size)
  @reach -= passed
}

// Forgets every chain, in constant time.
pub fn Candidates.clear(edit self) {
  claim @max_ahead() == (old self).max_ahead()
  claim every ahead: Size { @chain_at(ahead) == 0 }
  claim @long_ahead() == -1

  @stale = [u64.max_value(); stale_words]
  @reach = 0
}

fn Candidates.wipe(edit self, block: Size) {
  require block * block_size < @chains.size

  first = block * block_size
  @chains[first..min(first + block_size, @chains.size)].fill(0)
  @stale[block / 64] &= ~(u64(1) << (block % 64))
}

// Whether this slot's block is stale.
fn is_stale(stale: [u64; stale_words], at: Size) -> Bool {
  require at < 64 * stale_words * block_size

  block = at / block_size
  (stale[block / 64] >> (block % 64)) & 1 == 1
}

fn slot(now: Size, ahead: Size, size: Size) -> Int {
  if now + ahead < size { now + ahead } else { now + ahead - size }
}
