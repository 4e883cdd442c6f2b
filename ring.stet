// A ring with a slot for each of the wire's next bits. A slot holds the length of the longest chain
// that expects a header to end with that bit, or 0 if none does.

import ./header { max_frame_bits }

pub type Distance = u32 where it <= max_frame_bits

// Forgetting every chain at once would take time that grows with the ring. So its blocks are only
// marked as stale, and each is wiped when it's next needed.
const block_size = 1024
const stale_words = 9  // These have a bit for each block of the largest ring.

pub type Ring {
  chains: List<u8>,
  // The slot of the bit that was heard last.
  pub readonly now: Size = 0,
  // The slots of a stale block count as 0, whatever they hold.
  stale: [u64; stale_words] = [0; stale_words],
} where now < chains.size <= max_frame_bits + 1

pub fn Ring.new(max_ahead: Distance) -> Ring {
  claim result.max_ahead() == max_ahead
  claim every ahead: Size { result.chain_at(ahead) == 0 }

  Ring { chains: List.filled(Int(max_ahead) + 1, u8(0)) }
}

// Returns how many bits from now its furthest slot is.
pub fn Ring.max_ahead(self) -> Size { @chains.size - 1 }

pub fn Ring.chain_at(self, ahead: Size) -> u8 {
  if ahead > @max_ahead() { return 0 }
  at = slot(@now, ahead, @chains.size)
  if is_stale(@stale, at) { 0 } else { @chains[at] }
}

// Puts a chain in a slot, unless a longer one is there.
pub fn Ring.predict(edit self, ahead: Size, chain: u8) {
  require ahead <= @max_ahead()

  claim @max_ahead() == (old self).max_ahead()
  claim @chain_at(ahead) == max(chain, (old self).chain_at(ahead))
  claim every other: Size {
    other == ahead or @chain_at(other) == (old self).chain_at(other)
  }

  at = slot(@now, ahead, @chains.size)
  if is_stale(@stale, at) { @wipe(at / block_size) }
  @chains[at] = max(@chains[at], chain)
}

// Moves on by some bits, and empties the slots that are left behind.
pub fn Ring.turn(edit self, count: Size) {
  claim @has_turned(old self, count)

  slots = min(count, @chains.size)
  end = @now + slots
  @chains[@now..min(end, @chains.size)].fill(0)
  if end > @chains.size { @chains[..end - @chains.size].fill(0) }
  @now = slot(@now, slots, @chains.size)
}

// Does the same for one bit. This is here for speed: it saves push_bit a call, and the registers
// that it would spill.
pub fn Ring.turn_by_one(edit self) {
  claim @has_turned(old self, 1)

  @chains[@now] = 0
  @now = slot(@now, 1, @chains.size)
}

pub spec fn Ring.has_turned(self, earlier: Ring, count: Size) -> Bool {
  @max_ahead() == earlier.max_ahead() and every ahead: Size {
    @chain_at(ahead)
      == if ahead + count <= @max_ahead() { earlier.chain_at(ahead + count) } else { 0 }
  }
}

// Forgets every chain, in constant time.
pub fn Ring.clear(edit self) {
  claim @max_ahead() == (old self).max_ahead()
  claim every ahead: Size { @chain_at(ahead) == 0 }

  @stale = [u64.max_value(); stale_words]
}

fn Ring.wipe(edit self, block: Size) {
  require block * block_size < @chains.size

  first = block * block_size
  @chains[first..min(first + block_size, @chains.size)].fill(0)
  @stale[block / 64] &= ~(u64(1) << (block % 64))
}

// Whether this slot's block is stale.
fn is_stale(stale: [u64; stale_words], at: Size) -> Bool {
  require at < 64 * stale_words * block_size

  block = at / block_size
  (stale[block / 64] >> (block % 64)) & 1 == 1
}

fn slot(now: Size, ahead: Size, size: Size) -> Int {
  if now + ahead < size { now + ahead } else { now + ahead - size }
}
