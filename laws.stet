// What a receiver does over a whole wire. This file is only here for its proofs.

part of framelock

// Whenever a receiver locks, even after losing any number of locks, the bit that it has just heard
// ends a chain of lock_after consecutive headers. None of them has a flipped bit. This returns
// whether it locked on the wire's last bit.
fn locks_only_on_a_whole_chain(wire: [Bool], max_payload: u16, lock_after: ChainLength) -> Bool {
  claim if result { ends_chain(wire, wire.size, lock_after) }

  var receiver = Receiver.new(max_payload, lock_after), has_just_locked = false
  for at in 0..wire.size {
    // A lock comes from the window and a candidate, and both stay true to the wire.
    invariant receiver.is_in_step(wire, at)
    invariant are_real(receiver.hunter.candidates, wire, at)
    invariant if has_just_locked { ends_chain(wire, at, lock_after) }

    was_locked = receiver.is_locked()
    hear_next_bit(edit receiver, wire, at)
    has_just_locked = receiver.is_locked() and not was_locked
  }

  has_just_locked
}

// With a callback that ends and doesn't allocate, so do feed and feed_bits. They can't claim that
// themselves, since it would forbid any other callback.
fn feeding_allocates_nothing(edit receiver: Receiver, bytes: [u8], start: Size, end: Size) {
  require start <= end <= 8 * bytes.size

  claim never allocates
  claim terminates

  receiver.feed(bytes, _ => {})
  receiver.feed_bits(bytes, start, end, _ => {})
}

// One step of the locking law.
fn hear_next_bit(edit receiver: Receiver, wire: [Bool], at: Size) {
  require at < wire.size
  proved require receiver.is_in_step(wire, at)
  proved require are_real(receiver.hunter.candidates, wire, at)

  claim receiver.hunter.lock_after == old receiver.hunter.lock_after
  claim receiver.is_in_step(wire, at + 1)
  claim are_real(receiver.hunter.candidates, wire, at + 1)
  claim if receiver.is_locked() and not (old receiver).is_locked() {
    ends_chain(wire, at + 1, receiver.hunter.lock_after)
  }

  spec before = receiver.hunter.candidates
  spec was_locked = receiver.is_locked()
  push_and_track(edit receiver, wire[at], proof_only(window_at(wire, at)))

  spec seen = if was_locked { none } else { receiver.hunter.window.decode() }
  proof candidates_stay_real(before, receiver.hunter.candidates, seen, wire, at)
}

// The part of a step that needs only the wire's latest 32 bits.
fn push_and_track(edit receiver: Receiver, bit: Bool, latest: ProofOnly<u32>) {
  proved require receiver.holds(latest)

  spec before = old receiver

  claim receiver.hunter.lock_after == before.hunter.lock_after
  claim receiver.holds((latest <<% 1) | u32(bit))
  claim if not before.is_locked() {
    receiver.hunter.window.missing + 1 >= before.hunter.window.missing
  }

  claim follow_from(
    receiver.hunter.candidates,
    before.hunter.candidates,
    if before.is_locked() { none } else { receiver.hunter.window.decode() },
  )
  claim if receiver.is_locked() and not before.is_locked() {
    receiver.hunter.window.decode() is not none
      and before.hunter.candidates.chain_at(1) + 1 >= before.hunter.lock_after
  }

  proof a_header_gains_a_bit(receiver.header_bits, latest, receiver.header_missing, bit)
  proof a_header_gains_a_bit(receiver.header_bits, latest, 32, bit)
  receiver.push_bit(bit)
}

proof fn a_header_gains_a_bit(bits: u32, latest: u32, missing: HeaderBits, bit: Bool) {
  spec new_bits = u32.wrap(u64(bits) << 1) | u32(bit)
  spec new_latest = (latest <<% 1) | u32(bit)

  claim agree(bits, latest, 32) by bits
  claim if agree(bits, latest, missing) { agree(new_bits, new_latest, missing - 1) } by bits
  claim if agree(bits, latest, 1) { new_bits == new_latest } by bits
}

proof fn candidates_stay_real(
  before: Candidates,
  after: Candidates,
  seen: u16?,
  wire: [Bool],
  at: Size,
) {
  require are_real(before, wire, at), follow_from(after, before, seen)
  require seen is none or seen == size_at(wire, at + 1)

  claim are_real(after, wire, at + 1)
}

// Whether each candidate is one from a bit ago, or else one that the header just seen has made
// longer.
spec fn follow_from(after: Candidates, before: Candidates, seen: u16?) -> Bool {
  after.max_ahead() == before.max_ahead() and every ahead in 0..=after.max_ahead() {
    after.chain_at(ahead) <= before.chain_at(ahead + 1)
      or (seen is some(size)
        and ahead == 8 * Int(size) + 32
        and after.chain_at(ahead) <= before.chain_at(1) + 1)
  }
}

spec fn ends_chain(wire: [Bool], end: Int, length: Int) -> Bool {
  size_at(wire, end) is not none and is_predicted(wire, end, length - 1)
}

// Whether this many consecutive frames come just before a header that would end here.
spec fn is_predicted(wire: [Bool], end: Int, count: Int) -> Bool {
  count <= 0 or any earlier in 0..end {
    size_at(wire, earlier) is some(size)
      and earlier + 8 * Int(size) + 32 == end
      and is_predicted(wire, earlier, count - 1)
  }
}

// Whether every candidate stands for a chain that's really on the wire.
spec fn are_real(candidates: Candidates, wire: [Bool], at: Int) -> Bool {
  every ahead in 0..=candidates.max_ahead() {
    every count in 1..=candidates.chain_at(ahead) { is_predicted(wire, at + ahead, count) }
  }
}

spec fn Receiver.is_in_step(self, wire: [Bool], at: Int) -> Bool {
  @holds(window_at(wire, at))
    and (at >= 32 or not @is_locked() and at + @hunter.window.missing >= 32)
}

// Whether the bits that the receiver has kept are the wire's latest.
spec fn Receiver.holds(self, latest: u32) -> Bool {
  match @phase {
    :hunting => @hunter.window.bits == latest
    :in_header => agree(@header_bits, latest, @header_missing)
    :in_payload => true
  }
}

// Whether two windows are the same, apart from their highest few bits.
spec fn agree(a: u32, b: u32, ignored: Int) -> Bool {
  0 <= ignored <= 32 and u32.wrap(u64(a ^ b) <<% ignored) == 0
}
