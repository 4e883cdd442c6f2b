// What a receiver does over a whole wire. This file is only here for its proofs.
//
// Most laws are about the ideal listener, and proved.stet shows that a receiver does the same by
// any way in. The rules' numbers are those in NOTES.md.

part of framelock

// Whether this many consecutive headers are on the wire, and the last of them ends here. Each is
// exact, and its payload fits or is long. The first has to fit, unless it's the only one.
spec fn ends_chain(listener: Listener, end: Int, length: Int) -> Bool {
  fits_or_is_long(listener, end)
    and (length <= 1 or any earlier in 0..end {
      leads_to(listener, earlier, end)
        and (fits(listener, earlier) or length > 2)
        and ends_chain(listener, earlier, length - 1)
    })
}

// The same, where the listener was hunting as each header's last bit came, and wasn't following
// another long frame as any long one but the last did.
spec fn ends_hunted_chain(listener: Listener, end: Int, length: Int) -> Bool {
  listener.size_at(end) is not none
    and listener.lock(end - 1) is none
    and (length <= 1 or any earlier in 0..end {
      leads_to(listener, earlier, end)
        and (fits(listener, earlier) or (length > 2 and listener.long_due(earlier - 1) <= earlier))
        and ends_hunted_chain(listener, earlier, length - 1)
    })
}

// The same as ends_chain, where no long header but the last has a rival.
spec fn ends_unrivaled_chain(listener: Listener, end: Int, length: Int) -> Bool {
  fits_or_is_long(listener, end)
    and (length <= 1 or any earlier in 0..end {
      leads_to(listener, earlier, end)
        and (fits(listener, earlier) or (length > 2 and not has_rival(listener, earlier)))
        and ends_unrivaled_chain(listener, earlier, length - 1)
    })
}

// Whether this position lies between a long header that continues a chain, without completing it,
// and the end of the header that's due after that. Frames that are sent back to back are never each
// other's rivals.
spec fn has_rival(listener: Listener, end: Int) -> Bool {
  any rival in 0..end { is_rival(listener, rival, end) }
}

spec fn is_rival(listener: Listener, rival: Int, end: Int) -> Bool {
  size_at(listener.wire, rival) is some(size)
    and not fits(listener, rival)
    and end < rival + 8 * Int(size) + 32
    and any length in 2..Int(listener.lock_after) { ends_chain(listener, rival, length) }
}

// Whether an exact header ends at the first position, and says that the next ends at the second.
spec fn leads_to(listener: Listener, earlier: Int, end: Int) -> Bool {
  size_at(listener.wire, earlier) is some(size) and earlier + 8 * Int(size) + 32 == end
}

// Whether an exact header ends here, and its payload fits.
spec fn fits(listener: Listener, end: Int) -> Bool {
  size_at(listener.wire, end) is some(size) and size - listener.check_size() <= listener.max_payload
}

spec fn fits_or_is_long(listener: Listener, end: Int) -> Bool {
  size_at(listener.wire, end) is some(size)
    and size - listener.check_size() <= max(listener.max_payload, listener.skip_up_to)
}

// Rules 1 and 2. Whenever a receiver locks, even after losing any number of locks, the bit that it
// has just heard ends a chain of lock_after consecutive headers. None of them has a flipped bit.
// This returns whether it locked on the wire's last bit.
fn locks_only_on_a_whole_chain(
  wire: [Bool],
  max_payload: u16,
  lock_after: ChainLength,
  skip_up_to: u16,
  has_checks: Bool,
  unlock_after: u8,
) -> Bool {
  spec listener = Listener { wire, max_payload, lock_after, skip_up_to, has_checks, unlock_after }

  claim if result { ends_chain(listener, wire.size, lock_after) }

  var receiver = Receiver.new(max_payload, lock_after, skip_up_to, has_checks, unlock_after)
  var has_just_locked = false
  for at in 0..wire.size {
    invariant receiver.follows(listener, at)
    invariant if has_just_locked { ends_chain(listener, at, lock_after) }

    was_locked = receiver.is_locked()
    receiver.push_bit(wire[at])
    has_just_locked = receiver.is_locked() and not was_locked
    proof if not was_locked { a_hunt_locks_just_at_the_end_of_a_chain(listener, at + 1) }
  }

  has_just_locked
}

// Rule 6, with its exact limit. A chain ends in a lock if the listener was hunting as each of its
// headers ended, and was free to follow each long one, whatever false headers or false locks came
// between them. Nothing else does.
internal proof fn a_hunt_locks_just_at_the_end_of_a_chain(listener: Listener, at: Int) {
  require listener.lock(at - 1) is none

  claim (listener.lock(at) is not none) == ends_hunted_chain(listener, at, listener.lock_after)
  claim if listener.lock(at) is not none { ends_chain(listener, at, listener.lock_after) }

  if ends_hunted_chain(listener, at, listener.lock_after) {
    a_hunted_chain_is_counted(listener, at, listener.lock_after)
  }

  if listener.lock(at) is not none {
    a_counted_chain_was_hunted(listener, at - 1, at, listener.chain(at - 1, at) + 1)
  }

  hunted_chains_are_on_the_wire(listener, at, listener.lock_after)
}

// It's always free to follow a long header that has no rival. So false headers can't get in the way
// of one unless they chain.
internal proof fn only_a_rival_keeps_a_long_frame_out(listener: Listener, at: Int, end: Int) {
  require 0 <= at < end, listener.long_due(at) > end
  decreases at

  claim has_rival(listener, end)

  if listener.long_due(at - 1) > end {
    only_a_rival_keeps_a_long_frame_out(listener, at - 1, end)
  } else {
    spec length = listener.chain(at - 1, at) + 1
    a_counted_chain_was_hunted(listener, at - 1, at, length)
    hunted_chains_are_on_the_wire(listener, at, length)
    prove is_rival(listener, at, end)  // It took the place with this very bit.
  }
}

// No listener hunts through a whole chain that has no rival without having locked, however many of
// its frames are long. If it's the wire's first whole chain, the lock comes with its last bit.
internal proof fn the_first_whole_chain_locks(listener: Listener, at: Int) {
  require ends_unrivaled_chain(listener, at, listener.lock_after)

  spec is_the_first = every earlier in 0..at {
    not ends_chain(listener, earlier, listener.lock_after)
  }

  claim any earlier in 0..=at { listener.lock(earlier) is not none }
  claim if is_the_first {
    every earlier in 0..at { listener.lock(earlier) is none }
  }

  claim if is_the_first {
    listener.lock(at) is some(lock) and lock.start == at and lock.is_first
  }

  if is_the_first { no_chain_means_no_lock(listener, at) }
  if has_only_hunted(listener, at) {
    an_unrivaled_chain_is_hunted(listener, at, listener.lock_after)
    a_hunt_locks_just_at_the_end_of_a_chain(listener, at)
  }
}

// The header is the one that README.md gives, which other implementations rely on. The numbers are
// written out again here, so that a slip in header.stet can't change both.
internal proof fn the_header_is_that_of_gfp(size: u16) {
  claim header_for(size) == (((u32(size) << 16) | u32(crc_16(size))) ^ 0xb6ab_31e0).be_bytes()
}

// The usual shift register for x^16 + x^12 + x^5 + 1.
fn crc_16(message: u16) -> u16 {
  var check = message
  for _ in 0..16 {
    check = if check >= 0x8000 { (check <<% 1) ^ 0x1021 } else { check <<% 1 }
  }

  check
}

// A frame as the sender made it, and the one bit of its header that was flipped on the way, if any.
internal spec data Sent { body: List<u8>, flipped: Int? }

spec fn Sent.is_receivable(self, max_size: u16) -> Bool {
  @body.size <= max_size and 0 <= (@flipped else 0) < 32
}

// What append_frame adds to a wire, with that bit flipped.
spec fn Sent.bits(self) -> [Bool] {
  if @body.size > 65_535 { return [] }
  bytes = header_for(u16(@body.size)) + @body
  range_list(0, 8 * bytes.size).map(at => packed.bit_at(bytes, at) != (@flipped == at))
}

// With checks off, a body is all payload.
spec fn Sent.delivery(self, is_first: Bool) -> Delivery {
  Delivery {
    payload: packed.bits(@body, 0, 8 * @body.size),
    is_mended: @flipped is not none,
    is_first,
    follows_failure: false,
  }
}

// The frames that fit, in order. Only the first of them can be marked is_first.
spec fn deliveries(sent: [Sent], max_payload: u16, marks_first: Bool) -> [Delivery] {
  last = sent.last() else return []
  earlier = deliveries(sent[..sent.size - 1], max_payload, marks_first)
  if last.body.size > max_payload { return earlier }
  earlier + [last.delivery(is_first: marks_first and earlier.size == 0)]
}

// Rule 4 with checks off, for the frame that it locks on. Its payload is the bits that come next,
// whatever they are. If it's long, nothing is delivered, and the mark of is_first is kept for
// later.
internal proof fn the_frame_that_locks_is_delivered_if_it_fits(
  listener: Listener,
  at: Int,
  size: u16,
) {
  spec end = at + 8 * Int(size)
  spec is_long = size > listener.max_payload

  require not listener.has_checks, listener.lock(at - 1) is none, listener.lock(at) is not none
  require size_at(listener.wire, at) == size, end <= listener.wire.size

  claim listener.frames(end)
    == listener.frames(at - 1)
      + if is_long {
        []
      } else {
        [
          Delivery {
            payload: listener.wire[at..end],
            is_mended: false,
            is_first: true,
            follows_failure: false,
          },
        ]
      }

  claim is_between_frames(listener, end) and stays_locked(listener, at, end)
  claim has_delivered_none(listener, end) == is_long

  a_frame_is_delivered_once(listener, Lock {
    start: at,
    size,
    is_mended: false,
    is_first: true,
    run: 0,
  })
}

// Rule 4 with checks off, for the rest. Frames that are sent back to back after that one keep the
// lock, even if every header has a flipped bit. Those that fit are delivered once each, in order
// and with nothing else, however many long ones come between.
internal proof fn a_locked_listener_gets_every_frame(listener: Listener, at: Int, sent: [Sent]) {
  spec bits = sent.flat_map(frame => frame.bits())
  spec end = at + bits.size
  spec due = deliveries(sent, listener.max_payload, has_delivered_none(listener, at))

  require not listener.has_checks, is_between_frames(listener, at), carries(listener.wire, at, bits)
  require every frame in sent {
    frame.is_receivable(max(listener.max_payload, listener.skip_up_to))
  }

  decreases sent.size

  claim listener.frames(end) == listener.frames(at) + due
  claim is_between_frames(listener, end) and stays_locked(listener, at, end)
  claim has_delivered_none(listener, end) == (has_delivered_none(listener, at) and due.size == 0)

  if sent.last() is some(last) {
    spec earlier = sent[..sent.size - 1].flat_map(frame => frame.bits())
    a_locked_listener_gets_every_frame(listener, at, sent[..sent.size - 1])
    the_next_frame_is_delivered(listener, at + earlier.size, last)
  }
}

// Whether it's locked, and has just heard a frame's last bit.
spec fn is_between_frames(listener: Listener, at: Int) -> Bool {
  listener.lock(at) is some(lock) and lock.end() == at
}

spec fn stays_locked(listener: Listener, from: Int, to: Int) -> Bool {
  every at in from..=to { listener.lock(at) is not none }
}

// Whether it's locked, and this lock delivers nothing up to the end of the frame that it's on.
spec fn has_delivered_none(listener: Listener, at: Int) -> Bool {
  listener.lock(at) is some(lock) and listener.is_first_after(lock)
}

// Rule 4, on any wire. No frame that's delivered, nor its header or check, overlaps one that's
// skipped.
internal proof fn no_part_of_a_skipped_frame_is_delivered(
  listener: Listener,
  skipped: Lock,
  at: Int,
  frame: Delivery,
) {
  require listener.lock(skipped.start) == skipped,
    skipped.size - listener.check_size() > listener.max_payload
  require listener.frames_ending_at(at).has(frame)

  claim at <= skipped.start - 32
    or skipped.end() <= at - 8 * listener.check_size() - frame.payload.size - 32

  if listener.lock(at) is some(lock) {
    a_lock_begins_at_its_header(listener, lock, at)
    locks_never_overlap(listener, lock, skipped)
    locks_never_overlap(listener, skipped, lock)
  }
}

// On any wire, a frame is_first just if no other has been delivered since the listener last hunted.
internal proof fn the_first_frame_of_each_lock_is_marked(
  listener: Listener,
  hunted: Int,
  at: Int,
  frame: Delivery,
) {
  require hunted < at, listener.lock(hunted) is none, stays_locked(listener, hunted + 1, at)
  require listener.frames_ending_at(at).has(frame)

  claim frame.is_first == (listener.frames(at - 1).size == listener.frames(hunted).size)

  a_lock_is_first_until_it_delivers(listener, hunted, at)
}

// No frame is made up, on any wire. Its payload and any check are the bits that have just come.
// Before those is the header for that size, with one flipped bit if the frame says so and otherwise
// none. Rule 9 is that the check is right for the payload and the header as it was mended.
internal proof fn every_frame_was_on_the_wire(listener: Listener, at: Int, frame: Delivery) {
  require listener.frames_ending_at(at).has(frame)

  spec stop = at - 8 * listener.check_size()
  spec start = stop - frame.payload.size
  spec heard = window_at(listener.wire, start)

  claim 32 <= start <= stop <= at <= listener.wire.size
    and frame.payload == listener.wire[start..stop]
  claim any size: u16 {
    at - start == 8 * Int(size)
      and (not listener.has_checks
        or listener.wire[stop..at] == checksum.bits_of(checksum.check_of(size, frame.payload)))
      and if frame.is_mended {
        header.is_one_flip_from(heard, header.encode(size))
      } else {
        heard == header.encode(size)
      }
  }

  // Rule 2. Only a listener that was already locked mends a header.
  claim if frame.is_mended { listener.lock(start - 1) is not none }
  claim frame.is_first
    == (listener.lock(start - 1) is none or has_delivered_none(listener, start - 1))

  if listener.lock(at) is some(lock) { a_lock_begins_at_its_header(listener, lock, at) }
}

// Rule 5. A header with two flipped bits loses the lock, and isn't mended into any length.
internal proof fn two_flipped_bits_lose_the_lock(
  listener: Listener,
  at: Int,
  size: u16,
  first: Int,
  second: Int,
) {
  require is_between_frames(listener, at), 0 <= first < second < 32
  require window_at(listener.wire, at + 32)
    == header.encode(size) ^ ((u32(1) << first) | (u32(1) << second))

  claim listener.lock(at + 32) is none and listener.frames(at + 32) == listener.frames(at)

  header.two_flipped_bits_are_refused(size, first, second)
  if listener.lock(at) is some(lock) {
    ideal.a_lock_lasts_until_the_next_header(listener, lock, at, at + 31)
  }
}

// A gap in which the wire stays high or low loses the lock, unless both the next frame and
// one of the settings are large. Only a gap's first 32 bits count, so this covers longer ones too.
// The size is the header's, which counts any check.
internal proof fn an_idle_gap_loses_the_lock(
  listener: Listener,
  at: Int,
  gap: Int,
  is_high: Bool,
  size: u16,
) {
  require is_between_frames(listener, at), 1 <= gap <= 32, at + 32 <= listener.wire.size
  require every k in 0..32 {
    listener.wire[at + k]
      == if k < gap { is_high } else { packed.bit_at(header_for(size), k - gap) }
  }

  require size < 827
    or max(listener.max_payload, listener.skip_up_to) + listener.check_size() < 2388

  claim listener.lock(at + 32) is none and listener.frames(at + 32) == listener.frames(at)

  a_gap_shifts_the_header(listener.wire, at, gap, is_high, size)
  if listener.lock(at) is some(last) and listener.next_lock(at + 32, last) is some(next) {
    header.a_gap_only_confuses_large_sizes(size, gap, is_high, next.size)
  }

  if listener.lock(at) is some(lock) {
    ideal.a_lock_lasts_until_the_next_header(listener, lock, at, at + 31)
  }
}

// The laws spell payloads out in bits, which loses nothing.
internal proof fn the_same_bits_mean_the_same_bytes(a: [u8], b: [u8]) {
  require packed.bits(a, 0, 8 * a.size) == packed.bits(b, 0, 8 * b.size)

  claim a == b

  prove every i in 0..a.size { a[i] == b[i] } by {
    prove every place in 0..8 { has_bit(a[i], place) == has_bit(b[i], place) }
  }
}

// Rule 7. With a callback that ends and doesn't allocate, so do feed and feed_bits. They can't
// claim that themselves, since it would forbid any other callback.
fn feeding_allocates_nothing(edit receiver: Receiver, bytes: [u8], start: Size, end: Size) {
  require start <= end <= 8 * bytes.size

  claim never allocates
  claim terminates

  receiver.feed(bytes, _ => {})
  receiver.feed_bits(bytes, start, end, _ => {})
}
