// Any series of calls gets the ideal listener's frames. This file is only here for its proofs.
//
// It mustn't be a part of framelock, or `stet add` tries its `same as` claims again in each user's
// project, where they aren't proved.

import ./framelock {
  ChainLength, Frame, Receiver, every_payload_is_within_the_wire, is_within, reads_add_up,
}
import ./ideal { Delivery, Listener }
import ./packed
import ./stream { carries }

data Piece { bytes: List<u8>, start: Size, end: Size } where start <= end <= 8 * bytes.size

// The ways to pass some bits in. A read is repeated until it has heard the whole piece.
type Call = push_bit(Bool) | read(Piece) | feed_bits(Piece) | feed(List<u8>)

// The frames that a caller has been given.
type Received = ProofOnly<List<Delivery>>

// Rule 2. However the bits are divided, and whichever way each piece goes in, the caller gets the
// ideal listeners' frames, marks and count of failures, and the receiver is locked just when the
// last of them is. So the laws about a listener hold for every way in, and between any two breaks.
//
// This makes some calls, and then marks a break before each later stretch of calls, which may be
// empty. It returns the frames, whether it ends up locked, and the count.
fn only_the_bits_matter(
  calls: [Call],
  later: [List<Call>],
  max_payload: u16,
  lock_after: ChainLength,
  skip_up_to: u16,
  has_checks: Bool,
  unlock_after: u8,
) -> (Received, Bool, u32) {
  spec wire = bits_in(calls)
  spec first = Listener { wire, max_payload, lock_after, skip_up_to, has_checks, unlock_after }
  spec last = last_listener(first, later)

  claim result.0 == all_frames(first, later)
  claim result.1 == (last.lock(last.wire.size) is not none)
  claim result.2 == min(last.tally(last.wire.size).count, 4_294_967_295)

  // Rule 9. Every payload is a run of bits from just one stretch.
  claim every frame in result.0 { is_within_a_stretch(frame.payload, calls, later) }

  claim never panics
  claim terminates

  var receiver = Receiver.new(max_payload, lock_after, skip_up_to, has_checks, unlock_after)
  var received = make_calls(edit receiver, calls, proof_only(first))
  for done, stretch in later {
    spec listener = last_listener(first, later[..done])

    invariant receiver.follows(listener, listener.wire.size)

    // A break adds no frame, and loses none.
    invariant received == all_frames(first, later[..done])

    receiver.mark_break()
    more = make_calls(edit receiver, stretch, proof_only(last_listener(first, later[..done + 1])))
    received = proof_only(received + more)
  }

  proof every_payload_is_within_a_stretch(first, calls, later)
  (received, receiver.is_locked(), receiver.failure_count())
}

// The listener that hears the last stretch, where each takes over from the one before at a break.
spec fn last_listener(first: Listener, later: [List<Call>]) -> Listener {
  stretch = later.last() else return first
  before = last_listener(first, later[..later.size - 1])
  before.after_break(before.wire.size, bits_in(stretch))
}

// What all those listeners deliver, in order.
spec fn all_frames(first: Listener, later: [List<Call>]) -> [Delivery] {
  last = last_listener(first, later)
  earlier = if later.size == 0 { [] } else { all_frames(first, later[..later.size - 1]) }
  earlier + last.frames(last.wire.size)
}

spec fn is_within_a_stretch(bits: [Bool], calls: [Call], later: [List<Call>]) -> Bool {
  is_within(bits, bits_in(calls)) or any stretch in later { is_within(bits, bits_in(stretch)) }
}

// Makes calls that have no break between them.
fn make_calls(edit receiver: Receiver, calls: [Call], listener: ProofOnly<Listener>) -> Received {
  proved require listener.wire == bits_in(calls) and receiver.follows(listener, 0)

  claim receiver.follows(listener, listener.wire.size)
  claim result == listener.frames(listener.wire.size)

  var received: Received = proof_only([])

  // `same as` only covers calls on which the plain version returns, so that's run too, on a twin.
  var twin = copy receiver
  for done, call in calls {
    spec at = bits_in(calls[..done]).size

    invariant receiver.follows(listener, at) and received == listener.frames(at)
    invariant identical(twin, receiver)  // So both versions are given the same call.

    proof the_wire_carries_each_call(calls, done)
    _ = plain_call(edit twin, call)
    more = make_call(edit receiver, call)
    received = proof_only(received + more)
  }

  received
}

spec fn bits_in(calls: [Call]) -> [Bool] { calls.flat_map(call => call.bits()) }

spec fn Call.bits(self) -> [Bool] {
  match self {
    :push_bit(bit) => [bit]
    :read(piece) | :feed_bits(piece) => packed.bits(piece.bytes, piece.start, piece.end)
    :feed(bytes) => packed.bits(bytes, 0, 8 * bytes.size)
  }
}

fn make_call(edit receiver: Receiver, call: Call) -> Received {
  claim same as plain_call

  match call {
    :push_bit(_) | :read(_) => plain_call(edit receiver, call)
    :feed_bits(piece) => by_feed_bits(edit receiver, piece.bytes, piece.start, piece.end)
    :feed(bytes) => by_feed(edit receiver, bytes)
  }
}

// Makes a call with no callback, since a claim can't say what one is given.
fn plain_call(edit receiver: Receiver, call: Call) -> Received {
  claim receiver.has_delivered(old receiver, call.bits(), result)

  match call {
    :push_bit(bit) => by_push_bit(edit receiver, bit)
    :read(piece) => by_read(edit receiver, piece.bytes, piece.start, piece.end)
    :feed_bits(piece) => plain_feed_bits(edit receiver, piece.bytes, piece.start, piece.end)
    :feed(bytes) => plain_feed(edit receiver, bytes)
  }
}

fn by_push_bit(edit receiver: Receiver, bit: Bool) -> Received {
  claim receiver.has_delivered(old receiver, [bit], result)

  var received: Received = proof_only([])
  receiver.push_bit(bit)
  if receiver.frame() is some(frame) { note(edit received, frame) }
  received
}

fn by_read(edit receiver: Receiver, bytes: [u8], start: Size, end: Size) -> Received {
  require start <= end <= 8 * bytes.size

  claim receiver.has_delivered(old receiver, packed.bits(bytes, start, end), result)

  var received: Received = proof_only([]), at = start
  while at < end {
    invariant receiver.has_delivered(old receiver, packed.bits(bytes, start, at), received)
    decreases end - at

    spec before = receiver
    spec turn = at
    at = receiver.read(bytes, at, end)
    proof reads_add_up(old receiver, before, receiver, bytes, start, turn, at, received)
    if receiver.frame() is some(frame) { note(edit received, frame) }
  }

  received
}

// What feed_bits does, with no callback.
fn plain_feed_bits(edit receiver: Receiver, bytes: [u8], start: Size, end: Size) -> Received {
  require start <= end <= 8 * bytes.size

  claim receiver.has_delivered(old receiver, packed.bits(bytes, start, end), result)

  received = by_read(edit receiver, bytes, start, end)
  receiver.release_frame()
  received
}

fn by_feed_bits(edit receiver: Receiver, bytes: [u8], start: Size, end: Size) -> Received {
  require start <= end <= 8 * bytes.size

  claim same as plain_feed_bits

  var received: Received = proof_only([])
  receiver.feed_bits(bytes, start, end, frame => note(edit received, frame))
  received
}

fn plain_feed(edit receiver: Receiver, bytes: [u8]) -> Received {
  claim receiver.has_delivered(old receiver, packed.bits(bytes, 0, 8 * bytes.size), result)

  plain_feed_bits(edit receiver, bytes, 0, 8 * bytes.size)
}

fn by_feed(edit receiver: Receiver, bytes: [u8]) -> Received {
  claim same as plain_feed

  var received: Received = proof_only([])
  receiver.feed(bytes, frame => note(edit received, frame))
  received
}

fn note(edit received: Received, frame: Frame) {
  received = proof_only(received + [frame.in_bits()])
}

proof fn the_wire_carries_each_call(calls: [Call], done: Int) {
  require 0 <= done < calls.size

  spec before = bits_in(calls[..done])

  claim carries(bits_in(calls), before.size, calls[done].bits())
  claim bits_in(calls[..done + 1]).size == before.size + calls[done].bits().size
}

proof fn every_payload_is_within_a_stretch(first: Listener, calls: [Call], later: [List<Call>]) {
  require first.wire == bits_in(calls)
  decreases later.size

  claim every frame in all_frames(first, later) { is_within_a_stretch(frame.payload, calls, later) }

  spec last = last_listener(first, later)
  every_payload_is_within_the_wire(last, last.wire.size)
  if later.size > 0 {
    every_payload_is_within_a_stretch(first, calls, later[..later.size - 1])
  }
}
