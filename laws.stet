// What a receiver does over a whole wire. This file is only here for its proofs.
//
// Most laws are about the ideal listener, and calls.stet shows that a receiver does the same by any
// way in. The rules' numbers are those in NOTES.md.

part of framelock

// Whether this many consecutive headers are on the wire, and the last of them ends here. Each is
// exact, and its payload isn't too long.
spec fn ends_chain(wire: [Bool], max_payload: u16, end: Int, length: Int) -> Bool {
  size_at(wire, end) is some(size)
    and size <= max_payload
    and (length <= 1 or any earlier in 0..end {
      leads_to(wire, earlier, end) and ends_chain(wire, max_payload, earlier, length - 1)
    })
}

// The same, where the listener was hunting as each header's last bit came.
spec fn ends_hunted_chain(listener: Listener, end: Int, length: Int) -> Bool {
  listener.size_at(end) is not none
    and listener.lock(end - 1) is none
    and (length <= 1 or any earlier in 0..end {
      leads_to(listener.wire, earlier, end) and ends_hunted_chain(listener, earlier, length - 1)
    })
}

// Whether a header ends at the first position, and says that the next will end at the second.
spec fn leads_to(wire: [Bool], earlier: Int, end: Int) -> Bool {
  size_at(wire, earlier) is some(size) and earlier + 8 * Int(size) + 32 == end
}

// Rules 1 and 2. Whenever a receiver locks, even after losing any number of locks, the bit that it
// has just heard ends a chain of lock_after consecutive headers. None of them has a flipped bit.
// This returns whether it locked on the wire's last bit.
fn locks_only_on_a_whole_chain(wire: [Bool], max_payload: u16, lock_after: ChainLength) -> Bool {
  spec listener = Listener { wire, max_payload, lock_after }

  claim if result { ends_chain(wire, max_payload, wire.size, lock_after) }

  var receiver = Receiver.new(max_payload, lock_after), has_just_locked = false
  for at in 0..wire.size {
    invariant receiver.follows(listener, at)
    invariant if has_just_locked { ends_chain(wire, max_payload, at, lock_after) }

    was_locked = receiver.is_locked()
    receiver.push_bit(wire[at])
    has_just_locked = receiver.is_locked() and not was_locked
    proof if not was_locked { a_hunt_locks_just_at_the_end_of_a_chain(listener, at + 1) }
  }

  has_just_locked
}

// Rule 6, with its exact limit. A chain ends in a lock if the listener was hunting as each of its
// headers ended, whatever false headers or false locks came between them. Nothing else does.
internal proof fn a_hunt_locks_just_at_the_end_of_a_chain(listener: Listener, at: Int) {
  require listener.lock(at - 1) is none

  claim (listener.lock(at) is not none) == ends_hunted_chain(listener, at, listener.lock_after)
  claim if listener.lock(at) is not none {
    ends_chain(listener.wire, listener.max_payload, at, listener.lock_after)
  }

  if ends_hunted_chain(listener, at, listener.lock_after) {
    a_hunted_chain_is_counted(listener, at, listener.lock_after)
  }

  if listener.lock(at) is not none {
    a_counted_chain_was_hunted(listener, at - 1, at, listener.lock_after)
  }

  hunted_chains_are_on_the_wire(listener, at, listener.lock_after)
}

// Until its first lock there's no such limit, so that lock comes with the wire's first whole chain.
internal proof fn the_first_whole_chain_locks(listener: Listener, at: Int) {
  require every earlier in 0..at {
    not ends_chain(listener.wire, listener.max_payload, earlier, listener.lock_after)
  }

  require ends_chain(listener.wire, listener.max_payload, at, listener.lock_after)

  claim every earlier in 0..at { listener.lock(earlier) is none }
  claim listener.lock(at) is some(lock) and lock.start == at and lock.is_first

  no_chain_means_no_lock(listener, at)
  hunted_chains_are_on_the_wire(listener, at, listener.lock_after)
  a_hunt_locks_just_at_the_end_of_a_chain(listener, at)
}

// Rule 7. With a callback that ends and doesn't allocate, so do feed and feed_bits. They can't
// claim that themselves, since it would forbid any other callback.
fn feeding_allocates_nothing(edit receiver: Receiver, bytes: [u8], start: Size, end: Size) {
  require start <= end <= 8 * bytes.size

  claim never allocates
  claim terminates

  receiver.feed(bytes, _ => {})
  receiver.feed_bits(bytes, start, end, _ => {})
}
