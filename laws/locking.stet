// When a hunting receiver locks.
//
// A chain is a run of exact headers, each of which starts where the frame before it ends. Not every
// chain leads to a lock, since a listener doesn't hunt while it's falsely locked, and follows just
// one long frame at a time. So there are three kinds, and each answers its own question:
//
//   ends_chain            What must be on the wire for it to lock?
//   ends_hunted_chain     Exactly when does it lock? This depends on the listener's state too.
//   ends_unrivaled_chain  What on the wire is enough to make it lock?

part of framelock

// Whether this many consecutive headers are on the wire, and the last of them ends here. Each is
// exact, and its payload fits or is long. The first has to fit, unless it's the only one.
spec fn ends_chain(listener: Listener, end: Int, length: Int) -> Bool {
  fits_or_is_long(listener, end)
    and (length <= 1 or any earlier in 0..end {
      leads_to(listener, earlier, end)
        and (fits(listener, earlier) or length > 2)
        and ends_chain(listener, earlier, length - 1)
    })
}

// Whether an exact header ends at the first position, and says that the next ends at the second.
spec fn leads_to(listener: Listener, earlier: Int, end: Int) -> Bool {
  size_at(listener.wire, earlier) is some(size) and earlier + 8 * Int(size) + 32 == end
}

// Whether an exact header ends here, and its payload fits.
spec fn fits(listener: Listener, end: Int) -> Bool {
  size_at(listener.wire, end) is some(size) and size - listener.check_size() <= listener.max_payload
}

spec fn fits_or_is_long(listener: Listener, end: Int) -> Bool {
  size_at(listener.wire, end) is some(size)
    and size - listener.check_size() <= max(listener.max_payload, listener.skip_up_to)
}

// Rule 1. Whenever a receiver locks, even after losing any number of locks, the bit that it
// has just heard ends a chain of lock_after consecutive headers. None of them has a flipped bit.
// This returns whether it locked on the wire's last bit.
fn locks_only_on_a_whole_chain(
  wire: [Bool],
  max_payload: u16,
  lock_after: ChainLength,
  skip_up_to: u16,
  has_checks: Bool,
  unlock_after: u8,
) -> Bool {
  spec listener = Listener { wire, max_payload, lock_after, skip_up_to, has_checks, unlock_after }

  claim if result { ends_chain(listener, wire.size, lock_after) }

  var receiver = Receiver.new(max_payload, lock_after, skip_up_to, has_checks, unlock_after)
  var has_just_locked = false
  for at in 0..wire.size {
    invariant receiver.follows(listener, at)
    invariant if has_just_locked { ends_chain(listener, at, lock_after) }

    was_locked = receiver.is_locked()
    receiver.push_bit(wire[at])
    has_just_locked = receiver.is_locked() and not was_locked
    proof if not was_locked { a_hunt_locks_just_at_the_end_of_a_chain(listener, at + 1) }
  }

  has_just_locked
}

// Whether the listener could count a whole chain of this length that ends here. It was hunting as
// each header's last bit came, and the place for a long frame was free at each long header before
// the last.
spec fn ends_hunted_chain(listener: Listener, end: Int, length: Int) -> Bool {
  listener.size_at(end) is not none
    and listener.lock(end - 1) is none
    and (length <= 1 or any earlier in 0..end {
      leads_to(listener, earlier, end)
        and (fits(listener, earlier) or (length > 2 and listener.long_due(earlier - 1) <= earlier))
        and ends_hunted_chain(listener, earlier, length - 1)
    })
}

// Rule 5, with its exact limit. A chain ends in a lock if the listener was hunting as each of its
// headers ended, and was free to follow each long one, whatever false headers or false locks came
// between them. Nothing else does.
internal proof fn a_hunt_locks_just_at_the_end_of_a_chain(listener: Listener, at: Int) {
  require listener.lock(at - 1) is none

  claim (listener.lock(at) is not none) == ends_hunted_chain(listener, at, listener.lock_after)
  claim if listener.lock(at) is not none { ends_chain(listener, at, listener.lock_after) }

  if ends_hunted_chain(listener, at, listener.lock_after) {
    a_hunted_chain_is_counted(listener, at, listener.lock_after)
  }

  if listener.lock(at) is not none {
    a_counted_chain_was_hunted(listener, at - 1, at, listener.chain(at - 1, at) + 1)
  }

  hunted_chains_are_on_the_wire(listener, at, listener.lock_after)
}

// Whether this position lies between a long header that continues a chain, without completing it,
// and the end of the header that's due after that. Frames that are sent back to back are never each
// other's rivals.
spec fn has_rival(listener: Listener, end: Int) -> Bool {
  any rival in 0..end { is_rival(listener, rival, end) }
}

spec fn is_rival(listener: Listener, rival: Int, end: Int) -> Bool {
  size_at(listener.wire, rival) is some(size)
    and not fits(listener, rival)
    and end < rival + 8 * Int(size) + 32
    and any length in 2..Int(listener.lock_after) { ends_chain(listener, rival, length) }
}

// It's always free to follow a long header that has no rival. So false headers can't get in the way
// of one unless they chain.
internal proof fn only_a_rival_keeps_a_long_frame_out(listener: Listener, at: Int, end: Int) {
  require 0 <= at < end, listener.long_due(at) > end
  decreases at

  claim has_rival(listener, end)

  if listener.long_due(at - 1) > end {
    only_a_rival_keeps_a_long_frame_out(listener, at - 1, end)
  } else {
    spec length = listener.chain(at - 1, at) + 1
    a_counted_chain_was_hunted(listener, at - 1, at, length)
    hunted_chains_are_on_the_wire(listener, at, length)
    prove is_rival(listener, at, end)  // It took the place with this very bit.
  }
}

// Whether the wire has a chain of this length that ends here, and nothing that could take the place
// for a long frame from it. That is, no long header before its last has a rival.
spec fn ends_unrivaled_chain(listener: Listener, end: Int, length: Int) -> Bool {
  fits_or_is_long(listener, end)
    and (length <= 1 or any earlier in 0..end {
      leads_to(listener, earlier, end)
        and (fits(listener, earlier) or (length > 2 and not has_rival(listener, earlier)))
        and ends_unrivaled_chain(listener, earlier, length - 1)
    })
}

// No listener hunts through a whole chain that has no rival without having locked, however many of
// its frames are long.
internal proof fn a_lock_comes_by_the_end_of_an_unrivaled_chain(listener: Listener, at: Int) {
  require ends_unrivaled_chain(listener, at, listener.lock_after)

  claim any earlier in 0..=at { listener.lock(earlier) is not none }

  if has_only_hunted(listener, at) {
    an_unrivaled_chain_is_hunted(listener, at, listener.lock_after)
    a_hunt_locks_just_at_the_end_of_a_chain(listener, at)
  }
}

// If that's the wire's first whole chain, the lock comes with its last bit, and not before.
internal proof fn the_first_whole_chain_locks_if_it_has_no_rival(listener: Listener, at: Int) {
  require ends_unrivaled_chain(listener, at, listener.lock_after)
  require every earlier in 0..at { not ends_chain(listener, earlier, listener.lock_after) }

  claim every earlier in 0..at { listener.lock(earlier) is none }
  claim listener.lock(at) is some(lock) and lock.start == at and lock.is_first

  no_chain_means_no_lock(listener, at)
  a_lock_comes_by_the_end_of_an_unrivaled_chain(listener, at)
}
