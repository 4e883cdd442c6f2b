// The lemmas behind laws/locking.stet.

part of framelock

proof fn a_counted_chain_was_hunted(listener: Listener, at: Int, end: Int, length: Int) {
  require listener.size_at(end) is not none, listener.lock(end - 1) is none
  require listener.chain(at, end) + 1 == length
  decreases at

  claim ends_hunted_chain(listener, end, length)

  if length <= 1 { return }
  if listener.chain(at - 1, end) + 1 == length {
    a_counted_chain_was_hunted(listener, at - 1, end, length)
  } else {
    a_counted_chain_was_hunted(listener, at - 1, at, length - 1)
  }
}

proof fn a_hunted_chain_is_counted(listener: Listener, end: Int, length: Int) {
  require ends_hunted_chain(listener, end, length)
  decreases length

  claim listener.chain(end - 1, end) + 1 >= length

  if length <= 1 { return }
  prove every earlier in 0..end {
    if leads_to(listener, earlier, end)
        and (fits(listener, earlier) or (length > 2 and listener.long_due(earlier - 1) <= earlier))
        and ends_hunted_chain(listener, earlier, length - 1) {
      listener.chain(end - 1, end) + 1 >= length
    }
  } by {
    a_hunted_chain_is_counted(listener, earlier, length - 1)

    // If it had locked on the earlier header, it wouldn't be hunting now.
    if listener.lock(earlier) is some(lock) {
      ideal.a_lock_lasts_until_the_next_header(listener, lock, earlier, end - 1)
    }

    a_count_never_falls(listener, earlier, end - 1, end)
  }
}

proof fn a_count_never_falls(listener: Listener, from: Int, to: Int, due: Int) {
  require 0 <= from <= to
  decreases to - from

  claim listener.chain(to, due) >= listener.chain(from, due)

  if to > from { a_count_never_falls(listener, from, to - 1, due) }
}

proof fn hunted_chains_are_on_the_wire(listener: Listener, end: Int, length: Int) {
  decreases length

  claim if ends_hunted_chain(listener, end, length) { ends_chain(listener, end, length) }

  if length <= 1 { return }
  prove every earlier in 0..end {
    if ends_hunted_chain(listener, earlier, length - 1) {
      ends_chain(listener, earlier, length - 1)
    }
  } by {
    hunted_chains_are_on_the_wire(listener, earlier, length - 1)
  }
}

proof fn an_unrivaled_chain_is_hunted(listener: Listener, end: Int, length: Int) {
  require ends_unrivaled_chain(listener, end, length), has_only_hunted(listener, end)
  decreases length

  claim ends_hunted_chain(listener, end, length)

  if length <= 1 { return }
  prove every earlier in 0..end {
    if ends_unrivaled_chain(listener, earlier, length - 1) {
      ends_hunted_chain(listener, earlier, length - 1)
        and (has_rival(listener, earlier) or listener.long_due(earlier - 1) <= earlier)
    }
  } by {
    an_unrivaled_chain_is_hunted(listener, earlier, length - 1)
    if listener.long_due(earlier - 1) > earlier {
      only_a_rival_keeps_a_long_frame_out(listener, earlier - 1, earlier)
    }
  }
}

spec fn has_only_hunted(listener: Listener, end: Int) -> Bool {
  every at in 0..end { listener.lock(at) is none }
}

proof fn no_chain_means_no_lock(listener: Listener, end: Int) {
  require every at in 0..end { not ends_chain(listener, at, listener.lock_after) }

  decreases end

  claim has_only_hunted(listener, end)

  if end <= 0 { return }
  no_chain_means_no_lock(listener, end - 1)
  a_hunt_locks_just_at_the_end_of_a_chain(listener, end - 1)
}
