// The lemmas behind laws.stet.

part of framelock

proof fn a_counted_chain_was_hunted(listener: Listener, at: Int, end: Int, length: Int) {
  require listener.size_at(end) is not none, listener.lock(end - 1) is none
  require listener.chain(at, end) + 1 >= length
  decreases at

  claim ends_hunted_chain(listener, end, length)

  if length <= 1 { return }
  if listener.chain(at - 1, end) + 1 >= length {
    a_counted_chain_was_hunted(listener, at - 1, end, length)
  } else {
    a_counted_chain_was_hunted(listener, at - 1, at, length - 1)
    prove leads_to(listener.wire, at, end)
  }
}

proof fn a_hunted_chain_is_counted(listener: Listener, end: Int, length: Int) {
  require ends_hunted_chain(listener, end, length)
  decreases length

  claim listener.chain(end - 1, end) + 1 >= length

  if length <= 1 { return }
  prove every earlier in 0..end {
    if leads_to(listener.wire, earlier, end) and ends_hunted_chain(listener, earlier, length - 1) {
      listener.chain(end - 1, end) + 1 >= length
    }
  } by {
    a_hunted_chain_is_counted(listener, earlier, length - 1)

    // If it had locked on the earlier header, it wouldn't be hunting now.
    if listener.lock(earlier) is some(lock) {
      ideal.a_lock_lasts_until_the_next_header(listener, lock, earlier, end - 1)
    }

    a_count_never_falls(listener, earlier, end - 1, end)
  }
}

proof fn a_count_never_falls(listener: Listener, from: Int, to: Int, due: Int) {
  require 0 <= from <= to
  decreases to - from

  claim listener.chain(to, due) >= listener.chain(from, due)

  if to > from { a_count_never_falls(listener, from, to - 1, due) }
}

proof fn hunted_chains_are_on_the_wire(listener: Listener, end: Int, length: Int) {
  decreases length

  spec is_on_wire = ends_chain(listener.wire, listener.max_payload, end, length)

  claim if ends_hunted_chain(listener, end, length) { is_on_wire }
  claim if is_on_wire and has_only_hunted(listener, end) {
    ends_hunted_chain(listener, end, length)
  }

  if length <= 1 { return }
  prove every earlier in 0..end {
    was_on_wire = ends_chain(listener.wire, listener.max_payload, earlier, length - 1)
    was_hunted = ends_hunted_chain(listener, earlier, length - 1)
    (was_on_wire or not was_hunted)
      and (was_hunted or not (was_on_wire and has_only_hunted(listener, end)))
  } by {
    hunted_chains_are_on_the_wire(listener, earlier, length - 1)
  }
}

spec fn has_only_hunted(listener: Listener, end: Int) -> Bool {
  every at in 0..end { listener.lock(at) is none }
}

proof fn no_chain_means_no_lock(listener: Listener, end: Int) {
  require every at in 0..end {
    not ends_chain(listener.wire, listener.max_payload, at, listener.lock_after)
  }

  decreases end

  claim has_only_hunted(listener, end)

  if end <= 0 { return }
  no_chain_means_no_lock(listener, end - 1)
  a_hunt_locks_just_at_the_end_of_a_chain(listener, end - 1)
}
