// The lemmas behind laws.stet.

part of framelock

proof fn a_counted_chain_was_hunted(listener: Listener, at: Int, end: Int, length: Int) {
  require listener.size_at(end) is not none, listener.lock(end - 1) is none
  require listener.chain(at, end) + 1 == length
  decreases at

  claim ends_hunted_chain(listener, end, length)

  if length <= 1 { return }
  if listener.chain(at - 1, end) + 1 == length {
    a_counted_chain_was_hunted(listener, at - 1, end, length)
  } else {
    a_counted_chain_was_hunted(listener, at - 1, at, length - 1)
  }
}

proof fn a_hunted_chain_is_counted(listener: Listener, end: Int, length: Int) {
  require ends_hunted_chain(listener, end, length)
  decreases length

  claim listener.chain(end - 1, end) + 1 >= length

  if length <= 1 { return }
  prove every earlier in 0..end {
    if leads_to(listener, earlier, end)
        and (fits(listener, earlier) or (length > 2 and listener.long_due(earlier - 1) <= earlier))
        and ends_hunted_chain(listener, earlier, length - 1) {
      listener.chain(end - 1, end) + 1 >= length
    }
  } by {
    a_hunted_chain_is_counted(listener, earlier, length - 1)

    // If it had locked on the earlier header, it wouldn't be hunting now.
    if listener.lock(earlier) is some(lock) {
      ideal.a_lock_lasts_until_the_next_header(listener, lock, earlier, end - 1)
    }

    a_count_never_falls(listener, earlier, end - 1, end)
  }
}

proof fn a_count_never_falls(listener: Listener, from: Int, to: Int, due: Int) {
  require 0 <= from <= to
  decreases to - from

  claim listener.chain(to, due) >= listener.chain(from, due)

  if to > from { a_count_never_falls(listener, from, to - 1, due) }
}

proof fn hunted_chains_are_on_the_wire(listener: Listener, end: Int, length: Int) {
  decreases length

  claim if ends_hunted_chain(listener, end, length) { ends_chain(listener, end, length) }

  if length <= 1 { return }
  prove every earlier in 0..end {
    if ends_hunted_chain(listener, earlier, length - 1) {
      ends_chain(listener, earlier, length - 1)
    }
  } by {
    hunted_chains_are_on_the_wire(listener, earlier, length - 1)
  }
}

proof fn an_unrivaled_chain_is_hunted(listener: Listener, end: Int, length: Int) {
  require ends_unrivaled_chain(listener, end, length), has_only_hunted(listener, end)
  decreases length

  claim ends_hunted_chain(listener, end, length)

  if length <= 1 { return }
  prove every earlier in 0..end {
    if ends_unrivaled_chain(listener, earlier, length - 1) {
      ends_hunted_chain(listener, earlier, length - 1)
        and (has_rival(listener, earlier) or listener.long_due(earlier - 1) <= earlier)
    }
  } by {
    an_unrivaled_chain_is_hunted(listener, earlier, length - 1)
    if listener.long_due(earlier - 1) > earlier {
      only_a_rival_keeps_a_long_frame_out(listener, earlier - 1, earlier)
    }
  }
}

spec fn has_only_hunted(listener: Listener, end: Int) -> Bool {
  every at in 0..end { listener.lock(at) is none }
}

proof fn no_chain_means_no_lock(listener: Listener, end: Int) {
  require every at in 0..end { not ends_chain(listener, at, listener.lock_after) }

  decreases end

  claim has_only_hunted(listener, end)

  if end <= 0 { return }
  no_chain_means_no_lock(listener, end - 1)
  a_hunt_locks_just_at_the_end_of_a_chain(listener, end - 1)
}

proof fn a_frame_is_delivered_once(listener: Listener, lock: Lock) {
  require listener.lock(lock.start) == lock, lock.end() <= listener.wire.size

  claim listener.lock(lock.end()) == lock and stays_locked(listener, lock.start, lock.end())
  claim listener.frames(lock.end())
    == listener.frames(lock.start - 1) + listener.frames_ending_at(lock.end())
  claim listener.tally(lock.end() - 1) == listener.tally(lock.start - 1)

  if lock.size > 0 {
    ideal.a_lock_lasts_until_the_next_header(listener, lock, lock.start, lock.end() - 1)
  }

  prove every at in lock.start..=lock.end() { listener.lock(at) == lock }
}

proof fn locks_never_overlap(listener: Listener, early: Lock, late: Lock) {
  require listener.lock(early.start) == early, listener.lock(late.start) == late

  spec is_inside = early.start <= late.start < early.end() + 32

  claim if is_inside { late == early }

  if is_inside {
    ideal.a_lock_lasts_until_the_next_header(listener, early, early.start, late.start)
  }
}

proof fn a_lock_is_first_until_it_delivers(listener: Listener, hunted: Int, at: Int) {
  require hunted < at <= listener.wire.size
  require listener.lock(hunted) is none, stays_locked(listener, hunted + 1, at)
  decreases at - hunted

  spec delivered = listener.frames(at - 1).size - listener.frames(hunted).size

  claim delivered >= 0
  claim listener.lock(at) is some(lock)
    and (delivered == 0)
      == (lock.is_first and (at <= lock.end() or listener.fate(lock) is not :delivered))

  if at > hunted + 1 { a_lock_is_first_until_it_delivers(listener, hunted, at - 1) }
}

proof fn a_lock_begins_at_its_header(listener: Listener, lock: Lock, at: Int) {
  require listener.lock(at) == lock
  decreases at

  claim listener.lock(lock.start) == lock

  if at > lock.start { a_lock_begins_at_its_header(listener, lock, at - 1) }
}

// A sent frame's header, as a window.
spec fn damaged_header(size: u16, flipped: Int?) -> u32 {
  if flipped is some(at) and 0 <= at < 32 {
    header.encode(size) ^ (u32(1) << (31 - at))
  } else {
    header.encode(size)
  }
}

proof fn bit_of_a_header(size: u16, flipped: Int?, k: Int) {
  require 0 <= k < 32

  claim has_bit(damaged_header(size, flipped), 31 - k)
    == (packed.bit_at(header_for(size), k) != (flipped == k))
}

proof fn the_next_frame_is_delivered(listener: Listener, at: Int, sent: Sent) {
  require is_between_frames(listener, at), carries(listener.wire, at, sent.bits())
  require not listener.has_checks, sent.is_receivable(listener.max_size())

  spec end = at + sent.bits().size
  spec is_first = has_delivered_none(listener, at)
  spec is_long = sent.body.size > listener.max_payload

  claim listener.frames(end)
    == listener.frames(at) + if is_long { [] } else { [sent.delivery(is_first)] }
  claim is_between_frames(listener, end) and stays_locked(listener, at, end)
  claim has_delivered_none(listener, end) == (is_first and is_long)

  if listener.lock(at) is some(last) { the_next_frame_keeps_the_lock(listener, last, sent) }
}

proof fn the_next_frame_keeps_the_lock(listener: Listener, last: Lock, sent: Sent) {
  spec at = last.end()

  require listener.lock(at) == last, not listener.gives_up(listener.run_after(last))
  require carries(listener.wire, at, sent.bits()), sent.is_receivable(listener.max_size())

  spec end = at + sent.bits().size
  spec size = u16(sent.body.size)
  spec next = Lock {
    start: at + 32,
    size,
    is_mended: sent.flipped is not none,
    is_first: listener.is_first_after(last),
    run: listener.run_after(last),
  }

  claim next.end() == end and listener.lock(end) == next and stays_locked(listener, at, end)
  claim listener.wire[at + 32..end] == packed.bits(sent.body, 0, 8 * sent.body.size)
  claim listener.frames(end) == listener.frames(at) + listener.frames_ending_at(end)
  claim listener.tally(end - 1) == listener.tally(at)

  a_sent_frame_is_a_header_and_a_body(listener.wire, at, sent, size)
  if sent.flipped is some(flipped) { header.one_flipped_bit_is_mended(size, 31 - flipped) }
  ideal.a_lock_lasts_until_the_next_header(listener, last, at, at + 31)
  prove every later in at..at + 32 { listener.lock(later) == last }
  a_frame_is_delivered_once(listener, next)
}

proof fn a_sent_frame_is_a_header_and_a_body(wire: [Bool], at: Int, sent: Sent, size: u16) {
  require carries(wire, at, sent.bits()), sent.body.size == size, sent.is_receivable(size)

  spec count = 8 * Int(size)
  spec window = damaged_header(size, sent.flipped)

  claim sent.bits().size == 32 + count
  claim window_at(wire, at + 32) == window
  claim wire[at + 32..at + 32 + count] == packed.bits(sent.body, 0, count)

  prove every k in 0..32 { has_bit(window, 31 - k) == wire[at + k] } by {
    bit_of_a_header(size, sent.flipped, k)
    prove sent.bits()[k] == wire[at + k]
  }

  stream.a_number_slides_the_window(wire, at, window, 32)
  prove every k in 0..count { wire[at + 32 + k] == packed.bit_at(sent.body, k) } by {
    prove sent.bits()[32 + k] == wire[at + 32 + k]
  }
}

proof fn a_gap_shifts_the_header(wire: [Bool], at: Int, gap: Int, is_high: Bool, size: u16) {
  require 0 <= at, 1 <= gap <= 32, at + 32 <= wire.size
  require every k in 0..32 {
    wire[at + k] == if k < gap { is_high } else { packed.bit_at(header_for(size), k - gap) }
  }

  spec window = header.after_gap(size, gap, is_high)

  claim window_at(wire, at + 32) == window

  prove every k in 0..32 { has_bit(window, 31 - k) == wire[at + k] } by {
    bit_after_a_gap(size, gap, is_high, k)
    if k >= gap { bit_of_a_header(size, none, k - gap) }
  }

  stream.a_number_slides_the_window(wire, at, window, 32)
}

proof fn bit_after_a_gap(size: u16, gap: Int, is_high: Bool, k: Int) {
  require 1 <= gap <= 32, 0 <= k < 32

  claim has_bit(header.after_gap(size, gap, is_high), 31 - k)
    == if k < gap { is_high } else { has_bit(header.encode(size), 31 - (k - gap)) } by bits
}
