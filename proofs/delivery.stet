// The lemmas behind laws/delivery.stet.

part of framelock

proof fn a_frame_is_delivered_once(listener: Listener, lock: Lock) {
  require listener.lock(lock.start) == lock, lock.end() <= listener.wire.size

  claim listener.lock(lock.end()) == lock and stays_locked(listener, lock.start, lock.end())
  claim listener.frames(lock.end())
    == listener.frames(lock.start - 1) + listener.frames_ending_at(lock.end())
  claim listener.tally(lock.end() - 1) == listener.tally(lock.start - 1)

  if lock.size > 0 {
    ideal.a_lock_lasts_until_the_next_header(listener, lock, lock.start, lock.end() - 1)
  }

  prove every at in lock.start..=lock.end() { listener.lock(at) == lock }
}

proof fn locks_never_overlap(listener: Listener, early: Lock, late: Lock) {
  require listener.lock(early.start) == early, listener.lock(late.start) == late

  spec is_inside = early.start <= late.start < early.end() + 32

  claim if is_inside { late == early }

  if is_inside {
    ideal.a_lock_lasts_until_the_next_header(listener, early, early.start, late.start)
  }
}

proof fn a_lock_is_first_until_it_delivers(listener: Listener, hunted: Int, at: Int) {
  require hunted < at <= listener.wire.size
  require listener.lock(hunted) is none, stays_locked(listener, hunted + 1, at)
  decreases at - hunted

  spec delivered = listener.frames(at - 1).size - listener.frames(hunted).size

  claim delivered >= 0
  claim listener.lock(at) is some(lock)
    and (delivered == 0)
      == (lock.is_first and (at <= lock.end() or listener.fate(lock) is not :delivered))

  if at > hunted + 1 { a_lock_is_first_until_it_delivers(listener, hunted, at - 1) }
}

proof fn a_lock_begins_at_its_header(listener: Listener, lock: Lock, at: Int) {
  require listener.lock(at) == lock
  decreases at

  claim listener.lock(lock.start) == lock

  if at > lock.start { a_lock_begins_at_its_header(listener, lock, at - 1) }
}

// A sent frame's header, as a window.
spec fn damaged_header(size: u16, flipped: Int?) -> u32 {
  if flipped is some(at) and 0 <= at < 32 {
    header.encode(size) ^ (u32(1) << (31 - at))
  } else {
    header.encode(size)
  }
}

proof fn bit_of_a_header(size: u16, flipped: Int?, k: Int) {
  require 0 <= k < 32

  claim has_bit(damaged_header(size, flipped), 31 - k)
    == (packed.bit_at(header_for(size), k) != (flipped == k))
}

proof fn the_next_frame_is_delivered(listener: Listener, at: Int, sent: Sent) {
  require is_between_frames(listener, at), carries(listener.wire, at, sent.bits())
  require not listener.has_checks, sent.is_receivable(listener.max_size())

  spec end = at + sent.bits().size
  spec is_first = has_delivered_none(listener, at)
  spec is_long = sent.body.size > listener.max_payload

  claim listener.frames(end)
    == listener.frames(at) + if is_long { [] } else { [sent.delivery(is_first)] }
  claim is_between_frames(listener, end) and stays_locked(listener, at, end)
  claim has_delivered_none(listener, end) == (is_first and is_long)

  if listener.lock(at) is some(last) { the_next_frame_keeps_the_lock(listener, last, sent) }
}

proof fn the_next_frame_keeps_the_lock(listener: Listener, last: Lock, sent: Sent) {
  spec at = last.end()

  require listener.lock(at) == last, not listener.gives_up(listener.run_after(last))
  require carries(listener.wire, at, sent.bits()), sent.is_receivable(listener.max_size())

  spec end = at + sent.bits().size
  spec size = u16(sent.body.size)
  spec next = Lock {
    start: at + 32,
    size,
    is_mended: sent.flipped is not none,
    is_first: listener.is_first_after(last),
    run: listener.run_after(last),
  }

  claim next.end() == end and listener.lock(end) == next and stays_locked(listener, at, end)
  claim listener.wire[at + 32..end] == packed.bits(sent.body, 0, 8 * sent.body.size)
  claim listener.frames(end) == listener.frames(at) + listener.frames_ending_at(end)
  claim listener.tally(end - 1) == listener.tally(at)

  a_sent_frame_is_a_header_and_a_body(listener.wire, at, sent, size)
  if sent.flipped is some(flipped) { header.one_flipped_bit_is_mended(size, 31 - flipped) }
  ideal.a_lock_lasts_until_the_next_header(listener, last, at, at + 31)
  prove every later in at..at + 32 { listener.lock(later) == last }
  a_frame_is_delivered_once(listener, next)
}

proof fn a_sent_frame_is_a_header_and_a_body(wire: [Bool], at: Int, sent: Sent, size: u16) {
  require carries(wire, at, sent.bits()), sent.body.size == size, sent.is_receivable(size)

  spec count = 8 * Int(size)
  spec window = damaged_header(size, sent.flipped)

  claim sent.bits().size == 32 + count
  claim window_at(wire, at + 32) == window
  claim wire[at + 32..at + 32 + count] == packed.bits(sent.body, 0, count)

  prove every k in 0..32 { has_bit(window, 31 - k) == wire[at + k] } by {
    bit_of_a_header(size, sent.flipped, k)
    prove sent.bits()[k] == wire[at + k]
  }

  stream.a_number_slides_the_window(wire, at, window, 32)
  prove every k in 0..count { wire[at + 32 + k] == packed.bit_at(sent.body, k) } by {
    prove sent.bits()[32 + k] == wire[at + 32 + k]
  }
}
