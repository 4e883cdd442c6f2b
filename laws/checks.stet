// What a receiver with checks on does over a whole wire, beyond what the other laws say of any
// receiver.

part of framelock

// What append_checked_frame puts behind a header.
spec fn with_check(payload: [u8]) -> [u8] {
  require payload.size <= 65_531

  payload + check_for(payload).be_bytes()
}

// What should become of a frame, given its body as that arrives.
spec fn due_fate(body: [u8], max_payload: u16) -> Fate {
  if body.size == 0 or body.size - 4 > min(max_payload, 65_531) { return :ignored }
  if body.size >= 4 and body == with_check(body[..body.size - 4]) { :delivered } else { :failed }
}

// The payload that's due from that body, as a list of one or none.
spec fn due_payloads(body: [u8], max_payload: u16) -> [List<Bool>] {
  if due_fate(body, max_payload) is :delivered {
    [packed.bits(body, 0, 8 * body.size - 32)]
  } else {
    []
  }
}

spec fn payloads(listener: Listener, at: Int) -> [List<Bool>] {
  listener.frames(at).map(frame => frame.payload)
}

// Rule 3, for any frame that it's locked on, the first included. If it fits and is intact, it's
// delivered without its check. If it fits and isn't, it fails, unless it's filler.
internal proof fn a_frame_is_delivered_just_if_it_is_intact(
  listener: Listener,
  lock: Lock,
  body: [u8],
) {
  spec before = lock.start - 1
  spec fate = due_fate(body, listener.max_payload)

  require listener.has_checks, listener.lock(lock.start) == lock, body.size == lock.size
  require carries(listener.wire, lock.start, packed.bits(body, 0, 8 * body.size))

  claim listener.fate(lock) == fate
  claim payloads(listener, lock.end())
    == payloads(listener, before) + due_payloads(body, listener.max_payload)
  claim listener.tally(lock.end()).count == listener.tally(before).count + Int(fate is :failed)
  claim is_between_frames(listener, lock.end()) and stays_locked(listener, lock.start, lock.end())

  a_frame_is_delivered_once(listener, lock)
  if body.size >= 4 { intact_bytes_have_intact_bits(body) }
}

// How many have failed in a row after these frames, if this many had before them.
spec fn run_after(sent: [Sent], max_payload: u16, run: Int) -> Int {
  last = sent.last() else return run
  earlier = run_after(sent[..sent.size - 1], max_payload, run)
  fate = due_fate(last.body, max_payload)
  if fate is :delivered { 0 } else { earlier + Int(fate is :failed) }
}

// Rule 3, for frames that are sent back to back after one that it's locked on. They keep the lock
// until unlock_after have failed in a row, even if every header has a flipped bit. The intact ones
// that fit are delivered once each, in order and with nothing else, and each failure is counted.
internal proof fn a_locked_listener_gets_every_intact_frame(
  listener: Listener,
  lock: Lock,
  sent: [Sent],
) {
  spec at = lock.end()
  spec bits = sent.flat_map(frame => frame.bits())
  spec end = at + bits.size
  spec max_payload = listener.max_payload
  spec run = listener.run_after(lock)

  require listener.has_checks, listener.lock(at) == lock, carries(listener.wire, at, bits)
  require every frame in sent { frame.is_receivable(listener.max_size()) }
  require every done in 0..sent.size {
    listener.unlock_after == 0 or run_after(sent[..done], max_payload, run) < listener.unlock_after
  }

  decreases sent.size

  claim payloads(listener, end)
    == payloads(listener, at) + sent.flat_map(frame => due_payloads(frame.body, max_payload))
  claim listener.tally(end).count
    == listener.tally(at).count + sent.count(frame => due_fate(frame.body, max_payload) is :failed)
  claim is_between_frames(listener, end) and stays_locked(listener, at, end)
  claim listener.lock(end) is some(last)
    and listener.run_after(last) == run_after(sent, max_payload, run)

  if sent.last() is some(frame) {
    spec earlier = sent[..sent.size - 1]
    spec turn = at + earlier.flat_map(other => other.bits()).size
    a_locked_listener_gets_every_intact_frame(listener, lock, earlier)
    if listener.lock(turn) is some(last) { the_next_frame_is_checked(listener, last, frame) }
  }
}

// Whether nothing is delivered after the first position, up to and including the second.
spec fn delivers_nothing(listener: Listener, from: Int, to: Int) -> Bool {
  every at in from + 1..=to { listener.frames_ending_at(at).size == 0 }
}

// On any wire, once unlock_after frames have failed since it last hunted or delivered, the next
// header loses the lock with its last bit, whatever it is. Until then, a good header keeps it.
internal proof fn a_run_of_failures_loses_the_lock(listener: Listener, since: Int, at: Int) {
  spec run = listener.tally(at).count - listener.tally(since).count

  require listener.lock(since) is none or listener.frames_ending_at(since).size > 0
  require since <= at <= listener.wire.size, is_between_frames(listener, at)
  require stays_locked(listener, since + 1, at), delivers_nothing(listener, since, at)

  claim listener.lock(at) is some(lock) and listener.run_after(lock) == run
  claim stays_locked(listener, at, at + 31)
  claim if 0 < listener.unlock_after <= run {
    listener.lock(at + 32) is none
  } else {
    listener.size_at(at + 32) is none or listener.lock(at + 32) is not none
  }

  a_run_counts_failures(listener, since, at)
  if listener.lock(at) is some(lock) {
    prove every later in at..at + 32 { listener.lock(later) == lock }
  }
}

// Whether the count has grown since a delivery, or since the wire's start. From the start, a
// failure counts too if it came before the break there, and no delivery has followed it.
spec fn has_failed_since(listener: Listener, since: Int, at: Int) -> Bool {
  listener.tally(at).count > listener.tally(since).count
    or (since == 0 and listener.has_checks and listener.inherited.is_recent)
}

// On any wire, a frame follows_failure just if one has failed since the delivery before it, or
// since the start if there was none.
internal proof fn a_frame_after_a_failure_is_marked(
  listener: Listener,
  since: Int,
  at: Int,
  frame: Delivery,
) {
  require since == 0 or listener.frames_ending_at(since).size > 0
  require since < at, delivers_nothing(listener, since, at - 1)
  require listener.frames_ending_at(at).has(frame)

  claim frame.follows_failure == has_failed_since(listener, since, at)

  a_failure_is_recent_until_a_delivery(listener, since, at - 1)
}

// Rule 8. Behind a header that was read rightly, a frame fails if its first and last flipped bits
// are the only ones, or are within 32 consecutive bits, whatever is flipped between them.
internal proof fn small_damage_fails_the_frame(
  listener: Listener,
  lock: Lock,
  payload: [u8],
  first: Int,
  last: Int,
) {
  require listener.has_checks, listener.lock(lock.start) == lock, lock.end() <= listener.wire.size
  require payload.size <= listener.max_payload, lock.size == payload.size + 4

  spec sent = packed.bits(with_check(payload), 0, 8 * Int(lock.size))
  spec heard = listener.wire[lock.start..lock.end()]

  require checksum.has_small_damage(sent, heard, first, last)

  claim listener.frames(lock.end()) == listener.frames(lock.start - 1)
  claim listener.tally(lock.end()).count == listener.tally(lock.start - 1).count + 1

  a_frame_is_delivered_once(listener, lock)
  intact_bytes_have_intact_bits(with_check(payload))
  checksum.the_residue_shows_a_right_check(lock.size, sent)
  checksum.the_residue_shows_a_right_check(lock.size, heard)
  checksum.small_damage_shows(checksum.header_register(lock.size), sent, heard, first, last)
}
