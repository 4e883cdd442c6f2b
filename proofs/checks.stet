// The lemmas behind laws/checks.stet.

part of framelock

proof fn intact_bytes_have_intact_bits(bytes: [u8]) {
  require 4 <= bytes.size <= 65_535

  spec bits = packed.bits(bytes, 0, 8 * bytes.size)
  spec payload = bytes[..bytes.size - 4]

  claim (bytes == with_check(payload)) == checksum.is_intact(u16(bytes.size), bits)

  spec check = bytes[bytes.size - 4..]
  spec due = check_for(payload).be_bytes()
  prove bits[..bits.size - 32] == packed.bits(payload, 0, 8 * payload.size)
  prove bits[bits.size - 32..] == packed.bits(check, 0, 32)
  checksum.bytes_of_a_word(check_for(payload))
  if packed.bits(check, 0, 32) == packed.bits(due, 0, 32) {
    the_same_bits_mean_the_same_bytes(check, due)
  }
}

proof fn the_next_frame_is_checked(listener: Listener, last: Lock, sent: Sent) {
  spec at = last.end()
  spec end = at + sent.bits().size
  spec run = listener.run_after(last)
  spec fate = due_fate(sent.body, listener.max_payload)

  require listener.has_checks, listener.lock(at) == last, not listener.gives_up(run)
  require carries(listener.wire, at, sent.bits()), sent.is_receivable(listener.max_size())

  claim payloads(listener, end)
    == payloads(listener, at) + due_payloads(sent.body, listener.max_payload)
  claim listener.tally(end).count == listener.tally(at).count + Int(fate is :failed)
  claim is_between_frames(listener, end) and stays_locked(listener, at, end)
  claim listener.lock(end) is some(next)
    and listener.run_after(next) == if fate is :delivered { 0 } else { run + Int(fate is :failed) }

  the_next_frame_keeps_the_lock(listener, last, sent)
  ideal.a_lock_lasts_until_the_next_header(listener, last, at, at + 31)
  if listener.lock(end) is some(next) {
    a_lock_begins_at_its_header(listener, next, end)
    a_frame_is_delivered_just_if_it_is_intact(listener, next, sent.body)
  }
}

proof fn a_run_counts_failures(listener: Listener, since: Int, at: Int) {
  require listener.lock(since) is none or listener.frames_ending_at(since).size > 0
  require since <= at <= listener.wire.size
  require stays_locked(listener, since + 1, at), delivers_nothing(listener, since, at)
  decreases at - since

  claim if listener.lock(at) is some(lock) {
    listener.tally(at).count - listener.tally(since).count
      == if at < lock.end() { lock.run } else { listener.run_after(lock) }
  }

  if at > since { a_run_counts_failures(listener, since, at - 1) }
}

proof fn a_failure_is_recent_until_a_delivery(listener: Listener, since: Int, at: Int) {
  require since == 0 or listener.frames_ending_at(since).size > 0
  require since <= at, delivers_nothing(listener, since, at)
  decreases at - since

  claim listener.tally(at).count >= listener.tally(since).count
  claim listener.tally(at).is_recent == has_failed_since(listener, since, at)

  if at > since {
    a_failure_is_recent_until_a_delivery(listener, since, at - 1)
  }
}
