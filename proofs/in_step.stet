// Why a receiver stays in step with the ideal listener in each of its phases.

part of framelock

// Whether it has just locked, or kept its lock, on this header.
spec fn Receiver.has_started(self, size: u16, is_mended: Bool, is_first: Bool) -> Bool {
  if @header_missing != 32 { return false }
  if size > @hunter.max_fit {
    return @phase is :skipping and @skip_missing == 8 * Int(size) and @is_first == is_first
  }

  if @has_checks and size == 0 { return @phase is :in_header and @is_first == is_first }

  (if @has_checks {
    @phase is :checking and @register == checksum.header_register(size)
  } else {
    @phase is :gathering | :ready
  })
    and @buffer.size == size
    and @buffer.filled == 0
    and @is_mended == is_mended
    and @is_first == is_first
}

// Whether no frame has been judged since the earlier state, and no lock has been lost.
spec fn Receiver.has_same_failures(self, earlier: Receiver) -> Bool {
  @has_checks == earlier.has_checks and @failures == earlier.failures
}

// has_heard, for one listener and one position.
spec fn Receiver.has_heard_at(
  self,
  earlier: Receiver,
  bits: [Bool],
  listener: Listener,
  at: Int,
) -> Bool {
  end = at + bits.size
  not (earlier.follows(listener, at) and carries(listener.wire, at, bits))
    or (@follows(listener, end) and listener.frames(end) == listener.frames(at) + @shown())
}

proof fn hearing_adds_up(
  first: Receiver,
  middle: Receiver,
  last: Receiver,
  early: [Bool],
  late: [Bool],
  frames: [Delivery],
) {
  require middle.has_delivered(first, early, frames), last.has_heard(middle, late)

  claim last.has_delivered(first, early + late, frames + last.shown())
}

internal proof fn reads_add_up(
  first: Receiver,
  middle: Receiver,
  last: Receiver,
  bytes: [u8],
  start: Int,
  turn: Int,
  stop: Int,
  frames: [Delivery],
) {
  spec early = packed.bits(bytes, start, turn)
  spec late = packed.bits(bytes, turn, stop)

  require start <= turn <= stop
  require middle.has_delivered(first, early, frames), last.has_heard(middle, late)

  claim last.has_delivered(first, packed.bits(bytes, start, stop), frames + last.shown())

  packed.runs_of_bits_join(bytes, start, turn, stop)
}

proof fn hunting_keeps_in_step(earlier: Receiver, now: Receiver, bits: [Bool], found: u16?) {
  require earlier.phase is :hunting, now.hunter.has_hunted(earlier.hunter, bits, found)
  require now.has_same_failures(earlier)
  require if found is some(size) {
    now.has_started(size, false, true)
  } else {
    now.phase is :hunting
  }

  claim now.has_heard(earlier, bits)
}

proof fn gathering_keeps_in_step(earlier: Receiver, now: Receiver, bits: [Bool]) {
  require earlier.phase is :gathering, now.phase is :gathering | :ready
  require now.has_same_failures(earlier), now.header_missing == earlier.header_missing
  require now.is_mended == earlier.is_mended, now.is_first == earlier.is_first
  require now.hunter.has_passed(earlier.hunter, bits.size)
  require bits.size > 0, now.buffer.extends(earlier.buffer, bits.size)
  require every k in earlier.buffer.filled..now.buffer.filled {
    now.buffer.bit_at(k) == bits[k - earlier.buffer.filled]
  }

  claim now.has_heard(earlier, bits)

  prove every listener: Listener {
    every at in 0..=listener.wire.size { now.has_heard_at(earlier, bits, listener, at) }
  } by {
    if earlier.follows(listener, at)
        and carries(listener.wire, at, bits)
        and listener.lock(at) is some(lock) {
      ideal.a_lock_lasts_until_the_next_header(listener, lock, at, at + bits.size)
    }
  }
}

// Whether it has made of a frame's gathered bits what judge_check does, or is waiting for more.
spec fn Receiver.has_judged_check(self, earlier: Receiver, gathered: Buffer) -> Bool {
  if gathered.missing() > 0 {
    return @phase is :checking and identical(@buffer, gathered) and @has_same_failures(earlier)
  }

  before = earlier.failures
  if gathered.size >= 4 and @register == checksum.residue {
    @has_frame()
      and @buffer.size == gathered.size - 4
      and (every k in 0..@buffer.filled { @buffer.bit_at(k) == gathered.bit_at(k) })
      and @failures.was_recent == before.is_recent
      and @failures.has(before.unlock_after, before.count, false, 0)
  } else {
    run = if before.run < before.unlock_after { before.run + 1 } else { before.run }
    @phase is :in_header
      and @failures.has(before.unlock_after, min(before.count + 1, 4_294_967_295), true, run)
  }
}

proof fn checking_keeps_in_step(earlier: Receiver, now: Receiver, bits: [Bool], gathered: Buffer) {
  require earlier.phase is :checking, now.has_checks == earlier.has_checks
  require now.header_missing == earlier.header_missing
  require now.is_mended == earlier.is_mended, now.is_first == earlier.is_first
  require now.hunter.has_passed(earlier.hunter, bits.size)
  require bits.size > 0, gathered.extends(earlier.buffer, bits.size), gathered.missing() >= 0
  require every k in earlier.buffer.filled..gathered.filled {
    gathered.bit_at(k) == bits[k - earlier.buffer.filled]
  }

  require now.register == checksum.divide(earlier.register, bits),
    now.has_judged_check(earlier, gathered)

  claim now.has_heard(earlier, bits)

  prove every listener: Listener {
    every at in 0..=listener.wire.size { now.has_heard_at(earlier, bits, listener, at) }
  } by {
    if earlier.follows(listener, at)
        and carries(listener.wire, at, bits)
        and listener.lock(at) is some(lock) {
      spec end = at + bits.size
      spec heard = listener.wire[lock.start..end]
      ideal.a_lock_lasts_until_the_next_header(listener, lock, at, end)
      ideal.a_lock_lasts_until_the_next_header(listener, lock, at, end - 1)
      prove heard == listener.wire[lock.start..at] + bits
      checksum.dividing_adds_up(
        checksum.header_register(lock.size),
        listener.wire[lock.start..at],
        bits,
      )
      checksum.the_residue_shows_a_right_check(lock.size, heard)
      prove every k in 0..gathered.filled { gathered.bit_at(k) == listener.wire[lock.start + k] }
      prove now.follows(listener, end)
    }
  }
}

proof fn skipping_keeps_in_step(earlier: Receiver, now: Receiver, bits: [Bool]) {
  require earlier.phase is :skipping,
    0 < bits.size <= earlier.skip_missing,
    now.has_same_failures(earlier)
  require now.header_missing == earlier.header_missing
  require now.is_first == earlier.is_first, now.hunter.has_passed(earlier.hunter, bits.size)
  require if bits.size < earlier.skip_missing {
    now.phase is :skipping and now.skip_missing == earlier.skip_missing - bits.size
  } else {
    now.phase is :in_header
  }

  claim now.has_heard(earlier, bits)

  prove every listener: Listener {
    every at in 0..=listener.wire.size { now.has_heard_at(earlier, bits, listener, at) }
  } by {
    if earlier.follows(listener, at)
        and carries(listener.wire, at, bits)
        and listener.lock(at) is some(lock) {
      ideal.a_lock_lasts_until_the_next_header(listener, lock, at, at + bits.size)
    }
  }
}

// Whether it has added this number's count bits to its header, and judged that if it's whole.
spec fn Receiver.has_added(self, earlier: Receiver, number: u32, count: Int) -> Bool {
  if not (0 <= count <= earlier.header_missing and @hunter.has_passed(earlier.hunter, count)) {
    return false
  }

  window = u32.wrap(u64(earlier.header_bits) << count) | number
  if count < earlier.header_missing {
    @phase == earlier.phase
      and @has_same_failures(earlier)
      and @is_first == earlier.is_first
      and @header_bits == window
      and @header_missing == earlier.header_missing - count
  } else if (header.decode(window) else header.mend(window)) is some(size)
      and size <= earlier.hunter.max_size
      and not earlier.failures.are_too_many() {
    @has_started(size, header.decode(window) is none, earlier.is_first)
      and @has_same_failures(earlier)
  } else {
    @phase is :hunting
      and @hunter.window.bits == window
      and @hunter.window.missing == 0
      and @has_checks == earlier.has_checks
      and @failures.was_recent == earlier.failures.was_recent
      and @failures.has(
        earlier.failures.unlock_after,
        earlier.failures.count,
        earlier.failures.is_recent,
        0,
      )
  }
}

proof fn a_header_keeps_in_step(earlier: Receiver, now: Receiver, bits: [Bool], number: u32) {
  require earlier.phase is :in_header,
    1 <= bits.size <= 32,
    now.has_added(earlier, number, bits.size)
  require u64(number) >> bits.size == 0
  require every k in 0..bits.size { has_bit(number, bits.size - 1 - k) == bits[k] }

  claim now.has_heard(earlier, bits)

  prove every listener: Listener {
    every at in 0..=listener.wire.size { now.has_heard_at(earlier, bits, listener, at) }
  } by {
    if earlier.follows(listener, at)
        and carries(listener.wire, at, bits)
        and listener.lock(at) is some(lock) {
      spec end = at + bits.size
      stream.a_number_slides_the_window(listener.wire, at, number, bits.size)
      a_header_gains_bits(
        earlier.header_bits,
        window_at(listener.wire, at),
        earlier.header_missing,
        number,
        bits.size,
      )
      ideal.a_lock_lasts_until_the_next_header(listener, lock, at, end - 1)
      prove listener.keeps_chains(at, end)
    }
  }
}

proof fn a_header_gains_bits(bits: u32, latest: u32, missing: Int, number: u32, count: Int) {
  require 1 <= count <= missing <= 32, agree(bits, latest, missing)

  spec moved_bits = u32.wrap(u64(bits) << count)
  spec moved_latest = u32.wrap(u64(latest) << count)

  claim agree(moved_bits | number, moved_latest | number, missing - count)
  claim if count == missing { moved_bits | number == moved_latest | number }

  // In one step this is too slow for a user's project, which has to prove it again.
  shifting_keeps_agreement(bits, latest, missing, count)
  setting_bits_keeps_agreement(moved_bits, moved_latest, missing - count, number)
}

proof fn shifting_keeps_agreement(a: u32, b: u32, ignored: Int, count: Int) {
  require 1 <= count <= ignored <= 32, agree(a, b, ignored)

  claim agree(u32.wrap(u64(a) << count), u32.wrap(u64(b) << count), ignored - count) by bits
}

proof fn setting_bits_keeps_agreement(a: u32, b: u32, ignored: Int, set: u32) {
  require 0 <= ignored <= 32, agree(a, b, ignored)

  claim agree(a | set, b | set, ignored) by bits
  claim if ignored == 0 { a == b } by bits
}
