// What a receiver has to do, said as plainly as possible. A listener has the whole wire before it,
// and knows nothing of calls, buffers or rings. Nothing in this file is built.
//
// Each way into a Receiver is proved to keep it in step with a listener, and laws.stet says what
// follows from that.

import ./header
import ./stream

pub spec data Listener { wire: List<Bool>, max_payload: u16, lock_after: u8, skip_up_to: u16 }

// The largest size that a header may give. One that's over max_payload is long.
pub spec fn Listener.max_size(self) -> u16 { max(@max_payload, @skip_up_to) }

// The header that a listener is locked on. Its payload begins at start. It's first if no frame has
// been delivered since the listener was last hunting.
pub spec data Lock { start: Int, size: u16, is_mended: Bool, is_first: Bool }

pub spec fn Lock.end(self) -> Int { @start + 8 * Int(@size) }

// A frame, with its payload spelled out in bits.
pub spec data Delivery { payload: List<Bool>, is_mended: Bool, is_first: Bool }

// The payload's size, if an exact header ends here and its payload fits or can be skipped.
pub spec fn Listener.size_at(self, at: Int) -> u16? {
  if stream.size_at(@wire, at) is some(size) and size <= @max_size() { size } else { none }
}

// What it's locked on once it has heard this many bits, or none if it's hunting.
pub spec fn Listener.lock(self, at: Int) -> Lock? {
  decreases at

  claim if result is some(lock) {
    32 <= lock.start <= at < lock.end() + 32 and lock.size <= @max_size()
  }

  if at <= 0 { return none }
  if @lock(at - 1) is some(lock) {
    if at < lock.end() + 32 { return lock }
    return @next_lock(at, is_first: lock.is_first and lock.size > @max_payload)
  }

  if @chain(at - 1, at) + 1 >= @lock_after { first_lock(at, @size_at(at)) } else { none }
}

pub spec fn first_lock(start: Int, found: u16?) -> Lock? {
  size = try found
  Lock { start, size, is_mended: false, is_first: true }
}

// What it makes of the header that a lock has led it to expect here.
pub spec fn Listener.next_lock(self, start: Int, is_first: Bool) -> Lock? {
  window = stream.window_at(@wire, start)
  size = try (header.decode(window) else header.mend(window))
  if size > @max_size() { return none }
  Lock { start, size, is_mended: header.decode(window) is none, is_first }
}

// Once it has heard this many bits, the longest chain that expects a header to end at due.
pub spec fn Listener.chain(self, at: Int, due: Int) -> Int {
  decreases at

  claim result >= 0
  claim if due > at + 8 * Int(@max_payload) + 32 { result == 0 }

  if at <= 0 { return 0 }
  length = @chain(at - 1, at) + 1
  is_followed = @lock(at - 1) is none
    and @size_at(at) is some(size)
    and size <= @max_payload
    and at + 8 * Int(size) + 32 == due
    and length < @lock_after
  if is_followed { max(@chain(at - 1, due), length) } else { @chain(at - 1, due) }
}

// The frames that it has delivered once it has heard this many bits.
pub spec fn Listener.frames(self, at: Int) -> [Delivery] {
  if at <= 0 { [] } else { @frames(at - 1) + @frames_ending_at(at) }
}

pub spec fn Listener.frames_ending_at(self, at: Int) -> [Delivery] {
  if @lock(at) is some(lock) and lock.end() == at <= @wire.size and lock.size <= @max_payload {
    [
      Delivery {
        payload: @wire[lock.start..at],
        is_mended: lock.is_mended,
        is_first: lock.is_first,
      },
    ]
  } else {
    []
  }
}

// Whether a hunt that runs between these positions ends in a lock on a header of the size found, or
// in none, and delivers nothing on the way.
pub spec fn Listener.hunts(self, from: Int, to: Int, found: u16?) -> Bool {
  @lock(to) == first_lock(to, found) and @frames(to) == @frames(from) + @frames_ending_at(to)
}

// Whether no header that it accepts ends after from, up to and including to.
pub spec fn Listener.is_quiet(self, from: Int, to: Int) -> Bool {
  every at in from + 1..=to { @size_at(at) is none }
}

// Whether the chains that are still due at to are just as they were at from.
pub spec fn Listener.keeps_chains(self, from: Int, to: Int) -> Bool {
  every due in to..=to + 8 * Int(@max_payload) + 32 { @chain(to, due) == @chain(from, due) }
}

pub proof fn a_quiet_stretch_changes_nothing(listener: Listener, from: Int, to: Int) {
  require 0 <= from <= to, listener.lock(from) is none, listener.is_quiet(from, to)
  decreases to - from

  claim listener.lock(to) is none and listener.frames(to) == listener.frames(from)
  claim listener.keeps_chains(from, to)

  if to > from { a_quiet_stretch_changes_nothing(listener, from, to - 1) }
}

pub proof fn a_lock_lasts_until_the_next_header(
  listener: Listener,
  lock: Lock,
  from: Int,
  to: Int,
) {
  require listener.lock(from) == lock, from <= to < lock.end() + 32
  decreases to - from

  claim listener.lock(to) == lock
  claim listener.keeps_chains(from, to)
  claim listener.frames(to)
    == listener.frames(from)
      + if from < lock.end() <= to { listener.frames_ending_at(lock.end()) } else { [] }

  if to > from {
    a_lock_lasts_until_the_next_header(listener, lock, from, to - 1)
  }
}
