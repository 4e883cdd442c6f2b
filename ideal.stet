// What a receiver has to do, said as plainly as possible. A listener has the whole wire before it,
// and knows nothing of calls, buffers or rings. Nothing in this file is built.
//
// Each way into a Receiver is proved to keep it in step with a listener, and the files in laws/ say
// what follows from that.
//
// A listener's wire has no break in it. At a break, a new listener takes over, which inherits the
// tally of failures and nothing else.

import ./checksum
import ./header
import ./stream

pub spec data Listener {
  wire: List<Bool>,
  max_payload: u16,
  lock_after: u8,
  skip_up_to: u16,
  has_checks: Bool,
  unlock_after: u8,
  // The tally at the break before its wire, if there was one.
  inherited: Tally = Tally { count: 0, is_recent: false },
}

// The listener that hears this next wire, if there's a break after this many bits.
pub spec fn Listener.after_break(self, at: Int, wire: [Bool]) -> Listener {
  Listener { ..self, wire, inherited: @tally(at) }
}

// A header gives the size of its frame's body, which is the payload and any check.
pub spec fn Listener.check_size(self) -> Int {
  if @has_checks { 4 } else { 0 }
}

// The size of the largest body that fits.
pub spec fn Listener.max_fit(self) -> u16 { u16(min(@max_payload + @check_size(), 65_535)) }

// The largest size that a header may give. One that's over max_fit is long.
pub spec fn Listener.max_size(self) -> u16 {
  u16(min(max(@max_payload, @skip_up_to) + @check_size(), 65_535))
}

// The header that a listener is locked on. Its body begins at start. It's first if no frame has
// been delivered since the listener was last hunting. The run is how many frames have failed since
// then, or since the last delivery if that's later.
pub spec data Lock { start: Int, size: u16, is_mended: Bool, is_first: Bool, run: Int }

pub spec fn Lock.end(self) -> Int { @start + 8 * Int(@size) }

// A frame, with its payload spelled out in bits.
pub spec data Delivery {
  payload: List<Bool>,
  is_mended: Bool,
  is_first: Bool,
  follows_failure: Bool,
}

// What becomes of a frame. Long frames and filler are ignored.
pub type Fate = delivered | failed | ignored

pub spec fn Listener.fate(self, lock: Lock) -> Fate {
  if lock.size > @max_fit() { return :ignored }
  if not @has_checks { return :delivered }
  if lock.size == 0 { return :ignored }
  is_heard = 0 <= lock.start and lock.end() <= @wire.size
  if is_heard and checksum.is_intact(lock.size, @wire[lock.start..lock.end()]) {
    :delivered
  } else {
    :failed
  }
}

// The fate of the frame whose last bit this is, if it's locked on one.
pub spec fn Listener.fate_at(self, at: Int) -> Fate {
  if @lock(at) is some(lock) and lock.end() == at <= @wire.size { @fate(lock) } else { :ignored }
}

pub spec fn Listener.is_first_after(self, lock: Lock) -> Bool {
  lock.is_first and @fate(lock) is not :delivered
}

pub spec fn Listener.run_after(self, lock: Lock) -> Int {
  match @fate(lock) {
    :delivered => 0
    :failed => lock.run + 1
    :ignored => lock.run
  }
}

pub spec fn Listener.gives_up(self, run: Int) -> Bool { @unlock_after > 0 and run >= @unlock_after }

// The body's size, if an exact header ends here and its frame fits or can be skipped.
pub spec fn Listener.size_at(self, at: Int) -> u16? {
  if stream.size_at(@wire, at) is some(size) and size <= @max_size() { size } else { none }
}

// What it's locked on once it has heard this many bits, or none if it's hunting.
pub spec fn Listener.lock(self, at: Int) -> Lock? {
  decreases (at, 0)

  claim if result is some(lock) {
    32 <= lock.start <= at < lock.end() + 32 and lock.size <= @max_size()
  }

  claim if result is some(lock) { lock.run >= 0 and (@has_checks or lock.run == 0) }

  if at <= 0 { return none }
  if @lock(at - 1) is some(lock) {
    if at < lock.end() + 32 { return lock }
    return @next_lock(at, lock)
  }

  if @chain(at - 1, at) + 1 >= @lock_after { first_lock(at, @size_at(at)) } else { none }
}

pub spec fn first_lock(start: Int, found: u16?) -> Lock? {
  size = try found
  Lock { start, size, is_mended: false, is_first: true, run: 0 }
}

// What it makes of the header that a lock has led it to expect here.
pub spec fn Listener.next_lock(self, start: Int, last: Lock) -> Lock? {
  run = @run_after(last)
  if @gives_up(run) { return none }
  window = stream.window_at(@wire, start)
  size = try (header.decode(window) else header.mend(window))
  if size > @max_size() { return none }
  Lock {
    start,
    size,
    is_mended: header.decode(window) is none,
    is_first: @is_first_after(last),
    run,
  }
}

// Once it has heard this many bits, the longest chain that expects a header to end at due.
pub spec fn Listener.chain(self, at: Int, due: Int) -> Int {
  decreases (at, 1)

  claim result == 0 or 0 < result < @lock_after
  claim if due > at + header.max_frame_bits { result == 0 }

  if at <= 0 { return 0 }
  if @followed(at) is some(size) and at + 8 * Int(size) + 32 == due {
    max(@chain(at - 1, due), @chain(at - 1, at) + 1)
  } else {
    @chain(at - 1, due)
  }
}

// The size in the header that ends here, if its chain is followed on to the next. A long one has to
// continue a chain, and can't end before the header that's due after the last such.
pub spec fn Listener.followed(self, at: Int) -> u16? {
  decreases (at, 0)

  if at <= 0 or @lock(at - 1) is not none { return none }
  size = try @size_at(at)
  length = @chain(at - 1, at) + 1
  if length >= @lock_after { return none }
  if size <= @max_fit() or (length > 1 and @long_due(at - 1) <= at) { size } else { none }
}

// Where the header after the last long frame that it followed is due to end, or 0 if there was
// none.
pub spec fn Listener.long_due(self, at: Int) -> Int {
  decreases (at, 1)

  if at <= 0 { return 0 }
  if @followed(at) is some(size) and size > @max_fit() {
    at + 8 * Int(size) + 32
  } else {
    @long_due(at - 1)
  }
}

// How many frames have failed, and whether one has since the last delivery.
pub spec data Tally { count: Int, is_recent: Bool } where count >= 0

pub spec fn Listener.tally(self, at: Int) -> Tally {
  claim result.count >= 0
  claim if not @has_checks { result.count == 0 and not result.is_recent }

  if at > 0 { return @tally(at - 1).after(@fate_at(at)) }
  if @has_checks { @inherited } else { Tally { count: 0, is_recent: false } }
}

pub spec fn Tally.after(self, fate: Fate) -> Tally {
  match fate {
    :delivered => Tally { count: @count, is_recent: false }
    :failed => Tally { count: @count + 1, is_recent: true }
    :ignored => self
  }
}

// The frames that it has delivered once it has heard this many bits.
pub spec fn Listener.frames(self, at: Int) -> [Delivery] {
  if at <= 0 { [] } else { @frames(at - 1) + @frames_ending_at(at) }
}

pub spec fn Listener.frames_ending_at(self, at: Int) -> [Delivery] {
  if @lock(at) is some(lock) and @fate_at(at) is :delivered {
    [
      Delivery {
        payload: @wire[lock.start..at - 8 * @check_size()],
        is_mended: lock.is_mended,
        is_first: lock.is_first,
        follows_failure: @tally(at - 1).is_recent,
      },
    ]
  } else {
    []
  }
}

// Whether a hunt that runs between these positions ends in a lock on a header of the size found, or
// in none, and neither delivers nor fails a frame on the way.
pub spec fn Listener.hunts(self, from: Int, to: Int, found: u16?) -> Bool {
  @lock(to) == first_lock(to, found)
    and @frames(to) == @frames(from) + @frames_ending_at(to)
    and @tally(to) == @tally(from)
}

// Whether no header that it accepts ends after from, up to and including to.
pub spec fn Listener.is_quiet(self, from: Int, to: Int) -> Bool {
  every at in from + 1..=to { @size_at(at) is none }
}

// Whether the chains that are still due at to are just as they were at from.
pub spec fn Listener.keeps_chains(self, from: Int, to: Int) -> Bool {
  @long_due(to) == @long_due(from)
    and every due in to..=to + header.max_frame_bits { @chain(to, due) == @chain(from, due) }
}

pub proof fn a_quiet_stretch_changes_nothing(listener: Listener, from: Int, to: Int) {
  require 0 <= from <= to, listener.lock(from) is none, listener.is_quiet(from, to)
  decreases to - from

  claim listener.lock(to) is none and listener.frames(to) == listener.frames(from)
  claim listener.keeps_chains(from, to)
  claim listener.tally(to) == listener.tally(from)

  if to > from { a_quiet_stretch_changes_nothing(listener, from, to - 1) }
}

pub proof fn a_lock_lasts_until_the_next_header(
  listener: Listener,
  lock: Lock,
  from: Int,
  to: Int,
) {
  require listener.lock(from) == lock, from <= to < lock.end() + 32
  decreases to - from

  claim listener.lock(to) == lock
  claim listener.keeps_chains(from, to)
  claim listener.frames(to)
    == listener.frames(from)
      + if from < lock.end() <= to { listener.frames_ending_at(lock.end()) } else { [] }
  claim listener.tally(to)
    == if from < lock.end() <= to {
      listener.tally(from).after(listener.fate_at(lock.end()))
    } else {
      listener.tally(from)
    }

  if to > from {
    a_lock_lasts_until_the_next_header(listener, lock, from, to - 1)
  }
}
