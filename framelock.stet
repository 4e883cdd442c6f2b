// Finds frames in a raw bit stream by their headers' checksums, with no marker and no escaping.

pub module

part break_laws, check_laws, in_step, laws, proofs/check_laws, proofs/in_step, proofs/laws

must not panic
must terminate

import ./checksum
import ./failures { Failures }
import ./header
import ./hunter { Hunter }
import ./ideal { Delivery, Fate, Listener, Lock }
import ./packed
import ./payload { Payload }
import ./stream { carries, size_at, window_at }

// The most bytes that a header's length can stand for.
pub const max_payload_size = 65_535

// A checked frame's length counts its check too.
pub const max_checked_payload_size = max_payload_size - checksum.size

pub data TooLong { size: Size }

TooLong is Shown {
  fn text(self) -> Text {
    "a payload of {@size} bytes is longer than the {max_payload_size} that a frame can hold"
  }
}

// Returns the four bytes to send before a payload of this size, for a sender that has no heap.
pub fn header_for(size: u16) -> [u8; 4] {
  claim never allocates

  header.encode(size).be_bytes()
}

// Adds a frame to the bytes that are to be sent, each highest bit first.
pub fn append_frame(edit wire: List<u8>, payload: [u8]) fails TooLong {
  claim fails == (payload.size > 65_535)
  claim if fails { wire == old wire }
  claim if succeeds { wire == old wire + header_for(u16(payload.size)) + payload }

  size = u16.of(payload.size) else fail TooLong { size: payload.size }
  wire.extend(header_for(size))
  wire.extend(payload)
}

pub data TooLongToCheck { size: Size }

TooLongToCheck is Shown {
  fn text(self) -> Text {
    limit = max_checked_payload_size
    "a payload of {@size} bytes is longer than the {limit} that a checked frame can hold"
  }
}

// The bytes to send before and after a payload, to make it a checked frame.
pub data Envelope { header: [u8; 4], check: [u8; 4] }

// The CRC-32/BZIP2 of a checked frame's header and payload.
spec fn check_for(payload: [u8]) -> u32 {
  require payload.size <= 65_531

  checksum.check_of(u16(payload.size + 4), packed.bits(payload, 0, 8 * payload.size))
}

// Returns a checked frame's header and check, for a sender that has no heap.
pub fn envelope_for(payload: [u8]) -> Envelope fails TooLongToCheck {
  claim never allocates
  claim fails == (payload.size > 65_531)
  claim if succeeds { result.header == header_for(u16(payload.size + 4)) }
  claim if succeeds { result.check == check_for(payload).be_bytes() }

  length = u16.of(payload.size + checksum.size) else fail TooLongToCheck { size: payload.size }
  register = checksum.add_bits(checksum.after_header(length), payload, 0, 8 * payload.size)
  proof checksum.dividing_adds_up(
    0xffff_ffff,
    checksum.bits_of(header.encode(length)),
    packed.bits(payload, 0, 8 * payload.size),
  )
  Envelope { header: header_for(length), check: (~register).be_bytes() }
}

// Adds a frame that ends in a check, for receivers that have checks on.
pub fn append_checked_frame(edit wire: List<u8>, payload: [u8]) fails TooLongToCheck {
  claim fails == (payload.size > 65_531)
  claim if fails { wire == old wire }
  claim if succeeds {
    wire == old wire + header_for(u16(payload.size + 4)) + payload + check_for(payload).be_bytes()
  }

  envelope = envelope_for(payload)
  wire.extend(envelope.header)
  wire.extend(payload)
  wire.extend(envelope.check)
}

// A number of consecutive headers, from 1 to 255.
pub type ChainLength = hunter.ChainLength

pub data Frame {
  // This borrows the receiver's buffer. With checks off, no check covers it.
  payload: [u8],
  // Whether a flipped bit in its header was mended.
  is_mended: Bool,
  // Whether it's the first that this lock has delivered. Some before it may have been missed. An
  // empty frame can have this mark, so read it before you drop one.
  is_first: Bool,
  // Whether some frame has failed its check since the last delivery, even in an earlier lock.
  follows_failure: Bool = false,
}

type HeaderBits = Int where 1 <= it <= header.width
type SkippedBits = Size where it >= 1

// With checks on, a frame is gathered while :checking, and is only left :in_payload if it passes.
type Phase = hunting | in_header | in_payload | skipping | checking

pub type Receiver {
  phase: Phase = :hunting,
  hunter: Hunter,
  payload: Payload,
  // The part of a header that has come while locked, and how many of its bits are still to come.
  header_bits: u32 = 0,
  header_missing: HeaderBits = header.width,
  // How many bits are still to come of a payload that's being skipped.
  skip_missing: SkippedBits = 1,
  is_mended: Bool = false,
  // This stays set from the start of a lock until its first frame is released.
  is_first: Bool = false,
  follows_failure: Bool = false,
  has_checks: Bool,
  // The checksum's register, while :checking. It keeps up with the bits, so no frame's last bit has
  // more to do than any other's.
  register: u32 = 0,
  failures: Failures,
}
  claim @payload.capacity() == @hunter.max_payload
  claim @phase is not :checking or @payload.missing() > 0

// Makes a receiver for payloads of up to max_payload bytes, which locks once lock_after consecutive
// headers have checked out. It passes over longer payloads of up to skip_up_to bytes, and keeps its
// lock. With has_checks, it expects checked frames, and only delivers those whose checks are right.
// It then gives up a lock once unlock_after frames in a row have failed, or never if that's 0.
// All its memory is allocated here: 9 * max_payload + 33 bytes, and up to 36 more with checks.
//
// Choose sizes no larger than you need. Damage can pass for a header of any size that it accepts,
// and the frames that such a header covers are lost.
pub fn Receiver.new(
  max_payload: u16,
  lock_after: ChainLength = 3,
  skip_up_to: u16 = 0,
  has_checks: Bool = false,
  unlock_after: u8 = 8,
) -> Receiver {
  claim not result.is_locked()
  claim every listener: Listener {
    if listener.max_payload == max_payload
        and listener.lock_after == lock_after
        and listener.skip_up_to == skip_up_to
        and listener.has_checks == has_checks
        and listener.unlock_after == unlock_after
        and listener.inherited.count == 0
        and not listener.inherited.is_recent {
      result.follows(listener, 0)
    }
  }

  // To the hunter and the buffer, a check is just more payload.
  check_size: u16 = if has_checks { checksum.size } else { 0 }
  capacity = max_payload.saturating_add(check_size)
  Receiver {
    hunter: Hunter.new(capacity, lock_after, skip_up_to.saturating_add(check_size)),
    payload: Payload.new(capacity),
    has_checks,
    failures: Failures.new(unlock_after),
  }
}

pub fn Receiver.is_locked(self) -> Bool { @phase is not :hunting }

// Returns how many frames have failed their checks since it was made, up to 4,294,967,295.
pub fn Receiver.failure_count(self) -> u32 { @failures.count }

// Hears some bytes, each highest bit first, and calls on_frame with each frame that they complete.
pub fn Receiver.feed(edit self, bytes: [u8], on_frame: fn(Frame)) {
  claim @frame() is none

  @feed_bits(bytes, 0, 8 * bytes.size, on_frame)
}

// Does the same for just the bits in start..end, where 0 is the highest bit of the first byte.
pub fn Receiver.feed_bits(edit self, bytes: [u8], start: Size, end: Size, on_frame: fn(Frame)) {
  require start <= end <= 8 * bytes.size

  claim @frame() is none  // So no frame that on_frame was given is shown again.

  var at = start
  while at < end {
    decreases end - at

    at = @read(bytes, at, end)
    if @frame() is some(frame) { on_frame(frame) }
  }

  @release_frame()
}

// Returns the frame that `read` or `push_bit` has just completed, if there is one.
pub fn Receiver.frame(self) -> Frame? {
  if not @has_frame() { return none }
  Frame {
    payload: @payload.bytes(),
    is_mended: @is_mended,
    is_first: @is_first,
    follows_failure: @follows_failure,
  }
}

// Hears the bits in start..end, but stops early if it completes a frame. Returns the first bit that
// it didn't hear. Call `frame` after each call, and then go on from that bit.
pub fn Receiver.read(edit self, bytes: [u8], start: Size, end: Size) -> Size {
  require start <= end <= 8 * bytes.size

  claim never allocates
  claim terminates
  claim if @frame() is none { result == end } else { start < result <= end }
  claim @has_heard(old self, packed.bits(bytes, start, result))

  @release_frame()
  var at = start
  while at < end and not @has_frame() {
    // It takes at least one bit to complete a frame.
    invariant start <= at <= end and (at > start or not @has_frame())
    invariant @has_heard(old self, packed.bits(bytes, start, at))
    decreases end - at

    spec before = self
    spec turn = at
    at = match @phase {
      :hunting => @hunt(bytes, at, end)
      :in_header => @read_header(bytes, at, end)
      :in_payload => @read_payload(bytes, at, end)
      :skipping => {
        count = min(end - at, @skip_missing)
        @skip(count)
        proof skipping_keeps_in_step(before, self, packed.bits(bytes, at, at + count))
        at + count
      }
      :checking => @read_checked(bytes, at, end)
    }

    proof reads_add_up(old self, before, self, bytes, start, turn, at, [])
  }

  at
}

// Hears the wire's next bit. Call `frame` after each one.
pub fn Receiver.push_bit(edit self, bit: Bool) {
  claim never allocates
  claim terminates
  claim @has_heard(old self, [bit])

  @release_frame()
  spec released = self
  match @phase {
    :hunting => {
      found = @hunter.push_bit(bit)
      if found is some(size) { @start_payload(size, is_first: true) }
      proof hunting_keeps_in_step(released, self, [bit], found)
    }
    :in_header => {
      @add_to_header(u32(bit), 1)
      proof a_header_keeps_in_step(released, self, [bit], u32(bit))
    }
    :in_payload => {
      @hunter.pass_over(1)
      @payload.push_bit(bit)
    }
    :skipping => {
      @skip(1)
      proof skipping_keeps_in_step(released, self, [bit])
    }
    :checking => {
      @hunter.pass_over(1)
      @payload.push_bit(bit)
      @register = checksum.add_bit(@register, bit)
      spec gathered = @payload
      if @payload.missing() == 0 {
        @phase = :in_payload
        @judge_check()
      }

      proof checking_keeps_in_step(released, self, [bit], gathered)
    }
  }

  proof hearing_adds_up(old self, released, self, [], [bit], [])
}

// Marks a break: some bits were lost after the last one that it heard. It drops any frame that's
// part heard, which doesn't count as a failure, and hunts afresh from the next bit. It keeps its
// settings and its record of failures.
pub fn Receiver.mark_break(edit self) {
  claim never allocates
  claim terminates
  claim not @is_locked() and @frame() is none
  claim @failure_count() == (old self).failure_count()
  claim @has_started_afresh(old self)

  @hunter.restart()
  @failures.note_lost_lock()
  @phase = :hunting
}

fn Receiver.hunt(edit self, bytes: [u8], start: Size, end: Size) -> Size {
  require start < end <= 8 * bytes.size
  require @phase is :hunting

  claim start < result <= end
  claim @has_heard(old self, packed.bits(bytes, start, result))

  (stop, found) = @hunter.read(bytes, start, end)
  if found is some(size) { @start_payload(size, is_first: true) }
  proof hunting_keeps_in_step(old self, self, packed.bits(bytes, start, stop), found)
  stop
}

fn Receiver.read_header(edit self, bytes: [u8], start: Size, end: Size) -> Size {
  require start < end <= 8 * bytes.size
  require @phase is :in_header

  claim start < result <= end
  claim @has_heard(old self, packed.bits(bytes, start, result))

  count = min(end - start, @header_missing)
  number = packed.number_at(bytes, start, count)
  @add_to_header(number, count)
  proof a_header_keeps_in_step(old self, self, packed.bits(bytes, start, start + count), number)
  start + count
}

fn Receiver.read_payload(edit self, bytes: [u8], start: Size, end: Size) -> Size {
  require start < end <= 8 * bytes.size
  require @phase is :in_payload and not @has_frame()

  claim start < result <= end
  claim @has_heard(old self, packed.bits(bytes, start, result))

  count = min(end - start, @payload.missing())
  @hunter.pass_over(count)
  @payload.push_bits(bytes, start, count)
  proof gathering_keeps_in_step(old self, self, packed.bits(bytes, start, start + count))
  start + count
}

fn Receiver.read_checked(edit self, bytes: [u8], start: Size, end: Size) -> Size {
  require start < end <= 8 * bytes.size
  require @phase is :checking

  claim start < result <= end
  claim @has_heard(old self, packed.bits(bytes, start, result))

  count = min(end - start, @payload.missing())
  @hunter.pass_over(count)
  @payload.push_bits(bytes, start, count)
  @register = checksum.add_bits(@register, bytes, start, start + count)
  spec gathered = @payload
  if @payload.missing() == 0 {
    @phase = :in_payload
    @judge_check()
  }

  proof checking_keeps_in_step(old self, self, packed.bits(bytes, start, start + count), gathered)
  start + count
}

// Takes the check off a frame that's complete, or drops the frame if it fails.
fn Receiver.judge_check(edit self) {
  require @has_frame()

  if @payload.size >= checksum.size and @register == checksum.residue {
    @payload.drop_last(checksum.size)
    @follows_failure = @failures.is_recent
    @failures.note_delivery()
  } else {
    @failures.note_failure()
    @start_header()
  }
}

fn Receiver.skip(edit self, count: Size) {
  require count <= @skip_missing

  @hunter.pass_over(count)
  if count < @skip_missing { @skip_missing -= count } else { @start_header() }
}

fn Receiver.add_to_header(edit self, bits: u32, count: Size) {
  require count <= @header_missing

  claim @has_added(old self, bits, count)

  @hunter.pass_over(count)
  @header_bits = u32.wrap(u64(@header_bits) << count) | bits
  if count < @header_missing { @header_missing -= count } else { @judge_header() }
}

// This is the only place where a header is mended, and it's only reached while locked.
fn Receiver.judge_header(edit self) {
  spec found = header.decode(old @header_bits) else header.mend(old @header_bits)

  claim @is_locked()
    == (found is some(size) and size <= @hunter.max_size and not (old @failures).are_too_many())
  claim if @is_locked() and found is some(size) and (size > 0 or not @has_checks) {
    if size <= @hunter.max_payload { @payload.size == size } else { @skip_missing == 8 * Int(size) }
  }

  exact = header.decode(@header_bits)
  if (exact else header.mend(@header_bits)) is some(size)
      and size <= @hunter.max_size
      and not @failures.are_too_many() {
    @start_payload(size, is_mended: exact is none, is_first: @is_first)
  } else {
    @hunter.resume(@header_bits)
    @failures.note_lost_lock()
    @phase = :hunting
  }
}

fn Receiver.start_payload(edit self, size: u16, is_mended: Bool = false, is_first: Bool = false) {
  @is_mended = is_mended
  @is_first = is_first
  if size > @payload.capacity() {
    @skip_missing = 8 * Int(size)
    @phase = :skipping
  } else if not @has_checks {
    @payload.start(size)
    @phase = :in_payload
  } else if size > 0 {
    @payload.start(size)
    @register = checksum.after_header(size)
    @phase = :checking
  } else {
    @start_header()  // It's filler.
  }
}

fn Receiver.start_header(edit self) {
  @phase = :in_header
  @header_missing = header.width
}

fn Receiver.has_frame(self) -> Bool { @phase is :in_payload and @payload.missing() == 0 }

internal fn Receiver.release_frame(edit self) {
  claim @has_heard(old self, []) and not @has_frame()

  if not @has_frame() { return }
  @is_first = false
  @start_header()
}
