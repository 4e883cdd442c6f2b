// The receiver, and the four ways to pass it bits.

part of framelock

// A number of consecutive headers, from 1 to 255.
pub type ChainLength = hunter.ChainLength

pub data Frame {
  // This borrows the receiver's buffer. With checks off, no check covers it.
  payload: [u8],
  // Whether a flipped bit in its header was mended.
  is_mended: Bool,
  // Whether it's the first that this lock has delivered. Some before it may have been missed. An
  // empty frame can have this mark, so read it before you drop one.
  is_first: Bool,
  // Whether some frame has failed its check since the last delivery, even in an earlier lock.
  follows_failure: Bool = false,
}

pub type Receiver {
  phase: Phase = :hunting,
  hunter: Hunter,
  buffer: Buffer,
  // The part of the next header that has come while locked, and how many of its bits are still to
  // come. That count is reset as each body starts.
  header_bits: u32 = 0,
  header_missing: HeaderBits = header.width,
  // How many bits are still to come of a body that's being skipped.
  skip_missing: SkippedBits = 1,
  is_mended: Bool = false,
  // This stays set from the start of a lock until its first frame is released.
  is_first: Bool = false,
  has_checks: Bool,
  // The checksum's register, while :checking. It keeps up with the bits, so no frame's last bit has
  // more to do than any other's.
  register: u32 = 0,
  failures: Failures,
}
  claim @buffer.max_fit() == @hunter.max_fit
  claim if @phase is :gathering | :checking { @buffer.missing() > 0 }
  claim if @phase is :ready { @buffer.missing() == 0 }

// Makes a receiver for payloads of up to max_payload bytes, which locks once lock_after consecutive
// headers have checked out. It passes over longer payloads of up to skip_up_to bytes, and keeps its
// lock. With has_checks, it expects checked frames, and only delivers those whose checks are right.
// It then gives up a lock once unlock_after frames in a row have failed, or never if that's 0.
// All its memory is allocated here: 9 * max_payload + 33 bytes, and up to 36 more with checks.
//
// Choose sizes no larger than you need. Damage can pass for a header of any size that it accepts,
// and the frames that such a header covers are lost.
pub fn Receiver.new(
  max_payload: u16,
  lock_after: ChainLength = 3,
  skip_up_to: u16 = 0,
  has_checks: Bool = false,
  unlock_after: u8 = 8,
) -> Receiver {
  claim not result.is_locked()
  claim every listener: Listener {
    if listener.max_payload == max_payload
        and listener.lock_after == lock_after
        and listener.skip_up_to == skip_up_to
        and listener.has_checks == has_checks
        and listener.unlock_after == unlock_after
        and listener.inherited.count == 0
        and not listener.inherited.is_recent {
      result.follows(listener, 0)
    }
  }

  // The hunter and the buffer go by a frame's whole body, so their sizes count any check.
  check_size: u16 = if has_checks { checksum.size } else { 0 }
  max_fit = max_payload.saturating_add(check_size)
  max_size = max(max_payload, skip_up_to).saturating_add(check_size)
  Receiver {
    hunter: Hunter.new(max_fit, max_size, lock_after),
    buffer: Buffer.new(max_fit),
    has_checks,
    failures: Failures.new(unlock_after),
  }
}

pub fn Receiver.is_locked(self) -> Bool { @phase is not :hunting }

// Returns how many frames have failed their checks since it was made, up to 4,294,967,295.
pub fn Receiver.failure_count(self) -> u32 { @failures.count }

// Hears some bytes, each highest bit first, and calls on_frame with each frame that they complete.
pub fn Receiver.feed(edit self, bytes: [u8], on_frame: fn(Frame)) {
  claim @frame() is none

  @feed_bits(bytes, 0, 8 * bytes.size, on_frame)
}

// Does the same for just the bits in start..end, where 0 is the highest bit of the first byte.
pub fn Receiver.feed_bits(edit self, bytes: [u8], start: Size, end: Size, on_frame: fn(Frame)) {
  require start <= end <= 8 * bytes.size

  claim @frame() is none  // So no frame that on_frame was given is shown again.

  var at = start
  while at < end {
    decreases end - at

    at = @read(bytes, at, end)
    if @frame() is some(frame) { on_frame(frame) }
  }

  @release_frame()
}

// Returns the frame that `read` or `push_bit` has just completed, if there is one.
pub fn Receiver.frame(self) -> Frame? {
  if not @has_frame() { return none }
  Frame {
    payload: @buffer.bytes(),
    is_mended: @is_mended,
    is_first: @is_first,
    follows_failure: @failures.was_recent,
  }
}

// Hears the bits in start..end, but stops early if it completes a frame. Returns the first bit that
// it didn't hear. Call `frame` after each call, and then go on from that bit.
pub fn Receiver.read(edit self, bytes: [u8], start: Size, end: Size) -> Size {
  require start <= end <= 8 * bytes.size

  claim never allocates
  claim terminates
  claim if @frame() is none { result == end } else { start < result <= end }
  claim @has_heard(old self, packed.bits(bytes, start, result))

  @release_frame()
  var at = start
  while at < end {
    // It takes at least one bit to complete a frame.
    invariant start <= at <= end and (at > start or not @has_frame())
    invariant @has_heard(old self, packed.bits(bytes, start, at))
    decreases end - at

    spec before = self
    spec turn = at
    at = match @phase {
      :hunting => @hunt(bytes, at, end)
      :in_header => @read_header(bytes, at, end)
      :gathering => @read_unchecked(bytes, at, end)
      :checking => @read_checked(bytes, at, end)
      :skipping => @read_skipped(bytes, at, end)
      :ready => break
    }

    proof reads_add_up(old self, before, self, bytes, start, turn, at, [])
  }

  at
}

// Hears the wire's next bit. Call `frame` after each one.
pub fn Receiver.push_bit(edit self, bit: Bool) {
  claim never allocates
  claim terminates
  claim @has_heard(old self, [bit])

  @release_frame()
  spec released = self
  match @phase {
    :hunting => {
      found = @hunter.push_bit(bit)
      if found is some(size) { @start_body(size, is_first: true) }
      proof hunting_keeps_in_step(released, self, [bit], found)
    }
    :in_header => {
      @add_to_header(u32(bit), 1)
      proof a_header_keeps_in_step(released, self, [bit], u32(bit))
    }
    :gathering => {
      @hunter.pass_over(1)
      @buffer.push_bit(bit)
      if @buffer.missing() == 0 { @phase = :ready }
      proof gathering_keeps_in_step(released, self, [bit])
    }
    :checking => {
      @hunter.pass_over(1)
      @buffer.push_bit(bit)
      @register = checksum.add_bit(@register, bit)
      spec gathered = @buffer
      if @buffer.missing() == 0 {
        @phase = judge_check(edit @buffer, @register, edit @failures)
      }

      proof checking_keeps_in_step(released, self, [bit], gathered)
    }
    :skipping => {
      @skip(1)
      proof skipping_keeps_in_step(released, self, [bit])
    }
    :ready => never  // It has just been released.
  }

  proof hearing_adds_up(old self, released, self, [], [bit], [])
}

// Marks a break: some bits were lost after the last one that it heard. It drops any frame that's
// part heard, which doesn't count as a failure, and hunts afresh from the next bit. It keeps its
// settings and its record of failures.
pub fn Receiver.mark_break(edit self) {
  claim never allocates
  claim terminates
  claim not @is_locked() and @frame() is none
  claim @failure_count() == (old self).failure_count()
  claim @has_started_afresh(old self)

  @hunter.restart()
  @failures.note_lost_lock()
  @phase = :hunting
}
