// What a receiver does in each of its phases, and how it moves from one to the next.

part of framelock

type HeaderBits = Int where 1 <= it <= header.width
type SkippedBits = Size where it >= 1

// It's locked in every phase but the first.
type Phase =
  | hunting
  | in_header
  | gathering  // A body that fits is coming, with checks off.
  | checking   // A body that fits is coming, with checks on.
  | skipping   // A long body is going by.
  | ready      // The buffer holds a payload for the caller, until the next call releases it.

fn Receiver.hunt(edit self, bytes: [u8], start: Size, end: Size) -> Size {
  require start < end <= 8 * bytes.size
  require @phase is :hunting

  claim start < result <= end
  claim @has_heard(old self, packed.bits(bytes, start, result))

  (stop, found) = @hunter.read(bytes, start, end)
  if found is some(size) { @start_body(size, is_first: true) }
  proof hunting_keeps_in_step(old self, self, packed.bits(bytes, start, stop), found)
  stop
}

fn Receiver.read_header(edit self, bytes: [u8], start: Size, end: Size) -> Size {
  require start < end <= 8 * bytes.size
  require @phase is :in_header

  claim start < result <= end
  claim @has_heard(old self, packed.bits(bytes, start, result))

  count = min(end - start, @header_missing)
  number = packed.number_at(bytes, start, count)
  @add_to_header(number, count)
  proof a_header_keeps_in_step(old self, self, packed.bits(bytes, start, start + count), number)
  start + count
}

fn Receiver.read_unchecked(edit self, bytes: [u8], start: Size, end: Size) -> Size {
  require start < end <= 8 * bytes.size
  require @phase is :gathering

  claim start < result <= end
  claim @has_heard(old self, packed.bits(bytes, start, result))

  count = min(end - start, @buffer.missing())
  @hunter.pass_over(count)
  @buffer.push_bits(bytes, start, count)
  if @buffer.missing() == 0 { @phase = :ready }
  proof gathering_keeps_in_step(old self, self, packed.bits(bytes, start, start + count))
  start + count
}

fn Receiver.read_checked(edit self, bytes: [u8], start: Size, end: Size) -> Size {
  require start < end <= 8 * bytes.size
  require @phase is :checking

  claim start < result <= end
  claim @has_heard(old self, packed.bits(bytes, start, result))

  count = min(end - start, @buffer.missing())
  @hunter.pass_over(count)
  @buffer.push_bits(bytes, start, count)
  @register = checksum.add_bits(@register, bytes, start, start + count)
  spec gathered = @buffer
  if @buffer.missing() == 0 {
    @phase = judge_check(edit @buffer, @register, edit @failures)
  }

  proof checking_keeps_in_step(old self, self, packed.bits(bytes, start, start + count), gathered)
  start + count
}

fn Receiver.read_skipped(edit self, bytes: [u8], start: Size, end: Size) -> Size {
  require start < end <= 8 * bytes.size
  require @phase is :skipping

  claim start < result <= end
  claim @has_heard(old self, packed.bits(bytes, start, result))

  count = min(end - start, @skip_missing)
  @skip(count)
  proof skipping_keeps_in_step(old self, self, packed.bits(bytes, start, start + count))
  start + count
}

// Takes the check off a whole body, or fails its frame, and returns the phase that comes next. It
// can't be a method, since a Receiver's claims don't hold again until that phase is set.
fn judge_check(edit buffer: Buffer, register: u32, edit failures: Failures) -> Phase {
  require buffer.missing() == 0

  if buffer.size >= checksum.size and register == checksum.residue {
    buffer.drop_last(checksum.size)
    failures.note_delivery()
    :ready
  } else {
    failures.note_failure()
    :in_header
  }
}

fn Receiver.skip(edit self, count: Size) {
  require count <= @skip_missing

  @hunter.pass_over(count)
  if count < @skip_missing { @skip_missing -= count } else { @phase = :in_header }
}

fn Receiver.add_to_header(edit self, bits: u32, count: Size) {
  require count <= @header_missing

  claim @has_added(old self, bits, count)

  @hunter.pass_over(count)
  @header_bits = u32.wrap(u64(@header_bits) << count) | bits
  if count < @header_missing { @header_missing -= count } else { @judge_header() }
}

// This is the only place where a header is mended, and it's only reached while locked.
fn Receiver.judge_header(edit self) {
  spec found = header.decode(old @header_bits) else header.mend(old @header_bits)

  claim @is_locked()
    == (found is some(size) and size <= @hunter.max_size and not (old @failures).are_too_many())
  claim if @is_locked() and found is some(size) and (size > 0 or not @has_checks) {
    if size <= @hunter.max_fit { @buffer.size == size } else { @skip_missing == 8 * Int(size) }
  }

  exact = header.decode(@header_bits)
  if (exact else header.mend(@header_bits)) is some(size)
      and size <= @hunter.max_size
      and not @failures.are_too_many() {
    @start_body(size, is_mended: exact is none, is_first: @is_first)
  } else {
    @hunter.resume(@header_bits)
    @failures.note_lost_lock()
    @phase = :hunting
  }
}

fn Receiver.start_body(edit self, size: u16, is_mended: Bool = false, is_first: Bool = false) {
  @is_mended = is_mended
  @is_first = is_first
  @header_missing = header.width
  if size > @buffer.max_fit() {
    @skip_missing = 8 * Int(size)
    @phase = :skipping
  } else if not @has_checks {
    @buffer.start(size)
    @phase = if size > 0 { :gathering } else { :ready }
  } else if size > 0 {
    @buffer.start(size)
    @register = checksum.after_header(size)
    @phase = :checking
  } else {
    @phase = :in_header  // It's filler.
  }
}

fn Receiver.has_frame(self) -> Bool { @phase is :ready }

internal fn Receiver.release_frame(edit self) {
  claim @has_heard(old self, []) and not @has_frame()

  if not @has_frame() { return }
  @is_first = false
  @phase = :in_header
}
