// What damage to a header, or a gap before it, does to a lock. laws/checks.stet has what damage to
// a checked body does.

part of framelock

// Rule 4. A header with two flipped bits loses the lock, and isn't mended into any length.
internal proof fn two_flipped_bits_lose_the_lock(
  listener: Listener,
  at: Int,
  size: u16,
  first: Int,
  second: Int,
) {
  require is_between_frames(listener, at), 0 <= first < second < 32
  require window_at(listener.wire, at + 32)
    == header.encode(size) ^ ((u32(1) << first) | (u32(1) << second))

  claim listener.lock(at + 32) is none and listener.frames(at + 32) == listener.frames(at)

  header.two_flipped_bits_are_refused(size, first, second)
  if listener.lock(at) is some(lock) {
    ideal.a_lock_lasts_until_the_next_header(listener, lock, at, at + 31)
  }
}

// A gap in which the wire stays high or low loses the lock, unless both the next frame and
// one of the settings are large. Only a gap's first 32 bits count, so this covers longer ones too.
// The size is the header's, which counts any check.
internal proof fn an_idle_gap_loses_the_lock(
  listener: Listener,
  at: Int,
  gap: Int,
  is_high: Bool,
  size: u16,
) {
  require is_between_frames(listener, at), 1 <= gap <= 32, at + 32 <= listener.wire.size
  require every k in 0..32 {
    listener.wire[at + k]
      == if k < gap { is_high } else { packed.bit_at(header_for(size), k - gap) }
  }

  require size < 827
    or max(listener.max_payload, listener.skip_up_to) + listener.check_size() < 2388

  claim listener.lock(at + 32) is none and listener.frames(at + 32) == listener.frames(at)

  a_gap_shifts_the_header(listener.wire, at, gap, is_high, size)
  if listener.lock(at) is some(last) and listener.next_lock(at + 32, last) is some(next) {
    header.a_gap_only_confuses_large_sizes(size, gap, is_high, next.size)
  }

  if listener.lock(at) is some(lock) {
    ideal.a_lock_lasts_until_the_next_header(listener, lock, at, at + 31)
  }
}
