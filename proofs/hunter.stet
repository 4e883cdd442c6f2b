// Why a hunter stays in step with the ideal listener.

part of hunter

// Whether it has made of its window what a hunting listener makes of the bit that has just come.
spec fn Hunter.has_judged_window(self, earlier: Hunter, found: u16?) -> Bool {
  every listener: Listener {
    every at in 1..=listener.wire.size {
      if earlier.has_chains(listener, at - 1, at)
          and earlier.window.is_at(listener.wire, at)
          and listener.lock(at - 1) is none {
        @is_in_step(listener, at) and listener.hunts(at - 1, at, found)
      }
    }
  }
}

// has_hunted, for one listener and one position.
spec fn Hunter.has_hunted_at(
  self,
  earlier: Hunter,
  bits: [Bool],
  found: u16?,
  listener: Listener,
  at: Int,
) -> Bool {
  not earlier.is_about_to_hunt(bits, listener, at)
    or (@is_in_step(listener, at + bits.size) and listener.hunts(at, at + bits.size, found))
}

spec fn Hunter.is_about_to_hunt(self, bits: [Bool], listener: Listener, at: Int) -> Bool {
  @is_in_step(listener, at)
    and listener.lock(at) is none
    and stream.carries(listener.wire, at, bits)
}

proof fn hunts_add_up(
  first: Hunter,
  middle: Hunter,
  last: Hunter,
  bytes: [u8],
  start: Int,
  turn: Int,
  stop: Int,
  found: u16?,
) {
  spec early = packed.bits(bytes, start, turn)
  spec late = packed.bits(bytes, turn, stop)
  spec whole = packed.bits(bytes, start, stop)

  require start <= turn <= stop
  require middle.has_hunted(first, early, none), last.has_hunted(middle, late, found)

  claim last.has_hunted(first, whole, found)

  packed.runs_of_bits_join(bytes, start, turn, stop)  // So whole is early and then late.
}

// Whether no header ends in the eight bytes that start here.
spec fn is_quiet_word(bytes: [u8], first: Int) -> Bool {
  8 <= first <= bytes.size - 8
    and header.marks_ends(0, u32.wrap(bytes.load_be64(first - 8)), bytes.load_be64(first))
}

// Whether these bytes are whole words that are all quiet.
spec fn are_quiet(bytes: [u8], start: Int, stop: Int) -> Bool {
  8 <= start <= stop <= bytes.size
    and (stop - start) % 8 == 0
    and every first in start..stop { (first - start) % 8 != 0 or is_quiet_word(bytes, first) }
}

proof fn no_header_ends_before_the_first_mark(
  listener: Listener,
  at: Int,
  word: u64,
  ends: u64,
  count: Int,
) {
  require 0 <= at, 0 <= count <= ends.leading_zeros(), at + count <= listener.wire.size
  require header.marks_ends(ends, stream.window_at(listener.wire, at), word)
  require every k in 0..count { has_bit(word, 63 - k) == listener.wire[at + k] }

  claim listener.is_quiet(at, at + count)

  prove every end in at + 1..=at + count { listener.size_at(end) is none } by {
    spec slide = end - at
    stream.a_word_slides_the_window(listener.wire, at, word, slide)
    leading_zeros_are_clear(ends, slide)
  }
}

proof fn leading_zeros_are_clear(word: u64, count: Int) {
  require 1 <= count <= 64, count <= word.leading_zeros()

  claim not has_bit(word, 64 - count) by bits
}

// The bytes' first bit would be at this offset on the wire, which carries those in from..8 * stop.
proof fn quiet_bytes_make_a_quiet_wire(
  listener: Listener,
  offset: Int,
  bytes: [u8],
  start: Int,
  stop: Int,
) {
  spec from = 8 * start - 32

  require are_quiet(bytes, start, stop), 0 <= offset + from, offset + 8 * stop <= listener.wire.size
  require every k in from..8 * stop { packed.bit_at(bytes, k) == listener.wire[offset + k] }
  decreases stop

  claim listener.is_quiet(offset + 8 * start, offset + 8 * stop)

  if stop > start {
    spec last = stop - 8
    spec window = u32.wrap(bytes.load_be64(last - 8))
    spec at = offset + 8 * last
    quiet_bytes_make_a_quiet_wire(listener, offset, bytes, start, last)

    stream.a_number_slides_the_window(listener.wire, at - 32, window, 32)
    prove every k in 0..64 {
      has_bit(bytes.load_be64(last), 63 - k) == listener.wire[at + k]
    }

    no_header_ends_before_the_first_mark(listener, at, bytes.load_be64(last), 0, 64)
  }
}

// The first branch of read: one quiet word, and then any quiet blocks before the byte at limit.
proof fn a_skip_misses_nothing(
  earlier: Hunter,
  now: Hunter,
  bytes: [u8],
  limit: Int,
  start: Size,
  stop: Size,
) {
  require start + 64 <= stop <= 8 * bytes.size, 0 <= limit <= bytes.size
  require header.marks_ends(0, earlier.window.bits, packed.word_at(bytes, start))
  require stop == start + 64
    or (stop % 8 == 0 and are_quiet(bytes[..limit], start / 8 + 8, stop / 8))
  require now.has_passed(earlier, stop - start)
  require now.window.bits == packed.number_at(bytes, stop - 32, 32), now.window.missing == 0

  spec bits = packed.bits(bytes, start, stop)

  claim now.has_hunted(earlier, bits, none)

  prove every listener: Listener {
    every at in 0..=listener.wire.size { now.has_hunted_at(earlier, bits, none, listener, at) }
  } by {
    if earlier.is_about_to_hunt(bits, listener, at) {
      spec offset = at - start

      no_header_ends_before_the_first_mark(listener, at, packed.word_at(bytes, start), 0, 64)
      if stop > start + 64 {
        quiet_bytes_make_a_quiet_wire(listener, offset, bytes[..limit], start / 8 + 8, stop / 8)
      }

      ideal.a_quiet_stretch_changes_nothing(listener, at, offset + stop)
      stream.a_number_slides_the_window(listener.wire, offset + stop - 32, now.window.bits, 32)
    }
  }
}

// The second branch: a jump to the first header that ends in a word, or as far as it can go.
proof fn a_jump_misses_nothing(
  earlier: Hunter,
  jumped: Hunter,
  now: Hunter,
  bits: [Bool],
  word: u64,
  ends: u64,
  found: u16?,
) {
  spec count = bits.size

  require 1 <= count <= 64, count <= ends.leading_zeros() + 1
  require every k in 0..count { has_bit(word, 63 - k) == bits[k] }
  require header.marks_ends(ends, earlier.window.bits, word)
  require jumped.window.bits == header.slid(earlier.window.bits, word, count)
  require jumped.window.missing == max(earlier.window.missing - count, 0)
  require jumped.has_passed(earlier, count), now.has_judged_window(jumped, found)

  claim now.has_hunted(earlier, bits, found)

  prove every listener: Listener {
    every at in 0..=listener.wire.size { now.has_hunted_at(earlier, bits, found, listener, at) }
  } by {
    if earlier.is_about_to_hunt(bits, listener, at) {
      spec end = at + count
      no_header_ends_before_the_first_mark(listener, at, word, ends, count - 1)
      ideal.a_quiet_stretch_changes_nothing(listener, at, end - 1)
      stream.a_word_slides_the_window(listener.wire, at, word, count)
    }
  }
}
