// The search for a chain of headers, each of which starts where the frame before it ends.

part proofs/hunter

import ./candidates { Candidates }
import ./header
import ./ideal { Listener }
import ./packed
import ./stream
import ./window { Window }

const block_words = 4  // This fills an AVX2 vector.

// A candidate's length is kept in one byte.
pub type ChainLength = u8 where it >= 1

pub type Hunter {
  // The size of the largest body that fits the receiver's buffer.
  pub readonly max_fit: u16,
  // The largest size that a header may give. A body over max_fit is long, and is to be skipped.
  pub readonly max_size: u16,
  pub readonly lock_after: ChainLength,
  pub readonly window: Window,
  pub readonly candidates: Candidates,
}
  claim @candidates.ring.max_ahead() == header.frame_bits(@max_fit)

// Whether it has the chains that the listener still awaited after `heard` bits, in a ring that has
// turned to `now`.
pub spec fn Hunter.has_chains(self, listener: Listener, heard: Int, now: Int) -> Bool {
  @max_fit == listener.max_fit()
    and @max_size == listener.max_size()
    and @lock_after == listener.lock_after
    and @candidates.long_wait() == max(listener.long_due(heard) - now, 0)
    and every ahead in 0..=header.max_frame_bits {
      now + ahead <= heard or @candidates.chain_at(ahead) == listener.chain(heard, now + ahead)
    }
}

// Whether it has the listener's chains and the wire's latest bits.
pub spec fn Hunter.is_in_step(self, listener: Listener, at: Int) -> Bool {
  @has_chains(listener, at, at) and @window.is_at(listener.wire, at)
}

// Whether it has done with these bits just what any listener would that was hunting in step with
// it. That listener doesn't lock before the last of them, and found is the size that it locks on.
pub spec fn Hunter.has_hunted(self, earlier: Hunter, bits: [Bool], found: u16?) -> Bool {
  every listener: Listener {
    every at in 0..=listener.wire.size {
      end = at + bits.size
      if earlier.is_in_step(listener, at)
          and listener.lock(at) is none
          and stream.carries(listener.wire, at, bits) {
        @is_in_step(listener, end) and listener.hunts(at, end, found)
      }
    }
  }
}

pub fn Hunter.new(max_fit: u16, max_size: u16, lock_after: ChainLength) -> Hunter {
  candidates = Candidates.new(header.frame_bits(max_fit))
  Hunter { max_fit, max_size, lock_after, window: Window.empty(), candidates }
}

// Hears one bit. If it ends the last header of a long enough chain, this returns the size of the
// body that comes next.
pub fn Hunter.push_bit(edit self, bit: Bool) -> u16? {
  claim @has_hunted(old self, [bit], result)

  @pass_over(1)
  @window.slide(bit)
  @judge_window()
}

// Hears bits until push_bit would return a size. Returns where it stopped, and that size.
pub fn Hunter.read(edit self, bytes: [u8], start: Size, end: Size) -> (Size, u16?) {
  require start <= end <= 8 * bytes.size

  claim if result.1 is none { result.0 == end } else { start < result.0 <= end }
  claim if result.1 is some(size) { size <= @max_size }
  claim @has_hunted(old self, packed.bits(bytes, start, result.0), result.1)

  var at = start
  while at < end {
    // The bits so far have been hunted through, with no lock.
    invariant @has_hunted(old self, packed.bits(bytes, start, at), none)
    decreases end - at

    spec before = self

    // Nothing happens at a bit that ends no header, so go straight to the next that does.
    word = packed.word_at(bytes, at)
    ends = header.find_ends([u64(@window.bits)], [word])[0]
    if ends == 0 and end - at >= 64 {
      stop = max(at + 64, 8 * skip_quiet_blocks(bytes[..end / 8], at / 8 + 8))
      @pass_over(stop - at)
      @resume(packed.number_at(bytes, stop - header.width, header.width))
      proof a_skip_misses_nothing(before, self, bytes, end / 8, at, stop)
      proof hunts_add_up(old self, before, self, bytes, start, at, stop, none)
      at = stop
    } else {
      count = min(ends.leading_zeros() + 1, end - at)
      @window.jump(word, count)
      @pass_over(count)
      spec jumped = self
      spec bits = packed.bits(bytes, at, at + count)
      found = @judge_window()
      proof a_jump_misses_nothing(before, jumped, self, bits, word, ends, found)
      proof hunts_add_up(old self, before, self, bytes, start, at, at + count, found)
      at += count
      if found is some(size) { return (at, size) }
    }
  }

  (end, none)
}

// Lets bits go by without judging them. A locked receiver calls this too, so that other candidates
// stay in step with the wire, in case the lock turns out to be false.
pub fn Hunter.pass_over(edit self, count: Size) {
  claim @has_passed(old self, count)

  @candidates.advance(count)
}

// Whether its ring has turned by count bits, and kept every chain that's still due.
pub spec fn Hunter.has_passed(self, earlier: Hunter, count: Int) -> Bool {
  every listener: Listener {
    every at in 0..=listener.wire.size {
      if earlier.has_chains(listener, at, at) { @has_chains(listener, at, at + count) }
    }
  }
}

// Takes the search up again from the last 32 bits that went by.
pub fn Hunter.resume(edit self, last_bits: u32) { @window = Window.holding(last_bits) }

// Forgets every bit so far, so that no header or chain can reach back to them.
pub fn Hunter.restart(edit self) {
  @window = Window.empty()
  @candidates.clear()
}

// Unless this is inlined, push_bit pays for a call at every bit of a hunt.
inline fn Hunter.judge_window(edit self) -> u16? {
  spec chain = Int((old @candidates).chain_at(0)) + 1
  spec may_follow_long = chain > 1 and (old @candidates).long_wait() == 0

  // An exact header that fits either completes its chain or is followed further. So is a long one,
  // unless it would start a chain or another long frame is being followed.
  claim if @window.decode() is some(size) and size <= @max_size {
    if chain >= @lock_after {
      result == size
    } else {
      result is none
        and ((size > @max_fit and not may_follow_long)
          or @candidates.chain_at(8 * Int(size) + 32) >= chain)
    }
  } else {
    result is none
  }

  // It never pushes out another candidate that's still due.
  claim every ahead: Size {
    ahead == 0 or @candidates.chain_at(ahead) >= (old @candidates).chain_at(ahead)
  }

  claim @has_judged_window(old self, result)

  size = try @window.decode()
  if size > @max_size { return none }

  earlier = @candidates.chain_at(0)
  if earlier >= @lock_after - 1 { return size }

  if size <= @max_fit {
    @candidates.predict(header.frame_bits(size), earlier + 1)
  } else if earlier > 0 and @candidates.long_wait() == 0 {
    @candidates.predict_long(header.frame_bits(size), earlier + 1)
  }

  none
}

// Passes over blocks of bytes in which no header ends, and returns the first byte after them.
simd fn skip_quiet_blocks(bytes: [u8], start: Size) -> Size {
  require 8 <= start <= bytes.size

  claim start <= result <= bytes.size
  claim are_quiet(bytes, start, result)

  var at = start
  while at + 8 * block_words <= bytes.size {
    // No header ends in the blocks so far.
    invariant are_quiet(bytes, start, at)
    decreases bytes.size - at

    var earlier = [u64(0); block_words], words = [u64(0); block_words], ends = u64(0)
    for k in 0..block_words { earlier[k] = bytes.load_be64(at + 8 * k - 8) }
    for k in 0..block_words { words[k] = bytes.load_be64(at + 8 * k) }
    marks = header.find_ends(earlier, words)
    for found in marks { ends |= found }
    if ends != 0 { break }
    prove every k in 0..block_words { marks[k] == 0 }
    prove every k in 0..block_words { is_quiet_word(bytes, at + 8 * k) }
    at += 8 * block_words
  }

  at
}
