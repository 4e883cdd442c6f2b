// The search for a chain of headers, each of which starts where the payload before it ends.

import ./candidates { Candidates }
import ./header
import ./packed
import ./window { Window }

// A candidate's length is kept in one byte.
pub type ChainLength = u8 where it >= 1

pub type Hunter {
  pub readonly max_payload: u16,
  pub readonly lock_after: ChainLength,
  window: Window,
  candidates: Candidates,
}
  claim @candidates.max_ahead() == header.frame_bits(@max_payload)

pub fn Hunter.new(max_payload: u16, lock_after: ChainLength) -> Hunter {
  candidates = Candidates.new(header.frame_bits(max_payload))
  Hunter { max_payload, lock_after, window: Window.empty(), candidates }
}

// Hears one bit. If it ends the last header of a long enough chain, this returns the size of the
// payload that comes next.
pub fn Hunter.push_bit(edit self, bit: Bool) -> u16? {
  @window.slide(bit)
  @candidates.advance(1)
  @judge_window()
}

// Hears bits until push_bit would return a size. Returns where it stopped, and that size.
pub fn Hunter.read(edit self, bytes: [u8], start: Size, end: Size) -> (Size, u16?) {
  require start <= end <= 8 * bytes.size

  var at = start
  while at < end {
    decreases end - at

    // Nothing happens at a bit that ends no header, so go straight to the next that does.
    word = packed.word_at(bytes, at)
    ends = header.find_ends(@window.bits, word)
    if ends == 0 and end - at >= 64 {
      // On this branch, the processor can start on the next word before this one is checked.
      @jump(word, 64)
      at += 64
    } else {
      count = min(ends.leading_zeros() + 1, end - at)
      @jump(word, count)
      at += count
      if @judge_window() is some(size) { return (at, size) }
    }
  }

  (end, none)
}

// Lets bits go by while the receiver is locked. Other candidates stay in step with the wire, in
// case the lock turns out to be false.
pub fn Hunter.pass_over(edit self, count: Size) { @candidates.advance(count) }

// Takes the search up again from the last 32 bits that went by.
pub fn Hunter.resume(edit self, last_bits: u32) { @window = Window.holding(last_bits) }

inline fn Hunter.jump(edit self, word: u64, count: Size) {
  require 1 <= count <= 64

  @window.jump(word, count)
  @candidates.advance(count)
}

fn Hunter.judge_window(edit self) -> u16? {
  size = try @window.decode()
  if size > @max_payload { return none }

  earlier = @candidates.chain_at(0)
  if earlier >= @lock_after - 1 { return size }
  @candidates.predict(header.frame_bits(size), earlier + 1)
  none
}
