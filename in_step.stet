// What it means for a receiver to keep in step with an ideal listener. Nothing in this file is
// built.

part of framelock

// Whether it has done with these bits just what any listener would that it was in step with, and
// these are all the frames that they complete.
internal spec fn Receiver.has_delivered(
  self,
  earlier: Receiver,
  bits: [Bool],
  frames: [Delivery],
) -> Bool {
  every listener: Listener {
    every at in 0..=listener.wire.size {
      end = at + bits.size
      if earlier.follows(listener, at) and carries(listener.wire, at, bits) {
        @follows(listener, end) and listener.frames(end) == listener.frames(at) + frames
      }
    }
  }
}

// The same, where the frame that it now shows, if any, is the only one.
spec fn Receiver.has_heard(self, earlier: Receiver, bits: [Bool]) -> Bool {
  @has_delivered(earlier, bits, @shown())
}

// Whether it's in step with the listener that takes over, at a break, from any that it was in step
// with.
internal spec fn Receiver.has_started_afresh(self, earlier: Receiver) -> Bool {
  every listener: Listener {
    every at in 0..=listener.wire.size {
      every next: Listener {
        if earlier.follows(listener, at) and next == listener.after_break(at, next.wire) {
          @follows(next, 0)
        }
      }
    }
  }
}

// What `frame` returns, as a list of one frame or none.
spec fn Receiver.shown(self) -> [Delivery] {
  if @frame() is some(frame) { [frame.in_bits()] } else { [] }
}

internal spec fn Frame.in_bits(self) -> Delivery {
  Delivery {
    payload: packed.bits(@payload, 0, 8 * @payload.size),
    is_mended: @is_mended,
    is_first: @is_first,
    follows_failure: @follows_failure,
  }
}

// Whether its state stands for the listener's after this many bits.
internal spec fn Receiver.follows(self, listener: Listener, at: Int) -> Bool {
  if not (0 <= at <= listener.wire.size and @hunter.has_chains(listener, at, at)) { return false }
  if not @has_tally(listener, at) { return false }
  lock = listener.lock(at)
    else return @phase is :hunting and @hunter.window.is_at(listener.wire, at) and @has_run(0)
  if @phase is not :in_header and @header_missing != 32 { return false }
  match @phase {
    :hunting => false
    :in_header => at + @header_missing == lock.end() + 32
      and agree(@header_bits, window_at(listener.wire, at), @header_missing)
      and @is_first == listener.is_first_after(lock)
      and @has_run(listener.run_after(lock))
    :gathering => not @has_checks
      and at == lock.start + @buffer.filled
      and @buffer.size == lock.size
      and @has_gathered(listener, lock)
      and @has_run(0)
    :ready => listener.fate(lock) is :delivered
      and at == lock.end()
      and @buffer.size == lock.size - listener.check_size()
      and @has_gathered(listener, lock)
      and @failures.was_recent == listener.tally(lock.end() - 1).is_recent
      and @has_run(0)
    :skipping => at + @skip_missing == lock.end()
      and lock.size > listener.max_fit()
      and @is_first == lock.is_first
      and @has_run(lock.run)
    :checking => @has_checks
      and at == lock.start + @buffer.filled
      and @buffer.size == lock.size
      and @has_gathered(listener, lock)
      and @register
        == checksum.divide(checksum.header_register(lock.size), listener.wire[lock.start..at])
      and @has_run(lock.run)
  }
}

// Whether it has the listener's settings for checks, and its record of failures.
spec fn Receiver.has_tally(self, listener: Listener, at: Int) -> Bool {
  @has_checks == listener.has_checks
    and @failures.unlock_after == listener.unlock_after
    and @failure_count() == min(listener.tally(at).count, 4_294_967_295)
    and @failures.is_recent == listener.tally(at).is_recent
    and (@has_checks or not @failures.was_recent)
}

spec fn Receiver.has_run(self, run: Int) -> Bool {
  @failures.run == min(run, @failures.unlock_after)
}

// Whether it has this frame's marks, and its bits so far.
spec fn Receiver.has_gathered(self, listener: Listener, lock: Lock) -> Bool {
  0 <= lock.start <= listener.wire.size - @buffer.filled
    and @is_mended == lock.is_mended
    and @is_first == lock.is_first
    and every k in 0..@buffer.filled { @buffer.bit_at(k) == listener.wire[lock.start + k] }
}

// Whether two windows are the same, apart from their highest few bits.
spec fn agree(a: u32, b: u32, ignored: Int) -> Bool {
  0 <= ignored <= 32 and u32.wrap(u64(a ^ b) <<% ignored) == 0
}
