// What it means for a receiver to keep in step with an ideal listener. Nothing in this file is
// built.

part of framelock

// Whether it has done with these bits just what any listener would that it was in step with, and
// these are all the frames that they complete.
internal spec fn Receiver.has_delivered(
  self,
  earlier: Receiver,
  bits: [Bool],
  frames: [Delivery],
) -> Bool {
  every listener: Listener {
    every at in 0..=listener.wire.size {
      end = at + bits.size
      if earlier.follows(listener, at) and carries(listener.wire, at, bits) {
        @follows(listener, end) and listener.frames(end) == listener.frames(at) + frames
      }
    }
  }
}

// The same, where the frame that it now shows, if any, is the only one.
spec fn Receiver.has_heard(self, earlier: Receiver, bits: [Bool]) -> Bool {
  @has_delivered(earlier, bits, @shown())
}

// What `frame` returns, as a list of one frame or none.
spec fn Receiver.shown(self) -> [Delivery] {
  if @frame() is some(frame) { [frame.in_bits()] } else { [] }
}

internal spec fn Frame.in_bits(self) -> Delivery {
  Delivery {
    payload: packed.bits(@payload, 0, 8 * @payload.size),
    is_mended: @is_mended,
    is_first: @is_first,
  }
}

// Whether its state stands for the listener's after this many bits.
internal spec fn Receiver.follows(self, listener: Listener, at: Int) -> Bool {
  if not (0 <= at <= listener.wire.size and @hunter.has_chains(listener, at, at)) { return false }
  lock =
    listener.lock(at) else return @phase is :hunting and @hunter.window.is_at(listener.wire, at)
  match @phase {
    :hunting | :checking => false
    :in_header => at + @header_missing == lock.end() + 32
      and agree(@header_bits, window_at(listener.wire, at), @header_missing)
      and @is_first == (lock.is_first and lock.size > listener.max_payload)
    :in_payload => at == lock.start + @payload.filled
      and @payload.size == lock.size
      and @is_mended == lock.is_mended
      and @is_first == lock.is_first
      and every k in 0..@payload.filled { @payload.bit_at(k) == listener.wire[lock.start + k] }
    :skipping => at + @skip_missing == lock.end()
      and lock.size > listener.max_payload
      and @is_first == lock.is_first
  }
}

// Whether two windows are the same, apart from their highest few bits.
spec fn agree(a: u32, b: u32, ignored: Int) -> Bool {
  0 <= ignored <= 32 and u32.wrap(u64(a ^ b) <<% ignored) == 0
}
