// What a locked receiver delivers, and how it marks each frame. laws/checks.stet has more for one
// with checks on.

part of framelock

// A frame as the sender made it, and the one bit of its header that was flipped on the way, if any.
internal spec data Sent { body: List<u8>, flipped: Int? }

spec fn Sent.is_receivable(self, max_size: u16) -> Bool {
  @body.size <= max_size and 0 <= (@flipped else 0) < 32
}

// What append_frame adds to a wire, with that bit flipped.
spec fn Sent.bits(self) -> [Bool] {
  if @body.size > 65_535 { return [] }
  bytes = header_for(u16(@body.size)) + @body
  range_list(0, 8 * bytes.size).map(at => packed.bit_at(bytes, at) != (@flipped == at))
}

// With checks off, a body is all payload.
spec fn Sent.delivery(self, is_first: Bool) -> Delivery {
  Delivery {
    payload: packed.bits(@body, 0, 8 * @body.size),
    is_mended: @flipped is not none,
    is_first,
    follows_failure: false,
  }
}

// The frames that fit, in order. Only the first of them can be marked is_first.
spec fn deliveries(sent: [Sent], max_payload: u16, marks_first: Bool) -> [Delivery] {
  last = sent.last() else return []
  earlier = deliveries(sent[..sent.size - 1], max_payload, marks_first)
  if last.body.size > max_payload { return earlier }
  earlier + [last.delivery(is_first: marks_first and earlier.size == 0)]
}

// Rule 3 with checks off, for the frame that it locks on. Its payload is the bits that come next,
// whatever they are. If it's long, nothing is delivered, and the mark of is_first is kept for
// later.
internal proof fn the_frame_that_locks_is_delivered_if_it_fits(
  listener: Listener,
  at: Int,
  size: u16,
) {
  spec end = at + 8 * Int(size)
  spec is_long = size > listener.max_payload

  require not listener.has_checks, listener.lock(at - 1) is none, listener.lock(at) is not none
  require size_at(listener.wire, at) == size, end <= listener.wire.size

  claim listener.frames(end)
    == listener.frames(at - 1)
      + if is_long {
        []
      } else {
        [
          Delivery {
            payload: listener.wire[at..end],
            is_mended: false,
            is_first: true,
            follows_failure: false,
          },
        ]
      }

  claim is_between_frames(listener, end) and stays_locked(listener, at, end)
  claim has_delivered_none(listener, end) == is_long

  a_frame_is_delivered_once(listener, Lock {
    start: at,
    size,
    is_mended: false,
    is_first: true,
    run: 0,
  })
}

// Rule 3 with checks off, for the rest. Frames that are sent back to back after that one keep the
// lock, even if every header has a flipped bit. Those that fit are delivered once each, in order
// and with nothing else, however many long ones come between.
internal proof fn a_locked_listener_gets_every_frame(listener: Listener, at: Int, sent: [Sent]) {
  spec bits = sent.flat_map(frame => frame.bits())
  spec end = at + bits.size
  spec due = deliveries(sent, listener.max_payload, has_delivered_none(listener, at))

  require not listener.has_checks, is_between_frames(listener, at), carries(listener.wire, at, bits)
  require every frame in sent {
    frame.is_receivable(max(listener.max_payload, listener.skip_up_to))
  }

  decreases sent.size

  claim listener.frames(end) == listener.frames(at) + due
  claim is_between_frames(listener, end) and stays_locked(listener, at, end)
  claim has_delivered_none(listener, end) == (has_delivered_none(listener, at) and due.size == 0)

  if sent.last() is some(last) {
    spec earlier = sent[..sent.size - 1].flat_map(frame => frame.bits())
    a_locked_listener_gets_every_frame(listener, at, sent[..sent.size - 1])
    the_next_frame_is_delivered(listener, at + earlier.size, last)
  }
}

// Whether it's locked, and has just heard a frame's last bit.
spec fn is_between_frames(listener: Listener, at: Int) -> Bool {
  listener.lock(at) is some(lock) and lock.end() == at
}

spec fn stays_locked(listener: Listener, from: Int, to: Int) -> Bool {
  every at in from..=to { listener.lock(at) is not none }
}

// Whether it's locked, and this lock delivers nothing up to the end of the frame that it's on.
spec fn has_delivered_none(listener: Listener, at: Int) -> Bool {
  listener.lock(at) is some(lock) and listener.is_first_after(lock)
}

// Rule 3, on any wire. No frame that's delivered, nor its header or check, overlaps one that's
// skipped.
internal proof fn no_part_of_a_skipped_frame_is_delivered(
  listener: Listener,
  skipped: Lock,
  at: Int,
  frame: Delivery,
) {
  require listener.lock(skipped.start) == skipped,
    skipped.size - listener.check_size() > listener.max_payload
  require listener.frames_ending_at(at).has(frame)

  claim at <= skipped.start - 32
    or skipped.end() <= at - 8 * listener.check_size() - frame.payload.size - 32

  if listener.lock(at) is some(lock) {
    a_lock_begins_at_its_header(listener, lock, at)
    locks_never_overlap(listener, lock, skipped)
    locks_never_overlap(listener, skipped, lock)
  }
}

// On any wire, a frame is_first just if no other has been delivered since the listener last hunted.
internal proof fn the_first_frame_of_each_lock_is_marked(
  listener: Listener,
  hunted: Int,
  at: Int,
  frame: Delivery,
) {
  require hunted < at, listener.lock(hunted) is none, stays_locked(listener, hunted + 1, at)
  require listener.frames_ending_at(at).has(frame)

  claim frame.is_first == (listener.frames(at - 1).size == listener.frames(hunted).size)

  a_lock_is_first_until_it_delivers(listener, hunted, at)
}

// No frame is made up, on any wire. Its payload and any check are the bits that have just come.
// Before those is the header for that size, with one flipped bit if the frame says so and otherwise
// none. For rule 8, the check is right for the payload and the header as it was mended.
internal proof fn every_frame_was_on_the_wire(listener: Listener, at: Int, frame: Delivery) {
  require listener.frames_ending_at(at).has(frame)

  spec stop = at - 8 * listener.check_size()
  spec start = stop - frame.payload.size
  spec heard = window_at(listener.wire, start)

  claim 32 <= start <= stop <= at <= listener.wire.size
    and frame.payload == listener.wire[start..stop]
  claim any size: u16 {
    at - start == 8 * Int(size)
      and (not listener.has_checks
        or listener.wire[stop..at] == checksum.bits_of(checksum.check_of(size, frame.payload)))
      and if frame.is_mended {
        header.is_one_flip_from(heard, header.encode(size))
      } else {
        heard == header.encode(size)
      }
  }

  // Rule 1. Only a listener that was already locked mends a header.
  claim if frame.is_mended { listener.lock(start - 1) is not none }
  claim frame.is_first
    == (listener.lock(start - 1) is none or has_delivered_none(listener, start - 1))

  if listener.lock(at) is some(lock) { a_lock_begins_at_its_header(listener, lock, at) }
}

// The laws spell payloads out in bits, which loses nothing.
internal proof fn the_same_bits_mean_the_same_bytes(a: [u8], b: [u8]) {
  require packed.bits(a, 0, 8 * a.size) == packed.bits(b, 0, 8 * b.size)

  claim a == b

  prove every i in 0..a.size { a[i] == b[i] } by {
    prove every place in 0..8 { has_bit(a[i], place) == has_bit(b[i], place) }
  }
}
