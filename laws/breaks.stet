// What a break does. After one, a new listener hears just the bits up to the next, so all the other
// laws hold there too.

part of framelock

// Whether these bits are all together somewhere on the wire.
internal spec fn is_within(bits: [Bool], wire: [Bool]) -> Bool {
  any start in 0..=wire.size { carries(wire, start, bits) }
}

// Rule 9. Each payload lies within one listener's wire, which has no break in it.
internal proof fn every_payload_is_within_the_wire(listener: Listener, at: Int) {
  decreases at

  claim every frame in listener.frames(at) { is_within(frame.payload, listener.wire) }

  if at <= 0 { return }
  every_payload_is_within_the_wire(listener, at - 1)
  if listener.lock(at) is some(lock) {
    prove every frame in listener.frames_ending_at(at) {
      carries(listener.wire, lock.start, frame.payload)
    }
  }
}

// Rule 9, for the count. Wherever a break falls, the listener after it starts out hunting. It has
// the same count of failures, and its next frame follows_failure if the last listener's would have.
internal proof fn a_break_keeps_the_tally(listener: Listener, at: Int, wire: [Bool]) {
  spec next = listener.after_break(at, wire)

  claim next.lock(0) is none and next.frames(0).size == 0
  claim next.tally(0) == listener.tally(at)
}

// The first frame that's delivered after a break is marked.
internal proof fn a_listeners_first_frame_is_marked(listener: Listener, at: Int) {
  require at <= listener.wire.size
  decreases at

  claim if listener.frames(at).first() is some(frame) { frame.is_first }
  claim if listener.frames(at - 1).size == 0 and listener.lock(at) is some(lock) {
    lock.is_first and (at <= lock.end() or listener.fate(lock) is not :delivered)
  }

  if at > 0 { a_listeners_first_frame_is_marked(listener, at - 1) }
}

// A break before any bit, or straight after another, changes nothing.
internal proof fn a_needless_break_changes_nothing(listener: Listener, at: Int, wire: [Bool]) {
  claim if listener.inherited.count == 0 and not listener.inherited.is_recent {
    listener.after_break(0, listener.wire) == listener
  }

  claim listener.after_break(at, []).after_break(0, wire) == listener.after_break(at, wire)
}
