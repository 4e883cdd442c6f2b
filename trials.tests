// How a test listens to a wire. A trial gives it to a copy of the receiver by each of the four ways
// in, and expects them all to agree. So whatever a test expects of a trial holds for every way in.
//
// A frame is shown with "!" before it if it is_first, "~" if it is_mended and "?" if it
// follows_failure. A payload that isn't text is shown in hex.

import codec
import ./framelock { Frame, Receiver }
import ./wires

pub type WayIn = push_bit | read | feed_bits | feed

pub type Trial {
  feeders: List<Feeder>,
  bits_heard: Int = 0,
  // The bits with which it gained or lost a lock, counting from 1.
  pub readonly lock_changes: List<Int> = [],
}

pub fn Trial.new(receiver: Receiver) -> Trial {
  Trial { feeders: WayIn.all.map(way => Feeder { way, receiver }) }
}

// Starts a trial with this wire.
pub fn hear(receiver: Receiver, wire: [Bool]) -> Trial {
  var trial = Trial.new(receiver)
  trial.hear(wire)
  trial
}

// Each way in gets the wire whole, and again cut around every bit at which the lock should change.
pub fn Trial.hear(edit self, wire: [Bool]) {
  changes = find_lock_changes(@feeders[0].receiver, wire)
  for edit feeder in @feeders {
    var cut = copy feeder
    cut.hear_around(wire, changes)
    feeder.hear(wire)
    expect_same(cut, feeder)
  }

  for feeder in @feeders { expect_same(feeder, @feeders[0]) }
  @lock_changes.extend(changes.map(at => @bits_heard + at + 1))
  @bits_heard += wire.size
}

pub fn Trial.mark_break(edit self) {
  count = @failure_count()
  for edit feeder in @feeders {
    feeder.receiver.mark_break()
    expect not feeder.receiver.is_locked() and feeder.receiver.frame() is none
    expect feeder.receiver.failure_count() == count
  }
}

// The receiver as each way in has left it.
pub fn Trial.receivers(self) -> List<Receiver> { @feeders.map(feeder => feeder.receiver) }

pub fn Trial.is_locked(self) -> Bool { @feeders[0].receiver.is_locked() }

pub fn Trial.failure_count(self) -> u32 { @feeders[0].receiver.failure_count() }

pub fn Trial.frames(self) -> List<Text> {
  @feeders[0].heard.map(
    frame => "{frame.marks}{frame.payload.utf8() else codec.hex(frame.payload)}"
  )
}

// The frames, with spaces between them.
pub fn Trial.payloads(self) -> Text { @frames().join(" ") }

// The same, with each payload's size in its place.
pub fn Trial.sizes(self) -> Text {
  @feeders[0].heard.map(frame => "{frame.marks}{frame.payload.size}").join(" ")
}

pub data Outcome { payloads: Text, failure_count: u32, lock_changes: List<Int> }

pub fn Outcome.new(payloads: Str, failure_count: u32, lock_changes: [Int]) -> Outcome {
  Outcome { payloads, failure_count, lock_changes }
}

pub fn Trial.outcome(self) -> Outcome { Outcome(@payloads(), @failure_count(), @lock_changes) }

// A receiver, and all that it has delivered by one way in.
data Feeder { way: WayIn, receiver: Receiver, heard: List<Heard> = [] }

data Heard { marks: Text, payload: List<u8> }

fn Heard.new(frame: Frame) -> Heard {
  first = if frame.is_first { "!" } else { "" }
  mended = if frame.is_mended { "~" } else { "" }
  failure = if frame.follows_failure { "?" } else { "" }
  Heard { marks: "{first}{mended}{failure}", payload: frame.payload }
}

fn Feeder.hear(edit self, wire: [Bool]) {
  match @way {
    :push_bit => for bit in wire {
      @receiver.push_bit(bit)
      if @receiver.frame() is some(frame) { @heard.push(Heard(frame)) }
    }
    :read => {
      bytes = wires.pack(wire)
      var at = 0
      while at < wire.size {
        at = @receiver.read(bytes, at, wire.size)
        if @receiver.frame() is some(frame) { @heard.push(Heard(frame)) }
      }
    }
    :feed_bits =>
      @receiver.feed_bits(wires.pack(wire), 0, wire.size, frame => @heard.push(Heard(frame)))
    :feed => {
      // It only takes whole bytes, so any bits that are left over go in by feed_bits.
      bytes = wires.pack(wire)
      whole = wire.size / 8
      @receiver.feed(bytes[..whole], frame => @heard.push(Heard(frame)))
      @receiver.feed_bits(bytes, 8 * whole, wire.size, frame => @heard.push(Heard(frame)))
    }
  }
}

// Hears a wire in pieces, and expects the lock to change with the bit at each of these indexes.
fn Feeder.hear_around(edit self, wire: [Bool], changes: [Int]) {
  var start = 0
  for at in changes {
    was_locked = @receiver.is_locked()
    @hear(wire[start..at])
    expect @receiver.is_locked() == was_locked
    @hear(wire[at..at + 1])
    expect @receiver.is_locked() != was_locked
    start = at + 1
  }

  @hear(wire[start..])
}

fn expect_same(feeder: Feeder, other: Feeder) {
  expect feeder.heard == other.heard
  expect feeder.receiver.is_locked() == other.receiver.is_locked()
  expect feeder.receiver.failure_count() == other.receiver.failure_count()
}

fn find_lock_changes(take receiver: Receiver, wire: [Bool]) -> List<Int> {
  var changes = List<Int>()
  for at, bit in wire {
    was_locked = receiver.is_locked()
    receiver.push_bit(bit)
    if receiver.is_locked() != was_locked { changes.push(at) }
  }

  changes
}
