// Runs a test by each of the four ways in.

import codec
import ./framelock { Frame, Receiver }
import ./wires

pub type WayIn = push_bit | read | feed_bits | feed

// A receiver, and all that it has delivered by one way in.
pub data Trial { receiver: Receiver, way: WayIn, heard: List<Text> = [] }

// The test runs once for each way in.
pub fn trial(take receiver: Receiver = Receiver.new(max_payload: 3)) -> Trial {
  Trial { receiver, way: each(WayIn.all) }
}

pub fn Trial.hear(edit self, wire: [Bool]) {
  bytes = wires.pack(wire)
  match @way {
    :push_bit => for bit in wire {
      @receiver.push_bit(bit)
      if @receiver.frame() is some(frame) { @heard.push(marked(frame)) }
    }
    :read => {
      var at = 0
      while at < wire.size {
        at = @receiver.read(bytes, at, wire.size)
        if @receiver.frame() is some(frame) { @heard.push(marked(frame)) }
      }
    }
    :feed_bits => @receiver.feed_bits(bytes, 0, wire.size, frame => @heard.push(marked(frame)))
    :feed => {
      whole = wire.size / 8
      @receiver.feed(bytes[..whole], frame => @heard.push(marked(frame)))
      @receiver.feed_bits(bytes, 8 * whole, wire.size, frame => @heard.push(marked(frame)))
    }
  }
}

pub fn Trial.mark_break(edit self) {
  count = @receiver.failure_count()
  @receiver.mark_break()
  expect not @receiver.is_locked() and @receiver.frame() is none
  expect @receiver.failure_count() == count
}

pub fn Trial.payloads(self) -> Text { @heard.join(" ") }

fn marked(frame: Frame) -> Text {
  first = if frame.is_first { "!" } else { "" }
  failure = if frame.follows_failure { "?" } else { "" }
  text = frame.payload.utf8() else return "{first}{failure}{codec.hex(frame.payload)}"
  "{first}{failure}{text}"
}
