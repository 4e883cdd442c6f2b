// Compares the receiver with the plain model, on damaged wires.

import random
import ./framelock { Frame, Receiver }
import ./model { Delivery }
import ./wires

type MaxPayload = u16 where it <= 80
type LockAfter = u8 where 1 <= it <= 4

fn delivery(frame: Frame, end: Int) -> Delivery {
  Delivery { end, payload: frame.payload, is_mended: frame.is_mended, is_first: frame.is_first }
}

test "a bit at a time, it delivers what the model does" (
  seed: Int,
  max_payload: MaxPayload,
  lock_after: LockAfter,
) {
  var rng = random.new(seed)
  wire = wires.rough_wire(edit rng, max_payload)

  var receiver = Receiver.new(max_payload, lock_after), heard = List<Delivery>()
  for at, bit in wire {
    receiver.push_bit(bit)
    if receiver.frame() is some(frame) { heard.push(delivery(frame, at + 1)) }
  }

  expect heard == model.receive(wire, max_payload, lock_after)
}

test "however the bits are divided, each frame comes in the call that has its last bit" (
  seed: Int,
  max_payload: MaxPayload,
  lock_after: LockAfter,
) {
  var rng = random.new(seed)
  wire = wires.rough_wire(edit rng, max_payload)
  expected = model.receive(wire, max_payload, lock_after)

  for longest in [9, 70, 700, 100_000] {
    var receiver = Receiver.new(max_payload, lock_after), start = 0
    while start < wire.size {
      end = min(start + rng.below(longest + 1), wire.size)
      due = expected.filter(frame => start < frame.end <= end)
      heard = hear_piece(edit receiver, edit rng, wire[start..end], end)
      expect heard == due.map(frame => Delivery { ..frame, end })
      start = end
    }
  }
}

// Passes a piece in by any of the ways, from a buffer of its own that has other bits around it.
fn hear_piece(
  edit receiver: Receiver,
  edit rng: random.Rng,
  piece: [Bool],
  end: Int,
) -> List<Delivery> {
  var heard = List<Delivery>(), at = rng.below(17)
  bytes = wires.pack(wires.unpack(rng.bytes(2))[..at] + piece) + rng.bytes(rng.below(2) * 9)
  stop = at + piece.size
  match rng.below(5) {
    0 => for bit in piece {
      receiver.push_bit(bit)
      if receiver.frame() is some(frame) { heard.push(delivery(frame, end)) }
    }
    1 => while at < stop {
      at = receiver.read(bytes, at, stop)
      if receiver.frame() is some(frame) { heard.push(delivery(frame, end)) }
    }
    else => receiver.feed_bits(bytes, at, stop, frame => heard.push(delivery(frame, end)))
  }

  heard
}
