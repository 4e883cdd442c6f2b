// Compares the receiver with the plain model, on damaged wires.

import random
import ./framelock { Frame, Receiver }
import ./model { Delivery }
import ./wires

type MaxPayload = u16 where it <= 80
type LockAfter = u8 where 1 <= it <= 4

fn delivery(frame: Frame, end: Int) -> Delivery {
  Delivery { end, payload: frame.payload, is_mended: frame.is_mended, is_first: frame.is_first }
}

test "a bit at a time, it delivers what the model does" (
  seed: Int,
  max_payload: MaxPayload,
  lock_after: LockAfter,
) {
  var rng = random.new(seed)
  wire = wires.rough_wire(edit rng, max_payload)

  var receiver = Receiver.new(max_payload, lock_after), heard = List<Delivery>()
  for at, bit in wire {
    receiver.push_bit(bit)
    if receiver.frame() is some(frame) { heard.push(delivery(frame, at + 1)) }
  }

  expect heard == model.receive(wire, max_payload, lock_after)
}
