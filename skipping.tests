// Frames that are too long for the buffer, but within skip_up_to.

import random
import sim
import ./framelock { ChainLength, Receiver }
import ./trials { Outcome, hear }
import ./wires { flipped, frames }

fn listener(skip_up_to: u16 = 4, lock_after: ChainLength = 3) -> Receiver {
  Receiver.new(3, lock_after, skip_up_to)
}

test "a long header can complete a chain, and later ones keep the lock" {
  wire = frames(["a", "b", "long", "a", "b", "long", "a", "b", "long"])
  expect hear(listener(), wire).outcome() == Outcome("!a b a b", 0, [112])
  expect hear(listener(skip_up_to: each(0, 3)), wire).lock_changes == []
}

test "a length over both settings loses the lock" {
  wire = frames(["a", "b", "c", "long", "d", "12345", "e", "f", "g"])
  expect hear(listener(), wire).outcome() == Outcome("!c d !g", 0, [112, 256, 408])
}

test "a long header keeps the lock with one flipped bit, and loses it with two" {
  wire = frames(["a", "b", "c", "long", "d", "e", "f"])
  expect hear(listener(), flipped(wire, [120 + each(0..32)])).payloads() == "!c d e f"
  expect hear(listener(), flipped(wire, [120 + 6, 120 + 26])).payloads() == "!c !f"
}

test "a long header isn't mended while hunting" {
  wire = frames(["a", "b", "long", "d", "e", "f"])
  expect hear(listener(), flipped(wire, [80 + each(0..32)])).payloads() == "!f"
}

test "a long header is a whole chain of one" {
  wire = frames(["long", "b"])
  expect hear(listener(lock_after: 1), wire).outcome() == Outcome("!b", 0, [32])
}

test "frames inside a skipped payload aren't found" {
  nested = wires.frame(wires.pack(frames(["w", "x", "y", "z"])))
  wire = frames(["a", "b", "c"]) + nested + frames(["d"])
  expect hear(listener(skip_up_to: 20), wire).payloads() == "!c d"
  expect hear(listener(skip_up_to: 0), wire).payloads() == "!c !y z d"
}

test "a receiver of 33 bytes skips the longest frames" {
  expect sim.bytes_allocated(() => { _ = Receiver.new(0, 3, 65_535) }) == 33

  longest = wires.frame(List.filled(65_535, u8(0)))
  wire = frames(["", ""]) + longest + longest + frames([""])
  receiver = Receiver.new(max_payload: 0, skip_up_to: 65_535)
  expect hear(receiver, wire[..wire.size - 1]).payloads() == ""
  expect hear(receiver, wire).outcome() == Outcome("!", 0, [96])
}

test "the first frame of a lock that began on a long header can be mended" {
  wire = frames(["a", "b", "long", "long", "c", "d"])
  expect hear(listener(), flipped(wire, [208 + each(0..32)])).payloads() == "!~c d"
}

test "a locked receiver gets every payload that fits when every header has a flipped bit" (
  seed: Int,
) {
  var rng = random.new(seed), wire = frames(["", "", "a long one"])
  sent = List.filled_by(30, _ => rng.bytes(rng.below(21)))
  for bytes in sent { wire.extend(flipped(wires.frame(bytes), [rng.below(32)])) }

  var receiver = Receiver.new(max_payload: 5, skip_up_to: 20), heard = List<List<u8>>()
  receiver.feed(wires.pack(wire), frame => {
    expect frame.is_mended and frame.is_first == heard.is_empty()
    heard.push(frame.payload)
  })

  expect heard == sent.filter(bytes => bytes.size <= 5)
}

test "a small listener gets 20,000 readings from among frames meant for others" {
  period = each(2, 20)
  var rng = random.new(1), wire = List<u8>()
  readings = List.filled_by(20_000, _ => rng.bytes(16))
  for i, reading in readings {
    framelock.append_frame(edit wire, reading)
    if (i + 1) % period == 0 { framelock.append_frame(edit wire, rng.bytes(200)) }
  }

  var receiver = Receiver.new(max_payload: 64, skip_up_to: 200), heard = List<List<u8>>()
  receiver.feed(wire, frame => heard.push(frame.payload))
  expect heard == readings[2..]  // The first two come before the lock.
}
