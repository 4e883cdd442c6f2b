// Frames that end in a check.

import random
import sim
import ./framelock {
  ChainLength, Envelope, Receiver, TooLongToCheck, append_checked_frame, envelope_for,
}
import ./trials { Outcome, hear }
import ./wires { checked_frame, checked_frames, flipped }

test "a checked frame is its header, its payload and its check" {
  var wire: List<u8> = [7]
  append_checked_frame(edit wire, "12 kWh")
  expect wire == concat([[7, 0xb6, 0xa1, 0x90, 0xaa], "12 kWh", [0x21, 0x76, 0x85, 0xe4]])

  wire.clear()
  append_checked_frame(edit wire, "")
  expect wire == [0xb6, 0xaf, 0x71, 0x64, 0x83, 0x8e, 0x50, 0x34]
}

test "checked frames match another implementation" (payload: List<u8>) {
  var wire = List<u8>()
  append_checked_frame(edit wire, payload)
  expect wires.unpack(wire) == checked_frame(payload)
}

test "a sender with no heap can get the longest payload's header and check" {
  payload = List.filled(65_531, u8(0))
  var envelope: Envelope? = none
  expect sim.bytes_allocated(() => { envelope = envelope_for(payload) }) == 0
  expect envelope == Envelope { header: [0x49, 0x54, 0x2c, 0xef], check: [0x40, 0xe2, 0xa6, 0x63] }
}

test "a payload that leaves no room for its check is refused, with that limit" {
  size = each(65_532, 65_535, 65_536)
  payload = List.filled(size, u8(0))
  var wire: List<u8> = [7], message = ""
  append_checked_frame(edit wire, payload) catch e { message = e.text() }
  expect message
    == "a payload of {size} bytes is longer than the 65531 that a checked frame can hold"
  expect wire == [7]
  expect envelope_for(payload) fails TooLongToCheck { size: _ }
}

fn listener(
  max_payload: u16 = 3,
  lock_after: ChainLength = 3,
  skip_up_to: u16 = 0,
  unlock_after: u8 = 2,
) -> Receiver {
  Receiver.new(max_payload, lock_after, skip_up_to, has_checks: true, unlock_after: unlock_after)
}

test "max_payload counts the payload alone" {
  wire = checked_frame("12 kWh")
  expect hear(listener(max_payload: 6, lock_after: 1), wire).outcome()
    == Outcome("!12 kWh", 0, [32])
  expect hear(listener(max_payload: 5, lock_after: 1), wire).outcome() == Outcome("", 0, [])
}

test "with checks off, a check is delivered as part of its payload" {
  bytes = wires.pack(checked_frame("12 kWh"))
  var receiver = Receiver.new(max_payload: 10, lock_after: 1), payloads = List<List<u8>>()
  receiver.feed(bytes, frame => payloads.push(frame.payload))
  expect payloads == [bytes[4..]]
}

test "a flipped bit fails a frame in its payload or its check, and is mended in its header" {
  wire = checked_frames("a b c d e")
  expect hear(listener(), flipped(wire, [248 + each(0..40)])).outcome()
    == Outcome("!c ?e", 1, [176])
  expect hear(listener(), flipped(wire, [216 + each(0..32)])).outcome()
    == Outcome("!c ~d e", 0, [176])
}

test "a frame fails with its last bit" {
  wire = checked_frames("a b c*")
  expect hear(listener(), wire[..wire.size - 1]).failure_count() == 0
  expect hear(listener(), wire).failure_count() == 1
}

test "a failed frame doesn't use up is_first" {
  expect hear(listener(), checked_frames("a b c* d e* f")).outcome() == Outcome("!?d ?f", 2, [176])
}

test "one frame can have all three marks" {
  wire = flipped(checked_frames("a b c* d e"), [216 + each(0..32)])
  run = hear(listener(skip_up_to: 200, unlock_after: 8), wire)
  expect run.outcome() == Outcome("!~?d e", 1, [176])
}

test "mending the header of filler or of a failed frame doesn't mark the next frame" {
  flips = [216 + each(0..32)]
  receiver = listener(skip_up_to: 200, unlock_after: 8)
  expect hear(receiver, flipped(checked_frames("a b c - d"), flips)).outcome()
    == Outcome("!c d", 0, [176])
  expect hear(receiver, flipped(checked_frames("a b c d* e"), flips)).outcome()
    == Outcome("!c ?e", 1, [176])
}

test "filler is neither delivered nor failed, and counts toward a chain" {
  wire = checked_frames("- -")
    + checked_frame("")
    + checked_frames("-")
    + wires.frame("xy")
    + checked_frame("abc")
  expect hear(listener(), wire).outcome() == Outcome("! ?abc", 1, [96])
  expect hear(listener(), checked_frames("- - - - a")).outcome() == Outcome("!a", 0, [96])
}

test "lengths of 1 to 3 fail, and count toward a chain" {
  wire = wires.frames(["x", "xy", each("x", "xy", "xyz")]) + checked_frame("")
  expect hear(listener(max_payload: 0), wire).outcome() == Outcome("!?", 1, [120])
}

test "a long frame is skipped unchecked, and skip_up_to counts its payload alone" {
  expect hear(listener(skip_up_to: 4), checked_frames("a b c d* long* - e")).outcome()
    == Outcome("!c ?e", 1, [176])
  expect hear(listener(skip_up_to: 4), checked_frames("a b c 12345 e")).outcome()
    == Outcome("!c", 0, [176, 248])
}

test "the longest payload is delivered whole by every way in" {
  payload = List.filled(65_531, u8(0))
  wire = concat([[0x49, 0x54, 0x2c, 0xef], payload, [0x40, 0xe2, 0xa6, 0x63]])
  run = hear(Receiver.new(65_535, lock_after: 1, has_checks: true), wires.unpack(wire))
  expect run.frames() == ["!{payload.utf8_lossy()}"]

  var receiver = Receiver.new(65_535, lock_after: 1, has_checks: true)
  expect receiver.read(wire, 0, 8 * wire.size) == 8 * wire.size  // One call is enough.
}

test "checks take 36 more bytes at most" (max_payload: u16, skip_up_to: u16) {
  allocated = sim.bytes_allocated(() => { _ = listener(max_payload, 3, skip_up_to) })
  expect allocated == min(9 * Int(max_payload) + 69, 589_848)
}

test "of 20,000 readings with one bit in 10,000 flipped, none is delivered wrong" {
  var rng = random.new(1), wire = List<u8>()
  readings = List.filled_by(20_000, _ => rng.bytes(16))
  for reading in readings { append_checked_frame(edit wire, reading) }

  // Each frame is 24 bytes long. The first two come before the lock.
  var damaged = Set<Int>()
  for _ in 0..8 * wire.size / 10_000 {
    at = rng.below(wire.size)
    wire[at] ^= u8(1) << rng.below(8)
    if at % 24 >= 4 { damaged.add(at / 24) }
  }

  var receiver = Receiver.new(max_payload: 64, has_checks: true), payloads = List<List<u8>>()
  receiver.feed(wire, frame => payloads.push(frame.payload))
  intact = List.filled_by(20_000, i => i).filter(i => i >= 2 and not damaged.has(i))
  expect payloads == intact.map(i => readings[i])
  expect receiver.failure_count() == damaged.size and damaged.size > 250
}

test "the header after a run of failures is refused, and doesn't count toward the next chain" {
  wire = checked_frames("a b c d* e* f g h i j")
  expect hear(listener(), wire).outcome() == Outcome("!c !?i j", 2, [176, 392, 608])
  expect hear(listener(unlock_after: each(0, 3)), wire).outcome()
    == Outcome("!c ?f g h i j", 2, [176])
}

test "it's refused even if it's filler, long or mendable" {
  next = each(checked_frames("-"), checked_frame("long"), flipped(checked_frame("f"), [7]))
  wire = checked_frames("a b c d* e*") + next
  expect hear(listener(skip_up_to: 4), wire).outcome() == Outcome("!c", 2, [176, 392])
}

test "filler and skipped frames neither add to a run nor restart it" {
  wire = checked_frames("a b c d* long - e* f g h i")
  expect hear(listener(skip_up_to: 4), wire).outcome() == Outcome("!c !?i", 2, [176, 520, 736])
}

test "after giving up, it can lock again through a long frame" {
  run = hear(listener(skip_up_to: 200), checked_frames("a b c d* e* f g long h i"))
  expect run.outcome() == Outcome("!c !?h i", 2, [176, 392, 632])
}

test "a new lock restarts the run, however the last one ended" {
  expect hear(listener(), checked_frames("a b c* d* e f g h* i")).outcome()
    == Outcome("!?i", 3, [176, 320, 536])

  wire = checked_frames("a b c*") + wires.silence(32) + checked_frames("d e f* g")
  expect hear(listener(), wire).outcome() == Outcome("!?g", 2, [176, 248, 424])
}

test "it gives up after 8 failures by default" {
  (count, payloads) = each((7, "!?a"), (8, ""))
  wire = checked_frames("x* ".repeat(count) + "a")
  expect hear(Receiver.new(65_535, lock_after: 1, has_checks: true), wire).payloads() == payloads
}

test "an unlock_after of 255 is counted in full, and one of 0 is never reached" {
  (unlock_after, count, payloads) = each((255, 254, "!?a"), (255, 255, ""), (0, 600, "!?a"))
  wire = checked_frames("x* ".repeat(count) + "a")
  expect hear(listener(lock_after: 1, unlock_after: u8(unlock_after)), wire).payloads() == payloads
}

test "giving up ends a false lock on payloads that begin like their own header" {
  decoy: List<u8> = [0xb6, 0xa2, 0xa0, 0xc9]
  wire = "abcdefghijkl".bytes.flat_map(letter => checked_frame(decoy + [letter]))

  run = hear(listener(max_payload: 5), wire[1..])
  expect run.payloads().replace("b6a2a0c9", "…") == "!?…68 …69 …6a …6b …6c"  // These are h to l.
  expect run.failure_count() == 2
  expect hear(listener(max_payload: 5, unlock_after: 0), wire[1..]).outcome()
    == Outcome("", 9, [271])
}

test "a late listener gets 20,000 such readings, apart from the first few" {
  var rng = random.new(1), wire = List<u8>()
  readings = List.filled_by(20_000, _ => concat([framelock.header_for(20), rng.bytes(12)]))
  for reading in readings { append_checked_frame(edit wire, reading) }

  // It locks falsely in reading 2, gives up in reading 10, and counts 11, 12 and 13.
  var receiver = Receiver.new(max_payload: 64, has_checks: true), payloads = List<List<u8>>()
  receiver.feed_bits(wire, 1, 8 * wire.size, frame => payloads.push(frame.payload))
  expect payloads == readings[13..] and receiver.failure_count() == 8
}

test "two flipped bits fail a frame, and so do any flips within 32 bits" (
  seed: Int,
  payload: List<u8>,
) {
  var rng = random.new(seed)
  wire = checked_frame(payload)
  first = 32 + rng.below(wire.size - 32)
  second = 32 + rng.below(wire.size - 32)
  burst = List
    .filled_by(min(32, wire.size - first), i => first + i)
    .filter(at => at == first or rng.chance(0.5))
  for flips in [burst, Set.of([first, second]).keys()] {
    expect hear(listener(u16(payload.size), lock_after: 1), flipped(wire, flips)).outcome()
      == Outcome("", 1, [32])
  }
}
