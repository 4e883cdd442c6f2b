// Wires on which a receiver follows the spec, and still misses frames or delivers false ones.
// README.md or NOTES.md warns of each.

import codec
import ./framelock { Receiver }
import ./trials { Trial, hear }
import ./wires { checked_frame, checked_frames, flipped, frames, silence }

fn repeated(bits: [Bool], count: Size) -> List<Bool> {
  List.filled_by(bits.size * count, at => bits[at % bits.size])
}

fn frame_of_zeros(size: Size) -> List<Bool> { wires.frame(List.filled(size, u8(0))) }

test "two idle bytes and half a header can pass for a header, and swallow the frames after it" {
  (size, count, heard) =
    each((1104, 43, "!1 ~47019"), (14_177, 4, "!1 46763"), (1103, 3, "!1 !1103"))
  wire = frames(["a", "b", "c"]) + silence(16) + repeated(frame_of_zeros(size), count)
  expect hear(Receiver.new(65_535), wire).sizes() == heard
}

test "two lost bytes can swallow 6,000 short frames, unless max_payload is small" {
  sent = frames(["", "", "12345", "08:15"]) + repeated(frames(["08:16"]), 9000)
  wire = sent[..96] + sent[112..]

  small = hear(Receiver.new(max_payload: 64), wire)
  expect small.frames() == ["!333435b6ae", "!08:16"] + List<Text>.filled(8997, "08:16")

  large = hear(Receiver.new(max_payload: 65_535), wire)
  swallowed = codec.hex(wires.pack(wire)[21..][..55_150])
  expect large.frames()
    == ["!333435b6ae", "~{swallowed}", "!08:16"] + List<Text>.filled(2869, "08:16")
}

test "frames that a false long header hides leave no mark, if it ends at a real header" {
  // The gap makes a header for 47,019 bytes, as above.
  (filler, heard) = each((45_903, "!1 3 3 3 3"), (45_902, "!1 !3"))
  hidden = frame_of_zeros(1104) + frames(["22"]) + frame_of_zeros(filler)
  wire = frames(["a", "b", "c"]) + silence(16) + hidden + repeated(frames(["333"]), 4)
  expect hear(Receiver.new(max_payload: 64, skip_up_to: 65_535), wire).sizes() == heard
}

test "seven stray bits can be mended into a header" {
  wire = frames(["a", "b", "c"]) + wires.bits_of(0b110_0001, 7) + repeated(frame_of_zeros(20), 1257)
  expect hear(Receiver.new(65_535), wire).sizes() == "!1 ~30150"
}

// These show that the limits in an_idle_gap_loses_the_lock are exact.
test "an idle gap can keep the lock from a payload of 827 bytes, and a max_payload of 2,388" {
  expect keeps_lock(gap: 13, size: 827, max_payload: 65_535)
  expect keeps_lock(gap: 15, size: 32_303, max_payload: 2388)
  expect not keeps_lock(gap: 15, size: 32_303, max_payload: 2387)
}

test "the limit for an idle gap goes by skip_up_to, if that's the larger" {
  expect keeps_lock(gap: 15, size: 32_303, max_payload: 64, skip_up_to: 2388)
  expect not keeps_lock(gap: 15, size: 32_303, max_payload: 64, skip_up_to: 2387)
}

test "with checks, the limits for an idle gap are 823 and 2,384" {
  expect keeps_lock(gap: 13, size: 823 + 4, max_payload: 65_535, has_checks: true)
  expect keeps_lock(gap: 15, size: 32_303, max_payload: 2384, has_checks: true)
  expect not keeps_lock(gap: 15, size: 32_303, max_payload: 2383, has_checks: true)
}

fn keeps_lock(
  gap: Size,
  size: u16,
  max_payload: u16,
  skip_up_to: u16 = 0,
  has_checks: Bool = false,
) -> Bool {
  wire = frames(["a", "b", "c"]) + List.filled(gap, true) + wires.header_bits(size)
  hear(Receiver.new(max_payload, skip_up_to: skip_up_to, has_checks: has_checks), wire).is_locked()
}

test "a lock_after of 1 can lock on what's left of a header with two flipped bits" {
  damaged = flipped(wires.frame([0b1001_1100]), [6, 26])
  wire = frames(["a", "b"]) + damaged + repeated(frame_of_zeros(20_000), 2)
  expect hear(Receiver.new(65_535, lock_after: 1), wire).sizes() == "!1 1 !39971"
  expect hear(Receiver.new(65_535, lock_after: 2), wire).sizes() == "!1 !20000"
}

test "a false lock lasts as long as every payload holds a header for its own length" {
  decoy = wires.frame(wires.pack(wires.header_bits(6)) + "ok".bytes)
  wire = repeated(decoy, 100) + frames(["a", "b", "c", "d"])

  var receiver = Receiver.new(65_535), heard = List<List<u8>>()
  receiver.feed_bits(wires.pack(wire), 1, wire.size, frame => heard.push(frame.payload))
  expect heard[..97] == List.filled(97, concat(["ok", framelock.header_for(6)]))
  expect heard[97..] == [concat(["ok", framelock.header_for(1)]), ['d']]
}

test "a listener hears nothing if every third frame is too long for it" {
  wire = repeated(frames(["a", "b", "long"]), 3)
  expect hear(Receiver.new(max_payload: 3), wire).sizes() == ""
  expect hear(Receiver.new(max_payload: 4), wire).sizes() == "!4 1 1 4 1 1 4"
}

test "a listener that joins among long frames can't lock until one fits" {
  wire = repeated(frames(["long"]), 5) + repeated(frames(["a", "long"]), 3)
  expect hear(Receiver.new(max_payload: 3, lock_after: 3, skip_up_to: 4), wire).sizes() == "!1 1"
  expect hear(Receiver.new(max_payload: 3, lock_after: 2, skip_up_to: 4), wire).sizes() == "!1 1"
}

test "false chains can keep the place for a long frame as long as the payloads repeat them" {
  // Each one starts after the last has ended, and reaches past the next real long header.
  decoy = wires.frame(wires.pack(silence(64) + frames(["x"]) + wires.header_bits(12)))
  wire = repeated(frames(["a"]) + decoy, 100) + repeated(frames(["a", "long"]), 3)
  receiver = Receiver.new(max_payload: 3, skip_up_to: 20)
  expect hear(receiver, wire[1..]).sizes() == "!1"
  expect hear(receiver, wire).sizes().words().count() == 102
}

test "a long frame that doesn't complete a chain is hunted through" {
  wire = wires.frame(wires.pack(frames(["w", "x", "y", "z"])))
  expect hear(Receiver.new(max_payload: 3, skip_up_to: 20), wire).sizes() == "!1 1"
}

test "after a break in a frame that's being skipped, frames inside it can be delivered" {
  wire = frames(["a", "b", "c"]) + wires.frame(wires.pack(frames(["u", "v", "w", "x", "y"])))
  receiver = Receiver.new(max_payload: 3, skip_up_to: 200)
  expect hear(receiver, wire).payloads() == "!c"

  var run = hear(receiver, wire[..8 * 20])
  run.mark_break()
  run.hear(wire[8 * 21..])
  expect run.payloads() == "!c !x y"
}

test "a lost bit costs one more frame than a stray one, since its next header ends during the lock" {
  before = frames(["a", "b", "c"])
  after = frames(["22", "333", "4444", "55555"])
  expect hear(Receiver.new(65_535), before + silence(1) + after).sizes() == "!1 !4 5"
  expect hear(Receiver.new(65_535), before[..before.size - 1] + after).sizes() == "!1 !5"
}

test "an idle empty frame can take is_first from the next reading" {
  var run = Trial.new(Receiver.new(max_payload: 3, skip_up_to: 200))
  run.hear(frames(["a", "b", "c"]) + wires.header_bits(1))
  run.mark_break()
  run.hear(frames(["", "", "", "", "e"]))
  expect run.frames() == ["!c", "!", "", "e"]
}

test "giving up a true lock costs lock_after good frames" {
  lock_after: u8 = each(1, 2, 3)
  damaged = repeated(checked_frames("x*"), 8)
  good = checked_frames("1 22 333 4444")
  wire = repeated(wires.header_bits(0), 3) + damaged + good
  heard = hear(Receiver.new(65_535, lock_after: lock_after, has_checks: true), wire).sizes()
  expect heard == ["!?2 3 4", "!?3 4", "!?4"][lock_after - 1]
}

test "giving up costs the same good meters every round, unless unlock_after is 0 or over the run" {
  (unlock_after, count) = each((8, 0), (9, 3000), (0, 3000))
  round = repeated(frames(["12 kWh"]), 8) + repeated(checked_frame("12 kWh"), 3)
  var receiver = Receiver.new(max_payload: 64, has_checks: true, unlock_after: u8(unlock_after))
  var heard = 0
  receiver.feed(wires.pack(frames(["", ""]) + repeated(round, 1000)), _ => { heard += 1 })
  expect heard == count and receiver.failure_count() == 8000
}

test "the same false chain can win again after each giving up" {
  decoy = framelock.header_for(8)
  wire = repeated(checked_frame(concat([decoy, "12345678", decoy])), 1000)
  var receiver = Receiver.new(max_payload: 64, has_checks: true), count = 0
  receiver.feed_bits(wires.pack(wire), 1, wire.size, _ => { count += 1 })
  expect count == 0 and receiver.failure_count() == 1454
}

test "checks can't end a false lock on long frames" {
  // Each payload is a header that reaches the same place two frames later.
  wire = repeated(checked_frame(framelock.header_for(20)), 100)
  var receiver = Receiver.new(4, lock_after: 1, skip_up_to: 16, has_checks: true), count = 0
  receiver.feed_bits(wires.pack(wire), 1, wire.size, _ => { count += 1 })
  expect receiver.is_locked() and count == 0 and receiver.failure_count() == 0
}

test "checked frames inside a payload pass for real ones" {
  wire = checked_frame(wires.pack(repeated(checked_frame("x"), 5)))
  expect hear(Receiver.new(65_535, has_checks: true), wire[1..]).sizes() == "!1 1 1"
}

// Returns a wire of two checked frames that each hold two others, cut where the second of those
// starts in each.
fn wire_around_a_loss(inner: fn(Str) -> List<Bool>) -> (List<Bool>, List<Bool>) {
  first = checked_frame(wires.pack(inner("12 kWh") + inner("40 kWh")))
  second = checked_frame(wires.pack(inner("31 kWh") + inner("17 kWh")))
  cut = 32 + inner("12 kWh").size
  (frames(["", ""]) + first[..cut], second[cut..])
}

test "payloads that hold the same CRC can be joined and pass, unless the break is marked" {
  (before, after) = wire_around_a_loss(text => checked_frame(text))
  expect before.size == 8 * 26

  is_marked = each(false, true)
  var run = Trial.new(Receiver.new(max_payload: 64, has_checks: true))
  run.hear(before)
  if is_marked { run.mark_break() }
  run.hear(after)
  joined = codec.hex(wires.pack(checked_frame("12 kWh") + checked_frame("17 kWh")))
  expect run.payloads() == if is_marked { "" } else { "!{joined}" }
  expect run.failure_count() == 0
}

test "the same join fails if the frames inside have no check" {
  (before, after) = wire_around_a_loss(text => wires.frame(text))
  run = hear(Receiver.new(max_payload: 64, has_checks: true), before + after)
  expect run.frames().is_empty() and run.failure_count() == 1
}

test "the same join fails if each reading inside ends in a CRC-32C" {
  expect wires.crc_32c("12 kWh") == [0x61, 0x9e, 0x91, 0x6b]

  (before, after) = wire_around_a_loss(text => wires.unpack(concat([text, wires.crc_32c(text)])))
  expect before.size == 8 * 22 and after.size == 8 * 14  // So 28 of the 64 bytes are lost.

  receiver = Receiver.new(max_payload: 64, skip_up_to: 200, has_checks: true)
  run = hear(receiver, before + after + checked_frame("z"))
  expect run.payloads() == "!?z" and run.failure_count() == 1
}

test "damage that spans 33 bits can pass" {
  polynomial = wires.bits_of(0x1_04c1_1db7, 33)
  flips = List.filled_by(33, at => 32 + at).filter(at => polynomial[at - 32])
  wire = flipped(checked_frame("12 kWh"), flips)
  expect hear(Receiver.new(65_535, lock_after: 1, has_checks: true), wire).sizes() == "!6"
}
