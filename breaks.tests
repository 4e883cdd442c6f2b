// Breaks, where the caller says that bits were lost.

import random
import sim
import ./framelock { Receiver, append_checked_frame, append_frame }
import ./trials { Trial }
import ./wires { checked_frames, frames, header_bits }

fn without_last(count: Size, wire: [Bool]) -> List<Bool> { wire[..wire.size - count] }

test "a break drops the frame that's being gathered, and it takes a whole chain to lock again" {
  before = without_last(16, frames(["a", "b", "c", "dog"]))
  after = frames(["e", "f", "g", "h"])
  var told = Trial.new(Receiver.new(max_payload: 3))
  var untold = copy told
  told.hear(before)
  told.mark_break()
  told.hear(after[..111])
  expect not told.is_locked()
  told.hear(after[111..112])
  expect told.is_locked()
  told.hear(after[112..])
  expect told.payloads() == "!c !g h"

  untold.hear(before + after)
  expect untold.payloads() == "!c 64b6aa !h"
}

test "a break between two frames loses the lock" {
  var run = Trial.new(Receiver.new(max_payload: 3))
  run.hear(frames(["a", "b", "c", "d"]))
  run.mark_break()
  run.hear(frames(["e", "f", "g"]))
  expect run.payloads() == "!c d !g"
}

test "a frame can be asked for just before a break, and not after it" {
  wire = frames(["a", "b", "c", "d"])
  var run = Trial.new(Receiver.new(max_payload: 3))
  run.hear(without_last(1, wire))
  var receivers = run.receivers()
  for edit receiver in receivers {
    receiver.push_bit(wire[wire.size - 1])
    expect receiver.frame()?.payload == "d".bytes
    receiver.mark_break()
    expect receiver.frame() is none
  }
}

test "a frame that's being checked doesn't fail at a break, and an earlier failure is kept" {
  var run = Trial.new(Receiver.new(max_payload: 3, has_checks: true))
  run.hear(without_last(1, checked_frames("a b c* d")))
  expect run.failure_count() == 1
  run.mark_break()
  run.hear(checked_frames("e f g"))
  expect run.payloads() == "!?g" and run.failure_count() == 1
}

test "a break doesn't set follows_failure, wherever it falls in a frame" {
  var run = Trial.new(Receiver.new(max_payload: 3, has_checks: true))
  run.hear(without_last(each(1..=72), checked_frames("a b c d")))
  run.mark_break()
  run.hear(checked_frames("e f g"))
  expect run.payloads() == "!c !g" and run.failure_count() == 0
}

test "the lock after a break starts a new run of failures" {
  var run = Trial.new(Receiver.new(max_payload: 3, has_checks: true, unlock_after: 2))
  run.hear(checked_frames("a b c d*"))
  run.mark_break()
  run.hear(checked_frames("e f g* h"))
  expect run.payloads() == "!c !?h"
  expect run.is_locked() and run.failure_count() == 2
}

test "a break ends the skipping of a long frame" {
  before = frames(["a", "b", "c"]) + header_bits(200) + wires.silence(80)
  after = frames(["d", "e", "f"])
  var told = Trial.new(Receiver.new(max_payload: 3, skip_up_to: 200))
  var untold = copy told
  told.hear(before)
  told.mark_break()
  told.hear(after)
  expect told.payloads() == "!c !f"

  untold.hear(before + after)
  expect untold.payloads() == "!c"
}

test "a break before any bit, or straight after another, changes nothing" {
  var run = Trial.new(Receiver.new(max_payload: 3))
  run.mark_break()
  run.hear(frames(["a", "b", "c"]))
  run.mark_break()
  run.mark_break()
  run.hear(frames(["d", "e", "f"]))
  expect run.payloads() == "!c !f"
}

test "no chain or header reaches across a break, even if no bits were lost" {
  wire = frames(["a", "b", "c", "d", "e", "f"])
  at = each(1..=111)
  var run = Trial.new(Receiver.new(max_payload: 3))
  run.hear(wire[..at])
  run.mark_break()
  run.hear(wire[at..])
  expect run.payloads() == ["!d e f", "!e f", "!f"][(at - 1) / 40]
}

test "a break ends a chain that was kept during a false lock" {
  // The outer header's chain is due at "a", and the lock is on "y".
  var run = Trial.new(Receiver.new(max_payload: 20, lock_after: 2))
  run.hear(header_bits(10) + frames(["x", "y"]))
  run.mark_break()
  run.hear(frames(["a", "b"]))
  expect run.payloads() == "!y !b"
}

test "a break one bit short of the longest frame drops it, or ends its chain" {
  longest = wires.frame(List.filled(65_535, u8('x')))
  var run = Trial.new(Receiver.new(65_535, lock_after: 2))
  run.hear(without_last(1, frames(each([], ["a"])) + longest))
  run.mark_break()
  run.hear(longest.last_items(1) + longest + frames(["b"]))
  expect run.payloads() == "!b"
}

test "a break allocates nothing" {
  var receiver = Receiver.new(65_535)
  wire = without_last(each(1, 9, 41, 121), frames(["a", "b", "c", "d"]))
  receiver.feed_bits(wires.pack(wire), 0, wire.size, _ => {})
  expect sim.bytes_allocated(() => receiver.mark_break()) == 0
}

test "of 20,000 readings with bytes lost at 200 places, none is delivered wrong or fails" {
  has_checks = each(false, true)
  var rng = random.new(1), wire = List<u8>()
  readings = List.filled_by(20_000, _ => rng.bytes(16))
  for reading in readings {
    if has_checks {
      append_checked_frame(edit wire, reading)
    } else {
      append_frame(edit wire, reading)
    }
  }

  size = wire.size / readings.size
  var receiver = Receiver.new(max_payload: 64, has_checks: has_checks), start = 0
  var payloads = List<List<u8>>(), due = List<List<u8>>()
  for place in 1..=200 {
    stop = place * 100 * size - 64 - rng.below(50 * size)
    receiver.feed(wire[start..stop], frame => payloads.push(frame.payload))
    receiver.mark_break()

    // The first two whole frames come before the lock.
    due.extend(readings[start.ceil_div(size) + 2..stop / size])
    start = stop + 1 + rng.below(64)
  }

  expect payloads == due and receiver.failure_count() == 0
}
