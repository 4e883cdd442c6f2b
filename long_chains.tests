// Chains that a hunting receiver carries on through long frames.

import random
import ./framelock { ChainLength, Receiver }
import ./trials { Trial, hear }
import ./wires { checked_frame, checked_frames, flipped, frames, header_bits, silence }

type SmallSize = u16 where it <= 20
type ShortChain = u8 where 2 <= it <= 6

fn listener(lock_after: ChainLength = 3, has_checks: Bool = false) -> Receiver {
  Receiver.new(3, lock_after, 200, has_checks)
}

// Expects it to lock with this bit, counting from 1, and to deliver these payloads.
fn expect_lock(receiver: Receiver, wire: [Bool], bit: Int, payloads: Str) {
  expect hear(receiver, wire[..bit - 1]).frames().is_empty()

  run = hear(receiver, wire)
  expect run.lock_changes == [bit] and run.payloads() == payloads
}

test "a long header carries a chain on" {
  expect_lock(listener(), frames(["a", "long", "b", "c", "d"]), 136, "!b c d")
  expect_lock(listener(has_checks: true), checked_frames("a long b c d"), 200, "!b c d")
}

test "a long header with a flipped bit doesn't" {
  wire = flipped(frames(["a", "long", "b", "c", "d"]), [40 + each(0..32)])
  expect_lock(listener(), wire, 216, "!d")
}

test "a long header can't start a chain" {
  expect_lock(listener(), frames(["long", "a", "b", "c", "d"]), 176, "!c d")
}

test "the header that's due after a long frame may be long too" {
  expect_lock(listener(lock_after: 5), frames(["a", "long", "long", "long", "b", "c"]), 264, "!b c")
}

test "a long header ends its chain while another long frame is being followed" {
  (size, bit, payloads) = each((6, 312, "!c"), (5, 144, "!b c"))
  wire = frames(["x"]) + header_bits(size) + frames(["a", "long", "b", "long", "c"])
  expect_lock(listener(), wire, bit, payloads)
}

test "with checks on, a chain is carried through a payload of skip_up_to bytes, and no more" {
  (size, bit, payloads) = each((200, 1768, "!b c d"), (201, 1920, "!d"))
  wire = checked_frame("a") + checked_frame(List.filled(size, u8(0))) + checked_frames("b c d")
  expect_lock(listener(has_checks: true), wire, bit, payloads)
}

test "where a chain through a long frame meets one inside it, the longer counts" {
  three_inside = wires.frame(wires.pack(frames(["x", "y", "z"])))
  inner_is_longer = frames(["a"]) + three_inside + frames(["b", "c", "d"])
  expect_lock(listener(lock_after: 4), inner_is_longer, 224, "!b c d")

  one_inside = wires.frame(wires.pack(frames(["x"])))
  outer_is_longer = frames(["a", "b", "c"]) + one_inside + frames(["d", "e", "f"])
  expect_lock(listener(lock_after: 5), outer_is_longer, 224, "!d e f")
}

test "while the place is taken, it takes lock_after - 1 frames in a row that fit to lock" {
  start = frames(["x"]) + header_bits(200) + frames(["a", "long"])
  expect_lock(listener(), start + frames(["", "", "b", "c"]), 272, "!b c")

  run = hear(listener(), start + frames(["", "long", "b", "long", "c"]))
  expect not run.is_locked() and run.frames().is_empty()
}

test "a false chain in a long payload doesn't take its place" {
  decoy = wires.frame(wires.pack(frames(["x"]) + header_bits(100)))
  expect_lock(listener(), frames(["a"]) + decoy + frames(["b", "c"]), 176, "!b c")
}

test "the place is taken until the very last bit of the header that's due" {
  // The header of "long" ends this many bits before the one that's due after 20 bytes.
  lead = each(-9..=9)
  wire = frames(["x"]) + header_bits(20) + silence(120 - lead) + frames(["a", "long", "b"])
  run = hear(listener(lock_after: 4), wire + frames(["c"]))
  expect run.payloads() == if lead > 0 { "" } else if lead == 0 { "!b c" } else { "!c" }
}

test "a chain through a long frame outlives a false lock inside it" {
  nested = wires.frame(wires.pack(frames(["x", "y", "z"]) + silence(40)))
  run = hear(listener(), frames(["a"]) + nested + frames(["b", "c"]))
  expect run.payloads() == "!z !b c"
}

test "the place stays taken through a false lock" {
  false_lock = frames(["x", "y", "z"]) + silence(40)
  wire = frames(["w"]) + header_bits(200) + false_lock + frames(["a", "long", "b", "c", "d"])
  run = hear(listener(), wire)
  expect run.payloads() == "!z !d"
}

test "a receiver with no buffer follows the longest frames" {
  longest = wires.frame(List.filled(65_535, u8(0)))
  wire = frames([""]) + longest + longest + frames([""])
  expect_lock(Receiver.new(0, 4, 65_535), wire, wire.size, "!")
}

test "a break ends a chain that's being followed through a long frame, and frees its place" {
  (before, after, payloads) = each(
    (frames(["a", "long"]), frames(["b", "c", "d"]), "!d"),
    (frames(["a"]) + header_bits(200), frames(["b", "long", "c"]), "!c"),
  )
  var run = Trial.new(listener())
  run.hear(before)
  run.mark_break()
  run.hear(after)
  expect run.payloads() == payloads
}

// Each is a reading, and then a frame that's meant for others.
fn pairs(count: Size) -> List<Bool> {
  pair = frames(["7 kWh"]) + wires.frame(List.filled(200, u8(0)))
  List.filled(count, pair).flat_map(bits => bits)
}

fn readings_of_one_lock(count: Size) -> List<Text> {
  List.filled_by(count, i => if i == 0 { "!7 kWh" } else { "7 kWh" })
}

test "a break costs a small listener one reading, though every second frame is long" {
  var run = Trial.new(Receiver.new(max_payload: 64, skip_up_to: 200))
  run.hear(frames(["", ""]) + pairs(10))
  run.mark_break()
  run.hear(pairs(990))
  expect run.frames().size == 999
  expect run.frames() == readings_of_one_lock(10) + readings_of_one_lock(989)
}

test "a small listener can join late, though every second frame is long" {
  run = hear(Receiver.new(max_payload: 64, skip_up_to: 200), pairs(1000)[5..])
  expect run.frames() == readings_of_one_lock(998)
}

// This goes by what was sent, and knows nothing of how a hunt works.
test "on an undamaged wire, a break costs lock_after - 1 frames from the first that fits" (
  seed: Int,
  max_payload: SmallSize,
  lock_after: ShortChain,
  has_checks: Bool,
) {
  var rng = random.new(seed)
  var run = Trial.new(Receiver.new(max_payload, lock_after, 40, has_checks)), due = List<Text>()
  for _ in 0..3 {
    long_share = rng.float()
    sent = List.filled_by(12, _ => {
      is_long = rng.chance(long_share)
      "x".repeat(
        if is_long { 40 - rng.below(40 - max_payload) } else { rng.below(max_payload + 1) }
      )
    })

    wire = sent.flat_map(text => if has_checks { checked_frame(text) } else { wires.frame(text) })
    run.hear(wire[1 + rng.below(31)..])  // So the first header is cut.
    run.mark_break()

    first = sent[1..].find_where(text => text.size <= max_payload) else continue
    locked = sent[min(first + lock_after, sent.size)..]
    for i, text in locked.filter(text => text.size <= max_payload) {
      due.push(if i == 0 { "!{text}" } else { text })
    }
  }

  expect run.frames() == due
}
