// Chains that a hunting receiver carries on through long frames.

import random
import ./framelock { Receiver }
import ./trials { trial }
import ./wires { checked_frame, frames }

type SmallSize = u16 where it <= 20
type ShortChain = u8 where 2 <= it <= 6

// Each is a reading, and then a frame that's meant for others.
fn pairs(count: Size) -> List<Bool> {
  pair = frames(["7 kWh"]) + wires.frame(List.filled(200, u8(0)))
  List.filled(count, pair).flat_map(bits => bits)
}

fn readings_of_one_lock(count: Size) -> List<Text> {
  List.filled_by(count, i => if i == 0 { "!7 kWh" } else { "7 kWh" })
}

test "a break costs a small listener one reading, though every second frame is long" {
  var run = trial(Receiver.new(max_payload: 64, skip_up_to: 200))
  run.hear(frames(["", ""]) + pairs(10))
  run.mark_break()
  run.hear(pairs(990))
  expect run.heard.size == 999
  expect run.heard == readings_of_one_lock(10) + readings_of_one_lock(989)
}

test "a small listener can join late, though every second frame is long" {
  var run = trial(Receiver.new(max_payload: 64, skip_up_to: 200))
  run.hear(pairs(1000)[5..])
  expect run.heard == readings_of_one_lock(998)
}

// This goes by what was sent, and knows nothing of how a hunt works.
test "on an undamaged wire, a break costs lock_after - 1 frames from the first that fits" (
  seed: Int,
  max_payload: SmallSize,
  lock_after: ShortChain,
  has_checks: Bool,
) {
  var rng = random.new(seed)
  var run = trial(Receiver.new(max_payload, lock_after, 40, has_checks)), due = List<Text>()
  for _ in 0..3 {
    long_share = rng.float()
    sent = List.filled_by(12, _ => {
      is_long = rng.chance(long_share)
      "x".repeat(
        if is_long { 40 - rng.below(40 - max_payload) } else { rng.below(max_payload + 1) }
      )
    })

    wire = sent.flat_map(text => if has_checks { checked_frame(text) } else { wires.frame(text) })
    run.hear(wire[1 + rng.below(31)..])  // So the first header is cut.
    run.mark_break()

    first = sent[1..].find_where(text => text.size <= max_payload) else continue
    locked = sent[min(first + lock_after, sent.size)..]
    for i, text in locked.filter(text => text.size <= max_payload) {
      due.push(if i == 0 { "!{text}" } else { text })
    }
  }

  expect run.heard == due
}
