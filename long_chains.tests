// Chains that a hunting receiver carries on through long frames.

import ./framelock { Receiver }
import ./trials { trial }
import ./wires { frames }

// Each is a reading, and then a frame that's meant for others.
fn pairs(count: Size) -> List<Bool> {
  pair = frames(["7 kWh"]) + wires.frame(List.filled(200, u8(0)))
  List.filled(count, pair).flat_map(bits => bits)
}

fn readings_of_one_lock(count: Size) -> List<Text> {
  List.filled_by(count, i => if i == 0 { "!7 kWh" } else { "7 kWh" })
}

test "a break costs a small listener one reading, though every second frame is long" {
  var run = trial(Receiver.new(max_payload: 64, skip_up_to: 200))
  run.hear(frames(["", ""]) + pairs(10))
  run.mark_break()
  run.hear(pairs(990))
  expect run.heard.size == 999
  expect run.heard == readings_of_one_lock(10) + readings_of_one_lock(989)
}

test "a small listener can join late, though every second frame is long" {
  var run = trial(Receiver.new(max_payload: 64, skip_up_to: 200))
  run.hear(pairs(1000)[5..])
  expect run.heard == readings_of_one_lock(998)
}
