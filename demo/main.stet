// Twelve meters report on one noisy wire, and a listener joins partway through the first frame.

import framelock { Receiver }

const joins_at = 45

fn main() {
  var wire = List<u8>(), starts = List<Int>()
  for floor in 1..=12 {
    starts.push(8 * wire.size)
    framelock.append_frame(edit wire, "floor {floor}: {100 + floor * 37} kWh")
  }

  flip(edit wire, starts[4] + 9)  // One flipped bit in floor 5's header can be mended.
  flip(edit wire, starts[6] + 3)  // Two in floor 7's can't.
  flip(edit wire, starts[6] + 20)

  // This listener's hardware hands over 13 bits at a time.
  var receiver = Receiver.new(max_payload: 64, lock_after: 3)
  for start in joins_at..8 * wire.size by 13 {
    end = min(start + 13, 8 * wire.size)
    was_locked = receiver.is_locked()
    receiver.feed_bits(wire, start, end, frame => {
      note = if frame.is_mended { " (header mended)" } else { "" }
      Console.print("  {frame.payload.utf8_lossy()}{note}")
    })

    if receiver.is_locked() != was_locked {
      Console.print("{if was_locked { "lost the lock" } else { "locked" }} by bit {end}")
    }
  }
}

fn flip(edit wire: [u8], bit: Int) { wire[bit / 8] ^= u8(0x80) >> (bit % 8) }
