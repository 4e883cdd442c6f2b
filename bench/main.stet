// Times the receiver on 64 MB of each kind of wire.

import framelock { Receiver }
import random

const wire_size = 64_000_000

fn main() {
  var rng = random.new(1)
  noise = rng.bytes(wire_size)
  short_frames = repeated_frames(rng.bytes(16))
  long_frames = repeated_frames(rng.bytes(framelock.max_payload_size))
  decoy = framelock.header_for(framelock.max_payload_size)
  decoys = List.filled_by(wire_size, i => decoy[i % 4])

  time("hunting in noise", () => count_in_pieces(noise, 4096))
  time("hunting in false headers", () => count_in_pieces(decoys, 4096))
  time("hunting, a byte a call", () => count_in_pieces(noise, 1))
  time("hunting, a bit a call", () => count_by_bits(noise))
  time("65,535-byte payloads", () => count_in_pieces(long_frames, 4096))
  time("16-byte payloads", () => count_in_pieces(short_frames, 4096))
  time("16-byte payloads, a byte a call", () => count_in_pieces(short_frames, 1))
  time("16-byte payloads, a bit a call", () => count_by_bits(short_frames))

  short_checked = repeated_frames(rng.bytes(16), has_checks: true)
  long_checked = repeated_frames(rng.bytes(framelock.max_checked_payload_size), has_checks: true)
  time("65,531 bytes, checked", () => count_in_pieces(long_checked, 4096, has_checks: true))
  time("16 bytes, checked", () => count_in_pieces(short_checked, 4096, has_checks: true))
  time(
    "16 bytes, checked, a byte a call",
    () => count_in_pieces(short_checked, 1, has_checks: true),
  )
  time("16 bytes, checked, a bit a call", () => count_by_bits(short_checked, has_checks: true))
}

// The frames start three bits into a byte, so that no payload can simply be copied.
fn repeated_frames(payload: [u8], has_checks: Bool = false) -> List<u8> {
  var wire: List<u8> = [0]
  while wire.size <= wire_size {
    if has_checks {
      framelock.append_checked_frame(edit wire, payload)
    } else {
      framelock.append_frame(edit wire, payload)
    }
  }

  List.filled_by(wire_size, i => (wire[i] <<% 5) | (wire[i + 1] >> 3))
}

fn count_in_pieces(wire: [u8], piece_size: Size, has_checks: Bool = false) -> Int {
  var receiver = Receiver.new(framelock.max_payload_size, has_checks: has_checks), count = 0
  for piece in wire.chunks(piece_size) {
    receiver.feed(piece, _ => { count += 1 })
  }

  count
}

fn count_by_bits(wire: [u8], has_checks: Bool = false) -> Int {
  var receiver = Receiver.new(framelock.max_payload_size, has_checks: has_checks), count = 0
  for byte in wire {
    for place in reverse 0..8 {
      receiver.push_bit((byte >> place) & 1 == 1)
      if receiver.frame() is not none { count += 1 }
    }
  }

  count
}

fn time(name: Str, count_frames: fn() -> Int) {
  start = Clock.monotonic()
  count = count_frames()
  seconds = (Clock.monotonic() - start).float_seconds()
  rate = (F64(8 * wire_size) / seconds / 1e9).to_fixed(2)
  Console.print("{name.pad_end(32)} {rate.pad_start(7)} Gbit/s, {count.with_commas()} frames")
}
