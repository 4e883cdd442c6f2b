import random
import sim
import tasks
import ./trials { hear }
import ./wires { flipped, frames, header_bits, silence }

// These were worked out with Python's binascii.crc_hqx.
test "headers match another implementation of the check" {
  expect header_for(0) == [0xb6, 0xab, 0x31, 0xe0]
  expect header_for(1) == [0xb6, 0xaa, 0x21, 0xc1]
  expect header_for(76) == [0xb6, 0xe7, 0xb8, 0xa8]
  expect header_for(256) == [0xb7, 0xab, 0x02, 0xd1]
  expect header_for(65_535) == [0x49, 0x54, 0x2c, 0xef]
}

test "a frame is its header and then its payload, with nothing escaped" {
  var wire: List<u8> = [7]
  append_frame(edit wire, [0xb6, 0xab, 0x31, 0xe0, 0])
  expect wire == [7, 0xb6, 0xae, 0x61, 0x45, 0xb6, 0xab, 0x31, 0xe0, 0]
}

test "a payload that's too long for a header is refused" {
  var wire = List<u8>()
  expect append_frame(edit wire, List.filled(65_536, u8(0))) fails TooLong { size: 65_536 }
  expect wire.is_empty()

  append_frame(edit wire, List.filled(65_535, u8(0)))
  expect wire.size == 65_539
}

test "the refusal gives the payload's size and the limit" {
  expect TooLong { size: 70_000 }.text()
    == "a payload of 70000 bytes is longer than the 65535 that a frame can hold"
}

fn listener(lock_after: ChainLength, max_payload: u16 = 100) -> Receiver {
  Receiver.new(max_payload, lock_after)
}

// Each frame is 40 bits long.
fn seven_frames() -> List<Bool> { frames(["a", "b", "c", "d", "e", "f", "g"]) }

test "a listener may join at any bit" {
  expect hear(listener(3), seven_frames()).payloads() == "!c d e f g"
  expect hear(listener(3), seven_frames()[each(1..=40)..]).payloads() == "!d e f g"
}

test "an empty frame is delivered on its header's last bit" {
  expect hear(listener(1), frames(["", "a", ""])).payloads() == "! a "
}

test "a flipped header bit is mended once locked, and not before" {
  place = each(0..32)
  expect hear(listener(3), flipped(seven_frames(), [120 + place, 160 + place])).payloads()
    == "!c ~d ~e f g"
  expect hear(listener(3), flipped(seven_frames(), [80 + place])).payloads() == "!f g"
}

test "two flipped bits lose the lock, and it takes a whole new chain to regain it" {
  expect hear(listener(3), flipped(seven_frames(), [125, 140])).payloads() == "!c !g"
  expect hear(listener(2), flipped(seven_frames(), [85, 100, 130])).payloads() == "!b !f g"
}

test "a flipped payload bit is delivered as it was heard" {
  expect hear(listener(3), flipped(seven_frames(), [154])).payloads() == "!c D e f g"
}

test "a header that comes late is found among the bits that lost the lock" {
  wire = frames(["a", "b"]) + silence(each(1, 6, 31, 32, 100)) + frames(["c", "d"])
  expect hear(listener(2), wire).payloads() == "!b !d"
}

test "a burst that starts with empty frames gets through after any idle gap" {
  lock_after: ChainLength = each(2, 3, 4)
  gap = List.filled(each(1..=40), each(false, true))
  lead = frames(List.filled(lock_after - 1, ""[..]))
  wire = gap + lead + frames(["a", "b"]) + gap + lead + frames(["c"])
  expect hear(listener(lock_after, max_payload: 65_535), wire).payloads() == "!a b !c"
}

test "a frame that's too long for the buffer loses the lock, even if it's mended" {
  wire = flipped(frames(["a", "b", "long", "c", "d"]), each([], [80]))
  expect hear(listener(2, max_payload: 3), wire).payloads() == "!b !d"
}

test "a real chain outlives a false lock on frames inside its payload" {
  wire = header_bits(15) + frames(["x", "y"]) + silence(40) + frames(["a", "b"])
  expect hear(listener(2), wire).payloads() == "!y !a b"
}

test "a false lock that lasts past the next real header costs the real chain" {
  decoys = header_bits(0) + header_bits(20)
  wire = header_bits(8) + decoys + frames(["a", "b", "c", "d", "e", "f", "g", "h"])

  var receiver = Receiver.new(max_payload: 64, lock_after: 2), heard = List<List<u8>>()
  receiver.feed(wires.pack(wire), frame => heard.push(frame.payload))
  expect heard == [wires.pack(frames(["a", "b", "c", "d"])), ['e'], ['f'], ['g'], ['h']]
}

test "a real header counts if a false lock was lost even one bit before its end" {
  // The false lock is lost where its third header should end, which is `lead` bits before the end
  // of a's. With no lead, a's header is that third one, and the lock never breaks.
  lead = each(-40..=40)
  decoys = header_bits(0) + header_bits(6)
  wire = header_bits(19)
    + silence(40 - lead)
    + decoys
    + silence(48 + lead)
    + frames(["a", "b", "c", "d"])

  var receiver = Receiver.new(max_payload: 64, lock_after: 2), heard = List<u8>()
  receiver.feed(wires.pack(wire), frame => {
    if frame.payload.size == 1 { heard.extend(frame.payload) }
  })

  expect heard.utf8_lossy() == if lead >= 0 { "abcd" } else if lead == -40 { "bcd" } else { "cd" }
}

test "what's sent is what's received" (payloads: List<List<u8>>) {
  var wire = List<u8>(), receiver = Receiver.new(65_535, lock_after: 1), heard = List<List<u8>>()
  for sent in payloads { append_frame(edit wire, sent) }
  receiver.feed(wire, frame => heard.push(frame.payload))
  expect heard == payloads
}

test "the longest payloads get through at every alignment" {
  sent = List.filled_by(65_535, i => u8(i % 251))
  offset = each(0..8)
  one = wires.frame(sent)
  wire = silence(offset) + one + one + one + one

  var receiver = Receiver.new(65_535), heard = List<List<u8>>()
  receiver.feed_bits(wires.pack(wire), 0, wire.size, frame => heard.push(frame.payload))
  expect heard == [sent, sent]
}

test "read stops after each frame, and no frame is shown twice" {
  wire = wires.pack(frames(["ab", "c"]))
  var receiver = Receiver.new(65_535, lock_after: 1)
  expect receiver.read(wire, 0, 88) == 48 and receiver.frame()?.payload == "ab".bytes
  expect receiver.read(wire, 48, 48) == 48 and receiver.frame() is none

  receiver.feed_bits(wire, 48, 88, _ => {})
  expect receiver.is_locked() and receiver.frame() is none
}

test "a range of bits panics just if it's backward or outside its bytes" {
  start: Size = each(0, 1, 16, 17)
  end: Size = each(0, 1, 16, 17)
  is_read = each(false, true)
  sim.allow_panics(1)
  has_returned = tasks.isolated(() => {
    var receiver = Receiver.new(max_payload: 0)
    if is_read {
      _ = receiver.read([1, 2], start, end)
    } else {
      receiver.feed_bits([1, 2], start, end, _ => {})
    }

    true
  }) catch tasks.StopReport(_) {
    false
  }

  expect has_returned == (start <= end <= 16)
}

test "a locked receiver loses nothing when every header has a flipped bit" (seed: Int) {
  var rng = random.new(seed), wire = silence(rng.below(100)) + frames(["", "", ""])
  sent = List.filled_by(20, _ => rng.bytes(rng.below(41)))
  for bytes in sent { wire.extend(flipped(wires.frame(bytes), [rng.below(32)])) }

  var receiver = Receiver.new(max_payload: 40), mended = List<List<u8>>()
  receiver.feed_bits(wires.pack(wire), 0, wire.size, frame => {
    if frame.is_mended { mended.push(frame.payload) }
  })

  expect mended == sent
}

test "a million bits of noise fool a chain of one header, but not of three" {
  noise = random.new(7).bytes(125_000)
  lock_after: ChainLength = each(1, 3)
  var receiver = Receiver.new(65_535, lock_after: lock_after), count = 0
  receiver.feed(noise, _ => { count += 1 })
  expect (count > 0 or receiver.is_locked()) == (lock_after == 1)
}

test "a new receiver allocates 9 * max_payload + 33 bytes" (
  max_payload: u16,
  lock_after: ChainLength,
  skip_up_to: u16,
) {
  allocated = sim.bytes_allocated(() => { _ = Receiver.new(max_payload, lock_after, skip_up_to) })
  expect allocated == 9 * Int(max_payload) + 33
  expect sim.bytes_allocated(() => { _ = Receiver.new(65_535) }) == 589_848
}

test "feed and feed_bits allocate nothing" (seed: Int) {
  var rng = random.new(seed), receiver = Receiver.new(max_payload: 40, lock_after: 2), count = 0
  bytes = wires.pack(frames(["a", "b"]) + wires.rough_wire(edit rng, 40))
  allocated = sim.bytes_allocated(() => {
    receiver.feed(bytes, _ => { count += 1 })
    receiver.feed_bits(bytes, 3, 8 * bytes.size - 2, _ => { count += 1 })
  })

  expect allocated == 0 and count > 0
}
