// Compares the receiver with the plain model, on damaged wires.

import random { Rng }
import ./framelock { ChainLength, Frame, Receiver }
import ./model { Delivery, Hearing, Settings }
import ./trials { WayIn }
import ./wires

// Chains meet and locks are lost most often when these are small.
type SmallPayload = u16 where it <= 80
type ShortChain = u8 where 1 <= it <= 4
type LongerChain = u8 where 3 <= it <= 6
type ShortRun = u8 where it <= 4

test "it agrees with the model on a rough wire" (
  seed: Int,
  max_payload: SmallPayload,
  lock_after: ShortChain,
) {
  var rng = random.new(seed)
  wire = wires.rough_wire(edit rng, max_payload)
  settings = Settings { max_payload, lock_after }
  expect_agreement(edit rng, wire, settings, piece_limits: [9, 70, 700, 100_000])
}

test "it agrees with the model for any lock_after" (
  seed: Int,
  max_payload: u16,
  lock_after: ChainLength,
) {
  var rng = random.new(seed)
  wire = wires.wire_of_runs(edit rng, max_payload, lock_after)
  settings = Settings { max_payload, lock_after }
  expect_agreement(edit rng, wire, settings, piece_limits: [70, 100_000])
}

test "it agrees with the model for any max_payload" (seed: Int, max_payload: u16) {
  set_time_limit(120s)
  var rng = random.new(seed)
  wire = wires.wire_of_long_frames(edit rng, max_payload)
  settings = Settings { max_payload, lock_after: 2 }
  expect_agreement(edit rng, wire, settings, piece_limits: [wire.size / 8])
}

test "it agrees with the model when both settings are at their limits" {
  var rng = random.new(1)
  longest = wires.frame(rng.bytes(65_535))
  wire = longest + wires.frames(List.filled(253, "a"[..])) + longest + wires.frames(["z"])
  settings = Settings { max_payload: 65_535, lock_after: 255 }
  expect model.receive(wire, settings).deliveries.map(frame => frame.payload.size) == [65_535, 1]
  expect_agreement(edit rng, wire, settings, piece_limits: [100_000])
}

test "it agrees with the model on a rough wire with long frames" (
  seed: Int,
  max_payload: SmallPayload,
  lock_after: ShortChain,
  skip_up_to: SmallPayload,
) {
  var rng = random.new(seed)
  wire = wires.rough_wire(edit rng, max(max_payload, skip_up_to))
  settings = Settings { max_payload, lock_after, skip_up_to }
  expect_agreement(edit rng, wire, settings, piece_limits: [9, 70, 700, 100_000])
}

test "it agrees with the model for any skip_up_to" (
  seed: Int,
  max_payload: SmallPayload,
  skip_up_to: u16,
) {
  set_time_limit(120s)
  var rng = random.new(seed)
  wire = wires.wire_of_long_frames(edit rng, skip_up_to)
  settings = Settings { max_payload, lock_after: 1, skip_up_to }
  expect_agreement(edit rng, wire, settings, piece_limits: [wire.size / 8])
}

test "it agrees with the model where chains compete for long frames" (
  seed: Int,
  lock_after: LongerChain,
  has_checks: Bool,
  unlock_after: ShortRun,
) {
  set_time_limit(120s)
  var rng = random.new(seed)
  max_payload = u16(rng.below(9))
  skip_up_to = u16(8 + rng.below(40))
  wire = wires.crowded_wire(edit rng, skip_up_to + 4)
  breaks = List.filled_by(rng.below(4), _ => rng.below(wire.size + 1))
  settings = Settings { max_payload, lock_after, skip_up_to, has_checks, unlock_after }
  expect_agreement(
    edit rng,
    wire,
    settings,
    piece_limits: [9, 70, 100_000],
    breaks: breaks.sorted(),
  )
}

test "it agrees with the model on a rough wire with checks" (
  seed: Int,
  max_payload: SmallPayload,
  lock_after: ShortChain,
  skip_up_to: SmallPayload,
  unlock_after: ShortRun,
) {
  set_time_limit(120s)
  var rng = random.new(seed)
  wire = wires.rough_checked_wire(edit rng, max(max_payload, skip_up_to))
  settings = Settings { max_payload, lock_after, skip_up_to, has_checks: true, unlock_after }
  expect_agreement(edit rng, wire, settings, piece_limits: [9, 70, 100_000])
}

test "it agrees with the model where a check takes the sizes to their limit" {
  var rng = random.new(1)
  (max_payload, skip_up_to, sizes) =
    each((65_535, 0, [65_531, 1]), (65_531, 0, [65_531, 1]), (65_530, 65_535, [1]), (65_530, 0, []))
  longest = wires.checked_frame(rng.bytes(65_531))
  wire = wires.header_bits(0) + longest + wires.flipped(longest, [40]) + wires.checked_frame("z")
  settings = Settings {
    max_payload: u16(max_payload),
    lock_after: 2,
    skip_up_to: u16(skip_up_to),
    has_checks: true,
  }

  expect model.receive(wire, settings).deliveries.map(frame => frame.payload.size) == sizes
  expect_agreement(edit rng, wire, settings, piece_limits: [100_000])
}

test "it agrees with the model on a rough wire with breaks" (
  seed: Int,
  max_payload: SmallPayload,
  lock_after: ShortChain,
  skip_up_to: SmallPayload,
  has_checks: Bool,
  unlock_after: ShortRun,
) {
  set_time_limit(120s)
  var rng = random.new(seed)
  settings = Settings { max_payload, lock_after, skip_up_to, has_checks, unlock_after }
  size = max(max_payload, skip_up_to)
  wire = if has_checks {
    wires.rough_checked_wire(edit rng, size)
  } else {
    wires.rough_wire(edit rng, size)
  }

  // Some are at the very edges of frames, or straight after one another.
  unbroken = model.receive(wire, settings)
  edges = [0, wire.size] + unbroken.deliveries.map(frame => frame.end) + unbroken.failures
  breaks = List.filled_by(1 + rng.below(12), _ => {
    if rng.chance(0.4) { edges[rng.below(edges.size)] } else { rng.below(wire.size + 1) }
  })

  expect_agreement(
    edit rng,
    wire,
    settings,
    piece_limits: [9, 70, 100_000],
    breaks: breaks.sorted(),
  )
}

test "it agrees with the model for any max_payload, with breaks" (seed: Int, max_payload: u16) {
  set_time_limit(120s)
  var rng = random.new(seed)

  // The first break cuts a chain whose next header comes just where it was due.
  wire = wires.header_bits(max_payload)
    + wires.silence(8 * Int(max_payload))
    + wires.frame(rng.bytes(rng.below(Int(max_payload) + 1)))
    + wires.rough_wire(edit rng, 4)
  breaks = [32 + rng.below(8 * Int(max_payload) + 1), wire.size - rng.below(100)]
  settings = Settings { max_payload, lock_after: 2 }
  expect_agreement(edit rng, wire, settings, piece_limits: [wire.size / 8], breaks: breaks.sorted())
}

// Gives one receiver the wire a bit at a time. Then, for each limit, gives another the wire in
// pieces of up to that many bits, each by any of the ways in. Each is told of the breaks.
fn expect_agreement(
  edit rng: Rng,
  wire: [Bool],
  settings: Settings,
  piece_limits: [Int],
  breaks: [Int] = [],
) {
  expected = model.receive(wire, settings, breaks)
  var receiver = new_receiver(settings)
  var start = 0
  for done, stop in breaks + [wire.size] {
    if done > 0 { expect_of_break(edit receiver, start, expected) }
    expect_of_piece(edit receiver, edit rng, :push_bit, wire[start..stop], start, expected)
    start = stop
  }

  for longest in piece_limits {
    receiver = new_receiver(settings)
    start = 0
    for done, stop in breaks + [wire.size] {
      if done > 0 { expect_of_break(edit receiver, start, expected) }
      while start < stop {
        way = WayIn.all[rng.below(WayIn.all.size)]
        var size = min(rng.below(longest + 1), stop - start)
        if way is :feed { size -= size % 8 }
        expect_of_piece(edit receiver, edit rng, way, wire[start..start + size], start, expected)
        start += size
      }
    }
  }
}

fn new_receiver(settings: Settings) -> Receiver {
  Settings { max_payload, lock_after, skip_up_to, has_checks, unlock_after } = settings
  Receiver.new(max_payload, lock_after, skip_up_to, has_checks, unlock_after)
}

fn expect_of_break(edit receiver: Receiver, heard: Int, expected: Hearing) {
  receiver.mark_break()
  expect receiver.frame() is none
  expect_state(receiver, heard, expected, is_just_after_break: true)
}

// Passes in the piece that starts at this bit of the wire, from a buffer that has other bits around
// it. Each frame has to come in the call that has its last bit.
fn expect_of_piece(
  edit receiver: Receiver,
  edit rng: Rng,
  way: WayIn,
  piece: [Bool],
  start: Int,
  expected: Hearing,
) {
  var heard = List<Delivery>(), at = rng.below(17)
  bytes = wires.pack(wires.unpack(rng.bytes(2))[..at] + piece) + rng.bytes(rng.below(2) * 9)
  stop = at + piece.size
  end = start + piece.size
  match way {
    :push_bit => for i, bit in piece {
      receiver.push_bit(bit)
      expect_state(receiver, start + i + 1, expected)
      if receiver.frame() is some(frame) { heard.push(delivery(frame, start + i + 1)) }
    }
    :read => while at < stop {
      at = receiver.read(bytes, at, stop)
      reached = end - (stop - at)
      expect_state(receiver, reached, expected)
      if receiver.frame() is some(frame) { heard.push(delivery(frame, reached)) }
    }
    :feed_bits => receiver.feed_bits(bytes, at, stop, frame => heard.push(delivery(frame, end)))
    :feed => receiver.feed(wires.pack(piece), frame => heard.push(delivery(frame, end)))
  }

  // A callback can't tell where in the piece its frame ended.
  var due = expected.deliveries.filter(frame => start < frame.end <= end)
  if way is :feed | :feed_bits {
    for edit frame in due { frame.end = end }
  }

  expect heard == due
  expect_state(
    receiver,
    end,
    expected,
    is_just_after_break: piece.is_empty() and expected.breaks.has(end),
  )
}

fn expect_state(
  receiver: Receiver,
  heard: Int,
  expected: Hearing,
  is_just_after_break: Bool = false,
) {
  expect receiver.is_locked() == (expected.is_locked_after[heard] and not is_just_after_break)
  expect receiver.failure_count() == expected.failures.partition_point(end => end <= heard)
}

fn delivery(frame: Frame, end: Int) -> Delivery {
  Delivery {
    end,
    payload: frame.payload,
    is_mended: frame.is_mended,
    is_first: frame.is_first,
    follows_failure: frame.follows_failure,
  }
}
