import random
import ./wires { frames, header_bits, silence }

// Returns how many bits it takes to lock, which has to be the same however they're passed in.
fn bits_to_lock(wire: [Bool], lock_after: ChainLength, max_fit: u16 = 100) -> Int? {
  hunter = Hunter.new(max_fit, max_size: max_fit, lock_after: lock_after)
  by_bits = lock_by_bits(hunter, wire)
  for piece_size in [1, 11, wire.size] {
    expect lock_by_pieces(hunter, wire, piece_size) == by_bits
  }

  by_bits
}

fn lock_by_bits(take hunter: Hunter, wire: [Bool]) -> Int? {
  for at, bit in wire {
    if hunter.push_bit(bit) is not none { return at + 1 }
  }

  none
}

fn lock_by_pieces(take hunter: Hunter, wire: [Bool], piece_size: Size) -> Int? {
  bytes = wires.pack(wire)
  for start in 0..wire.size by piece_size {
    (stop, found) = hunter.read(bytes, start, min(start + piece_size, wire.size))
    if found is not none { return stop }
  }

  none
}

test "it locks on the last bit of the chosen header, wherever the frames start" {
  offset = each(0..10)
  wire = silence(offset) + frames(["ab", "", "cde"])
  expect bits_to_lock(wire, 1) == offset + 32
  expect bits_to_lock(wire, 2) == offset + 80
  expect bits_to_lock(wire, 3) == offset + 112
  expect bits_to_lock(wire, 4) is none
}

test "it counts the longest chain that can be asked for" {
  expect bits_to_lock(frames(List.filled(300, ""[..])), 255) == 255 * 32
}

test "headers that miss each other by a bit aren't a chain" {
  expect bits_to_lock(header_bits(1) + silence(each(7, 9)) + header_bits(1), 2) is none
}

test "a flipped header bit breaks the chain" {
  var wire = frames(["a", "b", "c"])
  at = 40 * each(0..3) + each(0..32)
  wire[at] = not wire[at]
  expect bits_to_lock(wire, 3) is none
}

test "a header doesn't count if its body is too long" {
  expect bits_to_lock(frames(["abc", "abc"]), 2, max_fit: 3) == 88
  expect bits_to_lock(frames(["abc", "abc"]), 1, max_fit: 2) is none
}

test "a header doesn't count unless all of it was heard" {
  wire = header_bits(0xb6ab)  // The mask makes this begin with 16 zeros.
  expect bits_to_lock(wire, 1, max_fit: 65_535) == 32
  expect bits_to_lock(wire[each(1, 16)..], 1, max_fit: 65_535) is none
}

test "false headers on both sides of a real one don't crowd it out" {
  decoys = List.filled(20, header_bits(500)).flat_map(decoy => decoy)
  wire = decoys + header_bits(80) + decoys + header_bits(0)
  expect bits_to_lock(wire, 2, max_fit: 500) == wire.size
}

test "a false header that joins a chain neither shortens nor lengthens it" {
  wire = header_bits(0) + header_bits(4) + header_bits(0) + header_bits(0)
  expect bits_to_lock(wire, 3) == 128
  expect bits_to_lock(wire, 4) is none
}

test "skipping quiet blocks misses no header, and keeps the candidates in step" {
  noise = wires.unpack(random.new(1).bytes(200))
  for gap in 0..800 {
    size = gap % 101
    wire = noise[..gap] + header_bits(size) + noise[..8 * size] + header_bits(7)
    bytes = wires.pack(wire + noise)
    start = gap % 13

    var hunter = Hunter.new(max_fit: 100, max_size: 100, lock_after: 2)
    expect hunter.read(bytes, start, 8 * bytes.size) == (wire.size, 7)

    // The header's last bit is in the buffer, but mustn't be looked at until it's given.
    hunter = Hunter.new(max_fit: 100, max_size: 100, lock_after: 2)
    expect hunter.read(bytes, start, wire.size - 1) == (wire.size - 1, none)
    expect hunter.push_bit(wire[wire.size - 1]) == 7
  }
}
