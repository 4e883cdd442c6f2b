// Builds wires for the tests, a bit at a time and with none of the package's code.

import random { Rng }

pub fn bits_of(number: Int, count: Int) -> List<Bool> {
  List.filled_by(count, i => (number >> (count - 1 - i)) & 1 == 1)
}

pub fn unpack(bytes: [u8]) -> List<Bool> { bytes.flat_map(byte => bits_of(byte, 8)) }

// The last byte is padded with ones.
pub fn pack(bits: [Bool]) -> List<u8> {
  var bytes = List.filled(bits.size.ceil_div(8), u8(0xff))
  for at, bit in bits {
    if not bit { bytes[at / 8] -= u8(0x80) >> (at % 8) }
  }

  bytes
}

// The usual shift register for CRC-16/XMODEM.
pub fn header_value(size: Int) -> Int {
  var check = size
  for _ in 0..16 {
    check = if check >= 0x8000 { (check * 2) ^ 0x1_1021 } else { check * 2 }
  }

  (size * 0x1_0000 + check) ^ 0xb6ab_31e0
}

pub fn header_bits(size: Int) -> List<Bool> { bits_of(header_value(size), 32) }

pub fn frame(payload: [u8]) -> List<Bool> { header_bits(payload.size) + unpack(payload) }

pub fn frames(payloads: [Str]) -> List<Bool> { payloads.flat_map(payload => frame(payload)) }

// The usual shift register for CRC-32/BZIP2.
pub fn crc_32(bytes: [u8]) -> Int {
  var check = 0xffff_ffff
  for byte in bytes {
    check ^= Int(byte) << 24
    for _ in 0..8 {
      check = if check >= 0x8000_0000 { (check * 2) ^ 0x1_04c1_1db7 } else { check * 2 }
    }
  }

  check ^ 0xffff_ffff
}

// The usual shift register for CRC-32C, with its lowest byte first.
pub fn crc_32c(bytes: [u8]) -> [u8; 4] {
  var check = u32.max_value()
  for byte in bytes {
    check ^= u32(byte)
    for _ in 0..8 {
      check = if check % 2 == 1 { (check / 2) ^ 0x82f6_3b78 } else { check / 2 }
    }
  }

  (~check).le_bytes()
}

pub fn checked_frame(payload: [u8]) -> List<Bool> {
  start = header_bits(payload.size + 4)
  start + unpack(payload) + bits_of(crc_32(pack(start) + payload), 32)
}

// Makes a checked frame of each word. A "*" after one flips its payload's first bit, and "-" is
// filler.
pub fn checked_frames(words: Str) -> List<Bool> {
  words.words().list().flat_map(word => {
    if word == "-" { return header_bits(0) }
    payload = word.strip_suffix("*") else return checked_frame(word)
    flipped(checked_frame(payload), [32])
  })
}

pub fn flipped(take wire: List<Bool>, flips: [Int]) -> List<Bool> {
  for at in flips { wire[at] = not wire[at] }
  wire
}

pub fn silence(count: Size) -> List<Bool> { List.filled(count, false) }

// Runs of frames, among false headers, frames within frames, noise, flipped bits and lost bits. A
// few payloads are a byte too long.
pub fn rough_wire(edit rng: Rng, max_payload: Int) -> List<Bool> {
  var wire = List<Bool>()
  for _ in 0..40 {
    start = wire.size
    size = if rng.chance(0.5) {
      rng.below(max_payload + 2)
    } else {
      rng.below(min(max_payload, 4) + 1)
    }

    match rng.below(16) {
      0 | 1 => wire.extend(header_bits(size))
      2 => wire.extend(header_bits(rng.below(max_payload / 4 + 1) * 4))
      3 => wire.extend(unpack(rng.bytes(60))[..rng.below(480)])
      4 => wire.truncate(max(start - rng.below(12), 0))
      5 | 6 | 7 => {
        wire.extend(frame(rng.bytes(size)))
        for _ in 0..max(rng.below(4), 1) {
          at = start + rng.below(32)
          wire[at] = not wire[at]
        }
      }
      else => wire.extend(frame(rng.bytes(size)))
    }
  }

  wire
}

// Runs of checked frames that are whole or damaged, among filler, frames with no check, payloads
// that begin with their own header, and rough stretches. A few payloads are a byte too long.
pub fn rough_checked_wire(edit rng: Rng, max_payload: Int) -> List<Bool> {
  var wire = List<Bool>()
  for _ in 0..20 {
    size = rng.below(if rng.chance(0.3) { max_payload + 2 } else { min(max_payload, 6) + 1 })
    kind = rng.below(14)
    for _ in 0..=rng.below(5) {
      sent = checked_frame(rng.bytes(size))
      wire.extend(match kind {
        0 => header_bits(0)
        1 => frame(rng.bytes(rng.below(6)))
        2 => checked_frame(pack(header_bits(size + 4) + unpack(rng.bytes(size)))[..size])
        3 => rough_wire(edit rng, 8).first_items(rng.below(200))
        4 => flipped(sent, [rng.below(32)])
        5 | 6 => flipped(sent, [32 + rng.below(sent.size - 32)])
        7 => flipped(sent, [rng.below(32), rng.below(sent.size)])
        else => sent
      })
    }
  }

  wire
}

// Undamaged runs that are about long enough to lock on, with a rough stretch after each.
pub fn wire_of_runs(edit rng: Rng, max_payload: Int, lock_after: Int) -> List<Bool> {
  var wire = List<Bool>()
  for length in [lock_after - 1, lock_after, lock_after + 1] {
    wire.extend(silence(1 + rng.below(100)))
    for _ in 0..length {
      wire.extend(frame(rng.bytes(rng.below(min(max_payload, 4) + 1))))
    }

    wire.extend(silence(rng.below(2)) + rough_wire(edit rng, min(max_payload, 4)))
  }

  wire
}

// Frames of nearly the longest size: one for the hunt to follow, one to lock on, and then a header
// that may be too long.
pub fn wire_of_long_frames(edit rng: Rng, max_payload: Int) -> List<Bool> {
  var wire = silence(rng.below(100))
  for _ in 0..2 {
    wire.extend(frame(rng.bytes(max(max_payload - rng.below(2), 0))))
  }

  wire + header_bits(min(max_payload + rng.below(2), 65_535)) + rough_wire(edit rng, 4)
}

// Headers packed so closely that many chains compete for the one long frame that's followed, and
// locks come and go meanwhile. Most sizes are whole headers, and a few stray bits shift the rest.
pub fn crowded_wire(edit rng: Rng, max_size: Int) -> List<Bool> {
  var wire = List<Bool>()
  for _ in 0..150 {
    wire.extend(match rng.below(12) {
      0 => silence(32)
      1 => silence([1, 8, 31][rng.below(3)])
      2 => header_bits(rng.below(max_size + 2))
      3 | 4 | 5 => header_bits(0)
      else => header_bits(4 * rng.below(max_size / 4 + 1))
    })
  }

  wire
}
