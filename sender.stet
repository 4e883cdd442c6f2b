// Makes frames, with or without a check.

part of framelock

// The most bytes that a header's length can stand for.
pub const max_payload_size = 65_535

// A checked frame's length counts its check too.
pub const max_checked_payload_size = max_payload_size - checksum.size

pub data TooLong { size: Size }

TooLong is Shown {
  fn text(self) -> Text {
    "a payload of {@size} bytes is longer than the {max_payload_size} that a frame can hold"
  }
}

// Returns the four bytes to send before a payload of this size, for a sender that has no heap.
pub fn header_for(size: u16) -> [u8; 4] {
  claim never allocates

  header.encode(size).be_bytes()
}

// Adds a frame to the bytes that are to be sent, each highest bit first.
pub fn append_frame(edit wire: List<u8>, payload: [u8]) fails TooLong {
  claim fails == (payload.size > 65_535)
  claim if fails { wire == old wire }
  claim if succeeds { wire == old wire + header_for(u16(payload.size)) + payload }

  size = u16.of(payload.size) else fail TooLong { size: payload.size }
  wire.extend(header_for(size))
  wire.extend(payload)
}

pub data TooLongToCheck { size: Size }

TooLongToCheck is Shown {
  fn text(self) -> Text {
    limit = max_checked_payload_size
    "a payload of {@size} bytes is longer than the {limit} that a checked frame can hold"
  }
}

// The bytes to send before and after a payload, to make it a checked frame.
pub data Envelope { header: [u8; 4], check: [u8; 4] }

// The CRC-32/BZIP2 of a checked frame's header and payload.
spec fn check_for(payload: [u8]) -> u32 {
  require payload.size <= 65_531

  checksum.check_of(u16(payload.size + 4), packed.bits(payload, 0, 8 * payload.size))
}

// Returns a checked frame's header and check, for a sender that has no heap.
pub fn envelope_for(payload: [u8]) -> Envelope fails TooLongToCheck {
  claim never allocates
  claim fails == (payload.size > 65_531)
  claim if succeeds { result.header == header_for(u16(payload.size + 4)) }
  claim if succeeds { result.check == check_for(payload).be_bytes() }

  length = u16.of(payload.size + checksum.size) else fail TooLongToCheck { size: payload.size }
  register = checksum.add_bits(checksum.after_header(length), payload, 0, 8 * payload.size)
  proof checksum.dividing_adds_up(
    0xffff_ffff,
    checksum.bits_of(header.encode(length)),
    packed.bits(payload, 0, 8 * payload.size),
  )
  Envelope { header: header_for(length), check: (~register).be_bytes() }
}

// Adds a frame that ends in a check, for receivers that have checks on.
pub fn append_checked_frame(edit wire: List<u8>, payload: [u8]) fails TooLongToCheck {
  claim fails == (payload.size > 65_531)
  claim if fails { wire == old wire }
  claim if succeeds {
    wire == old wire + header_for(u16(payload.size + 4)) + payload + check_for(payload).be_bytes()
  }

  envelope = envelope_for(payload)
  wire.extend(envelope.header)
  wire.extend(payload)
  wire.extend(envelope.check)
}
