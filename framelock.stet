// Finds frames in a raw bit stream by their headers' checksums, with no marker and no escaping.

pub module

must not panic

import ./header

// The most bytes that a header's length can stand for.
pub const max_payload_size = 65_535

pub data TooLong { size: Size }

TooLong is Shown {
  fn text(self) -> Text {
    "a payload of {@size} bytes is longer than the {max_payload_size} that a frame can hold"
  }
}

// Returns the four bytes to send before a payload of this size, for a sender that has no heap.
pub fn header_for(size: u16) -> [u8; 4] {
  claim never allocates

  header.encode(size).be_bytes()
}

// Adds a frame to the bytes that are to be sent, each highest bit first.
pub fn append_frame(edit wire: List<u8>, payload: [u8]) fails TooLong {
  claim fails == (payload.size > 65_535)
  claim if fails { wire == old wire }
  claim if succeeds { wire == old wire + header_for(u16(payload.size)) + payload }

  size = u16.of(payload.size) else fail TooLong { size: payload.size }
  wire.extend(header_for(size))
  wire.extend(payload)
}
