// Builds wires for the tests, a bit at a time and with none of the package's code.

pub fn bits_of(number: Int, count: Int) -> List<Bool> {
  List.filled_by(count, i => (number >> (count - 1 - i)) & 1 == 1)
}

pub fn unpack(bytes: [u8]) -> List<Bool> { bytes.flat_map(byte => bits_of(byte, 8)) }

// The usual shift register for CRC-16/XMODEM.
pub fn header_value(size: Int) -> Int {
  var check = size
  for _ in 0..16 {
    check = if check >= 0x8000 { (check * 2) ^ 0x1_1021 } else { check * 2 }
  }

  (size * 0x1_0000 + check) ^ 0xb6ab_31e0
}

pub fn header_bits(size: Int) -> List<Bool> { bits_of(header_value(size), 32) }

pub fn frame(payload: [u8]) -> List<Bool> { header_bits(payload.size) + unpack(payload) }

pub fn frames(payloads: [Str]) -> List<Bool> { payloads.flat_map(payload => frame(payload)) }

pub fn silence(count: Size) -> List<Bool> { List.filled(count, false) }
