// The fixed buffer in which one payload at a time is gathered.

pub type Payload {
  buffer: List<u8>,
  pub readonly size: u16 = 0,
  // How many bits have come. Those of an unfinished byte are at its low end.
  filled: Size = 0,
}
  claim @size <= @buffer.size and @filled <= 8 * Int(@size)

pub fn Payload.new(capacity: u16) -> Payload { Payload { buffer: List.filled(capacity, u8(0)) } }

pub fn Payload.capacity(self) -> Size { @buffer.size }

pub fn Payload.start(edit self, size: u16) {
  require size <= @capacity()

  @size = size
  @filled = 0
}

// Returns how many bits are still to come.
pub fn Payload.missing(self) -> Int { 8 * Int(@size) - @filled }

pub fn Payload.bytes(self) -> [u8] { @buffer[..@size] }

pub fn Payload.push_bit(edit self, bit: Bool) {
  require @missing() > 0

  edit byte = @buffer[@filled / 8]
  byte = (byte <<% 1) | u8(bit)
  @filled += 1
}
