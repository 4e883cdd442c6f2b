// The fixed buffer in which one frame's body at a time is gathered.

import ./packed

pub type Buffer {
  memory: List<u8>,
  pub readonly size: u16 = 0,
  // How many bits have come. Those of an unfinished byte are at its low end.
  pub readonly filled: Size = 0,
}
  claim @size <= @memory.size and @filled <= 8 * Int(@size)

pub fn Buffer.new(max_fit: u16) -> Buffer { Buffer { memory: List.filled(max_fit, u8(0)) } }

// The size of the largest body that fits.
pub fn Buffer.max_fit(self) -> Size { @memory.size }

pub fn Buffer.start(edit self, size: u16) {
  require size <= @max_fit()

  @size = size
  @filled = 0
}

// Returns how many bits are still to come.
pub fn Buffer.missing(self) -> Int { 8 * Int(@size) - @filled }

// One of the bits that have come, counting from the first.
pub spec fn Buffer.bit_at(self, at: Int) -> Bool {
  0 <= at < @filled and has_bit(@memory[at / 8], min(7 - at % 8, @filled - 1 - at))
}

// Whether this is an earlier buffer with some more bits.
pub spec fn Buffer.extends(self, earlier: Buffer, count: Int) -> Bool {
  @size == earlier.size
    and @filled == earlier.filled + count
    and every at in 0..earlier.filled { @bit_at(at) == earlier.bit_at(at) }
}

pub fn Buffer.bytes(self) -> [u8] {
  claim result.size == @size
  claim if @missing() == 0 {
    every at in 0..@filled { packed.bit_at(result, at) == @bit_at(at) }
  }

  @memory[..@size]
}

pub fn Buffer.push_bit(edit self, bit: Bool) {
  require @missing() > 0

  claim @extends(old self, 1) and @bit_at(old @filled) == bit

  @shift_in(u32(bit), 1)
}

// Adds count bits, starting at this bit of the bytes. Unless it's inlined, Receiver.read loses its
// copy for AVX2.
pub inline fn Buffer.push_bits(edit self, bytes: [u8], start: Size, count: Size) {
  require count <= @missing(), start + count <= 8 * bytes.size

  spec offset = start - old @filled

  claim @extends(old self, count)
  claim every at in old @filled..@filled { @bit_at(at) == packed.bit_at(bytes, offset + at) }

  head = min(count, (8 - @filled % 8) % 8)
  if head > 0 { @shift_in(packed.number_at(bytes, start, head), head) }

  whole = (count - head) / 8
  if whole > 0 {
    first = @filled / 8
    packed.copy_bytes(bytes, start + head, edit @memory[first..first + whole])
    @filled += 8 * whole
  }

  tail = (count - head) % 8
  if tail > 0 {
    @shift_in(packed.number_at(bytes, start + count - tail, tail), tail)
  }
}

// Takes some bytes off the end of a body that's complete.
pub fn Buffer.drop_last(edit self, count: u16) {
  require @missing() == 0, count <= @size

  claim @size == old @size - count and @missing() == 0
  claim every at in 0..@filled { @bit_at(at) == (old self).bit_at(at) }

  @size -= count
  @filled = 8 * Int(@size)
}

fn Buffer.shift_in(edit self, bits: u32, count: Size) {
  require 1 <= count <= @missing(), @filled % 8 + count <= 8
  proved require u64(bits) >> count == 0

  claim @extends(old self, count)
  claim every at in old @filled..@filled { @bit_at(at) == has_bit(bits, @filled - 1 - at) }

  edit byte = @memory[@filled / 8]
  byte = u8.wrap((u32(byte) << count) | bits)
  @filled += count
}
