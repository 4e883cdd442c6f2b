// Reads bits that are packed in bytes. Bit 0 is the highest bit of the first byte.

// Returns the number that some bits spell.
pub fn number_at(bytes: [u8], at: Size, count: Size) -> u32 {
  require 1 <= count <= 32, at + count <= 8 * bytes.size

  u32(word_at(bytes, at) >> 32) >> (32 - count)
}

// Returns the 64 bits that start at this one, with zeros for any that are past the last byte.
pub inline fn word_at(bytes: [u8], at: Size) -> u64 {
  require at < 8 * bytes.size

  first = at / 8
  if first + 8 < bytes.size {
    (bytes.load_be64(first) <<% (at % 8)) | (u64(bytes[first + 8]) >> (8 - at % 8))
  } else {
    bytes[first..].load_le64_padded().swap_bytes() <<% (at % 8)
  }
}

// Fills the output with the bits that start at this one.
pub fn copy_bytes(bytes: [u8], at: Size, edit output: [u8]) {
  require at + 8 * output.size <= 8 * bytes.size

  first = at / 8
  shift = at % 8
  if shift == 0 {
    output.copy_from(bytes[first..first + output.size])
    return
  }

  input = bytes[first..first + output.size + 1]
  var done: Size = 0
  while done + 8 <= output.size {
    word = (input.load_be64(done) <<% shift) | u64(input[done + 8] >> (8 - shift))
    output.store_be64(done, word)
    done += 8
  }

  for i in done..output.size {
    output[i] = (input[i] <<% shift) | (input[i + 1] >> (8 - shift))
  }
}
