// Reads bits that are packed in bytes. Bit 0 is the highest bit of the first byte.

part proofs/packed

// One of the bits, or false for any that's outside the bytes.
pub spec fn bit_at(bytes: [u8], at: Int) -> Bool {
  0 <= at < 8 * bytes.size and has_bit(bytes[at / 8], 7 - at % 8)
}

// The bits in start..end.
pub spec fn bits(bytes: [u8], start: Int, end: Int) -> [Bool] {
  opaque

  claim result.size == max(end - start, 0)
  claim every k in 0..result.size { result[k] == bit_at(bytes, start + k) }

  range_list(start, end).map(at => bit_at(bytes, at))
}

// Returns the number that some bits spell.
pub fn number_at(bytes: [u8], at: Size, count: Size) -> u32 {
  require 1 <= count <= 32, at + count <= 8 * bytes.size

  claim u64(result) >> count == 0
  claim every k in 0..count { has_bit(result, count - 1 - k) == bit_at(bytes, at + k) }

  proof top_of_a_word(word_at(bytes, at), count)
  u32(word_at(bytes, at) >> 32) >> (32 - count)
}

// Returns the 64 bits that start at this one, with zeros for any that are past the last byte.
pub inline fn word_at(bytes: [u8], at: Size) -> u64 {
  require at < 8 * bytes.size

  claim every k in 0..64 { has_bit(result, 63 - k) == bit_at(bytes, at + k) } by {
    if at / 8 + 8 < bytes.size {
      bit_of_a_word(bytes, at, k)
    } else {
      bit_of_a_last_word(bytes, at, k)
    }
  }

  first = at / 8
  if first + 8 < bytes.size {
    (bytes.load_be64(first) <<% (at % 8)) | (u64(bytes[first + 8]) >> (8 - at % 8))
  } else {
    bytes[first..].load_le64_padded().swap_bytes() <<% (at % 8)
  }
}

// Fills the output with the bits that start at this one.
pub fn copy_bytes(bytes: [u8], at: Size, edit output: [u8]) {
  require at + 8 * output.size <= 8 * bytes.size

  claim every k in 0..8 * output.size { bit_at(output, k) == bit_at(bytes, at + k) }

  first = at / 8
  shift = at % 8
  if shift == 0 {
    output.copy_from(bytes[first..first + output.size])
    return
  }

  input = bytes[first..first + output.size + 1]
  var done: Size = 0
  while done + 8 <= output.size {
    // The bytes so far are right, and each store makes eight more so.
    invariant done <= output.size and is_shifted(output, input, shift, done)
    decreases output.size - done

    spec before = output
    word = (input.load_be64(done) <<% shift) | u64(input[done + 8] >> (8 - shift))
    output.store_be64(done, word)
    proof a_word_shifts_eight_bytes(before, output, input, shift, done)
    done += 8
  }

  for i in done..output.size {
    output[i] = (input[i] <<% shift) | (input[i + 1] >> (8 - shift))
  }

  proof shifted_bytes_have_shifted_bits(output, bytes, at)
}
