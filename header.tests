test "any one flipped bit is mended, and any two are refused" (size: u16) {
  expect mend(encode(size)) is none
  for first in 0..32 {
    once = encode(size) ^ (u32(1) << first)
    expect decode(once) is none and mend(once) == size
    for second in 0..first {
      twice = once ^ (u32(1) << second)
      expect decode(twice) is none and mend(twice) is none
    }
  }
}

test "a wire that's stuck or only ticking holds no header" {
  window: u32 = each(0, 0xffff_ffff, 0x5555_5555, 0xaaaa_aaaa)
  expect decode(window) is none and mend(window) is none
}

test "the search of a word agrees with checking each window" (size: u16, noise: [u8; 12]) {
  for last in 32..96 {
    var wire = i128(0), expected = u64(0)
    for at in 0..96 {
      is_planted = last - 32 < at <= last
      bit = if is_planted { encode(size) >> (last - at) } else { u32(noise[at / 8] >> (at % 8)) }
      wire = wire * 2 + i128(bit & 1)
      if at >= 32 and decode(u32.wrap(wire)) is not none { expected |= u64(1) << (95 - at) }
    }

    expect expected != 0 and find_ends([u64(wire >> 64)], [u64.wrap(wire)]) == [expected]
  }
}
