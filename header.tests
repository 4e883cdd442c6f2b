test "any one flipped bit is mended, and any two are refused" (size: u16) {
  expect mend(encode(size)) is none
  for first in 0..32 {
    once = encode(size) ^ (u32(1) << first)
    expect decode(once) is none and mend(once) == size
    for second in 0..first {
      twice = once ^ (u32(1) << second)
      expect decode(twice) is none and mend(twice) is none
    }
  }
}

test "a wire that's stuck or only ticking holds no header" {
  window: u32 = each(0, 0xffff_ffff, 0x5555_5555, 0xaaaa_aaaa)
  expect decode(window) is none and mend(window) is none
}
