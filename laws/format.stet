// The header's format. sender.stet's own claims say what goes after it.

part of framelock

// The header is the one that README.md gives, which other implementations rely on. The numbers are
// written out again here, so that a slip in header.stet can't change both.
internal proof fn the_header_is_that_of_gfp(size: u16) {
  claim header_for(size) == (((u32(size) << 16) | u32(crc_16(size))) ^ 0xb6ab_31e0).be_bytes()
}

// The usual shift register for x^16 + x^12 + x^5 + 1.
fn crc_16(message: u16) -> u16 {
  var check = message
  for _ in 0..16 {
    check = if check >= 0x8000 { (check <<% 1) ^ 0x1021 } else { check <<% 1 }
  }

  check
}
