// The lemmas behind laws/damage.stet.

part of framelock

proof fn a_gap_shifts_the_header(wire: [Bool], at: Int, gap: Int, is_high: Bool, size: u16) {
  require 0 <= at, 1 <= gap <= 32, at + 32 <= wire.size
  require every k in 0..32 {
    wire[at + k] == if k < gap { is_high } else { packed.bit_at(header_for(size), k - gap) }
  }

  spec window = header.after_gap(size, gap, is_high)

  claim window_at(wire, at + 32) == window

  prove every k in 0..32 { has_bit(window, 31 - k) == wire[at + k] } by {
    bit_after_a_gap(size, gap, is_high, k)
    if k >= gap { bit_of_a_header(size, none, k - gap) }
  }

  stream.a_number_slides_the_window(wire, at, window, 32)
}

proof fn bit_after_a_gap(size: u16, gap: Int, is_high: Bool, k: Int) {
  require 1 <= gap <= 32, 0 <= k < 32

  claim has_bit(header.after_gap(size, gap, is_high), 31 - k)
    == if k < gap { is_high } else { has_bit(header.encode(size), 31 - (k - gap)) } by bits
}
