// A plain receiver that sees the whole wire at once. It shares no code with the package.

import ./wires { crc_32, header_bits, header_value, pack }

pub data Settings {
  max_payload: u16,
  lock_after: u8,
  skip_up_to: u16 = 0,
  has_checks: Bool = false,
  unlock_after: u8 = 8,
}

pub data Delivery {
  // How many bits of the wire had come when the frame was complete.
  end: Int,
  payload: List<u8>,
  is_mended: Bool,
  is_first: Bool,
  follows_failure: Bool,
}

pub data Hearing {
  deliveries: List<Delivery>,
  // Whether it's locked after each number of bits, from none of the wire to all of it. That's
  // before any break there.
  is_locked_after: List<Bool>,
  // How many bits of the wire had come when each frame failed.
  failures: List<Int>,
  breaks: List<Int>,
}

// Each break is given as the number of bits before it, and they're in order.
pub fn receive(wire: [Bool], settings: Settings, breaks: [Int] = []) -> Hearing {
  Settings { max_payload, lock_after, skip_up_to, has_checks, unlock_after } = settings
  check_size = if has_checks { 4 } else { 0 }
  var is_locked_after = List.filled(wire.size + 1, false)
  var deliveries = List<Delivery>(), chains = Map<Int, Int>(), start = 0, is_locked = false
  var delivered_before_lock = 0, failures = List<Int>(), run = 0, breaks_passed = 0

  // Where the header after the last long frame that was followed should start.
  var after_long = 0
  loop {
    stop = breaks.get(breaks_passed) else wire.size
    if start + 32 > stop {
      if breaks_passed == breaks.size { break }
      breaks_passed += 1
      start = stop
      is_locked = false
      chains.clear()
      after_long = 0
      continue
    }

    window = number(wire[start..start + 32])
    exact = exact_size(window)
    found = if is_locked { exact else mended_size(window) } else { exact }
    size = found else Int.max_value()
    is_long = size > Int(max_payload) + check_size
    gives_up = is_locked and unlock_after != 0 and run == unlock_after
    if gives_up or (is_long and size > Int(skip_up_to) + check_size) {
      is_locked = false
      start += 1
      continue
    }

    end = start + 32 + 8 * size
    chain = (chains.get(start) else 0) + 1
    if not is_locked and chain < lock_after {
      follows_long = is_long and chain > 1 and start >= after_long
      if follows_long { after_long = end }
      if follows_long or not is_long { chains[end] = max(chain, chains.get(end) else 0) }
      start += 1
      continue
    }

    // The lock lasts at least until the next header's last bit, or a break.
    is_locked_after[start + 32..min(end + 32, stop + 1)].fill(true)
    if end > stop {
      start = stop
      continue
    }

    if not is_locked {
      delivered_before_lock = deliveries.size
      run = 0
    }

    is_filler = has_checks and size == 0
    if not is_long and not is_filler {
      bytes = wire[start + 32..end].chunks(8).map(bits => u8(number(bits)))
      if has_checks and not ends_in_its_check(bytes) {
        failures.push(end)
        run += 1
      } else {
        deliveries.push(Delivery {
          end,
          payload: bytes[..size - check_size],
          is_mended: exact is none,
          is_first: deliveries.size == delivered_before_lock,
          follows_failure: (failures.last() else 0) > (deliveries.last()?.end else 0),
        })

        run = 0
      }
    }

    is_locked = true
    start = end
  }

  Hearing { deliveries, is_locked_after, failures, breaks }
}

fn ends_in_its_check(bytes: [u8]) -> Bool {
  if bytes.size < 4 { return false }
  expected = crc_32(pack(header_bits(bytes.size)) + bytes[..bytes.size - 4])
  number(wires.unpack(bytes[bytes.size - 4..])) == expected
}

fn number(bits: [Bool]) -> Int {
  var total = 0
  for bit in bits { total = total * 2 + Int(bit) }
  total
}

fn exact_size(window: Int) -> Int? {
  size = (window >> 16) ^ 0xb6ab
  if header_value(size) == window { size } else { none }
}

fn mended_size(window: Int) -> Int? {
  for place in 0..32 {
    if exact_size(window ^ (1 << place)) is some(size) { return size }
  }

  none
}
