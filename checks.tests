// Frames that end in a check.

import sim
import ./framelock { Envelope, TooLongToCheck, append_checked_frame, envelope_for }
import ./wires { checked_frame }

test "a checked frame is its header, its payload and its check" {
  var wire: List<u8> = [7]
  append_checked_frame(edit wire, "12 kWh")
  expect wire == concat([[7, 0xb6, 0xa1, 0x90, 0xaa], "12 kWh", [0x21, 0x76, 0x85, 0xe4]])

  wire.clear()
  append_checked_frame(edit wire, "")
  expect wire == [0xb6, 0xaf, 0x71, 0x64, 0x83, 0x8e, 0x50, 0x34]
}

test "checked frames match another implementation" (payload: List<u8>) {
  var wire = List<u8>()
  append_checked_frame(edit wire, payload)
  expect wires.unpack(wire) == checked_frame(payload)
}

test "a sender with no heap can get the longest payload's header and check" {
  payload = List.filled(65_531, u8(0))
  var envelope: Envelope? = none
  expect sim.bytes_allocated(() => { envelope = envelope_for(payload) }) == 0
  expect envelope == Envelope { header: [0x49, 0x54, 0x2c, 0xef], check: [0x40, 0xe2, 0xa6, 0x63] }
}

test "a payload that leaves no room for its check is refused, with that limit" {
  size = each(65_532, 65_535, 65_536)
  payload = List.filled(size, u8(0))
  var wire: List<u8> = [7], message = ""
  append_checked_frame(edit wire, payload) catch e { message = e.text() }
  expect message
    == "a payload of {size} bytes is longer than the 65531 that a checked frame can hold"
  expect wire == [7]
  expect envelope_for(payload) fails TooLongToCheck { size: _ }
}
