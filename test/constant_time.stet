// Checks that push_bit takes about as long with the largest buffer and thousands of candidates as
// it does with a tiny buffer and 17. Work that grew with either would leave every claim true.

import framelock { Receiver, header_for, max_payload_size }

// A payload's bits cost more than a header's, so even a tiny frame has to be mostly payload.
const tiny_payload = 63
const wire_size = 140_000  // This holds two of the longest frames.
const piece_size = 1024
const rounds = 7

// The real ratios are near 1. Clearing the buffer or the ring for each header goes well over this.
const max_ratio = 3.0

type Kind = many_candidates | few_candidates | empty_frames | longest_frames | lost_locks

fn main() -> u8 {
  var code: u8 = 0
  for kind in Kind.all {
    ratio = slowdown(kind)
    Console.print("{kind.name}: {ratio.to_fixed(2)} times as long")
    if not (ratio <= max_ratio) { code = 1 }
  }

  code
}

// The two take turns, so that a busy machine slows both.
fn slowdown(kind: Kind) -> F64 {
  var tiny = Trial.new(kind, tiny_payload), largest = Trial.new(kind, max_payload_size)
  for _ in 0..rounds {
    tiny.run()
    largest.run()
  }

  largest.seconds_per_byte() / tiny.seconds_per_byte()
}

// Each piece of the wire keeps its best time, which leaves out any pause for another process.
type Trial { max_payload: u16, wire: List<u8>, best_seconds: List<F64> }

fn Trial.new(kind: Kind, max_payload: u16) -> Trial {
  var wire = List<u8>()
  while wire.size < wire_size { wire.extend(pattern(kind, max_payload)) }
  best_seconds = List.filled(wire.size.ceil_div(piece_size), F64.infinity())
  Trial { max_payload, wire, best_seconds }
}

fn pattern(kind: Kind, max_payload: u16) -> List<u8> {
  zeros = List.filled(max_payload, u8(0))
  match kind {
    // Both sizes are odd, so these headers never chain.
    :many_candidates => concat([header_for(max_payload)])
    :few_candidates => concat([header_for(tiny_payload)])
    :empty_frames => concat([header_for(0)])
    // The empty frame has both lock at once, since hunting is slower.
    :longest_frames => concat([header_for(0), header_for(max_payload), zeros])
    :lost_locks => concat([header_for(0), header_for(0), "junk"])
  }
}

fn Trial.run(edit self) {
  // A new receiver does the same work on each round. An old one's best time would be its easiest.
  var receiver = Receiver.new(@max_payload, lock_after: 2)
  for start in 0..@wire.size by piece_size {
    began = Clock.monotonic()
    for byte in @wire[start..].first_items(piece_size) {
      for place in reverse 0..8 { receiver.push_bit((byte >> place) & 1 == 1) }
    }

    edit best = @best_seconds[start / piece_size]
    best = min(best, (Clock.monotonic() - began).float_seconds())
  }
}

fn Trial.seconds_per_byte(self) -> F64 { @best_seconds.sum() / F64(@wire.size) }
