// Checks that a bit takes about as long with the largest buffer, the longest payloads and thousands
// of candidates as it does with tiny ones, by every way in. Work that grew with any of those would
// leave every claim true.

import framelock { Frame, Receiver, header_for, max_payload_size }

// A payload's bits cost more than a header's, so even a tiny frame has to be mostly payload.
const tiny_payload = 63
const wire_size = 140_000  // This holds two of the longest frames.
const rounds = 7

// The real ratios are near 1 or under. Clearing the buffer for each header goes well over this.
const max_ratio = 3.0

// The kinds of wire, with what each has to bring about if it's to time what it's meant to.
table Kind                     | ends_locked: Bool | delivers: Bool {
  silence                      | false             | false
  sparse_candidates            | false             | false
  many_candidates              | false             | false
  few_candidates               | false             | false
  unchained_long_headers       | false             | false
  follows_with_no_buffer       | false             | false
  follows_just_over_the_buffer | false             | false
  rival_long_headers           | false             | false
  empty_frames                 | true              | true
  tiny_frames                  | true              | true
  longest_frames               | true              | true
  mended_frames                | true              | true
  lost_locks                   | false             | true
  frames_among_candidates      | false             | true
  skips_of_one_byte            | true              | false
  skips_with_no_buffer         | true              | true
  skips_just_over_the_buffer   | true              | true
  skips_among_candidates       | false             | false
  locks_on_long_headers        | false             | false
  passed_checks                | true              | true
  failed_checks                | true              | false
  short_checked_frames         | true              | true
  given_up_locks               | false             | false
  breaks_among_candidates      | false             | false
}

type WayIn = feed | feed_bits | read | push_bit

// How many bits to give each call. Waste shows most in short calls, but some paths are only taken
// for a whole byte, a word or a block, and those differ if it isn't aligned.
fn WayIn.call_sizes(self) -> List<Size> {
  match self {
    :feed => [131_072, 400, 88, 8]
    :feed_bits | :read => [131_075, 403, 83, 19, 8, 1]
    :push_bit => [1]
  }
}

// This stops at the first failure, since the rest could then take an hour.
fn main() -> u8 {
  if not is_steady_for_twenty_frames() { return 1 }
  for way in WayIn.all {
    if not (is_steady_at_the_end(way, is_damaged: false)
        and is_steady_at_the_end(way, is_damaged: true)) {
      return 1
    }

    for bits in way.call_sizes() {
      for kind in Kind.all {
        var tiny = kind.trial(tiny_payload, way, bits)
        var largest = kind.trial(max_payload_size, way, bits)
        name = "{kind.name}, by {way.name} of {bits.with_noun("bit", "bits")}"
        if not is_steady(name, edit tiny, edit largest) { return 1 }
        if not (kind.describes(tiny) and kind.describes(largest)) {
          Console.print("but that wire didn't do what it's meant to")
          return 1
        }
      }
    }
  }

  0
}

fn is_steady_for_twenty_frames() -> Bool {
  long_frames = repeated(frame_of_zeros(max_payload_size), 20 * (4 + max_payload_size))
  tiny_frames = repeated(frame_of_zeros(tiny_payload), long_frames.size)
  var tiny = Trial.new(Receiver.new(tiny_payload, lock_after: 1), tiny_frames, :feed, 8)
  var largest = Trial.new(Receiver.new(max_payload_size, lock_after: 1), long_frames, :feed, 8)
  if not is_steady("20 frames, a byte a call", edit tiny, edit largest) { return false }

  Console.print("{largest.delivered.size} of them arrived")
  largest.delivered == List.filled(20, max_payload_size)
}

// An average would hide one slow call in each frame, such as a check of the whole payload at its
// last bit. So this times just the calls around the end of the longest frame, against some in its
// middle.
fn is_steady_at_the_end(way: WayIn, is_damaged: Bool) -> Bool {
  frame = checked_frame_of_zeros(max_payload_size, is_damaged)
  wire = repeated(frame, (rounds + 1) * frame.size)
  call_bits = if way is :feed { 8 } else { 1 }

  // One receiver's calls would be too quick for the clock.
  var receivers = List.filled(
    64,
    Receiver.new(max_payload_size, lock_after: 1, has_checks: true, unlock_after: 0),
  )
  var best = [F64.infinity(); 2], at: Size = 0, delivered = List<Int>()
  for half in 1..=2 * rounds {
    start = half * 4 * frame.size / 8 * 8 - 32 * call_bits
    for edit receiver in receivers {
      receiver.feed_bits(wire, at, start, _ => {})
    }

    at = start + 64 * call_bits
    began = Clock.monotonic()
    for edit receiver in receivers {
      for bit in start..at by call_bits {
        way.call(
          edit receiver,
          wire[bit / 8..][..1],
          bit % 8,
          bit % 8 + call_bits,
          ended => delivered.push(ended.payload.size),
        )
      }
    }

    best[half % 2] = min(best[half % 2], (Clock.monotonic() - began).float_seconds())
  }

  ratio = best[0] / best[1]
  kind = if is_damaged { "failed" } else { "passed" }
  Console.print("the end of a {kind} frame, by {way.name}: {ratio.to_fixed(2)} times as long")
  ratio <= max_ratio
    and delivered.size == (if is_damaged { 0 } else { rounds * receivers.size })
    and receivers[0].failure_count() == if is_damaged { rounds } else { 0 }
}

// The two take turns, so that a busy machine slows both.
fn is_steady(name: Str, edit tiny: Trial, edit largest: Trial) -> Bool {
  for _ in 0..rounds {
    tiny.run()
    largest.run()
  }

  ratio = largest.seconds_per_byte() / tiny.seconds_per_byte()
  Console.print("{name}: {ratio.to_fixed(2)} times as long")
  ratio <= max_ratio
}

fn Kind.trial(self, size: u16, way: WayIn, call_bits: Size) -> Trial {
  // The longest calls are cut down for the tiny receiver, so work that grows with a call shows too.
  Trial.new(
    @receiver(size),
    repeated(@pattern(size), wire_size),
    way,
    min(call_bits, 8 * Int(size)),
    has_breaks: self is :breaks_among_candidates,
  )
}

fn Kind.describes(self, trial: Trial) -> Bool {
  trial.ends_locked == @ends_locked and (trial.delivered.size > 0) == @delivers
}

fn Kind.receiver(self, size: u16) -> Receiver {
  match self {
    :skips_of_one_byte | :skips_with_no_buffer | :locks_on_long_headers =>
      Receiver.new(0, lock_after: 2, skip_up_to: size)
    :unchained_long_headers | :skips_just_over_the_buffer | :skips_among_candidates =>
      Receiver.new(size - 2, lock_after: 2, skip_up_to: size)
    :follows_with_no_buffer | :rival_long_headers =>
      Receiver.new(0, lock_after: 3, skip_up_to: size)
    :follows_just_over_the_buffer => Receiver.new(size - 2, lock_after: 3, skip_up_to: size)
    :passed_checks | :failed_checks | :short_checked_frames =>
      Receiver.new(size - 4, lock_after: 1, has_checks: true, unlock_after: 0)
    :given_up_locks => Receiver.new(size - 4, lock_after: 2, has_checks: true, unlock_after: 1)
    else => Receiver.new(size, lock_after: 2)
  }
}

fn Kind.pattern(self, size: u16) -> List<u8> {
  match self {
    :silence => zeros(1)
    // Both sizes are odd, so these headers never chain.
    :sparse_candidates => concat([header_for(size), zeros(60)])
    :many_candidates | :unchained_long_headers | :breaks_among_candidates =>
      concat([header_for(size)])
    :few_candidates => concat([header_for(tiny_payload)])
    // Each chain is followed through a long frame, and then finds no header.
    :follows_with_no_buffer | :follows_just_over_the_buffer =>
      concat([header_for(0), frame_of_zeros(size), "junk"])
    :rival_long_headers => concat([header_for(0), header_for(size)])
    :empty_frames => concat([header_for(0)])
    :tiny_frames => frame_of_zeros(tiny_payload)
    // The empty frame has both lock at once, since hunting is slower.
    :longest_frames | :skips_with_no_buffer | :skips_just_over_the_buffer =>
      concat([header_for(0), frame_of_zeros(size)])
    :mended_frames => {
      var headers = repeated(header_for(0), 64)
      for at in 8..headers.size by 4 { headers[at] ^= 1 }
      headers
    }
    :lost_locks => concat([header_for(0), header_for(0), "junk"])
    // These candidates are still due for most of the frame, and then the lock is lost.
    :frames_among_candidates | :skips_among_candidates => {
      decoys = repeated(header_for(size - 2), size / 4)
      concat([decoys, header_for(0), frame_of_zeros(size), "junk"])
    }
    :skips_of_one_byte => concat([header_for(0), repeated(frame_of_zeros(1), wire_size)])
    :locks_on_long_headers => concat([header_for(0), frame_of_zeros(1), "junk"])
    :passed_checks => checked_frame_of_zeros(size, is_damaged: false)
    :failed_checks => checked_frame_of_zeros(size, is_damaged: true)
    :short_checked_frames =>
      concat([header_for(0), frame_of_zeros(1), checked_frame_of_zeros(4, is_damaged: false)])
    :given_up_locks => concat([header_for(0), frame_of_zeros(1), header_for(0)])
  }
}

// The length counts the check.
fn checked_frame_of_zeros(length: u16, is_damaged: Bool) -> List<u8> {
  var frame = List<u8>()
  framelock.append_checked_frame(edit frame, zeros(length - 4)) catch _ { panic("any length fits") }
  if is_damaged { frame[4] ^= 1 }
  frame
}

fn frame_of_zeros(size: u16) -> List<u8> { concat([header_for(size), zeros(size)]) }

fn zeros(count: Size) -> List<u8> { List.filled(count, u8(0)) }

fn repeated(pattern: [u8], min_size: Size) -> List<u8> {
  var wire = List<u8>()
  while wire.size < min_size { wire.extend(pattern) }
  wire
}

type Trial {
  new_receiver: Receiver,
  wire: List<u8>,
  way: WayIn,
  call_bits: Size,
  // Whether a break is marked about every 64 bits, which leaves room for a header between them.
  has_breaks: Bool,
  // Each piece of the wire keeps its best time, which leaves out any pause for another process.
  best_seconds: List<F64>,
  // The sizes of the payloads that the last round delivered, and how it ended.
  delivered: List<Int> = [],
  ends_locked: Bool = false,
}

fn Trial.new(
  take new_receiver: Receiver,
  take wire: List<u8>,
  way: WayIn,
  call_bits: Size,
  has_breaks: Bool = false,
) -> Trial {
  pieces = (8 * wire.size).ceil_div(piece_bits(call_bits).round_up(call_bits))
  Trial {
    new_receiver,
    wire,
    way,
    call_bits,
    has_breaks,
    best_seconds: List.filled(pieces, F64.infinity()),
  }
}

// A piece has to be long enough for a clock of microseconds, and too short to be paused often.
fn piece_bits(call_bits: Size) -> Size { min(4096 * call_bits, 131_072) }

fn Trial.run(edit self) {
  // A new receiver does the same work on each round. An old one's best time would be its easiest.
  var receiver = copy @new_receiver, at: Size = 0
  @delivered.clear()
  for edit best in @best_seconds {
    stop = min(at + piece_bits(@call_bits), 8 * @wire.size)
    began = Clock.monotonic()
    while at < stop {
      end = min(at + @call_bits, 8 * @wire.size)
      bytes = @wire[at / 8..end.ceil_div(8)]
      @way.call(
        edit receiver,
        bytes,
        at % 8,
        at % 8 + end - at,
        frame => @delivered.push(frame.payload.size),
      )
      if @has_breaks and end / 64 > at / 64 { receiver.mark_break() }
      at = end
    }

    best = min(best, (Clock.monotonic() - began).float_seconds())
  }

  @ends_locked = receiver.is_locked()
}

fn WayIn.call(
  self,
  edit receiver: Receiver,
  bytes: [u8],
  start: Size,
  end: Size,
  on_frame: fn(Frame),
) {
  match self {
    :feed => receiver.feed(bytes, on_frame)
    :feed_bits => receiver.feed_bits(bytes, start, end, on_frame)
    :read => {
      var at = start
      while at < end {
        at = receiver.read(bytes, at, end)
        if receiver.frame() is some(frame) { on_frame(frame) }
      }
    }
    :push_bit => {
      receiver.push_bit((bytes[0] >> (7 - start)) & 1 == 1)
      if receiver.frame() is some(frame) { on_frame(frame) }
    }
  }
}

fn Trial.seconds_per_byte(self) -> F64 { @best_seconds.sum() / F64(@wire.size) }
