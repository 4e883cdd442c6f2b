// What the ways in that take a callback may allocate. The others claim that for themselves.

part of framelock

// Rule 6. With a callback that ends and doesn't allocate, so do feed and feed_bits. They can't
// claim that themselves, since it would forbid any other callback.
fn feeding_allocates_nothing(edit receiver: Receiver, bytes: [u8], start: Size, end: Size) {
  require start <= end <= 8 * bytes.size

  claim never allocates
  claim terminates

  receiver.feed(bytes, _ => {})
  receiver.feed_bits(bytes, start, end, _ => {})
}
