# Notes

## Open questions about the spec
None. Payloads stay unchecked until the owner asks for that separately.

## Rules that must always hold
1. With any `skip_up_to`, my receiver locks only after the number of exact consecutive headers that I chose.
2. It never repairs a header while it's still hunting.
3. I get the same frames however I divide the bits among calls.
4. Once it's locked, I get every payload that fits, as it was sent and in order, however many long frames
   come between, even if each header has a flipped bit. No part of a frame that it skips is delivered.
   A frame is *long* if its length is over `max_payload` and at most `skip_up_to`.
5. A header with two flipped bits loses the lock, and is never mended into one of some other length.
   The hunt then goes through its bits like any others, and may find a false header that overlaps it.
6. False headers, however many, never make it forget a real one that it's following, as long as it's
   hunting when the next real header's last bit comes. If it's falsely locked just then, the real chain's
   count is lost, and so are the real frames that go by until it's locked on them again.
7. Nothing on the wire can crash it, hang it, or make it use more memory than it started with. That's
   `9 * max_payload + 33` bytes, whatever `skip_up_to` is.
8. Time per bit doesn't grow with the buffer, the payload or the candidates, by any way in, whether it's
   hunting, locked or skipping.

## Other rules
- A frame is delivered by the call that brings its last bit. Empty frames are delivered too.
- One bad header loses the lock, and the hunt starts again one bit after that header's start. So a header
  that comes late counts toward the next chain, and one that comes early, after a lost bit, doesn't.
- An exact long header locks if it completes a chain. Otherwise that chain ends, and the hunt goes on through
  its payload.
- `is_first` marks the first frame delivered in each lock, and skipping doesn't set it again. `is_mended`
  speaks only of a frame's own header. So a frame can have both, if its lock began on a long header.
- There's no scrambler. If every frame repeats a payload that holds a header of that same length, a false
  lock lasts until the payload changes.
- Where two chains predict the same header, the longer one counts.
- Other candidates are kept during a lock, but don't grow. If the lock is lost before one's next header
  is due, it carries on from the length that it had.
