# Notes

## Open questions about the spec
None.

## Rules that must always hold
1. With any `skip_up_to`, my receiver locks only after the number of exact consecutive headers that I chose,
   none of them from before a break.
2. It never repairs a header while it's still hunting.
3. I get the same frames, marks, count of failures and lock however I divide the bits among calls, as long as
   any breaks come after the same bits.
4. While it's locked, I get every intact frame that fits, once and in order, however many long frames
   come between, even if each header has a flipped bit. No part of a frame that it skips is delivered, but
   that doesn't cover the rest of one after a break in it.
   A frame is *long* if its payload is over `max_payload` and at most `skip_up_to`.
5. A header with two flipped bits loses the lock, and is never mended into one of some other length.
   The hunt then goes through its bits like any others, and may find a false header that overlaps it.
6. False headers, however many, never make it forget a real chain whose frames fit, or a long frame that it's
   already following, as long as it's hunting when the next real header's last bit comes. If it's falsely locked
   just then, the real chain's count is lost, and so are the real frames that go by until it's locked on them again.
7. Nothing on the wire can crash it, hang it, or make it use more memory than it started with. That's
   `9 * max_payload + 33` bytes, or at most `9 * max_payload + 69` with checks on, whatever `skip_up_to` is.
8. Time per bit doesn't grow with the buffer, the payload or the candidates, by any way in, whether it's
   hunting, locked or skipping. That goes even for the one bit that ends the longest frame, and however
   often I mark a break.
9. With checks on, every payload that's delivered had the right check on the wire.
10. With checks on, and behind a header that was read rightly, one or two flipped bits in the payload and
    check always fail the frame. So do any flipped bits within 32 consecutive bits of them. This covers only
    flipped bits, and not ones that are lost or added.
11. No payload that I get joins bits from both sides of a break. A *break* is where I've said that bits were lost.
12. A break allocates nothing, and never changes the count of failures.

## Other rules
- A frame is delivered by the call that brings its last bit. With checks off, empty frames are delivered too.
- One bad header loses the lock, and the hunt starts again one bit after that header's start. So a header
  that comes late counts toward the next chain, and one that comes early, after a lost bit, doesn't.
- An exact long header locks if it completes a chain. Otherwise the hunt goes on through its payload. It carries
  on a chain that it continues, but can't start one.
- Just one long frame is followed at a time, until the last bit of the header due after it, whether hunting or
  locked, or until a break. Any other long header that ends before then ends its chain, even a longer one, unless
  it completes it. The due header may itself be long, and be followed in turn.
- `is_first` marks the first frame delivered in each lock, and skipping doesn't set it again. `is_mended`
  speaks only of a frame's own header. So a frame can have both, if its lock began on a long header.
- There's no scrambler. If every frame repeats a payload that holds a header of that same length, a false
  lock lasts until the payload changes, or until it's given up because its checks fail. The same false chain
  can then win again.
- Where two chains predict the same header, the longer one counts.
- Other candidates are kept during a lock, but don't grow. If the lock is lost before one's next header
  is due, and not by a break, it carries on from the length that it had.
- A break ends every chain, and no header is made of bits from both sides of it. So the next lock takes
  `lock_after` whole headers after the break, even if it was hunting already.
- A header that's refused after `unlock_after` failures is treated like a bad one, so it doesn't count toward
  the next chain.
- A failed frame doesn't use up `is_first`.
- The count of failures includes the false frames of a false lock.
- With checks off, `unlock_after` does nothing, no frame `follows_failure`, and the count stays at 0.
