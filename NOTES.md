# Notes

## Open questions about the spec
None.

## Rules that must always hold
Comments cite these by number. README.md explains their terms.

1. My receiver locks only after the number of exact consecutive headers that I chose, with no bit of them from
   before a break. It never repairs a header while it's still hunting.
2. I get the same frames, marks, count of failures and lock however I divide the bits among calls, as long as
   any breaks come after the same bits.
3. While it's locked, I get every intact frame that fits, once and in order, however many long frames
   come between, even if each header has a flipped bit. No part of a frame that it skips is delivered, but
   that doesn't cover the rest of one after a break in it.
4. A header with two flipped bits loses the lock, and is never mended into one of some other length.
   The hunt then goes through its bits like any others, and may find a false header that overlaps it.
5. False headers, however many, never make it forget a real chain whose frames fit, or a long frame that it's
   already following, as long as it's hunting when the next real header's last bit comes. If it's falsely locked
   just then, the real chain's count is lost, and so are the real frames that go by until it's locked on them again.
6. Nothing on the wire can crash it or hang it, and neither bits nor breaks make it allocate. Its memory stays at
   `9 * max_payload + 33` bytes, or at most `9 * max_payload + 69` with checks on, whatever `skip_up_to` is.
7. Time per bit doesn't grow with the buffer, the payload or the candidates, by any way in, whether it's
   hunting, locked or skipping. That goes even for the one bit that ends the longest frame, and however
   often I mark a break.
8. With checks on, every payload that's delivered had the right check on the wire. Behind a header that was read
   rightly, one or two flipped bits in the payload and check always fail the frame, and so do any flipped bits
   within 32 consecutive bits of them. This covers only flipped bits, and not ones that are lost or added.
9. No payload that I get joins bits from both sides of a break, and a break never changes the count of failures.

## Other rules
- After a header that's bad, or is refused in giving up, the hunt starts again one bit after that header's start.
  So that header doesn't count toward the next chain. One that comes late does, and one that comes early, after a
  lost bit, doesn't.
- Where two chains predict the same header, the longer one counts.
- Other candidates are kept during a lock, but don't grow. If the lock is lost before one's next header
  is due, and not by a break, it carries on from the length that it had.
- The count of failures includes the false frames of a false lock.
