# Reviews

## 2027-01-08, at 78706c2: no bug found

### What I tried
All but the last ran in an optimized build of a separate project that had added the package.
- 6,760 random wires, with 596 million bits, 456,000 frames delivered and 23,000 breaks, against a model in Python
  written for this review. They mixed all four ways in, with settings up to their limits, flipped and lost bits,
  gaps, and payloads made of headers or frames. Every frame, mark, lock and count agreed.
- The ticket's six cases, 620 MB in one call, a million appended frames, a wire appended to itself, and the count
  of failures run past 4,294,967,295. All were right.
- A million headers of random sizes, with a break every 4 bytes to 16 KB. The largest buffer took at most 1.5 times
  as long as one of 63 bytes.
- The demo and the benchmark.

### Gaps for the owner to decide
Each follows from the rules as written, but could hurt a user. Settings that aren't given are the defaults.

1. **One break can silence a small listener for good.** Take `max_payload: 64, skip_up_to: 200`, two empty frames,
   and then "7 kWh" and a 200-byte frame in turn, 1,000 times. All 1,000 readings arrive. Mark a break after the
   tenth pair, and none of the other 990 does, with no failure counted. Locking takes `lock_after - 1` frames in a
   row that fit. Should a long header be able to carry a chain on?
2. **An idle gap can hide thousands of frames.** Send "a", "b", "c", two zero bytes, and then frames of 1,104 bytes.
   The gap is mended into a header, and 47,019 bytes are delivered as one payload. With checks on, `max_payload: 64`
   and `skip_up_to: 65_535`, the same gap before a 1,100-byte payload hid 3,533 of the 4,000 "7 kWh" that followed,
   and counted no failure. If the hidden bytes end just at a header, not even `is_first` shows the loss. Should the
   default `max_payload` be under 2,384, where no such gap can do this?
3. **After a break, part of a frame that was being skipped can be delivered.** Take `max_payload: 3, skip_up_to: 200`.
   Send "a", "b", "c", and a long frame whose payload is the frames "u" to "y". Lose that payload's second byte, and
   mark a break there. It delivers "x" and "y", with checks on or off, and with nothing lost it delivers neither.
   The ticket asks for a fresh hunt, but NOTES.md's rule 4 says that no part of a skipped frame is delivered.
4. **A repeated payload can hold a false lock for good.** Send `header_for(6)` and "ok" as a payload 1,000 times, and
   join at bit 1. With checks off, 997 wrong payloads arrive, and no right one. Giving up doesn't always cure it: with
   checks on, and a payload of `header_for(8)`, "12345678" and `header_for(8)`, the false chain wins every hunt. None
   of the 1,000 arrives, and 1,454 frames fail. Is it worth scrambling payloads, as GFP does?
5. **Rule 10's "any damage within 32 consecutive bits" only covers flipped bits.** Send the checked payload
   00 47 1F F9 74 6B 57 68 between fillers, lose its bit 40 (counting from 0), and mark no break. It's delivered as
   00 47 1F F9 74 D6 AE D0. I solved for that payload, so chance would hardly find it. Should the rule say "flipped"?
