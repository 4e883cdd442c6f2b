# Reviews

## 2027-01-08, at 78706c2: no bug found

### What I tried
All but the last ran in an optimized build of a separate project that had added the package.
- 6,760 random wires, with 596 million bits, 456,000 frames delivered and 23,000 breaks, against a model in Python
  written for this review. They mixed all four ways in, with settings up to their limits, flipped and lost bits,
  gaps, and payloads made of headers or frames. Every frame, mark, lock and count agreed.
- The ticket's six cases, 620 MB in one call, a million appended frames, a wire appended to itself, and the count
  of failures run past 4,294,967,295. All were right.
- A million headers of random sizes, with a break every 4 bytes to 16 KB. The largest buffer took at most 1.5 times
  as long as one of 63 bytes.
- The demo and the benchmark.

### Gaps for the owner to decide
Each follows from the rules as written, but could hurt a user. Settings that aren't given are the defaults.

1. **One break can silence a small listener for good.** Take `max_payload: 64, skip_up_to: 200`, two empty frames,
   and then "7 kWh" and a 200-byte frame in turn, 1,000 times. All 1,000 readings arrive. Mark a break after the
   tenth pair, and none of the other 990 does, with no failure counted. Locking takes `lock_after - 1` frames in a
   row that fit. Should a long header be able to carry a chain on?
2. **An idle gap can hide thousands of frames.** Send "a", "b", "c", two zero bytes, and then frames of 1,104 bytes.
   The gap is mended into a header, and 47,019 bytes are delivered as one payload. With checks on, `max_payload: 64`
   and `skip_up_to: 65_535`, the same gap before a 1,100-byte payload hid 3,533 of the 4,000 "7 kWh" that followed,
   and counted no failure. If the hidden bytes end just at a header, not even `is_first` shows the loss. Should the
   default `max_payload` be under 2,384, where no such gap can do this?
3. **After a break, part of a frame that was being skipped can be delivered.** Take `max_payload: 3, skip_up_to: 200`.
   Send "a", "b", "c", and a long frame whose payload is the frames "u" to "y". Lose that payload's second byte, and
   mark a break there. It delivers "x" and "y", with checks on or off, and with nothing lost it delivers neither.
   The ticket asks for a fresh hunt, but NOTES.md's rule 4 says that no part of a skipped frame is delivered.
4. **A repeated payload can hold a false lock for good.** Send `header_for(6)` and "ok" as a payload 1,000 times, and
   join at bit 1. With checks off, 997 wrong payloads arrive, and no right one. Giving up doesn't always cure it: with
   checks on, and a payload of `header_for(8)`, "12345678" and `header_for(8)`, the false chain wins every hunt. None
   of the 1,000 arrives, and 1,454 frames fail. Is it worth scrambling payloads, as GFP does?
5. **Rule 10's "any damage within 32 consecutive bits" only covers flipped bits.** Send the checked payload
   00 47 1F F9 74 6B 57 68 between fillers, lose its bit 40 (counting from 0), and mark no break. It's delivered as
   00 47 1F F9 74 D6 AE D0. I solved for that payload, so chance would hardly find it. Should the rule say "flipped"?

## 2027-01-08, at 879d54e: no bug found
This second review looked where the one above didn't.

### What I tried
All of it ran in a separate project that had added the package.
- Other builds: a release, `--dev`, `--min`, `--no-avx512`, JavaScript and Wasm, and a native one under valgrind. Each
  heard 2,000 rough wires (65 million bits, 102,000 frames) and agreed with a new model in Python. The calls included
  empty ranges, ranges with other bits on both sides, and receivers copied partway through a frame. ARM and RISC-V
  programs and a sender with no C library build too, but I didn't run them.
- Callers that keep a frame past its call, use the receiver inside `on_frame`, or feed it its own payload. The compiler
  refuses each one. Settings that are out of range panic, and `stet prove deps` passes.
- The "rare slow call" that README.md leaves open. I timed each of 1.1 million one-bit calls of `push_bit` and `read`,
  through the longest frames, skips, breaks and giving up. At its best of five runs, none took over a microsecond.
- Bursts after idle gaps of 0 to 39 bits, high and low, which all arrived. Checked frames inside checked frames, senders
  of both kinds on one wire, and headers that slip by a byte or two, which gave the gaps below.

### More gaps for the owner to decide
In each, the code does what the tickets ask. Settings that aren't given are the defaults.

6. **A payload that holds its own CRC-32/BZIP2 can be joined to another, and still pass.** With checks on, send two
   fillers. Then send a checked frame whose payload is the checked frames "12 kWh" and "40 kWh", and another that holds
   "31 kWh" and "17 kWh". Lose the 36 bytes from the wire's byte 26 (counting from 0), and mark no break. One payload
   arrives, which holds "12 kWh" and "17 kWh", and the count is 0. What's left is a valid frame, since all such
   payloads of one shape have the same outer check, here C9 E2 E4 74.

   It takes no solving, unlike gap 5. With `max_payload: 64`, I dropped 1 to 64 bytes at 20,000 random places among
   200,000 such frames, and 87 joined payloads passed. With pairs of readings that each end in a bare CRC-32/BZIP2, 141
   did. None did with zlib's CRC-32 inside, or with the breaks marked. So two sentences of README.md don't hold for these
   payloads: that "random damage passes about once in 2^32", and that with checks on, an unmarked loss is counted as
   failed. Should it warn against using the same CRC inside a payload?
7. **Giving up can silence good meters for good.** Take `max_payload: 64, has_checks: true`, and two fillers. Then let
   eight old meters send "12 kWh" unchecked and three new ones send checked frames, in turn, 1,000 times. None of the
   3,000 good frames arrives, though the lock is always true, since they're the three that each giving up costs. The
   count of 8,000 leaves them out. With `unlock_after: 0` they all arrive, and with 1, a single bad meter silences the
   three after it. README.md gives the cost, but not that it can fall on the same meters every time.
8. **An idle frame can use up `is_first`.** With checks off, README.md says to fill idle time with empty frames. Send
   "a", "b", "c" and the header of "d", mark a break, and send four empty frames and "e". It delivers !c, !"", "", e. A
   caller that ignores empty frames sees "c" and then an unmarked "e", so nothing tells it that "d" was lost. Should
   README.md say to read the mark before dropping an empty frame?
9. **Gap 2 doesn't need large frames, if bytes are lost.** Send two empty frames, "12345", "08:15", and "08:16" 9,000
   times. Lose the first two bytes of "12345", and mark no break. The next header's second half and "08" are mended into
   a header, so 55,150 bytes arrive as one payload, and over 6,000 readings are lost. A smaller default `max_payload`
   would stop this too.
