# Notes

## Open questions about the spec
- **Should payloads be checked too?** The spec puts a length and a check at the start of a frame, and
  mends only headers. So the check covers only the length, and a payload is delivered as it was heard.
- **Is a false frame now and then a fair price for mending?** A locked receiver can't tell a header with a
  flipped bit from a gap or noise that spells the same 32 bits (README.md has the odds). We mend, as the
  spec says. A 32-bit check would make it far rarer, for two more bytes a frame. So would a lower default
  for `max_payload`, which would refuse long frames unless they were asked for.
- **Should a frame that's too long for the buffer be skipped?** We took it that its header doesn't check
  out, so it breaks a chain or a lock. With a `lock_after` of 3, a listener then hears nothing at all if every
  third frame is too long for it. Skipping would let the others through, but every receiver would need the
  largest ring of candidates (512 KB), and a low `max_payload` would no longer make false headers rarer.
- **Should payloads be scrambled?** With no escaping, a payload that holds a long enough run of frames
  looks like the wire itself to a listener that's hunting. And if every frame repeats a payload that
  holds a header of that same length, a false lock lasts until the payload changes. The spec names no
  scrambler, so there's none.
- **Are the frames before the lock wanted?** We took it that they aren't, since keeping them would take
  a buffer for each candidate. The first frame delivered is the one whose header completes the chain.
- **Should it go on hunting while it's locked?** We took it that it shouldn't, which is why rule 6 has a
  limit. Hunting on would let a real chain outlast any false lock, but a locked receiver would be no
  faster than a hunting one, and something would have to choose between two whole chains.

## Rules that must always hold
1. My receiver locks only after the number of consecutive headers that I chose have checked out.
2. It never repairs a header while it's still hunting.
3. I get the same frames however I divide the bits among calls.
4. Once it's locked, I get every payload as it was sent, in order, even if each header has a flipped bit.
5. A header with two flipped bits loses the lock, and is never mended into one of some other length.
   The hunt then goes through its bits like any others, and may find a false header that overlaps it.
6. False headers, however many, never make it forget a real one that it's following, as long as it's
   hunting when the next real header's last bit comes. If it's falsely locked just then, the real chain's
   count is lost, and so are the real frames that go by until it's locked on them again.
7. Nothing on the wire can crash it, hang it, or make it use more memory than it started with.

## Other rules
- A frame is delivered by the call that brings its last bit. Empty frames are delivered too.
- One bad header loses the lock, and the hunt starts again one bit after that header's start. So a header
  that comes late counts toward the next chain, and one that comes early, after a lost bit, doesn't.
- Where two chains predict the same header, the longer one counts.
- Other candidates are kept during a lock, but don't grow. If the lock is lost before one's next header
  is due, it carries on from the length that it had.
