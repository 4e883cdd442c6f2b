# framelock
A Stet package that finds frames in a raw bit stream, with no reserved marker and no escaping. A
listener may join at any bit. It slides a cyclic check along the wire, follows every header that checks
out, and locks once enough of them chain together. From then on it delivers payloads from a fixed
buffer, and mends any header that has one flipped bit. It can pass over frames that are too long for that buffer.
It can also check each payload, and give up a lock whose payloads keep failing. And you can tell it when bits
were lost.

## Using it
Add it to a project with `stet add PATH/TO/THIS/FOLDER local/framelock`.

```stet
import local/framelock { Receiver }

fn main() {
  var wire = List<u8>()
  for reading in ["12 kWh", "40 kWh", "7 kWh", "31 kWh", "9 kWh"] {
    framelock.append_frame(edit wire, reading)
  }

  // This listener joins at bit 5, so it locks on the fourth header. It prints 31 kWh and 9 kWh.
  var receiver = Receiver.new(max_payload: 64, lock_after: 3)
  receiver.feed_bits(wire, 5, 8 * wire.size, frame => Console.print(frame.payload.utf8_lossy()))
}
```

| Call | What it does |
|-|-|
| `append_frame(edit wire, payload)` | Adds a frame, or fails if the payload is over 65,535 bytes. |
| `header_for(size)` | Returns just the four header bytes, with no allocation. |
| `append_checked_frame(edit wire, payload)` | Adds a frame that ends in a check, or fails if the payload is over 65,531 bytes. |
| `envelope_for(payload)` | Returns just a checked frame's `header` and `check`, with no allocation, or fails in the same way. |
| `Receiver.new(max_payload, lock_after, skip_up_to, has_checks, unlock_after)` | Allocates `9 * max_payload + 33` bytes, or at most `9 * max_payload + 69` with checks. You have to choose `max_payload`, since no size suits every wire (see "On the wire"). The others default to 3, 0, false and 8. The sizes can be 0 to 65,535, `lock_after` 1 to 255, and `unlock_after` 0 to 255. |
| `feed(bytes, on_frame)` | Hears whole bytes, and calls `on_frame` with each frame that they complete. |
| `feed_bits(bytes, start, end, on_frame)` | Does the same for the bits in `start..end`. Bit 0 is the first byte's highest. |
| `read(bytes, start, end)` | Hears bits until a frame is complete, and returns where it stopped. Use it if you may need to stop or fail between frames. |
| `push_bit(bit)` | Hears one bit, in constant time. |
| `mark_break()` | Says that some bits were lost after the last one heard. It drops any frame that's part heard, and hunts afresh. |
| `frame()` | Returns the frame that `read` or `push_bit` just completed, if any. Ask after every call of those. |
| `is_locked()` | Says whether it's locked or hunting. |
| `failure_count()` | Says how many frames have failed their checks since the receiver was made. It stops at 4,294,967,295. |

A frame has `payload`, which borrows the receiver's buffer, `is_mended`, which speaks of its own header, and
`is_first`, which marks the first frame delivered in each lock, even an empty one: some may have been missed before it.
With checks on, `follows_failure` says that some frame has failed since the last delivery, or since the start if there
was none, even in an earlier lock.

A frame is *long* if its payload is over `max_payload` and at most `skip_up_to`. A locked receiver skips
long frames and stays locked, with no more memory. So `Receiver.new(max_payload: 64, skip_up_to: 200)` picks
short readings out from among 200-byte frames that are meant for others.

demo/main.stet shows meters on a noisy wire: `stet build demo/main.stet -o tmp/demo && tmp/demo`.

## Checking payloads
Where a wrong payload would matter, send checked frames, and make the receiver with `has_checks: true`. Both
ends have to agree, since nothing in a header says that its frame is checked. Checks don't take the place of
marking breaks.

```stet
import local/framelock { Receiver }

fn main() {
  var wire = List<u8>()
  for reading in ["12 kWh", "40 kWh", "31 kWh", "17 kWh", "9 kWh"] {
    framelock.append_checked_frame(edit wire, reading)
  }

  wire[46] ^= 8  // Noise turns 17 kWh into 97 kWh.

  // This prints 31 kWh, then 9 kWh (after a failure), and then 1 failed.
  var receiver = Receiver.new(max_payload: 64, has_checks: true)
  receiver.feed(wire, frame => {
    note = if frame.follows_failure { " (after a failure)" } else { "" }
    Console.print("{frame.payload.utf8_lossy()}{note}")
  })

  Console.print("{receiver.failure_count()} failed")
}
```

- **Delivery.** A frame that fits is delivered, without its check, only if the check is right. Otherwise it
  *fails*, with its last bit. A mended header is checked as mended, and payloads and checks are never mended.
- **Sizes.** `max_payload` and `skip_up_to` count the payload alone, so a header may give four more. Long frames
  are skipped unchecked.
- **Filler.** A header of length 0, which is `header_for(0)`, is neither delivered nor failed. Lengths 1 to 3
  fail, and 4 is an empty payload with its check. All of them count toward a chain.
- **Giving up.** Once `unlock_after` frames in a row have failed within one lock, the next header is refused,
  whatever it is, so that another chain may get ahead. Only a delivery or a new lock restarts the run. With 0,
  failures never cost the lock.

Checks have their limits:
- **Giving up a true lock costs good frames.** The refused frame is lost, and so are the `lock_after - 1` that it
  takes to lock again, or more if long frames or a false chain get in the way. Those aren't counted as failures.
  If meters take turns, the cost can fall on the same ones forever. With the defaults, three good meters that always
  follow eight that send no check are never heard.
- **So set `unlock_after` above the longest run of failures that a true lock can meet.** Count every faulty or
  unchecked frame that can come between two good ones that fit, and leave room for noise. Filler and long frames don't
  end a run. If you can't put a limit on it, use 0, and then a false lock lasts until one of its headers is bad. A
  `failure_count()` that keeps rising shows that something is wrong, but not which good frames were lost.
- **Checks can't end every false lock.** One on long frames fails nothing, since they're skipped unchecked. One on
  checked frames that are nested in payloads passes, and delivers them. And the same false chain can win again after
  each giving up, for as long as the payloads repeat it. There's no scrambler, so keep headers out of payloads that
  repeat.
- **Don't use the same CRC inside a payload,** as nested checked frames do. Parts that each end in their own
  CRC-32/BZIP2 can be swapped for others of the same size without changing the outer check. So a loss that you
  don't mark can join the start of one payload to the end of another, and that's delivered with no failure counted.
  Marking the break prevents the join. Inside a payload, use no check, or one with another polynomial, such as CRC-32C.
- **Randomly flipped bits pass about once in 2^32.** Those odds aren't promised for bits that are lost or added. And
  anyone can forge a check, since it has no secret.

## When bits are lost
Call `mark_break()` whenever you know that bits went missing, as when a serial port's driver reports an overrun.
You needn't know how many. Otherwise the receiver finishes the frame that it's on with bits from another, and
delivers that. With checks on, such a frame usually fails, but it can pass (see "Checking payloads"). And a loss
of just whole frames leaves no sign at all.

```stet
import local/framelock { Receiver }

fn main() {
  var wire = List<u8>()
  for reading in ["12 kWh", "40 kWh", "31 kWh", "17 kWh", "25 kWh", "60 kWh", "9 kWh"] {
    framelock.append_frame(edit wire, reading)
  }

  // An overrun loses the end of 17 kWh. This prints 31 kWh and 9 kWh.
  var receiver = Receiver.new(max_payload: 64)
  receiver.feed(wire[..35], frame => Console.print(frame.payload.utf8_lossy()))
  receiver.mark_break()
  receiver.feed(wire[38..], frame => Console.print(frame.payload.utf8_lossy()))
}
```

- **Mark it just where the bits were lost.** First pass in all that came before the loss, including any that the
  driver still holds, and ask for `frame()` if you use `read` or `push_bit`. After the break there's none to ask for.
- **The frame that's part heard is dropped,** whether it was being gathered, checked or skipped. It's neither
  delivered nor failed.
- **It always costs the lock,** even between two frames. Locking again takes `lock_after` whole headers after the
  break, so `lock_after - 1` good frames are lost, or more if long frames or a false chain get in the way (see "On the
  wire"). The next frame that's delivered `is_first`, even if it's an empty one, so read the mark before you drop it.
- **The settings and the count of failures are kept.** A break doesn't set `follows_failure`, or clear it for a
  failure that came before.
- **It's cheap.** It can't fail, allocates nothing and takes constant time. A break before any bit, or straight after
  another, changes nothing.

## On the wire
A frame is a 16-bit length in bytes, that length's CRC-16 (x^16 + x^12 + x^5 + 1), and the payload, all
highest bit first. The four header bytes are XORed with B6 AB 31 E0, as in GFP (ITU-T G.7041).

A checked frame ends in four more bytes, which its length counts. They're the CRC-32/BZIP2 of the four header
bytes as sent and then the payload, highest byte first. So "12 kWh" is B6 A1 90 AA 31 32 20 6B 57 68 21 76 85 E4.

- **Send frames back to back.** A header that can't be mended, or whose payload is over both `max_payload`
  and `skip_up_to`, loses the lock, and a gap nearly always does. Fill idle time with empty frames, or start
  each burst with `lock_after - 1` of them, since no frame is delivered before the one that completes the chain.
  With checks on, use filler.
- **Read `is_first` before you drop an empty frame.** With checks off, idle frames are delivered like any others, so
  one of them can take the mark, and the next reading then has none. If you ignore empty frames, remember the mark,
  and apply it to the next frame that you keep. Filler never takes it, but an empty checked payload can.
- **Set `max_payload` and `skip_up_to` no higher than you need.** The odds of a false header, and the promise
  about gaps below, go by the larger of the two. At 65,535, a locked receiver takes noise for its next header
  about once in 2,000 tries, since it mends, and at 64 once in 2 million. A gap can do the same: two zero
  bytes before a frame of 1,104 bytes read as a header for 47,019. That many bytes are then delivered as one
  payload, failed or skipped, and the real frames in them are lost. If they end just at a real header, the lock
  holds, so no `is_first` marks the loss.
- **Lost bytes can do that too, however short your frames are,** if no break marks them. Lose two bytes of the payload
  before "08:15", and half of its header and "08" are mended into a header for 55,150 bytes. With either size
  at 65,535, that swallows over 6,000 such readings. With neither over 64, it's refused, and the loss costs a few.
- **Still, let `max_payload` or `skip_up_to` cover every frame on the wire,** even those meant for others. A frame
  that's over both breaks a chain or a lock.
- **A chain has to start with a frame that fits `max_payload`.** An exact long header can carry a chain on or
  complete it, but can't start one. So long frames alone never lock a listener, unless `lock_after` is 1. Until
  it's locked, their payloads are hunted through like any other bits.
- **Just one long frame is followed at a time,** until the last bit of the header that's due after it, whether
  hunting or locked, or until a break. Any other long header that ends before then ends its chain, unless it
  completes it. So a false chain can take that one place, and delay a lock. It can hold the place for a frame of up
  to `skip_up_to` bytes, and payloads that keep imitating such a chain can take it again each time. To lock
  whatever holds the place, send `lock_after - 1` frames in a row that fit, such as empty ones or filler.
- **With checks off, only the header is checked.** A damaged payload is delivered as it was heard, and a
  header with three or more flipped bits can be taken for another length.
- **A lock can be false.** Noise imitates a header about once in 65,536 bits if either size is set
  to 65,535. Part of a damaged header, with the bits after it, can too. So a `lock_after` of 1 only
  suits a listener that starts at a frame, on a wire that never costs it the lock. Payloads can imitate
  a whole chain too, as when they hold frames themselves. A locked receiver doesn't hunt, so real
  frames that go by during a false lock are missed.

## What's proved
These hold for any wire, and any settings. If you mark breaks, the rules about headers, locks and deliveries hold
for each stretch of bits between them, as if that were the whole wire. A header is *exact* if it checks out with no
mending. A *chain* is a run of exact headers, each of which starts where the frame before it ends.

- **Dividing the bits.** Any mix of `push_bit`, `read`, `feed_bits` and `feed`, on pieces of any size,
  gives the same frames and marks, and the same `is_locked()` and `failure_count()`, as long as any breaks
  come after the same bits. So the rules below hold for every way in. After `feed` or `feed_bits`, `frame()` is none.
- **Breaks.** No payload joins bits from both sides of a break. Straight after one, the receiver is hunting,
  `frame()` is none, and the count is unchanged. From then on it does just what a new receiver with its settings
  would, except that the count carries on, and an earlier failure still sets `follows_failure`. So the next frame
  that's delivered `is_first`. A break before any bit, or straight after another, changes nothing.
- **Locking.** A receiver locks only at the end of a chain of `lock_after` headers, so it never repairs one to
  get there. Each of their frames fits `max_payload` or is long, and the first fits, unless it's the only one. The
  wire's first such chain locks it with the last bit of its last header, unless a long header before that one has a
  *rival*. That's an earlier long header that continues a chain without completing it, and whose next header is
  due later still.
- **False headers.** Any chain of that kind locks it, if it's hunting as each of those headers ends, and the
  place for a long frame is free at each long header before the last. The place is always free if that header has no
  rival. So false headers, however many, can only get in the way by causing a false lock, or by taking that place
  first. Short of a false lock, they never cost it a long frame that it's already following.
- **Delivery.** From the frame that it locks on, it stays locked through frames that are sent back to back
  and either fit or are long, even if every later header has a flipped bit. Those that fit each arrive once,
  whole and in order, and nothing else does. With checks on, only those with the right check arrive, and this
  lasts until it gives up. Each one that fits and doesn't arrive, apart from filler, adds one to `failure_count()`.
- **Checks.** With checks on, every payload that's delivered was followed on the wire by the right check for it
  and its header, as mended. Behind a header that was read rightly, a frame that fits always fails if its payload
  and check have one or two flipped bits, or any number that all lie within 32 consecutive bits. That doesn't
  cover a bit that's lost or added.
- **Giving up.** Once `unlock_after` frames have failed since it last hunted or delivered, the lock is lost with
  the last bit of the next header. Before that, or if `unlock_after` is 0, failures don't cost the lock.
- **Skipping.** No part of a frame that's skipped is delivered, unless you mark a break in it. The rest of it is
  then hunted through, so frames that are nested there can be delivered.
- **Marks.** A frame `is_first` exactly when no other has been delivered since the receiver was last hunting.
  It `follows_failure` exactly when some frame has failed since the delivery before it, or since the start.
- **Where frames come from.** Each payload is the bits that follow a header for its length, plus any check. That
  header is exact, or has just one flipped bit if the frame `is_mended`.
- **Damage.** A header with two flipped bits loses the lock. So does an undamaged one that comes 1 to 6 bits
  early or late. More flipped bits, or a slip of 7 bits or more, can pass for another header.
- **Gaps.** A gap between frames, in which the wire stays high or stays low, loses the lock and delivers
  nothing in the missing header's place, if the next payload is under 827 bytes, or `max_payload` and
  `skip_up_to` are both under 2,388. With checks on, those sizes are 823 and 2,384. The header after the gap
  has to be undamaged.
- **The header's check.** Every header has the layout, the polynomial and the mask given above. The check that's rolled
  while hunting always equals a long division of the last 32 bits, with the mask taken off.
- **Safety.** No bits can make the package panic or hang, and neither the four ways in nor `mark_break`
  allocates. That leaves out whatever `on_frame` does.
- **Sending.** `append_frame` adds exactly a header and the payload, or changes nothing if it's too long.
  `append_checked_frame` does the same with a check after them. That's the CRC-32 that a plain shift register
  gives, and `envelope_for` returns the same header and check without allocating.

To read the claims, start with ideal.stet, which defines an ideal listener. proved.stet shows that any
series of calls does what that does, with a new listener after each break. The files in laws/
have the rules that it keeps. The lemmas in proofs/ can be skipped.

The proofs stop here:
- They can't tell a sender's header from noise or a payload that looks like one. So a lock can be false, and a
  frame that's delivered may not be one that a sender meant.
- They assume that you ask for `frame()` after every `read` and `push_bit`. The next call drops a frame
  that you didn't ask for.
- `feed` and `feed_bits` are proved with an `on_frame` that only notes each frame, and for safety with one
  that does nothing. Nothing is proved about yours.
- Real frames can be lost after a gap, an unmarked loss of bits, a header with more than one flipped bit, or a
  false lock. Nothing limits how many, and the next frame isn't always marked `is_first`.
- Nothing limits how long rivals can delay a lock.
- A bit range that's backward or outside its bytes is checked at run time, and panics.

## What's only tested
- That time per bit is constant by all four ways in, whether hunting, locked, skipping or checking, and
  with breaks. bench/constant_time.stet tries 24 kinds of wire, in calls from a bit to 16 KB. The average time
  with sizes of 65,535 has to be within three times that with sizes of 63. So do the calls that end the longest
  checked frame, against those in its middle. A rare slow call elsewhere would pass.
- That on an undamaged wire with any mix of short and long frames, and no false chain, a break costs just
  `lock_after - 1` frames, counting from the first whole one that fits.
- That `Receiver.new` allocates exactly `9 * max_payload + 33` bytes, or up to 36 more with checks, before the
  allocator's overhead.
- That a program that doesn't choose `max_payload` doesn't compile.
- That a new project can add the package with no warning of a hang, run the examples above, and prove its
  own calls of `feed` and `mark_break` safe.

The tests also compare all four ways in, `is_locked()` and `failure_count()` with a plain model that shares
no code with the package or its proofs. They use damaged wires cut at random, with breaks and without, and
settings up to both limits.

## Speed
These are rough figures from bench/main.stet, on one core of a shared x86-64 machine with AVX2.

| Gbit/s | 4 KB a call | A byte a call | A bit a call |
|-|-:|-:|-:|
| Hunting in noise | 5 | 0.18 | 0.17 |
| Hunting in nothing but false headers | 0.8 | | |
| Locked, 16-byte payloads | 5 | 0.36 | 0.3 |
| Locked, 65,535-byte payloads | 30 | | |
| Checked, 16-byte payloads | 1.5 | 0.3 | 0.2 |
| Checked, 65,531-byte payloads | 2 | | |
