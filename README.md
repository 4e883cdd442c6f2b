# framelock
This Stet package finds messages in a raw stream of bits, with no reserved marker and no escaping. It's for
wires that a listener may join at any bit, such as one that's shared by a building's meters.

A sender makes each message, or *payload*, into a *frame*, which starts with a *header* that gives its length. A
receiver starts out *hunting*: it tries every bit for a header that's *exact*, which means that it checks out
with no repair. Noise can imitate one header, so the receiver waits for a *chain* of them, in which each starts
where the frame before it ends. Once a chain is long enough, the receiver is *locked*. It then delivers payloads
from a fixed buffer, and mends any header that has one flipped bit.

## Sending and receiving
Add the package to your project with `stet add PATH/TO/THIS/FOLDER local/framelock`.

```stet
import local/framelock { Receiver }

fn main() {
  var wire = List<u8>()
  for reading in ["12 kWh", "40 kWh", "7 kWh", "31 kWh", "9 kWh"] {
    framelock.append_frame(edit wire, reading)
  }

  // This listener joins at bit 5, so it locks on the fourth header. It prints 31 kWh and 9 kWh.
  var receiver = Receiver.new(max_payload: 64, lock_after: 3)
  receiver.feed_bits(wire, 5, 8 * wire.size, frame => Console.print(frame.payload.utf8_lossy()))
}
```

Send frames back to back. The first that can be delivered is the one whose header completes the chain. For an
example with noise, run `stet build demo/main.stet -o tmp/demo && tmp/demo` in this folder.

| To send | What it does |
|-|-|
| `append_frame(edit wire, payload)` | Adds a frame, or fails if the payload is over 65,535 bytes. |
| `header_for(size)` | Returns just the four header bytes, with no allocation. |
| `append_checked_frame(edit wire, payload)` | Adds a frame that ends in a check, or fails if the payload is over 65,531 bytes. |
| `envelope_for(payload)` | Returns just a checked frame's `header` and `check`, with no allocation, or fails in the same way. |

The first four calls below are the *ways in*, and you can mix them freely.

| To receive | What it does |
|-|-|
| `feed(bytes, on_frame)` | Hears whole bytes, and calls `on_frame` with each frame that they complete. |
| `feed_bits(bytes, start, end, on_frame)` | Does the same for the bits in `start..end`. Bit 0 is the first byte's highest. |
| `read(bytes, start, end)` | Hears bits until a frame is complete, and returns where it stopped. Use it if you may need to stop or fail between frames. |
| `push_bit(bit)` | Hears one bit. |
| `frame()` | Returns the frame that `read` or `push_bit` just completed, if any. Ask after every call of those, since the next one drops it. |
| `mark_break()` | Says that some bits were lost after the last one heard. |
| `is_locked()` | Says whether the receiver is locked or hunting. |
| `failure_count()` | Says how many frames have failed their checks since the receiver was made. It stops at 4,294,967,295. |

A frame's `payload` borrows the receiver's buffer. The frame also has three marks:
- `is_first` marks the first frame that's delivered in each lock. Some frames may have been missed before it.
- `is_mended` says that the frame's own header had a flipped bit.
- `follows_failure` says that some frame has failed its check since the last delivery, even in an earlier lock.
  If there has been no delivery, it counts from the start.

### Choosing the settings
`Receiver.new` takes these settings, in this order. It allocates `9 * max_payload + 33` bytes, or at most
`9 * max_payload + 69` with checks on, and the receiver never allocates again.

| Setting | Range | Default | How to choose it |
|-|-|-|-|
| `max_payload` | 0 to 65,535 | You have to choose. | Give the size of the largest payload that you want. A frame *fits* if its payload is no larger. |
| `lock_after` | 1 to 255 | 3 | Give the number of headers that a chain needs. More of them make a false lock rarer, but each lock costs more frames. |
| `skip_up_to` | 0 to 65,535 | 0 | Give the size of the largest payload that's meant for others. A frame is *long* if it doesn't fit but is within this size. A locked receiver skips it and stays locked, with no more memory. |
| `has_checks` | true or false | false | Turn it on where a wrong payload would matter. With it off, no frame ever fails. |
| `unlock_after` | 0 to 255 | 8 | Give more than the longest run of failures that a true lock can meet, or 0 if you can't put a limit on that. |

For example, `Receiver.new(max_payload: 64, skip_up_to: 200)` picks short readings out from among 200-byte
frames. Both sizes count the payload alone, without any check. Read the limits below before you choose large
ones.

### Checking payloads
Send checked frames, and make the receiver with `has_checks: true`. Both ends have to agree, since nothing in a
header says that its frame is checked.

```stet
import local/framelock { Receiver }

fn main() {
  var wire = List<u8>()
  for reading in ["12 kWh", "40 kWh", "31 kWh", "17 kWh", "9 kWh"] {
    framelock.append_checked_frame(edit wire, reading)
  }

  wire[46] ^= 8  // Noise turns 17 kWh into 97 kWh.

  // This prints 31 kWh, then 9 kWh (after a failure), and then 1 failed.
  var receiver = Receiver.new(max_payload: 64, has_checks: true)
  receiver.feed(wire, frame => {
    note = if frame.follows_failure { " (after a failure)" } else { "" }
    Console.print("{frame.payload.utf8_lossy()}{note}")
  })

  Console.print("{receiver.failure_count()} failed")
}
```

A frame that fits is delivered, without its check, only if the check is right. Otherwise it *fails*, with its
last bit. A mended header is checked as mended, but payloads and checks are never mended. Long frames are
skipped unchecked.

With checks on, `header_for(0)` by itself is *filler*, which is neither delivered nor failed. Headers of lengths
1 to 3 fail, and 4 is an empty payload with its check. All of them count toward a chain.

Once `unlock_after` frames in a row have failed within one lock, the receiver *gives up*. It refuses the next
header, whatever it is, so that another chain may get ahead. Only a delivery or a new lock restarts that run,
and filler and long frames don't. With an `unlock_after` of 0, failures never cost the lock.

### Marking lost bits
Call `mark_break()` whenever you know that bits went missing, as when a serial port's driver reports an overrun.
You needn't know how many, and the call can't fail.

```stet
import local/framelock { Receiver }

fn main() {
  var wire = List<u8>()
  for reading in ["12 kWh", "40 kWh", "31 kWh", "17 kWh", "25 kWh", "60 kWh", "9 kWh"] {
    framelock.append_frame(edit wire, reading)
  }

  // An overrun loses the end of 17 kWh. This prints 31 kWh and 9 kWh.
  var receiver = Receiver.new(max_payload: 64)
  receiver.feed(wire[..35], frame => Console.print(frame.payload.utf8_lossy()))
  receiver.mark_break()
  receiver.feed(wire[38..], frame => Console.print(frame.payload.utf8_lossy()))
}
```

Mark the *break* just where the bits were lost. First pass in all that came before the loss, including any that
the driver still holds, and ask for `frame()` if you use `read` or `push_bit`.

The receiver drops any frame that's part heard, which is neither delivered nor failed, and hunts afresh. It
keeps its settings and its count of failures, and a break neither sets nor clears `follows_failure`.

### The format on the wire
A frame is a 16-bit length in bytes, that length's CRC-16 (x^16 + x^12 + x^5 + 1), and the payload, all highest
bit first. The four header bytes are XORed with B6 AB 31 E0, as in GFP (ITU-T G.7041).

A checked frame ends in four more bytes, which its length counts. They're the CRC-32/BZIP2 of the four header
bytes as sent and then the payload, highest byte first. So "12 kWh" is B6 A1 90 AA 31 32 20 6B 57 68 21 76 85
E4.

## Limits
A call panics if its range of bits is backward or outside its bytes, so keep to
`start <= end <= 8 * bytes.size`. The other limits come from the wire.

### Frames that are missed
- **Each lock costs `lock_after - 1` good frames,** or more if long frames or a false chain get in the way. A
  break always costs the lock and every chain, even between two frames, and a gap between frames nearly always
  costs the lock. So fill idle time with empty frames, or start each burst with `lock_after - 1` of them. With
  checks on, use filler.
- **A header loses the lock if it can't be mended, or if its payload is over both sizes.** It ends a chain too.
  So let `max_payload` or `skip_up_to` cover every frame on the wire, even those meant for others.
- **A chain has to start with a frame that fits.** An exact long header can carry a chain on or complete it, but
  long frames alone never lock a receiver, unless `lock_after` is 1. So send some frames that fit among them.
- **A receiver has just one place for following a chain through a long frame.** The place is taken until the
  last bit of the header that's due after that frame, whether the receiver is hunting or locked, or until a
  break. Any other long header that ends before then ends its chain, unless it completes it. A false chain can
  hold the place for a frame of up to `skip_up_to` bytes, and payloads that keep imitating one can delay a lock
  forever. To lock whatever holds the place, send `lock_after - 1` frames in a row that fit, such as empty ones
  or filler.
- **Giving up a true lock costs the refused frame, as well as those that it takes to lock again.** They aren't
  counted as failures, so a rising `failure_count()` shows that something is wrong, but not what was lost. If
  meters take turns, the cost can fall on the same ones forever: with the defaults, three good meters that
  always follow eight that send no check are never heard. So when you choose `unlock_after`, count every faulty
  or unchecked frame that can come between two good ones that fit, and leave room for noise. With 0, a false
  lock lasts until one of its headers is bad.
- **Nothing limits how many frames are lost** after a gap, an unmarked loss, a header with more than one flipped
  bit or a false lock, and the next frame isn't always marked `is_first`. If you have to notice every loss,
  number your payloads.
- **An empty frame can take `is_first`,** and the next reading then has no mark. With checks off, empty frames
  are delivered like any others. Filler never takes the mark, but an empty checked payload can. If you ignore
  empty frames, remember the mark, and apply it to the next frame that you keep.

### Frames that are wrong
- **With checks off, a damaged payload is delivered as it was heard.** Turn checks on if that matters.
- **Damage can pass for a header of any size that the receiver accepts.** That many bytes are then delivered as
  one payload, failed or skipped, and the real frames in them are lost. If they end just at a real header, the
  lock even holds. So set `max_payload` and `skip_up_to` no higher than you need, since the risk goes by the
  larger of the two. These can all do it:
  - A header can have three or more flipped bits, or can come 7 or more bits early or late.
  - A locked receiver takes noise for its next header about once in 2,000 tries at a size of 65,535, since it
    mends. At 64, it's once in 2 million.
  - A gap of two zero bytes before a frame of 1,104 bytes reads as a header for 47,019.
  - An unmarked loss can do it however short your frames are. Lose two bytes of the payload before "08:15", and
    half of its header and "08" are mended into a header for 55,150 bytes, which swallows over 6,000 such
    readings. With neither size over 64, that header is refused, and the loss costs a few.
- **A loss that you don't mark joins one frame to bits from another.** With checks off, the result is delivered.
  With checks on, it usually fails, but it can pass. A loss of just whole frames leaves no sign at all. So mark
  every break that you know of, even with checks on.
- **The same CRC inside a payload can hide such a join.** Parts that each end in their own CRC-32/BZIP2, such as
  nested checked frames, can be swapped for others of the same size without changing the outer check. Inside a
  payload, use no check, or one with another polynomial, such as CRC-32C.
- **Randomly flipped bits pass a check about once in 2^32.** Those odds aren't promised for bits that are lost
  or added. Anyone can forge a check, since it has no secret, so sign your payloads if you can't trust the wire.
- **A lock can be false,** and the real frames that go by during it are missed, since a locked receiver doesn't
  hunt. Noise imitates a header about once in 65,536 bits if either size is 65,535. Part of a damaged header,
  with the bits after it, can imitate one too. So use a `lock_after` of 1 only if you start at a frame, on a
  wire that never costs you the lock.
- **Payloads can imitate a whole chain,** as when they hold frames themselves. Until it's locked, a receiver
  hunts through payloads like any other bits, even long ones, or the rest of one that it was skipping when you
  marked a break. Checks can't end every such lock: one on long frames fails nothing, and one on nested checked
  frames delivers them. For as long as the payloads repeat a false chain, it can keep the lock, or win it again
  after each giving up. There's no scrambler, so keep headers out of payloads that repeat.

## What's proved
These hold for any wire and any settings. If you mark breaks, the rules about headers, locks and deliveries hold
for each stretch of bits between them, as if that were the whole wire.

- **How you divide the bits makes no difference.** Any mix of the ways in, on pieces of any size, gives the same
  frames, marks, `is_locked()` and `failure_count()`, as long as any breaks come after the same bits. After
  `feed` or `feed_bits`, `frame()` is none.
- **No payload joins bits from both sides of a break.** Straight after one, the receiver is hunting and
  `frame()` is none. From then on it does just what a new receiver would, except that it remembers its failures.
  So its next frame `is_first`. A break before any bit, or straight after another, changes nothing.
- **A receiver locks only at the end of a chain of `lock_after` exact headers,** so it never mends one to get
  there. Each of their frames fits or is long, and the first fits, unless it's the only one.
- **Any such chain locks it,** if it's hunting as each header ends, and the place for a long frame is free at
  each long header before the last. So false headers, however many, can only get in the way by causing a false
  lock, or by taking that place first. Short of a false lock, they never cost it a long frame that it's already
  following.
- **The place is free at any long header that has no *rival*.** That's an earlier long header that continues a
  chain without completing it, and whose next header is due later still. The wire's first whole chain locks the
  receiver with the last bit of its last header, unless a long header before that one has a rival.
- **A locked receiver delivers each frame that fits, once, whole and in order, and no other.** That holds from
  the frame that it locks on, through frames that are sent back to back and either fit or are long, even if
  every later header has a flipped bit. With checks on, only those with the right check arrive, and this lasts
  until it gives up. Each one that fits and doesn't arrive, apart from filler, adds one to `failure_count()`.
- **No part of a skipped frame is delivered,** unless you mark a break in it.
- **Each payload was on the wire, behind a header for its length.** That header was exact, or had just one
  flipped bit if the frame `is_mended`. With checks on, the payload was followed by the right check for it and
  its header, as mended.
- **Small damage always fails a checked frame that fits,** behind a header that was read rightly. That means one
  or two flipped bits in its payload and check, or any number that all lie within 32 consecutive bits. It
  doesn't cover a bit that's lost or added.
- **Giving up, `is_first` and `follows_failure` work exactly as described above.** A lock that's given up is
  lost with the last bit of the refused header.
- **A header with two flipped bits loses the lock.** So does an undamaged one that comes 1 to 6 bits early or
  late.
- **A gap in which the wire stays high or stays low loses the lock,** and delivers nothing in the missing
  header's place, if the next payload is under 827 bytes, or `max_payload` and `skip_up_to` are both under
  2,388. With checks on, those sizes are 823 and 2,384. The header after the gap has to be undamaged.
- **Frames are sent in the format above.** `append_frame` and `append_checked_frame` add exactly that, or change
  nothing if the payload is too long. `envelope_for` returns the same header and check without allocating. The
  CRC-16 that's rolled while hunting always equals a long division of the last 32 bits, with the XOR taken off.
- **No bits can make the package panic or hang,** and neither the ways in nor `mark_break` allocates.

The proofs are about the bits on the wire, and can't tell whether a sender meant them. They assume that you ask
for every `frame()`. They say nothing about your `on_frame`, since they use one that only notes each frame, or
for safety one that does nothing.

To read the claims, start with ideal.stet, which defines an ideal listener. proved.stet shows that any series of
calls does what that does, and the files in laws/ have the rules that it keeps. You can skip the lemmas in
proofs/.

## What's only tested
- Time per bit is constant by every way in, whether hunting, locked, skipping or checking, and so is the time
  for a break. bench/constant_time.stet tries 24 kinds of wire, in calls from a bit to 16 KB. The average time
  with sizes of 65,535 has to be within three times that with sizes of 63. So do the calls that end the longest
  checked frame, against those in its middle. A rare slow call elsewhere would pass.
- On an undamaged wire with no false chain, and any mix of short and long frames, a break costs just
  `lock_after - 1` frames, counting from the first whole one that fits.
- `Receiver.new` allocates just the bytes that are given above, before the allocator's overhead.
- A program that doesn't choose `max_payload` doesn't compile.
- A new project can add the package with no warning of a hang, run the examples above, and prove its own calls
  of `feed` and `mark_break` safe.
- Every way in, `is_locked()` and `failure_count()` agree with a plain model that shares no code with the
  package or its proofs. Those tests use damaged wires cut at random, with breaks and without, and settings up
  to both limits.

These rough speeds come from bench/main.stet, on one core of a shared x86-64 machine with AVX2.

| Gbit/s | 4 KB a call | A byte a call | A bit a call |
|-|-:|-:|-:|
| Hunting in noise | 5 | 0.18 | 0.17 |
| Hunting in nothing but false headers | 0.8 | | |
| Locked, 16-byte payloads | 5 | 0.36 | 0.3 |
| Locked, 65,535-byte payloads | 30 | | |
| Checked, 16-byte payloads | 1.5 | 0.3 | 0.2 |
| Checked, 65,531-byte payloads | 2 | | |
