// Finds frames in a raw bit stream by their headers' checksums, with no marker and no escaping.
//
// A frame is a header and a body. The body is the caller's payload, and then its check if it has
// one. A header gives the body's size, so max_fit and max_size, which limit that, count the check.
// The caller's max_payload and skip_up_to don't.
//
// Callers can use whatever sender.stet and receiver.stet mark as pub. phases.stet has what a
// receiver does with each bit.
//
// The other parts are only here for their proofs. laws/ has a file for each subject, and proofs/
// has their lemmas. Most laws are about the listener in ideal.stet, and proved.stet shows that a
// receiver does the same by any way in. The rules' numbers are those in NOTES.md.

pub module

part phases, receiver, sender
part in_step, proofs/in_step
part laws/allocation, laws/breaks, laws/checks, laws/damage, laws/delivery, laws/format
part laws/locking
part proofs/checks, proofs/damage, proofs/delivery, proofs/locking

must not panic
must terminate

import ./buffer { Buffer }
import ./checksum
import ./failures { Failures }
import ./header
import ./hunter { Hunter }
import ./ideal { Delivery, Fate, Listener, Lock }
import ./packed
import ./stream { carries, size_at, window_at }
