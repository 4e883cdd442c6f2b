// What a receiver remembers of the frames that have failed their checks.

pub type Failures {
  // How many there have ever been. It stops at the most that it can hold.
  pub readonly count: u32 = 0,
  // Whether there's been one since the last delivery.
  pub readonly is_recent: Bool = false,
  // What is_recent was just before the last delivery, which is that frame's follows_failure. The
  // caller only asks for a frame after it has been noted here, when is_recent has been cleared.
  pub readonly was_recent: Bool = false,
  // How many there have been in a row in this lock, counting no higher than unlock_after.
  pub readonly run: u8 = 0,
  pub readonly unlock_after: u8,
}

pub spec fn Failures.has(self, unlock_after: Int, count: Int, is_recent: Bool, run: Int) -> Bool {
  @unlock_after == unlock_after and @count == count and @is_recent == is_recent and @run == run
}

pub fn Failures.new(unlock_after: u8) -> Failures { Failures { unlock_after } }

// Whether the run is so long that the lock has to be given up.
pub fn Failures.are_too_many(self) -> Bool { 0 < @unlock_after <= @run }

pub fn Failures.note_failure(edit self) {
  @count = @count.saturating_add(1)
  @is_recent = true
  if @run < @unlock_after { @run += 1 }
}

pub fn Failures.note_delivery(edit self) {
  @was_recent = @is_recent
  @is_recent = false
  @run = 0
}

pub fn Failures.note_lost_lock(edit self) { @run = 0 }
