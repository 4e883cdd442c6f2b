// What a receiver remembers of the frames that have failed their checks.

pub type Failures {
  // How many there have ever been. It stops at the most that it can hold.
  pub readonly count: u32 = 0,
  // Whether there's been one since the last delivery.
  pub readonly is_recent: Bool = false,
}

pub fn Failures.new() -> Failures { Failures {} }

pub fn Failures.note_failure(edit self) {
  @count = @count.saturating_add(1)
  @is_recent = true
}

pub fn Failures.note_delivery(edit self) { @is_recent = false }
