// Why a hunter stays in step with the ideal listener.

part of hunter

// Whether it has made of its window what a hunting listener makes of the bit that has just come.
spec fn Hunter.has_judged(self, earlier: Hunter, found: u16?) -> Bool {
  every listener: Listener {
    every at in 1..=listener.wire.size {
      if earlier.has_chains(listener, at - 1, at)
          and earlier.window.is_at(listener.wire, at)
          and listener.lock(at - 1) is none {
        @is_in_step(listener, at) and listener.hunts(at - 1, at, found)
      }
    }
  }
}
