// The waits that the members' files and the roster have in common.

pub const retry_delay = 1s

// After a scan, changes are read until there's a pause this long, or for `longest_catch_up`.
pub const quiet_time = 50ms
const longest_catch_up = 250ms

// Reads the changes that are waiting, and returns whether any of them matters. `take_changes` waits
// up to its limit for some, and returns whether any of those matters, or none if none came.
pub fn catch_up<E>(take_changes: fn(Duration) -> Bool? fails E) -> Bool {
  deadline = Clock.monotonic() + longest_catch_up
  var matters = false
  while take_changes(quiet_time) is some(these_matter) {
    if these_matter { matters = true }
    if Clock.monotonic() >= deadline { break }
  }

  matters
}

// Returns whether a full period had passed since events were last lost. They may have hidden a
// save.
pub fn has_waited_out(last_loss: MonotonicTime?, period: Duration, now: MonotonicTime) -> Bool {
  if last_loss is some(loss) { now - loss >= period } else { true }
}
