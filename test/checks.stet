// How the scripts in this folder check an answer or a time. This has no main, so it isn't a script.

// Work that's timed takes a fraction of a second if all is well, and minutes if it isn't.
const time_limit = 5s

pub fn confirm(holds: Bool, rule: Str) {
  if not holds { panic("expected that {rule}") }
}

// The end of the time limit, counted from when this was made.
pub type Deadline { end: MonotonicTime }

pub fn Deadline.new() -> Deadline { Deadline { end: Clock.monotonic() + time_limit } }

// Confirms that the time hasn't run out, as it would have if this rule were broken.
pub fn Deadline.confirm_met(self, rule: Str) { confirm(Clock.monotonic() < @end, rule) }
