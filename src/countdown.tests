// Stands in for the clock, so that a test can stop the work at an exact step.

// With no limit, the time is never up.
pub data Countdown { limit: Int?, asked: Int = 0 }

// Counts one check of the time.
pub fn Countdown.is_up(edit self) -> Bool {
  @asked += 1
  @limit is some(most) and @asked > most
}
