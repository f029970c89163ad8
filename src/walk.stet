// Looks for a smaller roster by dropping an officer, and then moving the others one at a time until
// no day is short. On a long cycle this finds good rosters much sooner than branching does.
import random
import ./draft { Draft }

// After this many steps, a walk has strayed too far from the roster that it began with.
const steps_to_find = 50

pub type Walk {
  draft: Draft,
  // for each day. It grows while the day is short, which gets the walk out of ruts
  urgency: List<Int>,
  last_filled: Size? = none,
  rng: random.Rng = random.new(1),  // A fixed seed gives the same answer to the same question.
}

pub fn Walk.new(draft: Draft) -> Walk { Walk { draft, urgency: List.filled(draft.spare.size, 1) } }

// Goes on from `tally` if the walk would otherwise find nothing smaller.
pub fn Walk.catch_up(edit self, tally: [Int]) {
  if tally.sum() <= @draft.tally.sum() { @draft.complete(tally) }
}

// Strikes officers off a roster that covers, until no more can be.
pub fn Walk.trimmed(edit self, tally: [Int]) -> List<Int> {
  @draft.complete(tally)
  @draft.tally
}

// Returns a roster of at most `size` officers that's close to `rough`, if one turns up in time. The
// first step is always taken.
pub fn Walk.find_near(edit self, rough: [Int], size: Int, should_stop: fn() -> Bool) -> List<Int>? {
  @draft.complete(rough)
  if @draft.tally.sum() == 0 { return @draft.tally }  // Nobody is needed, so none can be dropped.
  for _ in 0..steps_to_find {
    if @step() is some(tally) and tally.sum() <= size { return tally }
    if should_stop() { break }
  }

  none
}

// Returns the roster if it covers every day, and goes on with one officer fewer.
pub fn Walk.step(edit self) -> List<Int>? {
  var short_days = List<Size>()
  for day, spare in @draft.spare {
    if spare < 0 { short_days.push(day) }
  }

  short_day = @rng.choice(short_days) else {
    found = @draft.tally
    _ = @drop_officer()
    return found
  }

  for day in short_days { @urgency[day] += 1 }
  dropped = @drop_officer()
  filled = @draft.workers[short_day].max_by(start => (dropped != start, @urgency_below(start, 0)))
    else panic("every day has a start that works it")
  @draft.add(filled, 1)
  @last_filled = filled
  none
}

// Drops the officer who would be missed least, but avoids undoing the last move. Returns their
// start.
fn Walk.drop_officer(edit self) -> Size {
  var taken = List<Size>()
  for start, count in @draft.tally {
    if count > 0 { taken.push(start) }
  }

  dropped = taken.min_by(start => (@last_filled == start, @urgency_below(start, 1)))
    else panic("the search ends before the walk runs out of officers")
  @draft.add(dropped, -1)
  dropped
}

// Adds up the urgency of this start's days that have less than `spare` to spare.
fn Walk.urgency_below(self, start: Size, spare: Int) -> Int {
  @draft.days_worked[start].sum(day => @urgency[day] * Int(@draft.spare[day] < spare))
}
