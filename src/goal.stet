// What's asked of a new roster when there's one in use, and what it means to move officers.
import ./pattern { Pattern }
import ./problem { Need, Start }
import ./roster {
  Roster, count_at, count_officers, count_on_duty, is_laid_out_for, one_count_changes, one_fewer,
  size_of, staffed,
}

// `needs` has an entry for each day of the cycle. `hire` is the number of recruits, if the planner
// has fixed it, and may be far more than it takes to cover.
pub data Goal { needs: List<Need>, patterns: List<Pattern>, now: Roster, hire: Size? }

pub spec fn Goal.is_covered_by(self, roster: Roster) -> Bool {
  is_laid_out_for(@patterns, roster)
    and every day, need in @needs { staffed(@patterns, roster, day) >= need }
}

// The roster covers, lets nobody go, and takes just the recruits if their number is fixed.
pub spec fn Goal.is_met_by(self, roster: Roster) -> Bool {
  @is_covered_by(roster)
    and if @hire is some(recruits) {
      size_of(roster) == size_of(@now) + recruits
    } else {
      size_of(roster) >= size_of(@now)
    }
}

// The officers in use and any fixed intake, none of whom may be struck off.
pub fn Goal.smallest_size(self) -> Int { count_officers(@now) + (@hire else 0) }

// Taking one officer off any start would leave a day short.
pub spec fn Goal.needs_everyone(self, roster: Roster) -> Bool {
  every at, counts in roster {
    every first, count in counts { count == 0 or @misses_one(roster, at, first) }
  }
}

pub spec fn Goal.misses_one(self, roster: Roster, at: Int, first: Int) -> Bool {
  any day in 0..@needs.size {
    staffed(@patterns, one_fewer(roster, at, first), day) < @needs[day]
  }
}

// The sum, over every pattern and start, of how far its count falls.
pub spec fn Goal.moved(self, roster: Roster) -> Int {
  claim result >= 0

  range_list(0, @now.size).sum(at => @moved_from(roster, at))
}

pub spec fn Goal.moved_from(self, roster: Roster, at: Int) -> Int {
  if not (0 <= at < @now.size) { return 0 }
  range_list(0, @now[at].size).sum(first => @fall(roster, at, first))
}

pub spec fn Goal.fall(self, roster: Roster, at: Int, first: Int) -> Int {
  max(count_at(@now, at, first) - count_at(roster, at, first), 0)
}

// No roster of this size covers with fewer than `count` moved.
pub spec fn Goal.moves_at_least(self, size: Int, count: Int) -> Bool {
  every roster: Roster {
    if @is_covered_by(roster) and size_of(roster) == size { @moved(roster) >= count }
  }
}

pub proof fn no_count_falls(goal: Goal, roster: Roster) {
  require goal.moved(roster) == 0
  claim every at, counts in goal.now {
    every first, count in counts { count_at(roster, at, first) >= count }
  } by {
    prove every other in 0..goal.now.size { goal.moved_from(roster, other) >= 0 }
  }
}

pub fn Goal.count_moved(self, roster: Roster) -> Int {
  claim result == @moved(roster)

  var total = 0
  for at, counts in @now {
    spec before = total
    for first, count in counts {
      invariant total == before + range_list(0, first).sum(done => @fall(roster, at, done))

      total += max(count - roster[at][first], 0)
    }
  }

  total
}

// For each day, and negative if it's short.
pub fn Goal.spare(self, roster: Roster) -> List<Int> {
  claim result.size == @needs.size
  claim every day, need in @needs { result[day] == staffed(@patterns, roster, day) - need }

  List.filled_by(@needs.size, day => count_on_duty(@patterns, roster, day) - @needs[day])
}

// Says whether everyone works some day that has nobody to spare.
pub fn Goal.is_lean(self, roster: Roster) -> Bool {
  proved require is_laid_out_for(@patterns, roster)
  claim if result { @needs_everyone(roster) }

  spare = @spare(roster)
  for at, counts in roster {
    for first, count in counts {
      invariant every done in 0..first { counts[done] == 0 or @misses_one(roster, at, done) }

      if count == 0 { continue }
      day = tight_day(spare, Start { pattern: @patterns[at], day: first }) else return false
      proof one_count_changes(@patterns, roster, one_fewer(roster, at, first), at, first, -1, day)
    }
  }

  true
}

fn tight_day(spare: [Int], start: Start) -> Size? {
  for day, officers in spare {
    if officers == 0 and start.works(day) { return day }
  }

  none
}

pub fn Goal.accepts(self, roster: Roster) -> Bool {
  claim result == @is_met_by(roster)

  if roster.size != @patterns.size { return false }
  for at, counts in roster {
    if counts.size != @patterns[at].days.size or counts.any(count => count < 0) { return false }
  }

  extra = count_officers(roster) - @smallest_size()
  (extra == 0 or (extra > 0 and @hire is none)) and @spare(roster).all(spare => spare >= 0)
}
