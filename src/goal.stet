// What's asked of a new roster when there's one in use, and what it means to move officers.
//
// A roster here is as it's printed: for each pattern, how many start it on each of its days. So
// starts that work the same days count separately.
import ./pattern { Pattern }
import ./problem { Need, Start }
import ./staffing { count_on_duty, is_laid_out_for, staffed }

// `needs` has an entry for each day of the cycle. If the planner has fixed the intake, `size` may
// be far more than it takes to cover.
pub data Goal {
  needs: List<Need>,
  patterns: List<Pattern>,
  now: List<List<Int>>,
  size: Int,
  is_intake_fixed: Bool = false,
}

// A pattern's position, and the day on which it's started.
pub type Place = (Int, Int)

pub spec fn size_of(roster: [List<Int>]) -> Int { roster.sum(counts => counts.sum()) }

pub spec fn count_at(roster: [List<Int>], at: Int, first: Int) -> Int {
  if 0 <= at < roster.size { roster[at].get(first) else 0 } else { 0 }
}

pub spec fn Goal.is_covered_by(self, roster: [List<Int>]) -> Bool {
  is_laid_out_for(@patterns, roster)
    and every day, need in @needs { staffed(@patterns, roster, day) >= need }
}

pub spec fn Goal.is_met_by(self, roster: [List<Int>]) -> Bool {
  @is_covered_by(roster) and size_of(roster) == @size
}

// Hires may be struck off, but the officers in use and a fixed intake are kept.
pub fn Goal.smallest_size(self) -> Int {
  if @is_intake_fixed { @size } else { count_officers(@now) }
}

// It's the same goal, but may have fewer hires.
pub spec fn Goal.is_cut_from(self, largest: Goal) -> Bool {
  self == Goal { ..largest, size: @size }
    and (@size == largest.size or (not @is_intake_fixed and size_of(@now) <= @size < largest.size))
}

// Taking one officer off any start would leave a day short.
pub spec fn Goal.needs_everyone(self, roster: [List<Int>]) -> Bool {
  every at, counts in roster {
    every first, count in counts { count == 0 or @misses_one(roster, at, first) }
  }
}

pub spec fn Goal.misses_one(self, roster: [List<Int>], at: Int, first: Int) -> Bool {
  any day in 0..@needs.size {
    staffed(@patterns, one_fewer(roster, at, first), day) < @needs[day]
  }
}

pub spec fn one_fewer(roster: [List<Int>], at: Int, first: Int) -> [List<Int>] {
  if not (0 <= at < roster.size and 0 <= first < roster[at].size) { return roster }
  roster.with_item_at(at, roster[at].with_item_at(first, roster[at][first] - 1))
}

// The sum, over every pattern and start, of how far its count falls.
pub spec fn Goal.moved(self, roster: [List<Int>]) -> Int {
  range_list(0, @now.size).sum(at => @moved_from(roster, at))
}

pub spec fn Goal.moved_from(self, roster: [List<Int>], at: Int) -> Int {
  if not (0 <= at < @now.size) { return 0 }
  range_list(0, @now[at].size).sum(first => @fall(roster, at, first))
}

pub spec fn Goal.fall(self, roster: [List<Int>], at: Int, first: Int) -> Int {
  max(count_at(@now, at, first) - count_at(roster, at, first), 0)
}

pub spec fn Goal.moves_at_least(self, count: Int) -> Bool {
  every roster: List<List<Int>> {
    if @is_met_by(roster) { @moved(roster) >= count }
  }
}

pub proof fn no_count_falls(goal: Goal, roster: [List<Int>]) {
  require goal.moved(roster) == 0
  claim every at, counts in goal.now {
    every first, count in counts { count_at(roster, at, first) >= count }
  } by {
    prove every other in 0..goal.now.size { goal.moved_from(roster, other) >= 0 }
  }
}

// Every start of the first `count` patterns.
pub spec fn places_of(patterns: [Pattern], count: Int) -> [Place] {
  claim every place in result {
    0 <= place.0 < patterns.size and 0 <= place.1 < patterns[place.0].days.size
  }

  if not (1 <= count <= patterns.size) { return [] }
  places_of(patterns, count - 1)
    + range_list(0, patterns[count - 1].days.size).map(first => (count - 1, first))
}

pub fn list_places(patterns: [Pattern]) -> List<Place> {
  claim result == places_of(patterns, patterns.size)

  var places = List<Place>()
  for at, pattern in patterns {
    places += List.filled_by(pattern.days.size, first => (Int(at), Int(first)))
  }

  places
}

pub fn count_officers(roster: [List<Int>]) -> Int {
  claim result == size_of(roster)

  roster.sum(counts => counts.sum())
}

pub fn Goal.count_moved(self, roster: [List<Int>]) -> Int {
  claim result == @moved(roster)

  var total = 0
  for at, counts in @now {
    spec before = total
    for first, count in counts {
      invariant total == before + range_list(0, first).sum(done => @fall(roster, at, done))

      total += max(count - roster[at][first], 0)
    }
  }

  total
}

// For each day, and negative if it's short.
pub fn Goal.spare(self, roster: [List<Int>]) -> List<Int> {
  claim result.size == @needs.size
  claim every day, need in @needs { result[day] == staffed(@patterns, roster, day) - need }

  List.filled_by(@needs.size, day => count_on_duty(@patterns, roster, day) - @needs[day])
}

// Says whether everyone works some day that has nobody to spare.
pub fn Goal.is_lean(self, roster: [List<Int>]) -> Bool {
  proved require is_laid_out_for(@patterns, roster)
  claim if result { @needs_everyone(roster) }

  spare = @spare(roster)
  for at, counts in roster {
    for first, count in counts {
      invariant every done in 0..first { counts[done] == 0 or @misses_one(roster, at, done) }

      if count == 0 { continue }
      day = tight_day(spare, Start { pattern: @patterns[at], day: first }) else return false
      proof staffing.one_count_changes(
        @patterns,
        roster,
        one_fewer(roster, at, first),
        at,
        first,
        -1,
        day,
      )
    }
  }

  true
}

fn tight_day(spare: [Int], start: Start) -> Size? {
  for day, officers in spare {
    if officers == 0 and start.works(day) { return day }
  }

  none
}

pub fn Goal.accepts(self, roster: [List<Int>]) -> Bool {
  claim result == @is_met_by(roster)

  if roster.size != @patterns.size { return false }
  for at, counts in roster {
    if counts.size != @patterns[at].days.size or counts.any(count => count < 0) { return false }
  }

  count_officers(roster) == @size and @spare(roster).all(spare => spare >= 0)
}
