// A roster in the planner's terms, and who's on duty in it. This is what's printed, so it's what
// the planner will act on. shapes.stet converts it to the forms that the solvers use.
import ./pattern { Pattern }

// For each permitted pattern, a list of counts: how many officers start it on each of its days. So
// starts that work the same days count separately.
pub type Roster = List<List<Int>>

// A pattern's position, and the day on which it's started.
pub type Place = (Int, Int)

// There's a whole number of officers for each day of each pattern.
pub spec fn is_laid_out_for(patterns: [Pattern], roster: Roster) -> Bool {
  roster.size == patterns.size and every at, counts in roster {
    counts.size == patterns[at].days.size and every count in counts { count >= 0 }
  }
}

pub spec fn size_of(roster: Roster) -> Int { roster.sum(counts => counts.sum()) }

pub fn count_officers(roster: Roster) -> Int {
  claim result == size_of(roster)

  roster.sum(counts => counts.sum())
}

pub spec fn count_at(roster: Roster, at: Int, first: Int) -> Int {
  if 0 <= at < roster.size { roster[at].get(first) else 0 } else { 0 }
}

pub spec fn one_fewer(roster: Roster, at: Int, first: Int) -> Roster {
  if not (0 <= at < roster.size and 0 <= first < roster[at].size) { return roster }
  roster.with_item_at(at, roster[at].with_item_at(first, roster[at][first] - 1))
}

// Every start of the first `count` patterns.
pub spec fn places_of(patterns: [Pattern], count: Int) -> [Place] {
  claim every place in result {
    0 <= place.0 < patterns.size and 0 <= place.1 < patterns[place.0].days.size
  }

  if not (1 <= count <= patterns.size) { return [] }
  places_of(patterns, count - 1)
    + range_list(0, patterns[count - 1].days.size).map(first => (count - 1, first))
}

pub fn list_places(patterns: [Pattern]) -> List<Place> {
  claim result == places_of(patterns, patterns.size)

  var places = List<Place>()
  for at, pattern in patterns {
    places += List.filled_by(pattern.days.size, first => (Int(at), Int(first)))
  }

  places
}

// The officers on duty, worked out from just the patterns and the printed starts.
pub spec fn staffed(patterns: [Pattern], roster: Roster, day: Int) -> Int {
  range_list(0, patterns.size).sum(at => staffed_by(patterns, roster, at, day))
}

pub spec fn staffed_by(patterns: [Pattern], roster: Roster, at: Int, day: Int) -> Int {
  if not (0 <= at < patterns.size and at < roster.size) { return 0 }
  range_list(0, roster[at].size).sum(first => working(patterns[at], roster[at], first, day))
}

pub spec fn working(pattern: Pattern, counts: [Int], first: Int, day: Int) -> Int {
  if pattern.days[(day - first).floor_mod(pattern.days.size)] {
    counts.get(first) else 0
  } else {
    0
  }
}

pub fn count_on_duty(patterns: [Pattern], roster: Roster, day: Size) -> Int {
  require roster.size == patterns.size
  claim result == staffed(patterns, roster, day)

  var total = 0
  for at, pattern in patterns {
    invariant total == range_list(0, at).sum(done => staffed_by(patterns, roster, done, day))

    total += on_duty_in(pattern, roster[at], day)
  }

  total
}

pub fn on_duty_in(pattern: Pattern, counts: [Int], day: Size) -> Int {
  claim result == range_list(0, counts.size).sum(first => working(pattern, counts, first, day))

  var total = 0
  for first, count in counts {
    if count != 0 and pattern.days[(day - first).floor_mod(pattern.days.size)] { total += count }
  }

  total
}

pub proof fn one_count_changes(
  patterns: [Pattern],
  before: Roster,
  after: Roster,
  at: Int,
  first: Int,
  more: Int,
  day: Int,
) {
  require before.size == patterns.size, after.size == patterns.size, 0 <= at < patterns.size
  require 0 <= first < before[at].size
  require every other in 0..patterns.size { other == at or after[other] == before[other] }
  require after[at] == before[at].with_item_at(first, before[at][first] + more)
  claim staffed(patterns, after, day)
    == staffed(patterns, before, day)
      + if patterns[at].days[(day - first).floor_mod(patterns[at].days.size)] { more } else { 0 }

  sum_differs_at(
    range_list(0, before[at].size),
    first,
    each => working(patterns[at], before[at], each, day),
    each => working(patterns[at], after[at], each, day),
  )
  sum_differs_at(
    range_list(0, patterns.size),
    at,
    each => staffed_by(patterns, before, each, day),
    each => staffed_by(patterns, after, each, day),
  )
}

// When every pattern comes round again, so do the officers on duty.
pub proof fn staffed_repeats(patterns: [Pattern], roster: Roster, length: Int, day: Size) {
  require length > 0, every pattern in patterns { length % pattern.days.size == 0 }
  claim staffed(patterns, roster, day) == staffed(patterns, roster, day % length)

  prove every at in 0..min(patterns.size, roster.size) {
    staffed_by(patterns, roster, at, day) == staffed_by(patterns, roster, at, day % length)
  } by {
    prove every first in 0..roster[at].size {
      working(patterns[at], roster[at], first, day)
        == working(patterns[at], roster[at], first, day % length)
    }
  }
}
