// A roster in the planner's terms: for each permitted pattern, how many officers start it on each
// of its days. This is what's printed, so it's what the planner will act on.
import ./pattern { Pattern }
import ./problem { Problem, Start }
import ./search { Solution }

// The officers on duty, worked out from just the patterns and the printed starts.
pub spec fn staffed(patterns: [Pattern], counts: [List<Int>], day: Int) -> Int {
  range_list(0, patterns.size).sum(at => staffed_by(patterns, counts, at, day))
}

pub spec fn staffed_by(patterns: [Pattern], counts: [List<Int>], at: Int, day: Int) -> Int {
  if not (0 <= at < patterns.size and at < counts.size) { return 0 }
  range_list(0, counts[at].size).sum(first => working(patterns[at], counts[at], first, day))
}

pub spec fn working(pattern: Pattern, counts: [Int], first: Int, day: Int) -> Int {
  if pattern.days[(day - first).floor_mod(pattern.days.size)] {
    counts.get(first) else 0
  } else {
    0
  }
}

// There's a whole number of officers for each day of each pattern.
pub spec fn is_laid_out_for(patterns: [Pattern], counts: [List<Int>]) -> Bool {
  counts.size == patterns.size and every at, starting in counts {
    starting.size == patterns[at].days.size and every count in starting { count >= 0 }
  }
}

pub fn count_on_duty(patterns: [Pattern], counts: [List<Int>], day: Size) -> Int {
  require counts.size == patterns.size
  claim result == staffed(patterns, counts, day)

  var total = 0
  for at, pattern in patterns {
    invariant total == range_list(0, at).sum(done => staffed_by(patterns, counts, done, day))

    total += on_duty_in(pattern, counts[at], day)
  }

  total
}

pub fn on_duty_in(pattern: Pattern, counts: [Int], day: Size) -> Int {
  claim result == range_list(0, counts.size).sum(first => working(pattern, counts, first, day))

  var total = 0
  for first, count in counts {
    if count != 0 and pattern.days[(day - first).floor_mod(pattern.days.size)] { total += count }
  }

  total
}

pub fn starters(patterns: [Pattern], solution: Solution) -> List<List<Int>> {
  claim is_laid_out_for(patterns, result)
  claim result.sum(starting => starting.sum()) == solution.tally.sum()
  claim every day: Size {
    staffed(patterns, result, day) == solution.problem.cover(solution.tally, day)
  }

  var counts = patterns.map(pattern => List.filled(pattern.days.size, 0))
  positions = pattern_positions(patterns, solution.problem.starts)
  for at, start in solution.problem.starts {
    invariant is_laid_out_for(patterns, counts)
    invariant counts.sum(starting => starting.sum()) == solution.tally[..at].sum()
    invariant every day: Size {
      staffed(patterns, counts, day)
        == range_list(0, at).sum(done => if solution.problem.works(done, day) {
          solution.tally.get(done) else 0
        } else {
          0
        })
    }

    spec before = counts
    counts[positions[at]][start.day] += solution.tally[at]
    prove every day: Size {
      staffed(patterns, counts, day)
        == staffed(patterns, before, day)
          + if start.is_on_duty(day) { solution.tally[at] } else { 0 }
    } by {
      one_count_changes(patterns, before, counts, positions[at], start.day, solution.tally[at], day)
    }
  }

  counts
}

// The other way round from `starters`. Starts that work the same days share a count.
pub fn by_start(problem: Problem, counts: [List<Int>]) -> List<Int> {
  claim result.sum() == counts.sum(starting => starting.sum())

  length = problem.needs.size
  var positions = Map<List<Bool>, Size>(), tally = List.filled(problem.starts.size, 0)
  for position, start in problem.starts { positions[start.duties(length)] = position }
  for at, starting in counts {
    for day, count in starting {
      if count == 0 { continue }
      duties = Start { pattern: copy problem.patterns[at], day }.duties(length)
      position = positions.get(duties) else panic("a start isn't permitted")
      tally[position] += count
    }
  }

  tally
}

// For each start, the position of its pattern.
pub fn pattern_positions(patterns: [Pattern], starts: [Start]) -> List<Size> {
  claim result.size == starts.size
  claim every at, position in result {
    position < patterns.size and patterns[position] == starts[at].pattern
  }

  var positions = Map<List<Bool>, Size>()
  for at, pattern in patterns {
    invariant every days, position in positions {
      position < patterns.size and patterns[position].days == days
    }

    _ = positions.get_or_insert(pattern.days, at)
  }

  starts.map(start => positions.get(start.pattern.days) else panic("a pattern isn't permitted"))
}

pub proof fn one_count_changes(
  patterns: [Pattern],
  before: [List<Int>],
  after: [List<Int>],
  at: Int,
  first: Int,
  more: Int,
  day: Int,
) {
  require before.size == patterns.size, after.size == patterns.size, 0 <= at < patterns.size
  require 0 <= first < before[at].size
  require every other in 0..patterns.size { other == at or after[other] == before[other] }
  require after[at] == before[at].with_item_at(first, before[at][first] + more)
  claim staffed(patterns, after, day)
    == staffed(patterns, before, day)
      + if patterns[at].days[(day - first).floor_mod(patterns[at].days.size)] { more } else { 0 }

  sum_differs_at(
    range_list(0, before[at].size),
    first,
    each => working(patterns[at], before[at], each, day),
    each => working(patterns[at], after[at], each, day),
  )
  sum_differs_at(
    range_list(0, patterns.size),
    at,
    each => staffed_by(patterns, before, each, day),
    each => staffed_by(patterns, after, each, day),
  )
}

// When every pattern comes round again, so do the officers on duty.
pub proof fn staffed_repeats(patterns: [Pattern], counts: [List<Int>], length: Int, day: Size) {
  require length > 0, every pattern in patterns { length % pattern.days.size == 0 }
  claim staffed(patterns, counts, day) == staffed(patterns, counts, day % length)

  prove every at in 0..min(patterns.size, counts.size) {
    staffed_by(patterns, counts, at, day) == staffed_by(patterns, counts, at, day % length)
  } by {
    prove every first in 0..counts[at].size {
      working(patterns[at], counts[at], first, day)
        == working(patterns[at], counts[at], first, day % length)
    }
  }
}
