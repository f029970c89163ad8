// An even roster uses one pattern, with the same number on each of its starts. A planner can find
// one by hand, so no headcount should be worse.
import ./pattern { Pattern }
import ./problem { Problem }
import ./roster { on_duty_in, working }
import ./shapes { to_tally }

pub spec fn no_even_roster_below(problem: Problem, headcount: Int) -> Bool {
  every pattern in problem.patterns {
    every count: Int {
      if every day, need in problem.needs { evenly_staffed(pattern, count, day) >= need } {
        count * pattern.days.size >= headcount
      }
    }
  }
}

pub spec fn evenly_staffed(pattern: Pattern, count: Int, day: Int) -> Int {
  range_list(0, pattern.days.size)
    .sum(first => working(pattern, pattern.days.map(_ => count), first, day))
}

// The smallest even roster that covers. It has as many on duty every day, so just the busiest day
// matters.
pub fn even_tally(problem: Problem) -> List<Int> {
  claim no_even_roster_below(problem, result.sum())

  busiest = problem.needs.find_max_by(need => need) else panic("a cycle has a day")
  fewest = problem.patterns.map(pattern => even_count(pattern, problem.needs[busiest], busiest))
  sizes = List.filled_by(fewest.size, at => fewest[at] * problem.patterns[at].days.size)
  best = sizes.find_min_by(size => size) else panic("a pattern is permitted")
  var roster = problem.patterns.map(pattern => List.filled(pattern.days.size, 0))
  roster[best] = List.filled(roster[best].size, fewest[best])
  to_tally(problem, roster)
}

// The fewest on each start that meet the need on this day.
fn even_count(pattern: Pattern, need: Int, day: Size) -> Int {
  claim every count: Int {
    if evenly_staffed(pattern, count, day) >= need { count >= result }
  } by {
    sum_scaled(
      range_list(0, pattern.days.size),
      count,
      first => working(pattern, pattern.days.map(_ => 1), first, day),
      first => working(pattern, pattern.days.map(_ => count), first, day),
    )
  }

  need.ceil_div(on_duty_in(pattern, pattern.days.map(_ => 1), day))
}
