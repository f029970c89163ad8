// What a lower bound means to a planner, who knows nothing of cycles or of the starts that the
// solver keeps. A team is a list of officers, each with any permitted pattern and any first day.
import ./pattern { Pattern }
import ./problem { Need, Problem, Start }

pub spec fn is_enough(team: [Start], needs: [Need], patterns: [Pattern]) -> Bool {
  needs.size > 0 and (every officer in team { patterns.has(officer.pattern) }) and every day: Size {
    team.count(officer => officer.is_on_duty(day)) >= needs[day % needs.size]
  }
}

// A bound on the solver's rosters is a bound on every team.
pub proof fn no_smaller_team(
  problem: Problem,
  needs: [Need],
  patterns: [Pattern],
  bound: Int,
  team: List<Start>,
) {
  require problem.poses(needs, patterns), problem.takes_at_least(bound)
  require is_enough(team, needs, patterns)
  claim team.size >= bound

  tally_is_as_good(problem, needs, patterns, team)
  prove problem.is_covered_by(tally_of(problem, team))
}

spec fn tally_of(problem: Problem, team: [Start]) -> [Int] {
  claim result.size == problem.starts.size
  claim every count in result { 0 <= count <= team.size }

  officer = team.last() else return problem.starts.map(_ => 0)
  others = tally_of(problem, team[..team.size - 1])
  at = same_start(problem, officer) else return others
  others.with_item_at(at, others[at] + 1)
}

spec fn same_start(problem: Problem, officer: Start) -> Int? {
  length = problem.needs.size
  problem.starts.find_where(start => start.days_on(length) == officer.days_on(length))
}

proof fn tally_is_as_good(problem: Problem, needs: [Need], patterns: [Pattern], team: [Start]) {
  require problem.poses(needs, patterns)
  require every officer in team { patterns.has(officer.pattern) }
  decreases team.size
  claim tally_of(problem, team).sum() == team.size
  claim every day in 0..problem.needs.size {
    problem.cover(tally_of(problem, team), day) == team.count(officer => officer.is_on_duty(day))
  }

  if team.last() is some(officer) {
    spec others = team[..team.size - 1]
    tally_is_as_good(problem, needs, patterns, others)
    has_same_start(problem, needs, patterns, officer)
    if same_start(problem, officer) is some(at) {
      prove every day in 0..problem.needs.size {
        problem.cover(tally_of(problem, team), day)
          == problem.cover(tally_of(problem, others), day) + Int(officer.is_on_duty(day))
      } by {
        prove problem.starts[at].days_on(problem.needs.size)[day]
          == officer.days_on(problem.needs.size)[day]
        one_more_covers(problem, tally_of(problem, others), at, day)
      }
    }
  }
}

proof fn has_same_start(problem: Problem, needs: [Need], patterns: [Pattern], officer: Start) {
  require problem.poses(needs, patterns), patterns.has(officer.pattern)
  claim same_start(problem, officer) is not none

  spec earliest = Start { pattern: officer.pattern, day: officer.day % officer.pattern.days.size }
  prove every day in 0..problem.needs.size { earliest.is_on_duty(day) == officer.is_on_duty(day) }
  prove earliest.days_on(problem.needs.size) == officer.days_on(problem.needs.size)
}

proof fn one_more_covers(problem: Problem, tally: [Int], at: Int, day: Int) {
  require tally.size == problem.starts.size, 0 <= at < tally.size
  claim problem.cover(tally.with_item_at(at, tally[at] + 1), day)
    == problem.cover(tally, day) + Int(problem.works(at, day))

  spec more = tally.with_item_at(at, tally[at] + 1)
  sum_differs_at(
    range_list(0, tally.size),
    at,
    start => if problem.works(start, day) { tally.get(start) else 0 } else { 0 },
    start => if problem.works(start, day) { more.get(start) else 0 } else { 0 },
  )
}
