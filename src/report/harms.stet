// The harms that must never come of trusting a page, in terms of what the planner entered. These
// hold for every page, since `report` requires the same of its callers.
part of report

pub proof fn page_does_no_harm(request: Request, solution: Solution) {
  require solution.problem.poses(request.needs(), request.patterns)

  // A planner who follows the starts on the page is never short, on any day to come. A mended
  // roster has its own claims, below.
  claim every day: Size {
    if to_roster(solution.problem, solution.tally) returns printed {
      staffed(request.patterns, printed, day) >= request.days[day % request.days.size].need
    }
  } by {
    problem.cover_repeats(solution.problem, request.needs(), solution.tally)
  }

  // Unless there's a warning, no need is moved to another weekday, or else every day is the same.
  claim if warning_words(request.days.size, solution.problem.needs.size).size == 0 {
    every day in 0..solution.problem.needs.size {
      request.days.size == 1 or (day % request.days.size) % 7 == day % 7
    }
  }

  // Nobody can beat the headcount just by starting the same number on every day of one pattern.
  claim every pattern in request.patterns {
    every count: Int {
      if every day: Size {
        evenly_staffed(pattern, count, day) >= request.days[day % request.days.size].need
      } {
        count * pattern.days.size >= solution.tally.sum()
      }
    }
  }

  // Nobody can answer the page with a team that's smaller than it says is possible.
  claim every rivals: List<Start> {
    if is_enough(rivals, request.needs(), request.patterns) { rivals.size >= solution.lower_bound }
  } by {
    no_smaller_team(
      solution.problem,
      request.needs(),
      request.patterns,
      solution.lower_bound,
      rivals,
    )
  }
}

pub proof fn mending_does_no_harm(request: Request, solution: Solution, mending: Mending) {
  require solution.problem.poses(request.needs(), request.patterns)
  require answers(mending, request, solution)

  // Nobody is let go.
  claim if request.in_use is some(in_use) { size_of(mending.roster) >= size_of(in_use.roster) }

  // It takes every recruit who's coming, and counts on no others.
  claim if request.in_use is some(in_use) and in_use.hire is some(hire) {
    size_of(mending.roster) - size_of(in_use.roster) == hire
  }

  // Nobody is hired whom the planner could strike off the page, unless they asked for recruits.
  claim if request.in_use is some(in_use)
      and in_use.hire is none
      and size_of(mending.roster) > size_of(in_use.roster) {
    every at, counts in mending.roster {
      every first, count in counts {
        if count > 0 {
          any day in 0..solution.problem.needs.size {
            staffed(request.patterns, one_fewer(mending.roster, at, first), day)
              < request.days[day % request.days.size].need
          }
        }
      }
    }
  }

  // If the roster in use is never short, no start loses an officer.
  claim if request.in_use is some(in_use) and every day: Size {
    staffed(request.patterns, in_use.roster, day) >= request.days[day % request.days.size].need
  } {
    every at, counts in in_use.roster {
      every first, count in counts { mending.roster[at][first] >= count }
    }
  } by {
    goal.no_count_falls(mending.goal, mending.roster)
  }

  // A planner who follows it is never short, on any day to come.
  claim every day: Size {
    staffed(request.patterns, mending.roster, day) >= request.days[day % request.days.size].need
  } by {
    staffed_repeats(request.patterns, mending.roster, solution.problem.needs.size, day)
  }

  // Nobody can answer it with a roster of that size that moves fewer than the page says is
  // possible.
  claim every rival: Roster {
    if is_laid_out_for(request.patterns, rival)
        and size_of(rival) == size_of(mending.roster)
        and every day: Size {
          staffed(request.patterns, rival, day) >= request.days[day % request.days.size].need
        } {
      mending.goal.moved(rival) >= mending.lower_bound
    }
  }
}
