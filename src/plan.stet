// Steers the search and the mending: how they share the time, and how many are hired.
import ./goal { Goal }
import ./mending { Mending, mend }
import ./problem { Problem }
import ./request { InUse, Mistake, Request }
import ./roster { count_officers, is_laid_out_for, size_of }
import ./search { Solution, solve }
import ./shapes { to_roster, to_tally }
import ./wording { officer_words, officers }

// All that the page shows. There's a mending if a roster is in use.
pub data Plan { solution: Solution, mending: Mending? }

pub data Timer { began: MonotonicTime, limit: Duration }

// Each stage has until this much of the time limit has passed, so the next gets any that it saves.
type Deadline = half | three_quarters | all

fn Timer.has_reached(self, deadline: Deadline) -> Bool {
  allowed = match deadline {
    :half => @limit / 2
    :three_quarters => @limit / 4 * 3
    :all => @limit
  }

  Clock.monotonic() - @began >= allowed
}

pub fn plan(request: Request, timer: Timer) -> Plan {
  proved require if request.in_use is some(in_use) {
    is_laid_out_for(request.patterns, in_use.roster)
  }

  claim if succeeds {
    result.solution.problem.poses(request.needs(), request.patterns)
  }

  claim if succeeds and result.mending is some(mending) {
    answers(mending, request, result.solution)
  }

  problem = request.problem()
  if request.in_use is some(in_use) { return plan_changes(problem, in_use, timer) }
  Plan { solution: solve(problem, () => timer.has_reached(:all)), mending: none }
}

// A fixed intake is hired whole, or refused. Otherwise the roster in use is brought up to the
// headcount, so each stage hires fewer by finding a smaller roster that covers.
fn plan_changes(problem: Problem, in_use: InUse, timer: Timer) -> Plan {
  proved require is_laid_out_for(problem.patterns, in_use.roster)

  InUse { roster: now, hire } = in_use
  (size_now, tally_now) = (count_officers(now), to_tally(problem, now))
  var solution = solve(problem, () => timer.has_reached(:half), tally_now)

  // The roster in use may be nearer to covering with so few than anything that the search found.
  if hire is some(recruits) {
    // There's no page without a roster this small, so it's worth all the time.
    solution.reach_for(size_now + recruits, tally_now, () => timer.has_reached(:all))
    if too_few(size_now, recruits, solution) is some(message) { fail Mistake { message } }
  } else {
    // So few may be impossible, and the last quarter of the time is kept for the moves.
    fewest = max(size_now, solution.lower_bound)
    solution.reach_for(fewest, tally_now, () => timer.has_reached(:three_quarters))
  }

  goal = Goal { needs: problem.needs, patterns: problem.patterns, now, hire }
  mending = mend(goal, to_roster(problem, solution.tally), () => timer.has_reached(:all))

  // Mending strikes off any hire who isn't needed, and the headcount follows.
  if mending.size() < solution.headcount() { solution.offer(to_tally(problem, mending.roster)) }
  Plan { solution, mending }
}

// It's for the planner's own question, and nobody is hired or moved without cause.
pub spec fn answers(mending: Mending, request: Request, solution: Solution) -> Bool {
  goal = mending.goal
  request.in_use is some(in_use)
    and goal.needs == solution.problem.needs
    and goal.patterns == request.patterns
    and goal.now == in_use.roster
    and goal.hire == in_use.hire
    and size_of(mending.roster)
      == if in_use.hire is some(recruits) {
        size_of(in_use.roster) + recruits
      } else {
        max(size_of(in_use.roster), solution.tally.sum())
      }
    and if goal.is_covered_by(in_use.roster) { goal.moved(mending.roster) == 0 }
}

// Says why there's no page, if no roster has been found that the recruits are enough for. The
// Solution's own claims say that nothing below `lower_bound` covers.
fn too_few(size_now: Int, hire: Size, solution: Solution) -> Text? {
  claim (result is none) == (size_now + hire >= solution.tally.sum())
  claim if result is some(message) { message == too_few_words(size_now, hire, solution) }

  size = size_now + hire
  if size >= solution.headcount() { return none }
  reason = if size < solution.lower_bound {
    "it takes at least {solution.lower_bound.with_commas()} to cover every day. "
  } else {
    "time ran out before so few were found to cover every day. A longer --time-limit may settle it. "
  }

  enough = solution.headcount() - size_now
  "with --hire there would be {officers(size)}, but "
    + reason
    + "Hiring {enough.with_commas()} would be enough"
}

spec fn too_few_words(size_now: Int, hire: Size, solution: Solution) -> [u8] {
  "with --hire there would be "
    + officer_words(size_now + hire)
    + ", but "
    + (if size_now + hire < solution.lower_bound {
      "it takes at least " + decimal_with_commas(solution.lower_bound) + " to cover every day. "
    } else {
      "time ran out before so few were found to cover every day. A longer --time-limit may settle it. "
    })
    + "Hiring "
    + decimal_with_commas(solution.tally.sum() - size_now)
    + " would be enough"
}
