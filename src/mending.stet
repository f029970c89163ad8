// Mends the roster in use. The cuts only reach a whole roster at the very end, so each answer in
// fractions is rounded along the way. There's a roster and a true bound whenever it's stopped.
import ./draft { Draft }
import ./formulation { alike_days, counts_at, formulate, stands_for }
import ./goal { Goal }
import ./pattern { Pattern }
import ./problem { Problem, Start }
import ./roster { Roster, count_officers, is_laid_out_for, size_of }
import ./search { Solution }
import ./shapes { to_roster }
import ./walk { Walk }

pub type Mending {
  pub readonly goal: Goal,
  pub readonly roster: Roster,
  pub readonly lower_bound: Int,  // on the number moved
}
  claim is_laid_out_for(@goal.patterns, @goal.now)
  claim @goal.is_met_by(@roster)
  claim @goal.moves_at_least(@lower_bound)
  claim if not @goal.is_intake_fixed and @goal.size > size_of(@goal.now) {
    @goal.needs_everyone(@roster)
  }

  claim every method { @goal.is_cut_from(old @goal) }
  claim every method {
    if @goal.size == old @goal.size { @goal.moved(@roster) <= old @goal.moved(@roster) }
  }

// It's for the same needs and patterns, and nobody is let go or hired without cause.
pub spec fn Mending.follows(self, patterns: [Pattern], hire: Size?, solution: Solution) -> Bool {
  @goal.needs == solution.problem.needs
    and @goal.patterns == patterns
    and @goal.is_intake_fixed == (hire is not none)
    and @goal.size
      == if hire is some(recruits) {
        size_of(@goal.now) + recruits
      } else {
        max(size_of(@goal.now), solution.tally.sum())
      }
}

// `should_stop` is asked between steps of the work. With no `hire`, it hires as few as it can, so
// the new roster may be smaller than the solution's.
pub fn mend(
  patterns: [Pattern],
  now: Roster,
  solution: Solution,
  should_stop: fn() -> Bool,
  hire: Size? = none,
) -> Mending {
  proved require is_laid_out_for(patterns, now)
  proved require if hire is some(recruits) { size_of(now) + recruits >= solution.tally.sum() }
  claim result.goal.needs == solution.problem.needs
  claim result.goal.is_intake_fixed == (hire is not none)
  claim result.goal.patterns == patterns and result.goal.now == now
  claim if hire is some(recruits) {
    result.goal.size == size_of(now) + recruits
  } else {
    size_of(now) <= result.goal.size <= max(size_of(now), solution.tally.sum())
  }

  claim if result.goal.is_met_by(now) { result.roster == now }
  claim if result.goal.is_covered_by(now) { result.goal.moved(result.roster) == 0 }

  size_now = count_officers(now)
  goal = Goal {
    needs: solution.problem.needs,
    patterns,
    now,
    size: size_now + (hire else max(solution.headcount() - size_now, 0)),
    is_intake_fixed: hire is not none,
  }

  if Goal { ..goal, size: goal.smallest_size() }.accepts(now) { return Mending(goal, now) }

  prove if goal.is_covered_by(now) { goal.is_intake_fixed }

  // Decent rosters come first, in case there's no time to solve anything.
  var walk = Walk(Draft(shortened(goal)))
  var mending = Mending(goal, first_roster(goal, solution, edit walk))
  mending.round(edit walk, flat(now), should_stop)
  while not should_stop() {
    invariant mending.goal.is_cut_from(goal)
    invariant if goal.is_covered_by(now) { mending.goal.moved(mending.roster) == 0 }

    size = mending.goal.size
    mending.improve(edit walk, should_stop)
    if mending.goal.size == size { break }
  }

  mending
}

// If the roster in use covers every day, the recruits just join it.
fn first_roster(goal: Goal, solution: Solution, edit walk: Walk) -> Roster {
  proved require is_laid_out_for(goal.patterns, goal.now), goal.size >= size_of(goal.now)
  claim if goal.is_covered_by(goal.now) { goal.moved(result) == 0 }

  if goal.spare(goal.now).any(spare => spare < 0) {
    return fitted(goal, edit walk, flat(to_roster(solution.problem, solution.tally)))
  }

  var roster = goal.now
  roster[0][0] += goal.size - count_officers(goal.now)
  roster
}

// If the roster hires fewer than `largest` allows, the goal shrinks to its size.
fn Mending.new(largest: Goal, roster: Roster) -> Mending {
  proved require is_laid_out_for(largest.patterns, largest.now)
  claim result.goal.is_cut_from(largest) and result.roster == roster

  goal = Goal { ..largest, size: count_officers(roster) }
  if not (largest.smallest_size() <= goal.size <= largest.size and goal.accepts(roster)) {
    panic("a proposed roster doesn't meet the goal")
  }

  if goal.size > largest.smallest_size() and not goal.is_lean(roster) {
    panic("a proposed roster hires someone who isn't needed")
  }

  Mending { goal, roster, lower_bound: 0 }
}

// Ends early if a smaller roster turns up, since the inequalities are for just one size.
fn Mending.improve(edit self, edit walk: Walk, should_stop: fn() -> Bool) {
  size = @goal.size
  var cutting = formulate(@goal)
  while @goal.size == size {
    // Every roster stays among the solver's points, so its bound is a bound on the moves.
    invariant @goal.is_cut_from(old @goal) and stands_for(cutting.given, old @goal)

    is_solved = cutting.solve(should_stop)
    @lower_bound = cutting.lower_bound()
    if not is_solved { return }
    counts = counts_at(cutting.rounded_point())
    if not cutting.cut(should_stop) { return @offer(fitted(@goal, edit walk, counts)) }
    @round(edit walk, counts, should_stop)
  }
}

fn Mending.round(edit self, edit walk: Walk, rough: [Int], should_stop: fn() -> Bool) {
  if walk.find_near(rough, @goal.size, should_stop) is some(counts) {
    @offer(fitted(@goal, edit walk, counts, rough))
  }
}

// Keeps the roster if it's the best so far.
fn Mending.offer(edit self, roster: Roster) {
  if rank(@goal, roster) >= rank(@goal, @roster) { return }
  better = Mending(@goal, roster)

  // The bound on the moves is for just one size.
  if better.goal.size == @goal.size { @roster = roster } else { self = better }
}

// The lower rank is preferred, so hiring fewer comes before moving fewer.
fn rank(goal: Goal, roster: Roster) -> (Int, Int, Int, List<Int>) {
  claim result.0 == size_of(roster) and result.1 == goal.moved(roster)

  largest_spare = goal.spare(roster).max() else panic("a cycle has a day")
  (
    count_officers(roster),
    goal.count_moved(roster),
    largest_spare,
    flat(roster).map(count => -count),
  )
}

// Makes a roster that hires nobody needlessly and lets nobody go, from counts that cover. The extra
// officers stay where they are now, as far as they can. A fixed intake may leave many more, who go
// where `rough` has them and are otherwise spread over every start.
fn fitted(goal: Goal, edit walk: Walk, take counts: List<Int>, rough: [Int] = []) -> Roster {
  if counts.sum() > goal.smallest_size() { counts = walk.trimmed(counts) }
  size = max(counts.sum(), goal.smallest_size())
  raise_toward(edit counts, flat(goal.now), size)
  raise_toward(edit counts, rough, size)
  (extra, starts) = (size - counts.sum(), counts.size)
  for start in 0..starts {
    counts[start] += (extra * (start + 1)).ceil_div(starts) - (extra * start).ceil_div(starts)
  }

  var roster = List<List<Int>>(), first = 0
  for pattern in goal.patterns {
    roster.push(copy counts[first..first + pattern.days.size])
    first += pattern.days.size
  }

  roster
}

// Raises each count to what's wanted, until they add up to `size`.
fn raise_toward(edit counts: List<Int>, wanted: [Int], size: Int) {
  var extra = size - counts.sum()
  for start, count in wanted {
    added = min(extra, max(count - counts[start], 0))
    counts[start] += added
    extra -= added
  }
}

fn flat(roster: Roster) -> List<Int> { roster.flat_map(counts => counts) }

// The same problem with every start, and just the busiest of each group of days that are alike.
fn shortened(goal: Goal) -> Problem {
  Problem {
    needs: alike_days(goal)
      .map(days => days.map(day => goal.needs[day]).max() else panic("a group has a day")),
    patterns: goal.patterns,
    starts: goal.patterns.flat_map(pattern => List.filled_by(pattern.days.size, day => Start {
      pattern,
      day,
    })),
  }
}
