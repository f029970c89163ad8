// Mends the roster in use. The cuts only reach a whole roster at the very end, so each answer in
// fractions is rounded along the way. There's a roster and a true bound whenever it's stopped.
import ./fitting { Fitter }
import ./formulation { flat_at, formulate, stands_for }
import ./goal { Goal }
import ./roster { Roster, count_officers, is_laid_out_for, size_of }
import ./shapes { FlatRoster, to_flat }

pub type Mending {
  pub readonly goal: Goal,
  pub readonly roster: Roster,
  pub readonly lower_bound: Int,  // on the number moved by any roster of the same size
}
  claim is_laid_out_for(@goal.patterns, @goal.now)
  claim @goal.is_met_by(@roster)
  claim @goal.moves_at_least(size_of(@roster), @lower_bound)
  claim if @goal.hire is none and size_of(@roster) > size_of(@goal.now) {
    @goal.needs_everyone(@roster)
  }

  claim every method {
    @goal == old @goal and size_of(@roster) <= size_of(old @roster)
  }
  claim every method {
    if size_of(@roster) == size_of(old @roster) { @goal.moved(@roster) <= old @goal.moved(@roster) }
  }

pub fn Mending.size(self) -> Int { count_officers(@roster) }

// `found` is any roster that covers, to fall back on. The new roster is no larger than that, unless
// it takes more to keep everyone. `should_stop` is asked between steps of the work.
pub fn mend(goal: Goal, found: Roster, should_stop: fn() -> Bool) -> Mending {
  proved require is_laid_out_for(goal.patterns, goal.now)
  proved require if goal.hire is some(recruits) { size_of(goal.now) + recruits >= size_of(found) }
  claim result.goal == goal
  claim if goal.hire is none {
    size_of(result.roster) <= max(size_of(goal.now), size_of(found))
  }

  claim if goal.is_met_by(goal.now) { result.roster == goal.now }
  claim if goal.is_covered_by(goal.now) { goal.moved(result.roster) == 0 }

  if goal.accepts(goal.now) { return Mending(goal, goal.now) }

  prove if goal.is_covered_by(goal.now) { goal.hire is not none }

  // Decent rosters come first, in case there's no time to solve anything.
  var fitter = Fitter(goal)
  var mending = Mending(goal, first_roster(goal, found, edit fitter))
  if mending.size() > max(goal.smallest_size(), count_officers(found)) {
    panic("a proposed roster hires more than the one that was found")
  }

  mending.look_near(edit fitter, to_flat(goal.now), should_stop)
  while not should_stop() {
    invariant if goal.is_covered_by(goal.now) { goal.moved(mending.roster) == 0 }

    size = mending.size()
    mending.improve(edit fitter, should_stop)
    if mending.size() == size { break }
  }

  mending
}

// If the roster in use covers every day, the recruits just join it.
fn first_roster(goal: Goal, found: Roster, edit fitter: Fitter) -> Roster {
  proved require is_laid_out_for(goal.patterns, goal.now)
  claim if goal.is_covered_by(goal.now) { goal.moved(result) == 0 }

  if goal.spare(goal.now).any(spare => spare < 0) { return fitter.fit(to_flat(found)) }
  var roster = goal.now
  roster[0][0] += goal.hire else 0
  roster
}

fn Mending.new(goal: Goal, roster: Roster) -> Mending {
  proved require is_laid_out_for(goal.patterns, goal.now)
  claim result.goal == goal and result.roster == roster

  if not goal.accepts(roster) { panic("a proposed roster doesn't meet the goal") }
  if count_officers(roster) > goal.smallest_size() and not goal.is_lean(roster) {
    panic("a proposed roster hires someone who isn't needed")
  }

  Mending { goal, roster, lower_bound: 0 }
}

// Ends early if a smaller roster turns up, since the inequalities are for just one size.
fn Mending.improve(edit self, edit fitter: Fitter, should_stop: fn() -> Bool) {
  size = @size()
  var cutting = formulate(@goal, size)
  while @size() == size {
    // Every roster stays among the solver's points, so its bound is a bound on the moves.
    invariant @goal == old @goal and stands_for(cutting.given, @goal, size)

    is_solved = cutting.solve(should_stop)
    @lower_bound = cutting.lower_bound()
    if not is_solved { return }
    flat = flat_at(cutting.rounded_point())
    if not cutting.cut(should_stop) { return @offer(fitter.fit(flat)) }
    @look_near(edit fitter, flat, should_stop)
  }
}

// Looks for a better roster that's close to `rough`, which needn't cover or be the right size.
fn Mending.look_near(edit self, edit fitter: Fitter, rough: FlatRoster, should_stop: fn() -> Bool) {
  if fitter.fit_near(rough, @size(), should_stop) is some(roster) { @offer(roster) }
}

// Keeps the roster if it's the best so far.
fn Mending.offer(edit self, roster: Roster) {
  if rank(@goal, roster) >= rank(@goal, @roster) { return }
  better = Mending(@goal, roster)

  // The bound on the moves is for just one size.
  if better.size() == @size() { @roster = roster } else { self = better }
}

// The lower rank is preferred, so hiring fewer comes before moving fewer.
fn rank(goal: Goal, roster: Roster) -> (Int, Int, Int, List<Int>) {
  claim result.0 == size_of(roster) and result.1 == goal.moved(roster)

  largest_spare = goal.spare(roster).max() else panic("a cycle has a day")
  (
    count_officers(roster),
    goal.count_moved(roster),
    largest_spare,
    to_flat(roster).by_place.map(count => -count),
  )
}
