// Solves a problem in fractions, and then branches toward whole people.
//
// The search asks whether a roster can meet the lower bound. If every case is ruled out, the bound
// goes up by one and it asks again, so there's a true bound and a roster whenever it's stopped.
import ./cases { Cases }
import ./counting { Argument }
import ./draft { Draft }
import ./even { even_tally, no_even_roster_below }
import ./fraction { Fraction }
import ./problem { Problem }
import ./relaxation { Relaxation }
import ./walk { Walk }
import ./weighting { plain_argument, simple_argument }

// The walk takes turns with the branching, and this gives each a similar share of the time.
const steps_per_turn = 200

// A step looks at every day of every start, so a very large problem gets fewer steps in a turn.
const work_per_turn = 50_000_000

pub type Solution {
  pub readonly problem: Problem,
  pub readonly tally: List<Int>,
  pub readonly lower_bound: Int,  // the argument's bound, or more if the search has raised it
  pub readonly argument: Argument,
  pub readonly in_fractions: Fraction?,  // none if it was stopped before the equations were solved
}
  claim @problem.is_covered_by(@tally)
  claim no_even_roster_below(@problem, @tally.sum())
  claim @problem.takes_at_least(@lower_bound)
  claim @problem.takes_at_least(@argument.bound)
  claim @argument.is_right_for(@problem)
  claim @argument.bound <= @lower_bound
  claim every method { @problem == old @problem }

pub type Verdict = minimum_by_counting | minimum_by_search | gap(Int)

pub fn Solution.headcount(self) -> Int { @tally.sum() }

pub fn Solution.verdict(self) -> Verdict {
  // Nobody can answer "the minimum" with a smaller roster, or save more officers than the gap.
  claim every other: List<Int> {
    if @problem.is_covered_by(other) {
      @tally.sum() - other.sum() <= if result is :gap(gap) { gap } else { 0 }
    }
  }

  claim (result is :minimum_by_counting) == (@tally.sum() == @argument.bound)
  claim if result is :gap(gap) { gap > 0 and @lower_bound + gap == @tally.sum() }

  headcount = @headcount()
  if headcount == @argument.bound { return :minimum_by_counting }
  if headcount == @lower_bound { :minimum_by_search } else { :gap(headcount - @lower_bound) }
}

// `should_stop` is asked between steps of the work. `in_use` counts as found if it covers.
pub fn solve(problem: Problem, should_stop: fn() -> Bool, in_use: List<Int>? = none) -> Solution {
  claim result.problem == problem
  claim if in_use is some(tally) and problem.is_covered_by(tally) {
    result.tally.sum() <= tally.sum()
  }

  // A decent roster comes first, in case there's no time to solve the equations.
  var draft = Draft(problem)
  draft.complete(List.filled(problem.starts.size, 0))
  even = even_tally(problem)
  var search = Cases(problem, draft.tally, plain_argument(problem).bound), walk = Walk(draft)
  if in_use is some(tally) and problem.accepts(tally) { search.offer(tally) }
  take_a_walk(edit search, edit walk, should_stop)

  var relaxation = Relaxation(problem)
  outcome = relaxation.solve(none, should_stop)
  in_fractions = if outcome is :solved { relaxation.total() } else { none }
  if outcome is :solved { round(edit search, edit draft, relaxation.shares()) }
  argument = simple_argument(problem, relaxation.weights(), should_stop)

  search = Cases(problem, search.tally, argument.bound)
  while search.gap() > 0 and even.sum() > search.lower_bound and not should_stop() {
    relaxation.restrict(search.current())
    match relaxation.solve(search.lower_bound, should_stop) {
      :stopped => break
      :solved => {
        shares = relaxation.shares()
        round(edit search, edit draft, shares)
        branch(edit search, shares)
      }
      :ruled_out(evidence) => {
        if not search.close(evidence) { panic("the solver's evidence doesn't hold") }
      }
    }

    take_a_walk(edit search, edit walk, should_stop)
  }

  // The even roster comes last, so that it doesn't steer the walk to another roster of the same
  // size.
  search.offer(even)
  draft.complete(even)
  search.offer(draft.tally)

  Solution { problem, tally: search.tally, lower_bound: search.lower_bound, argument, in_fractions }
}

// Keeps the roster if it's the best so far.
pub fn Solution.offer(edit self, tally: [Int]) {
  claim @tally.sum() == min(old @tally.sum(), tally.sum())

  @problem.keep_smaller(edit @tally, tally)
}

// If `size` is in the gap, walks from `rough` until it has a roster that small. The first step is
// always taken.
pub fn Solution.reach_for(edit self, size: Int, rough: [Int], should_stop: fn() -> Bool) {
  if not (@lower_bound <= size < @headcount()) { return }
  var draft = Draft(@problem)
  draft.complete(rough)
  var walk = Walk(draft)
  loop {
    if walk.step() is some(tally) { @offer(tally) }
    if @headcount() <= size or should_stop() { return }
  }
}

fn round(edit search: Cases, edit draft: Draft, shares: [Fraction]) {
  draft.complete(shares.map(share => whole_officers(share)))
  search.offer(draft.tally)
}

fn whole_officers(share: Fraction) -> Int {
  share.floor().to_int() else panic("a share is at most the headcount")
}

// Splits the current case on the share that's nearest to rounding up. If they're all whole, they're
// a roster that meets the lower bound, and the search is over.
fn branch(edit search: Cases, shares: [Fraction]) {
  // The shares have one denominator, so their remainders can be compared.
  remainders = shares.map(share => share.remainder())
  var chosen = 0
  for start, remainder in remainders {
    if remainder.compare(remainders[chosen]) > 0 { chosen = start }
  }

  if not remainders[chosen].is_zero() { search.split(chosen, whole_officers(shares[chosen])) }
}

fn take_a_walk(edit search: Cases, edit walk: Walk, should_stop: fn() -> Bool) {
  walk.catch_up(search.tally)
  work_per_step = search.problem.needs.size * search.problem.starts.size
  for _ in 0..min(steps_per_turn, work_per_turn.ceil_div(work_per_step)) {
    if search.gap() == 0 or should_stop() { return }
    if walk.step() is some(tally) { search.offer(tally) }
  }
}
