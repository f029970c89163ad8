// Solves a problem in fractions, and then branches toward whole people.
//
// The search asks whether a roster can meet the lower bound. If every case is ruled out, the bound
// goes up by one and it asks again, so there's a true bound and a roster whenever it's stopped.
import ./cases { Cases }
import ./counting { Argument }
import ./draft { Draft }
import ./fraction { Fraction }
import ./problem { Problem }
import ./relaxation { Relaxation }
import ./walk { Walk }
import ./weighting { simple_argument }

// The walk takes turns with the branching, and this gives each a similar share of the time.
const steps_per_turn = 200

pub type Solution {
  pub readonly problem: Problem,
  pub readonly roster: List<Int>,
  pub readonly lower_bound: Int,  // the argument's bound, or more if the search has raised it
  pub readonly argument: Argument,
  pub readonly in_fractions: Fraction?,  // none if it was stopped before the equations were solved
}
  claim @problem.is_covered_by(@roster)
  claim @problem.takes_at_least(@lower_bound)
  claim @problem.takes_at_least(@argument.bound)

pub type Verdict = minimum_by_counting | minimum_by_search | gap(Int)

pub fn Solution.headcount(self) -> Int {
  claim result == @roster.sum()

  @roster.sum()
}

pub fn Solution.verdict(self) -> Verdict {
  // Nobody can answer "the minimum" with a smaller roster, or save more officers than the gap.
  claim every other: List<Int> {
    if @problem.is_covered_by(other) {
      @roster.sum() - other.sum() <= if result is :gap(gap) { gap } else { 0 }
    }
  }

  claim (result is :minimum_by_counting) == (@roster.sum() == @argument.bound)
  claim if result is :gap(gap) { gap > 0 and @lower_bound + gap == @roster.sum() }

  headcount = @headcount()
  if headcount == @argument.bound { return :minimum_by_counting }
  if headcount == @lower_bound { :minimum_by_search } else { :gap(headcount - @lower_bound) }
}

// `should_stop` is asked between steps of the work.
pub fn solve(problem: Problem, should_stop: fn() -> Bool) -> Solution {
  claim result.problem == problem

  var relaxation = Relaxation(problem)
  outcome = relaxation.solve(none, should_stop)
  in_fractions = if outcome is :solved { relaxation.total() } else { none }
  argument = simple_argument(problem, relaxation.weights(), should_stop)

  var draft = Draft(problem)
  draft.complete(List.filled(problem.starts.size, 0))
  var search = Cases(problem, draft.roster, argument.bound)
  var walk = Walk(draft)
  while search.gap() > 0 and not should_stop() {
    relaxation.restrict(search.current())
    match relaxation.solve(search.lower_bound, should_stop) {
      :stopped => break
      :solved => branch(edit search, edit draft, relaxation.shares())
      :ruled_out(evidence) => {
        if not search.close(evidence) { panic("the solver's evidence doesn't hold") }
      }
    }

    take_a_walk(edit search, edit walk, should_stop)
  }

  Solution {
    problem,
    roster: search.roster,
    lower_bound: search.lower_bound,
    argument,
    in_fractions,
  }
}

// Rounds an answer in fractions to a roster, and splits on the share that's nearest to rounding up.
fn branch(edit search: Cases, edit draft: Draft, shares: [Fraction]) {
  floors = shares.map(share => share.floor().to_int() else panic("a share is within its range"))
  draft.complete(floors)
  search.offer(draft.roster)

  // The shares have one denominator, so their remainders can be compared.
  remainders = shares.map(share => share.remainder())
  var chosen = 0
  for start, remainder in remainders {
    if remainder.compare(remainders[chosen]) > 0 { chosen = start }
  }

  if not remainders[chosen].is_zero() { search.split(chosen, floors[chosen]) }
}

fn take_a_walk(edit search: Cases, edit walk: Walk, should_stop: fn() -> Bool) {
  walk.catch_up(search.roster)
  for _ in 0..steps_per_turn {
    if search.gap() == 0 or should_stop() { return }
    if walk.step() is some(roster) { search.offer(roster) }
  }
}
