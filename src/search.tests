import random
import ./countdown { Countdown }
import ./examples { post_office, problem_of, random_pattern, random_problem }
import ./model { after_hiring, fewest_officers }
import ./problem { Need }

fn finished(problem: Problem) -> Solution { solve(problem, () => false) }

fn stopped_after(problem: Problem, checks: Int) -> Solution {
  var countdown = Countdown { limit: checks }
  solve(problem, () => countdown.is_up())
}

test "counting proves the post office's minimum" {
  solution = finished(post_office())
  expect solution.tally.sum() == 23 and solution.argument.bound == 23
  expect solution.verdict() == :minimum_by_counting
}

// The odd days and the even days each take 1 1/2 officers, and nobody can work both.
test "the search proves a minimum that counting can't" {
  solution = finished(problem_of([1], ["X.X..."]))
  expect solution.argument.bound == 3
  expect solution.tally.sum() == 4 and solution.lower_bound == 4
  expect solution.verdict() == :minimum_by_search
}

test "the fewest officers aren't called the minimum until that's proved" {
  solution = stopped_after(problem_of([1], ["X.X..."]), 0)
  expect solution.headcount() == 4 and solution.verdict() == :gap(1)
}

test "no needs take nobody, and the largest needs fit" {
  expect finished(problem_of([0, 0], ["5on2off"])).tally.sum() == 0
  expect finished(problem_of([1_000_000_000], ["5on2off"])).tally.sum() == 1_400_000_000
}

test "the answer matches the slow model" (seed: u64) {
  var rng = random.new(seed)
  cycle = rng.between(1, 8)
  lengths = [1, 2, 3, 4, cycle, cycle, cycle].filter(length => cycle % length == 0)
  needs = List.filled_by(lengths[rng.below(lengths.size)], _ => rng.between(0, 2))
  patterns = List.filled_by(rng.between(1, 2), _ => {
    length = lengths[rng.below(lengths.size)]
    random_pattern(edit rng, length)
  })

  problem = Problem(needs.map(need => Need(need)), patterns)
  solution = finished(problem)
  fewest = fewest_officers(needs, patterns.map(pattern => pattern.days), cycle)
  expect solution.tally.sum() == fewest and solution.lower_bound == fewest

  var unmet = List.filled_by(cycle, day => needs[day % needs.size])
  for at, start in problem.starts {
    for _ in 0..solution.tally[at] { unmet = after_hiring(unmet, start.pattern.days, start.day) }
  }

  expect unmet.sum() == 0
}

test "given time, the search closes the gap on problems that are too large for the model" (
  seed: u64,
) {
  solution = finished(random_problem(seed, 14, 9, 1))
  expect solution.tally.sum() == solution.lower_bound
}

test "wherever it's stopped, the roster covers and the gap holds the minimum" {
  problem = problem_of([3], ["X.X..."])
  solution = stopped_after(problem, each(0..3 * steps_per_turn))
  expect problem.accepts(solution.tally)
  expect solution.argument.bound <= solution.lower_bound <= 10 <= solution.tally.sum()
}

test "the first roster is improved even if the equations are never solved" {
  problem = random_problem(1, 60, 30, 1)
  solution = stopped_after(problem, steps_per_turn)
  expect solution.in_fractions is none
  expect solution.headcount() < stopped_after(problem, 0).headcount()
}

test "the weights can be checked by hand even if time runs out in the equations" {
  solution = stopped_after(random_problem(1, 60, 30, 1), steps_per_turn + 60)
  expect solution.in_fractions is none
  expect solution.argument.most_earned.decimal().size <= 4
}

test "a roster in use counts as found if it covers, even with no time" {
  problem = problem_of([4, 3, 2, 5, 1, 3, 1], ["5on2off"])
  alone = solve(problem, () => true)
  expect alone.headcount() > 5
  expect solve(problem, () => true, [1, 1, 0, 2, 0, 0, 1]).verdict() == :minimum_by_counting
  expect solve(problem, () => true, [5, 0, 0, 0, 0, 0, 0]).tally == alone.tally
  expect solve(problem, () => true, [9, 9, 9, 9, 9, 9, 9]).tally == alone.tally
}
