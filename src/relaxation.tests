import ./counting { Argument }
import ./examples { post_office, problem_of, random_problem }
import ./pattern

fn solved(problem: Problem) -> Relaxation {
  var relaxation = Relaxation(problem)
  expect relaxation.solve(none, () => false) is :solved
  relaxation
}

// If the weights prove that no less will do, and every need is met, the answer is the best there
// is.
fn expect_optimal(problem: Problem, relaxation: Relaxation) {
  argument = Argument(problem, relaxation.weights())
  total = relaxation.total()
  expect argument.needed.to_integer() == total.numerator
  expect argument.most_earned.to_integer().compare(total.denominator) <= 0

  shares = relaxation.shares().map(share => share.numerator)
  var sum = big.Integer.from_int(0)
  for share in shares { sum = sum.add(share) }
  expect shares.all(share => share.sign() >= 0) and sum == total.numerator
  for day, need in problem.needs {
    var spare = total.denominator.mul_int(-need)
    for at, start in problem.starts {
      if start.works(day) { spare = spare.add(shares[at]) }
    }

    expect spare.sign() >= 0
  }
}

test "known answers in fractions" {
  expect solved(post_office()).total().mixed_number() == "22 1/3"
  expect solved(problem_of([1], ["5on2off"])).total().mixed_number() == "1 2/5"
  expect solved(problem_of([0], ["5on2off"])).total().mixed_number() == "0"
}

test "the answer meets every need, and its weights prove it" (seed: u64, days: u8) {
  problem = random_problem(seed, 1 + Int(days) % 20, 30, 2)
  expect_optimal(problem, solved(problem))
}

test "the fractions stay exact when they outgrow 64 bits" {
  problem = problem_of(
    [1_000_000_000],
    [pattern.picture(random_problem(1, 53, 0, 1).starts[0].pattern.days)],
  )
  relaxation = solved(problem)
  expect relaxation.denominator is :large(_)
  expect_optimal(problem, relaxation)
}

test "Bland's rule reaches the best answer too" (seed: u64) {
  problem = random_problem(seed, 9, 3, 2)
  var relaxation = Relaxation(problem)
  loop {
    relaxation.stalls = max_stalls + 1
    breach = relaxation.choose_breach() else break
    relaxation.pivot(breach, relaxation.choose_column(breach) else panic("no column"))
  }

  expect_optimal(problem, relaxation)
}

test "solving goes on under new limits, and sees when they're impossible" {
  var relaxation = solved(problem_of([1], ["XX."]))
  (nobody, anybody) = (Range { low: 0, high: 0 }, Range { low: 0, high: 9 })
  relaxation.restrict([nobody, anybody, anybody])
  expect relaxation.solve(1, () => false) is :ruled_out(_)
  expect relaxation.solve(2, () => false) is :solved and relaxation.total().mixed_number() == "2"

  relaxation.restrict([nobody, nobody, anybody])
  expect relaxation.solve(none, () => false) is :ruled_out(_)

  relaxation.restrict([anybody, anybody, anybody])
  expect relaxation.solve(none, () => false) is :solved
  expect relaxation.total().mixed_number() == "1 1/2"
}

test "however the cases are split, the solver's evidence is accepted" (
  seed: u64,
  splits: List<(u8, u8)>,
) {
  problem = random_problem(seed, 8, 5, 1)
  var relaxation = solved(problem)
  bound = Argument(problem, relaxation.weights()).bound
  var search = cases.Cases(problem, List.filled(problem.starts.size, 5), bound)
  for (which, offset) in splits {
    start = Int(which) % problem.starts.size
    range = search.current()[start]
    if range.low < range.high {
      search.split(start, range.low + Int(offset) % (range.high - range.low))
    }

    relaxation.restrict(search.current())

    // With no budget, a case is only ruled out by a row that can't be mended.
    budget: Int? = if offset % 2 == 0 { none } else { search.lower_bound }
    if relaxation.solve(budget, () => false) is :ruled_out(evidence) {
      expect search.close(evidence)
    }
  }
}
