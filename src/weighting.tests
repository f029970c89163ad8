import ./countdown { Countdown }
import ./examples { nats, post_office, problem_of, random_problem }
import ./relaxation { Relaxation }

test "long weights are rounded to short ones that prove as much" {
  exact = nats([100_003, 2, 99_998, 100_001, 0, 100_000, 7])
  argument = simple_argument(post_office(), exact, () => false)
  expect argument.weights == nats([1, 0, 1, 1, 0, 1, 0]) and argument.bound == 23
}

test "the busiest day is used when it proves as much" {
  problem = problem_of([1, 9, 1], ["XX."])
  expect simple_argument(problem, nats([1, 90, 1]), () => true).weights == nats([0, 1, 0])
}

test "with no help from the solver, duty days are counted" {
  expect simple_argument(post_office(), nats([0, 0, 0, 0, 0, 0, 0]), () => true).bound == 21
}

test "simpler weights never weaken the bound" (weights: [u64; 7], is_stopped: Bool) {
  exact = nats(weights)
  expect simple_argument(post_office(), exact, () => is_stopped).bound
    >= Argument(post_office(), exact).bound
}

// Rounding moves each weight by half a point at most. Once the heaviest weight is this large,
// that's too little to use up the margin by which one officer fewer falls short.
fn heaviest_that_suffices(problem: Problem, exact: Argument) -> Nat {
  earned_by_fewer = exact.most_earned.mul(Nat.from_u64(u64(exact.bound - 1)))
  margin = exact.needed.checked_sub(earned_by_fewer) else panic("fewer officers fall short")
  drift = Nat.from_u64(u64(problem.needs.sum() + exact.bound * problem.needs.size))
  division = largest(exact.weights).mul(drift).div_rem(margin) else panic("there's a margin")
  division.quotient.add(Nat.from_u64(1))
}

test "however little time is left, the weights have at most one digit more than is sure to do" (
  seed: u64,
  checks: u8,
) {
  problem = random_problem(seed, 70, 30, 1)
  var relaxation = Relaxation(problem), countdown = Countdown { limit: Int(checks) }
  _ = relaxation.solve(none, () => false)
  exact = Argument(problem, relaxation.weights())
  argument = simple_argument(problem, exact.weights, () => countdown.is_up())
  expect argument.bound >= exact.bound
  expect largest(argument.weights).decimal().size
    <= heaviest_that_suffices(problem, exact).decimal().size + 1
}
