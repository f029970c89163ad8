import ./examples { nats, post_office, problem_of }

test "long weights are rounded to short ones that prove as much" {
  exact = nats([100_003, 2, 99_998, 100_001, 0, 100_000, 7])
  argument = simple_argument(post_office(), exact, () => false)
  expect argument.weights == nats([1, 0, 1, 1, 0, 1, 0]) and argument.bound == 23
}

test "the busiest day is used when it proves as much" {
  problem = problem_of([1, 9, 1], ["XX."])
  expect simple_argument(problem, nats([1, 90, 1]), () => true).weights == nats([0, 1, 0])
}

test "with no help from the solver, duty days are counted" {
  expect simple_argument(post_office(), nats([0, 0, 0, 0, 0, 0, 0]), () => true).bound == 21
}

test "simpler weights never weaken the bound" (weights: [u64; 7], is_stopped: Bool) {
  exact = nats(weights)
  expect simple_argument(post_office(), exact, () => is_stopped).bound
    >= Argument(post_office(), exact).bound
}
