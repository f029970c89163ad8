import ./examples { post_office, problem_of }

test "a completed draft covers every day, and needs all its officers" (rough: [u8; 7]) {
  problem = post_office()
  var draft = Draft(problem)
  draft.complete(rough.map(count => Int(count)))
  expect problem.accepts(draft.tally)
  for start in 0..7 {
    var smaller = copy draft.tally
    smaller[start] -= 1
    expect not problem.accepts(smaller)
  }
}

test "the largest needs aren't filled one officer at a time" {
  problem = problem_of([1_000_000_000], ["5on2off"])
  var draft = Draft(problem)
  draft.complete([0; 7])
  expect problem.accepts(draft.tally)
}
