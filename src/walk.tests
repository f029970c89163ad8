import ./examples { post_office }

test "a walk comes down to the minimum, and only returns rosters that cover" {
  problem = post_office()
  var draft = Draft(problem)
  draft.complete([19, 0, 0, 0, 0, 16, 0])
  var walk = Walk(draft), best = draft.tally.sum()
  for _ in 0..200 {
    tally = walk.step() else continue
    expect problem.accepts(tally) and tally.sum() <= best
    best = tally.sum()
  }

  expect draft.tally.sum() == 35 and best == 23
}
