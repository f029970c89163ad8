import ./examples { goal_of }

fn solved(goal: Goal, size: Int) -> (Int, List<Int>) {
  var cutting = formulate(goal, size)
  while cutting.solve(() => false) and cutting.cut(() => false) {}
  (cutting.lower_bound(), flat_at(cutting.rounded_point()).by_place)
}

test "the lowest point moves the fewest" {
  goal = goal_of([17, 13, 15, 19, 14, 16, 11], ["5on2off"], [[4, 3, 4, 3, 4, 3, 3]])
  expect solved(goal, 24) == (2, [5, 3, 4, 4, 3, 2, 3])
}

test "spare cover comes next, and then the earliest starts" {
  expect solved(goal_of([1, 1, 1], ["X.."], [[0, 0, 0]]), 7) == (0, [3, 3, 1])
  expect solved(goal_of([3, 1], ["X.X."], [[0, 0, 2, 2]]), 4) == (1, [1, 0, 2, 1])
}

test "of days that are alike, the busiest sets the cover and the quietest the spare" {
  goal = goal_of([4, 3, 0, 3], ["X."], [[0, 0]])
  expect alike_days(goal) == [[0, 2], [1, 3]]
  expect solved(goal, 9) == (0, [4, 5])
}
