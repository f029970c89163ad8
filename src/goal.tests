import ./examples { goal_of }

test "an officer who's hired isn't moved, and one who changes pattern is" {
  goal = goal_of([1], ["X.", "X."], [[3, 0], [0, 1]])
  expect goal.count_moved([[3, 1], [0, 1]]) == 0
  expect goal.count_moved([[1, 1], [3, 0]]) == 3
}

test "a roster is lean only if nobody on any pattern could be struck off" {
  goal = goal_of([2, 1], ["X.", "X"], [[0, 0], [0]])
  expect goal.is_lean([[1, 0], [1]]) and goal.is_lean([[2, 1], [0]]) and goal.is_lean([[0, 0], [2]])
  expect not goal.is_lean([[2, 0], [1]]) and not goal.is_lean([[0, 1], [2]])
}

test "a roster is refused if it's short, negative, the wrong size or the wrong shape" {
  goal = goal_of([2, 1], ["X.", "X"], [[0, 0], [0]], hire: 3)
  expect goal.accepts([[2, 0], [1]]) and goal.spare([[2, 0], [1]]) == [1, 0]
  expect not goal.accepts([[3, 0], [0]])
  expect not goal.accepts([[-1, 0], [4]])
  expect not goal.accepts([[0, 0], [2]]) and not goal.accepts([[0, 0], [4]])
  expect not goal.accepts([[0], [3]]) and not goal.accepts([[2, 1]])
}

test "with no fixed intake, a roster may hire any number but let nobody go" {
  goal = goal_of([1], ["X"], [[3]])
  expect goal.accepts([[3]]) and goal.accepts([[9]]) and not goal.accepts([[2]])
}
