import ./examples { post_office, problem_of }
import ./pattern { picture }

fn pictures(problem: Problem) -> List<Text> {
  problem.starts.map(start => picture(start.duties(problem.needs.size)))
}

test "a duty wraps around the end of the cycle" {
  expect pictures(post_office())
    == ["XXXXX..", ".XXXXX.", "..XXXXX", "X..XXXX", "XX..XXX", "XXX..XX", "XXXX..X"]
  expect post_office().on_duty([0, 0, 0, 0, 0, 2, 3], each(0..3)) == 5
}

test "needs and patterns of different lengths repeat until they line up" {
  problem = problem_of([4, 9], ["XX."])
  expect problem.needs == [4, 9, 4, 9, 4, 9]
  expect pictures(problem) == ["XX.XX.", ".XX.XX", "X.XX.X"]
  expect problem_of([1, 1, 1, 1], ["4on2off", "4on4off"]).needs.size == 24
}

test "starts that work the same days count once" {
  expect pictures(problem_of([1], ["X.X.", ".X", "XXXX"])) == ["X.X.", ".X.X", "XXXX"]
}

test "a roster is refused if it's short, negative or the wrong size" {
  problem = problem_of([2, 0], ["X.", "X"])
  expect problem.accepts([1, 0, 1])
  expect not problem.accepts([1, 5, 0])
  expect not problem.accepts([0, -1, 2])
  expect not problem.accepts([2, 2])
}

test "a problem that wouldn't fit in memory is refused" {
  expect problem_of([1], ["400on1off", "400on0off"]) fails :cycle
  expect problem_of(List.filled(100_001, Need(1)), []) fails :cycle
  expect problem_of([1], ["3000on163off"]) fails :table
}
