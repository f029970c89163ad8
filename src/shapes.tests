import random
import ./examples { random_pattern }
import ./roster { count_on_duty }

test "sharing counts between starts that work the same days loses no officer or duty" (seed: u64) {
  var rng = random.new(seed)
  patterns = List.filled_by(rng.between(1, 3), _ => {
    length = rng.between(1, 4)
    random_pattern(edit rng, length)
  })

  roster = patterns.map(pattern => pattern.days.map(_ => rng.below(100)))
  problem = Problem([1], patterns)
  tally = to_tally(problem, roster)
  expect tally.sum() == roster.sum(counts => counts.sum())
  for day in 0..problem.needs.size {
    expect problem.on_duty(tally, day) == count_on_duty(patterns, roster, day)
  }
}

test "a flat roster lists every start in order, and can be grouped again" {
  patterns = ["X.", "X", "X."].map(text => Pattern.parse(text))
  roster: Roster = [[1, 2], [3], [4, 5]]
  expect to_flat(roster).by_place == [1, 2, 3, 4, 5]
  expect from_flat(patterns, to_flat(roster)) == roster
}
