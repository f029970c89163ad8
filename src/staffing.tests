import random
import ./examples { random_pattern }

test "sharing counts between starts that work the same days loses no officer or duty" (seed: u64) {
  var rng = random.new(seed)
  patterns = List.filled_by(rng.between(1, 3), _ => {
    length = rng.between(1, 4)
    random_pattern(edit rng, length)
  })

  counts = patterns.map(pattern => pattern.days.map(_ => rng.below(100)))
  problem = Problem([1], patterns)
  tally = by_start(problem, counts)
  expect tally.sum() == counts.sum(starting => starting.sum())
  for day in 0..problem.needs.size {
    expect problem.on_duty(tally, day) == count_on_duty(patterns, counts, day)
  }
}
