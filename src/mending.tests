import random
import ./examples { random_pattern }
import ./model { best_mend }
import ./problem { Need }
import ./search

// Mends for so many checks of the time, or until it's finished.
fn mended(needs: [Int], patterns: [Pattern], now: [List<Int>], checks: Int?) -> Mending {
  solution = search.solve(Problem(needs.map(need => Need(need)), patterns), () => false)
  var asked = 0
  mend(patterns, now, solution, () => {
    asked += 1
    checks is some(most) and asked > most
  })
}

test "the roster matches the slow model, and the bound holds wherever it's stopped" (
  seed: u64,
  checks: u8,
) {
  var rng = random.new(seed)
  needs = List.filled_by([1, 2, 3, 6][rng.below(4)], _ => rng.between(0, 2))
  lengths: List<List<Int>> = [[4], [5], [6], [7], [1, 4], [2, 2], [2, 3], [3, 3], [2, 4], [1, 2, 3]]
  patterns = lengths[rng.below(lengths.size)].map(length => random_pattern(edit rng, length))
  now = patterns.map(pattern => pattern.days.map(_ => rng.between(0, 1) * rng.between(0, 3)))

  finished = mended(needs, patterns, now, none)
  (days, goal) = (patterns.map(pattern => pattern.days), finished.goal)
  (roster, moved) = best_mend(needs, days, goal.needs.size, flat(now), goal.size)
  expect flat(finished.roster) == roster and finished.lower_bound == moved

  stopped = mended(needs, patterns, now, Int(checks) % 30)
  expect goal.accepts(stopped.roster)
  expect stopped.lower_bound <= moved <= goal.count_moved(stopped.roster)
}

const everyday: List<Text> = [
  "5on2off",
  "4on3off",
  "3on4off",
  "4on4off",
  "4on2off",
  "6on3off",
  "2on2off3on2off2on3off",
]

// A check of the time comes with each pivot, cut or step of the walk.
test "a week on everyday patterns takes few steps, however many officers there are" (seed: u64) {
  var rng = random.new(seed)
  most = [20, 5000, 1_000_000_000][rng.below(3)]
  needs = List.filled_by(7, _ => rng.between(most / 2, most))
  patterns =
    List.filled_by(rng.between(1, 2), _ => Pattern.parse(everyday[rng.below(everyday.size)]))
  most_now = 3 * most / patterns.sum(pattern => pattern.days.size)
  now = patterns.map(pattern => pattern.days.map(_ => rng.between(0, most_now)))

  // The search for the headcount may keep a gap, so it's cut short.
  var asked = 0
  solution = search.solve(Problem(needs.map(need => Need(need)), patterns), () => {
    asked += 1
    asked > 1000
  })

  mending = mend(patterns, now, solution, () => {
    asked += 1
    expect asked < 50_000
    false
  })

  expect mending.goal.count_moved(mending.roster) == mending.lower_bound
}

test "with no time, spare officers stay where they are" {
  mending = mended([2, 2], [Pattern.parse("X.")], [[9, 0]], 0)
  expect mending.roster == [[7, 2]] and mending.lower_bound == 0
}
