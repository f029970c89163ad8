import random
import ./countdown { Countdown }
import ./examples { random_pattern }
import ./model { best_mend }
import ./pattern { Pattern }
import ./problem { Need, Problem }
import ./roster { count_on_duty }
import ./search { Solution }
import ./shapes { to_roster, to_tally }

fn mend_after(solution: Solution, now: Roster, hire: Size?, edit countdown: Countdown) -> Mending {
  problem = solution.problem
  goal = Goal { needs: problem.needs, patterns: problem.patterns, now, hire }
  mend(goal, to_roster(problem, solution.tally), () => countdown.is_up())
}

// Mends for so many checks of the time, or until it's finished.
fn mended(
  needs: [Int],
  patterns: [Pattern],
  now: Roster,
  checks: Int?,
  hire: Size? = none,
) -> Mending {
  solution = search.solve(Problem(needs.map(need => Need(need)), patterns), () => false)
  var countdown = Countdown { limit: checks }
  mend_after(solution, now, hire, edit countdown)
}

test "the roster matches the slow model, and the bound holds wherever it's stopped" (
  seed: u64,
  checks: u8,
  is_hiring: Bool,
) {
  var rng = random.new(seed)
  needs = List.filled_by([1, 2, 3, 6][rng.below(4)], _ => rng.between(0, 2))
  lengths: List<List<Int>> = [[4], [5], [6], [7], [1, 4], [2, 2], [2, 3], [3, 3], [2, 4], [1, 2, 3]]
  patterns = lengths[rng.below(lengths.size)].map(length => random_pattern(edit rng, length))
  now = patterns.map(pattern => pattern.days.map(_ => rng.between(0, 1) * rng.between(0, 3)))

  days = patterns.map(pattern => pattern.days)
  usual = mended(needs, patterns, now, 0)
  hire: Size? = if is_hiring {
    Size(usual.size() - count_officers(now) + rng.below(3))
  } else {
    none
  }

  finished = mended(needs, patterns, now, none, hire)
  goal = finished.goal
  if hire is some(recruits) { expect finished.size() == count_officers(now) + recruits }
  (best, moved) = best_mend(needs, days, goal.needs.size, to_flat(now).by_place, finished.size())
  expect to_flat(finished.roster).by_place == best and finished.lower_bound == moved

  stopped = mended(needs, patterns, now, Int(checks) % 30, hire)
  expect goal.accepts(stopped.roster) and stopped.size() == finished.size()
  expect stopped.lower_bound <= moved <= goal.count_moved(stopped.roster)
}

const everyday: List<Text> = [
  "5on2off",
  "4on3off",
  "3on4off",
  "4on4off",
  "4on2off",
  "6on3off",
  "2on2off3on2off2on3off",
]

// A check of the time comes with each pivot, cut or step of the walk.
test "a week on everyday patterns takes few steps, however many officers there are" (seed: u64) {
  var rng = random.new(seed)
  most = [20, 5000, 1_000_000_000][rng.below(3)]
  needs = List.filled_by(7, _ => rng.between(most / 2, most))
  patterns =
    List.filled_by(rng.between(1, 2), _ => Pattern.parse(everyday[rng.below(everyday.size)]))
  most_now = 3 * most / patterns.sum(pattern => pattern.days.size)
  now = patterns.map(pattern => pattern.days.map(_ => rng.between(0, most_now)))

  // The search for the headcount may keep a gap, so it's cut short.
  var countdown = Countdown { limit: 1000 }
  solution = search.solve(Problem(needs.map(need => Need(need)), patterns), () => countdown.is_up())

  countdown.limit = 50_000
  mending = mend_after(solution, now, none, edit countdown)
  expect countdown.asked < 50_000
  expect mending.goal.count_moved(mending.roster) == mending.lower_bound
}

test "with no time, spare officers stay where they are" {
  mending = mended([2, 2], [Pattern.parse("X.")], [[9, 0]], 0)
  expect mending.roster == [[7, 2]] and mending.lower_bound == 0
}

test "recruits move nobody in a roster that covers, wherever it's stopped" (seed: u64, checks: u8) {
  var rng = random.new(seed)
  most = [3, 30, 1_000_000_000][rng.below(3)]
  patterns = List.filled_by(rng.between(1, 2), _ => random_pattern(edit rng, 6))
  now = patterns.map(pattern => pattern.days.map(_ => rng.between(0, 1) * rng.between(0, most)))
  needs = List.filled_by(6, day => rng.between(0, min(count_on_duty(patterns, now, day), most)))
  hire = Size(rng.between(0, most))

  problem = Problem(needs.map(need => Need(need)), patterns)
  solution = search.solve(problem, () => true, to_tally(problem, now))
  var countdown = Countdown { limit: Int(checks) % 30 }
  flat = to_flat(mend_after(solution, now, hire, edit countdown).roster)
  expect flat.size() == count_officers(now) + hire
  for at, count in to_flat(now).by_place { expect flat.by_place[at] >= count }
}

test "recruits are placed even if nobody is needed" {
  expect mended([0], [Pattern.parse("X..")], [[0, 2, 0]], none, 4).roster == [[2, 2, 2]]
  expect mended([0], [Pattern.parse("X..")], [[0, 0, 0]], none, 1).roster == [[1, 0, 0]]
}

test "with no time, recruits are spread over the starts" {
  pattern = Pattern.parse("XX..")
  expect mended([1], [pattern], [[1, 0, 1, 0]], 0, 40).roster == [[11, 10, 11, 10]]
  expect mended([1], [pattern], [[1, 0, 1, 0]], 0, 2).roster == [[2, 0, 2, 0]]
  expect mended([1], [pattern], [[0, 0, 0, 0]], 0, 42).roster == [[11, 10, 11, 10]]
}

// The irregular pattern is the lighter, so an even spread over both would leave far more spare.
test "a large intake comes close to the smallest largest spare, long before the cuts are done" {
  patterns = ["XXXXXX.", "XX..X.X...X..X.XX...X..X...."].map(text => Pattern.parse(text))
  now = patterns.map(pattern => pattern.days.map(_ => 0))
  mending = mended([9, 7, 8, 9, 5, 6, 7], patterns, now, 200, 10_001)

  // Ten days in 28 are worked, so no roster keeps every day below 3,564 to spare.
  expect mending.goal.spare(mending.roster).all(spare => spare < 3600)
}
