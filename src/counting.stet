// The weighted counting argument. Give each day a weight in points, which an officer earns by
// working it. The needs then call for so many points, and one officer can only earn so many.
import big { Nat }
import ./problem { Problem }

pub data Argument {
  weights: List<Nat>,   // for each day
  earnings: List<Nat>,  // the points that one officer earns in a cycle, for each start
  most_earned: Nat,
  needed: Nat,
  bound: Int,  // needed / most_earned, rounded up
}

// Every figure that a reader will check follows from the weights and the problem.
pub spec fn Argument.is_right_for(self, problem: Problem) -> Bool {
  @weights.size == problem.needs.size
    and @earnings.size == problem.starts.size
    and @needed.value() == needed(problem, @weights)
    and (every start, points in @earnings { points.value() == earned(problem, @weights, start) })
    and is_largest(@most_earned, @earnings)
    and is_rounded_up(@bound, @needed.value(), @most_earned.value())
}

pub spec fn is_largest(most: Nat, numbers: [Nat]) -> Bool {
  (every number in numbers { number.value() <= most.value() })
    and (most.value() == 0 or any number in numbers { number.value() == most.value() })
}

// Any weights make a true argument, and well-chosen ones make a strong one.
pub fn Argument.new(problem: Problem, weights: [Nat]) -> Argument {
  require weights.size == problem.needs.size
  claim problem.takes_at_least(result.bound)
  claim result.weights == weights and result.is_right_for(problem)

  earnings = List.filled_by(problem.starts.size, start => points_earned(problem, weights, start))
  most_earned = largest(earnings)
  points = points_needed(problem, weights)
  bound = officers_for(points, most_earned)
  prove every tally: List<Int> {
    if problem.is_covered_by(tally) { tally.sum() >= bound }
  } by {
    nobody_earns_more(problem, weights, tally, most_earned.value())
  }

  Argument { weights, earnings, most_earned, needed: points, bound }
}

// If nobody earns a point, the count shows nothing, and the bound is 0.
pub spec fn is_rounded_up(bound: Int, points: Int, each_earns: Int) -> Bool {
  if each_earns == 0 { bound == 0 } else { (bound - 1) * each_earns < points <= bound * each_earns }
}

fn officers_for(points: Nat, each_earns: Nat) -> Int {
  claim is_rounded_up(result, points.value(), each_earns.value())

  division = points.div_rem(each_earns) else return 0
  whole = division.quotient.to_integer().to_int() else panic("a bound is at most the needs' sum")
  if division.remainder.is_zero() { whole } else { whole + 1 }
}

pub fn largest(numbers: [Nat]) -> Nat {
  claim is_largest(result, numbers)

  var most = Nat.zero()
  for number in numbers {
    if number.compare(most) > 0 { most = number }
  }

  most
}

pub fn points_needed(problem: Problem, weights: [Nat]) -> Nat {
  require weights.size == problem.needs.size
  claim result.value() == needed(problem, weights)

  var total = Nat.zero()
  for day, weight in weights {
    if not weight.is_zero() {
      total = total.add(weight.mul(Nat.from_u64(u64(problem.needs[day]))))
    }
  }

  total
}

pub fn points_earned(problem: Problem, weights: [Nat], start: Size) -> Nat {
  require start < problem.starts.size
  claim result.value() == earned(problem, weights, start)

  var total = Nat.zero()
  for day, weight in weights {
    if not weight.is_zero() and problem.starts[start].works(day) { total = total.add(weight) }
  }

  total
}

pub spec fn needed(problem: Problem, weights: [Nat]) -> Int {
  range_list(0, weights.size).sum(day => weight_of(weights, day) * (problem.needs.get(day) else 0))
}

pub spec fn earned(problem: Problem, weights: [Nat], start: Int) -> Int {
  range_list(0, weights.size)
    .sum(day => if problem.works(start, day) { weight_of(weights, day) } else { 0 })
}

pub spec fn earned_by_all(problem: Problem, weights: [Nat], tally: [Int]) -> Int {
  range_list(0, tally.size)
    .sum(start => (tally.get(start) else 0) * earned(problem, weights, start))
}

spec fn weight_of(weights: [Nat], day: Int) -> Int {
  claim result >= 0

  if 0 <= day < weights.size { weights[day].value() } else { 0 }
}

// The heart of the argument: the points can be added up by officer or by day.
pub proof fn cover_earns_enough(problem: Problem, weights: [Nat], tally: [Int]) {
  require weights.size == problem.needs.size, problem.is_covered_by(tally)
  claim earned_by_all(problem, weights, tally) >= needed(problem, weights)

  spec starts = range_list(0, tally.size)
  spec days = range_list(0, weights.size)
  prove every start in starts {
    days.sum(day => earned_on(problem, weights, tally, start, day))
      == (tally.get(start) else 0) * earned(problem, weights, start)
  } by {
    sum_scaled(
      days,
      tally.get(start) else 0,
      day => if problem.works(start, day) { weight_of(weights, day) } else { 0 },
      day => earned_on(problem, weights, tally, start, day),
    )
  }

  prove every day in days {
    starts.sum(start => earned_on(problem, weights, tally, start, day))
      == weight_of(weights, day) * problem.cover(tally, day)
  } by {
    sum_scaled(
      starts,
      weight_of(weights, day),
      start => if problem.works(start, day) { tally.get(start) else 0 } else { 0 },
      start => earned_on(problem, weights, tally, start, day),
    )
  }

  sum_by_rows_or_columns(
    starts,
    days,
    (start, day) => earned_on(problem, weights, tally, start, day),
    start => (tally.get(start) else 0) * earned(problem, weights, start),
    day => weight_of(weights, day) * problem.cover(tally, day),
  )
  sum_le(
    days,
    day => weight_of(weights, day) * (problem.needs.get(day) else 0),
    day => weight_of(weights, day) * problem.cover(tally, day),
  )
}

spec fn earned_on(problem: Problem, weights: [Nat], tally: [Int], start: Int, day: Int) -> Int {
  if problem.works(start, day) { (tally.get(start) else 0) * weight_of(weights, day) } else { 0 }
}

proof fn nobody_earns_more(problem: Problem, weights: [Nat], tally: [Int], most: Int) {
  require weights.size == problem.needs.size, problem.is_covered_by(tally)
  require every start in 0..tally.size { earned(problem, weights, start) <= most }
  claim tally.sum() * most >= needed(problem, weights)

  cover_earns_enough(problem, weights, tally)
  sum_le(
    range_list(0, tally.size),
    start => (tally.get(start) else 0) * earned(problem, weights, start),
    start => (tally.get(start) else 0) * most,
  )
}
