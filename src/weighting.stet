// Chooses weights that a person can check. The solver's own can run to many digits, but a bound is
// rounded up to whole officers, so rougher weights often prove just as much.
import big { Nat }
import ./counting { Argument, largest }
import ./problem { Problem }

// Returns an argument that's at least as strong as the one from `exact`, with small weights.
// Being stopped only makes it hurry, since weights that nobody can check would be no use.
pub fn simple_argument(problem: Problem, exact: [Nat], should_stop: fn() -> Bool) -> Argument {
  require exact.size == problem.needs.size
  claim result.is_right_for(problem) and problem.takes_at_least(result.bound)

  plain = plain_argument(problem)
  rounded = rounded_argument(problem, lowest_terms(exact), should_stop)
  if is_preferred(plain, rounded) { plain } else { rounded }
}

// The better of the two arguments that need no solving.
pub fn plain_argument(problem: Problem) -> Argument {
  claim result.is_right_for(problem) and problem.takes_at_least(result.bound)

  one_day = Argument(problem, busiest_day(problem))
  all_days = Argument(problem, every_needed_day(problem))
  if is_preferred(one_day, all_days) { one_day } else { all_days }
}

fn is_preferred(argument: Argument, other: Argument) -> Bool {
  if argument.bound != other.bound { return argument.bound > other.bound }
  total(argument.weights).compare(total(other.weights)) <= 0
}

fn rounded_argument(problem: Problem, weights: [Nat], should_stop: fn() -> Bool) -> Argument {
  claim result.is_right_for(problem) and problem.takes_at_least(result.bound)

  exact = Argument(problem, weights)
  heaviest = largest(weights)
  var top = Nat.from_u64(1)
  while top.compare(heaviest) < 0 {
    rounded = Argument(problem, weights.map(weight => nearest_quotient(weight.mul(top), heaviest)))
    if rounded.bound >= exact.bound { return rounded }

    // Every scale is tried up to 32, and after that they grow by a 32nd. In a hurry, there's just
    // one try for each digit.
    top = if should_stop() {
      top.mul(Nat.from_u64(10))
    } else {
      top.add(top.shr(5)).add(Nat.from_u64(1))
    }
  }

  exact
}

fn every_needed_day(problem: Problem) -> List<Nat> { problem.needs.map(need => point_if(need > 0)) }

fn busiest_day(problem: Problem) -> List<Nat> {
  busiest = problem.needs.find_max_by(need => need)
  List.filled_by(problem.needs.size, day => point_if(busiest == day))
}

fn point_if(counts: Bool) -> Nat {
  Nat.from_u64(if counts { 1 } else { 0 })
}

fn lowest_terms(weights: [Nat]) -> List<Nat> {
  var common = Nat.zero()
  for weight in weights { common = common.gcd(weight) }
  if common.is_zero() { return weights }
  weights.map(weight => nearest_quotient(weight, common))
}

fn nearest_quotient(number: Nat, divisor: Nat) -> Nat {
  division = number.add(divisor.shr(1)).div_rem(divisor) else panic("division by zero")
  division.quotient
}

fn total(weights: [Nat]) -> Nat {
  var sum = Nat.zero()
  for weight in weights { sum = sum.add(weight) }
  sum
}
