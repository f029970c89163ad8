// Linear inequalities in whole numbers, and the one way that a new one is drawn from others.
import ./whole { Whole }

// A value for each variable, of any size. Variables count from 0.
pub spec data Point { values: List<Int> }

pub data Term { variable: Size, factor: Whole }

// The terms add up to `at_least` or more.
pub data Inequality { terms: List<Term>, at_least: Whole }

pub spec fn value_at(point: Point, variable: Int) -> Int { point.values.get(variable) else 0 }

pub spec fn total_at(point: Point, terms: [Term]) -> Int {
  terms.sum(term => term.factor.value() * value_at(point, term.variable))
}

pub spec fn Inequality.holds_at(self, point: Point) -> Bool {
  total_at(point, @terms) >= @at_least.value()
}

pub spec fn all_hold_at(point: Point, inequalities: [Frozen<Inequality>]) -> Bool {
  every inequality in inequalities { inequality.holds_at(point) }
}

// The total of the first `count` factors, which belong to the variables from `first` on.
pub spec fn dot(point: Point, first: Int, factors: [Whole], count: Int) -> Int {
  range_list(0, count).sum(at => product(point, first, factors, at))
}

pub spec fn product(point: Point, first: Int, factors: [Whole], at: Int) -> Int {
  if 0 <= at < factors.size { factors[at].value() * value_at(point, first + at) } else { 0 }
}

// Gives the factors to the variables from `first` on, and leaves out the zeros.
pub fn terms_from(first: Size, factors: [Whole]) -> List<Term> {
  claim every point: Point {
    total_at(point, result) == dot(point, first, factors, factors.size)
  }

  var terms = List<Term>()
  for at, factor in factors {
    invariant every point: Point { total_at(point, terms) == dot(point, first, factors, at) }

    if factor.sign() != 0 { terms.push(Term { variable: first + at, factor }) }
  }

  terms
}

// Adds up the inequalities by their weights, and divides. The divisor has to go into every factor,
// so the total is a whole number, and the limit can be rounded up.
pub fn rounded_sum(
  inequalities: [Frozen<Inequality>],
  weights: [Whole],
  divisor: Whole,
  variable_count: Size,
) -> Inequality {
  require weights.size == inequalities.size, divisor.sign() > 0
  claim every point: Point {
    if all_hold_at(point, inequalities) { result.holds_at(point) }
  }

  var sum = Sum { factors: List.filled(variable_count, Whole.small(0)), at_least: :small(0) }
  for at, weight in weights {
    invariant every point: Point {
      if all_hold_at(point, inequalities) { sum.excess_at(point) >= 0 }
    }

    if weight.sign() < 0 { panic("a negative weight would turn an inequality round") }
    if weight.sign() > 0 { sum.add(inequalities[at], weight) }
  }

  sum.divided(divisor)
}

// An inequality with a factor for every variable.
type Sum { factors: List<Whole>, at_least: Whole }

spec fn Sum.excess_at(self, point: Point) -> Int {
  dot(point, 0, @factors, @factors.size) - @at_least.value()
}

fn Sum.add(edit self, inequality: Inequality, weight: Whole) {
  claim every point: Point {
    @excess_at(point)
      == (old self).excess_at(point)
        + weight.value() * (total_at(point, inequality.terms) - inequality.at_least.value())
  }

  for at, term in inequality.terms {
    invariant every point: Point {
      @excess_at(point)
        == (old self).excess_at(point) + weight.value() * total_at(point, inequality.terms[..at])
    }

    spec before = @factors
    @factors[term.variable] = @factors[term.variable].plus_product(weight, term.factor)
    prove every point: Point {
      dot(point, 0, @factors, @factors.size)
        == dot(point, 0, before, before.size)
          + weight.value() * (term.factor.value() * value_at(point, term.variable))
    } by {
      sum_differs_at(
        range_list(0, before.size),
        term.variable,
        each => product(point, 0, before, each),
        each => product(point, 0, @factors, each),
      )
    }
  }

  @at_least = @at_least.plus_product(weight, inequality.at_least)
}

fn Sum.divided(self, divisor: Whole) -> Inequality {
  require divisor.sign() > 0
  claim every point: Point {
    if @excess_at(point) >= 0 { result.holds_at(point) }
  }

  factors = @factors.map(factor => exact_quotient(factor, divisor))
  prove every point: Point {
    dot(point, 0, @factors, factors.size) == divisor.value() * dot(point, 0, factors, factors.size)
  } by {
    sum_scaled(
      range_list(0, factors.size),
      divisor.value(),
      each => product(point, 0, factors, each),
      each => product(point, 0, @factors, each),
    )
  }

  limit = @at_least.divide(divisor)
  rounding = Whole.small(limit.remainder.sign())
  Inequality {
    terms: terms_from(0, factors),
    at_least: limit.quotient.plus_product(rounding, :small(1)),
  }
}

fn exact_quotient(number: Whole, divisor: Whole) -> Whole {
  require divisor.sign() > 0
  claim result.value() * divisor.value() == number.value()

  division = number.divide(divisor)
  if division.remainder.sign() != 0 { panic("the weights leave a factor that isn't whole") }
  division.quotient
}
