// Whole numbers of any size, for the solver's table. Nearly all of them fit in 64 bits, and those
// don't allocate, as a big.Integer would.
import big { Integer }

// A number is only `large` if it doesn't fit in an Int.
pub type Whole = small(Int) | large(Frozen<Integer>)

pub spec fn Whole.value(self) -> Int {
  match self {
    :small(number) => number
    :large(number) => number.value()
  }
}

pub fn Whole.of(take number: Integer) -> Whole {
  claim result.value() == number.value()

  if number.to_int() is some(small) { :small(small) } else { :large(Frozen.of(number)) }
}

pub fn Whole.to_integer(self) -> Integer {
  claim result.value() == @value()

  match self {
    :small(number) => Integer.from_int(number)
    :large(number) => number
  }
}

// For choices that needn't be exact. A number that's too large for a float becomes an infinity.
pub fn Whole.estimate(self) -> F64 {
  match self {
    :small(number) => F64(number)
    :large(number) => number.to_float() else (F64(number.sign()) * F64.infinity())
  }
}

pub fn Whole.sign(self) -> Int {
  claim result == @value().sign()

  match self {
    :small(number) => number.sign()
    :large(number) => number.sign()
  }
}

pub fn Whole.abs(self) -> Whole { @times(@sign()) }
pub fn Whole.times(self, factor: Int) -> Whole { Whole.small(0).plus_times(self, factor) }

// Returns self + other * factor.
pub fn Whole.plus_times(self, other: Whole, factor: Int) -> Whole {
  combine(self, :small(1), other, :small(factor), :small(1))
}

// Returns self + a * b.
pub inline fn Whole.plus_product(self, a: Whole, b: Whole) -> Whole {
  claim result.value() == @value() + a.value() * b.value()

  if self is :small(base)
      and a is :small(x)
      and b is :small(y)
      and Int.of(i128(base) + i128(x) * i128(y)) is some(sum) {
    return :small(sum)
  }

  Whole.of(@to_integer().add(a.to_integer().mul(b.to_integer())))
}

pub data Division { quotient: Whole, remainder: Whole }

// Rounds down, so the remainder is never negative.
pub fn Whole.divide(self, divisor: Whole) -> Division {
  require divisor.sign() > 0
  claim result.quotient.value() * divisor.value() + result.remainder.value() == @value()
  claim 0 <= result.remainder.value() < divisor.value()

  if self is :small(a) and divisor is :small(b) {
    return Division { quotient: :small(a.floor_div(b)), remainder: :small(a.floor_mod(b)) }
  }

  division = @to_integer().div_rem_floor(divisor.to_integer()) else panic("division by zero")
  Division { quotient: Whole.of(division.quotient), remainder: Whole.of(division.remainder) }
}

// Returns (a * b + c * d) / divisor, rounded toward zero.
pub inline fn combine(a: Whole, b: Whole, c: Whole, d: Whole, divisor: Whole) -> Whole {
  if combine_small(a, b, c, d, divisor) is some(small) { return :small(small) }
  combine_large(a, b, c, d, divisor)
}

inline fn combine_small(a: Whole, b: Whole, c: Whole, d: Whole, divisor: Whole) -> Int? {
  sum = (try a.widened()) * (try b.widened()) + (try c.widened()) * (try d.widened())
  Int.of(sum / (try divisor.widened()))
}

// The lowest Int is left out, since twice its square doesn't fit in an i128.
inline fn Whole.widened(self) -> i128? {
  if self is :small(number) and number != Int.min_value() { i128(number) } else { none }
}

fn combine_large(a: Whole, b: Whole, c: Whole, d: Whole, divisor: Whole) -> Whole {
  sum = a.to_integer().mul(b.to_integer()).add(c.to_integer().mul(d.to_integer()))
  division = sum.div_rem_truncated(divisor.to_integer()) else panic("division by zero")
  Whole.of(division.quotient)
}
