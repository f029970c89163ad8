// Exact fractions, as the solver reports them.
import big { Integer }

pub data Fraction { numerator: Integer, denominator: Integer } where denominator.sign() > 0

pub fn Fraction.floor(self) -> Integer { divide(@numerator, @denominator).quotient }

// What's left above the floor, as a numerator over the same denominator.
pub fn Fraction.remainder(self) -> Integer { divide(@numerator, @denominator).remainder }

// Shows a fraction that isn't negative in its lowest terms, as in "22 1/3".
pub fn Fraction.mixed_number(self) -> Text {
  common = @numerator.magnitude.gcd(@denominator.magnitude).to_integer()
  denominator = divide(@denominator, common).quotient
  parts = divide(divide(@numerator, common).quotient, denominator)
  whole = parts.quotient.decimal().with_commas()
  if parts.remainder.is_zero() { return whole }
  rest = "{parts.remainder.decimal().with_commas()}/{denominator.decimal().with_commas()}"
  if parts.quotient.is_zero() { rest } else { "{whole} {rest}" }
}

fn divide(number: Integer, divisor: Integer) -> big.Division {
  number.div_rem_floor(divisor) else panic("a denominator is positive")
}
