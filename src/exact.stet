// Exact arithmetic on numbers of any size.
import big { Integer }
import ./spelling

pub type Positive = Integer where not it.negative and not it.is_zero()

// A whole number for claims to range over, where `every n: Int` would stop at 64 bits.
pub spec data Whole { value: Int }

// Divides, rounding down, so that the remainder is never negative.
pub fn divide(dividend: Integer, divisor: Positive) -> big.Division {
  claim result.quotient.value() * divisor.value() + result.remainder.value() == dividend.value()
  claim 0 <= result.remainder.value() < divisor.value()

  dividend.div_rem_floor(divisor) else panic("a positive divisor isn't zero")
}

pub proof fn division_is_unique(dividend: Int, divisor: Int, quotient: Int, remainder: Int) {
  require quotient * divisor + remainder == dividend, 0 <= remainder < divisor
  claim quotient == dividend.floor_div(divisor), remainder == dividend.floor_mod(divisor)
}

pub fn divide_rounding_up(dividend: Integer, divisor: Positive) -> Integer {
  claim 0 <= result.value() * divisor.value() - dividend.value() < divisor.value()

  divide(dividend.neg(), divisor).quotient.neg()
}

// Divides by a small number, which leaves a small remainder.
pub fn divide_by_int(dividend: Integer, divisor: Int) -> (Integer, Int) {
  require divisor > 0
  claim result.0.value() * divisor + result.1 == dividend.value()
  claim 0 <= result.1 < divisor

  division = divide(dividend, Integer.from_int(divisor))
  remainder = division.remainder.to_int() else panic("a remainder is less than its divisor")
  (division.quotient, remainder)
}

// A fraction isn't kept in its lowest terms, so `==` tells 1/2 from 2/4.
pub data Fraction { numerator: Integer, denominator: Positive }

// The numerator of `self - other`, which has the sign of that difference.
pub spec fn Fraction.excess_over(self, other: Fraction) -> Int {
  @numerator.value() * other.denominator.value() - other.numerator.value() * @denominator.value()
}

pub fn Fraction.whole(take numerator: Integer) -> Fraction {
  Fraction { numerator, denominator: Integer.from_int(1) }
}

pub fn Fraction.add(self, other: Fraction) -> Fraction {
  numerator = @numerator.mul(other.denominator).add(other.numerator.mul(@denominator))
  Fraction { numerator, denominator: @denominator.mul(other.denominator) }
}

pub fn Fraction.neg(self) -> Fraction { Fraction { ..self, numerator: @numerator.neg() } }

pub fn Fraction.sub(self, other: Fraction) -> Fraction { @add(other.neg()) }

pub fn Fraction.mul(self, other: Fraction) -> Fraction {
  numerator = @numerator.mul(other.numerator)
  Fraction { numerator, denominator: @denominator.mul(other.denominator) }
}

pub fn Fraction.mul_int(self, factor: Int) -> Fraction {
  Fraction { ..self, numerator: @numerator.mul_int(factor) }
}

// The library's gcd isn't proved, so this tests that nothing is left over.
fn divide_by_factor(number: Integer, factor: Positive) -> Integer {
  claim result.value() * factor.value() == number.value()

  division = divide(number, factor)
  if not division.remainder.is_zero() { panic("a factor leaves no remainder") }
  division.quotient
}

pub spec fn Fraction.is_written_as(self, text: [u8]) -> Bool {
  spelling.fraction_value(text) is some(value)
    and value.equals(@numerator.value(), @denominator.value())
}

// It's written in its lowest terms, and as a whole number if it is one.
pub Fraction is Shown {
  fn text(self) -> Text {
    claim if @numerator.value() >= 0 { @is_written_as(result) }

    common = Positive.of(@numerator.magnitude.gcd(@denominator.magnitude).to_integer())
      else panic("a factor of a denominator isn't zero")
    (above, below) = (divide_by_factor(@numerator, common), divide_by_factor(@denominator, common))
    proof if @numerator.value() >= 0 { spelling.fraction_reads_back(above.value(), below.value()) }
    if below.to_int() == some(1) { "{above}" } else { "{above}/{below}" }
  }
}

// A number that was rounded down, and what that took off it.
pub data Rounded { whole: Integer, dropped: Fraction }

// Whether the two parts add up to exactly `numerator / denominator`, with less than 1 dropped.
pub spec fn Rounded.accounts_for(self, numerator: Int, denominator: Int) -> Bool {
  @dropped.denominator.value() == denominator
    and @whole.value() * denominator + @dropped.numerator.value() == numerator
    and 0 <= @dropped.numerator.value() < denominator
}

// Only one pair of parts accounts for a number.
pub proof fn rounding_is_unique(rounded: Rounded, numerator: Int, denominator: Int) {
  require rounded.accounts_for(numerator, denominator)
  claim rounded.whole.value() == numerator.floor_div(denominator)
  claim rounded.dropped.numerator.value() == numerator.floor_mod(denominator)
}

pub fn Fraction.round_down(self) -> Rounded {
  claim result.accounts_for(@numerator.value(), @denominator.value())

  division = divide(@numerator, @denominator)
  dropped = Fraction { numerator: division.remainder, denominator: @denominator }
  Rounded { whole: division.quotient, dropped }
}

// The nearest whole number, or the larger one if two are as near.
pub fn Fraction.nearest(self) -> Integer {
  spec below = @denominator.value()
  claim -below < 2 * (result.value() * below - @numerator.value()) <= below

  divide(@numerator.mul_int(2).add(@denominator), @denominator.mul_int(2)).quotient
}

test "division rounds down on both sides of zero" {
  expect divide_by_int(Integer.from_int(7), 3) == (Integer.from_int(2), 1)
  expect divide_by_int(Integer.from_int(-7), 3) == (Integer.from_int(-3), 2)
}

test "a fraction is written in its lowest terms" {
  (above, below) = (each(0..=12), each(1..=12))
  scale = Integer.from_int(10).pow(each(0, 40))
  fraction = Fraction { numerator: scale.mul_int(above), denominator: scale.mul_int(below) }
  common = above.gcd(below)
  expect "{fraction}"
    == if common == below { "{above / below}" } else { "{above / common}/{below / common}" }
}
