// Exact probabilities, and how they're read and shown.
import big { Integer, Nat }
import decimal

// The fraction needn't be in lowest terms, so compare two chances with `is_at_most`, and not `==`.
pub data Chance { numerator: Integer, denominator: Integer }
  where is_probability(numerator, denominator)

fn is_probability(numerator: Integer, denominator: Integer) -> Bool {
  claim result == (0 <= numerator.value() <= denominator.value() and denominator.value() > 0)

  zero = Integer.from_int(0)
  zero.compare(numerator) <= 0
    and numerator.compare(denominator) <= 0
    and zero.compare(denominator) < 0
}

pub fn Chance.new(numerator: Int, denominator: Int) -> Chance {
  require 0 <= numerator <= denominator, denominator > 0

  Chance { numerator: Integer.from_int(numerator), denominator: Integer.from_int(denominator) }
}

// Whether this chance is at most `part` out of `whole`.
pub spec fn Chance.is_within(self, part: Int, whole: Int) -> Bool {
  @numerator.value() * whole <= part * @denominator.value()
}

pub spec fn Chance.is_at_least(self, part: Int, whole: Int) -> Bool {
  @numerator.value() * whole >= part * @denominator.value()
}

// Whether the event may happen, and may not.
pub spec fn Chance.is_uncertain(self) -> Bool { 0 < @numerator.value() < @denominator.value() }

pub fn Chance.is_at_most(self, other: Chance) -> Bool {
  claim result == @is_within(other.numerator.value(), other.denominator.value())

  @numerator.mul(other.denominator).compare(other.numerator.mul(@denominator)) <= 0
}

// The chance that the event doesn't happen.
pub fn Chance.opposite(self) -> Chance {
  Chance { numerator: @denominator.sub(@numerator), denominator: @denominator }
}

pub fn Chance.is_impossible(self) -> Bool { @numerator.is_zero() }

pub fn Chance.is_certain(self) -> Bool {
  claim result == (@numerator.value() == @denominator.value())

  proof @numerator.equals_by_value(@denominator)
  @numerator == @denominator
}

// Reads a percentage such as 2.5%, or a fraction such as 1/40. A bare 0.5 is refused, since some
// people would mean 50% by it, and others 0.5%.
pub fn parse(text: Str) -> Chance? {
  (numerator, denominator) = if text.strip_suffix("%") is some(percentage) {
    (whole, after_point) = percentage.cut('.')
    places = after_point else ""
    (try parse_digits(whole + places), Integer.from_int(10).pow(places.size).mul_int(100))
  } else {
    (above, below) = text.cut('/')
    (try parse_digits(above), try parse_digits(try below))
  }

  if is_probability(numerator, denominator) { Chance { numerator, denominator } } else { none }
}

fn parse_digits(text: Str) -> Integer? { (try Nat.parse_decimal(text)).to_integer() }

// Returns the chance in lowest terms, as in 4/11.
pub fn Chance.fraction(self) -> Text {
  if @is_impossible() { return "0" }
  if @is_certain() { return "1" }

  common = @numerator.magnitude.gcd(@denominator.magnitude).to_integer()
  "{divide(@numerator, common, :floor)}/{divide(@denominator, common, :floor)}"
}

// Returns the nearest percentage with two places, but never calls a possible event 0%, or an
// uncertain one 100%.
pub fn Chance.percent(self) -> Text {
  spec part = @numerator.value()
  spec whole = @denominator.value()
  spec nearest = (part * 20_000 + whole) / (2 * whole)
  claim if part == 0 { result == "0%" }
  claim if part == whole { result == "100%" }
  claim if part > 0 and nearest == 0 { result == "<0.01%" }
  claim if part < whole and nearest == 10_000 { result == ">99.99%" }
  claim if 0 < nearest < 10_000 { result == fixed_point_text(nearest, 2) + "%" }

  if @is_impossible() { return "0%" }
  if @is_certain() { return "100%" }

  points = @basis_points(:half_up)
  prove points == nearest
  match points {
    0 => "<0.01%"
    10_000 => ">99.99%"
    else => "{decimal.text(points, 2)}%"
  }
}

// A chance that's only known to lie in a range.
pub data Bounds { low: Chance, high: Chance }

fn Bounds.is_single(self) -> Bool { @high.is_at_most(@low) }

// Whether the high end is above the low one.
spec fn Bounds.is_range(self) -> Bool {
  not @high.is_within(@low.numerator.value(), @low.denominator.value())
}

pub fn Bounds.fractions(self) -> Text {
  claim result
    == if @is_range() { "{@low.fraction()} to {@high.fraction()}" } else { @low.fraction() }

  if @is_single() { @low.fraction() } else { "{@low.fraction()} to {@high.fraction()}" }
}

// A range is rounded outward, so that what's shown still bounds the chance.
pub fn Bounds.percent(self) -> Text {
  spec low = @low.numerator.value() * 10_000 / @low.denominator.value()
  spec high = (@high.numerator.value() * 10_000).ceil_div(@high.denominator.value())
  claim if not @is_range() { result == @low.percent() }
  claim if @is_range() {
    result == fixed_point_text(low, 2) + "-" + fixed_point_text(high, 2) + "%"
  }

  if @is_single() { return @low.percent() }

  "{decimal.text(@low.basis_points(:floor), 2)}-{decimal.text(@high.basis_points(:ceiling), 2)}%"
}

// Counts in hundredths of a percent.
fn Chance.basis_points(self, rounding: Round) -> Int {
  claim big.is_rounded_quotient(result, @numerator.value() * 10_000, @denominator.value(), rounding)

  divide(@numerator.mul_int(10_000), @denominator, rounding).to_int()
    else panic("a chance is at most 100%")
}

fn divide(dividend: Integer, divisor: Integer, rounding: Round) -> Integer {
  dividend.div_rounded(divisor, rounding) else panic("a denominator and its factors aren't 0")
}
