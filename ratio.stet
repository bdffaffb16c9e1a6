// Exact fractions of any size, which every length and factor in a formula is made of.

part proofs/ratio

import big { Integer, Nat }
import system
import ./notation { signed_value, unsigned_value }
import ./rational { Rational, fraction, whole }

// It's kept in lowest terms, with a positive denominator, so `==` compares values.
pub type Ratio { pub readonly numerator: Integer, pub readonly denominator: Integer }
  claim @denominator.value() > 0

// The number that it stands for, in claims.
internal spec fn Ratio.exact(self) -> Rational {
  fraction(@numerator.value(), @denominator.value())
}

Ratio is Equal

// Shows a decimal such as 12.5 if there's an exact one, and otherwise a fraction such as 100/3.
pub Ratio is Shown {
  fn text(self) -> Text { @decimal() else "{@numerator}/{@denominator}" }
}

pub fn Ratio.new(numerator: Int, denominator: Int = 1) -> Ratio {
  require denominator != 0
  claim result.exact() == fraction(numerator, denominator)

  in_lowest_terms(Integer.from_int(numerator), Integer.from_int(denominator))
}

// Reads a decimal such as 12, -0.5 or .25, of any length.
pub fn Ratio.parse(text: Str) -> Ratio? {
  claim result?.exact() == signed_value(text)

  if text.strip_prefix("-") is some(rest) { return Ratio.parse_unsigned(rest)?.negated() }
  Ratio.parse_unsigned(text.trim_prefix("+"))
}

internal fn Ratio.parse_unsigned(text: Str) -> Ratio? {
  claim result?.exact() == unsigned_value(text)

  (whole, after_point) = text.cut('.')
  places = after_point else ""
  if after_point is not none and places.is_empty() { return none }

  digits = try Nat.parse_decimal(whole + places, system.no_limit)
  in_lowest_terms(digits.to_integer(), Integer.from_int(10).pow(places.size))
}

// Returns exactly the value that the float holds, so 0.1 is slightly more than a tenth. Returns
// none for an infinity or NaN.
pub fn Ratio.from_float(number: F64) -> Ratio? {
  if not number.is_finite() { return none }

  // Doubling a float that isn't whole is exact, and makes it whole within 1,074 steps.
  for doublings in 0..=1074 {
    doubled = number * 2.0.powi(doublings / 2) * 2.0.powi(doublings - doublings / 2)
    if doubled == doubled.floor() {
      return in_lowest_terms(try Integer.from_float(doubled), Integer.from_int(1).shl(doublings))
    }
  }

  panic("a float has at most 1,074 binary places")
}

// Returns the nearest float, or none if the number is too large for one.
pub fn Ratio.to_float(self) -> F64? { @numerator.divide_to_float(@denominator) }

// Rounds to a whole number, or returns none if that's too large for an Int.
pub fn Ratio.round(self, rounding: Round) -> Int? {
  rounded = @numerator.div_rounded(@denominator, rounding) else panic("a denominator isn't zero")
  rounded.to_int()
}

// Returns the number as a decimal, or none if its digits would go on forever.
pub fn Ratio.decimal(self) -> Text? {
  claim if result is some(text) { signed_value(text) == @exact() }
  claim never panics except ["deep recursion"]

  digits = try @abs().unsigned_decimal()
  proof rational.negation_cancels(@exact())
  if @is_negative() { "-{digits}" } else { digits }
}

internal fn Ratio.abs(self) -> Ratio {
  claim result.numerator.value() >= 0
  claim result.exact() == if @is_negative() { @exact().negated() } else { @exact() }

  proof rational.multiply_fractions(-1, 1, @numerator.value(), @denominator.value())
  Ratio { numerator: @numerator.abs(), denominator: @denominator }
}

internal fn Ratio.unsigned_decimal(self) -> Text? {
  proved require @numerator.value() >= 0
  claim if result is some(text) { unsigned_value(text) == @exact() }

  proof notation.digits_read_back(@numerator.value())
  if @denominator.to_int() == 1 { return @numerator.decimal() }

  // A denominator of 2^a * 5^b needs max(a, b) places, which is less than its number of bits.
  places = Size(@denominator.magnitude.bit_length())
  shifted = @numerator.magnitude.mul(Nat.from_u64(10).pow(places))
  division = shifted.div_rem(@denominator.magnitude) else panic("a denominator isn't zero")
  if not division.remainder.is_zero() { return none }

  proof rational.equal_fractions(
    division.quotient.value(),
    big.power(10, places),
    @numerator.value(),
    @denominator.value(),
  )
  with_places(division.quotient, places)
}

// Writes `number` over 10^places, with no zeros at the end of its fraction.
fn with_places(number: Nat, places: Size) -> Text {
  claim unsigned_value(result) == fraction(number.value(), big.power(10, places))

  digits = number.decimal().pad_start(places + 1, '0')
  proof notation.padded_digits_read_back(number.value(), places + 1)
  point = digits.size - places
  var end = digits.size
  while end > point and digits[end - 1] == '0' {
    invariant notation.with_point(digits.bytes[..end], end - point)
      == notation.with_point(digits, places)

    proof notation.last_zero_is_dropped(digits.bytes[..end], end - point)
    end -= 1
  }

  proof notation.point_reads_back(digits.bytes[..point], digits.bytes[point..end])
  if end == point { digits[..point] } else { "{digits[..point]}.{digits[point..end]}" }
}

pub fn Ratio.is_zero(self) -> Bool {
  claim result == (@exact() == whole(0))

  @numerator.is_zero()
}

pub fn Ratio.is_negative(self) -> Bool {
  claim result == not whole(0).is_at_most(@exact())

  proof @numerator.magnitude.equals_by_value(Nat.zero())
  @numerator.negative
}

// Returns -1, 0 or 1, as this number is less than, equal to or greater than the other.
pub fn Ratio.compare(self, other: Ratio) -> Int {
  claim (result <= 0) == @exact().is_at_most(other.exact())
  claim (result == 0) == (@exact() == other.exact())

  spec (a, b) = (@numerator.value(), @denominator.value())
  spec (c, d) = (other.numerator.value(), other.denominator.value())
  proof rational.order_fractions(a, b, c, d)
  proof rational.equal_fractions(a, b, c, d)
  @numerator.mul(other.denominator).compare(other.numerator.mul(@denominator))
}

pub fn Ratio.negated(self) -> Ratio {
  claim result.exact() == @exact().negated()

  proof rational.multiply_fractions(-1, 1, @numerator.value(), @denominator.value())
  Ratio { numerator: @numerator.neg(), denominator: @denominator }
}

pub fn Ratio.plus(self, other: Ratio) -> Ratio {
  claim result.exact() == @exact().plus(other.exact())

  // This and `times` look for common factors before they multiply, as in Knuth's section 4.5.1.
  // Reducing the result instead makes a long chain of operations take cubic time.
  common = greatest_common_factor(@denominator, other.denominator)
  (mine, theirs) = (without(common, @denominator), without(common, other.denominator))
  part = in_lowest_terms(@numerator.mul(theirs).add(other.numerator.mul(mine)), common)
  proof sum_is_exact(self, other, common.value(), mine.value(), theirs.value(), part)
  Ratio { numerator: part.numerator, denominator: part.denominator.mul(mine.mul(theirs)) }
}

pub fn Ratio.minus(self, other: Ratio) -> Ratio {
  claim result.exact() == @exact().plus(other.exact().negated())

  @plus(other.negated())
}

pub fn Ratio.times(self, other: Ratio) -> Ratio {
  claim result.exact() == @exact().times(other.exact())

  x = in_lowest_terms(@numerator, other.denominator)
  y = in_lowest_terms(other.numerator, @denominator)
  proof product_is_exact(self, other, x, y)
  Ratio { numerator: x.numerator.mul(y.numerator), denominator: x.denominator.mul(y.denominator) }
}

// Returns none for zero.
pub fn Ratio.reciprocal(self) -> Ratio? {
  claim (result is none) == (@exact() == whole(0))
  claim if result is some(flipped) { flipped.exact() == @exact().reciprocal() }

  if @is_zero() { return none }

  spec (a, b) = (@numerator.value(), @denominator.value())
  proof rational.flip_fraction(a, b)
  proof rational.equal_fractions(b, a, -b, -a)
  Ratio { numerator: @denominator.mul_int(@numerator.sign()), denominator: @numerator.abs() }
}

// Returns none if the divisor is zero.
pub fn Ratio.divided_by(self, divisor: Ratio) -> Ratio? {
  claim (result is none) == (divisor.exact() == whole(0))
  claim if result is some(quotient) {
    quotient.exact() == @exact().times(divisor.exact().reciprocal())
  }

  @times(try divisor.reciprocal())
}

fn in_lowest_terms(numerator: Integer, denominator: Integer) -> Ratio {
  proved require denominator.value() != 0
  claim result.numerator.value() * denominator.value()
    == numerator.value() * result.denominator.value()
  claim result.exact() == fraction(numerator.value(), denominator.value())

  // The common factor takes the denominator's sign, so that dividing leaves that positive.
  magnitude = greatest_common_factor(numerator, denominator)
  common = if denominator.negative { magnitude.neg() } else { magnitude }
  (top, bottom) = (without(common, numerator), without(common, denominator))
  proof rational.equal_fractions(
    top.value(),
    bottom.value(),
    numerator.value(),
    denominator.value(),
  )
  Ratio { numerator: top, denominator: bottom }
}

fn greatest_common_factor(a: Integer, b: Integer) -> Integer {
  claim result.value() >= 0

  a.magnitude.gcd(b.magnitude).to_integer()
}

// The library's gcd isn't proved, so this checks that the factor really is one.
fn without(factor: Integer, multiple: Integer) -> Integer {
  claim factor.value() != 0 and result.value() * factor.value() == multiple.value()

  division = multiple.div_rem_truncated(factor) else panic("a common factor isn't zero")
  if not division.remainder.is_zero() { panic("a common factor divides both numbers") }
  division.quotient
}
