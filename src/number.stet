// The numbers that formulas work with.
//
// They're exact fractions wherever they can be, so that 0.1 + 0.2 isn't above a limit of 0.3, and
// 2.675 rounds as it does on paper. A root, a logarithm or the like makes a number approximate.
import big { Integer }
import ./estimate { Estimate }
import ./spelling

pub type Number = exact(Fraction) | approximate(Estimate)

// A fraction needn't be in its lowest terms.
pub type Fraction { pub readonly numerator: Integer, pub readonly denominator: Integer }
  claim @denominator.value() > 0

// The claims about numbers use only these whole numbers, and none of this module's arithmetic.
pub spec fn Fraction.top(self) -> Int { @numerator.value() }
pub spec fn Fraction.bottom(self) -> Int { @denominator.value() }

// Whether this is top ÷ bottom.
pub spec fn Fraction.is_ratio(self, top: Int, bottom: Int) -> Bool {
  @top() * bottom == top * @bottom()
}

// Whether this is exactly top ÷ bottom. It may be approximate only if one of them is very long.
pub spec fn Number.is_ratio(self, top: Int, bottom: Int) -> Bool {
  match self {
    :exact(fraction) => fraction.is_ratio(top, bottom)
    :approximate(_) => big.bit_size(top.abs()) >= 1000 or big.bit_size(bottom.abs()) >= 1000
  }
}

// Why a calculation has no result. A message follows the formula's name.
pub table Fault    | message: Str {
  division_by_zero | "divides by zero"
  not_real         | "has no real value"
  too_large        | "is too large to calculate"
  imprecise        | "can't be calculated precisely enough"
}

// A longer fraction becomes approximate, so that repeated squaring can't stall the editor.
const max_exact_bits = 2048

// No larger power of ten fits in a float.
const max_exponent = 308

pub fn Number.whole(value: Int) -> Number { :exact(Fraction.whole(value)) }

pub fn Fraction.whole(value: Int) -> Fraction {
  Fraction { numerator: Integer.from_int(value), denominator: Integer.from_int(1) }
}

pub fn Fraction.percent() -> Fraction {
  claim result.top() == 1 and result.bottom() == 100

  Fraction { numerator: Integer.from_int(1), denominator: Integer.from_int(100) }
}

pub fn Number.from_estimate(estimate: Estimate) -> Number {
  if estimate.value.is_nan() { fail Fault.not_real }
  if not estimate.value.is_finite() { fail Fault.too_large }
  if not estimate.low().is_finite() or not estimate.high().is_finite() { fail Fault.imprecise }
  :approximate(estimate)
}

fn Number.from_ratio(take numerator: Integer, take denominator: Integer) -> Number {
  claim if succeeds { result.is_ratio(numerator.value(), denominator.value()) }

  if denominator.is_zero() { fail Fault.division_by_zero }
  if not denominator.negative {
    return Number.from_fraction(Fraction { numerator, denominator })
  }

  Number.from_fraction(Fraction { numerator: numerator.neg(), denominator: denominator.neg() })
}

pub fn Number.from_fraction(take fraction: Fraction) -> Number {
  claim if succeeds { result.is_ratio(fraction.top(), fraction.bottom()) }

  // Nearly every fraction is far too short to be out of a float's range.
  if fraction.bits() < 1000 { return :exact(fraction) }
  nearest = fraction.to_float() else fail Fault.too_large
  reduced = fraction.in_lowest_terms()
  if reduced.bits() <= max_exact_bits { return :exact(reduced) }
  Number.from_estimate(Estimate.nearest(nearest))
}

// Returns digits × 10^exponent.
pub fn Fraction.from_decimal(take digits: Integer, exponent: Int) -> Fraction {
  claim result.top() == digits.value() * big.power(10, exponent)
  claim result.bottom() == big.power(10, -exponent)

  scale = Integer.from_int(10).pow(exponent.abs())
  if exponent < 0 { return Fraction { numerator: digits, denominator: scale } }
  Fraction { numerator: digits.mul(scale), denominator: Integer.from_int(1) }
}

// Reads a number such as -12, 0.50 or 5.67e-8.
pub fn Number.parse(text: Str) -> Number? {
  claim if spelling.read_plain(text) is some(written) and result is some(number) {
    number.is_ratio(written.top(), written.bottom())
  }

  lowered = text.lower_ascii()
  spec is_plain = spelling.read_plain(text) is not none

  (mantissa, exponent_text) = lowered.cut('e')
  exponent = try (exponent_text else "0").to_int()
  if not (-max_exponent <= exponent <= max_exponent) { return none }

  (whole, after_point) = mantissa.cut('.')
  decimals = after_point else ""
  if not decimals.bytes.all(byte => byte.is_digit()) { return none }

  digits = try Integer.parse_decimal("{whole}{decimals}")
  prove if is_plain { mantissa == text and exponent == 0 }
  prove if spelling.read_plain(text) is some(written) {
    written.digits == digits.value() and written.exponent == -decimals.size
  }

  fraction = Fraction.from_decimal(digits, exponent - decimals.size)
  Number.from_fraction(fraction) catch _ { return none }
}

// A Fraction's own arithmetic is exact however long its results get.
fn Fraction.negated(self) -> Fraction { Fraction { ..self, numerator: @numerator.neg() } }

pub fn Fraction.abs(self) -> Fraction {
  claim result.top() == @top().abs() and result.bottom() == @bottom()

  Fraction { ..self, numerator: @numerator.abs() }
}

fn Fraction.plus(self, other: Fraction) -> Fraction {
  Fraction {
    numerator: @numerator.mul(other.denominator).add(other.numerator.mul(@denominator)),
    denominator: @denominator.mul(other.denominator),
  }
}

pub fn Fraction.minus(self, other: Fraction) -> Fraction {
  claim result.top() == @top() * other.bottom() - other.top() * @bottom()
  claim result.bottom() == @bottom() * other.bottom()

  @plus(other.negated())
}

pub fn Fraction.times(self, other: Fraction) -> Fraction {
  claim result.top() == @top() * other.top() and result.bottom() == @bottom() * other.bottom()

  Fraction {
    numerator: @numerator.mul(other.numerator),
    denominator: @denominator.mul(other.denominator),
  }
}

pub fn Fraction.compare(self, other: Fraction) -> Int {
  claim result == (@top() * other.bottom() - other.top() * @bottom()).sign()

  @numerator.mul(other.denominator).compare(other.numerator.mul(@denominator))
}

pub fn Fraction.fits_in_float(self) -> Bool { @bits() < 1000 or @to_float() is not none }

fn Fraction.bits(self) -> Int {
  max(@numerator.magnitude.bit_length(), @denominator.magnitude.bit_length())
}

fn Fraction.to_float(self) -> F64? { @numerator.divide_to_float(@denominator) }

fn Fraction.in_lowest_terms(self) -> Fraction {
  claim result.is_ratio(@top(), @bottom())

  common = @numerator.magnitude.gcd(@denominator.magnitude).to_integer()
  top = @numerator.div_rem_truncated(common) else panic("a denominator isn't 0")
  bottom = @denominator.div_rem_truncated(common) else panic("a denominator isn't 0")

  // The library's gcd isn't proved, so the value mustn't depend on it.
  if not top.remainder.is_zero() or not bottom.remainder.is_zero() { return self }
  Fraction { numerator: top.quotient, denominator: bottom.quotient }
}

// Returns none unless the root is a fraction too.
pub fn Fraction.square_root(self) -> Fraction? {
  claim if result is some(root) {
    root.top() >= 0 and @is_ratio(root.top() * root.top(), root.bottom() * root.bottom())
  }

  square = @numerator.mul(@denominator)
  root = square.magnitude.sqrt().to_integer()
  if root.mul(root) != square { return none }
  Fraction { ..self, numerator: root }
}

pub fn Number.to_estimate(self) -> Estimate {
  match self {
    :exact(fraction) =>
      Estimate.nearest(fraction.to_float() else panic("every number is in a float's range"))
    :approximate(estimate) => estimate
  }
}

pub fn Number.is_exactly(self, whole: Int) -> Bool {
  self is :exact(fraction) and fraction.compare(Fraction.whole(whole)) == 0
}

// Returns -1, 0 or 1. It's 0 for an approximate number that could be 0.
pub fn Number.sign(self) -> Int {
  match self {
    :exact(fraction) => fraction.numerator.sign()
    :approximate(Estimate { value, .. }) => if value < 0.0 {
      -1
    } else if value > 0.0 {
      1
    } else {
      0
    }
  }
}

pub fn Number.negated(self) -> Number {
  claim if self is :exact(a) {
    result is :exact(b) and b.top() == -a.top() and b.bottom() == a.bottom()
  }

  match self {
    :exact(fraction) => :exact(fraction.negated())
    :approximate(estimate) => :approximate(estimate.negated())
  }
}

pub fn Number.abs(self) -> Number {
  if @sign() < 0 { @negated() } else { self }
}

// Returns a negative number if this is less than `other`, 0 if they're equal, and else a positive.
pub fn Number.compare(self, other: Number) -> Int {
  claim if self is :exact(a) and other is :exact(b) {
    succeeds and result == (a.top() * b.bottom() - b.top() * a.bottom()).sign()
  }

  // Other numbers are in order only if they differ by more than their errors. They're equal only if
  // they don't, and both are known to 12 figures.
  claim if self is :approximate(_) or other is :approximate(_) {
    (x, y) = (@to_estimate(), other.to_estimate())
    if not ((x.value - y.value).abs() <= x.error + y.error) {
      succeeds and result != 0 and (result < 0) == (x.value < y.value)
    } else if x.error.abs() <= x.value.abs() * 1e-12 and y.error.abs() <= y.value.abs() * 1e-12 {
      succeeds and result == 0
    } else {
      fails
    }
  }

  if self is :exact(a) and other is :exact(b) { return a.compare(b) }

  (x, y) = (@to_estimate(), other.to_estimate())
  if not x.overlaps(y) {
    return if x.value < y.value { -1 } else { 1 }
  }

  if not x.is_precise() or not y.is_precise() { fail Fault.imprecise }
  0
}

pub fn Number.lesser(self, other: Number) -> Number {
  if self is :approximate(_) or other is :approximate(_) {
    (x, y) = (@to_estimate(), other.to_estimate())
    if x.overlaps(y) { return Number.from_estimate(x.or_else(y)) }
  }

  if @compare(other) <= 0 { self } else { other }
}

pub fn Number.plus(self, other: Number) -> Number {
  claim if succeeds and self is :exact(a) and other is :exact(b) {
    result.is_ratio(a.top() * b.bottom() + b.top() * a.bottom(), a.bottom() * b.bottom())
  }

  if self is :exact(a) and other is :exact(b) { return Number.from_fraction(a.plus(b)) }

  Number.from_estimate(@to_estimate().plus(other.to_estimate()))
}

pub fn Number.minus(self, other: Number) -> Number {
  claim if succeeds and self is :exact(a) and other is :exact(b) {
    result.is_ratio(a.top() * b.bottom() - b.top() * a.bottom(), a.bottom() * b.bottom())
  }

  @plus(other.negated())
}

pub fn Number.times(self, other: Number) -> Number {
  claim if succeeds and self is :exact(a) and other is :exact(b) {
    result.is_ratio(a.top() * b.top(), a.bottom() * b.bottom())
  }

  if self is :exact(a) and other is :exact(b) { return Number.from_fraction(a.times(b)) }

  if @is_exactly(0) or other.is_exactly(0) { return Number.whole(0) }
  Number.from_estimate(@to_estimate().times(other.to_estimate()))
}

pub fn Number.divided_by(self, other: Number) -> Number {
  claim if succeeds and self is :exact(a) and other is :exact(b) {
    b.top() != 0 and result.is_ratio(a.top() * b.bottom(), a.bottom() * b.top())
  }

  if other.sign() == 0 { fail Fault.division_by_zero }
  if self is :exact(a) and other is :exact(b) {
    return Number.from_ratio(a.numerator.mul(b.denominator), a.denominator.mul(b.numerator))
  }

  if @is_exactly(0) { return self }
  Number.from_estimate(@to_estimate().divided_by(other.to_estimate()))
}

pub fn Number.to_power(self, exponent: Number) -> Number {
  claim if succeeds and self is :exact(base) and exponent is :exact(power) and result is :exact(_) {
    count = power.top() / power.bottom()
    (top, bottom) = (big.power(base.top(), count.abs()), big.power(base.bottom(), count.abs()))
    if base.top() == 0 and power.top() > 0 {
      result.is_ratio(0, 1)
    } else {
      power.is_ratio(count, 1)
        and if count < 0 { result.is_ratio(bottom, top) } else { result.is_ratio(top, bottom) }
    }
  }

  if @sign() == 0 and exponent.sign() < 0 { fail Fault.division_by_zero }
  if @is_exactly(0) and exponent.sign() > 0 { return self }
  if self is :exact(base)
      and exponent.to_int() is some(count)
      and -max_exact_bits <= count <= max_exact_bits
      and count.abs() <= max_exact_bits / base.bits() {
    (top, bottom) = (base.numerator.pow(count.abs()), base.denominator.pow(count.abs()))
    return if count < 0 { Number.from_ratio(bottom, top) } else { Number.from_ratio(top, bottom) }
  }

  Number.from_estimate(@to_estimate().to_power(exponent.to_estimate()))
}

// Returns none unless this is exactly a whole number.
fn Number.to_int(self) -> Int? {
  claim if result is some(whole) {
    self is :exact(value) and value.top() / value.bottom() == whole and value.is_ratio(whole, 1)
  }

  :exact(fraction) = self else return none
  division = try fraction.numerator.div_rem_truncated(fraction.denominator)
  if division.remainder.is_zero() { division.quotient.to_int() } else { none }
}
