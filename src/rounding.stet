// Rounds results as the key prints them. A tie goes away from zero, as students are taught.
part proofs/rounding

import big { Integer }
import ./estimate { Estimate }
import ./number { Fault, Fraction, Number }
import ./spelling

pub const max_figures = 12

pub type Figures = Int where 1 <= it <= max_figures
pub type Places = Int where 0 <= it <= max_figures
pub type Precision = figures(Figures) | places(Places)

// `value` is exactly the number that `text` spells.
pub type Rounded { pub readonly text: Text, pub readonly value: Fraction }
  claim spelling.spells(@text, @value.top(), @value.bottom())

pub fn Rounded.number(self) -> Number { :exact(@value) }

// The number digits × 10^exponent.
type Digits { digits: Integer, exponent: Int }

// Significant figures are printed without an exponent from 0.0001 to just under a billion.
const least_plain_magnitude = -4
const greatest_plain_magnitude = 8

// An estimate is taken for a tie only if its error is below this share of the last digit's unit.
const tie_margin = 1e-6

// Whether digits × 10^exponent is the multiple of 10^exponent that's nearest to `value`.
spec fn is_nearest(digits: Int, exponent: Int, value: Fraction) -> Bool {
  big.is_rounded_quotient(
    digits,
    value.top() * big.power(10, -exponent),
    value.bottom() * big.power(10, exponent),
    :half_up,
  )
}

// Whether rounding at this place would leave more than so many figures.
spec fn is_too_fine(exponent: Int, value: Fraction, figures: Int) -> Bool {
  2 * value.top().abs() * big.power(10, -exponent)
    >= (2 * big.power(10, figures) - 1) * value.bottom() * big.power(10, exponent)
}

spec fn is_rounding(digits: Int, exponent: Int, value: Fraction, precision: Precision) -> Bool {
  is_nearest(digits, exponent, value) and match precision {
    :places(places) => exponent == -places
    :figures(figures) => value.top() == 0
      or digits.abs() < big.power(10, figures) and is_too_fine(exponent - 1, value, figures)
  }
}

pub fn round(value: Number, precision: Precision) -> Rounded {
  claim if succeeds and value is :exact(exact) {
    any exponent: Int, digits: Integer {
      result.value.is_ratio(digits.value() * big.power(10, exponent), big.power(10, -exponent))
        and is_rounding(digits.value(), exponent, exact, precision)
    }
  }

  rounded = match value {
    :exact(fraction) => to_digits(fraction, precision)
    :approximate(estimate) => certain_digits(estimate, precision)
  }

  printed = rounded.fraction()
  if not printed.fits_in_float() { fail Fault.too_large }

  is_plain = precision is :places(_)
    or least_plain_magnitude <= rounded.magnitude() <= greatest_plain_magnitude
  Rounded {
    text: if is_plain { rounded.plain_text() } else { rounded.scientific_text() },
    value: printed,
  }
}

fn to_digits(value: Fraction, precision: Precision) -> Digits {
  match precision {
    :figures(figures) => to_figures(value, figures)
    :places(places) => to_multiple(value, -places)
  }
}

// Fails if the estimate's error could change a digit.
fn certain_digits(estimate: Estimate, precision: Precision) -> Digits {
  low = to_digits(as_fraction(estimate.low()), precision)
  high = to_digits(as_fraction(estimate.high()), precision)
  if low == high { return low }

  // A tie, such as 5.35 * sin(pi / 6), lies between two roundings however small its error is.
  unit = 10.0.powi(min(low.exponent, high.exponent))
  if estimate.error >= unit * tie_margin { fail Fault.imprecise }
  if estimate.value < 0.0 { low } else { high }
}

fn as_fraction(float: F64) -> Fraction {
  (digits, exponent) = float.decimal_digits() else panic("a Number is finite")
  Fraction.from_decimal(Integer.from_int(digits), exponent)
}

// Rounds to the nearest multiple of 10^exponent.
fn to_multiple(value: Fraction, exponent: Int) -> Digits {
  claim result.exponent == exponent and is_nearest(result.digits.value(), exponent, value)

  unit = Fraction.from_decimal(Integer.from_int(1), exponent)
  (top, bottom) = (value.numerator.mul(unit.denominator), value.denominator.mul(unit.numerator))
  Digits { digits: top.div_rounded(bottom, :half_up) else panic("a unit isn't 0"), exponent }
}

fn to_figures(value: Fraction, figures: Figures) -> Digits {
  claim is_rounding(result.digits.value(), result.exponent, value, :figures(figures))

  if value.numerator.is_zero() { return Digits { digits: value.numerator, exponent: 0 } }

  // The first guess keeps enough digits, or one too many. Rounding 9.99 up can add another.
  var exponent = digit_count(value.numerator) - digit_count(value.denominator) - figures
  proof first_guess(
    value.top().abs(),
    value.bottom(),
    digit_count(value.numerator),
    digit_count(value.denominator),
    figures,
  )
  loop {
    // No figure has been dropped that could have been kept.
    invariant is_too_fine(exponent - 1, value, figures)

    rounded = to_multiple(value, exponent)
    proof powers_grow(digit_count(rounded.digits), figures)
    proof powers_grow(figures, digit_count(rounded.digits) - 1)
    if digit_count(rounded.digits) <= figures { return rounded }
    proof too_many_digits(
      rounded.digits.value(),
      value.top() * big.power(10, -exponent),
      value.bottom() * big.power(10, exponent),
      big.power(10, figures),
    )
    exponent += 1
  }
}

fn digit_count(whole: Integer) -> Int {
  claim result >= 1 and whole.value().abs() < big.power(10, result)
  claim result == 1 and whole.value() == 0 or big.power(10, result - 1) <= whole.value().abs()

  proof decimal_size(whole.magnitude.value())
  whole.magnitude.decimal().size
}

fn Digits.fraction(self) -> Fraction { Fraction.from_decimal(@digits, @exponent) }

// The power of ten of the first digit.
fn Digits.magnitude(self) -> Int { digit_count(@digits) - 1 + @exponent }

spec fn Digits.is_spelled_by(self, text: [u8]) -> Bool {
  spelling.spells(text, @digits.value() * big.power(10, @exponent), big.power(10, -@exponent))
}

fn Digits.plain_text(self) -> Text {
  claim @is_spelled_by(result)

  value = @fraction()
  places = max(-@exponent, 0)
  text = with_point(value.numerator, places)
  proof spelling.plain_is_read(text, value.top(), places)
  text
}

fn Digits.scientific_text(self) -> Text {
  claim @is_spelled_by(result)

  places = digit_count(@digits) - 1
  mantissa = with_point(@digits, places)
  proof spelling.scientific_is_read(mantissa, @digits.value(), places, places + @exponent)
  "{mantissa}e{@magnitude()}"
}

// Prints units ÷ 10^places, with exactly that many decimal places.
pub fn with_point(units: Integer, places: Size) -> Text {
  claim spelling.is_decimal(result, units.value(), places)
  claim result == spelling.shortest_decimal(units.value(), places)

  var text = units.magnitude.decimal().pad_start(places + 1, '0')
  spec digits = decimal(units.magnitude.value())
  spec padded = text.bytes
  spec point = padded.size - places
  proof spelling.leading_zeros_are_ignored(places + 1 - digits.char_count(), digits)
  proof spelling.digits_are_one_byte(digits)
  prove padded == repeated_byte('0', places + 1 - digits.size) + digits
  proof decimal_back(units.magnitude.value())
  prove value_of_digits(padded, 10) == units.magnitude.value()
  prove spelling.are_digits(padded)
  prove padded[..point] + padded[point..] == padded
  proof spelling.plain_reads_back(units.negative, padded[..point], padded[point..])
  if places > 0 { text.insert(text.size - places, ".") }
  prove text == if places > 0 { padded[..point] + "." + padded[point..] } else { padded }
  if units.negative { "-{text}" } else { text }
}
