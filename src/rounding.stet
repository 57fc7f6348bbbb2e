// Rounds results as the key prints them. A tie goes away from zero, as students are taught.
import big { Integer }
import ./number { Fault, Fraction, Number, trusted_figures }
import ./spelling

pub type Figures = Int where 1 <= it <= trusted_figures
pub type Places = Int where 0 <= it <= trusted_figures
pub type Precision = figures(Figures) | places(Places)

// `value` is exactly the number that `text` spells.
pub type Rounded { pub readonly text: Text, pub readonly value: Fraction }

pub fn Rounded.number(self) -> Number { :exact(@value) }

// The number digits × 10^exponent.
type Digits { digits: Integer, exponent: Int }

// Significant figures are printed without an exponent from 0.0001 to just under a billion.
const least_plain_magnitude = -4
const greatest_plain_magnitude = 8

pub fn round(value: Number, precision: Precision) -> Rounded {
  fraction = without_noise(value)
  rounded = match precision {
    :figures(figures) => to_figures(fraction, figures)
    :places(places) => to_multiple(fraction, -places)
  }

  printed = rounded.fraction()
  if not printed.fits_in_float() { fail Fault.too_large }

  is_plain = precision is :places(_)
    or least_plain_magnitude <= rounded.magnitude() <= greatest_plain_magnitude
  Rounded {
    text: if is_plain { rounded.plain_text() } else { rounded.scientific_text() },
    value: printed,
  }
}

// Without this, sqrt(7.155625) might round down from 2.67499….
fn without_noise(value: Number) -> Fraction {
  match value {
    :exact(fraction) => fraction
    :approximate(float) => {
      (digits, exponent) = float.decimal_digits() else panic("a Number is finite")
      written = Fraction.from_decimal(Integer.from_int(digits), exponent)
      to_figures(written, trusted_figures).fraction()
    }
  }
}

// Rounds to the nearest multiple of 10^exponent.
fn to_multiple(value: Fraction, exponent: Int) -> Digits {
  unit = Fraction.from_decimal(Integer.from_int(1), exponent)
  (top, bottom) = (value.numerator.mul(unit.denominator), value.denominator.mul(unit.numerator))
  Digits { digits: top.div_rounded(bottom, :half_up) else panic("a unit isn't 0"), exponent }
}

fn to_figures(value: Fraction, figures: Figures) -> Digits {
  if value.numerator.is_zero() { return Digits { digits: value.numerator, exponent: 0 } }

  // The first guess keeps enough digits, or one too many. Rounding 9.99 up can add another.
  var exponent = digit_count(value.numerator) - digit_count(value.denominator) - figures
  loop {
    rounded = to_multiple(value, exponent)
    if digit_count(rounded.digits) <= figures { return rounded }
    exponent += 1
  }
}

fn digit_count(whole: Integer) -> Int { whole.magnitude.decimal().size }

fn Digits.fraction(self) -> Fraction { Fraction.from_decimal(@digits, @exponent) }

// The power of ten of the first digit.
fn Digits.magnitude(self) -> Int { digit_count(@digits) - 1 + @exponent }

fn Digits.plain_text(self) -> Text {
  if @exponent < 0 { return with_point(@digits, -@exponent) }
  "{@digits.decimal()}{"0".repeat(@exponent)}"
}

fn Digits.scientific_text(self) -> Text {
  "{with_point(@digits, digit_count(@digits) - 1)}e{@magnitude()}"
}

// Prints units ÷ 10^places, with exactly that many decimal places.
pub fn with_point(units: Integer, places: Size) -> Text {
  claim spelling.is_decimal(result, units.value(), places)

  var text = units.magnitude.decimal().pad_start(places + 1, '0')
  spec digits = decimal(units.magnitude.value())
  spec padded = text.bytes
  spec point = padded.size - places
  proof spelling.leading_zeros_are_ignored(places + 1 - digits.char_count(), digits)
  proof decimal_back(units.magnitude.value())
  prove value_of_digits(padded, 10) == units.magnitude.value()
  prove spelling.are_digits(padded)
  prove padded[..point] + padded[point..] == padded
  proof spelling.plain_reads_back(units.negative, padded[..point], padded[point..])
  if places > 0 { text.insert(text.size - places, ".") }
  if units.negative { "-{text}" } else { text }
}
