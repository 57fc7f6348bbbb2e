// What the text of a number means, for claims. No code uses this, and it uses none.
import big

// The number digits × 10^exponent.
pub spec data Written { digits: Int, exponent: Int }

pub spec fn Written.top(self) -> Int { @digits * big.power(10, @exponent) }
pub spec fn Written.bottom(self) -> Int { big.power(10, -@exponent) }

// Whether `text` is top ÷ bottom.
pub spec fn spells(text: [u8], top: Int, bottom: Int) -> Bool {
  read(text) is some(written) and top * written.bottom() == written.top() * bottom
}

// Whether `text` is this number, written with just so many decimal places.
pub spec fn is_decimal(text: [u8], units: Int, places: Int) -> Bool {
  read_plain(text) is some(written) and written.digits == units and written.exponent == -places
}

// Of the texts that are this number, the one with no zeros to spare at its start.
pub spec fn shortest_decimal(units: Int, places: Size) -> [u8] {
  digits = decimal(units.abs())
  padded = repeated_byte('0', places + 1 - digits.size) + digits
  point = padded.size - places
  unsigned = if places > 0 { padded[..point] + "." + padded[point..] } else { padded }
  if units < 0 { "-" + unsigned } else { unsigned }
}

pub spec fn are_digits(text: [u8]) -> Bool {
  every byte in text { '0' <= byte <= '9' }
}

// Reads a number such as -12 or 0.50.
pub spec fn read_plain(text: [u8]) -> Written? {
  (whole, after_point) = text.cut('.')
  decimals = after_point else []
  is_negative = whole.size > 0 and whole[0] == '-'
  digits = (if is_negative { whole[1..] } else { whole }) + decimals
  if digits.size == 0 or not are_digits(digits) { return none }

  size = value_of_digits(digits, 10)
  Written { digits: if is_negative { -size } else { size }, exponent: -decimals.size }
}

// Reads one of those, or a number such as 5.67e-8.
pub spec fn read(text: [u8]) -> Written? {
  (mantissa, after_e) = text.cut('e')
  plain = try read_plain(mantissa)
  power = after_e else return plain
  Written { digits: plain.digits, exponent: plain.exponent + try parsed_int(power) }
}

pub proof fn plain_reads_back(is_negative: Bool, whole: [u8], decimals: [u8]) {
  require whole.size > 0, are_digits(whole), are_digits(decimals)

  spec signed = if is_negative { "-" + whole } else { whole }
  spec size = value_of_digits(whole + decimals, 10)
  claim is_decimal(
    if decimals.size > 0 { signed + "." + decimals } else { signed },
    if is_negative { -size } else { size },
    decimals.size,
  )
}

pub proof fn leading_zeros_are_ignored(count: Int, digits: [u8]) {
  claim value_of_digits(repeated_byte('0', count) + digits, 10) == value_of_digits(digits, 10)

  if digits.size > 0 {
    leading_zeros_are_ignored(count, digits[..digits.size - 1])
  } else {
    zeros_are_zero(count)
  }
}

proof fn zeros_are_zero(count: Int) { claim value_of_digits(repeated_byte('0', count), 10) == 0 }

pub proof fn plain_is_read(text: [u8], units: Int, places: Int) {
  require is_decimal(text, units, places)

  claim read(text) is some(written) and written.digits == units and written.exponent == -places
}

pub proof fn scientific_is_read(mantissa: [u8], units: Int, places: Int, power: Int) {
  require is_decimal(mantissa, units, places)

  claim read(mantissa + "e" + signed_decimal(power)) is some(written)
    and written.digits == units
    and written.exponent == power - places
}

pub proof fn digits_are_one_byte(digits: [u8]) {
  require are_digits(digits)

  claim digits.char_count() == digits.size

  if digits.size > 0 { digits_are_one_byte(digits[..digits.size - 1]) }
}
