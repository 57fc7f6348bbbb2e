// Facts about powers of ten, for the proof that rounding keeps the right number of figures.
part of rounding

proof fn decimal_size(whole: Int) {
  require whole >= 0

  claim whole < big.power(10, decimal(whole).size)
  claim whole == 0 or big.power(10, decimal(whole).size - 1) <= whole

  if whole >= 10 { decimal_size(whole / 10) }
}

proof fn powers_grow(low: Int, high: Int) {
  claim if low <= high { big.power(10, low) <= big.power(10, high) }
}

// A quotient that rounds to `limit` or more is at most a half below it.
proof fn too_many_digits(digits: Int, top: Int, bottom: Int, limit: Int) {
  require bottom > 0, big.is_rounded_quotient(digits, top, bottom, :half_up), digits.abs() >= limit

  claim 2 * top.abs() >= (2 * limit - 1) * bottom
}

// One place finer than the first guess in `to_figures` would keep too many figures.
proof fn first_guess(top: Int, bottom: Int, top_digits: Int, bottom_digits: Int, figures: Int) {
  require top_digits >= 1, bottom_digits >= 1, figures >= 1
  require big.power(10, top_digits - 1) <= top, 0 < bottom < big.power(10, bottom_digits)

  spec exponent = top_digits - bottom_digits - figures - 1
  claim 2 * top * big.power(10, -exponent)
    >= (2 * big.power(10, figures) - 1) * bottom * big.power(10, exponent)

  big.exponents_add(10, top_digits - 1, max(-exponent, 0))
  big.exponents_add(10, bottom_digits, figures)
  big.exponents_add(10, bottom_digits + figures, max(exponent, 0))
}
