// Floats that know how far off they may be. A fixed number of trusted figures wouldn't do, since
// subtracting two nearly equal numbers can leave none.

// The number that this stands for is within `error` of `value`.
pub type Estimate { pub readonly value: F64, pub readonly error: F64 }

// The library's functions may be off by a few units in a float's last place, and + - * / by half of
// one.
const function_units = 4.0
const arithmetic_units = 1.0

// As on a calculator, what comes after the twelfth figure of a number is taken to be noise.
pub fn is_noise(value: F64, size: F64) -> Bool { value.abs() <= size.abs() * 1e-12 }

// `value` is the float that's nearest to the number.
pub fn Estimate.nearest(value: F64) -> Estimate { Estimate.rounded(value, 0.0, arithmetic_units) }

// `value` is what the library gave for inputs whose errors could move it by `spread`.
fn Estimate.computed(value: F64, spread: F64) -> Estimate {
  Estimate.rounded(value, spread, function_units)
}

fn Estimate.unknown() -> Estimate { Estimate { value: 0.0, error: F64.infinity() } }

fn Estimate.rounded(value: F64, spread: F64, units: F64) -> Estimate {
  error = spread + (value.abs() + spread) * units * F64.epsilon() + F64.smallest_normal()

  // If even the sign is in doubt, the value is 0, so that any other value has the right sign.
  if value.is_finite() and value.abs() <= error {
    return Estimate { value: 0.0, error: error + value.abs() }
  }

  Estimate { value, error }
}

pub fn Estimate.low(self) -> F64 { (@value - @error).nextafter(-F64.infinity()) }

pub fn Estimate.high(self) -> F64 { (@value + @error).nextafter(F64.infinity()) }

// Whether the two could be the same number.
pub fn Estimate.overlaps(self, other: Estimate) -> Bool {
  (@value - other.value).abs() <= @error + other.error
}

pub fn Estimate.is_precise(self) -> Bool { is_noise(@error, @value) }

pub fn Estimate.negated(self) -> Estimate { Estimate { ..self, value: -@value } }

pub fn Estimate.plus(self, other: Estimate) -> Estimate {
  Estimate.rounded(@value + other.value, @error + other.error, arithmetic_units)
}

pub fn Estimate.times(self, other: Estimate) -> Estimate {
  spread = @value.abs() * other.error + other.value.abs() * @error + @error * other.error
  Estimate.rounded(@value * other.value, spread, arithmetic_units)
}

pub fn Estimate.divided_by(self, other: Estimate) -> Estimate {
  quotient = @value / other.value
  spread = (@error + quotient.abs() * other.error) / (other.value.abs() - other.error)
  Estimate.rounded(quotient, spread, arithmetic_units)
}

pub fn Estimate.to_power(self, exponent: Estimate) -> Estimate {
  // This could be a root of a negative number.
  if @value == 0.0 and exponent.value != exponent.value.round() { return Estimate.unknown() }

  power = @value.pow(exponent.value)
  size = Estimate { ..self, value: @value.abs() }
  var spread = 0.0
  for base in [max(size.low(), 0.0), size.high()] {
    for count in [exponent.low(), exponent.high()] {
      spread = max(spread, (base.pow(count) - power.abs()).abs())
    }
  }

  Estimate.computed(power, spread)
}

// Applies a function that moves furthest at one end or the other, as any does that only rises or
// only falls. It has a real value from `least` to `most`.
pub fn Estimate.through(
  self,
  function: fn(F64) -> F64,
  least: F64 = -F64.infinity(),
  most: F64 = F64.infinity(),
) -> Estimate {
  if @high() < least or @low() > most { return Estimate.nearest(F64.nan()) }

  // Only noise is taken to be on the edge, as in asin(sin(pi / 2)).
  if (@low() < least or @high() > most) and not @is_precise() { return Estimate.unknown() }

  value = function(@value.clamp(least, most))
  (low, high) = (function(max(@low(), least)), function(min(@high(), most)))
  Estimate.computed(value, max((low - value).abs(), (high - value).abs()))
}

pub fn Estimate.sin(self) -> Estimate { @wave(@value.sin(), slope: @value.cos()) }

pub fn Estimate.cos(self) -> Estimate { @wave(@value.cos(), slope: @value.sin()) }

// A wave's slope changes no faster than its angle does.
fn Estimate.wave(self, height: F64, slope: F64) -> Estimate {
  Estimate.computed(height, @error * (slope.abs() + @error))
}

// Stands for either of two numbers that overlap.
pub fn Estimate.or_else(self, other: Estimate) -> Estimate {
  spread = max(@error, (@value - other.value).abs() + other.error)
  Estimate.rounded(@value, spread, arithmetic_units)
}
