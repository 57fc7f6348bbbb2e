// The functions that a formula can call.
import ./number { Fault, Number, is_noise }
import ./rounding

pub table Function | argument_count: Int {
  sqrt             | 1
  exp              | 1
  ln               | 1
  log10            | 1
  sin              | 1
  cos              | 1
  tan              | 1
  asin             | 1
  acos             | 1
  atan             | 1
  sinh             | 1
  cosh             | 1
  tanh             | 1
  erf              | 1
  abs              | 1
  round            | 1
  min              | 2
  max              | 2
}

// Beyond this many radians, a real value of a sine could be mistaken for noise.
const max_angle = 1e6

pub fn Function.apply(self, arguments: [Number]) -> Number {
  require arguments.size == @argument_count

  first = arguments[0]
  x = float_argument(first)
  if self is :ln | :log10 and first.sign() <= 0 { fail Fault.not_real }
  match self {
    :sqrt => Number.from_float(x.sqrt())
    :exp => Number.from_float(x.exp())
    :ln => Number.from_float(x.ln())
    :log10 => Number.from_float(x.log10())
    :sin => wave(x.sin(), x)
    :cos => wave(x.cos(), x)
    :tan => wave(x.sin(), x).divided_by(wave(x.cos(), x))
    :asin => Number.from_float(x.asin())
    :acos => Number.from_float(x.acos())
    :atan => Number.from_float(x.atan())
    :sinh => Number.from_float(x.sinh())
    :cosh => Number.from_float(x.cosh())
    :tanh => Number.from_float(x.tanh())
    :erf => Number.from_float(x.erf())
    :abs => first.abs()
    :round => rounding.round(first, :places(0)).number()
    :min => if first.compare(arguments[1]) <= 0 { first } else { arguments[1] }
    :max => if first.compare(arguments[1]) >= 0 { first } else { arguments[1] }
  }
}

// At 1 and -1, noise would be all that's left of a logarithm, or would put asin out of its domain.
fn float_argument(value: Number) -> F64 {
  if value.abs().compare(Number.whole(1)) == 0 { F64(value.sign()) } else { value.to_float() }
}

// No float is exactly pi, so the zeros of a sine or a cosine come out as noise.
fn wave(value: F64, angle: F64) -> Number {
  if angle.abs() > max_angle { fail Fault.too_large }
  if is_noise(value, angle) { Number.whole(0) } else { Number.from_float(value) }
}
