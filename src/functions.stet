// The functions that a formula can call.
import ./estimate { Estimate }
import ./number { Fault, Number }
import ./rounding

pub table Function | argument_count: Int {
  sqrt             | 1
  exp              | 1
  ln               | 1
  log10            | 1
  sin              | 1
  cos              | 1
  tan              | 1
  asin             | 1
  acos             | 1
  atan             | 1
  sinh             | 1
  cosh             | 1
  tanh             | 1
  erf              | 1
  abs              | 1
  round            | 1
  min              | 2
  max              | 2
}

// Beyond this many radians, a real value of a sine could be mistaken for noise.
const max_angle = 1e6

pub fn Function.apply(self, arguments: [Number]) -> Number {
  require arguments.size == @argument_count

  first = arguments[0]
  if self is :ln | :log10 and first.sign() <= 0 { fail Fault.not_real }
  if @exact_value(first) is some(exact) { return exact }

  x = first.to_estimate()
  Number.from_estimate(match self {
    :sqrt => x.through(at => at.sqrt(), least: 0.0)
    :exp => x.through(at => at.exp())
    :ln => x.through(at => at.ln(), least: 0.0)
    :log10 => x.through(at => at.log10(), least: 0.0)
    :asin => x.through(at => at.asin(), -1.0, 1.0)
    :acos => x.through(at => at.acos(), -1.0, 1.0)
    :atan => x.through(at => at.atan())
    :sinh => x.through(at => at.sinh())
    :cosh => x.through(at => at.cosh())
    :tanh => x.through(at => at.tanh())
    :erf => x.through(at => at.erf())
    :sin => return wave(x.sin(), x)
    :cos => return wave(x.cos(), x)
    :tan => return wave(x.sin(), x).divided_by(wave(x.cos(), x))
    :abs => return first.abs()
    :round => return rounding.round(first, :places(0)).number()
    :min => return first.lesser(arguments[1])
    :max => return first.negated().lesser(arguments[1].negated()).negated()
  })
}

// An estimate of 0 has no figures to round to, so these keep ln(1), 1 - exp(0) and sqrt(9) - 3
// exact.
fn Function.exact_value(self, argument: Number) -> Number? {
  match self {
    :sqrt if argument is :exact(square) => :exact(try square.square_root())
    :sin | :tan | :asin | :atan | :sinh | :tanh | :erf if argument.is_exactly(0) => Number.whole(0)
    :exp | :cos | :cosh if argument.is_exactly(0) => Number.whole(1)
    :ln | :log10 | :acos if argument.is_exactly(1) => Number.whole(0)
    else => none
  }
}

// No float is exactly pi, so the zeros of a sine or a cosine come out as noise.
fn wave(height: Estimate, angle: Estimate) -> Number {
  if angle.value.abs() > max_angle { fail Fault.too_large }
  if height.value == 0.0 and angle.is_precise() { return Number.whole(0) }
  Number.from_estimate(height)
}
