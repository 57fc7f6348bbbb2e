// Decides whether a wrong result is far enough from the right answer for a marker to tell.
import ./estimate { Estimate, is_noise }
import ./number { Fraction, Number }

// How far a mistake's result has to be from the answer: a share of it, or an amount in its unit.
pub data Gap { text: Text, size: Fraction, is_percent: Bool } where not size.numerator.negative

// Whether |wrong − right| is above the gap, with both sides multiplied by every denominator.
pub spec fn Gap.separates_exactly(self, right: Fraction, wrong: Fraction) -> Bool {
  distance = (wrong.top() * right.bottom() - right.top() * wrong.bottom()).abs()
  if @is_percent {
    100 * distance * @size.bottom() > @size.top() * right.top().abs() * wrong.bottom()
  } else {
    distance * @size.bottom() > @size.top() * right.bottom() * wrong.bottom()
  }
}

// The same in floats. With both errors against it, it has to be above the gap by more than the
// twelfth figure of either.
pub spec fn Gap.separates_floats(self, right: Estimate, wrong: Estimate, size: F64) -> Bool {
  excess = (wrong.value - right.value).abs()
    - wrong.error
    - right.error
    - if @is_percent { (right.value.abs() + right.error) / 100.0 * size } else { size }
  excess > 0.0 and not (excess.abs() <= max(right.value.abs(), wrong.value.abs()).abs() * 1e-12)
}

pub spec fn Gap.separates(self, right: Number, wrong: Number) -> Bool {
  if right is :exact(a) and wrong is :exact(b) { return @separates_exactly(a, b) }
  size = Number.exact(@size).to_estimate().value
  @separates_floats(right.to_estimate(), wrong.to_estimate(), size)
}

pub fn Gap.is_exceeded(self, right: Number, wrong: Number) -> Bool {
  claim result == @separates(right, wrong)

  if right is :exact(a) and wrong is :exact(b) { return @is_exceeded_exactly(a, b) }
  size = Number.exact(@size).to_estimate().value
  @is_exceeded_in_floats(right.to_estimate(), wrong.to_estimate(), size)
}

fn Gap.is_exceeded_exactly(self, right: Fraction, wrong: Fraction) -> Bool {
  claim result == @separates_exactly(right, wrong)

  // Whatever the gap is, even 0, the right answer is never taken for a wrong one.
  claim if wrong.is_ratio(right.top(), right.bottom()) { not result }

  distance = wrong.minus(right).abs()
  margin = if @is_percent { right.abs().times(@size).times(Fraction.percent()) } else { @size }
  proof cancel(
    right.bottom(),
    100 * distance.top() * @size.bottom(),
    @size.top() * right.top().abs() * wrong.bottom(),
  )

  distance.compare(margin) > 0
}

proof fn cancel(factor: Int, a: Int, b: Int) {
  require factor > 0

  claim (factor * a > factor * b) == (a > b)
}

// The noise in a difference is that of the two results, which may be far larger than it is.
fn Gap.is_exceeded_in_floats(self, right: Estimate, wrong: Estimate, size: F64) -> Bool {
  claim result == @separates_floats(right, wrong, size)

  margin = if @is_percent { (right.value.abs() + right.error) / 100.0 * size } else { size }
  distance = (wrong.value - right.value).abs() - wrong.error - right.error
  excess = distance - margin
  excess > 0.0 and not is_noise(excess, max(right.value.abs(), wrong.value.abs()))
}
