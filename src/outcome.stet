// A result before and after it's rounded, and whether a marker could take one result for another.
import ./exercise { Part }
import ./gap { Gap }
import ./number { Number }
import ./rounding { Rounded }

// What a formula gives, before and after it's rounded for the key.
pub data Outcome { unrounded: Number, rounded: Rounded }

// A student may round a result or not, and so may whoever marks it. A gap in percent is a share of
// `right`.
pub fn are_apart(gap: Gap, right: Outcome, wrong: Outcome) -> Bool {
  claim result == never_look_alike(gap, right, wrong)

  wrong.rounded.text != right.rounded.text
    and gap.is_exceeded(right.unrounded, wrong.unrounded)
    and gap.is_exceeded(right.rounded.number(), wrong.unrounded)
    and gap.is_exceeded(right.unrounded, wrong.rounded.number())
    and gap.is_exceeded(right.rounded.number(), wrong.rounded.number())
}

// Whether the wrong result is beyond the gap, whichever of the two is written down rounded.
pub spec fn never_look_alike(gap: Gap, right: Outcome, wrong: Outcome) -> Bool {
  wrong.rounded.text != right.rounded.text
    and gap.separates(right.unrounded, wrong.unrounded)
    and gap.separates(:exact(right.rounded.value), wrong.unrounded)
    and gap.separates(right.unrounded, :exact(wrong.rounded.value))
    and gap.separates_exactly(right.rounded.value, wrong.rounded.value)
}

pub spec fn is_outcome_of(part: Part, found: Outcome, value: Number) -> Bool {
  identical(found.unrounded, value)
    and identical(found.rounded, rounding.round(value, part.precision) catch _ { return false })
}
