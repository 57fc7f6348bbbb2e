// Why a sample isn't kept, and the words that the screen has for it.
import ./exercise { Exercise, Part, Relation }
import ./number { Fault, Number }
import ./question { PrintedStep }
import ./rounding
import ./version { Outcome }
import ./wording { with_unit }

pub type Rejection =
  | no_result(subject: Text, fault: Fault)
  | misread(PrintedStep)
  | breaks_limit(limit: Text, terms: List<Number>, relations: List<Relation>)
  | too_close(Clash)
  // With its steps unrounded, the part with this index would come to `redone`.
  | redone_too_far(part: Size, redone: Outcome, answer: Outcome)
  | redone_too_close(part: Size, redone: Outcome, mistake: Text, wrong: Outcome)
  | repeated

// A wrong result of the part with this index, and the right one that it's too close to. `mistake`
// is as the rejection's title names it.
pub data Clash { part: Size, mistake: Text, wrong: Outcome, right: Outcome, is_second_way: Bool }

// Usually enough to show why a value that's near a limit is on the wrong side of it.
const detail_figures = 8

// This comes first in a title, as the list of samples may have no room for the rest.
pub const more_digits = "Print more digits"

// The same for every version that's rejected for this reason.
pub fn Rejection.title(self, exercise: Exercise) -> Text {
  match self {
    :no_result(subject, fault) => "{subject} {fault.message}"
    :misread(step) => "{step.name} would be misread"
    :breaks_limit(limit, _, _) => "Breaks {limit}"
    :too_close(clash) => exercise.lettered(clash.part, "Too close to {clash.mistake}")
    :redone_too_far(part, _, _) =>
      exercise.lettered(part, "{more_digits}: unrounded steps are too far from the answer")
    :redone_too_close(part, _, mistake, _) =>
      exercise.lettered(part, "{more_digits}: unrounded steps are too close to {mistake}")
    :repeated => "Same values as another version"
  }
}

// Gives the numbers behind this rejection.
pub fn Rejection.details(self, exercise: Exercise) -> Text {
  match self {
    :no_result(..) | :repeated => "{@title(exercise)}."
    :misread(step) =>
      "The text beside {step.text} changes how it's read, so put brackets around it."
    :breaks_limit(_, terms, relations) => {
      var comparison = in_detail(terms[0]), notes = ""
      for index, relation in relations {
        comparison.add(" {relation.symbol} {in_detail(terms[index + 1])}")
        if hidden_difference(terms[index], terms[index + 1]) is some(difference) {
          notes.add(" Two of these differ by {in_detail(difference)}.")
        }
      }

      "{comparison} is false.{notes}"
    }
    :too_close(clash) => {
      part = exercise.parts[clash.part]
      (wrong, right) = (both_ways(part, clash.wrong), both_ways(part, clash.right))
      way = if clash.is_second_way { "rounded answers give" } else { "the answer is" }
      "The mistake gives {wrong} and {way} {right}, within the gap of {part.gap.text}."
    }
    :redone_too_far(index, redone, answer) => {
      part = exercise.parts[index]
      (found, right) = (both_ways(part, redone), both_ways(part, answer))
      "Unrounded steps give {found} and the answer is {right}, beyond the gap of {part.gap.text}."
    }
    :redone_too_close(index, redone, _, mistaken) => {
      part = exercise.parts[index]
      (found, wrong) = (both_ways(part, redone), both_ways(part, mistaken))
      "Unrounded steps give {found} and the mistake gives {wrong}, within the gap of {part.gap.text}."
    }
  }
}

// How far apart two numbers are, if they differ only in figures that aren't shown.
fn hidden_difference(a: Number, b: Number) -> Number? {
  if in_detail(a) != in_detail(b) { return none }
  difference = a.minus(b) catch _ { return none }  // Their errors may be too large to add.
  if difference.sign() == 0 { none } else { difference.abs() }
}

fn both_ways(part: Part, outcome: Outcome) -> Text {
  is_changed = (outcome.unrounded.compare(outcome.rounded.number()) != 0) catch _ { false }
  if not is_changed { return with_unit(part, outcome) }

  "{with_unit(part, outcome)} ({in_detail(outcome.unrounded)})"
}

fn in_detail(value: Number) -> Text {
  rounded = rounding.round(value, :figures(detail_figures)) catch _ {
    return "about {value.to_estimate().value}"
  }

  (digits, exponent) = rounded.text.cut('e')
  suffix = if exponent is some(power) { "e{power}" } else { "" }
  "{digits.without_trailing_zeros()}{suffix}"
}
