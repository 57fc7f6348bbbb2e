// Why a sample isn't kept, and the words that the screen has for it.
import ./exercise { Exercise, Mistake, Part, Relation }
import ./number { Fault, Number }
import ./outcome { Outcome }
import ./question { PrintedStep }
import ./rounding
import ./students { Student, Work }
import ./wording { with_origin, with_unit }

pub type Rejection =
  | no_result(Subject, Fault)
  | misread(PrintedStep)
  | breaks_limit(limit: Text, terms: List<Number>, relations: List<Relation>)
  | too_close(Comparison)
  | too_far(Comparison)
  | repeated

// What has no result. `part` is an index.
pub type Subject = step(name: Text) | limit(text: Text) | work(part: Size, student: Student)

// The work that was being checked in the part with this index, and the result in the key that it
// was compared with.
pub data Comparison { part: Size, checked: Work, listed: Work }

// Usually enough to show why a value that's near a limit is on the wrong side of it.
const detail_figures = 8

// This comes first in a title, as the list of samples may have no room for the rest.
const more_digits = "Print more digits"

// The same for every version that's rejected for this reason.
pub fn Rejection.title(self, exercise: Exercise) -> Text {
  match self {
    :no_result(subject, fault) => "{subject.name(exercise)} {fault.message}"
    :misread(step) => "{step.name} would be misread"
    :breaks_limit(limit, _, _) => "Breaks {limit}"
    :too_close(comparison) => comparison.title(exercise, "close to")
    :too_far(comparison) => comparison.title(exercise, "far from")
    :repeated => "Same values as another version"
  }
}

// Gives the numbers behind this rejection.
pub fn Rejection.details(self, exercise: Exercise) -> Text {
  match self {
    :no_result(..) | :repeated => "{@title(exercise)}."
    :misread(step) =>
      "The text beside {step.text} changes how it's read, so put brackets around it."
    :breaks_limit(_, terms, relations) => limit_details(terms, relations)
    :too_close(comparison) => comparison.details(exercise, "within")
    :too_far(comparison) => comparison.details(exercise, "beyond")
  }
}

// The words that begin a title such as "Q, from rounded answers, divides by zero".
fn Subject.name(self, exercise: Exercise) -> Text {
  match self {
    :step(name) => name
    :limit(text) => "The limit {text}"
    :work(index, student) => {
      part = exercise.parts[index]
      var name = work_name(part, student)
      if has_aside(part, student) { name.add(",") }
      exercise.lettered(
        index,
        if student is :redoes_steps { "{more_digits}: {name}" } else { name },
      )
    }
  }
}

// A title names the mistake, whichever of the two results came from one.
fn Comparison.title(self, exercise: Exercise, relation: Str) -> Text {
  part = exercise.parts[@part]
  if @checked.student is not :redoes_steps {
    return exercise.lettered(@part, "Too {relation} {work_name(part, @checked.student)}")
  }

  listed = if @listed.student is :correct { "the answer" } else { work_name(part, @listed.student) }
  exercise.lettered(@part, "{more_digits}: unrounded steps are too {relation} {listed}")
}

// The part's answer or the student's mistake. Any asides on how it was reached follow commas.
fn work_name(part: Part, student: Student) -> Text {
  match student {
    :correct => part.name
    :rounds_answers => "{part.name}, from rounded answers"
    :errs(index) => quoted(part, part.mistakes[index])
    :rounds_and_errs(index) => "{quoted(part, part.mistakes[index])}, from rounded answers"
    :redoes_steps => "{part.name}, from unrounded steps"
  }
}

fn has_aside(part: Part, student: Student) -> Bool {
  match student {
    :correct => false
    :errs(index) => part.carries(part.mistakes[index])
    :rounds_answers | :rounds_and_errs(_) | :redoes_steps => true
  }
}

fn quoted(part: Part, mistake: Mistake) -> Text {
  with_origin("\"{mistake.name}\"", ", ", part, mistake)
}

fn Comparison.details(self, exercise: Exercise, side: Str) -> Text {
  part = exercise.parts[@part]
  (checked, listed) = (result_clause(part, @checked), result_clause(part, @listed))
  "{checked[..1].upper_ascii()}{checked[1..]} and {listed}, {side} the gap of {part.gap.text}."
}

fn result_clause(part: Part, work: Work) -> Text {
  start = match work.student {
    :correct => "the answer is"
    :rounds_answers => "rounded answers give"
    :errs(_) | :rounds_and_errs(_) => "the mistake gives"
    :redoes_steps => "unrounded steps give"
  }

  "{start} {both_ways(part, work.outcome)}"
}

fn limit_details(terms: [Number], relations: [Relation]) -> Text {
  var chain = in_detail(terms[0]), notes = ""
  for index, relation in relations {
    chain.add(" {relation.symbol} {in_detail(terms[index + 1])}")
    if hidden_difference(terms[index], terms[index + 1]) is some(difference) {
      notes.add(" Two of these differ by {in_detail(difference)}.")
    }
  }

  "{chain} is false.{notes}"
}

// How far apart two numbers are, if they differ only in figures that aren't shown.
fn hidden_difference(a: Number, b: Number) -> Number? {
  if in_detail(a) != in_detail(b) { return none }
  difference = a.minus(b) catch _ { return none }  // Their errors may be too large to add.
  if difference.sign() == 0 { none } else { difference.abs() }
}

fn both_ways(part: Part, outcome: Outcome) -> Text {
  is_changed = (outcome.unrounded.compare(outcome.rounded.number()) != 0) catch _ { false }
  if not is_changed { return with_unit(part, outcome) }

  "{with_unit(part, outcome)} ({in_detail(outcome.unrounded)})"
}

fn in_detail(value: Number) -> Text {
  rounded = rounding.round(value, :figures(detail_figures)) catch _ {
    return "about {value.to_estimate().value}"
  }

  (digits, exponent) = rounded.text.cut('e')
  suffix = if exponent is some(power) { "e{power}" } else { "" }
  "{digits.without_trailing_zeros()}{suffix}"
}
