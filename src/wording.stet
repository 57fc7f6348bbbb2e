// Puts versions and rejections into words, for both the screen and the exported key.
import ./exercise { Exercise }
import ./number { Number }
import ./rounding
import ./version { Outcome, Rejection, Version, are_apart }

// Enough to show why a value that's near a limit is on the wrong side of it.
const detail_figures = 8

pub fn named_values(exercise: Exercise, values: [Text]) -> Text {
  var pairs = List<Text>()
  for index, range in exercise.question.ranges { pairs.push("{range.name}={values[index]}") }
  pairs.join(", ")
}

pub fn with_unit(exercise: Exercise, outcome: Outcome) -> Text {
  if exercise.answer.unit.is_empty() { return outcome.rounded.text }
  "{outcome.rounded.text} {exercise.answer.unit}"
}

// Returns a line for the right answer, and then one for each mistake.
pub fn key_lines(exercise: Exercise, version: Version) -> List<Text> {
  var rows: List<(Text, Text)> = [(with_unit(exercise, version.answer), "Right answer")]
  for index, wrong in version.wrong_results {
    label = "Wrong: {exercise.mistakes[index].name}{lookalike_note(exercise, version, index)}"
    rows.push((with_unit(exercise, wrong), label))
  }

  width = rows.map(row => row.0.char_count()).max() else panic("there's always an answer")
  rows.map(((amount, label)) => "{amount.pad_start(width)}  {label}")
}

// Names the other mistakes that a marker could confuse with this one.
fn lookalike_note(exercise: Exercise, version: Version, index: Size) -> Text {
  var names = List<Text>()
  for other, wrong in version.wrong_results {
    if other != index and are_alike(exercise, wrong, version.wrong_results[index]) {
      names.push("\"{exercise.mistakes[other].name}\"")
    }
  }

  if names.is_empty() { "" } else { " (or {names.join(" or ")}, too close to tell)" }
}

fn are_alike(exercise: Exercise, a: Outcome, b: Outcome) -> Bool {
  gap = exercise.settings.gap
  not are_apart(gap, a, b) or not are_apart(gap, b, a)
}

// Gives the numbers behind a rejection.
pub fn explain(exercise: Exercise, rejection: Rejection) -> Text {
  match rejection {
    :no_result(..) | :repeated => "{rejection.title()}."
    :breaks_limit(_, terms, relations) => {
      var comparison = in_detail(terms[0])
      for index, relation in relations {
        comparison.add(" {relation.symbol} {in_detail(terms[index + 1])}")
      }

      "{comparison} is false."
    }
    :too_close(_, wrong, right) => {
      gap = exercise.settings.gap.text
      "The mistake gives {both_ways(exercise, wrong)} and the answer is {both_ways(exercise, right)}, within the gap of {gap}."
    }
  }
}

fn both_ways(exercise: Exercise, outcome: Outcome) -> Text {
  if outcome.unrounded.compare(outcome.rounded.number()) == 0 {
    return with_unit(exercise, outcome)
  }

  "{with_unit(exercise, outcome)} ({in_detail(outcome.unrounded)})"
}

fn in_detail(value: Number) -> Text {
  rounded = rounding.round(value, :figures(detail_figures)) catch _ { return "{value.to_float()}" }
  (digits, exponent) = rounded.text.cut('e')
  suffix = if exponent is some(power) { "e{power}" } else { "" }
  "{digits.without_trailing_zeros()}{suffix}"
}
