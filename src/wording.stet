// Puts versions and rejections into words, for both the screen and the exported key.
import ./exercise { Exercise, Part, letter }
import ./number { Number }
import ./rounding
import ./version { Outcome, Rejection, Results, are_apart }

// Usually enough to show why a value that's near a limit is on the wrong side of it.
const detail_figures = 8

// Whether `text` gives each range's name with its value, as in L=35, k=0.72.
pub spec fn names_values(text: [u8], exercise: Exercise, values: [Text]) -> Bool {
  ranges = exercise.question.ranges
  any pairs: List<Text> {
    text == pairs.join(", ")
      and pairs.size == ranges.size <= values.size
      and every index, pair in pairs {
        pair == ranges[index].name.bytes + "=" + values[index].bytes
      }
  }
}

// Whether `lines` has the right answer, and then each wrong result beside the mistake that gives
// it.
pub spec fn lists_results(lines: [Text], part: Part, results: Results) -> Bool {
  lines.size == 1 + results.wrong_results.size
    and results.wrong_results.size <= part.mistakes.size
    and any width: Int {
      lines[0] == amount_text(part, results.answer).pad_start(width, ' ') + "  Right answer"
        and every index, wrong in results.wrong_results {
          lines[index + 1].starts_with(
            amount_text(part, wrong).pad_start(width, ' ')
              + "  Wrong: "
              + part.mistakes[index].name.bytes
          )
        }
    }
}

spec fn amount_text(part: Part, outcome: Outcome) -> [u8] {
  unit = part.unit.bytes
  if unit.size == 0 { outcome.rounded.text.bytes } else { outcome.rounded.text.bytes + " " + unit }
}

pub fn named_values(exercise: Exercise, values: [Text]) -> Text {
  claim names_values(result, exercise, values)

  var pairs = List<Text>()
  for index, range in exercise.question.ranges {
    invariant pairs.size == index <= values.size

    pairs.push("{range.name}={values[index]}")
  }

  pairs.join(", ")
}

pub fn with_unit(part: Part, outcome: Outcome) -> Text {
  claim result == amount_text(part, outcome)

  if part.unit.is_empty() { return outcome.rounded.text }
  "{outcome.rounded.text} {part.unit}"
}

// What stands above a part's results, such as "(b) Q".
pub fn part_title(part: Part) -> Text { "{letter(part.index)} {part.name}" }

// Returns a line for the right answer, and then one for each mistake.
pub fn key_lines(part: Part, results: Results) -> List<Text> {
  claim lists_results(result, part, results)

  right = with_unit(part, results.answer)
  amounts = results.wrong_results.map(wrong => with_unit(part, wrong))
  width = max(right.char_count(), amounts.map(amount => amount.char_count()).max() else 0)

  var lines: List<Text> = ["{right.pad_start(width)}  Right answer"]
  for index, amount in amounts {
    invariant lines.size == index + 1 and index <= part.mistakes.size
    invariant every at in 0..index {
      lines[at + 1].starts_with(
        amount_text(part, results.wrong_results[at]).pad_start(width, ' ')
          + "  Wrong: "
          + part.mistakes[at].name.bytes
      )
    }

    line = "{amount.pad_start(width)}  Wrong: {part.mistakes[index].name}"
    lines.push(line + lookalike_note(part, results, index))
  }

  lines
}

// Names the other mistakes that a marker could confuse with this one.
fn lookalike_note(part: Part, results: Results, index: Size) -> Text {
  var names = List<Text>()
  for other, wrong in results.wrong_results {
    if other != index and are_alike(part, wrong, results.wrong_results[index]) {
      names.push("\"{part.mistakes[other].name}\"")
    }
  }

  if names.is_empty() { "" } else { " (or {names.join(" or ")}, too close to tell)" }
}

fn are_alike(part: Part, a: Outcome, b: Outcome) -> Bool {
  not are_apart(part.gap, a, b) or not are_apart(part.gap, b, a)
}

// Gives the numbers behind a rejection.
pub fn explain(exercise: Exercise, rejection: Rejection) -> Text {
  match rejection {
    :no_result(..) | :repeated => "{rejection.title(exercise)}."
    :breaks_limit(_, terms, relations) => {
      var comparison = in_detail(terms[0]), notes = ""
      for index, relation in relations {
        comparison.add(" {relation.symbol} {in_detail(terms[index + 1])}")
        if hidden_difference(terms[index], terms[index + 1]) is some(difference) {
          notes.add(" Two of these differ by {in_detail(difference)}.")
        }
      }

      "{comparison} is false.{notes}"
    }
    :too_close(clash) => {
      part = exercise.parts[clash.part]
      (wrong, right) = (both_ways(part, clash.wrong), both_ways(part, clash.right))
      "The mistake gives {wrong} and the answer is {right}, within the gap of {part.gap.text}."
    }
  }
}

// How far apart two numbers are, if they differ only in figures that aren't shown.
fn hidden_difference(a: Number, b: Number) -> Number? {
  if in_detail(a) != in_detail(b) { return none }
  difference = a.minus(b) catch _ { return none }  // Their errors may be too large to add.
  if difference.sign() == 0 { none } else { difference.abs() }
}

fn both_ways(part: Part, outcome: Outcome) -> Text {
  is_changed = (outcome.unrounded.compare(outcome.rounded.number()) != 0) catch _ { false }
  if not is_changed { return with_unit(part, outcome) }

  "{with_unit(part, outcome)} ({in_detail(outcome.unrounded)})"
}

fn in_detail(value: Number) -> Text {
  rounded = rounding.round(value, :figures(detail_figures)) catch _ {
    return "about {value.to_estimate().value}"
  }

  (digits, exponent) = rounded.text.cut('e')
  suffix = if exponent is some(power) { "e{power}" } else { "" }
  "{digits.without_trailing_zeros()}{suffix}"
}
