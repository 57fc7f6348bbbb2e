// Puts versions and rejections into words, for both the screen and the exported key.
import ./exercise { Exercise, Mistake, Part, letter }
import ./number { Number }
import ./question { PrintedStep }
import ./rounding
import ./version { Outcome, Rejection, Results, are_apart }

// Usually enough to show why a value that's near a limit is on the wrong side of it.
const detail_figures = 8

// Whether `text` gives each range's name with its value, and then each step's, as in L=35, D=70.0.
pub spec fn names_values(
  text: [u8],
  exercise: Exercise,
  values: [Text],
  steps: [PrintedStep],
) -> Bool {
  ranges = exercise.question.ranges
  any pairs: List<Text> {
    text == pairs.join(", ")
      and pairs.size == ranges.size + steps.size
      and ranges.size <= values.size
      and (every index, range in ranges {
        pairs[index] == range.name.bytes + "=" + values[index].bytes
      })
      and every index, step in steps {
        pairs[ranges.size + index] == step.name.bytes + "=" + step.text.bytes
      }
  }
}

// Whether `lines` has the right answer, the second way's result unless it prints the same, and then
// each wrong result beside the mistake that gives it.
pub spec fn lists_results(lines: [Text], part: Part, results: Results) -> Bool {
  second = results.second_way else results.answer
  first_wrong = if second.rounded.text == results.answer.rounded.text { 1 } else { 2 }
  lines.size == first_wrong + results.wrong_results.size
    and results.wrong_results.size <= part.mistakes.size
    and any width: Int {
      lines[0] == amount_text(part, results.answer).pad_start(width, ' ') + "  Right answer"
        and (if first_wrong == 2 {
          lines[1]
            == amount_text(part, second).pad_start(width, ' ')
              + "  Also right, from rounded answers"
        })
        and every index, wrong in results.wrong_results {
          names_mistake(lines[first_wrong + index], width, part, wrong, part.mistakes[index])
        }
    }
}

spec fn names_mistake(
  line: [u8],
  width: Int,
  part: Part,
  wrong: Outcome,
  mistake: Mistake,
) -> Bool {
  origin = if mistake.made_in == part.index {
    "".bytes
  } else {
    ", carried from " + letter(mistake.made_in).bytes
  }

  line.starts_with(
    amount_text(part, wrong).pad_start(width, ' ') + "  Wrong" + origin + ": " + mistake.name.bytes
  )
}

spec fn amount_text(part: Part, outcome: Outcome) -> [u8] {
  unit = part.unit.bytes
  if unit.size == 0 { outcome.rounded.text.bytes } else { outcome.rounded.text.bytes + " " + unit }
}

pub fn named_values(exercise: Exercise, values: [Text], steps: [PrintedStep]) -> Text {
  claim names_values(result, exercise, values, steps)

  var pairs = List<Text>()
  for index, range in exercise.question.ranges {
    invariant pairs.size == index <= values.size

    pairs.push("{range.name}={values[index]}")
  }

  (pairs + steps.map(step => "{step.name}={step.text}")).join(", ")
}

pub fn with_unit(part: Part, outcome: Outcome) -> Text {
  claim result == amount_text(part, outcome)

  if part.unit.is_empty() { return outcome.rounded.text }
  "{outcome.rounded.text} {part.unit}"
}

// What stands above a part's results, such as "(b) Q".
pub fn part_title(part: Part) -> Text { "{letter(part.index)} {part.name}" }

// Returns a line for each right result, and then one for each mistake.
pub fn key_lines(part: Part, results: Results) -> List<Text> {
  claim lists_results(result, part, results)

  right = with_unit(part, results.answer)
  also_right = results.also_right().map(second => with_unit(part, second))
  amounts = results.wrong_results.map(wrong => with_unit(part, wrong))
  width = max(
    max(right.char_count(), also_right?.char_count() else 0),
    amounts.map(amount => amount.char_count()).max() else 0,
  )

  var lines: List<Text> = ["{right.pad_start(width)}  Right answer"]
  if also_right is some(amount) {
    lines.push("{amount.pad_start(width)}  Also right, from rounded answers")
  }

  var wrong_lines = List<Text>()
  for index, amount in amounts {
    invariant wrong_lines.size == index <= part.mistakes.size
    invariant every at in 0..index {
      names_mistake(wrong_lines[at], width, part, results.wrong_results[at], part.mistakes[at])
    }

    mistake = part.mistakes[index]
    origin = if part.carries(mistake) { ", carried from {letter(mistake.made_in)}" } else { "" }
    line = "{amount.pad_start(width)}  Wrong{origin}: {mistake.name}"
    wrong_lines.push(line + lookalike_note(part, results, index))
  }

  lines + wrong_lines
}

// Names the other mistakes that a marker could confuse with this one.
fn lookalike_note(part: Part, results: Results, index: Size) -> Text {
  var names = List<Text>()
  for other, wrong in results.wrong_results {
    if other != index and are_alike(part, wrong, results.wrong_results[index]) {
      mistake = part.mistakes[other]
      origin = if part.carries(mistake) { " carried from {letter(mistake.made_in)}" } else { "" }
      names.push("\"{mistake.name}\"{origin}")
    }
  }

  if names.is_empty() { "" } else { " (or {names.join(" or ")}, too close to tell)" }
}

fn are_alike(part: Part, a: Outcome, b: Outcome) -> Bool {
  not are_apart(part.gap, a, b) or not are_apart(part.gap, b, a)
}

// Gives the numbers behind a rejection.
pub fn explain(exercise: Exercise, rejection: Rejection) -> Text {
  match rejection {
    :no_result(..) | :repeated => "{rejection.title(exercise)}."
    :misread(step) =>
      "The text beside {step.text} changes how it's read, so put brackets around it."
    :breaks_limit(_, terms, relations) => {
      var comparison = in_detail(terms[0]), notes = ""
      for index, relation in relations {
        comparison.add(" {relation.symbol} {in_detail(terms[index + 1])}")
        if hidden_difference(terms[index], terms[index + 1]) is some(difference) {
          notes.add(" Two of these differ by {in_detail(difference)}.")
        }
      }

      "{comparison} is false.{notes}"
    }
    :too_close(clash) => {
      part = exercise.parts[clash.part]
      (wrong, right) = (both_ways(part, clash.wrong), both_ways(part, clash.right))
      way = if clash.is_second_way { "rounded answers give" } else { "the answer is" }
      "The mistake gives {wrong} and {way} {right}, within the gap of {part.gap.text}."
    }
    :redone_too_far(index, redone, answer) => {
      part = exercise.parts[index]
      (found, right) = (both_ways(part, redone), both_ways(part, answer))
      "Unrounded steps give {found} and the answer is {right}, beyond the gap of {part.gap.text}."
    }
    :redone_too_close(index, redone, _, mistaken) => {
      part = exercise.parts[index]
      (found, wrong) = (both_ways(part, redone), both_ways(part, mistaken))
      "Unrounded steps give {found} and the mistake gives {wrong}, within the gap of {part.gap.text}."
    }
  }
}

// How far apart two numbers are, if they differ only in figures that aren't shown.
fn hidden_difference(a: Number, b: Number) -> Number? {
  if in_detail(a) != in_detail(b) { return none }
  difference = a.minus(b) catch _ { return none }  // Their errors may be too large to add.
  if difference.sign() == 0 { none } else { difference.abs() }
}

fn both_ways(part: Part, outcome: Outcome) -> Text {
  is_changed = (outcome.unrounded.compare(outcome.rounded.number()) != 0) catch _ { false }
  if not is_changed { return with_unit(part, outcome) }

  "{with_unit(part, outcome)} ({in_detail(outcome.unrounded)})"
}

fn in_detail(value: Number) -> Text {
  rounded = rounding.round(value, :figures(detail_figures)) catch _ {
    return "about {value.to_estimate().value}"
  }

  (digits, exponent) = rounded.text.cut('e')
  suffix = if exponent is some(power) { "e{power}" } else { "" }
  "{digits.without_trailing_zeros()}{suffix}"
}
