// Puts a version into words, for both the screen and the exported key.
import ./exercise { Exercise, Mistake, Part, letter }
import ./outcome { Outcome, are_apart }
import ./question { PrintedStep }
import ./students { Results }

// Whether `text` gives each range's name with its value, and then each step's, as in L=35, D=70.0.
pub spec fn names_values(
  text: [u8],
  exercise: Exercise,
  values: [Text],
  steps: [PrintedStep],
) -> Bool {
  ranges = exercise.question.ranges
  any pairs: List<Text> {
    text == pairs.join(", ")
      and pairs.size == ranges.size + steps.size
      and ranges.size <= values.size
      and (every index, range in ranges {
        pairs[index] == range.name.bytes + "=" + values[index].bytes
      })
      and every index, step in steps {
        pairs[ranges.size + index] == step.name.bytes + "=" + step.text.bytes
      }
  }
}

// Whether `lines` has the right answer, the result from rounded answers unless it prints the same,
// and then each wrong result beside the mistake that gives it.
pub spec fn lists_results(lines: [Text], part: Part, results: Results) -> Bool {
  from_rounded = results.from_rounded else results.answer
  first_wrong = if from_rounded.rounded.text == results.answer.rounded.text { 1 } else { 2 }
  lines.size == first_wrong + results.wrong_results.size
    and results.wrong_results.size <= part.mistakes.size
    and any width: Int {
      lines[0] == amount_text(part, results.answer).pad_start(width, ' ') + "  Right answer"
        and (if first_wrong == 2 {
          lines[1]
            == amount_text(part, from_rounded).pad_start(width, ' ')
              + "  Also right, from rounded answers"
        })
        and every index, wrong in results.wrong_results {
          names_mistake(lines[first_wrong + index], width, part, wrong, part.mistakes[index])
        }
    }
}

spec fn names_mistake(
  line: [u8],
  width: Int,
  part: Part,
  wrong: Outcome,
  mistake: Mistake,
) -> Bool {
  carried = if mistake.made_in == part.index {
    "".bytes
  } else {
    ", carried from " + letter(mistake.made_in).bytes
  }

  line.starts_with(
    amount_text(part, wrong).pad_start(width, ' ') + "  Wrong" + carried + ": " + mistake.name.bytes
  )
}

spec fn amount_text(part: Part, outcome: Outcome) -> [u8] {
  unit = part.unit.bytes
  if unit.size == 0 { outcome.rounded.text.bytes } else { outcome.rounded.text.bytes + " " + unit }
}

pub fn named_values(exercise: Exercise, values: [Text], steps: [PrintedStep]) -> Text {
  claim names_values(result, exercise, values, steps)

  var pairs = List<Text>()
  for index, range in exercise.question.ranges {
    invariant pairs.size == index <= values.size

    pairs.push("{range.name}={values[index]}")
  }

  (pairs + steps.map(step => "{step.name}={step.text}")).join(", ")
}

pub fn with_unit(part: Part, outcome: Outcome) -> Text {
  claim result == amount_text(part, outcome)

  if part.unit.is_empty() { return outcome.rounded.text }
  "{outcome.rounded.text} {part.unit}"
}

// What stands above a part's results, such as "(b) Q".
pub fn part_title(part: Part) -> Text { "{letter(part.index)} {part.name}" }

// Follows the text with the part that the mistake was carried from, unless it's this part's own.
pub fn with_origin(take text: Text, separator: Str, part: Part, mistake: Mistake) -> Text {
  if not part.carries(mistake) { return text }
  "{text}{separator}carried from {letter(mistake.made_in)}"
}

// Returns a line for each right result, and then one for each mistake.
pub fn key_lines(part: Part, results: Results) -> List<Text> {
  claim lists_results(result, part, results)

  right = with_unit(part, results.answer)
  also_right = results.also_right().map(outcome => with_unit(part, outcome))
  amounts = results.wrong_results.map(wrong => with_unit(part, wrong))
  width = max(
    max(right.char_count(), also_right?.char_count() else 0),
    amounts.map(amount => amount.char_count()).max() else 0,
  )

  var lines: List<Text> = ["{right.pad_start(width)}  Right answer"]
  if also_right is some(amount) {
    lines.push("{amount.pad_start(width)}  Also right, from rounded answers")
  }

  var wrong_lines = List<Text>()
  for index, amount in amounts {
    invariant wrong_lines.size == index <= part.mistakes.size
    invariant every at in 0..index {
      names_mistake(wrong_lines[at], width, part, results.wrong_results[at], part.mistakes[at])
    }

    mistake = part.mistakes[index]
    line = "{amount.pad_start(width)}  {with_origin("Wrong", ", ", part, mistake)}: {mistake.name}"
    wrong_lines.push(line + lookalike_note(part, results, index))
  }

  lines + wrong_lines
}

// Names the other mistakes that a marker could confuse with this one.
fn lookalike_note(part: Part, results: Results, index: Size) -> Text {
  var names = List<Text>()
  for other, wrong in results.wrong_results {
    if other != index and are_alike(part, wrong, results.wrong_results[index]) {
      mistake = part.mistakes[other]
      names.push(with_origin("\"{mistake.name}\"", " ", part, mistake))
    }
  }

  if names.is_empty() { "" } else { " (or {names.join(" or ")}, too close to tell)" }
}

fn are_alike(part: Part, a: Outcome, b: Outcome) -> Bool {
  not are_apart(part.gap, a, b) or not are_apart(part.gap, b, a)
}
