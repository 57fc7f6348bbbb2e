// Works a part out again, for a student who goes on from other numbers than the unrounded right
// answers. Only the lines that lead to the part are worked, so no other can leave it without a
// result.
import ./exercise { Exercise, Mistake, Part }
import ./number { Number }
import ./rounding

// The part's result if every earlier answer is rounded before a later line uses it.
pub fn from_rounded_answers(exercise: Exercise, part: Part, variables: [Number]) -> Number {
  go_on(exercise, part, variables, copy variables[..exercise.question.ranges.size], rounds: true)
}

// What a mistake gives in this part, whether it's made here or carried from an earlier one.
pub fn with_mistake(
  exercise: Exercise,
  part: Part,
  variables: [Number],
  mistake: Mistake,
) -> Number {
  wrong = mistake.formula.evaluate(variables)
  if not part.carries(mistake) { return wrong }

  var known = copy variables[..exercise.parts[mistake.made_in].position]
  known.push(wrong)
  go_on(exercise, part, variables, known, rounds: false)
}

// Works down the lines from the variables that are known, and returns the part's result.
fn go_on(
  exercise: Exercise,
  part: Part,
  variables: [Number],
  take known: List<Number>,
  rounds: Bool,
) -> Number {
  for position in known.size..part.position {
    if not part.needs[position] {
      known.push(variables[position])
      continue
    }

    value = exercise.formula_at(position).evaluate(known)
    known.push(if rounds { as_written_down(exercise, position, value) } else { value })
  }

  exercise.formula_at(part.position).evaluate(known)
}

// An answer is rounded as its own part is, and a step isn't.
fn as_written_down(exercise: Exercise, position: Size, take value: Number) -> Number {
  index = exercise.part_at(position) else return value
  rounding.round(value, exercise.parts[index].precision).number()
}
