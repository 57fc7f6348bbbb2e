// Works a part out again, for a student who goes on from other numbers than the unrounded right
// answers. Only the lines that lead to the part are worked, so no other can leave it without a
// result.
import ./exercise { Exercise, Mistake, Part, Quantity }
import ./number { Number }
import ./rounding

// Whether the part comes to `value` for a student who has the first variables as in `start`, and
// works each later line that leads to the part from what they have for the lines above it.
spec fn comes_to(
  exercise: Exercise,
  part: Part,
  start: [Number],
  rounds: Bool,
  value: Number,
) -> Bool {
  any lines: List<Number> {
    lines.size == max(start.size, part.position)
      and identical(lines[..start.size], start)
      and is_worked(exercise, part, start.size, rounds, lines)
      and quantity_of(exercise, part.position) is some(answer)
      and answer.formula.gives(lines, value)
  }
}

spec fn is_worked(
  exercise: Exercise,
  part: Part,
  from: Size,
  rounds: Bool,
  lines: [Number],
) -> Bool {
  every position in from..lines.size {
    if part.needs.get(position) == true {
      is_written(exercise, lines[..position], rounds, lines[position])
    }
  }
}

// Whether this is what the student has for the line that follows those `above`.
spec fn is_written(exercise: Exercise, above: [Number], rounds: Bool, written: Number) -> Bool {
  quantity = quantity_of(exercise, above.size) else return false
  if rounds and exercise.part_at(above.size) is some(index) {
    value = quantity.formula.evaluate(above) catch _ { return false }
    rounded = rounding.round(value, exercise.parts[index].precision) catch _ { return false }
    written is :exact(fraction) and fraction == rounded.value
  } else {
    quantity.stands_for(above, written)
  }
}

spec fn quantity_of(exercise: Exercise, position: Int) -> Quantity? {
  exercise.quantities.get(position - exercise.question.ranges.size)
}

// The part's result if every earlier answer is rounded before a later line uses it.
pub fn from_rounded_answers(exercise: Exercise, part: Part, variables: [Number]) -> Number {
  claim if succeeds {
    comes_to(exercise, part, variables[..exercise.question.ranges.size], rounds: true, result)
  }

  go_on(exercise, part, variables, copy variables[..exercise.question.ranges.size], rounds: true)
}

// What a mistake gives in this part, whether it's made here or carried from an earlier one.
pub fn with_mistake(
  exercise: Exercise,
  part: Part,
  variables: [Number],
  mistake: Mistake,
) -> Number {
  claim if succeeds and mistake.made_in == part.index { mistake.formula.gives(variables, result) }

  // Its unrounded result takes the place of the earlier answer.
  claim if succeeds and mistake.made_in != part.index {
    source = exercise.parts[mistake.made_in].position
    any start: List<Number> {
      start.size == source + 1
        and identical(start[..source], variables[..source])
        and mistake.formula.gives(variables, start[source])
        and comes_to(exercise, part, start, rounds: false, result)
    }
  }

  wrong = mistake.formula.evaluate(variables)
  if not part.carries(mistake) { return wrong }

  var known = copy variables[..exercise.parts[mistake.made_in].position]
  known.push(wrong)
  go_on(exercise, part, variables, known, rounds: false)
}

// Works down the lines from the variables that are known, and returns the part's result.
fn go_on(
  exercise: Exercise,
  part: Part,
  variables: [Number],
  take known: List<Number>,
  rounds: Bool,
) -> Number {
  claim if succeeds { comes_to(exercise, part, old known, rounds, result) }

  for position in known.size..part.position {
    invariant known.size == position and identical(known[..old known.size], old known)
    invariant is_worked(exercise, part, old known.size, rounds, known)

    if not part.needs[position] {
      known.push(variables[position])
      continue
    }

    value = exercise.quantity_at(position).formula.evaluate(known)
    known.push(as_written_down(exercise, position, value, rounds))
  }

  exercise.quantity_at(part.position).formula.evaluate(known)
}

// An answer may be rounded as its own part is, and a step is rounded only if the question prints
// it.
fn as_written_down(exercise: Exercise, position: Size, take value: Number, rounds: Bool) -> Number {
  precision = if rounds and exercise.part_at(position) is some(index) {
    exercise.parts[index].precision
  } else {
    exercise.quantity_at(position).printed_to else return value
  }

  rounding.round(value, precision).number()
}
