// Works a part out again, for a student who goes on from other numbers than the unrounded right
// answers. Only the lines that lead to the part or the mistake are worked, so no other can leave it
// without a result.
import ./exercise { Exercise, Mistake, Part, Quantity }
import ./number { Number }
import ./rounding

// What a student rounds before a later line uses it.
type Rounds =
  | nothing
  | printed_steps
  // Printed steps too.
  | answers_above(position: Size)

// Whether the part comes to `value` for a student who has the first variables as in `start`, and
// works each later line that leads to the part from what they have for the lines above it.
spec fn comes_to(
  exercise: Exercise,
  part: Part,
  start: [Number],
  rounds: Rounds,
  value: Number,
) -> Bool {
  any lines: List<Number> {
    follows(exercise, part.needs, start, part.position, rounds, lines)
      and quantity_of(exercise, part.position) is some(answer)
      and answer.formula.gives(lines, value)
  }
}

// Whether `lines` goes on from `start` as far as `end`, with each that's needed worked out in turn.
spec fn follows(
  exercise: Exercise,
  needs: [Bool],
  start: [Number],
  end: Size,
  rounds: Rounds,
  lines: [Number],
) -> Bool {
  lines.size == max(start.size, end)
    and identical(lines[..start.size], start)
    and is_worked(exercise, needs, start.size, rounds, lines)
}

spec fn is_worked(
  exercise: Exercise,
  needs: [Bool],
  from: Size,
  rounds: Rounds,
  lines: [Number],
) -> Bool {
  every position in from..lines.size {
    if needs.get(position) == true {
      is_written(exercise, lines[..position], rounds, lines[position])
    }
  }
}

// Whether this is what the student has for the line that follows those `above`.
spec fn is_written(exercise: Exercise, above: [Number], rounds: Rounds, written: Number) -> Bool {
  quantity = quantity_of(exercise, above.size) else return false
  if rounds is :nothing { return quantity.formula.gives(above, written) }
  if rounds is :answers_above(end)
      and above.size < end
      and exercise.part_at(above.size) is some(index) {
    value = quantity.formula.evaluate(above) catch _ { return false }
    is_rounded_for(exercise.parts[index], value, written)
  } else {
    quantity.stands_for(above, written)
  }
}

spec fn is_rounded_for(part: Part, value: Number, written: Number) -> Bool {
  rounded = rounding.round(value, part.precision) catch _ { return false }
  written is :exact(fraction) and fraction == rounded.value
}

spec fn values_of(exercise: Exercise, variables: [Number]) -> [Number] {
  variables[..exercise.question.ranges.size]
}

// The claims find a quantity for themselves, so that a slip in `quantity_at` would break them.
spec fn quantity_of(exercise: Exercise, position: Int) -> Quantity? {
  exercise.quantities.get(position - exercise.question.ranges.size)
}

// The part's result if every earlier answer is rounded before a later line uses it.
pub fn from_rounded_answers(exercise: Exercise, part: Part, variables: [Number]) -> Number {
  spec values = values_of(exercise, variables)
  claim if succeeds {
    comes_to(exercise, part, values, :answers_above(part.position), result)
  }

  go_on(exercise, part, variables, copy_values(exercise, variables), :answers_above(part.position))
}

// The part's result if even the printed steps are worked out again, and nothing is rounded.
pub fn from_unrounded_steps(exercise: Exercise, part: Part, variables: [Number]) -> Number {
  spec values = values_of(exercise, variables)
  claim if succeeds { comes_to(exercise, part, values, :nothing, result) }

  go_on(exercise, part, variables, copy_values(exercise, variables), :nothing)
}

// What a mistake gives in this part, whether it's made here or carried from an earlier one.
pub fn with_mistake(
  exercise: Exercise,
  part: Part,
  variables: [Number],
  mistake: Mistake,
) -> Number {
  claim if succeeds and mistake.made_in == part.index { mistake.formula.gives(variables, result) }

  // Its unrounded result takes the place of the earlier answer.
  claim if succeeds and mistake.made_in != part.index {
    source = exercise.parts[mistake.made_in].position
    any start: List<Number> {
      start.size == source + 1
        and identical(start[..source], variables[..source])
        and mistake.formula.gives(variables, start[source])
        and comes_to(exercise, part, start, :printed_steps, result)
    }
  }

  wrong = mistake.formula.evaluate(variables)
  if not part.carries(mistake) { return wrong }

  var known = copy variables[..exercise.parts[mistake.made_in].position]
  known.push(wrong)
  go_on(exercise, part, variables, known, :printed_steps)
}

// The same, for a student who rounds every earlier answer, right or wrong.
pub fn with_mistake_from_rounded_answers(
  exercise: Exercise,
  part: Part,
  variables: [Number],
  mistake: Mistake,
) -> Number {
  spec values = values_of(exercise, variables)
  claim if succeeds and mistake.made_in == part.index {
    slips_to(exercise, values, mistake, result)
  }

  // Its rounded result takes the place of the earlier answer.
  claim if succeeds and mistake.made_in != part.index {
    earlier = exercise.parts[mistake.made_in]
    any slip: Number, above: List<Number>, written: Number {
      slips_to(exercise, values, mistake, slip)
        and is_rounded_for(earlier, slip, written)
        and follows(
          exercise,
          part.needs,
          values,
          earlier.position,
          :answers_above(part.position),
          above,
        )
        and comes_to(exercise, part, above + [written], :answers_above(part.position), result)
    }
  }

  wrong = in_own_part(exercise, variables, mistake)
  if not part.carries(mistake) { return wrong }

  source = exercise.parts[mistake.made_in]
  rounds: Rounds = :answers_above(part.position)
  var known = copy_values(exercise, variables)
  work_down(exercise, part.needs, variables, edit known, source.position, rounds)
  known.push(rounding.round(wrong, source.precision).number())
  go_on(exercise, part, variables, known, rounds)
}

// Whether the mistake gives `value` in its own part, once the answers above that part are rounded.
spec fn slips_to(exercise: Exercise, values: [Number], mistake: Mistake, value: Number) -> Bool {
  own = exercise.parts.get(mistake.made_in) else return false
  any lines: List<Number> {
    follows(exercise, mistake.needs, values, mistake.position, :answers_above(own.position), lines)
      and mistake.formula.gives(lines, value)
  }
}

// A mistake may name its own part's answer, which isn't an earlier one and so isn't rounded.
fn in_own_part(exercise: Exercise, variables: [Number], mistake: Mistake) -> Number {
  claim if succeeds {
    slips_to(exercise, values_of(exercise, variables), mistake, result)
  }

  rounds: Rounds = :answers_above(exercise.parts[mistake.made_in].position)
  var known = copy_values(exercise, variables)
  work_down(exercise, mistake.needs, variables, edit known, mistake.position, rounds)
  mistake.formula.evaluate(known)
}

fn copy_values(exercise: Exercise, variables: [Number]) -> List<Number> {
  copy variables[..exercise.value_count()]
}

// Works down the lines from the variables that are known, and returns the part's result.
fn go_on(
  exercise: Exercise,
  part: Part,
  variables: [Number],
  take known: List<Number>,
  rounds: Rounds,
) -> Number {
  claim if succeeds { comes_to(exercise, part, old known, rounds, result) }

  work_down(exercise, part.needs, variables, edit known, part.position, rounds)
  exercise.quantity_at(part.position).formula.evaluate(known)
}

// Adds the variables as far as `end`. Those that aren't needed are left as they were.
fn work_down(
  exercise: Exercise,
  needs: [Bool],
  variables: [Number],
  edit known: List<Number>,
  end: Size,
  rounds: Rounds,
) {
  claim if succeeds { follows(exercise, needs, old known, end, rounds, known) }

  for position in known.size..end {
    invariant known.size == position and identical(known[..old known.size], old known)
    invariant is_worked(exercise, needs, old known.size, rounds, known)

    if not needs[position] {
      known.push(variables[position])
      continue
    }

    value = exercise.quantity_at(position).formula.evaluate(known)
    known.push(as_written_down(exercise, position, value, rounds))
  }
}

// An answer may be rounded as its own part is, and a step is rounded only if the question prints
// it.
fn as_written_down(
  exercise: Exercise,
  position: Size,
  take value: Number,
  rounds: Rounds,
) -> Number {
  if rounds is :nothing { return value }

  precision = if rounds is :answers_above(end)
      and position < end
      and exercise.part_at(position) is some(index) {
    exercise.parts[index].precision
  } else {
    exercise.quantity_at(position).printed_to else return value
  }

  rounding.round(value, precision).number()
}
