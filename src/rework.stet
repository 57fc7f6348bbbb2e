// Works a part out again, for a student who goes on from other numbers than the unrounded right
// answers. Only the lines that lead to the part are worked, so no other can leave it without a
// result.
import ./exercise { Exercise, Part }
import ./number { Number }
import ./rounding

// The part's result if every earlier answer is rounded before a later line uses it.
pub fn from_rounded_answers(exercise: Exercise, part: Part, variables: [Number]) -> Number {
  var known = copy variables[..exercise.question.ranges.size]
  for position in known.size..part.position {
    known.push(
      if part.needs[position] {
        as_written_down(exercise, position, exercise.formula_at(position).evaluate(known))
      } else {
        variables[position]
      }
    )
  }

  exercise.formula_at(part.position).evaluate(known)
}

// An answer is rounded as its own part is, and a step isn't.
fn as_written_down(exercise: Exercise, position: Size, take value: Number) -> Number {
  index = exercise.part_at(position) else return value
  rounding.round(value, exercise.parts[index].precision).number()
}
