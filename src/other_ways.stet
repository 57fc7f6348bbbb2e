// Checks a version against students who round in other ways than the key's lines do. The key
// doesn't list what they get, so none of it may pass for something else.
part of version

// Whether this part has results, and they misjudge none of these students.
spec fn suits_other_ways(
  exercise: Exercise,
  part: Part,
  variables: [Number],
  answer: Outcome,
) -> Bool {
  results = work_out_part(exercise, part, variables, answer) catch _ { return false }
  results.misjudge_nobody(exercise, part, variables)
}

spec fn Results.misjudge_nobody(self, exercise: Exercise, part: Part, variables: [Number]) -> Bool {
  opaque

  part.index == 0
    or every mistake in part.mistakes { @expose_after_rounding(exercise, part, variables, mistake) }
}

// Whether a student who rounds every earlier answer, and makes this mistake, gets a result that's
// clear of the right ones.
spec fn Results.expose_after_rounding(
  self,
  exercise: Exercise,
  part: Part,
  variables: [Number],
  mistake: Mistake,
) -> Bool {
  value = rework.with_mistake_from_rounded_answers(exercise, part, variables, mistake) catch _ {
    return false
  }

  rounded = rounding.round(value, part.precision) catch _ { return false }
  is_clear_of(part, Outcome { unrounded: value, rounded }, @answer, @second_way)
}

fn Results.check_other_ways(self, exercise: Exercise, part: Part, variables: [Number]) {
  claim succeeds == @misjudge_nobody(exercise, part, variables)

  // The first part has no earlier answer to round.
  if part.index > 0 {
    for mistake in part.mistakes { @check_after_rounding(exercise, part, variables, mistake) }
  }
}

fn Results.check_after_rounding(
  self,
  exercise: Exercise,
  part: Part,
  variables: [Number],
  mistake: Mistake,
) {
  claim succeeds == @expose_after_rounding(exercise, part, variables, mistake)

  name = "{quoted(part, mistake)}, from rounded answers"
  wrong = outcome(
    part,
    rework.with_mistake_from_rounded_answers(exercise, part, variables, mistake),
  ) catch fault {
    fail Rejection.no_result(exercise.lettered(part.index, "{name},"), fault)
  }

  check_gaps(part, name, wrong, @answer, @second_way)
}
