// Checks a version against students who round in other ways than the key's lines do. The key
// doesn't list what they get, so none of it may pass for something else.
part of version

// Whether this part has results, and they misjudge none of these students.
spec fn suits_other_ways(
  exercise: Exercise,
  part: Part,
  variables: [Number],
  answer: Outcome,
) -> Bool {
  results = work_out_part(exercise, part, variables, answer) catch _ { return false }
  results.misjudge_nobody(exercise, part, variables)
}

spec fn Results.misjudge_nobody(self, exercise: Exercise, part: Part, variables: [Number]) -> Bool {
  opaque

  (part.index == 0 or every mistake in part.mistakes {
    @expose_after_rounding(exercise, part, variables, mistake)
  }) and if exercise.uses_printed_step(part) { @accept_redone_steps(exercise, part, variables) }
}

// Whether a student who rounds every earlier answer, and makes this mistake, gets a result that's
// clear of the right ones.
spec fn Results.expose_after_rounding(
  self,
  exercise: Exercise,
  part: Part,
  variables: [Number],
  mistake: Mistake,
) -> Bool {
  opaque

  value = rework.with_mistake_from_rounded_answers(exercise, part, variables, mistake) catch _ {
    return false
  }

  rounded = rounding.round(value, part.precision) catch _ { return false }
  is_clear_of(part, Outcome { unrounded: value, rounded }, @answer, @second_way)
}

// Whether a student who redoes the printed steps, and rounds nothing, gets a result that passes for
// the right answer and for no wrong one.
spec fn Results.accept_redone_steps(
  self,
  exercise: Exercise,
  part: Part,
  variables: [Number],
) -> Bool {
  opaque

  value = rework.from_unrounded_steps(exercise, part, variables) catch _ { return false }
  rounded = rounding.round(value, part.precision) catch _ { return false }
  redone = Outcome { unrounded: value, rounded }
  not never_look_alike(part.gap, @answer, redone)
    and every wrong in @wrong_results { never_look_alike(part.gap, redone, wrong) }
}

fn Results.check_other_ways(self, exercise: Exercise, part: Part, variables: [Number]) {
  claim succeeds == @misjudge_nobody(exercise, part, variables)

  // The first part has no earlier answer to round.
  if part.index > 0 {
    for mistake in part.mistakes { @check_after_rounding(exercise, part, variables, mistake) }
  }

  if exercise.uses_printed_step(part) { @check_redone_steps(exercise, part, variables) }
}

fn Results.check_after_rounding(
  self,
  exercise: Exercise,
  part: Part,
  variables: [Number],
  mistake: Mistake,
) {
  claim succeeds == @expose_after_rounding(exercise, part, variables, mistake)

  name = "{quoted(part, mistake)}, from rounded answers"
  wrong = outcome(
    part,
    rework.with_mistake_from_rounded_answers(exercise, part, variables, mistake),
  ) catch fault {
    fail Rejection.no_result(exercise.lettered(part.index, "{name},"), fault)
  }

  check_gaps(part, name, wrong, @answer, @second_way)
}

fn Results.check_redone_steps(self, exercise: Exercise, part: Part, variables: [Number]) {
  claim succeeds == @accept_redone_steps(exercise, part, variables)

  redone = outcome(part, rework.from_unrounded_steps(exercise, part, variables)) catch fault {
    subject = "{more_digits}: {part.name}, from unrounded steps,"
    fail Rejection.no_result(exercise.lettered(part.index, subject), fault)
  }

  if are_apart(part.gap, @answer, redone) {
    fail Rejection.redone_too_far(part.index, redone, @answer)
  }

  for index, wrong in @wrong_results {
    if not are_apart(part.gap, redone, wrong) {
      fail Rejection.redone_too_close(part.index, redone, quoted(part, part.mistakes[index]), wrong)
    }
  }
}
