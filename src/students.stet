// The students whose work is done for each part of a version, and what each one's result is
// compared with. The rules are those in NOTES.md.
import ./exercise { Exercise, Mistake, Part }
import ./number { Number }
import ./outcome { Outcome, are_apart, is_outcome_of, never_look_alike }
import ./rejection { Comparison, Rejection }
import ./rework
import ./rounding

// All but the last use a printed step as it's printed. `mistake` is an index among the part's.
pub type Student =
  // Rounds no earlier answer. The key lists this as the right answer.
  | correct
  // Goes on from each earlier answer as the key prints it. The key lists this as also right.
  | rounds_answers
  // Makes one mistake, here or in an earlier part. The key lists this as wrong, and it has to be
  // clear of both results above.
  | errs(mistake: Size)
  // Rounds earlier answers, and makes one mistake. This isn't listed, and has to be clear of both
  // right results too.
  | rounds_and_errs(mistake: Size)
  // Works the printed steps out again, and rounds nothing. This isn't listed, and has to be close
  // to the right answer, and clear of each wrong result in the key.
  | redoes_steps

// What one student gets for a part.
pub data Work { student: Student, outcome: Outcome }

// What the key lists for one part. `wrong_results` has one outcome for each of its mistakes.
pub type Results {
  pub readonly answer: Outcome,
  // This is none if the part uses no earlier answer.
  pub readonly from_rounded: Outcome?,
  pub readonly wrong_results: List<Outcome>,
}
  // The key never prints a right result as a wrong one.
  claim every wrong in @wrong_results {
    wrong.rounded.text != @answer.rounded.text
      and if @from_rounded is some(right) { wrong.rounded.text != right.rounded.text }
  }

// The result from rounded answers, if it prints differently from the right answer.
pub fn Results.also_right(self) -> Outcome? {
  right = try @from_rounded
  if right.rounded.text == @answer.rounded.text { none } else { right }
}

// Works the part as this student would, and rounds the result as the key does.
fn Student.work(self, exercise: Exercise, part: Part, variables: [Number]) -> Work {
  {
    unrounded = match self {
      :correct => copy variables[part.position]
      :rounds_answers => rework.from_rounded_answers(exercise, part, variables)
      :errs(index) => rework.with_mistake(exercise, part, variables, part.mistakes[index])
      :rounds_and_errs(index) =>
        rework.with_mistake_from_rounded_answers(exercise, part, variables, part.mistakes[index])
      :redoes_steps => rework.from_unrounded_steps(exercise, part, variables)
    }

    rounded = rounding.round(unrounded, part.precision)
    Work { student: self, outcome: Outcome { unrounded, rounded } }
  } catch fault {
    fail Rejection.no_result(:work(part.index, self), fault)
  }
}

pub fn right_answers(exercise: Exercise, variables: [Number]) -> List<Outcome> {
  claim if succeeds { are_answers(exercise.parts, variables, result) }
  claim if fails {
    any part in exercise.parts { not can_be_rounded(part, variables) }
  }

  var answers = List<Outcome>()
  for part in exercise.parts {
    answers.push(Student.correct.work(exercise, part, variables).outcome)
  }

  answers
}

// Works out and compares the other results that the key lists for this part.
pub fn listed_results(
  exercise: Exercise,
  part: Part,
  variables: [Number],
  answer: Outcome,
) -> Results {
  claim if succeeds { result.are_right_for(exercise, part, variables, answer) }
  claim succeeds == are_listed_mistakes_clear(exercise, part, variables, answer)

  from_rounded = result_from_rounded(exercise, part, variables)
  var wrong_results = List<Outcome>()
  for at in 0..part.mistakes.size {
    invariant wrong_results.size == at
    invariant every earlier in part.mistakes[..at] {
      is_listed_mistake_clear(exercise, part, earlier, variables, answer, from_rounded)
    }

    invariant every index, wrong in wrong_results {
      is_result_of(exercise, part, part.mistakes[index], variables, wrong)
        and is_clear_of(part, wrong, answer, from_rounded)
    }

    prove if are_listed_mistakes_clear(exercise, part, variables, answer) {
      is_listed_mistake_clear(exercise, part, part.mistakes[at], variables, answer, from_rounded)
    }

    wrong_results.push(wrong_result(exercise, part, at, variables, answer, from_rounded))
  }

  Results { answer, from_rounded, wrong_results }
}

// The key doesn't list what these students get, so none of it may pass for something else.
pub fn Results.check_unlisted_work(self, exercise: Exercise, part: Part, variables: [Number]) {
  claim succeeds == @mark_unlisted_work_correctly(exercise, part, variables)

  // The first part has no earlier answer to round.
  if part.index > 0 {
    for index in 0..part.mistakes.size { @check_rounded_mistake(exercise, part, index, variables) }
  }

  if exercise.uses_printed_step(part) { @check_redone_steps(exercise, part, variables) }
}

fn result_from_rounded(exercise: Exercise, part: Part, variables: [Number]) -> Outcome? {
  claim if succeeds { follows_from_rounding(exercise, part, variables, result) }
  claim if fails {
    exercise.is_dependent(part) and not has_result_from_rounded(exercise, part, variables)
  }

  if not exercise.is_dependent(part) { return none }
  Student.rounds_answers.work(exercise, part, variables).outcome
}

fn wrong_result(
  exercise: Exercise,
  part: Part,
  index: Size,
  variables: [Number],
  answer: Outcome,
  from_rounded: Outcome?,
) -> Outcome {
  require index < part.mistakes.size

  spec mistake = part.mistakes[index]
  claim if succeeds {
    is_result_of(exercise, part, mistake, variables, result)
      and is_clear_of(part, result, answer, from_rounded)
  }

  claim succeeds
    == is_listed_mistake_clear(exercise, part, mistake, variables, answer, from_rounded)

  wrong = Student.errs(index).work(exercise, part, variables)
  check_clear(part, wrong, answer, from_rounded)
  wrong.outcome
}

fn Results.check_rounded_mistake(
  self,
  exercise: Exercise,
  part: Part,
  index: Size,
  variables: [Number],
) {
  require index < part.mistakes.size

  claim succeeds == @is_rounded_mistake_clear(exercise, part, variables, part.mistakes[index])

  wrong = Student.rounds_and_errs(index).work(exercise, part, variables)
  check_clear(part, wrong, @answer, @from_rounded)
}

fn check_clear(part: Part, wrong: Work, answer: Outcome, from_rounded: Outcome?) {
  claim succeeds == is_clear_of(part, wrong.outcome, answer, from_rounded)

  if not are_apart(part.gap, answer, wrong.outcome) {
    fail Rejection.too_close(wrong.compared_with(part, :correct, answer))
  }

  if from_rounded is some(right) and not are_apart(part.gap, right, wrong.outcome) {
    fail Rejection.too_close(wrong.compared_with(part, :rounds_answers, right))
  }
}

fn Results.check_redone_steps(self, exercise: Exercise, part: Part, variables: [Number]) {
  claim succeeds == @are_redone_steps_marked_right(exercise, part, variables)

  redone = Student.redoes_steps.work(exercise, part, variables)
  if are_apart(part.gap, @answer, redone.outcome) {
    fail Rejection.too_far(redone.compared_with(part, :correct, @answer))
  }

  for index, wrong in @wrong_results {
    if not are_apart(part.gap, redone.outcome, wrong) {
      fail Rejection.too_close(redone.compared_with(part, :errs(index), wrong))
    }
  }
}

fn Work.compared_with(self, part: Part, student: Student, outcome: Outcome) -> Comparison {
  Comparison { part: part.index, checked: self, listed: Work { student, outcome } }
}

// The rest of this file is for the claims. It calls `rework` itself, and not `Student.work`, so
// that one slip can't change both.

// Rule 1: each answer is the number on its line, rounded as its part is.
pub spec fn are_answers(parts: [Part], variables: [Number], answers: [Outcome]) -> Bool {
  answers.size == parts.size and every index, part in parts {
    part.position < variables.size and is_outcome_of(part, answers[index], variables[part.position])
  }
}

spec fn can_be_rounded(part: Part, variables: [Number]) -> Bool {
  answer = variables.get(part.position) else return false
  _ = rounding.round(answer, part.precision) catch _ { return false }
  true
}

// Whether these are just the results that the key should list for this part.
pub spec fn Results.are_right_for(
  self,
  exercise: Exercise,
  part: Part,
  variables: [Number],
  answer: Outcome,
) -> Bool {
  opaque

  identical(@answer, answer)
    and follows_from_rounding(exercise, part, variables, @from_rounded)
    and @wrong_results.size == part.mistakes.size
    and every index, wrong in @wrong_results {
      is_result_of(exercise, part, part.mistakes[index], variables, wrong)
        and is_clear_of(part, wrong, @answer, @from_rounded)
    }
}

// Rule 11: a part that uses an earlier answer has the result of going on from rounded ones.
spec fn follows_from_rounding(
  exercise: Exercise,
  part: Part,
  variables: [Number],
  found: Outcome?,
) -> Bool {
  right = found else return every earlier in exercise.parts {
    if earlier.position < part.position { part.needs.get(earlier.position) == false }
  }

  value = rework.from_rounded_answers(exercise, part, variables) catch _ { return false }
  is_outcome_of(part, right, value)
}

spec fn has_result_from_rounded(exercise: Exercise, part: Part, variables: [Number]) -> Bool {
  value = rework.from_rounded_answers(exercise, part, variables) catch _ { return false }
  _ = rounding.round(value, part.precision) catch _ { return false }
  true
}

spec fn is_result_of(
  exercise: Exercise,
  part: Part,
  mistake: Mistake,
  variables: [Number],
  wrong: Outcome,
) -> Bool {
  value = rework.with_mistake(exercise, part, variables, mistake) catch _ { return false }
  is_outcome_of(part, wrong, value)
}

// Rule 3, for the wrong results that the key lists.
pub spec fn are_listed_mistakes_clear(
  exercise: Exercise,
  part: Part,
  variables: [Number],
  answer: Outcome,
) -> Bool {
  opaque

  from_rounded = result_from_rounded(exercise, part, variables) catch _ { return false }
  every mistake in part.mistakes {
    is_listed_mistake_clear(exercise, part, mistake, variables, answer, from_rounded)
  }
}

spec fn is_listed_mistake_clear(
  exercise: Exercise,
  part: Part,
  mistake: Mistake,
  variables: [Number],
  answer: Outcome,
  from_rounded: Outcome?,
) -> Bool {
  opaque

  value = rework.with_mistake(exercise, part, variables, mistake) catch _ { return false }
  rounded = rounding.round(value, part.precision) catch _ { return false }
  is_clear_of(part, Outcome { unrounded: value, rounded }, answer, from_rounded)
}

// Whether the wrong result is clear of every result that the key calls right.
spec fn is_clear_of(part: Part, wrong: Outcome, answer: Outcome, from_rounded: Outcome?) -> Bool {
  never_look_alike(part.gap, answer, wrong)
    and if from_rounded is some(right) { never_look_alike(part.gap, right, wrong) }
}

// Whether this part has results for the key, and they keep rules 3 and 13 for unlisted work.
pub spec fn is_unlisted_work_marked_correctly(
  exercise: Exercise,
  part: Part,
  variables: [Number],
  answer: Outcome,
) -> Bool {
  results = listed_results(exercise, part, variables, answer) catch _ { return false }
  results.mark_unlisted_work_correctly(exercise, part, variables)
}

// Rules 3 and 13, for the students whose results the key doesn't list.
pub spec fn Results.mark_unlisted_work_correctly(
  self,
  exercise: Exercise,
  part: Part,
  variables: [Number],
) -> Bool {
  opaque

  (part.index == 0 or every mistake in part.mistakes {
    @is_rounded_mistake_clear(exercise, part, variables, mistake)
  })
    and if exercise.uses_printed_step(part) {
      @are_redone_steps_marked_right(exercise, part, variables)
    }
}

// Rule 3: a student who rounds every earlier answer, and makes this mistake, gets a result that's
// clear of the right ones.
spec fn Results.is_rounded_mistake_clear(
  self,
  exercise: Exercise,
  part: Part,
  variables: [Number],
  mistake: Mistake,
) -> Bool {
  opaque

  value = rework.with_mistake_from_rounded_answers(exercise, part, variables, mistake) catch _ {
    return false
  }

  rounded = rounding.round(value, part.precision) catch _ { return false }
  is_clear_of(part, Outcome { unrounded: value, rounded }, @answer, @from_rounded)
}

// Rule 13: a student who redoes the printed steps, and rounds nothing, gets a result that passes
// for the right answer and for no wrong one.
spec fn Results.are_redone_steps_marked_right(
  self,
  exercise: Exercise,
  part: Part,
  variables: [Number],
) -> Bool {
  opaque

  value = rework.from_unrounded_steps(exercise, part, variables) catch _ { return false }
  rounded = rounding.round(value, part.precision) catch _ { return false }
  redone = Outcome { unrounded: value, rounded }
  not never_look_alike(part.gap, @answer, redone)
    and every wrong in @wrong_results { never_look_alike(part.gap, redone, wrong) }
}
