// Works out one version of an exercise, and decides whether it's fit to hand out.
part other_ways

import ./exercise { Exercise, Mistake, Part }
import ./gap { Gap }
import ./limits { check_limits, meets_limits }
import ./number { Number }
import ./question { PrintedStep }
import ./rejection { Clash, Rejection, more_digits }
import ./rework
import ./rounding { Rounded }
import ./solution { Solution, is_solution, lists_steps, solve }
import ./wording

// What a formula gives, before and after it's rounded for the key.
pub data Outcome { unrounded: Number, rounded: Rounded }

// What the key lists for one part. `wrong_results` has one outcome for each of its mistakes.
pub type Results {
  pub readonly answer: Outcome,
  // The result of going on from rounded answers, if the part uses any.
  pub readonly second_way: Outcome?,
  pub readonly wrong_results: List<Outcome>,
}
  // The key never prints a right result as a wrong one.
  claim every wrong in @wrong_results {
    wrong.rounded.text != @answer.rounded.text
      and if @second_way is some(second) { wrong.rounded.text != second.rounded.text }
  }

// The second way's result, if it prints differently from the right answer.
pub fn Results.also_right(self) -> Outcome? {
  second = try @second_way
  if second.rounded.text == @answer.rounded.text { none } else { second }
}

// `values` and `steps` are as the question prints them.
pub type Version {
  pub readonly values: List<Text>,
  pub readonly steps: List<PrintedStep>,
  pub readonly parts: List<Results>,
}

// This is the only way to make a Version. It's given the values as text, and nothing else about how
// they were chosen, so the answers can only come from what students see.
pub fn Version.work_out(exercise: Exercise, values: [Text]) -> Version {
  require values.size == exercise.question.ranges.size

  claim if succeeds { result.values == values and result.is_right_for(exercise) }

  // A version is never rejected without a cause.
  claim succeeds == is_good(exercise, values)

  Solution { variables, steps } = solve(exercise, values)
  answers = right_answers(exercise, variables)
  for step in steps {
    if exercise.question.misreads(step) { fail Rejection.misread(step) }
  }

  check_limits(exercise, variables, answers)

  var parts = List<Results>()
  for at, part in exercise.parts {
    invariant parts.size == at
    invariant every index in 0..at {
      is_fair(exercise, exercise.parts[index], variables, answers[index])
        and parts[index].are_right_for(exercise, exercise.parts[index], variables, answers[index])
    }

    invariant every index in 0..at {
      are_results_of(exercise, exercise.parts[index], variables, answers[index], parts[index])
    }

    parts.push(work_out_part(exercise, part, variables, answers[at]))
  }

  // These come last, so that a sample whose key is at fault costs no more, and is rejected for
  // that.
  for at, part in exercise.parts { parts[at].check_other_ways(exercise, part, variables) }

  Version { values, steps, parts }
}

// Whether the rules allow a version with these values.
pub spec fn is_good(exercise: Exercise, values: [Text]) -> Bool {
  opaque

  Solution { variables, steps } = solve(exercise, values) catch _ { return false }
  answers = right_answers(exercise, variables) catch _ { return false }
  answers.size == exercise.parts.size
    and (every step in steps { not exercise.question.misreads(step) })
    and meets_limits(exercise, variables, answers)
    and every index, part in exercise.parts {
      is_fair(exercise, part, variables, answers[index])
        and suits_other_ways(exercise, part, variables, answers[index])
    }
}

// Whether this version's results follow from its values, and keep all the rules.
pub spec fn Version.is_right_for(self, exercise: Exercise) -> Bool {
  opaque

  Solution { variables, .. } = solve(exercise, @values) catch _ { return false }
  answers = right_answers(exercise, variables) catch _ { return false }
  is_solution(exercise, @values, variables)
    and lists_steps(exercise.quantities, variables[@values.size..], @steps)
    and (every step in @steps { not exercise.question.misreads(step) })
    and are_answers(exercise.parts, variables, answers)
    and meets_limits(exercise, variables, answers)
    and @parts.size == exercise.parts.size
    and every index, results in @parts {
      results.are_right_for(exercise, exercise.parts[index], variables, answers[index])
        and results.misjudge_nobody(exercise, exercise.parts[index], variables)
    }
}

// Whether the rules allow this part of a version.
spec fn is_fair(exercise: Exercise, part: Part, variables: [Number], answer: Outcome) -> Bool {
  opaque

  second = second_way(exercise, part, variables) catch _ { return false }
  every mistake in part.mistakes {
    is_distinct(exercise, part, mistake, variables, answer, second)
  }
}

spec fn are_results_of(
  exercise: Exercise,
  part: Part,
  variables: [Number],
  answer: Outcome,
  results: Results,
) -> Bool {
  identical(results, work_out_part(exercise, part, variables, answer) catch _ { return false })
}

spec fn Results.are_right_for(
  self,
  exercise: Exercise,
  part: Part,
  variables: [Number],
  answer: Outcome,
) -> Bool {
  opaque

  identical(@answer, answer)
    and follows_from_rounding(exercise, part, variables, @second_way)
    and @wrong_results.size == part.mistakes.size
    and every index, wrong in @wrong_results {
      is_result_of(exercise, part, part.mistakes[index], variables, wrong)
        and is_clear_of(part, wrong, @answer, @second_way)
    }
}

spec fn follows_from_rounding(
  exercise: Exercise,
  part: Part,
  variables: [Number],
  found: Outcome?,
) -> Bool {
  second = found else return every earlier in exercise.parts {
    if earlier.position < part.position { part.needs.get(earlier.position) == false }
  }

  value = rework.from_rounded_answers(exercise, part, variables) catch _ { return false }
  is_outcome_of(part, second, value)
}

spec fn is_result_of(
  exercise: Exercise,
  part: Part,
  mistake: Mistake,
  variables: [Number],
  wrong: Outcome,
) -> Bool {
  value = rework.with_mistake(exercise, part, variables, mistake) catch _ { return false }
  is_outcome_of(part, wrong, value)
}

spec fn are_answers(parts: [Part], variables: [Number], answers: [Outcome]) -> Bool {
  answers.size == parts.size and every index, part in parts {
    part.position < variables.size and is_outcome_of(part, answers[index], variables[part.position])
  }
}

spec fn is_distinct(
  exercise: Exercise,
  part: Part,
  mistake: Mistake,
  variables: [Number],
  answer: Outcome,
  second: Outcome?,
) -> Bool {
  value = rework.with_mistake(exercise, part, variables, mistake) catch _ { return false }
  rounded = rounding.round(value, part.precision) catch _ { return false }
  is_clear_of(part, Outcome { unrounded: value, rounded }, answer, second)
}

// Whether the wrong result is clear of every result that the key calls right.
spec fn is_clear_of(part: Part, wrong: Outcome, answer: Outcome, second: Outcome?) -> Bool {
  never_look_alike(part.gap, answer, wrong)
    and if second is some(right) { never_look_alike(part.gap, right, wrong) }
}

// Whether the wrong result is beyond the gap, whichever of the two is written down rounded.
spec fn never_look_alike(gap: Gap, right: Outcome, wrong: Outcome) -> Bool {
  wrong.rounded.text != right.rounded.text
    and gap.separates(right.unrounded, wrong.unrounded)
    and gap.separates(:exact(right.rounded.value), wrong.unrounded)
    and gap.separates(right.unrounded, :exact(wrong.rounded.value))
    and gap.separates_exactly(right.rounded.value, wrong.rounded.value)
}

spec fn is_outcome_of(part: Part, found: Outcome, value: Number) -> Bool {
  identical(found.unrounded, value)
    and identical(found.rounded, rounding.round(value, part.precision) catch _ { return false })
}

fn right_answers(exercise: Exercise, variables: [Number]) -> List<Outcome> {
  claim if succeeds { are_answers(exercise.parts, variables, result) }
  claim if fails {
    any part in exercise.parts { not can_be_rounded(part, variables) }
  }

  var answers = List<Outcome>()
  for part in exercise.parts {
    answers.push(outcome(part, variables[part.position]) catch fault {
      fail Rejection.no_result(exercise.lettered(part.index, part.name), fault)
    })
  }

  answers
}

spec fn can_be_rounded(part: Part, variables: [Number]) -> Bool {
  answer = variables.get(part.position) else return false
  _ = rounding.round(answer, part.precision) catch _ { return false }
  true
}

fn outcome(part: Part, take unrounded: Number) -> Outcome {
  Outcome { rounded: rounding.round(unrounded, part.precision), unrounded }
}

fn work_out_part(exercise: Exercise, part: Part, variables: [Number], answer: Outcome) -> Results {
  claim if succeeds { result.are_right_for(exercise, part, variables, answer) }
  claim succeeds == is_fair(exercise, part, variables, answer)

  second = second_way(exercise, part, variables)
  var wrong_results = List<Outcome>()
  for at, mistake in part.mistakes {
    invariant wrong_results.size == at
    invariant every earlier in part.mistakes[..at] {
      is_distinct(exercise, part, earlier, variables, answer, second)
    }

    invariant every index, wrong in wrong_results {
      is_result_of(exercise, part, part.mistakes[index], variables, wrong)
        and is_clear_of(part, wrong, answer, second)
    }

    wrong_results.push(wrong_result(exercise, part, mistake, variables, answer, second))
  }

  Results { answer, second_way: second, wrong_results }
}

fn second_way(exercise: Exercise, part: Part, variables: [Number]) -> Outcome? {
  claim if succeeds { follows_from_rounding(exercise, part, variables, result) }
  claim if fails {
    exercise.is_dependent(part) and not has_second_result(exercise, part, variables)
  }

  if not exercise.is_dependent(part) { return none }
  outcome(part, rework.from_rounded_answers(exercise, part, variables)) catch fault {
    subject = "{part.name}, from rounded answers,"
    fail Rejection.no_result(exercise.lettered(part.index, subject), fault)
  }
}

spec fn has_second_result(exercise: Exercise, part: Part, variables: [Number]) -> Bool {
  value = rework.from_rounded_answers(exercise, part, variables) catch _ { return false }
  _ = rounding.round(value, part.precision) catch _ { return false }
  true
}

fn wrong_result(
  exercise: Exercise,
  part: Part,
  mistake: Mistake,
  variables: [Number],
  answer: Outcome,
  second: Outcome?,
) -> Outcome {
  claim if succeeds {
    is_result_of(exercise, part, mistake, variables, result)
      and is_clear_of(part, result, answer, second)
  }

  claim succeeds == is_distinct(exercise, part, mistake, variables, answer, second)

  wrong = outcome(part, rework.with_mistake(exercise, part, variables, mistake)) catch fault {
    subject = quoted(part, mistake) + if part.carries(mistake) { "," } else { "" }
    fail Rejection.no_result(exercise.lettered(part.index, subject), fault)
  }

  check_gaps(part, quoted(part, mistake), wrong, answer, second)
  wrong
}

// `mistake` is as a rejection would name it.
fn check_gaps(part: Part, mistake: Str, wrong: Outcome, answer: Outcome, second: Outcome?) {
  claim succeeds == is_clear_of(part, wrong, answer, second)

  check_gap(part, mistake, wrong, answer, is_second_way: false)
  if second is some(right) { check_gap(part, mistake, wrong, right, is_second_way: true) }
}

fn check_gap(part: Part, mistake: Str, wrong: Outcome, right: Outcome, is_second_way: Bool) {
  claim succeeds == never_look_alike(part.gap, right, wrong)

  if are_apart(part.gap, right, wrong) { return }
  fail Rejection.too_close(Clash { part: part.index, mistake, wrong, right, is_second_way })
}

fn quoted(part: Part, mistake: Mistake) -> Text {
  "\"{mistake.name}\"" + wording.origin(part, mistake, ", ")
}

// A student may round a result or not, and so may whoever marks it.
pub fn are_apart(gap: Gap, right: Outcome, wrong: Outcome) -> Bool {
  wrong.rounded.text != right.rounded.text
    and gap.is_exceeded(right.unrounded, wrong.unrounded)
    and gap.is_exceeded(right.rounded.number(), wrong.unrounded)
    and gap.is_exceeded(right.unrounded, wrong.rounded.number())
    and gap.is_exceeded(right.rounded.number(), wrong.rounded.number())
}
