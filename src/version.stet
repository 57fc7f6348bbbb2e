// Works out one version of an exercise, and decides whether it's fit to hand out.
import ./exercise { Exercise, Part }
import ./limits { check_limits, meets_limits }
import ./number { Number }
import ./outcome { Outcome }
import ./question { PrintedStep }
import ./rejection { Rejection }
import ./solution { Solution, is_solution, lists_steps, solve }
import ./students {
  Results, are_answers, are_listed_mistakes_clear, is_unlisted_work_marked_correctly,
  listed_results, right_answers,
}

// `values` and `steps` are as the question prints them.
pub type Version {
  pub readonly values: List<Text>,
  pub readonly steps: List<PrintedStep>,
  pub readonly parts: List<Results>,
}

// This is the only way to make a Version. It's given the values as text, and nothing else about how
// they were chosen, so the answers can only come from what students see.
pub fn Version.work_out(exercise: Exercise, values: [Text]) -> Version {
  require values.size == exercise.question.ranges.size

  claim if succeeds { result.values == values and result.is_right_for(exercise) }

  // A version is never rejected without a cause.
  claim succeeds == is_good(exercise, values)

  Solution { variables, steps } = solve(exercise, values)
  answers = right_answers(exercise, variables)
  for step in steps {
    if exercise.question.misreads(step) { fail Rejection.misread(step) }
  }

  check_limits(exercise, variables, answers)

  var parts = List<Results>()
  for at, part in exercise.parts {
    invariant parts.size == at
    invariant every index in 0..at {
      are_listed_mistakes_clear(exercise, exercise.parts[index], variables, answers[index])
        and parts[index].are_right_for(exercise, exercise.parts[index], variables, answers[index])
    }

    invariant every index in 0..at {
      are_results_of(exercise, exercise.parts[index], variables, answers[index], parts[index])
    }

    parts.push(listed_results(exercise, part, variables, answers[at]))
  }

  // These come last, so that a sample whose key is at fault costs no more, and is rejected for
  // that.
  for at, part in exercise.parts { parts[at].check_unlisted_work(exercise, part, variables) }

  Version { values, steps, parts }
}

// Whether the rules allow a version with these values.
pub spec fn is_good(exercise: Exercise, values: [Text]) -> Bool {
  opaque

  Solution { variables, steps } = solve(exercise, values) catch _ { return false }
  answers = right_answers(exercise, variables) catch _ { return false }
  answers.size == exercise.parts.size
    and (every step in steps { not exercise.question.misreads(step) })
    and meets_limits(exercise, variables, answers)
    and every index, part in exercise.parts {
      are_listed_mistakes_clear(exercise, part, variables, answers[index])
        and is_unlisted_work_marked_correctly(exercise, part, variables, answers[index])
    }
}

// Whether this version's results follow from its values, and keep all the rules.
pub spec fn Version.is_right_for(self, exercise: Exercise) -> Bool {
  opaque

  Solution { variables, .. } = solve(exercise, @values) catch _ { return false }
  answers = right_answers(exercise, variables) catch _ { return false }
  is_solution(exercise, @values, variables)
    and lists_steps(exercise.quantities, variables[@values.size..], @steps)
    and (every step in @steps { not exercise.question.misreads(step) })
    and are_answers(exercise.parts, variables, answers)
    and meets_limits(exercise, variables, answers)
    and @parts.size == exercise.parts.size
    and every index, results in @parts {
      results.are_right_for(exercise, exercise.parts[index], variables, answers[index])
        and results.mark_unlisted_work_correctly(exercise, exercise.parts[index], variables)
    }
}

spec fn are_results_of(
  exercise: Exercise,
  part: Part,
  variables: [Number],
  answer: Outcome,
  results: Results,
) -> Bool {
  identical(results, listed_results(exercise, part, variables, answer) catch _ { return false })
}
