// Works out one version of an exercise, and decides whether it's fit to hand out.
import ./exercise { Exercise, Limit, Mistake, Relation }
import ./formula { Formula }
import ./gap { Gap }
import ./number { Fault, Number }
import ./rounding { Rounded }
import ./spelling

// What a formula gives, before and after it's rounded for the key.
pub data Outcome { unrounded: Number, rounded: Rounded }

// `values` are as the question prints them. `wrong_results` has one outcome for each mistake.
pub type Version {
  pub readonly values: List<Text>,
  pub readonly answer: Outcome,
  pub readonly wrong_results: List<Outcome>,
}
  // The key never prints the right answer as a wrong result.
  claim every wrong in @wrong_results { wrong.rounded.text != @answer.rounded.text }

pub type Rejection =
  | no_result(subject: Text, fault: Fault)
  | breaks_limit(limit: Text, terms: List<Number>, relations: List<Relation>)
  | too_close(mistake: Text, wrong: Outcome, right: Outcome)
  | repeated

// The same for every version that's rejected for this reason.
pub fn Rejection.title(self) -> Text {
  match self {
    :no_result(subject, fault) => "{subject} {fault.message}"
    :breaks_limit(limit, _, _) => "Breaks {limit}"
    :too_close(mistake, _, _) => "Too close to \"{mistake}\""
    :repeated => "Same values as another version"
  }
}

// This is the only way to make a Version. It's given the values as text, and nothing else about how
// they were chosen, so the answer can only come from what students see.
pub fn Version.work_out(exercise: Exercise, values: [Text]) -> Version {
  require values.size == exercise.question.ranges.size

  claim if succeeds { result.values == values and result.is_right_for(exercise) }

  // A version is never rejected without a cause.
  claim succeeds == is_good(exercise, values)

  variables = solve(exercise, values)
  answer = outcome(exercise, variables[exercise.answer.position]) catch fault {
    fail Rejection.no_result(exercise.answer.name, fault)
  }

  // An answer of 4999.7 is below 5000, but the 5000 in the key wouldn't be.
  var as_in_key = copy variables
  as_in_key[exercise.answer.position] = answer.rounded.number()
  for at, limit in exercise.limits {
    invariant every earlier in exercise.limits[..at] {
      is_met(earlier, variables) and is_met(earlier, as_in_key)
    }

    check_limit(limit, variables)
    check_limit(limit, as_in_key)
  }

  var wrong_results = List<Outcome>()
  for at, mistake in exercise.mistakes {
    invariant wrong_results.size == at
    invariant every earlier in exercise.mistakes[..at] {
      is_distinct(exercise, earlier, variables, answer.unrounded, answer.rounded)
    }

    invariant every index, wrong in wrong_results {
      is_told_apart(exercise, exercise.mistakes[index], variables, answer, wrong)
    }

    wrong_results.push(wrong_result(exercise, mistake, variables, answer))
  }

  Version { values, answer, wrong_results }
}

// Whether the rules allow a version with these values.
pub spec fn is_good(exercise: Exercise, values: [Text]) -> Bool {
  variables = solve(exercise, values) catch _ { return false }
  answer = variables.get(exercise.answer.position) else return false
  rounded = rounding.round(answer, exercise.answer.precision) catch _ { return false }
  meets_limits(exercise, variables, rounded) and every mistake in exercise.mistakes {
    is_distinct(exercise, mistake, variables, answer, rounded)
  }
}

// Whether this version's results follow from its values, and keep all the rules.
pub spec fn Version.is_right_for(self, exercise: Exercise) -> Bool {
  variables = solve(exercise, @values) catch _ { return false }
  answer = variables.get(exercise.answer.position) else return false
  is_solution(exercise, @values, variables)
    and is_outcome_of(exercise, @answer, answer)
    and meets_limits(exercise, variables, @answer.rounded)
    and @wrong_results.size == exercise.mistakes.size
    and every index, wrong in @wrong_results {
      is_told_apart(exercise, exercise.mistakes[index], variables, @answer, wrong)
    }
}

// Whether `variables` has the number that each value spells, and then what each formula gives for
// the variables before it.
spec fn is_solution(exercise: Exercise, values: [Text], variables: [Number]) -> Bool {
  variables.size == values.size + exercise.quantities.size
    and (every index, text in values { is_spelled(text, variables[index]) })
    and every index, quantity in exercise.quantities {
      gives(quantity.formula, variables[..values.size + index], variables[values.size + index])
    }
}

spec fn is_spelled(text: [u8], number: Number) -> Bool {
  if spelling.read_plain(text) is some(written) { number.is_ratio(written.top(), written.bottom()) }
}

spec fn gives(formula: Formula, variables: [Number], value: Number) -> Bool {
  identical(value, formula.evaluate(variables) catch _ { return false })
}

// Every limit holds, both for the answer as it's worked out and as the key prints it.
spec fn meets_limits(exercise: Exercise, variables: [Number], answer: Rounded) -> Bool {
  require exercise.answer.position < variables.size

  as_in_key = variables.with_item_at(exercise.answer.position, :exact(answer.value))
  every limit in exercise.limits { is_met(limit, variables) and is_met(limit, as_in_key) }
}

spec fn is_distinct(
  exercise: Exercise,
  mistake: Mistake,
  variables: [Number],
  right: Number,
  right_rounded: Rounded,
) -> Bool {
  wrong = mistake.formula.evaluate(variables) catch _ { return false }
  rounded = rounding.round(wrong, exercise.answer.precision) catch _ { return false }
  rounded.text != right_rounded.text
    and never_look_alike(exercise.answer.gap, right, right_rounded, wrong, rounded)
}

// Whether the wrong result is beyond the gap, whichever of the two is written down rounded.
spec fn never_look_alike(
  gap: Gap,
  right: Number,
  right_rounded: Rounded,
  wrong: Number,
  wrong_rounded: Rounded,
) -> Bool {
  gap.separates(right, wrong)
    and gap.separates(:exact(right_rounded.value), wrong)
    and gap.separates(right, :exact(wrong_rounded.value))
    and gap.separates_exactly(right_rounded.value, wrong_rounded.value)
}

spec fn is_outcome_of(exercise: Exercise, found: Outcome, value: Number) -> Bool {
  identical(found.unrounded, value)
    and identical(found.rounded, rounding.round(value, exercise.answer.precision) catch _ {
      return false
    })
}

spec fn is_met(limit: Limit, variables: [Number]) -> Bool {
  every index in 0..limit.relations.size { is_link_met(limit, index, variables) }
}

spec fn is_link_met(limit: Limit, index: Int, variables: [Number]) -> Bool {
  left = limit.terms[index].evaluate(variables) catch _ { return false }
  right = limit.terms[index + 1].evaluate(variables) catch _ { return false }
  holds(limit.relations[index], left.compare(right) catch _ { return false })
}

spec fn is_told_apart(
  exercise: Exercise,
  mistake: Mistake,
  variables: [Number],
  right: Outcome,
  wrong: Outcome,
) -> Bool {
  value = mistake.formula.evaluate(variables) catch _ { return false }
  is_outcome_of(exercise, wrong, value)
    and wrong.rounded.text != right.rounded.text
    and never_look_alike(
      exercise.answer.gap, right.unrounded, right.rounded, wrong.unrounded, wrong.rounded,
    )
}

// Returns the question's values as numbers, followed by each quantity.
fn solve(exercise: Exercise, values: [Text]) -> List<Number> {
  claim if succeeds { is_solution(exercise, values, result) }

  var variables = List<Number>()
  for at, text in values {
    invariant variables.size == at
      and every index in 0..at { is_spelled(values[index], variables[index]) }

    variables.push(Number.parse(text) else panic("a range prints numbers"))
  }

  for quantity in exercise.quantities {
    variables.push(quantity.formula.evaluate(variables) catch fault {
      fail Rejection.no_result(quantity.name, fault)
    })
  }

  variables
}

fn outcome(exercise: Exercise, take unrounded: Number) -> Outcome {
  Outcome { rounded: rounding.round(unrounded, exercise.answer.precision), unrounded }
}

fn check_limit(limit: Limit, variables: [Number]) {
  claim succeeds == is_met(limit, variables)

  {
    var terms = List<Number>()
    for term in limit.terms { terms.push(term.evaluate(variables)) }

    for index, relation in limit.relations {
      if not allows(relation, terms[index].compare(terms[index + 1])) {
        fail Rejection.breaks_limit(limit.text, terms, limit.relations)
      }
    }
  } catch Fault(fault) {
    fail Rejection.no_result("The limit {limit.text}", fault)
  }
}

spec fn holds(relation: Relation, order: Int) -> Bool {
  if order < 0 {
    relation is :below | :at_most | :unequal
  } else if order == 0 {
    relation is :at_most | :equal | :at_least
  } else {
    relation is :above | :at_least | :unequal
  }
}

fn allows(relation: Relation, order: Int) -> Bool {
  match relation {
    :below => order < 0
    :at_most => order <= 0
    :equal => order == 0
    :unequal => order != 0
    :at_least => order >= 0
    :above => order > 0
  }
}

fn wrong_result(
  exercise: Exercise,
  mistake: Mistake,
  variables: [Number],
  right: Outcome,
) -> Outcome {
  claim if succeeds { is_told_apart(exercise, mistake, variables, right, result) }
  claim succeeds == is_distinct(exercise, mistake, variables, right.unrounded, right.rounded)

  {
    wrong = outcome(exercise, mistake.formula.evaluate(variables))
    if not are_apart(exercise.answer.gap, right, wrong) {
      fail Rejection.too_close(mistake.name, wrong, right)
    }

    wrong
  } catch Fault(fault) {
    fail Rejection.no_result("\"{mistake.name}\"", fault)
  }
}

// A student may round a result or not, and so may whoever marks it.
pub fn are_apart(gap: Gap, right: Outcome, wrong: Outcome) -> Bool {
  wrong.rounded.text != right.rounded.text
    and gap.is_exceeded(right.unrounded, wrong.unrounded)
    and gap.is_exceeded(right.rounded.number(), wrong.unrounded)
    and gap.is_exceeded(right.unrounded, wrong.rounded.number())
    and gap.is_exceeded(right.rounded.number(), wrong.rounded.number())
}
