// Checks a version against the exercise's limits, which is rule 2 in NOTES.md.
import ./exercise { Exercise, Limit, Relation }
import ./number { Fault, Number }
import ./outcome { Outcome }
import ./rejection { Rejection }

// An answer of 4999.7 is below 5000, but the 5000 in the key wouldn't be.
pub fn check_limits(exercise: Exercise, variables: [Number], answers: [Outcome]) {
  claim succeeds == meets_limits(exercise, variables, answers)

  printed = as_in_key(exercise, variables, answers)
  for limit in exercise.limits {
    check_limit(limit, variables)
    check_limit(limit, printed)
  }
}

// Returns the variables with every answer as the key prints it, and the steps as they were.
fn as_in_key(exercise: Exercise, variables: [Number], answers: [Outcome]) -> List<Number> {
  claim result.size == variables.size and every position, number in result {
    if exercise.part_at(position) is some(index) {
      index < answers.size and number is :exact(value) and value == answers[index].rounded.value
    } else {
      identical(number, variables[position])
    }
  }

  List.filled_by(variables.size, position => {
    index = exercise.part_at(position) else return variables[position]
    answers[index].rounded.number()
  })
}

fn check_limit(limit: Limit, variables: [Number]) {
  claim succeeds == is_met(limit, variables)

  {
    var terms = List<Number>()
    for term in limit.terms { terms.push(term.evaluate(variables)) }

    for index, relation in limit.relations {
      if not allows(relation, terms[index].compare(terms[index + 1])) {
        fail Rejection.breaks_limit(limit.text, terms, limit.relations)
      }
    }
  } catch Fault(fault) {
    fail Rejection.no_result(:limit(limit.text), fault)
  }
}

fn allows(relation: Relation, order: Int) -> Bool {
  match relation {
    :below => order < 0
    :at_most => order <= 0
    :equal => order == 0
    :unequal => order != 0
    :at_least => order >= 0
    :above => order > 0
  }
}

// Every limit holds, both for the answers as they're worked out and as the key prints them.
pub spec fn meets_limits(exercise: Exercise, variables: [Number], answers: [Outcome]) -> Bool {
  printed = as_in_key(exercise, variables, answers)
  every limit in exercise.limits { is_met(limit, variables) and is_met(limit, printed) }
}

spec fn is_met(limit: Limit, variables: [Number]) -> Bool {
  every index in 0..limit.relations.size { is_link_met(limit, index, variables) }
}

spec fn is_link_met(limit: Limit, index: Int, variables: [Number]) -> Bool {
  left = limit.terms[index].evaluate(variables) catch _ { return false }
  right = limit.terms[index + 1].evaluate(variables) catch _ { return false }
  holds(limit.relations[index], left.compare(right) catch _ { return false })
}

spec fn holds(relation: Relation, order: Int) -> Bool {
  if order < 0 {
    relation is :below | :at_most | :unequal
  } else if order == 0 {
    relation is :at_most | :equal | :at_least
  } else {
    relation is :above | :at_least | :unequal
  }
}
