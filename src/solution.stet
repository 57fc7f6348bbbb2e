// Works down an exercise's lines from the values that a question prints.
import ./exercise { Exercise, Quantity }
import ./number { Number }
import ./question { PrintedStep }
import ./rejection { Rejection }
import ./rounding
import ./spelling

// A number for each value and each line so far, and the steps among them that are printed.
pub data Solution { variables: List<Number>, steps: List<PrintedStep> = [] }

// Returns the question's values as numbers, followed by each quantity.
pub fn solve(exercise: Exercise, values: [Text]) -> Solution {
  claim if succeeds { is_solution(exercise, values, result.variables) }
  claim if succeeds {
    lists_steps(exercise.quantities, result.variables[values.size..], result.steps)
  }

  var solution = Solution.new(values)
  for at, quantity in exercise.quantities {
    invariant solution.variables.size == values.size + at
    invariant lists_steps(
      exercise.quantities[..at],
      solution.variables[values.size..],
      solution.steps,
    )

    position = solution.variables.size
    solution.add(quantity) catch fault {
      index = exercise.part_at(position) else fail Rejection.no_result(:step(quantity.name), fault)
      fail Rejection.no_result(:work(index, :correct), fault)
    }
  }

  solution
}

// The steps that a rejected sample would print, as far as its first line with no result.
pub fn printed_steps(exercise: Exercise, values: [Text]) -> List<PrintedStep> {
  var solution = Solution.new(values)
  for quantity in exercise.quantities {
    solution.add(quantity) catch _ { break }
  }

  solution.steps
}

fn Solution.new(values: [Text]) -> Solution {
  var variables = List<Number>()
  for at, text in values {
    invariant variables.size == at
      and every index in 0..at { is_spelled(values[index], variables[index]) }

    variables.push(Number.parse(text) else panic("a range prints numbers"))
  }

  Solution { variables }
}

// Students work from the page, so a step that's printed there is just the number that they see.
fn Solution.add(edit self, quantity: Quantity) {
  value = quantity.formula.evaluate(@variables)
  precision = quantity.printed_to else return @variables.push(value)
  rounded = rounding.round(value, precision)
  @variables.push(rounded.number())
  @steps.push(PrintedStep { name: quantity.name, text: rounded.text })
}

// Whether `variables` has the number that each value spells, and then what each line stands for,
// given the variables before it.
pub spec fn is_solution(exercise: Exercise, values: [Text], variables: [Number]) -> Bool {
  variables.size == values.size + exercise.quantities.size
    and (every index, text in values { is_spelled(text, variables[index]) })
    and every index, quantity in exercise.quantities {
      quantity.stands_for(variables[..values.size + index], variables[values.size + index])
    }
}

// Whether `steps` has just the printed ones among these quantities, in order, and each text spells
// exactly the number that the formulas were given for it.
pub spec fn lists_steps(quantities: [Quantity], numbers: [Number], steps: [PrintedStep]) -> Bool {
  quantity = quantities.last() else return steps.size == 0
  number = numbers.last() else return false
  (earlier, earlier_numbers) = (quantities[..quantities.size - 1], numbers[..numbers.size - 1])
  if quantity.printed_to is none { return lists_steps(earlier, earlier_numbers, steps) }

  step = steps.last() else return false
  step.name == quantity.name
    and number is :exact(fraction)
    and spelling.spells(step.text, fraction.top(), fraction.bottom())
    and lists_steps(earlier, earlier_numbers, steps[..steps.size - 1])
}

spec fn is_spelled(text: [u8], number: Number) -> Bool {
  if spelling.read_plain(text) is some(written) { number.is_ratio(written.top(), written.bottom()) }
}
