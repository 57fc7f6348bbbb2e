// Reads and evaluates formulas, such as `k * A * (Ti - To) / L`.
import math
import scan { Scanner }
import unicode
import ./estimate { Estimate }
import ./functions { Function }
import ./number { Number }

// A variable is a position in the list of names that the formula was read with.
pub type Formula =
  | constant(Number)
  | variable(Size)
  | negative(Formula)
  | chain(Formula, List<Step>)
  | call(Function, List<Formula>)

// A chain's steps are applied from left to right.
pub data Step { operator: Operator, operand: Formula }
pub type Operator = plus | minus | times | divided_by | to_power

const digits = ascii_set("0123456789")

// `values` has a number for each of the names that the formula was read with.
pub fn Formula.evaluate(self, values: [Number]) -> Number {
  match self {
    :constant(value) => value
    :variable(position) => values[position]
    :negative(inner) => inner.evaluate(values).negated()
    :chain(first, steps) => {
      var total = first.evaluate(values)
      for step in steps {
        total = step.operator.apply(total, step.operand.evaluate(values))
      }

      total
    }
    :call(function, arguments) => {
      var inputs = List<Number>()
      for argument in arguments { inputs.push(argument.evaluate(values)) }
      function.apply(inputs)
    }
  }
}

pub spec fn Formula.gives(self, values: [Number], value: Number) -> Bool {
  identical(value, @evaluate(values) catch _ { return false })
}

// Returns the position of each variable that the formula names.
pub fn Formula.variables(self) -> List<Size> {
  match self {
    :constant(_) => []
    :variable(position) => [position]
    :negative(inner) => inner.variables()
    :chain(first, steps) => first.variables() + steps.flat_map(step => step.operand.variables())
    :call(_, arguments) => arguments.flat_map(argument => argument.variables())
  }
}

fn Operator.apply(self, left: Number, right: Number) -> Number {
  match self {
    :plus => left.plus(right)
    :minus => left.minus(right)
    :times => left.times(right)
    :divided_by => left.divided_by(right)
    :to_power => left.to_power(right)
  }
}

// Reads a name such as Ti, k_2 or ΔT. Returns "" if there's none.
pub fn read_name(edit input: Scanner) -> Str {
  _ = input.skip_to_token()
  if input.peek() is not some(first) or not unicode.is_letter(first) { return "" }
  input.eat_chars_while(char => unicode.is_letter(char) or char is '0'..='9' | '_')
}

// Says why a new variable can't have this name, given those that exist.
pub fn name_problem(name: Str, names: [Text]) -> Text? {
  if name.is_empty() { return "expected a name" }
  if name == "pi" or Function.from_name(name) is not none { return "{name} is a built-in name" }
  if names.any(taken => taken == name) { return "{name} is already defined" }
  none
}

// Reads a formula that may use `names`, and stops before whatever follows it.
pub fn read(edit input: Scanner, names: [Text]) -> Formula {
  read_sum(edit input, names) catch TooDeep {} { fail input.error("this is nested too deeply") }
}

fn read_sum(edit input: Scanner, names: [Text]) -> Formula {
  first = read_product(edit input, names)
  var steps = List<Step>()
  loop {
    operator: Operator = if input.eat_token("+") {
      :plus
    } else if input.eat_token("-") {
      :minus
    } else {
      return chained(first, steps)
    }

    steps.push(Step { operator, operand: read_product(edit input, names) })
  }
}

fn read_product(edit input: Scanner, names: [Text]) -> Formula {
  first = read_factor(edit input, names)
  var steps = List<Step>()
  loop {
    operator: Operator = if input.eat_token("*") {
      :times
    } else if input.eat_token("/") {
      :divided_by
    } else {
      return chained(first, steps)
    }

    steps.push(Step { operator, operand: read_factor(edit input, names) })
  }
}

fn chained(take first: Formula, take steps: List<Step>) -> Formula {
  if steps.is_empty() { first } else { :chain(first, steps) }
}

// As in mathematics, -x^2 is -(x^2), and 2^3^2 is 2^(3^2).
fn read_factor(edit input: Scanner, names: [Text]) -> Formula {
  max_depth 200

  if input.eat_token("-") { return :negative(read_factor(edit input, names)) }
  base = read_atom(edit input, names)
  _ = input.skip_to_token()
  if input.peek() is some(next) and (unicode.is_letter(next) or next == '(') {
    fail input.error("expected an operator, such as *, before this")
  }

  if not input.eat_token("^") { return base }
  :chain(base, [Step { operator: :to_power, operand: read_factor(edit input, names) }])
}

fn read_atom(edit input: Scanner, names: [Text]) -> Formula {
  if input.eat_token("(") {
    inner = read_sum(edit input, names)
    input.expect_token(")")
    return inner
  }

  if input.skip_to_token() is some('0'..='9' | '.') { return :constant(read_number(edit input)) }

  start = input.offset()
  name = read_name(edit input)
  if name.is_empty() { fail input.error("expected a number, a name or (") }
  if name == "pi" { return :constant(:approximate(Estimate.nearest(math.pi))) }
  if names.find_where(known => known == name) is some(position) { return :variable(position) }
  if Function.from_name(name) is some(function) { return read_call(edit input, names, function) }
  if name == "log" {
    fail input.error_at(start, "write ln or log10, to say which logarithm")
  }

  fail input.error_at(start, "{name} isn't defined above")
}

fn read_call(edit input: Scanner, names: [Text], function: Function) -> Formula {
  input.expect_token("(")
  var arguments = List<Formula>()
  for index in 0..function.argument_count {
    if index > 0 { input.expect_token(",") }
    arguments.push(read_sum(edit input, names))
  }

  input.expect_token(")")
  :call(function, arguments)
}

// Reads a number that has no sign.
pub fn read_number(edit input: Scanner) -> Number {
  _ = input.skip_to_token()
  start = input.offset()
  input.skip_while(digits)
  if input.eat(".") { input.skip_while(digits) }
  if input.eat("e") or input.eat("E") {
    _ = input.eat("-") or input.eat("+")
    input.skip_while(digits)
  }

  Number.parse(input.text_since(start))
    else fail input.error_at(start, "expected a number such as 12, 0.5 or 5.67e-8, below 1e308")
}
