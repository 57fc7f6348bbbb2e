fn values_of(range_text: Str) -> List<Text> {
  range = Question.parse("\{x = {range_text}}").ranges[0]
  List.filled_by(range.size(), index => range.printed(index))
}

fn problem_in(text: Str) -> Text {
  _ = Question.parse(text) catch e { return "{e.offset}: {e.message}" }
  "none"
}

test "a range steps by its last decimal place, unless it has a step" {
  expect values_of("8 to 11") == ["8", "9", "10", "11"]
  expect values_of("-0.1 to 0.1") == ["-0.1", "0.0", "0.1"]
  expect values_of("1 to 2 step 0.25") == ["1.00", "1.25", "1.50", "1.75", "2.00"]
  expect values_of("9.81") == ["9.81"]
}

test "a range never passes its end" { expect values_of("10 to 24 step 5") == ["10", "15", "20"] }

test "the widest range can be printed at both ends" {
  range = Question.parse(`{x = -999999999999999999 to 999999999999999999}`).ranges[0]
  expect range.printed(0) == "-999999999999999999"
  expect range.printed(range.size() - 1) == "999999999999999999"
}

test "values go where their ranges were, and can be repeated" {
  question = Question.parse(`A {L = 1 to 9} cm wall at {ΔT = 5 to 9} °C. Is {L} in {{cm}}?` + "\n")
  expect question.names() == ["L", "ΔT"]
  expect question.printed(["3", "7"]) == `A 3 cm wall at 7 °C. Is 3 in {cm}?`
}

test "a slip is explained where it is" {
  expect problem_in(`a {L} b`) == `3: give L a range, as in {L = 10 to 20}`
  expect problem_in(`{L = 1} {L = 2}`) == "9: L is already defined"
  expect problem_in(`{pi = 3}`) == "1: pi is a built-in name"
  expect problem_in(`{L = 2 to 1}`) == "4: a range starts with its lowest value"
  expect problem_in(`{L = 1 to 2 step 0}`) == "4: a step has to be above 0"
  expect problem_in(`{L = 1 to 2 cm}`).starts_with("12: expected }")
  expect problem_in(`{L = 0.000000001 to 1000000000}`).contains("more than 18 digits")
  expect problem_in("\{L = 0.{"0".repeat(6000)}1}").contains("up to 18 digits")
  expect problem_in(`a } b`).starts_with("2: this } closes nothing")
}

test "a range can't run into a neighboring number" {
  text = each(`2{a = 1}`, `{a = 1}0`, `0.{a = 1}`, `{a = 1}.5`, `{a = 1}{b = 2}`, `{a = 1}.{a}`)
  expect problem_in(text).contains("part of the number beside it")
  expect problem_in(`It's {a = 1}. Or {a}.`) == "none"
}
