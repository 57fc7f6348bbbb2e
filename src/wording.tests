import ./helpers { exercise_with }
import ./version { Version }

fn explanation(statements: Str, a: Str, b: Str) -> Text {
  exercise = exercise_with(statements)
  _ = Version.work_out(exercise, [a, b]) catch rejection { return explain(exercise, rejection) }
  "kept"
}

test "the key sets each result beside its cause" {
  exercise = exercise_with("answer y = a * b [m²]\nmistake Added: a + b\nmistake Divided: a / b")
  version = Version.work_out(exercise, ["30", "4.0"])
  expect named_values(exercise, version.values, version.steps) == "a=30, b=4.0"
  expect key_lines(exercise.parts[0], version.parts[0])
    == [" 120 m²  Right answer", "34.0 m²  Wrong: Added", "7.50 m²  Wrong: Divided"]
}

test "the key says when two mistakes can't be told apart" {
  exercise = exercise_with("answer y = a\nmistake Added: a + b\nmistake Multiplied: a * b")
  expect key_lines(exercise.parts[0], Version.work_out(exercise, ["2", "2"]).parts[0])[1..] == [
    `4.00  Wrong: Added (or "Multiplied", too close to tell)`,
    `4.00  Wrong: Multiplied (or "Added", too close to tell)`,
  ]
}

test "a result from rounded answers is listed as also right, and lines up with the others" {
  exercise = exercise_with("answer y = a, round 0 places\nanswer z = 1 - y [m]\nmistake m: b")
  expect key_lines(exercise.parts[1], Version.work_out(exercise, ["1.6", "5"]).parts[1]) == [
    "-0.600 m  Right answer",
    " -1.00 m  Also right, from rounded answers",
    "  5.00 m  Wrong: m",
  ]
}

test "a rejection is explained with its numbers" {
  expect explanation("answer y = a / b\nlimit 1 <= y < 200", "2", "3")
    == "1 <= 0.66666667 < 200 is false."
  expect explanation("answer y = a\nlimit y > 2e10", "1", "0") == "1 > 2e10 is false."
  expect explanation("answer y = a [W]\nmistake m: b", "100", "102.5")
    == "The mistake gives 103 W (102.5) and the answer is 100 W, within the gap of 5%."
  expect explanation(
    "answer y = a, round 0 places\nanswer z = y, gap 0.2\nmistake m: b",
    "1.4",
    "0.9",
  ) == "The mistake gives 0.900 and rounded answers give 1.00, within the gap of 0.2."
  expect explanation("answer y = a / b", "1", "0") == "y divides by zero."
}

test "a limit that's broken in the tenth figure doesn't look as if it were met" {
  expect explanation("answer y = a\nlimit y <= 1", "1.000000001", "0")
    == "1 <= 1 is false. Two of these differ by 1e-9."
}

test "the explanation of a broken limit is false as it's printed, or says what it hides" {
  nudge = "{each("+", "-")} 1e-{each(0..20)}"
  (a, symbol) = (each("0", "0.75", "-40", "123456789012"), each("<", "<=", "=", ">=", ">"))
  explained = explanation("answer y = 1\nlimit a {nudge} {symbol} a", a, "0")
  (comparison, some(rest)) = explained.cut_text(" is false.") else return
  is_true_as_printed = explanation("answer y = 1\nlimit {comparison}", a, "0") == "kept"
  expect not is_true_as_printed or rest.contains("differ by")
}
