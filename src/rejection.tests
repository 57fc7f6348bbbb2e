import ./helpers { exercise_with, verdict }
import ./version { Version }

fn explanation(statements: Str, a: Str, b: Str) -> Text {
  exercise = exercise_with(statements)
  _ = Version.work_out(exercise, [a, b]) catch reason { return reason.details(exercise) }
  "kept"
}

test "a formula with no result is named" {
  expect verdict("let r = a / b\nanswer y = r", "1") == "r divides by zero"
  expect verdict("answer y = a\nlimit ln(b) < 1", "1").starts_with("The limit ln(b) < 1 ")
  expect verdict("answer y = a\nmistake m: sqrt(-a)", "1") == `"m" has no real value`
}

test "a formula with no result has its part's letter, if it has a part" {
  first = "answer y = 1\n"
  expect verdict("{first}answer z = 1 / a", "0") == "(b) z divides by zero"
  expect verdict("{first}answer z = 2\nmistake m: 1 / a", "0") == `(b) "m" divides by zero`
  expect verdict("{first}let s = 1 / a\nanswer z = s", "0") == "s divides by zero"
  expect verdict("{first}answer z = ln(a) - ln(2)", "2").starts_with("(b) z can't be calculated")
  expect verdict("answer z = 1 / a", "0") == "z divides by zero"
}

test "a rejection is explained with its numbers" {
  expect explanation("answer y = a / b\nlimit 1 <= y < 200", "2", "3")
    == "1 <= 0.66666667 < 200 is false."
  expect explanation("answer y = a\nlimit y > 2e10", "1", "0") == "1 > 2e10 is false."
  expect explanation("answer y = a [W]\nmistake m: b", "100", "102.5")
    == "The mistake gives 103 W (102.5) and the answer is 100 W, within the gap of 5%."
  expect explanation(
    "answer y = a, round 0 places\nanswer z = y, gap 0.2\nmistake m: b",
    "1.4",
    "0.9",
  ) == "The mistake gives 0.900 and rounded answers give 1.00, within the gap of 0.2."
  expect explanation("answer y = a / b", "1", "0") == "y divides by zero."
}

test "a limit that's broken in the tenth figure doesn't look as if it were met" {
  expect explanation("answer y = a\nlimit y <= 1", "1.000000001", "0")
    == "1 <= 1 is false. Two of these differ by 1e-9."
}

test "the explanation of a broken limit is false as it's printed, or says what it hides" {
  nudge = "{each("+", "-")} 1e-{each(0..20)}"
  (a, symbol) = (each("0", "0.75", "-40", "123456789012"), each("<", "<=", "=", ">=", ">"))
  explained = explanation("answer y = 1\nlimit a {nudge} {symbol} a", a, "0")
  (comparison, some(rest)) = explained.cut_text(" is false.") else return
  is_true_as_printed = explanation("answer y = 1\nlimit {comparison}", a, "0") == "kept"
  expect not is_true_as_printed or rest.contains("differ by")
}
