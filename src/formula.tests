import ./number { Fault }
import ./rounding

// Evaluates a formula in which x is 3 and ΔT is -20, to six figures unless it's told otherwise.
fn value_of(text: Str, precision: rounding.Precision = :figures(6)) -> Text {
  var input = scan.new(text)
  formula = read(edit input, ["x", "ΔT"])
  input.expect_end()
  rounding.round(formula.evaluate([Number.whole(3), Number.whole(-20)]), precision).text
}

fn problem_in(text: Str) -> Text {
  var input = scan.new(text)
  _ = read(edit input, ["x"]) catch e { return "{e.offset}: {e.message}" }
  "none"
}

test "operators bind as they do in mathematics" {
  expect value_of("1 + 2 * x") == "7.00000" and value_of("(1 + 2) * ΔT") == "-60.0000"
  expect value_of("10 - 4 - x") == "3.00000" and value_of("36 / x / 2 * 5") == "30.0000"
  expect value_of("-x^2") == "-9.00000" and value_of("2^x^2") == "512.000"
  expect value_of("2^-1 * x") == "1.50000" and value_of("x - -1.5e+1") == "18.0000"
}

test "each function gives the value in the tables" {
  expect value_of("sqrt(x)") == "1.73205" and value_of("exp(x)") == "20.0855"
  expect value_of("ln(x)") == "1.09861" and value_of("log10(x)") == "0.477121"
  expect value_of("sin(x)") == "0.141120" and value_of("cos(x)") == "-0.989992"
  expect value_of("tan(x)") == "-0.142547" and value_of("atan(x)") == "1.24905"
  expect value_of("asin(.5)") == "0.523599" and value_of("acos(.5)") == "1.04720"
  expect value_of("sinh(x)") == "10.0179" and value_of("cosh(x)") == "10.0677"
  expect value_of("tanh(x)") == "0.995055" and value_of("erf(.5)") == "0.520500"
  expect value_of("abs(ΔT)") == "20.0000" and value_of("round(-2.5)") == "-3.00000"
  expect value_of("min(x, ΔT)") == "-20.0000" and value_of("max(ΔT, pi)") == "3.14159"
}

test "what's zero on paper is zero here" {
  expect value_of(
    each(
      "cos(90 * pi / 180)",
      "sin(x * pi)",
      "sqrt(x^2 / 100) - 0.3",
      "pi * ln(x / x)",
      "1 - exp(0)",
      "1 - cos(0 * pi / 180)",
      "0^0.5 / pi",
      "max(0, -pi)",
      "min(pi, 0)",
      "acos(1)",
    )
  ) == "0"
}

test "what floats can't tell from zero has decimal places, but no figures" {
  text = each("ln(2) + ln(x) - ln(6)", "ln(sqrt(2)^2 / 2)", "acos(sqrt(2)^2 / 2)", "1 - erf(7)")
  expect value_of(text, :places(6)) == "0.000000" and value_of("2 + {text}") == "2.00000"
  expect value_of(each(text, "max(0, {text})", "sin({text})")) fails Fault.imprecise
}

test "a function has no result if its argument may well be outside its domain" {
  expect value_of(
    each("asin(1 + 1e13 * (erf(7) - 1) + 1e-3)", "1 + sqrt(erf(7) - 1)", "1 + (erf(7) - 1)^0.5"),
    :places(0),
  ) fails Fault.imprecise
  expect value_of("asin(sin(pi / 2))") == "1.57080"
}

test "a tie is found through the noise, and what's only near one isn't taken for it" {
  expect value_of("5.35 * sin(pi / 6)", :figures(3)) == "2.68"
  expect value_of("-5.35 * cos(pi / x)", :places(2)) == "-2.68"
  expect value_of("1.000000000047 * 4^0.5 / 2", :figures(11)) == "1.0000000000"
}

test "a function outside its domain has no result" {
  expect value_of(each("sqrt(ΔT)", "ln(0)", "log10(ΔT)", "asin(x)")) fails Fault.not_real
  expect value_of("tan(pi / 2)") fails Fault.division_by_zero
  expect value_of(each("exp(1000)", "sin(1e13)")) fails Fault.too_large
}

test "a slip is explained where it is" {
  expect problem_in("x * y") == "4: y isn't defined above"
  expect problem_in("2x") == "1: expected an operator, such as *, before this"
  expect problem_in("x (1 + 2)") == "2: expected an operator, such as *, before this"
  expect problem_in("x +") == "3: expected a number, a name or ("
  expect problem_in("log(x)") == "0: write ln or log10, to say which logarithm"
  expect problem_in("min(x)").starts_with("5: expected")
  expect problem_in("(".repeat(1000)).ends_with("this is nested too deeply")
}

test "a very long sum needs no deep recursion" {
  expect value_of("x" + "+1".repeat(100_000)) == "100003"
}
