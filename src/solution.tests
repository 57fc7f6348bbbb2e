import ./helpers { coarse_step, exported, finished, is_kept, work_out }

test "a later answer gets an earlier one unrounded" {
  version = work_out("answer y = a, round 1 figure\nanswer z = 2 * y", "14.3")
  expect version.parts.map(results => results.answer.rounded.text) == ["10", "28.6"]
}

test "steps, answers and mistakes get a printed step as students see it" {
  text = "\{E} is next. {coarse_step}let E = 10 * D\nanswer y = D + E\nmistake m: D"
  expect exported(text)[0].1
    == ["Version 1: r=35.2, D=70, E=700", "   770  Right answer", "  70.0  Wrong: m"]
}

test "limits and gaps are held to the printed step" {
  expect exported("{coarse_step}answer y = D\n{each("limit D > 70", "mistake m: 70\ngap 0")}")
    .is_empty()
  expect exported("{coarse_step}answer y = D\nlimit D = 70").size == 1
}

test "a step is printed as a result would be, or else its version is rejected" {
  (formula, printed) = each(("2e9", "2.00e9"), ("-1 / 3", "-0.333"), ("0", "0"), ("pi", "3.14"))
  start = `It's {D}.` + "\n---\nanswer y = 1\nlet D ="
  (page, entry) = exported("{start} {formula}")[0]
  expect page == "It's {printed}." and entry[0] == "Version 1: D={printed}"
  expect finished("{start} ln(2) + ln(3) - ln(6)").reasons[0].title
    == "D can't be calculated precisely enough"
}

// The answer in the key, or none if the version is rejected.
fn key_answer(statements: Str, a: Str) -> Text? {
  (work_out(statements, a) catch _ { return none }).parts[0].answer.rounded.text
}

test "the key never has figures that a float has lost" {
  kinetic_energy = "answer y = 1000 * 9e16 * (1 / sqrt(1 - a^2 / 9e16) - 1)"
  (statements, a, right) = each(
    ("{kinetic_energy}\nround 2 figures", "250", "31000000"),
    ("{kinetic_energy}\nround 6 figures", "450", "101250000"),
    (kinetic_energy, "2", "2000"),
    ("answer y = 1 - erf(a)", "5.1", "5.49e-13"),
    ("answer y = exp(a)\nround 2 places", "30", "10686474581524.46"),
    ("answer y = exp(-a)", "800", "3.67e-348"),
  )
  if key_answer(statements, a) is some(answer) { expect answer == right }
}

test "a result is kept if enough of its figures are left" {
  expect key_answer("answer y = 1000 * 9e16 * (1 / sqrt(1 - a^2 / 9e16) - 1)", "3000") == "4.50e9"
  expect key_answer("answer y = 20 + 80 * (1 - erf(a)) + exp(-200 * a)", "7") == "20.0"
  expect key_answer("answer y = sqrt(a)\nround 12 places", "2") == "1.414213562373"
  expect is_kept("answer y = a\nlimit a * sin(pi / 6) = 2.5", "5")
}
