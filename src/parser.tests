import ./helpers { pipe_exercise, refusal, wall_example }

// Returns the problem with these statements, and the text from where it is.
fn problem_in(statements: Str) -> Text {
  text = "\{x = 1 to 9}\n---\n{statements}"
  _ = Exercise.parse(text) catch e { return "{e.message} @{text[e.offset..]}" }
  "none"
}

test "the example is read in full" {
  exercise = Exercise.parse(wall_example)
  expect exercise.question.names() == ["L", "A", "k", "Ti", "To"]
  expect exercise.parts is [Part { name: "Q", unit: "W", position: 6, .. }]
  expect exercise.limits.map(limit => limit.text) == ["ΔT >= 40", "300 <= Q <= 3000"]
  expect exercise.limits[1].relations == [:at_most, :at_most]
  mistakes = exercise.parts[0].mistakes
  expect mistakes.size == 4 and mistakes[3].name == "Gave the flux"
  expect exercise.settings.versions == 30
}

test "settings can be left out, or come in any order" {
  expect Exercise.parse("?\n---\nanswer y = 1").settings == Settings {}

  text = "?\n-----\nseed 7\n# a note\n  gap 0.5\nround 2 places\nanswer y = 1\nversions 4\n"
  settings = Exercise.parse(text).settings
  expect settings.seed == 7 and settings.precision == :places(2) and settings.versions == 4
  expect settings.gap.text == "0.5" and not settings.gap.is_percent
}

test "an answer's own rounding and gap come before the exercise's, wherever those are" {
  (ending, precision, gap) = each(
    ("", Precision.figures(4), "2%"),
    (" [W, or J/s]", :figures(4), "2%"),
    (", round 1 place", :places(1), "2%"),
    (" [W], gap 0.5", :figures(4), "0.5"),
    (" [W], round 2 figures, gap 10%", :figures(2), "10%"),
    (",gap 1 ,round 0 places ", :places(0), "1"),
  )

  (line, settings) = ("answer y = min(1, 2){ending}", "round 4 figures\ngap 2%")
  answer = Exercise.parse(each("?\n---\n{line}\n{settings}", "?\n---\n{settings}\n{line}")).parts[0]
  expect answer.precision == precision and answer.gap.text == gap
}

test "an answer can end with nothing but one rounding and one gap" {
  message = "an answer can end with one round and one gap"
  expect problem_in("answer y = x, seed 2") == "{message} @seed 2"
  expect problem_in("answer y = x, gap 1, gap 2") == "{message} @gap 2"
  expect problem_in("answer y = x, round 1 place, gap 1, round 1 place")
    == "{message} @round 1 place"
  expect problem_in("answer y = x [m],") == "{message} @"
  expect problem_in("answer y = x [m] gap 1") == "expected the end of the line @gap 1"
  expect problem_in("let y = x, gap 1") == "only an answer can have a gap @gap 1"
}

test "only a printed step can be rounded, and no step can have a gap" {
  expect refusal(pipe_exercise.replace(`({F} °F)`, each("", `{{F}}`)))
    == `3: only a printed step is rounded, and {F} isn't in the question`
  expect refusal(pipe_exercise.replace("+ t)", each("+ t), gap 1", "+ t), round 1 place, gap 1")))
    == "4: only an answer can have a gap"
  expect refusal(pipe_exercise.replace("0 places", "0 places, round 1 place"))
    == "3: a printed step can end with one round"
}

test "an answer can't be printed, and nor can a step that depends on one" {
  ending = "so printing it would give the answer away"
  expect refusal(`{q} ` + pipe_exercise) == "1: q is an answer, {ending}"

  lines = each("let half = q / 2", "let s = 0 * q\nlet half = D + s, round 1 place")
  expect refusal("First\n\{half} {pipe_exercise}{lines}") == "2: half depends on q, {ending}"
  expect refusal("\{half} {pipe_exercise}let half = D / 2") == "none"
}

test "a name in braces has to be a step, or a range that came before" {
  expect refusal("\{E} {pipe_exercise}{each("", "# let E = 1", "limit E > 1", "let E2 = ")}")
    == `1: give E a range, as in {E = 10 to 20}`
  expect refusal(`{r} ` + pipe_exercise) == `1: give r a range, as in {r = 10 to 20}`
  expect refusal(pipe_exercise.replace("(r + t)", "")).starts_with("4: expected a number")
}

test "a mistake belongs to the nearest answer above it, or else to the first" {
  statements = "mistake p: 1\nanswer a = 2\nlet s = 3\nmistake q: 4\nanswer b = 5\nanswer c = 6"
  parts = Exercise.parse("?\n---\n{statements}\nmistake p: 7").parts
  expect parts.map(part => part.mistakes.map(mistake => mistake.name).join(" ")) == ["p q", "", "p"]
}

test "two mistakes of one part can't have one name" {
  statements = each(
    "mistake m: 1\nanswer y = x\nmistake m: 2\nanswer z = x",
    "answer y = x\nanswer z = x\nmistake m: 1\nmistake m: 2",
  )

  expect problem_in(statements).starts_with("another mistake has this name")
}

test "there can be 26 answers" {
  answers = List.filled_by(26, index => "answer y{index} = x").join("\n")
  expect problem_in(answers) == "none" and letter(25) == "(z)"
  expect problem_in("{answers}\nanswer z = x")
    == "there can be at most 26 answers, from (a) to (z) @answer z = x"
}

test "a slip is explained where it is" {
  expect problem_in("answer y = x * z [m]") == "z isn't defined above @z [m]"
  expect problem_in("limit y > 0\nanswer y = x").starts_with("y isn't defined above @y > 0")
  expect problem_in("seed 1\nseed 2").starts_with("only one line can start with seed")
  expect problem_in("answer x = 2") == "x is already defined @x = 2"
  expect problem_in("answer x * 2") == "expected a name, = and a formula @x * 2"
  expect problem_in("answer y = x 2") == "expected the end of the line @2"
  expect problem_in("limit x") == "expected one of < <= > >= = != @"
  expect problem_in("mistake x * 2").starts_with("expected what the student did")
  expect problem_in("mistake a: x\nmistake a: 2").starts_with("another mistake has this name")
  expect problem_in("versions 0").starts_with("ask for at least one")
  expect problem_in("round 13 figures").starts_with("round to between 1 and 12")
  expect problem_in("gap 0.{"3".repeat(700)}").starts_with("this has too many digits")
  expect problem_in("gap -5%").starts_with("expected a number")
}

test "a misspelled limit isn't skipped" {
  expect problem_in("answer y = x\nlimt x > 3").starts_with("start with one of let, answer, limit")
}

test "an unfinished exercise says what comes next" {
  expect Exercise.parse("A wall") fails Problem { offset: 6, .. }
  expect problem_in("").starts_with("add the solution")
}

test "the example can be cut and spliced anywhere without a panic" (from: u16, to: u16, new: Text) {
  text = wall_example.first_bytes(from % wall_example.size)
    + new
    + wall_example.last_bytes(to % wall_example.size)
  _ = Exercise.parse(text) catch e { expect e.offset <= text.size }
}
