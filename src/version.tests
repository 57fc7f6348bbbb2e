import ./helpers { exported, is_kept, rejection, verdict, verdict_on, wall_example, work_out }

test "a wall's answer and wrong results match those worked out by hand" {
  version = Version.work_out(Exercise.parse(wall_example), ["20", "4.5", "0.72", "120", "25"])
  [results] = version.parts else panic("there should be one part")
  expect results.answer.rounded.text == "1540"
  expect results.wrong_results.map(wrong => wrong.rounded.text) == ["15.4", "2350", "5960", "342"]
}

test "a wall at 0 °C is rejected, since adding the temperatures gives the right answer" {
  values: List<Text> = ["20", "4.5", "0.72", "120", "0"]
  expect verdict_on(Exercise.parse(wall_example), values) == `Too close to "Added the temperatures"`
}

test "a mistake has to be beyond the gap, on either side of the answer" {
  statements = "answer y = a\nmistake m: b"
  expect not is_kept(statements, "100", each("95", "100", "105"))
  expect is_kept(statements, "100", each("94", "106", "-100"))
  expect not is_kept(statements, "-100", "-104") and is_kept(statements, "-100", "-106")
  expect not is_kept(statements, "0", "0") and is_kept(statements, "0", "0.001")
}

test "a gap can be an amount" {
  statements = each("answer y = a\nmistake m: b\ngap 2", "answer y = a, gap 2\nmistake m: b")
  expect not is_kept(statements, "1", "3") and is_kept(statements, "500", "503")
}

test "rounding can neither close a gap nor make one" {
  statements = "answer y = a\nmistake m: b\nround 1 figure"
  expect not is_kept(statements, "100", "140") and not is_kept(statements, "149", "151")
  expect not is_kept("answer y = a\nmistake m: b", "100", "105.4")
}

test "a wrong result that isn't rounded mustn't be close to the answer in the key" {
  statements = "answer y = a\nmistake m: b"
  expect not is_kept("{statements}\nround 0 places", "18.5", "19.5")  // The key would say 19.
  expect not is_kept(statements, "110.5", "116.5")                    // It would say 111.
}

test "a mistake that's the solution in disguise is never kept" (a: u16, b: u16) {
  disguise = each("(a - b) * (a + b)", "sqrt(a)^4 - sqrt(b)^4", "y * (sin(a)^2 + cos(a)^2)")
  statements = "answer y = a^2 - b^2\nmistake m: {disguise}\ngap 0%"
  if a == b and disguise.starts_with("sqrt") and Int(a).isqrt().pow(2) != a {
    expect verdict(statements, "{a}", "{b}") == `"m" can't be calculated precisely enough`
  } else {
    expect work_out(statements, "{a}", "{b}") fails :too_close(..)
  }
}

test "a root that's exactly on a small gap is too close, whatever its noise" {
  statements = "answer y = sqrt(a)\nmistake m: y + 0.00005\ngap 0.00005\nround 4 places"
  expect not is_kept(statements, "{each(1000..1040)}")
}

test "each part's mistakes are held to its own answer, rounding and gap" {
  statements = "answer y = 100, gap 1\nmistake m: a\nanswer z = 200, round 1 figure\nmistake m: b"
  expect is_kept(statements, "102", "100") and is_kept(statements, "200", "260")
  expect verdict(statements, "101", "100") == `(a) Too close to "m"`
  expect verdict(statements, "102", "240") == `(b) Too close to "m"`
}

// What the key calls right for the last part.
fn right_in_last(statements: Str, a: Str) -> Text {
  results = work_out(statements, a).parts.last() else panic("there's always a part")
  also = results.also_right() else return results.answer.rounded.text
  "{results.answer.rounded.text} or {also.rounded.text}"
}

const coarse = "answer y = a, round 0 places\n"

test "the second way rounds each answer as its own part does, and no step" {
  expect right_in_last("{coarse}answer z = 10 * y", "1.4") == "14.0 or 10.0"
  expect right_in_last("{coarse}answer z = 10 * y", "1.001") == "10.0"
  expect right_in_last("{coarse}answer z = 10 * a", "1.4") == "14.0"
  expect right_in_last("{coarse}let s = y / 3\nanswer z = 300 * s", "1.4") == "140 or 100"
  expect right_in_last("{coarse}answer s = y / 3, round 1 place\nanswer z = 300 * s", "1.4")
    == "140 or 90.0"
}

test "an earlier answer is found wherever a formula names it" {
  formula = each("y", "-(-y)", "0 + y", "y * 1", "y^1", "abs(y)", "max(0, y)", "min(y, 9)")
  expect right_in_last("{coarse}answer z = {formula}", "1.4") == "1.40 or 1.00"
}

test "limits don't apply to the second way" {
  expect is_kept("{coarse}answer z = 10 * y\nlimit z > 12", "1.4")
}

test "a wrong result has to be clear of the second way's, even if that prints the same" {
  expect verdict("{coarse}answer z = 10 * y\nmistake m: b", "1.4", "10.5") == `(b) Too close to "m"`
  expect is_kept("{coarse}answer z = 10 * y\nmistake m: b", "1.4", "10.6")

  // The right answer is 10, and the second way gives 10.4.
  statements = "{coarse}answer z = y + 8.4, round 0 places, gap 1.2\nmistake m: b"
  expect not is_kept(statements, "1.6", "11.6") and is_kept(statements, "1.6", "11.7")
}

test "the second way has to have a result, but only on the lines that lead to a part" {
  expect verdict("{coarse}let s = 1 / y\nanswer w = 1\nanswer z = s", "0.4")
    == "(c) z, from rounded answers, divides by zero"
  expect is_kept("{coarse}let s = 1 / y\n{each("", "answer z = y")}", "0.4")
}

// The last part's wrong results.
fn wrong_in_last(statements: Str, a: Str) -> List<Text> {
  results = work_out(statements, a).parts.last() else panic("there's always a part")
  results.wrong_results.map(wrong => wrong.rounded.text)
}

test "a mistake is carried unrounded, through steps and other answers" {
  middle = each("let s = y / 4", "answer s = y / 4, round 1 figure")
  expect wrong_in_last("{coarse}mistake m: 5.4\n{middle}\nanswer z = 100 * s + y", "20") == ["140"]
}

test "mistakes are carried one at a time, in the order written, and only where they lead" {
  statements = """
    mistake p: 10
    answer y = a
    mistake q: 20
    answer w = 7
    mistake r: 30
    answer s = y + 1
    mistake t: 40 + y
    answer z = s + y
    mistake u: w * s
    """

  expect wrong_in_last(statements, "1") == ["14.0", "21.0", "41.0", "42.0"]
}

test "a mistake that has no effect on a part that names its answer rejects the version" {
  expect verdict("answer y = a\nmistake m: -a\nanswer z = {each("y^2", "1 + 0 * y")}", "3")
    == `(b) Too close to "m", carried from (a)`
}

test "a carried mistake has to have a result, but only on the lines that lead to a part" {
  statements = "answer y = a\nmistake m: -a\nlet s = sqrt(y)"
  expect verdict("{statements}\nanswer z = s", "4")
    == `(b) "m", carried from (a), has no real value`
  expect is_kept("{statements}\n{each("", "answer z = y")}", "4")
}

// y is 1.4, or 1 once it's rounded. So z is 14.4, or 10.4 from rounded answers.
const chained = "{coarse}answer z = 10 * y + 0.4, round 0 places, gap 0\n"

test "a mistake from rounded answers has to be clear of both right results" {
  statements = "{chained}mistake m: b * y"
  expect verdict(statements, "1.4", each("14", "10.4"))
    is `(b) Too close to "m", from rounded answers`
  expect is_kept(statements, "1.4", "12")
}

test "a mistake gets an earlier answer rounded, even if its part doesn't use that answer" {
  mistake = each("mistake m: b * y", "let s = b * y\nmistake m: s")
  expect verdict("{coarse}answer z = 7\n{mistake}", "1.4", "7")
    == `(b) Too close to "m", from rounded answers`
}

test "a mistake gets its own part's second way, unrounded" {
  statements = chained + each("mistake m: b * z", "let s = b * z\nmistake m: s")
  expect verdict(statements, "1.4", "1.3") == `(b) Too close to "m", from rounded answers`
  expect is_kept(statements, "1.4", "1.4")
}

test "a carried mistake is made from rounded answers, and every answer after it is rounded" {
  statements = """
    {coarse}answer w = y, round 1 place
    mistake m: b * y
    answer s = w / 3, round 0 places, gap 0
    answer z = abs(s - 1.5), gap 0
    """

  // The student has y = 1, w = 7.5 and s = 3, and so z = 1.5. It's the same with w = 1 and s = 0.
  expect verdict(statements, "1.4", "7.46")
    == `(d) Too close to "m", carried from (b), from rounded answers`
  expect is_kept(statements, "1.4", "7.44")
}

test "a mistake has to have a result from rounded answers, but only on the lines that lead to it" {
  expect verdict("{coarse}answer z = 7\nmistake m: 1 / y", "0.4")
    == `(b) "m", from rounded answers, divides by zero`
  expect verdict("{coarse}mistake m: 0.4\nanswer z = 1 / y", "5")
    == `(b) "m", carried from (a), from rounded answers, divides by zero`
  expect is_kept("{coarse}answer z = 7\nlet s = 1 / y\nmistake m: y", "0.4")
}

test "a result that the key lists is checked before any that it doesn't, even in a later part" {
  text = """
    R is \{a = 3} / \{b = 20} K/W. The faces are at \{Ti = 80} and \{To = 20} °C.
    ---
    answer R = a / b [K/W], round 1 figure
    answer Q = (Ti - To) / R [W]
    mistake Forgot To: Ti / R
    answer D = Ti - To [K]
    mistake Guessed: 61
    versions 1
    """

  expect rejection(text)?.0 == `(c) Too close to "Guessed"`
  expect rejection(text.replace("61", "70"))?.0
    == `(b) Too close to "Forgot To", from rounded answers`
}

test "within a part, mistakes from rounded answers are checked before redone steps" {
  text = """
    Take \{r = 35.2}, or \{D} across.
    ---
    let D = 2 * r, round 1 figure
    answer x = D / 50, round 0 places, gap 0
    answer y = 10 * x + 5, gap 0.05
    mistake Multiplied the 5: 15 * x
    versions 1
    """

  expect rejection(text)
    == (
      `(b) Too close to "Multiplied the 5", from rounded answers`,
      "The mistake gives 15.0 and rounded answers give 15.0, within the gap of 0.05.",
    )

  expect rejection(text.replace("15 * x", "30 * x"))
    == (
      "(b) Print more digits: unrounded steps are too far from the answer",
      "Unrounded steps give 19.1 (19.08) and the answer is 19.0, beyond the gap of 0.05.",
    )
}

test "the gap is a share of the result from redone steps, and not of the wrong one" {
  text = """
    Take \{r = 50.2}, or \{D} across.
    ---
    let D = 2 * r, round 0 places
    answer y = D
    mistake Guessed: 105.6
    versions 1
    round 1 place
    """

  expect exported(text)[0].1[1..] == ["  100.0  Right answer", "  105.6  Wrong: Guessed"]
  expect rejection(text.replace("105.6", "105.4"))?.0
    == `Print more digits: unrounded steps are too close to "Guessed"`
}
