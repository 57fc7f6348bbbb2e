import ./helpers {
  coarse_answer, coarse_step, exported, is_kept, key, rejection, three_parts, verdict,
}

test "each part's mistakes are held to its own answer, rounding and gap" {
  statements = "answer y = 100, gap 1\nmistake m: a\nanswer z = 200, round 1 figure\nmistake m: b"
  expect is_kept(statements, "102", "100") and is_kept(statements, "200", "260")
  expect verdict(statements, "101", "100") == `(a) Too close to "m"`
  expect verdict(statements, "102", "240") == `(b) Too close to "m"`
}

test "a wrong result has to be clear of the one from rounded answers, even if that prints the same" {
  expect verdict("{coarse_answer}answer z = 10 * y\nmistake m: b", "1.4", "10.5")
    == `(b) Too close to "m"`
  expect is_kept("{coarse_answer}answer z = 10 * y\nmistake m: b", "1.4", "10.6")

  // The right answer is 10, and rounded answers give 10.4.
  statements = "{coarse_answer}answer z = y + 8.4, round 0 places, gap 1.2\nmistake m: b"
  expect not is_kept(statements, "1.6", "11.6") and is_kept(statements, "1.6", "11.7")
}

test "a carried mistake has to be beyond the gap from both right results" {
  title = `(c) Too close to "Added the temperatures", carried from (b)`
  start = "The mistake gives 81.4 °C (81.428571) and"
  expect rejection(three_parts.replace("gap 0.5", "gap 9"))
    == (title, "{start} the answer is 90.0 °C, within the gap of 9.")
  expect rejection(three_parts.replace("gap 0.5", "gap 8.3"))
    == (title, "{start} rounded answers give 89.6 °C (89.618056), within the gap of 8.3.")
  expect rejection(three_parts.replace("gap 0.5", "gap 8")) is none
}

test "a mistake that has no effect on a part that names its answer rejects the version" {
  expect verdict("answer y = a\nmistake m: -a\nanswer z = {each("y^2", "1 + 0 * y")}", "3")
    == `(b) Too close to "m", carried from (a)`
}

// y is 1.4, or 1 once it's rounded. So z is 14.4, or 10.4 from rounded answers.
const chained = "{coarse_answer}answer z = 10 * y + 0.4, round 0 places, gap 0\n"

test "a mistake from rounded answers has to be clear of both right results" {
  statements = "{chained}mistake m: b * y"
  expect verdict(statements, "1.4", each("14", "10.4"))
    is `(b) Too close to "m", from rounded answers`
  expect is_kept(statements, "1.4", "12")
}

test "from rounded answers, a mistake gets its own part's answer unrounded" {
  statements = chained + each("mistake m: b * z", "let s = b * z\nmistake m: s")
  expect verdict(statements, "1.4", "1.3") == `(b) Too close to "m", from rounded answers`
  expect is_kept(statements, "1.4", "1.4")
}

// The results in the key's entries, without the space that lines them up.
fn results_in_key(text: Str) -> List<Text> {
  key(text).lines().filter(line => line.starts_with("    ")).map(line => copy line.trim())
}

test "a mistake that's made from a rounded answer can't give the right answer" {
  text = """
    R is \{a = 3} / \{b = 20} K/W. The faces are at \{Ti = 80} and \{To = 20} °C.
    ---
    answer R = a / b [K/W], round 1 figure
    answer Q = (Ti - To) / R [W]
    mistake Forgot To: Ti / R
    versions 1
    """

  expect rejection(text)
    == (
      `(b) Too close to "Forgot To", from rounded answers`,
      "The mistake gives 400 W and the answer is 400 W, within the gap of 5%.",
    )

  expect results_in_key(text.replace("1 figure", "2 figures"))
    == ["0.15 K/W  Right answer", "400 W  Right answer", "533 W  Wrong: Forgot To"]
}

test "a mistake that's rounded and then carried can't give the right answer" {
  text = """
    Take \{a = 1.04} and \{b = 1.12}.
    ---
    answer x = a, round 1 place, gap 0
    mistake Used b: b
    answer y = 100 * x, gap 7
    versions 1
    """

  expect rejection(text)?.0 == `(b) Too close to "Used b", carried from (a), from rounded answers`
  expect results_in_key(text.replace("gap 7", "gap 5"))[2..] == [
    "104  Right answer",
    "100  Also right, from rounded answers",
    "112  Wrong, carried from (a): Used b",
  ]
}

test "correct work that redoes a printed step can't be close to a mistake" {
  text = """
    A pipe of radius \{r = 51} mm has \{t = 2} mm of insulation, so it is \{D} mm across. Find its circumference.
    ---
    let D = 2 * (r + t), round 2 figures
    answer c = pi * D [mm]
    mistake Added t once: pi * (2 * r + t)
    versions 1
    """

  expect rejection(text)
    == (
      `Print more digits: unrounded steps are too close to "Added t once"`,
      "Unrounded steps give 333 mm (333.00882) and the mistake gives 327 mm (326.72564), within the gap of 5%.",
    )

  expect exported(text.replace("Added t once: pi * (2 * r", "Used the radius: pi * (r"))[0].1
    == ["Version 1: r=51, t=2, D=110", "  346 mm  Right answer", "  167 mm  Wrong: Used the radius"]
}

test "correct work that redoes a printed step has to be close to the right answer" {
  text = """
    A pipe is \{d = 20} mm across, so its section is \{A} m². Water moves at \{v = 2} m/s. Find the flow.
    ---
    let A = pi * (d / 1000)^2 / 4
    answer V = 1000 * A * v [L/s]
    round 2 places
    versions 1
    """

  expect rejection(text)
    == (
      "Print more digits: unrounded steps are too far from the answer",
      "Unrounded steps give 0.63 L/s (0.62831853) and the answer is 0.00 L/s, beyond the gap of 5%.",
    )

  expect exported(text.replace("/ 4", "/ 4, round 3 figures"))[0].1[1..]
    == ["  0.63 L/s  Right answer"]
}

test "redone steps have to be clear of a carried mistake too" {
  text = "{coarse_step}answer y = D, gap 0.5\nmistake m: 71.2\nanswer z = y + 1"
  expect rejection("{text}, gap 0.8")?.0
    == `(b) Print more digits: unrounded steps are too close to "m", carried from (a)`
  expect rejection("{text}, gap 0.79") is none
}

test "the gap is a share of the result from redone steps, and not of the wrong one" {
  text = """
    Take \{r = 50.2}, or \{D} across.
    ---
    let D = 2 * r, round 0 places
    answer y = D
    mistake Guessed: 105.6
    versions 1
    round 1 place
    """

  expect exported(text)[0].1[1..] == ["  100.0  Right answer", "  105.6  Wrong: Guessed"]
  expect rejection(text.replace("105.6", "105.4"))?.0
    == `Print more digits: unrounded steps are too close to "Guessed"`
}
