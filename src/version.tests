import ./helpers { rejection, verdict_on, wall_example }

test "a wall's answer and wrong results match those worked out by hand" {
  version = Version.work_out(Exercise.parse(wall_example), ["20", "4.5", "0.72", "120", "25"])
  [results] = version.parts else panic("there should be one part")
  expect results.answer.rounded.text == "1540"
  expect results.wrong_results.map(wrong => wrong.rounded.text) == ["15.4", "2350", "5960", "342"]
}

test "a wall at 0 °C is rejected, since adding the temperatures gives the right answer" {
  values: List<Text> = ["20", "4.5", "0.72", "120", "0"]
  expect verdict_on(Exercise.parse(wall_example), values) == `Too close to "Added the temperatures"`
}

test "a result that the key lists is checked before any that it doesn't, even in a later part" {
  text = """
    R is \{a = 3} / \{b = 20} K/W. The faces are at \{Ti = 80} and \{To = 20} °C.
    ---
    answer R = a / b [K/W], round 1 figure
    answer Q = (Ti - To) / R [W]
    mistake Forgot To: Ti / R
    answer D = Ti - To [K]
    mistake Guessed: 61
    versions 1
    """

  expect rejection(text)?.0 == `(c) Too close to "Guessed"`
  expect rejection(text.replace("61", "70"))?.0
    == `(b) Too close to "Forgot To", from rounded answers`
}

test "within a part, mistakes from rounded answers are checked before redone steps" {
  text = """
    Take \{r = 35.2}, or \{D} across.
    ---
    let D = 2 * r, round 1 figure
    answer x = D / 50, round 0 places, gap 0
    answer y = 10 * x + 5, gap 0.05
    mistake Multiplied the 5: 15 * x
    versions 1
    """

  expect rejection(text)
    == (
      `(b) Too close to "Multiplied the 5", from rounded answers`,
      "The mistake gives 15.0 and rounded answers give 15.0, within the gap of 0.05.",
    )

  expect rejection(text.replace("15 * x", "30 * x"))
    == (
      "(b) Print more digits: unrounded steps are too far from the answer",
      "Unrounded steps give 19.1 (19.08) and the answer is 19.0, beyond the gap of 0.05.",
    )
}
