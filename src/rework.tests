import ./helpers { coarse_answer, coarse_step, exported, is_kept, rejection, verdict, work_out }

// What the key calls right for the last part.
fn right_in_last(statements: Str, a: Str) -> Text {
  results = work_out(statements, a).parts.last() else panic("there's always a part")
  also = results.also_right() else return results.answer.rounded.text
  "{results.answer.rounded.text} or {also.rounded.text}"
}

test "from rounded answers, each answer is rounded as its own part is, and no step is" {
  expect right_in_last("{coarse_answer}answer z = 10 * y", "1.4") == "14.0 or 10.0"
  expect right_in_last("{coarse_answer}answer z = 10 * y", "1.001") == "10.0"
  expect right_in_last("{coarse_answer}answer z = 10 * a", "1.4") == "14.0"
  expect right_in_last("{coarse_answer}let s = y / 3\nanswer z = 300 * s", "1.4") == "140 or 100"
  expect right_in_last("{coarse_answer}answer s = y / 3, round 1 place\nanswer z = 300 * s", "1.4")
    == "140 or 90.0"
}

test "an earlier answer is found wherever a formula names it" {
  formula = each("y", "-(-y)", "0 + y", "y * 1", "y^1", "abs(y)", "max(0, y)", "min(y, 9)")
  expect right_in_last("{coarse_answer}answer z = {formula}", "1.4") == "1.40 or 1.00"
}

test "a part has to have a result from rounded answers, but only on the lines that lead to a part" {
  expect verdict("{coarse_answer}let s = 1 / y\nanswer w = 1\nanswer z = s", "0.4")
    == "(c) z, from rounded answers, divides by zero"
  expect is_kept("{coarse_answer}let s = 1 / y\n{each("", "answer z = y")}", "0.4")
}

// The last part's wrong results.
fn wrong_in_last(statements: Str, a: Str) -> List<Text> {
  results = work_out(statements, a).parts.last() else panic("there's always a part")
  results.wrong_results.map(wrong => wrong.rounded.text)
}

test "a mistake is carried unrounded, through steps and other answers" {
  middle = each("let s = y / 4", "answer s = y / 4, round 1 figure")
  expect wrong_in_last("{coarse_answer}mistake m: 5.4\n{middle}\nanswer z = 100 * s + y", "20")
    == ["140"]
}

test "mistakes are carried one at a time, in the order written, and only where they lead" {
  statements = """
    mistake p: 10
    answer y = a
    mistake q: 20
    answer w = 7
    mistake r: 30
    answer s = y + 1
    mistake t: 40 + y
    answer z = s + y
    mistake u: w * s
    """

  expect wrong_in_last(statements, "1") == ["14.0", "21.0", "41.0", "42.0"]
}

test "a carried mistake has to have a result, but only on the lines that lead to a part" {
  statements = "answer y = a\nmistake m: -a\nlet s = sqrt(y)"
  expect verdict("{statements}\nanswer z = s", "4")
    == `(b) "m", carried from (a), has no real value`
  expect is_kept("{statements}\n{each("", "answer z = y")}", "4")
}

test "work from rounded answers or a carried mistake gets a printed step as students see it" {
  earlier = "answer y = 1.4, round 0 places\nmistake m: 3\n"
  text = each(coarse_step + earlier, coarse_step.replace("let", "{earlier}let"))
  expect exported("{text}answer z = D * y")[0].1[5..] == [
    "    98.0  Right answer",
    "    70.0  Also right, from rounded answers",
    "     210  Wrong, carried from (a): m",
  ]
}

test "a mistake gets an earlier answer rounded, even if its part doesn't use that answer" {
  mistake = each("mistake m: b * y", "let s = b * y\nmistake m: s")
  expect verdict("{coarse_answer}answer z = 7\n{mistake}", "1.4", "7")
    == `(b) Too close to "m", from rounded answers`
}

test "a carried mistake is made from rounded answers, and every answer after it is rounded" {
  statements = """
    {coarse_answer}answer w = y, round 1 place
    mistake m: b * y
    answer s = w / 3, round 0 places, gap 0
    answer z = abs(s - 1.5), gap 0
    """

  // The student has y = 1, w = 7.5 and s = 3, and so z = 1.5. It's the same with w = 1 and s = 0.
  expect verdict(statements, "1.4", "7.46")
    == `(d) Too close to "m", carried from (b), from rounded answers`
  expect is_kept(statements, "1.4", "7.44")
}

test "a mistake has to have a result from rounded answers, but only on the lines that lead to it" {
  expect verdict("{coarse_answer}answer z = 7\nmistake m: 1 / y", "0.4")
    == `(b) "m", from rounded answers, divides by zero`
  expect verdict("{coarse_answer}mistake m: 0.4\nanswer z = 1 / y", "5")
    == `(b) "m", carried from (a), from rounded answers, divides by zero`
  expect is_kept("{coarse_answer}answer z = 7\nlet s = 1 / y\nmistake m: y", "0.4")
}

test "redone steps reach a later part through answers that aren't rounded, and are held to its gap" {
  text = "{coarse_step}answer y = D, round 1 figure\nanswer z = y + 1"
  expect rejection("{text}, gap 0.39")?.0
    == "(b) Print more digits: unrounded steps are too far from the answer"
  expect rejection("{text}, gap 0.4") is none

  // With a gap of 0, it's enough that they print the same.
  expect rejection("{text}, gap 0, round 0 places") is none
}

test "redone steps have to give a result, but only on the lines that lead to a part" {
  text = "{coarse_step}let s = 1 / (D - 70.4)\nanswer y = "
  expect rejection("{text}s")?.0 == "Print more digits: y, from unrounded steps, divides by zero"
  expect rejection("{text}D\nmistake m: s") is none
}
