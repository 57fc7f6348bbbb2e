// The cases that printed steps were asked for with, from the text to the pages and the key.
import ./helpers { exported, files_for, finished, parts_example, refusal, rejection, wall_example }

const pipe = """
  A pipe of radius \{r = 20} mm has \{t = 15} mm of insulation, so its outer diameter is \{D} mm. Its surface is at \{Ts = 45} °C, in air at \{Ta = 22} °C (\{F} °F), and h is \{h = 8} W/(m²·K). What heat does it lose per metre?
  ---
  let F = Ta * 9 / 5 + 32, round 0 places
  let D = 2 * (r + t)
  answer q = h * pi * D / 1000 * (Ts - Ta) [W/m]
  mistake Used the bare pipe: h * pi * 2 * r / 1000 * (Ts - Ta)
  versions 1

  """

const pipe_entry: List<Text> = [
  "Version 1: r=20, t=15, Ts=45, Ta=22, h=8, F=72, D=70.0",
  "  40.5 W/m  Right answer",
  "  23.1 W/m  Wrong: Used the bare pipe",
]

test "steps are printed on the page, and follow the values in the order of their lines" {
  (page, entry) = exported(pipe)[0]
  expect page.contains("its outer diameter is 70.0 mm") and page.contains("in air at 22 °C (72 °F)")
  expect entry == pipe_entry
}

test "a step has its own rounding, or else the exercise's" {
  (page, entry) = exported("{pipe.replace("0 places", "2 places")}round 2 figures")[0]
  expect page.contains("is 70 mm") and page.contains("(71.60 °F)")
  expect entry[0].ends_with("F=71.60, D=70")
  expect entry[1..] == ["  40 W/m  Right answer", "  23 W/m  Wrong: Used the bare pipe"]

  expect exported(pipe.replace("[W/m]", "[W/m], round 1 figure"))[0].1[0] == pipe_entry[0]
}

test "each version prints its own steps" {
  text = pipe.replace("t = 15", "t = 10 to 20 step 5").replace("versions 1", "versions 3")
  versions = exported(text).sorted()
  expect versions.size == 3
  for index, (diameter, answer) in [("60.0", "34.7"), ("70.0", "40.5"), ("80.0", "46.2")] {
    (page, entry) = versions[index]
    expect page.contains("is {diameter} mm") and entry[0].ends_with("D={diameter}")
    expect entry[1] == "  {answer} W/m  Right answer"
  }
}

test "a step can come before its ranges, and is listed once however often it's printed" {
  (page, entry) = exported(each(`The {D} mm pipe. `, `The { D } mm pipe. `) + pipe)[0]
  expect page.starts_with("The 70.0 mm pipe. A pipe of radius 20 mm") and entry == pipe_entry
}

test "an answer can't be printed, and nor can a step that depends on one" {
  ending = "so printing it would give the answer away"
  expect refusal(`{q} ` + pipe) == "1: q is an answer, {ending}"

  lines = each("let half = q / 2", "let s = 0 * q\nlet half = D + s, round 1 place")
  expect refusal("First\n\{half} {pipe}{lines}") == "2: half depends on q, {ending}"
  expect refusal("\{half} {pipe}let half = D / 2") == "none"
}

test "a name in braces has to be a step, or a range that came before" {
  expect refusal("\{E} {pipe}{each("", "# let E = 1", "limit E > 1", "let E2 = ")}")
    == `1: give E a range, as in {E = 10 to 20}`
  expect refusal(`{r} ` + pipe) == `1: give r a range, as in {r = 10 to 20}`
  expect refusal(pipe.replace("(r + t)", "")).starts_with("4: expected a number")
}

test "only a printed step can be rounded, and no step can have a gap" {
  expect refusal(pipe.replace(`({F} °F)`, each("", `{{F}}`)))
    == `3: only a printed step is rounded, and {F} isn't in the question`
  expect refusal(pipe.replace("+ t)", each("+ t), gap 1", "+ t), round 1 place, gap 1")))
    == "4: only an answer can have a gap"
  expect refusal(pipe.replace("0 places", "0 places, round 1 place"))
    == "3: a printed step can end with one round"
}

// D is 70.4 before it's rounded.
const coarse = `Take {r = 35.2}, or {D} across.` + "\n---\nlet D = 2 * r, round 0 places\n"

test "steps, answers and mistakes get a printed step as students see it" {
  text = "\{E} is next. {coarse}let E = 10 * D\nanswer y = D + E\nmistake m: D"
  expect exported(text)[0].1
    == ["Version 1: r=35.2, D=70, E=700", "   770  Right answer", "  70.0  Wrong: m"]
}

test "limits and gaps are held to the printed step" {
  expect exported("{coarse}answer y = D\n{each("limit D > 70", "mistake m: 70\ngap 0")}").is_empty()
  expect exported("{coarse}answer y = D\nlimit D = 70").size == 1
}

test "the second way and a carried mistake get a printed step as students see it" {
  earlier = "answer y = 1.4, round 0 places\nmistake m: 3\n"
  text = each(coarse + earlier, coarse.replace("let", "{earlier}let"))
  expect exported("{text}answer z = D * y")[0].1[5..] == [
    "    98.0  Right answer",
    "    70.0  Also right, from rounded answers",
    "     210  Wrong, carried from (a): m",
  ]
}

test "a step is printed as a result would be, or else its version is rejected" {
  (formula, printed) = each(("2e9", "2.00e9"), ("-1 / 3", "-0.333"), ("0", "0"), ("pi", "3.14"))
  start = `It's {D}.` + "\n---\nanswer y = 1\nlet D ="
  (page, entry) = exported("{start} {formula}")[0]
  expect page == "It's {printed}." and entry[0] == "Version 1: D={printed}"
  expect finished("{start} ln(2) + ln(3) - ln(6)").reasons[0].title
    == "D can't be calculated precisely enough"
}

test "a step is refused where students would misread any number" {
  start = each(`-{D}`, `1,{D}`, `{D}0`, `{D}e-8`, `{D}.{F}`, `{D}{a = 1}`, `{D} 1/2`)
  expect refusal("{start} {pipe}").starts_with("1: students would read this")
}

test "a version is rejected just if its own number would be misread" {
  (question, misread) = each(
    (`{D}, ({D})² and 5 - {D}`, ""),
    (`{D} and {D}²`, "-5.00 2.00e9"),
    (`T{D}`, "-5.00"),
    (`1 {D}`, "250"),
    (`{a = 1} {D}`, "250"),
  )

  for number in ["5.00", "-5.00", "250", "2500", "2.00e9"] {
    search = finished("{question}\n---\nlet D = {number}\nanswer y = 1")
    expect search.batch.versions.is_empty() == misread.words().has(number)
    for reason in search.reasons {
      expect reason.title == "D would be misread"
      expect reason.examples[0].rejection.details(search.batch.exercise).contains(number)
    }
  }
}

test "the examples have their codes" {
  (text, code) = each((wall_example, "3KJY8P"), (parts_example, "6V72HT"))
  expect files_for(text)[0].text.starts_with("squares-1 (set {code})")
}

test "correct work that redoes a printed step can't be close to a mistake" {
  text = """
    A pipe of radius \{r = 51} mm has \{t = 2} mm of insulation, so it is \{D} mm across. Find its circumference.
    ---
    let D = 2 * (r + t), round 2 figures
    answer c = pi * D [mm]
    mistake Added t once: pi * (2 * r + t)
    versions 1
    """

  expect rejection(text)
    == (
      `Print more digits: unrounded steps are too close to "Added t once"`,
      "Unrounded steps give 333 mm (333.00882) and the mistake gives 327 mm (326.72564), within the gap of 5%.",
    )

  expect exported(text.replace("Added t once: pi * (2 * r", "Used the radius: pi * (r"))[0].1
    == ["Version 1: r=51, t=2, D=110", "  346 mm  Right answer", "  167 mm  Wrong: Used the radius"]
}

test "correct work that redoes a printed step has to be close to the right answer" {
  text = """
    A pipe is \{d = 20} mm across, so its section is \{A} m². Water moves at \{v = 2} m/s. Find the flow.
    ---
    let A = pi * (d / 1000)^2 / 4
    answer V = 1000 * A * v [L/s]
    round 2 places
    versions 1
    """

  expect rejection(text)
    == (
      "Print more digits: unrounded steps are too far from the answer",
      "Unrounded steps give 0.63 L/s (0.62831853) and the answer is 0.00 L/s, beyond the gap of 5%.",
    )

  expect exported(text.replace("/ 4", "/ 4, round 3 figures"))[0].1[1..]
    == ["  0.63 L/s  Right answer"]
}

test "redone steps reach a later part through answers that aren't rounded, and are held to its gap" {
  text = "{coarse}answer y = D, round 1 figure\nanswer z = y + 1"
  expect rejection("{text}, gap 0.39")?.0
    == "(b) Print more digits: unrounded steps are too far from the answer"
  expect rejection("{text}, gap 0.4") is none

  // With a gap of 0, it's enough that they print the same.
  expect rejection("{text}, gap 0, round 0 places") is none
}

test "redone steps have to be clear of a carried mistake too" {
  text = "{coarse}answer y = D, gap 0.5\nmistake m: 71.2\nanswer z = y + 1"
  expect rejection("{text}, gap 0.8")?.0
    == `(b) Print more digits: unrounded steps are too close to "m", carried from (a)`
  expect rejection("{text}, gap 0.79") is none
}

test "redone steps have to give a result, but only on the lines that lead to a part" {
  text = "{coarse}let s = 1 / (D - 70.4)\nanswer y = "
  expect rejection("{text}s")?.0 == "Print more digits: y, from unrounded steps, divides by zero"
  expect rejection("{text}D\nmistake m: s") is none
}

test "neither a range nor a step can be the whole part of a mixed number" {
  after = each(
    "\u{a0}½",
    "\u{2009}½",
    "\u{202f}½",
    "\u{2003}½",
    "\t½",
    "  ½",
    "¹\u{2044}₂",
    " ¹\u{2044}₂",
    "-1/2",
    "-½",
    "\u{2011}1/2",
    "\u{2011}½",
  )

  (value, line) = each((`{d = 2}`, ""), (`{d}`, "let d = 2\n"))
  expect refusal("A pipe is {value}{after} in across.\n---\n{line}answer r = d / 2")
    .starts_with("1: students would read this")
}

test "a range can still have a fraction taken from it, be in one, or have a unit" {
  question = each(`{d = 2} - 1/2`, `2 {d = 2}/8`, `{d = 2}-inch`, `{d = 2} m²`)
  expect refusal("A pipe is {question} across.\n---\nanswer r = d / 2") == "none"
}
