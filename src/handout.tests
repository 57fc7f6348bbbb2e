import ./helpers {
  exported, files_for, key, parts_example, pipe_exercise, rejection, three_parts, wall_example,
}

test "an export has the question, a key that states the shortage, and the exercise" {
  source = `Square {x = 2 to 3} m.` + "\n---\nanswer y = x^2 [m²]\nmistake Doubled: 2*x\nversions 3"
  key = """
    Key to squares-1 (set L4Q96K)
    2 short: only 1 of 3 versions can be made. Every combination of values was tried.
    Results are rounded to 3 significant figures.
    Each wrong result is more than 5% away from the right answer.

    Version 1: x=3
      9.00 m²  Right answer
      6.00 m²  Wrong: Doubled

    """
  expect files_for(source) == [
    File { name: "questions/1.txt", text: "squares-1 (set L4Q96K), version 1\n\nSquare 3 m.\n" },
    File { name: "key.txt", text: key },
    File { name: "exercise.txt", text: source },
  ]
}

test "the key gives each part its letter, its rounding and its gap" {
  source = """
    Square \{x = 3} m.
    ---
    answer y = x^2 [m²]
    mistake Doubled: 2 * x
    answer p = 4 * x [m], gap 2, round 0 places
    mistake Doubled: 2 * x
    """

  expect files_for(source)[1].text.lines()[2..] == [
    "(a) y is rounded to 3 significant figures, with a gap of 5%.",
    "(b) p is rounded to 0 decimal places, with a gap of 2.",
    "",
    "Version 1: x=3",
    "  (a) y",
    "    9.00 m²  Right answer",
    "    6.00 m²  Wrong: Doubled",
    "  (b) p",
    "    12 m  Right answer",
    "     6 m  Wrong: Doubled",
  ]
}

test "each part lists its right results, its own mistakes and then the carried ones" {
  expect key(three_parts).lines()[2..].join("\n") == """
    (a) R is rounded to 2 significant figures, with a gap of 5%.
    (b) Q is rounded to 3 significant figures, with a gap of 5%.
    (c) T is rounded to 1 decimal place, with a gap of 0.5.

    Version 1: L=35, A=4.0, k=0.72, Ti=120, To=15, x=10
      (a) R
        0.12 K/W  Right answer
          12 K/W  Wrong: Left the thickness in cm
        0.49 K/W  Wrong: Forgot the area
      (b) Q
         864 W  Right answer
         875 W  Also right, from rounded answers
        1110 W  Wrong: Added the temperatures
        8.64 W  Wrong, carried from (a): Left the thickness in cm
         216 W  Wrong, carried from (a): Forgot the area
      (c) T
         90.0 °C  Right answer
         89.6 °C  Also right, from rounded answers
         45.0 °C  Wrong: Began at the cold face
        119.7 °C  Wrong, carried from (a): Left the thickness in cm
        112.5 °C  Wrong, carried from (a): Forgot the area
         81.4 °C  Wrong, carried from (b): Added the temperatures
    """
}

test "a result that prints as the answer isn't listed again, and only a dependent part gets mistakes" {
  thinner = three_parts.replace("L = 35", "L = 25")
  expect key(thinner).lines().filter(line => line.contains("ight")).map(line => line.trim())
    == ["0.087 K/W  Right answer", "1210 W  Right answer", "78.0 °C  Right answer"]
  expect key("{thinner}answer D = Ti - To [K]").ends_with("  (d) D\n    105 K  Right answer\n")
  expect rejection("{thinner}answer D = Q * R [K]")?.0
    == `(d) Too close to "Left the thickness in cm", carried from (a)`
}

const pipe_entry: List<Text> = [
  "Version 1: r=20, t=15, Ts=45, Ta=22, h=8, F=72, D=70.0",
  "  40.5 W/m  Right answer",
  "  23.1 W/m  Wrong: Used the bare pipe",
]

test "steps are printed on the page, and follow the values in the order of their lines" {
  (page, entry) = exported(pipe_exercise)[0]
  expect page.contains("its outer diameter is 70.0 mm") and page.contains("in air at 22 °C (72 °F)")
  expect entry == pipe_entry
}

test "a step has its own rounding, or else the exercise's" {
  (page, entry) = exported("{pipe_exercise.replace("0 places", "2 places")}round 2 figures")[0]
  expect page.contains("is 70 mm") and page.contains("(71.60 °F)")
  expect entry[0].ends_with("F=71.60, D=70")
  expect entry[1..] == ["  40 W/m  Right answer", "  23 W/m  Wrong: Used the bare pipe"]

  expect exported(pipe_exercise.replace("[W/m]", "[W/m], round 1 figure"))[0].1[0] == pipe_entry[0]
}

test "each version prints its own steps" {
  text = pipe_exercise.replace("t = 15", "t = 10 to 20 step 5").replace("versions 1", "versions 3")
  versions = exported(text).sorted()
  expect versions.size == 3
  for index, (diameter, answer) in [("60.0", "34.7"), ("70.0", "40.5"), ("80.0", "46.2")] {
    (page, entry) = versions[index]
    expect page.contains("is {diameter} mm") and entry[0].ends_with("D={diameter}")
    expect entry[1] == "  {answer} W/m  Right answer"
  }
}

test "a step can come before its ranges, and is listed once however often it's printed" {
  (page, entry) = exported(each(`The {D} mm pipe. `, `The { D } mm pipe. `) + pipe_exercise)[0]
  expect page.starts_with("The 70.0 mm pipe. A pipe of radius 20 mm") and entry == pipe_entry
}

test "each question has its own entry in the key, and their names sort in order" {
  pages = files_for(`{x = 1 to 99}` + "\n---\nanswer y = 2 * x\nround 0 places\nversions 12")
  expect pages[..12].map(page => page.name).is_sorted()
  for index, page in pages[..12] {
    x = page.text.lines()[2].to_int() else panic("the question is just its number")
    expect pages[12].text.contains("Version {(index + 1).zero_pad(2)}: x={x}\n  {2 * x}  Right")
  }
}

// The title that the key and all of its pages share, and what's below the headings.
fn title_and_contents(source: Str) -> (Text, List<Text>) {
  all = files_for(source)
  (pages, key) = (all[..all.size - 2], all[all.size - 2].text)
  title = key.lines()[0].trim_prefix("Key to ")
  for page in pages { expect page.text.starts_with("{title}, version ") }
  (title, (pages + [all[pages.size]]).map(file => "{file.text.cut_text("\n\n").1 else ""}"))
}

test "two sets share a title just when their questions and their keys' entries are the same" {
  source = `Square {x = 3 to 6} m.` + "\n---\nanswer y = x^2 [m²]\nmistake Doubled: 2 * x\n"
  edits = [
    // These change the questions, the entries, or their order.
    ("Square", "Now square"),
    ("3 to 6", "3 to 7"),
    ("x", "z"),
    ("^2", "^3"),
    ("[m²]", "[cm²]"),
    ("Doubled", "Added"),
    ("2 * ", "1 + "),
    ("---", "---\nround 1 places"),
    ("---", "---\nseed 2"),

    // These change at most the copy of the exercise and the key's heading.
    ("answer y", "answer area"),
    ("---", "---\n# A note"),
    ("---", "---\ngap 1%"),
    ("---", "---\nversions 9"),
  ]

  var sets: List<(Text, List<Text>)> = [title_and_contents(source)]
  for index, first in edits {
    edited = source.replace(first.0, first.1)
    sets.push(title_and_contents(edited))
    for second in edits[..index] {
      sets.push(title_and_contents(edited.replace(second.0, second.1)))
    }
  }

  for a in sets {
    for b in sets { expect (a.0 == b.0) == (a.1 == b.1) }
  }
}

test "the examples have their codes" {
  (text, code) = each((wall_example, "3KJY8P"), (parts_example, "6V72HT"))
  expect files_for(text)[0].text.starts_with("squares-1 (set {code})")
}
