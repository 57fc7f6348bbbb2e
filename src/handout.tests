import ./helpers { files_for }

test "an export has the question, a key that states the shortage, and the exercise" {
  source = `Square {x = 2 to 3} m.` + "\n---\nanswer y = x^2 [m²]\nmistake Doubled: 2*x\nversions 3"
  key = """
    Key to squares-1 (set L4Q96K)
    2 short: only 1 of 3 versions can be made. Every combination of values was tried.
    Results are rounded to 3 significant figures.
    Each wrong result is more than 5% away from the right answer.

    Version 1: x=3
      9.00 m²  Right answer
      6.00 m²  Wrong: Doubled

    """
  expect files_for(source) == [
    File { name: "questions/1.txt", text: "squares-1 (set L4Q96K), version 1\n\nSquare 3 m.\n" },
    File { name: "key.txt", text: key },
    File { name: "exercise.txt", text: source },
  ]
}

test "the key gives each part its letter, its rounding and its gap" {
  source = """
    Square \{x = 3} m.
    ---
    answer y = x^2 [m²]
    mistake Doubled: 2 * x
    answer p = 4 * x [m], gap 2, round 0 places
    mistake Doubled: 2 * x
    """

  expect files_for(source)[1].text.lines()[2..] == [
    "(a) y is rounded to 3 significant figures, with a gap of 5%.",
    "(b) p is rounded to 0 decimal places, with a gap of 2.",
    "",
    "Version 1: x=3",
    "  (a) y",
    "    9.00 m²  Right answer",
    "    6.00 m²  Wrong: Doubled",
    "  (b) p",
    "    12 m  Right answer",
    "     6 m  Wrong: Doubled",
  ]
}

test "each question has its own entry in the key, and their names sort in order" {
  pages = files_for(`{x = 1 to 99}` + "\n---\nanswer y = 2 * x\nround 0 places\nversions 12")
  expect pages[..12].map(page => page.name).is_sorted()
  for index, page in pages[..12] {
    x = page.text.lines()[2].to_int() else panic("the question is just its number")
    expect pages[12].text.contains("Version {(index + 1).zero_pad(2)}: x={x}\n  {2 * x}  Right")
  }
}

// The title that the key and all of its pages share, and what's below the headings.
fn title_and_contents(source: Str) -> (Text, List<Text>) {
  all = files_for(source)
  (pages, key) = (all[..all.size - 2], all[all.size - 2].text)
  title = key.lines()[0].trim_prefix("Key to ")
  for page in pages { expect page.text.starts_with("{title}, version ") }
  (title, (pages + [all[pages.size]]).map(file => "{file.text.cut_text("\n\n").1 else ""}"))
}

test "two sets share a title just when their questions and their keys' entries are the same" {
  source = `Square {x = 3 to 6} m.` + "\n---\nanswer y = x^2 [m²]\nmistake Doubled: 2 * x\n"
  edits = [
    // These change the questions, the entries, or their order.
    ("Square", "Now square"),
    ("3 to 6", "3 to 7"),
    ("x", "z"),
    ("^2", "^3"),
    ("[m²]", "[cm²]"),
    ("Doubled", "Added"),
    ("2 * ", "1 + "),
    ("---", "---\nround 1 places"),
    ("---", "---\nseed 2"),

    // These change at most the copy of the exercise and the key's heading.
    ("answer y", "answer area"),
    ("---", "---\n# A note"),
    ("---", "---\ngap 1%"),
    ("---", "---\nversions 9"),
  ]

  var sets: List<(Text, List<Text>)> = [title_and_contents(source)]
  for index, first in edits {
    edited = source.replace(first.0, first.1)
    sets.push(title_and_contents(edited))
    for second in edits[..index] {
      sets.push(title_and_contents(edited.replace(second.0, second.1)))
    }
  }

  for a in sets {
    for b in sets { expect (a.0 == b.0) == (a.1 == b.1) }
  }
}
