import ./exercise { Exercise }
import ./search { max_tries }

fn files_for(source: Str) -> List<File> {
  var search = Search.new(Exercise.parse(source))
  search.advance(max_tries)
  files("squares-1", search, source)
}

test "an export has the question, a key that states the shortage, and the exercise" {
  source = `Square {x = 2 to 3} m.` + "\n---\nanswer y = x^2 [m²]\nmistake Doubled: 2*x\nversions 3"
  key = """
    Key to squares-1
    2 short: only 1 of 3 versions can be made. Every combination of values was tried.
    Results are rounded to 3 significant figures.
    Each wrong result is more than 5% away from the right answer.

    Version 1: x=3
      9.00 m²  Right answer
      6.00 m²  Wrong: Doubled

    """
  expect files_for(source) == [
    File { name: "questions/1.txt", text: "squares-1, version 1\n\nSquare 3 m.\n" },
    File { name: "key.txt", text: key },
    File { name: "exercise.txt", text: source },
  ]
}

test "each question has its own entry in the key, and their names sort in order" {
  pages = files_for(`{x = 1 to 99}` + "\n---\nanswer y = 2 * x\nround 0 places\nversions 12")
  expect pages[..12].map(page => page.name).is_sorted()
  for index, page in pages[..12] {
    x = page.text.lines()[2].to_int() else panic("the question is just its number")
    expect pages[12].text.contains("Version {(index + 1).zero_pad(2)}: x={x}\n  {2 * x}  Right")
  }
}
