// A Session runs the view with no terminal.
import clock { FakeClock }
import io
import system { FakeDisk }
import unix { FakeProcess }
import ./helpers { parts_example, places, wall_example }
import ./keys {
  alt_z, backspace, ctrl_q, ctrl_r, ctrl_x, ctrl_z, down, end, enter, escape, f1, page_down, pasted,
  tab,
}
import ./version { Version }

with Fs, Disk, FileInfo, FileControl = FakeDisk.new(), Process = FakeProcess.new()

type Editor { app: App, session: ui.Session }

fn open(text: Str, size: (Int, Int) = (100, 36)) -> Editor {
  Editor { app: App.new(text), session: ui.Session.new(size) }
}

// Returns the text on the screen after these keys are typed.
fn Editor.press(edit self, keys: Str) -> Text {
  @session.send_keys(keys)
  frame =
    @session.render((edit provider) => with ui.View = edit provider { show(edit @app, places()) })

  frame.text()
}

test "the samples follow each key" {
  var editor = open("")
  expect editor.press(`Square {x = 1 to 4}.`).contains("Line 1: end the question with")
  expect editor.press("{enter}---{enter}answer y = x^").contains("Line 3: expected a number")
  expect editor.press("2").contains("16 short: only 4 of 20 versions")

  screen = editor.press("{enter}mistake Doubled: 2 * x")
  expect screen.contains("only 3 of 20") and screen.contains(`1× Too close to "Doubled"`)
  expect screen.contains("x=2") and screen.contains("gives 4.00 and the answer is 4.00")
}

test "Tab goes to the samples, where a version is shown with its key" {
  var editor = open(`Square {x = 3}.` + "\n---\nanswer y = x^2\nmistake Doubled: 2 * x")
  screen = editor.press("{tab}{end}")
  expect screen.contains("Square 3.") and screen.contains("9.00  Right answer")
  expect screen.contains("6.00  Wrong: Doubled")
}

test "the example with parts gives all its versions, and a rejection begins with its part" {
  screen = open(parts_example).press("")
  expect screen.contains("30 of 30 versions") and screen.contains(`× (b) Too close to "Added the`)
  expect screen.contains("The mistake gives 1560 W (1557) and the answer is")
}

// What's on each row of the list of samples, and on each row of the details beside it.
fn list_and_details(screen: Str) -> (List<Text>, List<Text>) {
  rows = screen.cut_text("Samples (Tab)").1?.lines() else panic("the samples should be shown")
  cells = rows[2..rows.size - 2].map(row => row.char_list())
  edge = 2 + (cells[0].size - 2) * 45 / 100
  (
    cells.map(row => trimmed(row[1..edge])).filter(row => not row.is_empty()),
    cells.map(row => trimmed(row[edge..row.size - 1])).filter(row => not row.is_empty()),
  )
}

fn trimmed(chars: [Char]) -> Text { chars.map(char => "{char}").join("").trim() }

test "a version's row has every part's right answer, however narrow the list is" {
  answers = List.filled_by(each(2, 3, 5, 26), index => "{100 + index} W")
  lines = answers.map(answer => "answer y{answer[..3]} = {answer[..3]} [W]")
  var editor = open(`{x = 1}` + "\n---\nversions 1\n{lines.join("\n")}", (each(60..100), 50))
  expect list_and_details(editor.press("")).0.join(" ").starts_with("✓   1. {answers.join(", ")}")
}

test "a version's details have its whole entry" {
  statements = "answer y = x, round 0 places\nmistake m: 3\nanswer z = 10 * y [W]"
  var editor = open(`Take {x = 1.4}.` + "\n---\n{statements}")
  expect list_and_details(editor.press("")).1 == [
    "Take 1.4.",
    "x=1.4",
    "(a) y",
    "1  Right answer",
    "3  Wrong: m",
    "(b) z",
    "14.0 W  Right answer",
    "10.0 W  Also right, from rounded answers",
    "30.0 W  Wrong, carried from (a): m",
  ]
}

test "each sample shows its own printed steps, in its row, its question and its values" {
  statements = "let D = 2 * (20 + t)\nanswer y = D\nversions 3"
  var editor = open(`It's {D} mm, with {t = 10 to 20 step 5} mm.` + "\n---\n{statements}")
  var details = List<List<Text>>()
  for index, keys in [tab, down, down] {
    (rows, shown) = list_and_details(editor.press(keys))
    expect rows[index].ends_with(shown[1])
    details.push(shown)
  }

  expect details.sorted() == [
    ["It's 60.0 mm, with 10 mm.", "t=10, D=60.0", "60.0  Right answer"],
    ["It's 70.0 mm, with 15 mm.", "t=15, D=70.0", "70.0  Right answer"],
    ["It's 80.0 mm, with 20 mm.", "t=20, D=80.0", "80.0  Right answer"],
  ]
}

test "a rejected sample shows the printed steps above any line that has no result" {
  (formula, values) = each(("1", "t=4, D=8.00, E=3.00"), ("1 / 0", "t=4, D=8.00"))
  statements = "let D = 2 * t\nanswer y = {formula}\nlet E = 3\nlimit D < 5"
  var editor = open(`{t = 4}, {E}, {D}` + "\n---\n{statements}")
  expect list_and_details(editor.press("")).1[1] == values
}

test "an exercise that would print its answer is refused on the screen, and not exported" {
  screen = open(`Take {x = 1} and {y}.` + "\n---\nanswer y = x").press(ctrl_x)
  expect screen.contains("Line 1: y is an answer") and screen.contains("Not exported")
  expect Fs.files.is_empty()
}

test "a long search goes on between keys" {
  var editor = open(`{x = 1 to 2000}` + "\n---\nanswer y = x\nlimit x > 1995")
  expect editor.press("").contains("Sampling:")
  for _ in 0..8 {
    editor.session.advance(1ms)
    _ = editor.press("")
  }

  expect editor.press("").contains("15 short: only 5 of 20")
}

test "an exercise with many parts is sampled in shorter slices" {
  answers = List.filled_by(26, index => "answer y{index + 1} = y{index} + 1").join("\n")
  var editor = open(`{y0 = 1 to 99}` + "\n---\n{answers}\nversions 6")
  expect editor.press("").contains("Sampling: 3 of 6")
  editor.session.advance(1ms)
  expect editor.press("").contains("6 of 6 versions found")
}

test "a screen of any size can be drawn and used" (columns: u8, rows: u8) {
  var editor = open(wall_example, (Int(columns), Int(rows)))
  _ = editor.press("{page_down}{down}{tab}{end}{tab}{down}")
  expect editor.app.document.text() == wall_example
}

test "Ctrl-R makes a range that's ready to be named, and Ctrl-Z takes it back" {
  var editor = open("A 20 cm wall at 80 °C")
  expect editor.press("{ctrl_r}{backspace}{backspace}L")
    .contains(`A {L = 15 to 25 step 1} cm wall at 80 °C`)
  expect editor.press(ctrl_r).contains(`wall at {x1 = 60 to 100 step 1} °C`)
  expect editor.press(ctrl_r).contains("There's no plain number")

  screen = editor.press(ctrl_z)
  expect screen.contains(`step 1} cm wall at 80 °C`) and not screen.contains("no plain number")
}

// The text after Ctrl-R is pressed this many times, from the start.
fn after_ctrl_r(text: Str, presses: Size) -> Text {
  var editor = open(text)
  _ = editor.press(ctrl_r.repeat(presses))
  editor.app.document.text()
}

test "Ctrl-R passes over a power of ten" {
  power = each("10^-7", "10⁻⁷")
  expect after_ctrl_r("nu is 7.5 × {power} m²/s and L is 20 cm", 2)
    == `nu is {x1 = 5.7 to 9.3 step 0.1} × ` + power + ` m²/s and L is {x2 = 15 to 25 step 1} cm`
  expect after_ctrl_r("L is 10 cm", 1) == `L is {x1 = 8 to 12 step 1} cm`
}

test "after a refusal, Ctrl-R goes on to the following number" {
  (start, message) = each(("sigma is 5.67e-8", "longer number"), ("p is 1,200 Pa", "no commas"))
  text = "{start} and L is 20 cm"
  var editor = open(text)
  expect editor.press(ctrl_r).contains(message) and editor.app.document.text() == text
  expect not editor.press(ctrl_r).contains(message)
  expect editor.app.document.text() == start + ` and L is {x1 = 15 to 25 step 1} cm`
}

// Ways to write a number, and what Ctrl-R makes of each, with ? for the range's name.
const ranged: List<(Str, Str)> = [
  ("10", `{? = 8 to 12 step 1}`),
  ("-8", `{? = -10 to -6 step 1}`),
  ("4^2", `{? = 3 to 5 step 1}^2`),
  ("110²", `{? = 90 to 130 step 10}²`),
  ("4 × 10^-7", `{? = 3 to 5 step 1} × 10^-7`),
  ("4×10⁵", `{? = 3 to 5 step 1}×10⁵`),
  ("4·10¹²", `{? = 3 to 5 step 1}·10¹²`),
]

const passed_over: List<Str> = ["10^3", "-10^3", "10³", "10⁻⁷", "10⁺⁴", "10ⁿ", "CO2"]

const refused: List<Str> = [
  "5e8",
  "5.67e-8",
  "-5.67E+8",
  "5.e−8",
  "1,200",
  "1,200e-3",
  "1’200",
  "12 500",
  "1 200 000.5",
  "12\u{202f}500",
  "2 1/2",
  "2-1/2",
  "2\u{2011}1\u{2044}2",
  "2\u{2003}\t1/2",
  "2\u{a0}½",
  "10¹\u{2044}₂",
  "900000000000000000",
  "1,200\u{301}",
]

type Written = ranged(u8) | passed_over(u8) | refused(u8)
type FewNumbers = List<Written> where it.size <= 8

test "each press of Ctrl-R deals with the next number, however they're written" (
  numbers: FewNumbers,
) {
  joiner = each(" and ", "; ", "\n")
  var before = List<Text>(), after = List<Text>(), refusals = List<Bool>()
  for number in numbers {
    (text, changed) = match number {
      :ranged(at) => ranged[Int(at) % ranged.size]
      :passed_over(at) => (passed_over[Int(at) % passed_over.size], "")
      :refused(at) => (refused[Int(at) % refused.size], "")
    }

    before.push(text)
    if number is not :passed_over(_) { refusals.push(number is :refused(_)) }
    name = "x{refusals.count(is_refused => not is_refused)}"
    after.push(if number is :ranged(_) { changed.replace("?", name) } else { text })
  }

  var editor = open(before.join(joiner))
  for is_refused in refusals {
    _ = editor.press(ctrl_r)
    expect (editor.app.notice is not none) == is_refused
  }

  expect editor.app.document.text() == after.join(joiner)
}

test "nothing is exported from an unfinished exercise, or one with no versions" {
  expect open(wall_example).press("\{{ctrl_x}").contains("Not exported: finish the exercise")
  expect open("?\n---\nanswer y = 1\nlimit y > 1")
    .press(ctrl_x)
    .contains("every sample was rejected")
  expect Fs.files.is_empty()
}

test "an export waits for the end of the search" {
  var editor = open(`{x = 1 to 2000}` + "\n---\nanswer y = x\nlimit x > 1995")
  expect editor.press(ctrl_x).contains("Exported to exports/wall-1. 15 short: only 5 of 20")
}

const long_search = `Take {x = 1 to 300}.` + "\n---\nanswer y = x\nlimit x > 295"

// A clock on which each sample takes 10 ms.
fn slow_clock() -> FakeClock { FakeClock { step: 10 } }

test "slow formulas are sampled in shorter slices" with Clock = slow_clock() {
  expect open(long_search).press("").contains("so far, in 5 tries")
}

fn Editor.wait_for_exports(edit self) -> Text {
  while @app.is_exporting() {
    @session.advance(1ms)
    _ = @press("")
  }

  @press("")
}

test "the screen follows a long export's search, and then says how it went"
    with Clock = slow_clock() {
  var editor = open(long_search)
  screen = editor.press(ctrl_x)
  expect screen.contains("Exporting") and screen.contains("so far, in 10 tries")

  finished = editor.wait_for_exports()
  expect finished.contains("Exported to exports/wall-1. 15 short: only 5 of 20")
  expect not finished.contains("Exporting") and not finished.contains("Sampling")
}

test "what's typed during a long export is saved, and isn't in that export"
    with Clock = slow_clock() {
  var editor = open(long_search)
  expect editor.press("{ctrl_x}Now {ctrl_x}{ctrl_x}then ").contains("Now then Take")
  editor.session.advance(1s)
  expect editor.press("").contains("Exporting")
  expect io.read_text("wall.txt") == "Now then {long_search}"

  expect editor.wait_for_exports().contains("Exported to exports/wall-3.")
  for index, start in ["", "Now ", "Now "] {
    folder: Path = "exports/wall-{index + 1}"
    expect io.read_text("{folder}/exercise.txt") == start + long_search
    expect io.read_text("{folder}/questions/1.txt").contains("\n{start}Take ")
  }

  editor.app.sample_more()
  expect editor.app.samples is :search(search)
    and search.batch.exercise.question.printed(["1"], []) == "Now then Take 1."
}

test "an empty exercise points to the help, which fits a small screen and takes no typing" {
  var editor = open("", (80, 24))
  expect editor.press("").contains("Type a question")

  screen = editor.press("{f1}abc")
  expect screen.contains("In the question") and screen.contains("saved as you type")
  expect screen.contains("with its own round or gap") and screen.contains("Answers are parts")
  expect screen.contains("prints step d, and later lines use that")
  expect screen.contains("round it only if it's printed") and not screen.contains("…")
  expect not editor.press(escape).contains("In the question") and editor.app.document.text() == ""
}

test "a limit isn't lost after a note that ends in a word processor's line break" {
  text = `{x = 1 to 9}` + "\n---\nanswer y = x\n# Keep it large\u{b}limit x > 7"
  expect open("").press(pasted(text)).contains("only 2 of 20")
}

test "whatever starts a line on the screen starts one in the exercise, however it got there" {
  breaks = List
    .filled_by(0x10000, code => u32(code))
    .filter_map(code => Char.of(code))
    .filter(char => tui.wrap([tui.Run { text: "a{char}b" }], 80).size > 1)
  expect breaks.has('\n')
  for char in breaks {
    text = [`{x = 1 to 9}`, "---", "answer y = x", "# A note", "limit x > 7"].join("{char}")
    io.save("wall.txt", text)
    expect open(storage.load("wall.txt")).press("").contains("only 2 of 20")
    expect open("").press(pasted(text)).contains("only 2 of 20")

    // A control character that's typed is a key, and not text.
    if Int(char) >= 0xa0 { expect open("").press(text).contains("only 2 of 20") }
  }
}

test "Ctrl-Z undoes while she's looking at the samples" {
  var editor = open(wall_example)
  _ = editor.press("a{tab}{ctrl_z}")
  expect editor.app.document.text() == wall_example
}

// After an edit and these keys: whether the help is shown, the text, and whether the editor quit.
fn after_an_edit(keys: Str) -> (Bool, Text, Bool) {
  var editor = open("8 cm. {wall_example}")
  screen = editor.press("A {keys}")
  (screen.contains("In the question"), editor.app.document.text(), editor.session.has_quit())
}

test "a command does the same wherever the focus is" {
  keys = each(ctrl_z, "{ctrl_z}{alt_z}", ctrl_r, f1, ctrl_q)
  tabs = tab.repeat(each(1..=3))
  expect after_an_edit("{tabs}{keys}") == after_an_edit(keys)
}

const flux = """
  A wall is 20 cm thick. Find the flux.
  ---
  answer q = 0.72 * 50 / (20 / 100) [W/m²]
  versions 3
  """

test "a range that no answer uses is named, before and after it's exported" {
  var editor = open(flux, (80, 24))
  expect not editor.press("").contains("No answer uses")
  expect editor.press(ctrl_r).contains("No answer uses x1")

  screen = editor.press(ctrl_x)
  expect screen.contains("Exported to exports/wall-1.") and screen.contains("No answer uses x1")
  key = io.read_text("exports/wall-1/key.txt")
  expect key.count("180 W/m²  Right answer") == 3 and not key.contains("No answer")
  expect editor.press(down).contains("No answer uses x1")
}

test "only an answer counts as using a range, directly or through a step" {
  text = after_ctrl_r(flux, 1)
  with_step = text.replace("answer", "let d = x1 / 100\nanswer")
  unused = each("{text}\nlimit x1 > 0", "{text}\nmistake m: x1", with_step)
  expect open(unused, (80, 24)).press("").contains("No answer uses x1")

  used = each(text.replace("(20", "(x1"), with_step.replace("20 / 100", "d"))
  screen = open(used, (80, 24)).press("")
  expect screen.contains("3 of 3 versions") and not screen.contains("No answer uses")
}

test "printing a step isn't a use, and a # line is a note only below the dashes" {
  text = """
    # Week 3
    Take \{a = 1 to 3} and \{b = 1 to 3}, or \{D}.
    ---
    # not printed
    let D = 2 * b
    answer y = a
    versions 1
    """

  expect open(text).press(ctrl_x).contains("No answer uses b\n")
  page = io.read_text("exports/wall-1/questions/1.txt")
  expect page.lines()[2] == "# Week 3" and not page.contains("not printed")
}

test "neither example has an unused range, and nor does a single value count as one" {
  text = each(
    wall_example,
    parts_example,
    `{g = 9.81}. ` + wall_example,
    `{g = 1 to 4 step 5}. ` + wall_example,
  )
  screen = open(text, (80, 24)).press("")
  expect screen.contains("30 of 30 versions") and not screen.contains("No answer uses")
}

type Keyword = let | answer | limit | mistake

// A line whose formula adds two of the names above it.
data Line { keyword: Keyword, left: u8, right: u8 }
type FewLines = List<Line> where it.size <= 6

fn statements_for(lines: [Line], ranges: [Text]) -> Text {
  var names = copy ranges, statements = ""
  for index, line in lines {
    sum = "{names[Int(line.left) % names.size]} + {names[Int(line.right) % names.size]}"
    statements.add(match line.keyword {
      :let | :answer => "{line.keyword.name} s{index} = {sum}\n"
      :limit => "limit {sum} > 0\n"
      :mistake => "mistake m{index}: -({sum})\n"
    })

    if line.keyword is :let | :answer { names.push("s{index}") }
  }

  statements
}

fn answers_at(text: Str, values: [Text]) -> List<Text> {
  Version.work_out(Exercise.parse(text), values).parts.map(results => results.answer.rounded.text)
}

test "the screen names just the ranges that can change while every answer stays the same" (
  lines: FewLines,
) {
  ranges: List<Text> = ["a", "b", "c", "d"]
  question = ranges.map(name => "\{{name} = 1 to 2}").join(", ")
  statements = statements_for(lines, ranges)

  // A mistake that's carried may cancel out, and has no effect on the right answers.
  text = "{question}\n---\n{statements}answer y = 1"
  without_mistakes = text.replace("mistake", "# mistake")
  answers = answers_at(without_mistakes, ["1", "1", "1", "1"])
  var idle = List<Text>()
  for changed in ranges {
    values: List<Text> = ranges.map(name => if name == changed { "2" } else { "1" })
    if answers_at(without_mistakes, values) == answers { idle.push(changed) }
  }

  notice = open(text).press("").lines().first_where(row => row.contains("No answer uses"))
  expect notice?.trim() == if idle.is_empty() { none } else { "No answer uses {idle.join(", ")}" }
}

test "many unused ranges are all named, unless they'd leave no room for the text" {
  (count, last) = each((100, "x98, x99\n"), (1000, "…\n"))
  question = List.filled_by(count, index => "\{x{index} = 1 to 2}").join(", ")
  screen = open("{question}\n---\nanswer y = 1", (80, 24)).press(ctrl_x)
  expect screen.contains(`{x0 = 1 to 2}`) and screen.contains("Exported to")
  expect screen.contains("No answer uses x0, x1, ") and screen.contains("{last}f1 help")
}
