// What the tests of several modules share.
import scan
import ./document { Document }
import ./exercise { Exercise }
import ./handout { File }
import ./number { Number }
import ./search { Search, max_tries }
import ./storage { Places }
import ./version { Version }

pub const wall_example: Str = embed "../examples/wall.txt"
pub const parts_example: Str = embed "../examples/parts.txt"

// One version, which prints the steps F and D.
pub const pipe_exercise = """
  A pipe of radius \{r = 20} mm has \{t = 15} mm of insulation, so its outer diameter is \{D} mm. Its surface is at \{Ts = 45} °C, in air at \{Ta = 22} °C (\{F} °F), and h is \{h = 8} W/(m²·K). What heat does it lose per metre?
  ---
  let F = Ta * 9 / 5 + 32, round 0 places
  let D = 2 * (r + t)
  answer q = h * pi * D / 1000 * (Ts - Ta) [W/m]
  mistake Used the bare pipe: h * pi * 2 * r / 1000 * (Ts - Ta)
  versions 1

  """

// One version, in which (b) goes on from (a), and (c) from (b).
pub const three_parts = """
  A wall is \{L = 35} cm thick, has an area of \{A = 4.0} m² and conducts \{k = 0.72} W/(m·K). Its faces are at \{Ti = 120} °C and \{To = 15} °C. Find (a) its resistance, (b) the heat loss and (c) the temperature \{x = 10} cm from the hot face.
  ---
  answer R = L / 100 / (k * A) [K/W], round 2 figures
  mistake Left the thickness in cm: L / (k * A)
  mistake Forgot the area: L / 100 / k
  answer Q = (Ti - To) / R [W]
  mistake Added the temperatures: (Ti + To) / R
  let drop = Q * x / 100 / (k * A)
  answer T = Ti - drop [°C], round 1 place, gap 0.5
  mistake Began at the cold face: To + drop
  versions 1

  """

// D is 70.4 before it's rounded.
pub const coarse_step = `Take {r = 35.2}, or {D} across.` + "\n---\nlet D = 2 * r, round 0 places\n"

// Once it's rounded, y can be far from a.
pub const coarse_answer = "answer y = a, round 0 places\n"

pub fn number(text: Str) -> Number { Number.parse(text) else panic("{text} isn't a number") }

// The line and the message of the first problem in the text, or "none".
pub fn refusal(text: Str) -> Text {
  _ = Exercise.parse(text) catch e { return "{scan.position(text, e.offset).line}: {e.message}" }
  "none"
}

// An exercise with these statements, whose question has the two values a and b.
pub fn exercise_with(statements: Str) -> Exercise {
  Exercise.parse(`{a = 0} {b = 0}` + "\n---\n{statements}")
}

// Works out the version of these statements in which a and b have these values.
pub fn work_out(statements: Str, a: Str, b: Str = "0") -> Version {
  Version.work_out(exercise_with(statements), [a, b])
}

// The title of the reason that these values are rejected for, or "kept".
pub fn verdict_on(exercise: Exercise, values: [Text]) -> Text {
  _ = Version.work_out(exercise, values) catch reason { return reason.title(exercise) }
  "kept"
}

pub fn verdict(statements: Str, a: Str, b: Str = "0") -> Text {
  verdict_on(exercise_with(statements), [a, b])
}

pub fn is_kept(statements: Str, a: Str, b: Str = "0") -> Bool {
  verdict(statements, a, b) == "kept"
}

// The search for this exercise's versions, run to its end.
pub fn finished(text: Str) -> Search {
  var search = Search.new(Exercise.parse(text))
  search.advance(max_tries)
  search
}

// The first reason that the search finds to reject a sample, in short and in detail.
pub fn rejection(text: Str) -> (Text, Text)? {
  search = finished(text)
  reason = try search.reasons.first()
  (reason.title, reason.examples[0].rejection.details(search.batch.exercise))
}

// The pages, the key and the copy of the exercise, for a folder named squares-1.
pub fn files_for(text: Str) -> List<File> { handout.files("squares-1", finished(text), text) }

pub fn key(text: Str) -> Text {
  files = files_for(text)
  files[files.size - 2].text
}

// Each version's question, and the lines of its entry in the key.
pub fn exported(text: Str) -> List<(Text, List<Text>)> {
  files = files_for(text)
  entries = files[files.size - 2].text.split_text("\n\n").list()[1..]
  List.filled_by(entries.size, index => {
    (copy files[index].text.lines()[2], entries[index].lines().map(line => copy line))
  })
}

pub fn places() -> Places { Places { file: "wall.txt", folder: ".", exports: "exports" } }

// Replaces all of the text, as one edit.
pub fn retype(edit document: Document, text: Str) {
  document.area.replace(0, document.text().size, text, 0)
}
