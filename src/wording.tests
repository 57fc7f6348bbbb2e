import ./helpers { exercise_with, key, three_parts }
import ./version { Version }

test "the key sets each result beside its cause" {
  exercise = exercise_with("answer y = a * b [m²]\nmistake Added: a + b\nmistake Divided: a / b")
  version = Version.work_out(exercise, ["30", "4.0"])
  expect named_values(exercise, version.values, version.steps) == "a=30, b=4.0"
  expect key_lines(exercise.parts[0], version.parts[0])
    == [" 120 m²  Right answer", "34.0 m²  Wrong: Added", "7.50 m²  Wrong: Divided"]
}

test "the key says when two mistakes can't be told apart" {
  exercise = exercise_with("answer y = a\nmistake Added: a + b\nmistake Multiplied: a * b")
  expect key_lines(exercise.parts[0], Version.work_out(exercise, ["2", "2"]).parts[0])[1..] == [
    `4.00  Wrong: Added (or "Multiplied", too close to tell)`,
    `4.00  Wrong: Multiplied (or "Added", too close to tell)`,
  ]
}

test "the note on lookalikes says where a carried one came from" {
  again = "mistake Forgot the area: (Ti - To) * k / (L / 100)\n"
  lines =
    key(three_parts.replace("let drop", "{again}let drop")).lines().map(line => copy line.trim())
  expect lines.has(
    `216 W  Wrong: Forgot the area (or "Forgot the area" carried from (a), too close to tell)`
  )

  expect lines.has(
    `216 W  Wrong, carried from (a): Forgot the area (or "Forgot the area", too close to tell)`
  )

  expect Exercise.parse(three_parts.replace("answer Q", "{again}answer Q")) fails _
}

test "a result from rounded answers is listed as also right, and lines up with the others" {
  exercise = exercise_with("answer y = a, round 0 places\nanswer z = 1 - y [m]\nmistake m: b")
  expect key_lines(exercise.parts[1], Version.work_out(exercise, ["1.6", "5"]).parts[1]) == [
    "-0.600 m  Right answer",
    " -1.00 m  Also right, from rounded answers",
    "  5.00 m  Wrong: m",
  ]
}
