// The cases that questions with parts were asked for with, from the text to the key.
import ./exercise { Exercise }
import ./helpers { finished, key, parts_example, rejection }

const wall = """
  A wall is \{L = 35} cm thick, has an area of \{A = 4.0} m² and conducts \{k = 0.72} W/(m·K). Its faces are at \{Ti = 120} °C and \{To = 15} °C. Find (a) its resistance, (b) the heat loss and (c) the temperature \{x = 10} cm from the hot face.
  ---
  answer R = L / 100 / (k * A) [K/W], round 2 figures
  mistake Left the thickness in cm: L / (k * A)
  mistake Forgot the area: L / 100 / k
  answer Q = (Ti - To) / R [W]
  mistake Added the temperatures: (Ti + To) / R
  let drop = Q * x / 100 / (k * A)
  answer T = Ti - drop [°C], round 1 place, gap 0.5
  mistake Began at the cold face: To + drop
  versions 1

  """

test "each part lists its right results, its own mistakes and then the carried ones" {
  expect key(wall).lines()[2..].join("\n") == """
    (a) R is rounded to 2 significant figures, with a gap of 5%.
    (b) Q is rounded to 3 significant figures, with a gap of 5%.
    (c) T is rounded to 1 decimal place, with a gap of 0.5.

    Version 1: L=35, A=4.0, k=0.72, Ti=120, To=15, x=10
      (a) R
        0.12 K/W  Right answer
          12 K/W  Wrong: Left the thickness in cm
        0.49 K/W  Wrong: Forgot the area
      (b) Q
         864 W  Right answer
         875 W  Also right, from rounded answers
        1110 W  Wrong: Added the temperatures
        8.64 W  Wrong, carried from (a): Left the thickness in cm
         216 W  Wrong, carried from (a): Forgot the area
      (c) T
         90.0 °C  Right answer
         89.6 °C  Also right, from rounded answers
         45.0 °C  Wrong: Began at the cold face
        119.7 °C  Wrong, carried from (a): Left the thickness in cm
        112.5 °C  Wrong, carried from (a): Forgot the area
         81.4 °C  Wrong, carried from (b): Added the temperatures
    """
}

test "a carried mistake has to be beyond the gap from both right results" {
  title = `(c) Too close to "Added the temperatures", carried from (b)`
  start = "The mistake gives 81.4 °C (81.428571) and"
  expect rejection(wall.replace("gap 0.5", "gap 9"))
    == (title, "{start} the answer is 90.0 °C, within the gap of 9.")
  expect rejection(wall.replace("gap 0.5", "gap 8.3"))
    == (title, "{start} rounded answers give 89.6 °C (89.618056), within the gap of 8.3.")
  expect rejection(wall.replace("gap 0.5", "gap 8")) is none
}

test "a second way that prints the same isn't listed, and only a dependent part gets mistakes" {
  thinner = wall.replace("L = 35", "L = 25")
  expect key(thinner).lines().filter(line => line.contains("ight")).map(line => line.trim())
    == ["0.087 K/W  Right answer", "1210 W  Right answer", "78.0 °C  Right answer"]
  expect key("{thinner}answer D = Ti - To [K]").ends_with("  (d) D\n    105 K  Right answer\n")
  expect rejection("{thinner}answer D = Q * R [K]")?.0
    == `(d) Too close to "Left the thickness in cm", carried from (a)`
}

test "a sample that's rejected in one part leaves the set short" {
  text = wall.replace("To = 15", "To = 0 to 20 step 5").replace("versions 1", "versions 5")
  expect key(text).lines()[1].starts_with("1 short: only 4 of 5")
  expect key(text).count("\nVersion ") == 4 and not key(text).contains("To=0")
  expect rejection(text)?.0 == `(b) Too close to "Added the temperatures"`
}

test "a limit applies to the answers in the key, and not to the second way" {
  expect rejection("{wall}limit R > 0.12") == ("Breaks R > 0.12", "0.12 > 0.12 is false.")
  expect rejection("{wall}limit Q < 870") is none
}

test "the note on lookalikes says where a carried one came from" {
  again = "mistake Forgot the area: (Ti - To) * k / (L / 100)\n"
  lines = key(wall.replace("let drop", "{again}let drop")).lines().map(line => copy line.trim())
  expect lines.has(
    `216 W  Wrong: Forgot the area (or "Forgot the area" carried from (a), too close to tell)`
  )

  expect lines.has(
    `216 W  Wrong, carried from (a): Forgot the area (or "Forgot the area", too close to tell)`
  )

  expect Exercise.parse(wall.replace("answer Q", "{again}answer Q")) fails _
}

// The results in the key's entries, without the space that lines them up.
fn results_in_key(text: Str) -> List<Text> {
  key(text).lines().filter(line => line.starts_with("    ")).map(line => copy line.trim())
}

test "a mistake that's made from a rounded answer can't give the right answer" {
  text = """
    R is \{a = 3} / \{b = 20} K/W. The faces are at \{Ti = 80} and \{To = 20} °C.
    ---
    answer R = a / b [K/W], round 1 figure
    answer Q = (Ti - To) / R [W]
    mistake Forgot To: Ti / R
    versions 1
    """

  expect rejection(text)
    == (
      `(b) Too close to "Forgot To", from rounded answers`,
      "The mistake gives 400 W and the answer is 400 W, within the gap of 5%.",
    )

  expect results_in_key(text.replace("1 figure", "2 figures"))
    == ["0.15 K/W  Right answer", "400 W  Right answer", "533 W  Wrong: Forgot To"]
}

test "nor can a mistake that's rounded and then carried" {
  text = """
    Take \{a = 1.04} and \{b = 1.12}.
    ---
    answer x = a, round 1 place, gap 0
    mistake Used b: b
    answer y = 100 * x, gap 7
    versions 1
    """

  expect rejection(text)?.0 == `(b) Too close to "Used b", carried from (a), from rounded answers`
  expect results_in_key(text.replace("gap 7", "gap 5"))[2..] == [
    "104  Right answer",
    "100  Also right, from rounded answers",
    "112  Wrong, carried from (a): Used b",
  ]
}

// The values of the example's versions in set ZB5SCL.
const earlier_set = """
  35 4.0 0.72 120 28 6, 20 3.5 0.72 135 38 15, 20 2.0 0.72 130 25 8,
  20 5.5 0.72 120 26 7, 30 4.5 0.72 125 20 10, 40 3.5 0.72 145 36 15,
  40 3.0 0.72 100 21 13, 35 5.0 0.72 180 23 15, 30 5.5 0.72 175 6 11,
  30 5.5 0.72 130 28 10, 25 4.0 0.72 165 34 13, 30 4.5 0.72 135 6 5,
  25 3.0 0.72 140 5 7, 25 3.0 0.72 160 29 12, 30 3.0 0.72 160 19 7,
  40 2.0 0.72 135 15 6, 20 4.0 0.72 155 5 5, 30 5.0 0.72 80 34 14,
  30 3.5 0.72 175 9 10, 35 3.0 0.72 145 33 7, 20 5.0 0.72 140 30 5,
  30 2.0 0.72 100 6 13, 30 5.5 0.72 90 14 11, 35 3.5 0.72 180 22 13,
  20 5.5 0.72 145 19 8, 20 2.5 0.72 85 13 12, 30 2.0 0.72 145 12 11,
  35 4.5 0.72 105 25 15, 25 3.5 0.72 165 24 15, 30 5.5 0.72 180 33 8
  """

test "the example loses only the version where a mistake from a rounded answer is nearly right" {
  kept = finished(parts_example).batch.versions.map(version => version.values.join(" "))
  expect kept.size == 30
  for values in earlier_set.split(',') {
    expect kept.has(values.trim()) == (values.trim() != "25 3.0 0.72 140 5 7")
  }
}
