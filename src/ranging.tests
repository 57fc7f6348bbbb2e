import ./question { Question }

// In both texts, | marks the cursor.
fn ranged(marked: Str) -> Text {
  var text = marked.replace("|", "")
  change = propose(text, marked.find_or_end('|'))
  text = text[..change.span.start] + change.replacement + text[change.span.end..]
  text.insert(change.name_end, "|")
  text
}

test "a number becomes a range around itself, as round as it was" {
  expect ranged("0.2|0 m") == `{x1| = 0.15 to 0.25 step 0.01} m`
  expect ranged("1200| W") == `{x1| = 900 to 1500 step 100} W`
  expect ranged("|20.") == `{x1| = 15 to 25 step 1}.`
  expect ranged("|1, so") == `{x1| = 1 to 2 step 1}, so`
}

test "a minus sign goes into the range, and a dash doesn't" {
  expect ranged(each("at -8| °C", "at −8| °C", "at –8| °C")) == `at {x1| = -10 to -6 step 1} °C`
  expect ranged("5-8|") == `5-{x1| = 6 to 10 step 1}`
  expect ranged("(x)-8|") == `(x)-{x1| = 6 to 10 step 1}`
}

test "it takes the next number, or else the last" {
  expect ranged("4 a|nd 8") == `4 and {x1| = 6 to 10 step 1}`
  expect ranged("4 and 8\n---\nlimit x1 < 5|")
    == `4 and {x2| = 6 to 10 step 1}` + "\n---\nlimit x1 < 5"
}

test "numbers in ranges and words are left alone" {
  expect ranged(`|CO2 in m^2, {x1 = 1 to 4}.`) fails :no_number
  expect ranged("1,2|00 W") fails :unreadable
}

test "no part of a number with an exponent or a group of digits becomes a range" {
  expect ranged(
    each("|5.67e-8", "5.67e-|8", "5.67E+|8", "|5e8", "|12 500", "12 |500", "|2 1/2")
  ) fails :part_of_number
  expect ranged("|5.67 × 10^-8") == `{x1| = 4.26 to 7.08 step 0.01} × 10^-8`
  expect ranged("|in s^-1") fails :no_number
}

test "the whole part of a mixed number doesn't become a range" {
  expect ranged(each("|2-1/2", "|2\u{a0}½", "|2¹\u{2044}₂", "|10¹\u{2044}₂")) fails :part_of_number
}

test "a refusal leaves the cursor just past the number, or where it was if no other follows" {
  expect cursor_after_refusal("p 1,200 Pa, 20 cm", 0) == "p 1,200 ".size
  cursor = each(0, 9, 20)
  expect cursor_after_refusal("s 5.67e-8\n---\nlet a = 2", cursor) == cursor
}

test "a number is refused if its range would pass 18 digits" {
  expect ranged("|900000000000000000") fails :unreadable
}

test "pressing it again and again never spoils a question" {
  bits = ["", "5", "90", "500", ".", ",", " ", "-", "e", "^", `{{`, `}}`]
  var changes = 0
  for start in bits.flat_map(a => bits.flat_map(b => bits.map(c => "{a}{b}{c}"))) {
    var text = "{start}8{start}"
    for cursor in [text.size, 0, 0] {
      change = propose(text, cursor) catch _ { continue }
      text = text[..change.span.start] + change.replacement + text[change.span.end..]
      expect Question.parse(text) succeeds
      changes += 1
    }
  }

  expect changes > 1000
}

test "the range can be read, and has the number that it came from" (units: i16, places: u8) {
  number = decimal_text(units, places % 4)
  range = Question.parse(ranged("at {number}|.").replace("|", "")).ranges[0]
  expect range.printed((units - range.low) / range.step) == number
}

test "any text can be searched for a number" (text: Text, cursor: u8) {
  at = text.first_bytes(cursor).size
  expect at <= cursor_after_refusal(text, at) <= text.size
  change = propose(text, at) catch _ { return }
  expect text[change.span.start..change.span.end].bytes.any(byte => byte.is_digit())
}
