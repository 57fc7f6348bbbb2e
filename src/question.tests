import ./helpers { finished, pipe_exercise, refusal }
import ./number { Number }

fn values_of(range_text: Str) -> List<Text> {
  range = Question.parse("\{x = {range_text}}").ranges[0]
  List.filled_by(range.size(), index => range.printed(index))
}

fn problem_in(text: Str) -> Text {
  _ = Question.parse(text) catch e { return "{e.offset}: {e.message}" }
  "none"
}

test "a range steps by its last decimal place, unless it has a step" {
  expect values_of("8 to 11") == ["8", "9", "10", "11"]
  expect values_of("-0.1 to 0.1") == ["-0.1", "0.0", "0.1"]
  expect values_of("1 to 2 step 0.25") == ["1.00", "1.25", "1.50", "1.75", "2.00"]
  expect values_of("9.81") == ["9.81"]
}

test "a range never passes its end" { expect values_of("10 to 24 step 5") == ["10", "15", "20"] }

test "the widest range can be printed at both ends" {
  range = Question.parse(`{x = -999999999999999999 to 999999999999999999}`).ranges[0]
  expect range.printed(0) == "-999999999999999999"
  expect range.printed(range.size() - 1) == "999999999999999999"
}

test "values go where their ranges were, and can be repeated" {
  question = Question.parse(`A {L = 1 to 9} cm wall at {ΔT = 5 to 9} °C. Is {L} in {{cm}}?` + "\n")
  expect question.names() == ["L", "ΔT"]
  expect question.printed(["3", "7"], []) == `A 3 cm wall at 7 °C. Is 3 in {cm}?`
}

test "a slip is explained where it is" {
  expect problem_in(`a {L} b`) == `3: give L a range, as in {L = 10 to 20}`
  expect problem_in(`{L = 1} {L = 2}`) == "9: L is already defined"
  expect problem_in(`{pi = 3}`) == "1: pi is a built-in name"
  expect problem_in(`{L = 2 to 1}`) == "4: a range starts with its lowest value"
  expect problem_in(`{L = 1 to 2 step 0}`) == "4: a step has to be above 0"
  expect problem_in(`{L = 1 to 2 cm}`).starts_with("12: expected }")
  expect problem_in(`{L = 0.000000001 to 1000000000}`).contains("more than 18 digits")
  expect problem_in("\{L = 0.{"0".repeat(6000)}1}").contains("up to 18 digits")
  expect problem_in(`a } b`).starts_with("2: this } closes nothing")
}

test "a range can't run into a neighboring number" {
  text = each(`2{a = 1}`, `{a = 1}0`, `0.{a = 1}`, `{a = 1}.5`, `{a = 1}{b = 2}`, `{a = 1}.{a}`)
  expect problem_in(text).contains("part of the number beside it")
  expect problem_in(`It's {a = 1}. Or {a}.`) == "none"
}

test "a range can't follow a thousands comma or a minus sign, or be part of an exponent" {
  expect problem_in(`1,{P = 200 to 900}`).starts_with("2: students would read")
  expect problem_in(`at -{T = 5 to 9}`).starts_with("4: students would read")
  expect problem_in(`{x1 = 4.26 to 7.08 step 0.01}e-{x2 = 6 to 10 step 1}`)
    .starts_with("0: students")
  expect problem_in(`{T = 5 to 9}, not -{T}`).starts_with("19: students would read")
}

test "a range is refused if any of its values would be misread" {
  expect problem_in(each(`1 {a = 1 to 100}`, `1 {a = 999.5 to 2000}`, `T{a = -1 to 9}`)) != "none"
  expect problem_in(each(`1 {a = 1 to 99.9}`, `1 {a = 1000 to 2000}`, `T{a = 0 to 9}`)) == "none"
}

test "a step is refused where students would misread any number" {
  start = each(`-{D}`, `1,{D}`, `{D}0`, `{D}e-8`, `{D}.{F}`, `{D}{a = 1}`, `{D} 1/2`)
  expect refusal("{start} {pipe_exercise}").starts_with("1: students would read this")
}

test "a version is rejected just if its own number would be misread" {
  (question, misread) = each(
    (`{D}, ({D})² and 5 - {D}`, ""),
    (`{D} and {D}²`, "-5.00 2.00e9"),
    (`T{D}`, "-5.00"),
    (`1 {D}`, "250"),
    (`{a = 1} {D}`, "250"),
  )

  for number in ["5.00", "-5.00", "250", "2500", "2.00e9"] {
    search = finished("{question}\n---\nlet D = {number}\nanswer y = 1")
    expect search.batch.versions.is_empty() == misread.words().has(number)
    for reason in search.reasons {
      expect reason.title == "D would be misread"
      expect reason.examples[0].rejection.details(search.batch.exercise).contains(number)
    }
  }
}

test "neither a range nor a step can be the whole part of a mixed number" {
  after = each(
    "\u{a0}½",
    "\u{2009}½",
    "\u{202f}½",
    "\u{2003}½",
    "\t½",
    "  ½",
    "¹\u{2044}₂",
    " ¹\u{2044}₂",
    "-1/2",
    "-½",
    "\u{2011}1/2",
    "\u{2011}½",
  )

  (value, line) = each((`{d = 2}`, ""), (`{d}`, "let d = 2\n"))
  expect refusal("A pipe is {value}{after} in across.\n---\n{line}answer r = d / 2")
    .starts_with("1: students would read this")
}

test "a range can still have a fraction taken from it, be in one, or have a unit" {
  question = each(`{d = 2} - 1/2`, `2 {d = 2}/8`, `{d = 2}-inch`, `{d = 2} m²`)
  expect refusal("A pipe is {question} across.\n---\nanswer r = d / 2") == "none"
}

test "a range is judged by its ends, and a printed step by each of its numbers" {
  for range in ["-200 to -100", "-5 to 99"] {
    expect refusal("Bin 1 \{a = {range}}.\n---\nanswer y = a") == "none"
  }

  for range in ["-5 to 100", "50 to 1050 step 1000"] {
    expect refusal("Bin 1 \{a = {range}}.\n---\nanswer y = a").starts_with("1: students would read")
  }

  statements = "let D = a\nanswer y = a\nversions 3"
  search = finished(`Bin 1 {D}, from {a = 50 to 1050 step 500}.` + "\n---\n{statements}")
  expect search.batch.versions.map(kept => kept.values[0]).sorted() == ["1050", "50"]
  [reason] = search.reasons else panic("there should be one reason")
  expect reason.title == "D would be misread" and reason.examples[0].values == ["550"]
}

// The whole of the number that starts here, read as widely as a student might.
fn number_from(text: Str, start: Size) -> Str {
  var input = scan.new(text[start..])
  follows_term = text[..start].bytes.last() is some(last) and (last.is_digit() or last.is_letter())
  if not follows_term { _ = input.eat("-") }
  digits = ascii_set("0123456789")
  _ = input.eat(".")
  if input.eat_while(digits).is_empty() { return "" }

  loop {
    joint = ["e-", "e+", "e", ".e-", ".e+", ".e", ".", ",", " "].first_where(joint => {
      input.rest.strip_prefix(joint) is some(rest)
        and (if joint == " " { rest.skip(0, digits) == 3 } else { rest.skip(0, digits) > 0 })
    }) else return text[start..][..input.offset()]

    _ = input.eat(joint)
    input.skip_while(digits)
  }
}

// Where each number starts, and its text.
fn numbers_in(text: Str) -> List<(Size, Text)> {
  var numbers = List<(Size, Text)>(), at: Size = 0
  while at < text.size {
    number = number_from(text, at)
    if not number.is_empty() { numbers.push((at, number)) }
    at += max(number.size, 1)
  }

  numbers
}

test "whatever stands beside a range that's accepted, a student reads just its value" {
  bits = ["", "1", "500", ".", ",", " ", "-", "+", "e", "x"]
  sides = bits.flat_map(a => bits.flat_map(b => bits.map(c => "{a}{b}{c}")))
  var accepted = 0
  for side in sides {
    for (before, after) in [(side[..], ""), ("", side[..]), (side[..], " m"), ("at ", side[..])] {
      for value in ["7", "-7", "277", "2.5"] {
        question = Question.parse("({before}\{a = {value}}{after})") catch _ { continue }
        expect numbers_in(question.printed([value], [])).has((before.size + 1, value))
        accepted += 1
      }
    }
  }

  expect accepted > 8000
}

type Variable = t | ti | t2 | t_2
type Part = words(Text) | range(Variable)

test "each name's value is printed wherever she named it" (parts: List<Part>) {
  var typed = "[", expected = "[", defined = List<Variable>()
  for part in parts {
    match part {
      :words(words) => {
        typed.add(words.replace(`{`, `{{`).replace(`}`, `}}`))
        expected.add(words)
      }
      :range(variable) => {
        definition = if defined.has(variable) { "" } else { " = {Int(variable)}" }
        typed.add("<\{ {variable.name}{definition} }>")
        expected.add("<{Int(variable)}>")
        defined.push_unique(variable)
      }
    }
  }

  question = Question.parse("{typed}]")
  expect question.names() == defined.map(variable => "{variable.name}")
  expect question.printed(question.ranges.map(range => range.printed(0)), []) == "{expected}]"
}

test "a range with negative values can't be raised to a power without brackets" {
  expect problem_in(each(`{a = -3 to 3}²`, `{a = -3}^2`)).starts_with("0: students would read")
  expect problem_in(each(`({a = -3 to 3})²`, `{a = 0 to 3}²`, `{a = -3} m²`)) == "none"
}

// What a student gets for a sum in which a is `value`, or none if it isn't a sum or has no result.
fn worked_out(sum: Str, value: Str) -> Text? {
  {
    as_typed = sum.replace("²", "^2").replace("⁻¹", "^-1")
    var input = scan.new(as_typed)
    read = formula.read(edit input, ["a"])
    input.expect_end()
    rounding.round(read.evaluate([try Number.parse(value)]), :figures(6)).text
  } catch _ {
    return none
  }
}

test "a sum in a question comes to the same with a value printed in it as with its name" {
  bits = ["", "2", " ", "+", "-", "*", "/", "^", "²", "⁻¹"]
  sides = bits.flat_map(a => bits.flat_map(b => bits.map(c => "{a}{b}{c}")))
  var compared = 0
  for side in sides {
    for (before, after) in [
      (side[..], ""),
      ("", side[..]),
      ("2^", side[..]),
      ("(", "){side}"[..]),
    ] {
      for value in ["3", "-3"] {
        meant = worked_out("{before}(a){after}", value) else continue
        question = Question.parse("{before}\{a = {value}}{after}") catch _ { continue }
        expect worked_out(question.printed([value], []), value) == meant
        compared += 1
      }
    }
  }

  expect compared > 500
}
