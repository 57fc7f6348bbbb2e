// Turns a plain number in the question into a range. The text may be half written, so nothing here
// relies on parsing it.
import unicode
import ./exercise { find_divider }
import ./question { Decimal, Range, Units, decimal_text }
import ./reading

pub data Span { start: Size, end: Size }

// `name_end` is where the new name ends, in the text after the change.
pub data Change { span: Span, replacement: Text, name_end: Size }

pub table Refusal | message: Str {
  no_number       | "There's no plain number in the question to turn into a range."
  unreadable      | "Write that number with up to 18 digits and no commas first."
  part_of_number  | "A range there would be read as part of a longer number. Write 5e-8 as 5 × 10^-8."
}

const number_bytes = ascii_set("0123456789.,")

// Changes the number at the cursor, or else the next one, or else the last.
pub fn propose(text: Str, cursor: Size) -> Change {
  question = question_in(text)
  numbers = plain_numbers(question)
  span = numbers.first_where(number => number.end >= cursor)
    else numbers.last()
    else fail Refusal.no_number
  written = text[span.start..span.end].replace("−", "-").replace("–", "-")
  value = Decimal.parse(written) else fail Refusal.unreadable
  range = range_around(value, unused_name(text)) else fail Refusal.unreadable
  if range.can_be_misread(question[..span.start], question[span.end..]) {
    fail Refusal.part_of_number
  }

  opening = "\{{range.name}"
  Change {
    span,
    replacement: "{opening} = {definition(range)}}",
    name_end: span.start + opening.size,
  }
}

// Returns a cursor just past the number that was refused, with all of its parts, so that `propose`
// takes the following one. If none follows, the cursor stays where it is.
pub fn cursor_after_refusal(text: Str, cursor: Size) -> Size {
  question = question_in(text)
  numbers = plain_numbers(question).filter(number => number.end >= cursor)
  for index in 1..numbers.size {
    (end, next) = (numbers[index - 1].end, numbers[index].start)
    if reading.joins_digits(question[end..next], question[next..]) { continue }

    // A cursor at the very end of a number is still at that number.
    following = unicode.graphemes(question[end..]).first() else panic("a number follows")
    return end + following.size
  }

  cursor
}

fn question_in(text: Str) -> Str { text[..find_divider(text) else text.size] }

// Returns where each range is, with its braces. One that isn't closed runs to the end.
pub fn range_spans(question: Str) -> List<Span> {
  var spans = List<Span>(), at: Size = 0
  while question[at..].find('{') is some(distance) {
    start = at + distance
    if question[start..].starts_with(`{{`) {
      at = start + 2
    } else {
      at = min(start + question[start..].find_or_end('}') + 1, question.size)
      spans.push(Span { start, end: at })
    }
  }

  spans
}

// Leaves out the numbers inside ranges, those in words such as CO2, m^2 and s^-1, and a 10 that has
// a power.
fn plain_numbers(question: Str) -> List<Span> {
  ranges = range_spans(question)
  var numbers = List<Span>(), at: Size = 0
  while question[at..].find_in(number_bytes) is some(distance) {
    start = at + distance
    at = question.skip(start, number_bytes)

    // A full stop or a comma at the end is punctuation.
    digits = unicode.split_suffix_where(question[start..at], char => char is '.' | ',').0
    is_in_range = ranges.any(range => range.start <= start < range.end)
    is_power_of_ten = question[start..at] == "10" and reading.starts_with_power(question[at..])
    if digits.is_empty() or is_in_range or is_power_of_ten { continue }

    span = Span { start: start - sign_size(question[..start]), end: start + digits.size }
    if not ends_in_word(question[..span.start]) { numbers.push(span) }
  }

  numbers
}

fn ends_in_word(text: Str) -> Bool {
  (_, ending) = unicode.split_suffix_where(text, char => {
    unicode.is_letter(char) or char is '0'..='9' | '_' | '^' | '}'
  })

  not ending.is_empty()
}

// The size of the minus sign at the end of `before`, or 0. In 5-10 the dash isn't a sign.
fn sign_size(before: Str) -> Size {
  rest = before.strip_suffix("-")
    else before.strip_suffix("−")
    else before.strip_suffix("–")
    else return 0
  if reading.can_precede_sign(rest) { before.size - rest.size } else { 0 }
}

fn unused_name(text: Str) -> Text {
  var number = 1
  while text.contains("x{number}") { number += 1 }
  "x{number}"
}

// About a quarter either way, keeping the number's sign and how round it is. Returns none if
// an end would have too many digits.
fn range_around(value: Decimal, name: Str) -> Range? {
  var step = 1
  while value.places == 0 and value.units.abs() / step >= 100 and value.units / step % 10 == 0 {
    step *= 10
  }

  spread = max(value.units.abs() / step / 4, 1) * step
  low = if value.units > 0 { max(value.units - spread, step) } else { value.units - spread }
  high = if value.units < 0 { min(value.units + spread, -step) } else { value.units + spread }
  Range { name, low: try Units.of(low), high: try Units.of(high), step, places: value.places }
}

fn definition(range: Range) -> Text {
  places = range.places
  "{decimal_text(range.low, places)} to {decimal_text(range.high, places)} step {decimal_text(range.step, places)}"
}
