// Turns a plain number in the question into a range. The text may be half written, so nothing here
// relies on parsing it.
import unicode
import ./exercise { find_divider }
import ./question { Decimal, decimal_text }

pub data Span { start: Size, end: Size }

// `name_end` is where the new name ends, in the text after the change.
pub data Change { span: Span, replacement: Text, name_end: Size }

pub table Refusal | message: Str {
  no_number       | "There's no plain number in the question to turn into a range."
  unreadable      | "Write that number with up to 18 digits and no commas first."
}

const number_bytes = ascii_set("0123456789.,")

// Changes the number at the cursor, or else the next one, or else the last.
pub fn propose(text: Str, cursor: Size) -> Change {
  numbers = plain_numbers(text[..find_divider(text) else text.size])
  span = numbers.first_where(number => number.end >= cursor)
    else numbers.last()
    else fail Refusal.no_number
  value = Decimal.parse(text[span.start..span.end].replace("−", "-")) else fail Refusal.unreadable

  opening = "\{{unused_name(text)}"
  Change {
    span,
    replacement: "{opening} = {range_around(value)}}",
    name_end: span.start + opening.size,
  }
}

// Returns where each range is, with its braces. One that isn't closed runs to the end.
pub fn range_spans(question: Str) -> List<Span> {
  var spans = List<Span>(), at: Size = 0
  while question[at..].find('{') is some(distance) {
    start = at + distance
    if question[start..].starts_with(`{{`) {
      at = start + 2
    } else {
      at = min(start + question[start..].find_or_end('}') + 1, question.size)
      spans.push(Span { start, end: at })
    }
  }

  spans
}

// Leaves out the numbers inside ranges, and those in words such as CO2 and m^2.
fn plain_numbers(question: Str) -> List<Span> {
  ranges = range_spans(question)
  var numbers = List<Span>(), at: Size = 0
  while question[at..].find_in(number_bytes) is some(distance) {
    start = at + distance
    at = question.skip(start, number_bytes)

    // A full stop or a comma at the end is punctuation.
    digits = unicode.split_suffix_where(question[start..at], char => char is '.' | ',').0
    is_in_range = ranges.any(range => range.start <= start < range.end)
    if not digits.is_empty() and not is_in_range and not ends_in_word(question[..start]) {
      numbers.push(Span { start: start - sign_size(question[..start]), end: start + digits.size })
    }
  }

  numbers
}

fn ends_in_word(text: Str) -> Bool {
  (_, ending) = unicode.split_suffix_where(text, char => {
    unicode.is_letter(char) or char is '0'..='9' | '_' | '^' | '}'
  })

  not ending.is_empty()
}

// The size of the minus sign at the end of `before`, or 0. In 5-10 the dash isn't a sign.
fn sign_size(before: Str) -> Size {
  rest = before.strip_suffix("-") else before.strip_suffix("−") else return 0
  if ends_in_word(rest) { 0 } else { before.size - rest.size }
}

fn unused_name(text: Str) -> Text {
  var number = 1
  while text.contains("x{number}") { number += 1 }
  "x{number}"
}

// About a quarter either way, keeping the number's sign and how round it is.
fn range_around(value: Decimal) -> Text {
  var step = 1
  while value.places == 0 and value.units.abs() / step >= 100 and value.units / step % 10 == 0 {
    step *= 10
  }

  spread = max(value.units.abs() / step / 4, 1) * step
  low = if value.units > 0 { max(value.units - spread, step) } else { value.units - spread }
  high = if value.units < 0 { min(value.units + spread, -step) } else { value.units + spread }
  places = value.places
  "{decimal_text(low, places)} to {decimal_text(high, places)} step {decimal_text(step, places)}"
}
