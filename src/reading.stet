// How a student reads a number that has other text beside it.
import unicode

const digits = ascii_set("0")

// Numbers of one shape are misread in the same places, and a plain one only where any would be.
pub table Shape | example: Str {
  plain         | "1"
  negative      | "-1"
  three_digits  | "100"
  scientific    | "1e9"
}

pub fn Shape.of(number: Str) -> Shape {
  if number.starts_with("-") { return :negative }
  if number.has('e') { return :scientific }
  if number.find_or_end('.') == 3 { :three_digits } else { :plain }
}

// Whether `value`, printed between these two parts of a question, would be read as some other
// number. The parts are as she typed them, and may have ranges of their own.
pub fn is_misread(before: Str, value: Str, after: Str) -> Bool {
  following = outline(after)
  is_changed_by(outline(before), outline(value))
    or continues_a_number(following)
    or is_split_by_power(outline(value), following)
    or starts_with_fraction(past_joint(after))
}

// Whether a dash that follows this part of a question would be a minus sign.
pub fn can_precede_sign(before: Str) -> Bool { not ends_in_term(outline(before)) }

// Whether this part of a question starts with ^ or a superscript, other than a fraction's.
pub fn starts_with_power(text: Str) -> Bool {
  text.chars.first() is some(char) and kind_of(char) is "^" | "²" and not starts_with_fraction(text)
}

// Whether the digits on both sides of `between` belong to one number, as in 5e-8, 12 500 and 2 3/4.
pub fn joins_digits(between: Str, after: Str) -> Bool {
  if outline(past_joint(between)).is_empty() and starts_with_fraction(after) { return true }

  match outline(between) {
    "" | "," | "/" | "e-" | "e+" | ".e-" | ".e+" => true
    " " => starts_with_group(outline(after))
    else => false
  }
}

fn is_changed_by(before: Str, value: Str) -> Bool {
  ["0", ".", "0,"].any(ending => before.ends_with(ending))
    or ["0e", "0e-", "0e+", "0.e", "0.e-", "0.e+"].any(ending => before.ends_with(ending))
    or before.ends_with("0 ") and starts_with_group(value)
    or before.strip_suffix("-") is some(rest) and not ends_in_term(rest)
    or value.starts_with("-") and ends_in_term(before)
}

fn continues_a_number(after: Str) -> Bool {
  ["0", ".0", ",0"].any(start => after.starts_with(start))
    or ["e0", "e-0", "e+0"].any(start => after.trim_prefix(".").starts_with(start))
    or after.strip_prefix(" ") is some(rest) and starts_with_group(rest)
}

// A power binds more tightly than a minus sign, so -3² isn't the square of -3. Nor is 1e9² that of
// 1e9.
fn is_split_by_power(value: Str, after: Str) -> Bool {
  (value.starts_with("-") or value.has('e')) and after.trim_start().chars.first() is some('^' | '²')
}

// A dash that follows a term is a hyphen or a subtraction, as in 5-8. Any other is a minus sign.
fn ends_in_term(text: Str) -> Bool { text.bytes.last() is some('0' | 'a' | 'e') }

// As after the space in 12 500.
fn starts_with_group(text: Str) -> Bool { text.skip(0, digits) == 3 }

// Skips what may join a whole number to its fraction, which is one hyphen or else any spaces. This
// can't use an outline, where a hyphen is like a minus sign and a thin space is like a comma.
fn past_joint(text: Str) -> Str {
  var rest = unicode.split_prefix_where(text, unicode.is_default_ignorable).1
  if rest.next_char() is some('-' | '\u{2010}' | '\u{2011}' | '\u{fe63}' | '\u{ff0d}') {
    return rest
  }

  unicode.split_prefix_where(text, char => {
    char == '\t' or unicode.category(char) is :space_separator or unicode.is_default_ignorable(char)
  }).1
}

// Whether this part of a question starts with a fraction. ²/4 isn't one, but a square that's
// divided.
fn starts_with_fraction(text: Str) -> Bool {
  kinds = outline(text)
  first = kinds.chars.first() else return false
  rest = unicode.split_prefix_where(kinds, kind => kind == first).1
  match first {
    '½' => true
    '0' => rest.starts_with("/0") or rest.starts_with("/₂")
    '²' => rest.starts_with("/₂")
    else => false
  }
}

// Keeps just the kind of each character that students can see. A range counts as one digit.
fn outline(text: Str) -> Text {
  var kinds = "", rest = text
  while rest.next_char() is some(char) {
    if char == '{' and not rest.starts_with(`{`) {
      kinds.add("0")
      rest = rest.cut('}').1 else ""
    } else if not unicode.is_default_ignorable(char) {
      kinds.add(kind_of(char))
      if char == '{' { rest = rest[1..] }
    }
  }

  kinds
}

// Characters of one kind have the same effect on a number that's beside them.
fn kind_of(char: Char) -> Str {
  match char {
    ' ' => " "
    '.' => "."
    '+' => "+"
    '−' => "-"
    '/' | '\u{2044}' => "/"
    '⁰' | '¹' | '²' | '³' | '⁴'..='⁹' => "²"
    '₀'..='₉' => "₂"
    '^' | 'ⁱ' | '⁺'..='ⁿ' => "^"
    'e' | 'E' => "e"
    '°' | '%' => "a"
    ',' | '\'' | '’' | '\u{a0}' | '\u{2009}' | '\u{202f}' => ","  // These group digits.
    '¼'..='¾' | '⅐'..='⅟' | '↉' => "½"
    else => match unicode.category(char) {
      :decimal_number => "0"
      :dash_punctuation => "-"
      // A script with no capitals may have no spaces either, so a dash after it can be a sign.
      :uppercase_letter | :lowercase_letter | :close_punctuation => "a"
      else => "?"
    }
  }
}
