// How a student reads a number that has other text beside it. The rules here look at the text's
// *outline*, which has the kind of each character that students can see.
import unicode

// Numbers of one shape are misread in the same places, and a plain one only where any would be.
pub table Shape | example: Str {
  plain         | "1"
  negative      | "-1"
  three_digits  | "100"
  scientific    | "1e9"
}

pub fn Shape.of(number: Str) -> Shape {
  if number.starts_with("-") { return :negative }
  if number.has('e') { return :scientific }
  if number.find_or_end('.') == 3 { :three_digits } else { :plain }
}

// Whether a number of this shape, printed between these two parts of a question, would be read as
// some other number. The parts are as she typed them, and may have ranges of their own.
pub fn Shape.is_misread(self, before: Str, after: Str) -> Bool {
  is_misread(outline(before), outline(@example), outline(after))
}

// Whether a dash that follows this part of a question would be a minus sign.
pub fn can_precede_sign(before: Str) -> Bool { not ends_in_term(outline(before)) }

// Whether this part of a question starts with ^ or a superscript, other than a fraction's.
pub fn starts_with_power(text: Str) -> Bool {
  text.chars.first() is some(char)
    and Kind.of(char) is :power | :superscript
    and not starts_with_fraction(outline(text))
}

// Whether the digits on both sides of `between` belong to one number, as in 5e-8, 12 500 and 2 3/4.
pub fn joins_digits(between: Str, after: Str) -> Bool {
  match outline(between) {
    [] | [:separator | :grouping_space | :slash] => true
    [:e, sign] | [:point, :e, sign] => sign.is_sign()
    [:space] if starts_with_group(outline(after)) => true
    joint => joint_size(joint) == joint.size and starts_with_fraction(outline(after))
  }
}

// Characters of one kind have the same effect on a number that's beside them.
type Kind =
  | digit
  | point
  | e               // It may begin an exponent, or end a word.
  | separator       // It groups digits, as in 1,200 or 1’200.
  | space           // The ordinary one, which groups just three digits, as in 12 500.
  | grouping_space  // A no-break or a thin one, which is also a separator.
  | other_space
  | plus
  | hyphen  // It may be a minus sign, or join a mixed number, as in 2-1/2.
  | dash    // It may be a minus sign, but joins no mixed number.
  | slash
  | fraction     // A whole one, such as ½.
  | superscript  // A raised digit.
  | subscript    // A lowered digit.
  | power        // ^, or any other raised character.
  | term_end     // Any other character that a term can end in, such as x, ) or %.
  | other

fn Kind.of(char: Char) -> Kind {
  match char {
    '.' => :point
    'e' | 'E' => :e
    ',' | '\'' | '’' => :separator
    ' ' => :space
    '\u{a0}' | '\u{2009}' | '\u{202f}' => :grouping_space
    '\t' => :other_space
    '+' => :plus
    '-' | '\u{2010}' | '\u{2011}' | '\u{fe63}' | '\u{ff0d}' => :hyphen
    '−' => :dash
    '/' | '\u{2044}' => :slash
    '¼'..='¾' | '⅐'..='⅟' | '↉' => :fraction
    '⁰' | '¹' | '²' | '³' | '⁴'..='⁹' => :superscript
    '₀'..='₉' => :subscript
    '^' | 'ⁱ' | '⁺'..='ⁿ' => :power
    '°' | '%' => :term_end
    else => match unicode.category(char) {
      :decimal_number => :digit
      :space_separator => :other_space
      :dash_punctuation => :dash
      // A script with no capitals may have no spaces either, so a dash after it can be a sign.
      :uppercase_letter | :lowercase_letter | :close_punctuation => :term_end
      else => :other
    }
  }
}

fn Kind.is_sign(self) -> Bool { self is :plus | :hyphen | :dash }

// A range counts as one digit, and a doubled brace as the one that's printed.
fn outline(text: Str) -> List<Kind> {
  var kinds = List<Kind>(), rest = text
  while rest.next_char() is some(char) {
    if char == '{' and not rest.starts_with(`{`) {
      kinds.push(:digit)
      rest = rest.cut('}').1 else ""
    } else if not unicode.is_default_ignorable(char) {
      kinds.push(Kind.of(char))
      if char == '{' { rest = rest[1..] }
    }
  }

  kinds
}

fn is_misread(before: [Kind], value: [Kind], after: [Kind]) -> Bool {
  continues_a_number(before, value)
    or changes_sign(before, value)
    or is_continued_by(after)
    or is_split_by_power(value, after)
    or starts_with_fraction(after[joint_size(after)..])
}

// As the 500 does in 2500, .500, 1,500, 1 500 and 2e-500.
fn continues_a_number(before: [Kind], value: [Kind]) -> Bool {
  match before {
    [.., :digit | :point] | [.., :digit, :separator | :grouping_space] => true
    [.., :digit, :space] => starts_with_group(value)
    [.., :digit, :e] | [.., :digit, :point, :e] => true
    [.., :digit, :e, sign] | [.., :digit, :point, :e, sign] => sign.is_sign()
    else => false
  }
}

// As the 2 is in 25, 2.5, 2,500, 2 500 and 2e-5.
fn is_continued_by(after: [Kind]) -> Bool {
  match after {
    [:digit, ..] | [:point | :separator | :grouping_space, :digit, ..] => true
    [:space, ..] => starts_with_group(after[1..])
    [:e, :digit, ..] | [:point, :e, :digit, ..] => true
    [:e, sign, :digit, ..] | [:point, :e, sign, :digit, ..] => sign.is_sign()
    else => false
  }
}

// A dash before the value may pass for its sign, and its own sign may pass for a hyphen.
fn changes_sign(before: [Kind], value: [Kind]) -> Bool {
  before is [.., :hyphen | :dash] and not ends_in_term(before[..before.size - 1])
    or value is [:hyphen, ..] and ends_in_term(before)
}

// A power binds more tightly than a minus sign, so -3² isn't the square of -3. Nor is 1e9² that of
// 1e9.
fn is_split_by_power(value: [Kind], after: [Kind]) -> Bool {
  (value is [:hyphen, ..] or value.has(:e))
    and after[run_size(after, :space)..] is [:power | :superscript, ..]
}

// A dash that follows a term is a hyphen or a subtraction, as in 5-8. Any other is a minus sign.
fn ends_in_term(kinds: [Kind]) -> Bool { kinds is [.., :digit | :e | :term_end] }

// As after the space in 12 500.
fn starts_with_group(kinds: [Kind]) -> Bool { run_size(kinds, :digit) == 3 }

// The size of what may join a whole number to its fraction, which is one hyphen or else any spaces.
fn joint_size(kinds: [Kind]) -> Size {
  if kinds is [:hyphen, ..] { return 1 }
  kinds.find_where(kind => kind is not :space | :grouping_space | :other_space) else kinds.size
}

// ²/4 isn't a fraction, but a square that's divided.
fn starts_with_fraction(kinds: [Kind]) -> Bool {
  match kinds {
    [:fraction, ..] => true
    [:digit, ..] => kinds[run_size(kinds, :digit)..] is [:slash, :digit | :subscript, ..]
    [:superscript, ..] => kinds[run_size(kinds, :superscript)..] is [:slash, :subscript, ..]
    else => false
  }
}

// How many of this kind there are at the start.
fn run_size(kinds: [Kind], kind: Kind) -> Size {
  kinds.find_where(found => found != kind) else kinds.size
}
