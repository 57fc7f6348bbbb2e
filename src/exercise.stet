// An exercise once it's been read: its question, its steps and answers, its limits and its
// settings.
part parser

import ./formula { Formula }
import ./gap { Gap }
import ./number { Fraction, Number }
import ./question { Question }
import ./rounding { Precision }

// Its variables are the question's values, followed by the quantities. A *position* is a place
// among the variables, and a formula can name only those above it.
pub type Exercise {
  pub readonly question: Question,
  pub readonly quantities: List<Quantity>,
  pub readonly parts: List<Part>,
  pub readonly limits: List<Limit>,
  pub readonly settings: Settings,
}

// A step on the way to an answer, or an answer itself.
pub data Quantity {
  name: Text,
  formula: Formula,
  // How it's rounded, if it's a step that the question prints.
  printed_to: Precision? = none,
}

// Whether later lines get this number for the quantity, given the variables above it.
pub spec fn Quantity.stands_for(self, above: [Number], number: Number) -> Bool {
  precision = @printed_to else return @formula.gives(above, number)
  rounded = rounding.round(@formula.evaluate(above), precision) catch _ { return false }
  number is :exact(fraction) and fraction == rounded.value
}

// One answer, with the mistakes that the key lists for it.
pub data Part {
  // This is 0 for (a).
  index: Size,
  name: Text,
  unit: Text,
  // The answer's place among the variables.
  position: Size,
  precision: Precision,
  gap: Gap,
  // For each variable, whether it leads to this answer, directly or through other lines.
  needs: List<Bool>,
  // Its own, and then those that are carried into it.
  mistakes: List<Mistake>,
}

pub fn Part.carries(self, mistake: Mistake) -> Bool { mistake.made_in != @index }

// A chain of comparisons such as 0 < Q <= 5000, with a relation between each two terms.
pub data Limit { text: Text, terms: List<Formula>, relations: List<Relation> }
  where relations.size >= 1, terms.size == relations.size + 1

// Longer symbols come first, so that <= isn't read as <.
pub table Relation | symbol: Str {
  at_most          | "<="
  at_least         | ">="
  unequal          | "!="
  below            | "<"
  above            | ">"
  equal            | "="
}

pub data Mistake {
  name: Text,
  formula: Formula,
  // The index of the part that it belongs to.
  made_in: Size,
  // A mistake isn't a variable, so this is the position of the next quantity below it.
  position: Size,
  // For each variable above it, whether that leads to its formula.
  needs: List<Bool>,
} where needs.size == position

pub type VersionCount = Int where it >= 1

pub data Settings {
  versions: VersionCount = 20,
  precision: Precision = :figures(3),
  gap: Gap = Gap { text: "5%", size: Fraction.whole(5), is_percent: true },
  seed: Int = 1,
}

const letters = "abcdefghijklmnopqrstuvwxyz"

// Returns "(a)" for the first part, and so on.
pub fn letter(index: Size) -> Text { "({letters[index..index + 1]})" }

pub fn Exercise.has_letters(self) -> Bool { @parts.size > 1 }

// Begins the text with this part's letter, unless it's the only part.
pub fn Exercise.lettered(self, index: Size, take text: Text) -> Text {
  if @has_letters() { "{letter(index)} {text}" } else { text }
}

pub fn Exercise.value_count(self) -> Size { @question.ranges.size }

// The position of the quantity with this index.
fn Exercise.position_of(self, index: Size) -> Size { @value_count() + index }

pub fn Exercise.quantity_at(self, position: Size) -> read Quantity {
  @quantities[position - @value_count()]
}

// Returns the index of the part whose answer is this variable.
pub fn Exercise.part_at(self, position: Size) -> Size? {
  @parts.find_where(part => part.position == position)
}

// Whether this part goes on from an earlier one's answer.
pub fn Exercise.is_dependent(self, part: Part) -> Bool {
  @parts.any(other => other.position < part.position and part.needs[other.position])
}

// Whether a printed step leads to this part's answer.
pub fn Exercise.uses_printed_step(self, part: Part) -> Bool {
  claim result == any index, quantity in @quantities {
    quantity.printed_to is not none and part.needs.get(@question.ranges.size + index) == true
  }

  for index, quantity in @quantities {
    if quantity.printed_to is not none and part.needs[@position_of(index)] { return true }
  }

  false
}

// The names of the ranges that vary from student to student, but lead to no answer.
pub fn Exercise.unused_ranges(self) -> List<Text> {
  var names = List<Text>()
  for position, range in @question.ranges {
    if range.size() > 1 and not @parts.any(part => part.needs[position]) { names.push(range.name) }
  }

  names
}
