// The text that students read, with a range such as {L = 0.10 to 0.40 step 0.05} for each number
// that varies, and a name such as {D} for each step that's printed.
import big { Integer }
import scan { Scanner }
import unicode
import ./formula
import ./reading { Shape }
import ./rounding
import ./spelling

// A decimal number with its point left out, so 0.25 is 25 units at 2 places.
pub type Units = Int where -1_000_000_000_000_000_000 < it < 1_000_000_000_000_000_000
pub data Decimal { units: Units, places: Size }

// Every value of a range is printed with the same number of places, so two differ just when their
// texts do.
pub data Range { name: Text, low: Units, high: Units, step: Units, places: Size }
  where low <= high, step > 0

// A step's name, and its number as one version prints it.
pub data PrintedStep { name: Text, text: Text }

// A place in the question where a step is printed, and the numbers that would be misread there.
pub data Mention { name: Text, offset: Size, misread: List<Shape> }

// A value has the position of its range or the name of its step, and what she typed between its
// braces.
type Piece = words(Text) | brace(Text) | value(source: Source, inside: Text)
type Source = range(Size) | step(Text)

pub type Question {
  pieces: List<Piece>,
  pub readonly ranges: List<Range>,
  pub readonly mentions: List<Mention>,
}
  claim every piece in @pieces { piece.fits(@ranges) }

// The question as she typed it.
pub spec fn Question.typed(self) -> [u8] { as_typed(@pieces) }

spec fn as_typed(pieces: [Piece]) -> [u8] {
  pieces.flat_map(piece => match piece {
    :words(words) => words.bytes
    :brace(brace) => brace.bytes + brace.bytes
    :value(_, inside) => `{` + inside.bytes + `}`
  })
}

// The same, with a value where each range or step stood and one brace for each pair.
pub spec fn Question.filled(self, values: [Text], steps: [PrintedStep]) -> [u8] {
  as_filled(@pieces, values, steps)
}

spec fn as_filled(pieces: [Piece], values: [Text], steps: [PrintedStep]) -> [u8] {
  pieces.flat_map(piece => match piece {
    :words(words) | :brace(words) => words.bytes
    :value(:range(position), _) => if position < values.size { values[position].bytes } else { [] }
    :value(:step(name), _) => if steps.find_where(step => step.name == name) is some(index) {
      steps[index].text.bytes
    } else {
      []
    }
  })
}

// No range is left among the words, and each value stands for just one pair of braces.
spec fn Piece.fits(self, ranges: [Range]) -> Bool {
  match self {
    :words(words) => not words.bytes.has('{') and not words.bytes.has('}')
    :brace(brace) => brace == `{` or brace == `}`
    :value(:range(position), inside) => position < ranges.size and not inside.bytes.has('}')
    :value(:step(_), inside) => not inside.bytes.has('}')
  }
}

const max_places = 18
const decimal_bytes = ascii_set("0123456789.")
const letters = ascii_set_where(byte => byte.is_letter())
const braces = ascii_set(`{}`)

const misread_message =
  "students would read this as part of the number beside it, or with its sign changed"

// Reads a number such as -12 or 0.50. Returns none if it has more than 18 digits.
pub fn Decimal.parse(text: Str) -> Decimal? {
  (whole, after_point) = text.cut('.')
  decimals = after_point else ""
  if not decimals.bytes.all(byte => byte.is_digit()) or decimals.size > max_places { return none }
  Decimal { units: try Units.of(try "{whole}{decimals}".to_int()), places: decimals.size }
}

fn Decimal.units_at(self, places: Size) -> Units? {
  Units.of(try @units.checked_mul(try 10.checked_pow(places - @places)))
}

pub fn decimal_text(units: Int, places: Size) -> Text {
  rounding.with_point(Integer.from_int(units), places)
}

// Whether this text is one of the range's values, written with the range's decimal places.
pub spec fn Range.offers(self, text: [u8]) -> Bool {
  spelling.read_plain(text) is some(written)
    and written.exponent == -@places
    and @low <= written.digits <= @high
    and (written.digits - @low) % @step == 0
    and text == spelling.shortest_decimal(written.digits, @places)
}

// How many steps above the lowest value this text is.
pub spec fn Range.index_of(self, text: [u8]) -> Int {
  if spelling.read_plain(text) is some(written) { (written.digits - @low) / @step } else { 0 }
}

pub spec fn Range.value_count(self) -> Int {
  claim result >= 1

  (@high - @low) / @step + 1
}

pub fn Range.size(self) -> Int {
  claim result == @value_count()

  // The last value is within the range, and one more step would leave it.
  claim result >= 1 and @low + (result - 1) * @step <= @high < @low + result * @step

  (@high - @low) / @step + 1
}

fn Range.units(self, index: Int) -> Int {
  require 0 <= index < @size()

  claim @low <= result <= @high
  claim (result - @low) % @step == 0

  @low + index * @step
}

// Returns one of the range's values, as students see it.
pub fn Range.printed(self, index: Int) -> Text {
  claim spelling.is_decimal(result, @low + index * @step, @places)
  claim @offers(result) and @index_of(result) == index

  decimal_text(@units(index), @places)
}

pub fn Question.names(self) -> List<Text> { @ranges.map(range => range.name) }

pub fn Question.prints(self, name: Str) -> Bool { @mentions.any(mention => mention.name == name) }

// Whether students could read another number anywhere that this step is printed, as in -3.00².
pub fn Question.misreads(self, step: PrintedStep) -> Bool {
  @mentions.any(mention => mention.name == step.name and mention.misread.has(Shape.of(step.text)))
}

// Returns the question with a value in place of each range and step.
pub fn Question.printed(self, values: [Text], steps: [PrintedStep]) -> Text {
  require values.size == @ranges.size

  claim any whole: Text {
    whole == @filled(values, steps) and result == unicode.trim(whole)
  }

  var text = ""
  for at, piece in @pieces {
    invariant text == as_filled(@pieces[..at], values, steps)

    match piece {
      :words(words) | :brace(words) => text.add(words)
      :value(:range(position), _) => text.add(values[position])
      :value(:step(name), _) => {
        index = steps.find_where(step => step.name == name) else panic("a version has every step")
        text.add(steps[index].text)
      }
    }
  }

  unicode.trim(text)
}

// `below` has the names that the lines below the question define.
pub fn Question.parse(text: Str, below: [Text] = []) -> Question {
  claim if succeeds { result.typed() == text }

  var input = scan.new(text), question = Question { pieces: [], ranges: [], mentions: [] }
  loop {
    invariant as_typed(question.pieces) + input.rest == text

    question.pieces.push(:words(input.eat_until_one_of(braces)))
    start = input.offset()
    if input.is_at_end() {
      return question
    } else if input.eat(`{{`) {
      question.pieces.push(:brace(`{`))
    } else if input.eat(`}}`) {
      question.pieces.push(:brace(`}`))
    } else if input.eat(`{`) {
      source = question.read_value(input, below)
      inside = input.eat_until('}')
      if not input.eat(`}`) { panic("a value that was read has its closing brace") }
      if not question.admit(source, text[..start], text[input.offset()..]) {
        fail input.error_at(start, misread_message)
      }

      question.pieces.push(:value(source, inside))
    } else {
      fail input.error(`this } closes nothing (write }} to print one)`)
    }
  }
}

// Returns whether this range or step may stand between these two parts of the question, and notes
// the place if it's a step.
fn Question.admit(edit self, source: Source, before: Str, after: Str) -> Bool {
  claim @pieces == old @pieces and @ranges == old @ranges

  match source {
    :range(position) => not @ranges[position].can_be_misread(before, after)
    :step(name) => {
      misread = Shape.all.filter(shape => shape.is_misread(before, after))
      @mentions.push(Mention { name, offset: before.size, misread })
      not misread.has(:plain)
    }
  }
}

// Whether students could read a different number from the one that the formulas are given, as in
// 1,{a} or -{a}.
pub fn Range.can_be_misread(self, before: Str, after: Str) -> Bool {
  Shape.all.any(shape => @spans(shape) and shape.is_misread(before, after))
}

// A range is judged by its ends, so a shape counts even if every step passes over it. Plain always
// counts, since any number is misread where a plain one is.
fn Range.spans(self, shape: Shape) -> Bool {
  one = 10.pow(@places)
  match shape {
    :plain => true
    :negative => @low < 0
    :three_digits => @low / one < 1000 and @high / one >= 100
    :scientific => false
  }
}

// Reads what follows an opening brace, and returns the range that it defines or repeats, or the
// step that it names.
fn Question.read_value(edit self, take input: Scanner, below: [Text]) -> Source {
  claim @pieces == old @pieces
  claim if succeeds and result is :range(position) { position < @ranges.size }

  start = input.offset()
  name = formula.read_name(edit input)
  if not name.is_empty() and input.eat_token(`}`) {
    if @ranges.find_where(range => range.name == name) is some(position) { return :range(position) }
    if below.any(defined => defined == name) { return :step(name) }
    fail input.error_at(start, "give {name} a range, as in \{{name} = 10 to 20}")
  }

  if formula.name_problem(name, @names()) is some(problem) { fail input.error_at(start, problem) }
  input.expect_token("=")
  @ranges.push(read_range(edit input, name))
  if not input.eat_token(`}`) { fail input.error(`expected }, as in {L = 10 to 40 step 5}`) }
  :range(@ranges.size - 1)
}

fn read_range(edit input: Scanner, name: Str) -> Range {
  start = input.offset()
  from = read_decimal(edit input)
  to = if input.eat_keyword("to", letters) { read_decimal(edit input) } else { from }
  by = if input.eat_keyword("step", letters) {
    read_decimal(edit input)
  } else {
    Decimal { units: 1, places: max(from.places, to.places) }
  }

  places = max(max(from.places, to.places), by.places)
  (some(low), some(high), some(step)) = (
    from.units_at(places),
    to.units_at(places),
    by.units_at(places),
  ) else fail input.error_at(start, "this range's values would have more than 18 digits")
  if low > high {
    fail input.error_at(start, "a range starts with its lowest value")
  }

  if step <= 0 { fail input.error_at(start, "a step has to be above 0") }
  Range { name, low, high, step, places }
}

fn read_decimal(edit input: Scanner) -> Decimal {
  _ = input.skip_to_token()
  start = input.offset()
  _ = input.eat("-")
  input.skip_while(decimal_bytes)
  Decimal.parse(input.text_since(start))
    else fail input.error_at(start, "expected a number such as -12 or 0.50, of up to 18 digits")
}
