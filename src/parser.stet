// Reads a whole exercise: the question, a line of dashes, and then one statement on each line. This
// is a part of that module so that no other code can make an Exercise.
part of exercise

import scan { Scanner }
import ./dependence
import ./question { Mention }
import ./rounding { Figures, Places, max_figures }

// What's wrong with the text, and at which byte of it.
pub data Problem { offset: Size, message: Text }

pub table Keyword | can_repeat: Bool {
  let             | true
  answer          | true
  limit           | true
  mistake         | true
  versions        | false
  round           | false
  gap             | false
  seed            | false
}

// The question, and the statements that have been read so far.
type Draft {
  question: Question,
  // Each variable's name, by its position.
  names: List<Text>,
  quantities: List<Quantity> = [],
  answers: List<AnswerLine> = [],
  limits: List<Limit> = [],
  mistakes: List<Mistake> = [],
  settings: Settings = Settings {},
  seen: List<Keyword> = [],
}

// The exercise's settings may come below an answer, so they're applied at the end.
type AnswerLine { name: Text, unit: Text, position: Size, endings: Endings }

// The settings that a line ends with, as in ", round 1 place, gap 0.5".
type Endings { precision: Precision? = none, gap: Gap? = none }

// This decides which endings a line may have.
type LineKind = unprinted_step(name: Text) | printed_step | answer

const digits = ascii_set("0123456789")

// Returns the offset of the line of dashes that ends the question.
pub fn find_divider(text: Str) -> Size? {
  var start: Size = 0
  for line in text.split('\n') {
    if line.trim().size >= 3 and line.trim().bytes.all(byte => byte == '-') { return start }
    start += line.size + 1
  }

  none
}

pub fn Exercise.parse(text: Str) -> Exercise {
  claim if succeeds {
    every mention in result.question.mentions { result.gives_nothing_away(mention.name) }
  }

  divider = find_divider(text)
  end = divider else text.size
  parsed = Question.parse(text[..end], names_defined_in(text[end..])) catch e {
    fail Problem { offset: e.offset, message: e.message }
  }

  var start = divider
    else fail Problem { offset: text.size, message: "end the question with a line of ---" }
  var draft = Draft { names: parsed.names(), question: parsed }
  for index, line in text[start..].split('\n').list() {
    if index > 0 and not line.is_blank() and not line.trim().starts_with("#") {
      draft.read_statement(line) catch e {
        fail Problem { offset: start + e.offset, message: e.message }
      }
    }

    start += line.size + 1
  }

  if draft.answers.is_empty() {
    fail Problem { offset: text.size, message: "add the solution, as in answer Q = 2 * L [W]" }
  }

  parts = List.filled_by(draft.answers.size, index => draft.part(index))
  for edit quantity in draft.quantities {
    if draft.question.prints(quantity.name) {
      quantity.printed_to = quantity.printed_to else draft.settings.precision
    }
  }

  Draft { question, quantities, limits, settings, .. } = take draft
  exercise = Exercise { question, quantities, parts, limits, settings }
  for mention in exercise.question.mentions { exercise.refuse_giveaway(mention) }
  exercise
}

// The names of the steps and the answers, even on lines that are half written.
fn names_defined_in(statements: Str) -> List<Text> {
  statements.split('\n').filter_map(line => {
    var input = scan.new(line)
    if formula.read_name(edit input) is not "let" | "answer" { return none }
    copy formula.read_name(edit input)
  })
}

// Whether a line has this name, and no answer is that line or among those that lead to it.
spec fn Exercise.gives_nothing_away(self, name: [u8]) -> Bool {
  first = @question.ranges.size
  index = @quantities.find_where(quantity => quantity.name == name) else return false
  leading = dependence.needs_of([first + index], @quantities, first)
  every part in @parts { leading.get(part.position) == false }
}

fn Exercise.refuse_giveaway(self, mention: Mention) {
  claim succeeds == @gives_nothing_away(mention.name)

  index = @quantities.find_where(quantity => quantity.name == mention.name)
    else panic("the question names only what a line defines")
  needs = dependence.needs_of([@position_of(index)], @quantities, @value_count())
  part = @parts.last_where(part => needs[part.position]) else return
  reason = if part.name == mention.name { "is an answer" } else { "depends on {part.name}" }
  fail Problem {
    offset: mention.offset,
    message: "{mention.name} {reason}, so printing it would give the answer away",
  }
}

fn Draft.next_position(self) -> Size { @names.size }

fn Draft.needs_of(self, targets: [Size]) -> List<Bool> {
  dependence.needs_of(targets, @quantities, @question.ranges.size)
}

fn Draft.part(self, index: Size) -> Part {
  // No mistake of this part, or of an earlier one that leads to it, is left out.
  claim every mistake in @mistakes {
    if mistake.made_in == index
        or mistake.made_in < index and result.needs[@answers[mistake.made_in].position] {
      any listed in result.mistakes { identical(listed, mistake) }
    }
  }

  line = @answers[index]
  needs = @needs_of([line.position])
  own = @mistakes.filter(mistake => mistake.made_in == index)
  carried = @mistakes.filter(mistake => {
    mistake.made_in < index and needs[@answers[mistake.made_in].position]
  })

  Part {
    index,
    name: line.name,
    unit: line.unit,
    position: line.position,
    precision: line.endings.precision else @settings.precision,
    gap: line.endings.gap else @settings.gap,
    needs,
    mistakes: own + carried,
  }
}

fn Draft.read_statement(edit self, line: Str) {
  var input = scan.new(line)
  keyword = Keyword.from_name(formula.read_name(edit input))
    else fail input.error_at(0, "start with one of {Keyword.all.map(word => word.name).join(", ")}")
  if not keyword.can_repeat and @seen.has(keyword) {
    fail input.error_at(0, "only one line can start with {keyword.name}")
  }

  @seen.push_unique(keyword)
  match keyword {
    :let => @read_step(edit input)
    :answer if @answers.size == letters.size =>
      fail input.error_at(0, "there can be at most {letters.size} answers, from (a) to (z)")
    :answer => @read_answer(edit input)
    :limit => @limits.push(read_limit(edit input, @names))
    :mistake => @read_mistake(edit input)
    :versions => {
      @settings.versions = VersionCount.of(read_count(edit input))
        else fail input.error("ask for at least one version")
    }
    :round => @settings.precision = read_precision(edit input)
    :gap => @settings.gap = read_gap(edit input)
    :seed => @settings.seed = read_count(edit input)
  }

  if input.skip_to_token() is not none { fail input.error("expected the end of the line") }
}

// Returns the quantity's name.
fn Draft.read_quantity(edit self, edit input: Scanner) -> Text {
  _ = input.skip_to_token()
  start = input.offset()
  name: Text = formula.read_name(edit input)
  if not input.eat_token("=") {
    fail input.error_at(start, "expected a name, = and a formula")
  }

  if formula.name_problem(name, @names) is some(problem) { fail input.error_at(start, problem) }

  @quantities.push(Quantity { name, formula: formula.read(edit input, @names) })
  @names.push(name)
  name
}

fn Draft.read_step(edit self, edit input: Scanner) {
  name = @read_quantity(edit input)
  kind: LineKind = if @question.prints(name) { :printed_step } else { :unprinted_step(name) }
  @quantities[@quantities.size - 1].printed_to = read_endings(edit input, kind).precision
}

fn Draft.read_answer(edit self, edit input: Scanner) {
  position = @next_position()
  name = @read_quantity(edit input)
  var unit = ""
  if input.eat_token("[") {
    unit = input.eat_until(']').trim()
    input.expect_token("]")
  }

  @answers.push(AnswerLine { name, unit, position, endings: read_endings(edit input, :answer) })
}

fn read_endings(edit input: Scanner, kind: LineKind) -> Endings {
  var endings = Endings {}
  while input.eat_token(",") {
    _ = input.skip_to_token()
    start = input.offset()
    match formula.read_name(edit input) {
      "round" if kind is :unprinted_step(name) => fail input.error_at(
        start,
        "only a printed step is rounded, and \{{name}} isn't in the question",
      )
      "round" if endings.precision is none => endings.precision = read_precision(edit input)
      "gap" if kind is not :answer => fail input.error_at(start, "only an answer can have a gap")
      "gap" if endings.gap is none => endings.gap = read_gap(edit input)
      _ if kind is :answer =>
        fail input.error_at(start, "an answer can end with one round and one gap")
      else => fail input.error_at(start, "a printed step can end with one round")
    }
  }

  endings
}

fn read_limit(edit input: Scanner, names: [Text]) -> Limit {
  start = input.offset()
  var terms: List<Formula> = [formula.read(edit input, names)], relations = List<Relation>()
  while read_relation(edit input) is some(relation) {
    relations.push(relation)
    terms.push(formula.read(edit input, names))
  }

  if relations.is_empty() { fail input.error("expected one of < <= > >= = !=") }
  Limit { text: input.text_since(start).trim(), terms, relations }
}

fn read_relation(edit input: Scanner) -> Relation? {
  for relation in Relation.all {
    if input.eat_token(relation.symbol) { return relation }
  }

  none
}

fn Draft.read_mistake(edit self, edit input: Scanner) {
  _ = input.skip_to_token()
  start = input.offset()
  name: Text = input.eat_until(':').trim()
  if name.is_empty() or not input.eat(":") {
    fail input.error_at(start, "expected what the student did, a colon and a formula")
  }

  made_in = max(@answers.size - 1, 0)
  if @mistakes.any(mistake => mistake.made_in == made_in and mistake.name == name) {
    fail input.error_at(start, "another mistake has this name, so the key couldn't tell them apart")
  }

  wrong = formula.read(edit input, @names)
  needs = @needs_of(wrong.variables())
  @mistakes.push(Mistake { name, formula: wrong, made_in, position: @next_position(), needs })
}

fn read_count(edit input: Scanner) -> Int {
  input.eat_word(digits).to_int() else fail input.error("expected a whole number")
}

fn read_precision(edit input: Scanner) -> Precision {
  count = read_count(edit input)
  match formula.read_name(edit input) {
    "figures" | "figure" => :figures(
      Figures.of(count) else fail input.error("round to between 1 and {max_figures} figures")
    )
    "places" | "place" =>
      :places(Places.of(count) else fail input.error("round to at most {max_figures} places"))
    else => fail input.error("expected figures or places")
  }
}

fn read_gap(edit input: Scanner) -> Gap {
  start = input.offset()
  :exact(size) = formula.read_number(edit input) else fail input.error("this has too many digits")
  is_percent = input.eat_token("%")
  Gap { text: input.text_since(start).trim(), size, is_percent }
}
