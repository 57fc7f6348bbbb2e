// Samples versions a few at a time, so that typing never waits for a long search. The same exercise
// always gives the same versions.
import random { Rng }
import ./batch { Batch }
import ./exercise { Exercise }
import ./question { Range }
import ./version { Rejection }

// A search gives up after this many tries. If there are no more combinations of values than this,
// it tries each just once, so a shortage is certain.
pub const max_tries = 100_000

const examples_per_reason = 5

pub type Search {
  pub readonly batch: Batch,
  pub readonly tried: Size = 0,
  // In the order that they were first met.
  pub readonly reasons: List<Reason> = [],
  order: Order,
}
  // Every sample is either kept or counted under a reason.
  claim @tried == @batch.versions.size + @reasons.sum(reason => reason.count)

// The combinations' numbers in the order that they're tried, unless there are too many to list.
type Order = shuffled(Frozen<List<Size>>) | random(Rng)

// The samples that were rejected for one reason.
pub data Reason { title: Text, count: Size = 0, examples: List<Frozen<Example>> = [] }
pub data Example { values: List<Text>, rejection: Rejection }

// A search is `exhausted` if it has tried every combination.
pub type Status = running | complete | exhausted | gave_up

pub fn Search.new(take exercise: Exercise) -> Search {
  var rng = random.new(exercise.settings.seed)
  order: Order = if count_combinations(exercise.question.ranges) is some(count)
      and count <= max_tries {
    var numbers = List.filled_by(count, number => Size(number))
    rng.shuffle(edit numbers)
    :shuffled(Frozen.of(numbers))
  } else {
    :random(rng)
  }

  Search { batch: Batch.new(exercise), order }
}

// Returns none if the count doesn't fit in an Int.
fn count_combinations(ranges: [Range]) -> Int? {
  var count = 1
  for range in ranges { count = try count.checked_mul(range.size()) }
  count
}

pub fn Search.status(self) -> Status {
  // A search never ends short without a status that says so.
  claim (result is :complete) == (@batch.versions.size == @batch.exercise.settings.versions)

  if @batch.missing() == 0 { return :complete }
  match @order {
    :shuffled(numbers) => if @tried < numbers.size { :running } else { :exhausted }
    :random(_) => if @tried < max_tries { :running } else { :gave_up }
  }
}

// Tries up to this many more samples.
pub fn Search.advance(edit self, tries: Size) {
  for _ in 0..tries {
    if @status() is not :running { return }

    values = @next_values()
    @batch.offer(values) catch rejection { record(edit @reasons, Example { values, rejection }) }
    @tried += 1
  }
}

fn Search.next_values(edit self) -> List<Text> {
  ranges = @batch.exercise.question.ranges
  match edit @order {
    :shuffled(numbers) => combination(ranges, numbers[@tried])
    :random(rng) => ranges.map(range => range.printed(rng.below(range.size())))
  }
}

// Reads `number` as one digit for each range, whose base is that range's size.
fn combination(ranges: [Range], number: Size) -> List<Text> {
  var values = List<Text>(), rest: Int = number
  for range in ranges {
    values.push(range.printed(rest % range.size()))
    rest /= range.size()
  }

  values
}

fn record(edit reasons: List<Reason>, take example: Example) {
  title = example.rejection.title()
  position = reasons.find_where(known => known.title == title) else reasons.size
  if position == reasons.size { reasons.push(Reason { title }) }

  edit reason = reasons[position]
  reason.count += 1
  if reason.examples.size < examples_per_reason { reason.examples.push(Frozen.of(example)) }
}

// Says how many versions there are, and how many are missing. The screen and the key both use it.
pub fn Search.summary(self) -> Text {
  (found, missing) = (@batch.versions.size, @batch.missing())
  counts = "{found.with_commas()} of {(found + missing).with_noun("version", "versions")}"
  shortage = "{missing.with_commas()} short: only {counts}"
  match @status() {
    :running => "Sampling: {counts} so far, in {@tried.with_noun("try", "tries")}."
    :complete => "{counts} found, in {@tried.with_noun("try", "tries")}."
    :exhausted => "{shortage} can be made. Every combination of values was tried."
    :gave_up => "{shortage} turned up in {@tried.with_noun("try", "tries")}. More may exist."
  }
}
