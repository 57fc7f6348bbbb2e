// Samples versions a few at a time, so that typing never waits for a long search. The same exercise
// always gives the same versions.
import random { Rng }
import ./batch { Batch }
import ./combinations { is_combination, number_of }
import ./exercise { Exercise }
import ./question { PrintedStep, Range }
import ./rejection { Rejection }
import ./solution { printed_steps }
import ./version { is_good }

// A search gives up after this many tries. If there are no more combinations of values than this,
// it tries each just once, so a shortage is certain.
pub const max_tries = 100_000

const examples_per_reason = 5

pub type Search {
  pub readonly batch: Batch,
  pub readonly tried: Size = 0,
  // In the order that they were first met.
  pub readonly reasons: List<Reason> = [],
  order: Order,
}
  // Every sample is either kept or counted under a reason.
  claim @tried == @batch.versions.size + @reasons.sum(reason => reason.count)
  // Every value of every version is one of its range's.
  claim every version in @batch.versions {
    is_combination(@batch.exercise.question.ranges, version.values)
  }
  // If there are few enough combinations, all are listed, and each good one so far was kept.
  claim (@order is :shuffled(_))
    == (combinations.total(@batch.exercise.question.ranges) <= max_tries)
  claim if @order is :shuffled(numbers) {
    @tried <= numbers.size
      and lists_all(numbers, combinations.total(@batch.exercise.question.ranges))
      and has_kept(@batch, numbers[..@tried])
  }

spec fn lists_all(numbers: [Size], total: Int) -> Bool {
  numbers.size == total
    and (every number in numbers { number < total })
    and every wanted in 0..total {
      any number in numbers { number == wanted }
    }
}

// Whether the batch has each good combination that has one of these numbers.
spec fn has_kept(batch: Batch, numbers: [Size]) -> Bool {
  ranges = batch.exercise.question.ranges
  every values: List<Text> {
    if is_combination(ranges, values)
        and is_good(batch.exercise, values)
        and any number in numbers { number == number_of(ranges, values) } {
      batch.has(values)
    }
  }
}

// Whether no more versions could be made, since the batch has every one that the rules allow.
pub spec fn has_every_good_version(batch: Batch) -> Bool {
  every values: List<Text> {
    if is_combination(batch.exercise.question.ranges, values) and is_good(batch.exercise, values) {
      batch.has(values)
    }
  }
}

// The combinations' numbers in the order that they're tried, unless there are too many to list.
type Order = shuffled(Frozen<List<Size>>) | random(Rng)

// The samples that were rejected for one reason.
pub data Reason { title: Text, count: Size = 0, examples: List<Frozen<Example>> = [] }
pub data Example { values: List<Text>, steps: List<PrintedStep>, rejection: Rejection }

// A search is `exhausted` if it has tried every combination.
pub type Status = running | complete | exhausted | gave_up

pub fn Search.new(take exercise: Exercise) -> Search {
  var rng = random.new(exercise.settings.seed)
  order: Order = if combinations.count(exercise.question.ranges) is some(count)
      and count <= max_tries {
    var numbers = List.filled_by(count, number => Size(number))
    rng.shuffle(edit numbers)
    :shuffled(Frozen.of(numbers))
  } else {
    :random(rng)
  }

  Search { batch: Batch.new(exercise), order }
}

pub fn Search.status(self) -> Status {
  // A search never ends short without a status that says so.
  claim (result is :complete) == (@batch.versions.size == @batch.exercise.settings.versions)
  claim if result is :exhausted { has_every_good_version(@batch) }

  // It only gives up if there are too many combinations to try them all.
  claim if result is :gave_up {
    @tried >= 100_000 and combinations.total(@batch.exercise.question.ranges) > 100_000
  }

  spec ranges = @batch.exercise.question.ranges
  prove every values: List<Text> {
    if is_combination(ranges, values) {
      0 <= number_of(ranges, values) < combinations.total(ranges)
    }
  } by {
    combinations.number_is_in_total(ranges, values)
  }

  if @batch.missing() == 0 { return :complete }
  match @order {
    :shuffled(numbers) => if @tried < numbers.size { :running } else { :exhausted }
    :random(_) => if @tried < max_tries { :running } else { :gave_up }
  }
}

// Tries up to this many more samples.
pub fn Search.advance(edit self, tries: Size) {
  claim identical(@batch.exercise, old @batch.exercise)
  claim if tries >= max_tries { @status() is not :running }

  for done in 0..tries {
    invariant @tried == old @tried + done and identical(@batch.exercise, old @batch.exercise)

    if @status() is not :running { return }
    @try_next()
  }
}

fn Search.try_next(edit self) {
  require @status() is :running

  // Only the batch rejects a sample, even one that's drawn at random.
  claim Batch.offer called
  claim @tried == old @tried + 1 and identical(@batch.exercise, old @batch.exercise)

  values = next_values(edit @order, @batch.exercise.question.ranges, @tried)
  spec ranges = @batch.exercise.question.ranges
  prove every other: List<Text> {
    if is_combination(ranges, other) and number_of(ranges, other) == number_of(ranges, values) {
      other == values
    }
  } by {
    combinations.numbers_differ(ranges, other, values)
  }

  @batch.offer(values) catch rejection { record(edit @reasons, @batch.exercise, values, rejection) }

  @tried += 1
}

fn next_values(edit order: Order, ranges: [Range], tried: Size) -> List<Text> {
  claim is_combination(ranges, result)

  match edit order {
    :shuffled(numbers) => combinations.at(ranges, numbers[tried])
    :random(rng) => ranges.map(range => range.printed(rng.below(range.size())))
  }
}

fn record(
  edit reasons: List<Reason>,
  exercise: Exercise,
  values: [Text],
  take rejection: Rejection,
) {
  claim reasons.sum(reason => reason.count) == (old reasons).sum(reason => reason.count) + 1

  title = rejection.title(exercise)
  position = reasons.find_where(known => known.title == title) else reasons.size
  if position == reasons.size { reasons.push(Reason { title }) }

  edit reason = reasons[position]
  reason.count += 1
  if reason.examples.size < examples_per_reason {
    steps = printed_steps(exercise, values)
    reason.examples.push(Frozen.of(Example { values, steps, rejection }))
  }
}

// Says how many versions there are, and how many are missing. The screen and the key both use it.
pub fn Search.summary(self) -> Text {
  spec kept = @batch.versions.size
  spec wanted = @batch.exercise.settings.versions
  claim if kept < wanted and @status() is not :running {
    result.starts_with(
      decimal_with_commas(wanted - kept)
        + " short: only "
        + decimal_with_commas(kept)
        + " of "
        + decimal_with_commas(wanted)
        + " "
    )
  }

  claim if result.ends_with("was tried.") { has_every_good_version(@batch) }

  // Any other shortage isn't passed off as certain.
  claim if kept < wanted and @status() is not :running and not has_every_good_version(@batch) {
    result.ends_with("More may exist.")
  }

  (found, missing) = (@batch.versions.size, @batch.missing())
  counts = "{found.with_commas()} of {(found + missing).with_noun("version", "versions")}"
  shortage = "{missing.with_commas()} short: only {counts}"
  match @status() {
    :running => "Sampling: {counts} so far, in {@tried.with_noun("try", "tries")}."
    :complete => "{counts} found, in {@tried.with_noun("try", "tries")}."
    :exhausted => "{shortage} can be made. Every combination of values was tried."
    :gave_up => "{shortage} turned up in {@tried.with_noun("try", "tries")}. More may exist."
  }
}
