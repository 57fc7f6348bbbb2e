// The versions that have been accepted. Only a Batch can be exported, and `offer` is the only way
// into one.
import ./exercise { Exercise }
import ./version { Rejection, Version }

// The editor's state is copied for every event, so the large parts are frozen.
pub type Batch {
  pub readonly exercise: Frozen<Exercise>,
  pub readonly versions: List<Frozen<Version>> = [],
  used_values: Set<List<Text>> = Set(),
}

pub fn Batch.new(take exercise: Exercise) -> Batch { Batch { exercise: Frozen.of(exercise) } }

// How many more versions were asked for.
pub fn Batch.missing(self) -> Int { @exercise.settings.versions - @versions.size }

// Adds the version that has these values, or fails with the reason that it can't be used.
pub fn Batch.offer(edit self, take values: List<Text>) {
  require @missing() > 0
  require values.size == @exercise.question.ranges.size

  if @used_values.has(values) { fail Rejection.repeated }
  @versions.push(Frozen.of(Version.work_out(@exercise, values)))
  @used_values.add(values)
}
