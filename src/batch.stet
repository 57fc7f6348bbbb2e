// The versions that have been accepted. Only a Batch can be exported, and `offer` is the only way
// into one.
import ./exercise { Exercise }
import ./version { Rejection, Version }

// The editor's state is copied for every event, so the large parts are frozen.
pub type Batch {
  pub readonly exercise: Frozen<Exercise>,
  pub readonly versions: List<Frozen<Version>> = [],
  used_values: Set<List<Text>> = Set(),
}
  // No two versions share all their values.
  claim every later in 0..@versions.size {
    every earlier in 0..later { @versions[earlier].values != @versions[later].values }
  }
  claim every version in @versions { @used_values.has(version.values) }
  claim @versions.size <= @exercise.settings.versions

pub fn Batch.new(take exercise: Exercise) -> Batch { Batch { exercise: Frozen.of(exercise) } }

// How many more versions were asked for.
pub fn Batch.missing(self) -> Int { @exercise.settings.versions - @versions.size }

// Adds the version that has these values, or fails with the reason that it can't be used.
pub fn Batch.offer(edit self, values: List<Text>) {
  require @missing() > 0
  require values.size == @exercise.question.ranges.size

  // A version is only ever worked out for this batch's exercise, and those before it stay.
  claim identical(@exercise, old @exercise)
  claim if fails { identical(@versions, old @versions) }
  claim if succeeds {
    identical(@versions, old @versions + [Frozen.of(Version.work_out(@exercise, values))])
  }

  if @used_values.has(values) { fail Rejection.repeated }
  @versions.push(Frozen.of(Version.work_out(@exercise, values)))
  @used_values.add(values)
}
