// The versions that have been accepted. Only a Batch can be exported, and `offer` is the only way
// into one.
import ./exercise { Exercise }
import ./rejection { Rejection }
import ./version { Version, is_good }

// The editor's state is copied for every event, so the large parts are frozen.
pub type Batch {
  pub readonly exercise: Frozen<Exercise>,
  pub readonly versions: List<Frozen<Version>> = [],
  used_values: Set<List<Text>> = Set(),
}
  // No two versions share all their values.
  claim every later in 0..@versions.size {
    every earlier in 0..later { @versions[earlier].values != @versions[later].values }
  }
  // Each has the results that follow from its values, meets the limits and is clear of the
  // mistakes.
  claim every version in @versions { version.is_right_for(@exercise) }
  claim every version in @versions { @used_values.has(version.values) }
  claim every values in @used_values {
    any version in @versions { version.values == values }
  }
  claim @versions.size <= @exercise.settings.versions

pub fn Batch.new(take exercise: Exercise) -> Batch { Batch { exercise: Frozen.of(exercise) } }

pub spec fn Batch.has(self, values: [Text]) -> Bool {
  any version in @versions { version.values == values }
}

// How many more versions were asked for.
pub fn Batch.missing(self) -> Int { @exercise.settings.versions - @versions.size }

// Adds the version that has these values, or fails with the reason that it can't be used.
pub fn Batch.offer(edit self, values: List<Text>) {
  require @missing() > 0
  require values.size == @exercise.question.ranges.size

  // A good version that's new is always kept, and so are those before it.
  claim succeeds == (is_good(@exercise, values) and not (old self).has(values))
  claim identical(@exercise, old @exercise)
  claim if fails { identical(@versions, old @versions) }
  claim if succeeds {
    @versions.size == old @versions.size + 1
      and identical(@versions[..old @versions.size], old @versions)
      and @versions[old @versions.size].values == values
  }

  if @used_values.has(values) { fail Rejection.repeated }
  @versions.push(Frozen.of(Version.work_out(@exercise, values)))
  @used_values.add(values)
}
