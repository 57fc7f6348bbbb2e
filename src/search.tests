import ./helpers { finished, key, parts_example, rejection, three_parts, wall_example }

fn values_in(search: Search) -> List<List<Text>> { search.batch.versions.map(kept => kept.values) }

test "the example gives all its versions, and accounts for every sample" {
  search = finished(wall_example)
  expect search.status() == :complete and Set.of(values_in(search)).size == 30
  expect search.tried == 30 + search.reasons.sum(reason => reason.count)
  expect search.summary() == "30 of 30 versions found, in {search.tried} tries."
}

test "the versions depend on the seed, and not on how the work is sliced" {
  var sliced = Search.new(Exercise.parse(wall_example))
  while sliced.status() is :running { sliced.advance(7) }
  expect values_in(sliced) == values_in(finished(wall_example))
  expect values_in(sliced) != values_in(finished("{wall_example}seed 2"))
}

test "a shortage is exact when every combination can be tried" {
  search = finished(`{a = 1 to 3} {b = 1 to 3}` + "\n---\nanswer y = a * b\nmistake Added: a + b")
  expect search.summary()
    == "12 short: only 8 of 20 versions can be made. Every combination of values was tried."
  [reason] = search.reasons else panic("there should be one reason")
  expect reason.title == `Too close to "Added"` and reason.examples[0].values == ["2", "2"]
}

test "a sample that's rejected in one part leaves the set short" {
  text = three_parts.replace("To = 15", "To = 0 to 20 step 5").replace("versions 1", "versions 5")
  expect key(text).lines()[1].starts_with("1 short: only 4 of 5")
  expect key(text).count("\nVersion ") == 4 and not key(text).contains("To=0")
  expect rejection(text)?.0 == `(b) Too close to "Added the temperatures"`
}

test "a question with no ranges has one version" {
  expect finished("2 and 2?\n---\nanswer y = 4").summary().starts_with("19 short: only 1 of 20")
}

test "a search of too many combinations gives up, and keeps no version twice" {
  set_time_limit(120s)
  search = finished(`{a = 1 to 100001}` + "\n---\nanswer y = a\nlimit a <= 100\nversions 200")
  expect search.status() == :gave_up
    and search.summary().ends_with("100,000 tries. More may exist.")
  expect Set.of(values_in(search)).size == search.batch.versions.size
  expect search.reasons.any(
    reason => reason.title == Rejection.repeated.title(search.batch.exercise)
  )
}

test "more combinations than fit in an Int can be sampled" {
  ranges = ["a", "b", "c"].map(name => "\{{name} = 1 to 999999999999}").join(", ")
  expect finished("{ranges}\n---\nanswer y = a + b + c").status() == :complete
}

type Small = Int where -6 <= it <= 6

test "the versions are just those that a plain count finds" (
  low: Small,
  floor: Small,
  wanted: u8,
  seed: u8,
) {
  search = finished("""
    \{a = {low} to 6} \{b = -3 to 4 step 2}
    ---
    answer y = a * b
    limit y > {floor}
    mistake Added: a + b
    gap 25%
    versions {Int(wanted) + 1}
    seed {seed}
    """)

  var fit = Set<List<Text>>()
  for a in low..=6 {
    for b in [-3, -1, 1, 3] {
      if a * b > floor and 4 * (a + b - a * b).abs() > (a * b).abs() { fit.add(["{a}", "{b}"]) }
    }
  }

  found = Set.of(values_in(search))
  expect fit.has_all(found) and found.size == search.batch.versions.size
  expect found.size == min(fit.size, Int(wanted) + 1)
  expect search.summary().contains("short") == (fit.size <= wanted)
}

test "100,000 combinations are all tried, and only the last of them need be good" {
  set_time_limit(120s)
  search = finished(`{a = 1 to 1000}, {b = 1 to 100}` + "\n---\nanswer y = 1\nlimit a * b = 100000")
  expect search.status() == :exhausted and values_in(search) == [["1000", "100"]]
}

// The values of the example's versions in set ZB5SCL.
const earlier_set = """
  35 4.0 0.72 120 28 6, 20 3.5 0.72 135 38 15, 20 2.0 0.72 130 25 8,
  20 5.5 0.72 120 26 7, 30 4.5 0.72 125 20 10, 40 3.5 0.72 145 36 15,
  40 3.0 0.72 100 21 13, 35 5.0 0.72 180 23 15, 30 5.5 0.72 175 6 11,
  30 5.5 0.72 130 28 10, 25 4.0 0.72 165 34 13, 30 4.5 0.72 135 6 5,
  25 3.0 0.72 140 5 7, 25 3.0 0.72 160 29 12, 30 3.0 0.72 160 19 7,
  40 2.0 0.72 135 15 6, 20 4.0 0.72 155 5 5, 30 5.0 0.72 80 34 14,
  30 3.5 0.72 175 9 10, 35 3.0 0.72 145 33 7, 20 5.0 0.72 140 30 5,
  30 2.0 0.72 100 6 13, 30 5.5 0.72 90 14 11, 35 3.5 0.72 180 22 13,
  20 5.5 0.72 145 19 8, 20 2.5 0.72 85 13 12, 30 2.0 0.72 145 12 11,
  35 4.5 0.72 105 25 15, 25 3.5 0.72 165 24 15, 30 5.5 0.72 180 33 8
  """

test "the example loses only the version where a mistake from a rounded answer is nearly right" {
  kept = finished(parts_example).batch.versions.map(version => version.values.join(" "))
  expect kept.size == 30
  for values in earlier_set.split(',') {
    expect kept.has(values.trim()) == (values.trim() != "25 3.0 0.72 140 5 7")
  }
}
