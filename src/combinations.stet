// Numbers the ways to choose one value from each range, so that a search can try them all.
import ./question { Range }

// Whether `values` has one value of each range, as it's printed.
pub spec fn is_combination(ranges: [Range], values: [Text]) -> Bool {
  values.size == ranges.size and every index, range in ranges { range.offers(values[index]) }
}

pub spec fn total(ranges: [Range]) -> Int {
  claim result >= 1

  last = ranges.last() else return 1
  total(ranges[..ranges.size - 1]) * last.value_count()
}

// A combination's number has one digit for each range, whose base is that range's size.
pub spec fn number_of(ranges: [Range], values: [Text]) -> Int {
  if ranges.size == 0 or values.size == 0 { return 0 }
  earlier = ranges[..ranges.size - 1]
  number_of(earlier, values[..values.size - 1])
    + total(earlier) * ranges[ranges.size - 1].index_of(values[values.size - 1])
}

// Returns none if the count doesn't fit in an Int.
pub fn count(ranges: [Range]) -> Int? {
  claim if result is some(found) { found == total(ranges) } else { total(ranges) > Int.max_value() }

  var product = 1
  for at, range in ranges {
    invariant product == total(ranges[..at])

    proof totals_grow(ranges, at + 1)
    product = try product.checked_mul(range.size())
  }

  product
}

// Returns the combination that has this number.
pub fn at(ranges: [Range], number: Size) -> List<Text> {
  claim is_combination(ranges, result)
  claim if number < total(ranges) { number_of(ranges, result) == number }

  var values = List<Text>(), rest: Int = number
  for done, range in ranges {
    invariant rest >= 0 and is_combination(ranges[..done], values)
    invariant number == number_of(ranges[..done], values) + total(ranges[..done]) * rest

    values.push(range.printed(rest % range.size()))
    rest /= range.size()
  }

  proof number_is_in_total(ranges, values)
  values
}

proof fn totals_grow(ranges: [Range], size: Int) {
  require 0 <= size <= ranges.size

  claim total(ranges[..size]) <= total(ranges)

  if size < ranges.size { totals_grow(ranges[..ranges.size - 1], size) }
}

pub proof fn number_is_in_total(ranges: [Range], values: [Text]) {
  require is_combination(ranges, values)

  claim 0 <= number_of(ranges, values) < total(ranges)

  if ranges.size > 0 {
    last = ranges.size - 1
    number_is_in_total(ranges[..last], values[..last])
  }
}

pub proof fn numbers_differ(ranges: [Range], a: [Text], b: [Text]) {
  require is_combination(ranges, a), is_combination(ranges, b)
  require number_of(ranges, a) == number_of(ranges, b)

  claim a == b

  if ranges.size > 0 {
    last = ranges.size - 1
    number_is_in_total(ranges[..last], a[..last])
    number_is_in_total(ranges[..last], b[..last])
    prove ranges[last].index_of(a[last]) == ranges[last].index_of(b[last])
    numbers_differ(ranges[..last], a[..last], b[..last])
  }
}
