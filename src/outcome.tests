import ./helpers { is_kept, verdict, work_out }

test "a mistake has to be beyond the gap, on either side of the answer" {
  statements = "answer y = a\nmistake m: b"
  expect not is_kept(statements, "100", each("95", "100", "105"))
  expect is_kept(statements, "100", each("94", "106", "-100"))
  expect not is_kept(statements, "-100", "-104") and is_kept(statements, "-100", "-106")
  expect not is_kept(statements, "0", "0") and is_kept(statements, "0", "0.001")
}

test "a gap can be an amount" {
  statements = each("answer y = a\nmistake m: b\ngap 2", "answer y = a, gap 2\nmistake m: b")
  expect not is_kept(statements, "1", "3") and is_kept(statements, "500", "503")
}

test "rounding can neither close a gap nor make one" {
  statements = "answer y = a\nmistake m: b\nround 1 figure"
  expect not is_kept(statements, "100", "140") and not is_kept(statements, "149", "151")
  expect not is_kept("answer y = a\nmistake m: b", "100", "105.4")
}

test "a wrong result that isn't rounded mustn't be close to the answer in the key" {
  statements = "answer y = a\nmistake m: b"
  expect not is_kept("{statements}\nround 0 places", "18.5", "19.5")  // The key would say 19.
  expect not is_kept(statements, "110.5", "116.5")                    // It would say 111.
}

test "a mistake that's the solution in disguise is never kept" (a: u16, b: u16) {
  disguise = each("(a - b) * (a + b)", "sqrt(a)^4 - sqrt(b)^4", "y * (sin(a)^2 + cos(a)^2)")
  statements = "answer y = a^2 - b^2\nmistake m: {disguise}\ngap 0%"
  if a == b and disguise.starts_with("sqrt") and Int(a).isqrt().pow(2) != a {
    expect verdict(statements, "{a}", "{b}") == `"m" can't be calculated precisely enough`
  } else {
    expect work_out(statements, "{a}", "{b}") fails :too_close(..)
  }
}

test "a root that's exactly on a small gap is too close, whatever its noise" {
  statements = "answer y = sqrt(a)\nmistake m: y + 0.00005\ngap 0.00005\nround 4 places"
  expect not is_kept(statements, "{each(1000..1040)}")
}
