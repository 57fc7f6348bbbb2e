import ./helpers { coarse_answer, is_kept, rejection, three_parts, verdict, work_out }

test "each relation is exact at its boundary" {
  (symbol, below, at, above) = each(
    ("<", true, false, false),
    ("<=", true, true, false),
    ("=", false, true, false),
    ("!=", true, false, true),
    (">=", false, true, true),
    (">", false, false, true),
  )
  statements = "answer y = 1\nlimit a + b {symbol} 0.3"
  expect is_kept(statements, "0.1", "0.19") == below
  expect is_kept(statements, "0.1", "0.2") == at
  expect is_kept(statements, "0.1", "0.21") == above
}

test "every link of every limit counts" {
  statements = "answer y = a\nlimit b = 0\nlimit 1 < a < 5"
  expect is_kept(statements, "3")
  expect not is_kept(statements, each("1", "5")) and not is_kept(statements, "3", "1")
}

test "a limit on the answer holds before and after it's rounded" {
  expect work_out("answer y = a\nlimit y < 5000", "4999.7") fails :breaks_limit(..)
  expect work_out("answer y = a\nlimit y <= 5000", "5000.3") fails :breaks_limit(..)
  expect is_kept("answer y = a\nlimit y <= 5000", "4999.7")
}

test "a limit holds with all the answers unrounded, and with all as the key prints them" {
  answers = "answer y = a\nanswer z = b\nlet sum = y + z\nround 0 places\nlimit"
  expect verdict("{answers} y + z < 4", "1.6", "1.6") == "Breaks y + z < 4"
  expect verdict("{answers} y + z < 2.5", "1.4", "1.4") == "Breaks y + z < 2.5"
  expect is_kept("{answers} y = z", "1.6", "1.6") and is_kept("{answers} sum < 4", "1.6", "1.6")
}

test "a limit isn't met by what's left when two roots cancel" {
  expect not is_kept("answer y = a\nlimit a^0.5 - 1000 < 0.001", "1000002.000001")
  expect not is_kept("answer y = a\nlimit 1e20 * (1 - erf(a)) <= 1", "6")
}

test "limits don't apply to a result from rounded answers" {
  expect is_kept("{coarse_answer}answer z = 10 * y\nlimit z > 12", "1.4")
}

test "a limit applies to the answers in the key, and not to an also-right result" {
  expect rejection("{three_parts}limit R > 0.12") == ("Breaks R > 0.12", "0.12 > 0.12 is false.")
  expect rejection("{three_parts}limit Q < 870") is none
}
