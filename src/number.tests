import ./helpers { number }

fn equals(value: Number, text: Str) -> Bool { value.compare(number(text)) == 0 }

test "numbers are read as they're written" {
  expect equals(Number.whole(-12), "-12") and equals(number(".5"), "0.50")
  expect equals(number("5.67E-3"), "0.00567") and equals(number("2e3"), "2000")
  expect equals(number("-0.5").negated(), "0.5")
  expect Number.parse(each("", ".", "-", "1.2.3", ".-5", "1e", "1,5", "9e308", "1e99999")) is none
}

test "decimals are exact" {
  expect equals(number("0.1").plus(number("0.2")), "0.3")
  expect equals(number("100000.1").minus(number("100000")), "0.1")
  expect equals(number("1").divided_by(number("-3")).times(number("3")), "-1")
  expect number("1.00000000000000000001").compare(number("1")) > 0
}

test "whole powers are exact, and others are approximate" {
  expect number("1.1").to_power(number("2.0")) is :exact(_)
  expect equals(number("-0.5").to_power(number("-3")), "-8")
  expect equals(number("0.09").to_power(number("0.5")), "0.3")
  expect number("1.0001").to_power(number("10000")).to_estimate().value.is_near(2.718146, 1e-6)
}

test "noise neither separates equal numbers nor survives a subtraction" {
  two = number("2").to_power(number("0.5")).to_power(number("2"))
  expect two.to_estimate().value != 2.0 and equals(two, "2") and two.minus(number("2")).sign() == 0
  expect two.compare(number("2.0000000001")) < 0
}

test "a calculation with no result says why" {
  expect number("1").divided_by(number("0.0")) fails :division_by_zero
  expect number("0").to_power(number("-0.5")) fails :division_by_zero
  expect number("-8").to_power(number("0.5")) fails :not_real
  expect number("1e200").times(number("1e200")) fails :too_large
  expect number("9").to_power(number("1e30")) fails :too_large
}

test "a long sum stays exact, and repeated squaring stays small" {
  var sum = number("0"), square = number("0.999999999")
  for _ in 0..1000 { sum = sum.plus(number("0.1")) }
  for _ in 0..100 { square = square.times(square) }
  expect sum is :exact(_) and equals(sum, "100") and square is :approximate(_)
}

test "arithmetic on hundredths agrees with arithmetic on Ints" (a: i32, b: i32) {
  (x, y) = (number("{a}e-2"), number("{b}e-2"))
  expect equals(x.plus(y), "{Int(a) + b}e-2") and equals(x.minus(y), "{Int(a) - b}e-2")
  expect equals(x.times(y), "{Int(a) * b}e-4")
  expect x.compare(y).sign() == (Int(a) - b).sign()
  if b != 0 { expect x.divided_by(y).times(y).compare(x) == 0 }
}
