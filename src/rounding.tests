import ./helpers { number }

fn figures(text: Str, count: Figures) -> Text { round(number(text), :figures(count)).text }
fn places(text: Str, count: Places) -> Text { round(number(text), :places(count)).text }

test "significant figures keep their zeros" {
  expect figures("1234.5", 3) == "1230" and figures("0.012", 3) == "0.0120"
  expect figures("100", 3) == "100" and figures("1", 3) == "1.00" and figures("0", 3) == "0"
  expect figures("9.996", 3) == "10.0" and figures("999.5", 3) == "1000"
  expect figures("9.994", 3) == "9.99" and figures("0.95", 1) == "1"
}

test "a tie goes away from zero" {
  expect figures("2.675", 3) == "2.68" and figures("-2.665", 3) == "-2.67"
  expect places("1.005", 2) == "1.01" and places("-0.5", 0) == "-1"
  expect round(:approximate(Estimate.nearest(2.6749999999999994)), :figures(3)).text == "2.68"
}

test "very large and very small numbers get an exponent" {
  expect figures("999400000", 3) == "999000000" and figures("999500000", 3) == "1.00e9"
  expect figures("0.0001", 2) == "0.00010" and figures("-0.0000567", 1) == "-6e-5"
}

test "there's no negative zero" { expect places("-0.004", 2) == "0.00" }

test "a rounded number is what its text spells, and is within half a unit" (
  top: i32,
  bottom: u16,
  count: Figures,
) {
  exact = Number.whole(top).divided_by(Number.whole(Int(bottom) + 1))
  by_figures = round(exact, :figures(count))
  by_places = round(exact, :places(count))
  expect number(by_figures.text).compare(by_figures.number()) == 0
  expect number(by_places.text).compare(by_places.number()) == 0
  expect by_figures.number().minus(exact).abs().compare(exact.abs().times(number("5e-{count}")))
    <= 0
  expect by_places.number().minus(exact).abs().compare(number("0.5e-{count}")) <= 0
}
