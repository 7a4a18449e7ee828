test "arithmetic is exact" {
  third = Fraction(1, 3)
  half = Fraction(2, 4)
  expect third.add(half).ratio_text() == "5/6"
  expect third.sub(half).ratio_text() == "-1/6"
  expect third.sub(half).abs().ratio_text() == "1/6"
  expect third.mul(half).ratio_text() == "1/6"
  expect half.div(third).ratio_text() == "3/2"
  expect half.sub(half).ratio_text() == "0"
  expect third.is_less(half) and not half.is_less(Fraction(1, 2))
  expect half.equals(Fraction(1, 2)) and not half.equals(third)
}

test "nothing is lost when the numbers outgrow a machine word" {
  var value = Fraction(1, 3)
  for _ in 0..20 { value = value.mul(Fraction(254, 255)) }
  expect value.ratio_text().size > 90
  for _ in 0..20 { value = value.div(Fraction(254, 255)) }
  expect value.ratio_text() == "1/3"
  expect value.round(255, each(Rounding.all)) == 85
}

test "a fraction is whole in any terms" (top: i32, bottom: u8) {
  divisor = Int(bottom) + 1
  expect Fraction(top, divisor).is_whole() == (top % divisor == 0)
  expect Fraction(top * divisor, divisor).is_whole()
}

fn rounded_quarters(rule: Rounding) -> List<Int> {
  [-2, 0, 1, 2, 3, 4, 6, 10].map(quarters => Fraction(quarters, 4).round(1, rule))
}

test "each rule treats ties in its own way" {
  expect rounded_quarters(:down) == [-1, 0, 0, 0, 0, 1, 1, 2]
  expect rounded_quarters(:up) == [0, 0, 1, 1, 1, 1, 2, 3]
  expect rounded_quarters(:nearest) == [0, 0, 0, 1, 1, 1, 2, 3]
  expect rounded_quarters(:even) == [0, 0, 0, 0, 1, 1, 2, 2]
}

test "a decimal keeps its zeros if it isn't exact" {
  expect Fraction(100).decimal() == "100"
  expect Fraction(0).decimal() == "0"
  expect Fraction(-255, 2).decimal() == "-127.5"
  expect Fraction(2, 3).decimal() == "0.667"
  expect Fraction(1_279_999, 10_000).decimal() == "128.000"
  expect Fraction(-1, 10_000).decimal() == "-0.000"
}

test "a number may be a decimal, a percentage or a ratio" {
  expect Fraction.parse(each("0.25", ".25", "25%", "64/256", "0.5/2"))?.ratio_text() == "1/4"
  expect Fraction.parse("0.00000000000000000001")?.ratio_text() == "1/100000000000000000000"
  expect Fraction.parse(each("", ".", "%", "-1", "1/0", "1/", "1/2/3", "1.2.3", "1e3")) is none
}
