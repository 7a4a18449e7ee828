test "arithmetic is exact" {
  third = Fraction(1, 3)
  half = Fraction(2, 4)
  expect third.add(half).lowest_terms() == "5/6"
  expect third.sub(half).lowest_terms() == "-1/6"
  expect third.sub(half).abs().lowest_terms() == "1/6"
  expect third.mul(half).lowest_terms() == "1/6"
  expect half.div(third).lowest_terms() == "3/2"
  expect half.sub(half).lowest_terms() == "0"
  expect third.is_less(half) and not half.is_less(Fraction(1, 2))
  expect half.equals(Fraction(1, 2)) and not half.equals(third)
}

test "nothing is lost when the numbers outgrow a machine word" {
  var value = Fraction(1, 3)
  for _ in 0..20 { value = value.mul(Fraction(254, 255)) }
  expect value.lowest_terms().size > 90
  for _ in 0..20 { value = value.div(Fraction(254, 255)) }
  expect value.lowest_terms() == "1/3"
  expect value.round(255, each(Rounding.all)) == 85
}

fn rounded_quarters(rule: Rounding) -> List<Int> {
  [-2, 0, 1, 2, 3, 4, 6, 10].map(quarters => Fraction(quarters, 4).round(1, rule))
}

test "each rule treats ties in its own way" {
  expect rounded_quarters(:down) == [-1, 0, 0, 0, 0, 1, 1, 2]
  expect rounded_quarters(:up) == [0, 0, 1, 1, 1, 1, 2, 3]
  expect rounded_quarters(:nearest) == [0, 0, 0, 1, 1, 1, 2, 3]
  expect rounded_quarters(:even) == [0, 0, 0, 0, 1, 1, 2, 2]
}

test "a decimal keeps its zeros if it isn't exact" {
  expect Fraction(100).decimal() == "100"
  expect Fraction(0).decimal() == "0"
  expect Fraction(-255, 2).decimal() == "-127.5"
  expect Fraction(2, 3).decimal() == "0.667"
  expect Fraction(1_279_999, 10_000).decimal() == "128.000"
  expect Fraction(-1, 10_000).decimal() == "-0.000"
}

test "a number may be a decimal, a percentage or a ratio" {
  expect Fraction.parse(each("0.25", ".25", "25%", "64/256", "0.5/2"))?.lowest_terms() == "1/4"
  expect Fraction.parse("0.00000000000000000001")?.lowest_terms() == "1/100000000000000000000"
  expect Fraction.parse(each("", ".", "%", "-1", "1/0", "1/", "1/2/3", "1.2.3", "1e3")) is none
}
