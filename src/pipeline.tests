fn result_of(operation: Operation, value: Fraction, opacity: Fraction) -> Text {
  operation.apply(value, opacity).ratio_text()
}

test "each operation follows its formula" {
  half = Fraction(1, 2)
  third = Fraction(1, 3)
  expect result_of(:multiply(:opacity), half, third) == "1/6"
  expect result_of(:multiply(:fixed(half)), half, third) == "1/4"
  expect result_of(:divide(:opacity), third, half) == "2/3"
  expect result_of(:blend(Fraction(1, 5), :opacity), half, third) == "3/10"
  expect result_of(:over(Fraction(1, 5), :opacity), half, third) == "19/30"
  expect result_of(:convert, half, third) == "1/2"
}

test "a result stays between black and white" {
  expect result_of(:divide(:opacity), Fraction(1, 2), Fraction(1, 3)) == "1"
  expect result_of(:divide(:opacity), Fraction(1, 2), Fraction(0)) == "0"
  expect result_of(:over(Fraction(1), :opacity), Fraction(1, 2), Fraction(1, 3)) == "1"
}

fn eight_bit_step(operation: Operation, rounding: Rounding) -> Step {
  Step { words: "", label: "", operation, bits: 8, rounding }
}

test "multiplying agrees with the usual integer formulas" (shade: u8, opacity: u8) {
  pixel = Pixel { code: shade, bits: 8 }
  product = Int(shade) * opacity
  for (rounding, bias) in [(Rounding.down, 0), (Rounding.nearest, 127), (Rounding.up, 254)] {
    step = eight_bit_step(:multiply(:opacity), rounding)
    expect step.run(pixel, Fraction(opacity, 255)).code == (product + bias) / 255
  }
}

test "a faint layer drifts from its reference" {
  pipeline = Pipeline {
    input_bits: 8,
    opacity_bits: 8,
    opacities: Span { first: 0, last: 255 },
    steps: [
      eight_bit_step(:multiply(:opacity), :nearest),
      eight_bit_step(:divide(:opacity), :down),
    ],
  }

  input = Input { shade: 100, opacity: 2 }
  expect pipeline.stored_after(input, 1).code == 1
  expect pipeline.output(input).code == 127
  expect pipeline.reference(input).equals(Fraction(100, 255))
  expect pipeline.exact_after(input, 1).equals(Fraction(1, 2))
  expect pipeline.drift(input).equals(Fraction(27, 255))
}
