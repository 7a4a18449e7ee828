import ./pipeline { in_levels }
import ./samples { Sample, every_input }
import ./syntax

test "the worst input is the first that no other one beats" (sample: Sample) {
  tested = sample.pipeline()
  errors = measure(tested)
  inputs = every_input(tested)
  expect inputs.all(input => not errors.worst.is_less(tested.error(input)))
  expect inputs.first_where(input => tested.error(input).equals(errors.worst)) == errors.worst_input
}

test "multiplying by opacity is off by under half a level, or under one if it rounds down" {
  nearest = measure(syntax.parse("multiply by opacity"))
  expect in_levels(nearest.worst, 8).ratio_text() == "127/255"
  expect nearest.worst_input == Input { shade: 127, opacity: 1 }
  down = measure(syntax.parse("multiply by opacity, round down"))
  expect in_levels(down.worst, 8).ratio_text() == "254/255"
}

test "the very last input is tried, and the mean covers them all" {
  errors = measure(syntax.parse("input 2 bits\nmultiply by 1/4, round down"))
  expect errors.worst_input.shade == 3
  expect in_levels(errors.mean, 2).round(1000, :nearest) == 375
}
