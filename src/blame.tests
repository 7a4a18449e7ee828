import ./samples { Sample, every_input }
import ./syntax

test "the shares add up to the drift" (sample: Sample) {
  tested = sample.pipeline()
  for input in every_input(tested) {
    var total = Fraction(0)
    for share in shares(tested, input) { total = total.add(share) }
    expect total.equals(tested.drift(input))
  }
}

test "a small rounding that's magnified later takes the blame" {
  tested = syntax.parse("multiply by opacity\ndivide by opacity, round down")
  input = Input { shade: 100, opacity: 2 }
  expect shares(tested, input).map(share => share.mul(Fraction(255)).decimal()) == ["27.5", "-0.5"]
  expect culprit(tested, input) == 0
  expect culprit(tested, Input { shade: 100, opacity: 255 }) is none
}

test "a step that pushes against the drift isn't blamed" {
  tested = syntax.parse("convert to 2 bits, round up\nconvert to 1 bit, round down")
  expect culprit(tested, Input { shade: 1, opacity: 255 }) == 1
}
