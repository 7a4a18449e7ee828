import ./samples { Sample, within }
import ./syntax

fn Goal.passes(self, pipeline: Pipeline) -> Bool {
  var suspects = List<Input>()
  @is_met_by(pipeline, edit suspects)
}

test "a tolerance is a number of levels, from 0 up" {
  expect Tolerance.parse(each("0", "2", "0.5", "1/3", "99999999999999999999")) is not none
  expect Tolerance.parse(each("", "-1", "+1", "1/0", "1e3", "1 ", "half", "50%")) is none
}

test "a tolerance is compared exactly" {
  tested = syntax.parse("multiply by opacity")
  expect within("127/255").passes(tested) and within("127/255").miss(tested) is none
  just_under = within("126.999999999999999999999999/255")
  expect not just_under.passes(tested)
  expect just_under.miss(tested) == Input { shade: 127, opacity: 1 }
}

test "being lossless and having no error are different goals" {
  inverted = syntax.parse("table 1 0 of 1")
  expect within("0").passes(inverted) and not Goal.lossless.passes(inverted)
  dimmed = syntax.parse("multiply by 0.999")
  expect Goal.lossless.passes(dimmed) and not within("0").passes(dimmed)
}

test "the same codes at another depth aren't a round trip" {
  deeper = syntax.parse("input 1 bit\nmultiply by 1/3, 2 bits")
  expect not Goal.lossless.suits(deeper) and not Goal.lossless.passes(deeper)
}

test "a goal is met just when a report would name no miss" (sample: Sample) {
  tested = sample.round_trip()
  goal = each(Goal.lossless, within("0"), within("1/2"), within("2"))
  expect goal.passes(tested) == (goal.miss(tested) is none)
}

test "a miss becomes a suspect, and suspects that pass don't stand in for the other inputs" {
  var suspects = List<Input>()
  for factor in ["0.998039", "0.998", "0.5"] {
    expect not Goal.lossless.is_met_by(syntax.parse("multiply by {factor}"), edit suspects)
    expect suspects == [Input { shade: 255, opacity: 255 }]
  }

  expect not Goal.lossless.is_met_by(syntax.parse("divide by 0.5"), edit suspects)
  expect Goal.lossless.is_met_by(syntax.parse("divide by 1"), edit suspects)
  expect suspects.map(input => input.shade) == [255, 1]
}
