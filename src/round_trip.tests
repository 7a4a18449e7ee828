import ./fraction { Rounding }
import ./samples { Sample, SampleBits, SampleInputBits, every_input }
import ./syntax

fn verdict_on(description: Str) -> Verdict { verdict(syntax.parse(description)) }

test "going through more bits is lossless, unless both steps round the same way" {
  expect verdict_on("convert to 10 bits\nconvert to 8 bits") == :lossless
  expect verdict_on("convert to 10 bits, round up\nconvert to 8 bits, round down") == :lossless
  expect verdict_on("convert to 10 bits, round down\nconvert to 8 bits, round down")
    == :lossy(Input { shade: 1, opacity: 255 })
  expect verdict_on("convert to 16 bits") == :not_a_round_trip
}

test "one changed value is enough to be lossy, even if it's the last" {
  expect verdict_on("multiply by 0.998039") == :lossy(Input { shade: 255, opacity: 255 })
  expect count_losses(syntax.parse("multiply by 0.998039")).changed == 1
}

test "steps after a comment count, if the lines end with carriage returns" {
  expect verdict_on("multiply by 1  # keep\rconvert to 2 bits\rconvert to 8 bits\r")
    == :lossy(Input { shade: 1, opacity: 255 })
}

test "having no error doesn't make a round trip lossless" {
  steps = "multiply by opacity, 16 bits\ndivide by opacity, 8 bits"
  expect verdict_on(steps) == :lossy(Input { shade: 1, opacity: 0 })
  losses = count_losses(syntax.parse(steps))
  expect losses.changed == 255 and losses.changed_if_exact == 255
  expect verdict_on("opacity 8 bits, from 1 to 255\n{steps}") == :lossless
}

test "the counts agree with the verdict" (sample: Sample) {
  tested = sample.round_trip()
  changed = every_input(tested).filter(input => tested.output(input).code != input.shade)
  losses = count_losses(tested)
  expect losses.changed == changed.size
  expect (verdict(tested) is :lossless) == changed.is_empty()
  for opacity in tested.opacities.first..=tested.opacities.last {
    expect losses.lossless_opacities.has(opacity) == changed.all(input => input.opacity != opacity)
  }
}

test "the arithmetic isn't blamed for a change that more bits would mend" (
  bits: SampleInputBits,
  middle: SampleBits,
  rounding: Rounding,
) {
  // 32 bits are so many that these pipelines then round just as their references do.
  factor = each("0.999", "0.97", "0.71")
  last = "convert to {bits} bits, round {rounding.name}"
  narrow = syntax.parse("input {bits} bits\nmultiply by {factor}, {middle} bits\n{last}")
  wide = narrow.with_depth(0, 32)
  never_back = every_input(narrow).count(input => {
    narrow.output(input).code != input.shade and wide.output(input).code != input.shade
  })

  expect count_losses(narrow).changed_if_exact == never_back
}
