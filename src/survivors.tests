import ./samples { Sample }
import ./syntax

test "a shade survives if no lower one has the same value" (sample: Sample) {
  tested = sample.pipeline()
  for opacity in tested.opacities.first..=tested.opacities.last {
    inputs = tested.inputs_at(opacity)
    census = take_census(tested, opacity)
    for steps, count in census.stored {
      codes = inputs.map(input => tested.stored_after(input, steps).code)
      expect count == inputs.count(input => not codes[..input.shade].has(codes[input.shade]))
    }

    values = inputs.map(input => tested.reference(input).ratio_text())
    expect census.exact == Set.of(values).size
  }
}

test "going back to more bits doesn't bring shades back" {
  census = take_census(syntax.parse("multiply by 0.9\nconvert to 5 bits\nconvert to 8 bits"), 255)
  expect census.stored == [256, 231, 29, 29] and census.exact == 256
  expect most_merging_step([census], 3) == 1
}

test "no step is blamed if nothing merges" {
  expect most_merging_step([take_census(syntax.parse("convert to 9 bits"), 255)], 1) is none
}
