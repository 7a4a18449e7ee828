import ./fraction { Fraction }
import ./samples { Sample, SampleBits, SampleSearch, every_input, within }

fn answer(search: Search, sizes: List<Bits>? = none) -> Text {
  findings = search.run()
  describe(search, findings.shared_depths, Offer.choose(search, findings.fit, sizes))
}

test "the goal covers just the opacities that were tested" (sample: SampleSearch) {
  search = sample.search()
  goal_line = answer(search).lines()[0]
  full = (1 << search.written.opacity_bits) - 1

  // A reader takes a goal that names no range to cover them all.
  var first = 0, last = full
  if goal_line.cut_text(", at opacities ") is (_, some(range)) {
    [from, "to", to, ..] = range.words().list() else panic("a range can't be read")
    first = from.to_int() else panic("a range can't be read")
    last = to.to_int() else panic("a range can't be read")
    expect range.ends_with(" (of {full})") and last - first < full
  }

  if not search.written.uses_opacity() {
    expect not goal_line.contains("opacities")
    return
  }

  tested = every_input(search.written).map(input => input.opacity)
  for opacity in 0..=full { expect (first <= opacity <= last) == tested.has(opacity) }
}

test "an answer with no fit has ruled out every mix, or says that it hasn't" (
  sample: SampleSearch,
  listed: List<SampleBits>,
) {
  search = sample.search()
  sizes: List<Bits> = listed.first_items(3).map(size => Bits(size))
  text = if sizes.is_empty() { answer(search) } else { answer(search, sizes) }
  warning = "\nNot every mix of depths was tried.\n"
  if not text.contains("No fit found") {
    expect not text.contains(warning)
    return
  }

  depths: List<Bits> = if text.contains("at these sizes") {
    Set.of(sizes).keys()
  } else {
    List.filled_by(32, i => Bits(i + 1))
  }

  expect depths.all(bits => search.goal.miss(search.at_shared_depth(bits)) is not none)
  var mixes = 1
  for index in 0..search.written.steps.size {
    if search.is_free(index) { mixes *= depths.size }
  }

  expect text.ends_with(warning) == (mixes > depths.size)
}

test "every miss reads as more than the tolerance" (sample: Sample, bits: SampleBits) {
  written = sample.pipeline()

  // The tolerance is an error that the search may meet, cut to three places or to four.
  nearby = written.with_depth(0, each(written.steps[0].bits, bits, 32))
  scale = each(1000, 10_000)
  cut = nearby.in_output_levels(sweep.measure(nearby).worst).round(scale, :down)
  tolerance = Fraction(cut, scale)
  for line in answer(Search { written, goal: within("{cut}/{scale}"), kept: [] }).lines() {
    (_, some(miss)) = line.cut_text(" is off by ") else continue
    printed = Fraction.parse(miss.cut(' ').0) else panic("an error can't be read")
    if miss.cut_text(" (exactly ") is (_, some(rest)) {
      exact = Fraction.parse(rest.cut(')').0) else panic("a fraction can't be read")
      expect tolerance.is_less(exact) and not tolerance.is_less(printed)
    } else {
      expect tolerance.is_less(printed)
    }
  }
}
