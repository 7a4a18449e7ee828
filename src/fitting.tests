import ./samples { SampleSearch, every_input }

fn answer(search: Search, sizes: [Bits] = []) -> Text { describe(search, search.run(), sizes) }

test "the goal covers just the opacities that were tested" (sample: SampleSearch) {
  search = sample.search()
  goal_line = answer(search).lines()[0]
  full = (1 << search.written.opacity_bits) - 1

  // A reader takes a goal that names no range to cover them all.
  var first = 0, last = full
  if goal_line.cut_text(", at opacities ") is (_, some(range)) {
    [from, "to", to, ..] = range.words().list() else panic("a range can't be read")
    first = from.to_int() else panic("a range can't be read")
    last = to.to_int() else panic("a range can't be read")
    expect range.ends_with(" (of {full})") and last - first < full
  }

  if not search.written.uses_opacity() {
    expect not goal_line.contains("opacities")
    return
  }

  tested = every_input(search.written).map(input => input.opacity)
  for opacity in 0..=full { expect (first <= opacity <= last) == tested.has(opacity) }
}
