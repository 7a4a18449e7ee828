// Lemmas about tables.
part of curve

spec fn line_spanning(curve: Curve, x: Rational) -> Int {
  opaque

  require x.is_proportion()
  claim curve.line_spans(result, x)

  min(x.top * curve.gaps() / x.bottom, curve.gaps() - 1)
}

// Where two lines meet, either one gives the table's value.
proof fn lines_meet(curve: Curve, index: Int, other: Int, x: Rational) {
  require curve.line_spans(index, x), curve.line_spans(other, x), index < other

  claim curve.on_line(index, x) == curve.on_line(other, x)

  prove other == index + 1 and x.top * curve.gaps() == other * x.bottom

  corner = ratio(curve.entries[other] * x.bottom, x.bottom * curve.scale)
  prove curve.on_line(index, x) == corner
  prove curve.on_line(other, x) == corner
}

proof fn line_stays_in_range(curve: Curve, index: Int, x: Rational) {
  require curve.line_spans(index, x)
  claim curve.on_line(index, x).is_proportion()

  along = x.top * curve.gaps() - index * x.bottom
  mul_monotonic(curve.entries[index], curve.scale, x.bottom - along)
  mul_monotonic(curve.entries[index + 1], curve.scale, along)
  rational.ratio_is_proportion(
    curve.entries[index] * (x.bottom - along) + curve.entries[index + 1] * along,
    x.bottom * curve.scale,
  )
}

// Both lookups stretch and shift their value in this way.
proof fn rescaling(
  x: Rational,
  stretch: Int,
  start: Int,
  rise: Int,
  run: Int,
  base: Int,
  shrink: Int,
) {
  require run > 0, shrink > 0
  claim x.times(ratio(stretch, 1))
      .minus(ratio(start, 1))
      .times(ratio(rise, run))
      .plus(ratio(base, 1))
      .times(ratio(1, shrink))
    == ratio(
      (x.top * stretch - start * x.bottom) * rise + base * x.bottom * run,
      x.bottom * run * shrink,
    )

  along = x.top * stretch - start * x.bottom
  rational.is_its_own_ratio(x)
  rational.ratios_multiply(x.top, x.bottom, stretch, 1)
  rational.ratios_subtract(x.top * stretch, x.bottom, start, 1)
  rational.ratios_multiply(along, x.bottom, rise, run)
  rational.ratios_add(along * rise, x.bottom * run, base, 1)
  rational.ratios_multiply(along * rise + base * x.bottom * run, x.bottom * run, 1, shrink)
}

proof fn solution_is_on_line(curve: Curve, index: Int, y: Rational) {
  require curve.line_reaches(index, y)

  spec x = curve.solve_line(index, y)
  claim curve.line_spans(index, x) and x.is_proportion()
  claim curve.on_line(index, x) == y

  low = curve.entries[index]
  rise = curve.entries[index + 1] - low
  climb = y.top * curve.scale - low * y.bottom
  along = x.top * curve.gaps() - index * x.bottom
  same_share(along, x.bottom, climb, rise * y.bottom)
  rational.is_its_own_ratio(y)
  rational.ratios_compare(
    low * (x.bottom - along) + curve.entries[index + 1] * along,
    x.bottom * curve.scale,
    y.top,
    y.bottom,
  )
}

proof fn line_solves_back(curve: InvertibleCurve, index: Int, x: Rational) {
  require curve.line_spans(index, x)

  spec y = curve.on_line(index, x)
  claim curve.line_reaches(index, y) and curve.solve_line(index, y) == x

  rise = (curve.entries[index + 1] - curve.entries[index]) * y.bottom
  climb = y.top * curve.scale - curve.entries[index] * y.bottom
  along = x.top * curve.gaps() - index * x.bottom
  same_share(climb, rise, along, x.bottom)
  rational.is_its_own_ratio(x)
  rational.ratios_compare(index * rise + climb, rise * curve.gaps(), x.top, x.bottom)
}

proof fn same_share(a: Int, b: Int, c: Int, d: Int) {
  require b > 0, d > 0, a * d == c * b, 0 <= c <= d

  claim 0 <= a <= b
}

// A rising table reaches each height just once, though two lines may meet there.
proof fn solutions_agree(curve: InvertibleCurve, index: Int, other: Int, y: Rational) {
  require curve.line_reaches(index, y), curve.line_reaches(other, y), index < other
  claim curve.solve_line(index, y) == curve.solve_line(other, y)

  entries_rise(curve, index + 1, other)
  prove other == index + 1
  prove y.top * curve.scale == curve.entries[other] * y.bottom
  before = (curve.entries[other] - curve.entries[index]) * y.bottom
  after = (curve.entries[other + 1] - curve.entries[other]) * y.bottom
  prove curve.solve_line(index, y) == ratio(other * before, before * curve.gaps())
  rational.ratios_compare(
    other * before,
    before * curve.gaps(),
    other * after,
    after * curve.gaps(),
  )
}

proof fn entries_rise(curve: InvertibleCurve, low: Int, high: Int) {
  require 0 <= low <= high < curve.entries.size
  decreases high
  claim curve.entries[high] - curve.entries[low] >= high - low

  if low < high { entries_rise(curve, low, high - 1) }
}

// Returns the first line that reaches y, of those from `index` on.
spec fn first_line_reaching(curve: InvertibleCurve, y: Rational, index: Int) -> Int {
  require y.is_proportion(), 0 <= index < curve.gaps()
  require curve.entries[index] * y.bottom <= y.top * curve.scale
  decreases curve.gaps() - index
  claim curve.line_reaches(result, y)

  if curve.line_reaches(index, y) { index } else { first_line_reaching(curve, y, index + 1) }
}

proof fn any_line_gives_inverse(curve: InvertibleCurve, index: Int, y: Rational) {
  require y.is_proportion(), curve.line_reaches(index, y)
  claim inverse_at(curve, y) == curve.solve_line(index, y)

  first = first_line_reaching(curve, y, 0)
  if first < index { solutions_agree(curve, first, index, y) }
}
