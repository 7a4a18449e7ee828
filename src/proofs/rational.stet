// Lemmas about rational numbers. Those that take four Ints are about a/b and c/d.
part of rational

// This is Euclid's algorithm: it takes off the whole part, and turns the rest upside down.
spec fn lowest_terms(top: Int, bottom: Int) -> (Int, Int) {
  opaque

  require bottom > 0
  decreases bottom
  claim result.1 > 0 and result.0 * bottom == top * result.1

  floor = top.floor_div(bottom)
  rest = top.floor_mod(bottom)
  if rest == 0 { return (floor, 1) }
  (rest_bottom, rest_top) = lowest_terms(bottom, rest)
  (floor * rest_bottom + rest_top, rest_bottom)
}

proof fn lowest_terms_are_unique(a: Int, b: Int, c: Int, d: Int) {
  require b > 0, d > 0, a * d == c * b
  decreases b
  claim lowest_terms(a, b) == lowest_terms(c, d)

  prove a.floor_mod(b) * d == c.floor_mod(d) * b

  if a.floor_mod(b) > 0 {
    lowest_terms_are_unique(b, a.floor_mod(b), d, c.floor_mod(d))
  }
}

pub proof fn ratios_compare(a: Int, b: Int, c: Int, d: Int) {
  require b > 0, d > 0
  claim (ratio(a, b) == ratio(c, d)) == (a * d == c * b)
  claim ratio(a, b).is_at_most(ratio(c, d)) == (a * d <= c * b)

  if a * d == c * b { lowest_terms_are_unique(a, b, c, d) }
}

pub proof fn ratios_add(a: Int, b: Int, c: Int, d: Int) {
  require b > 0, d > 0
  claim ratio(a, b).plus(ratio(c, d)) == ratio(a * d + c * b, b * d)

  (x, y) = (ratio(a, b), ratio(c, d))
  ratios_compare(x.top * y.bottom + y.top * x.bottom, x.bottom * y.bottom, a * d + c * b, b * d)
}

pub proof fn ratios_subtract(a: Int, b: Int, c: Int, d: Int) {
  require b > 0, d > 0
  claim ratio(a, b).minus(ratio(c, d)) == ratio(a * d - c * b, b * d)

  (x, y) = (ratio(a, b), ratio(c, d))
  ratios_compare(x.top * y.bottom - y.top * x.bottom, x.bottom * y.bottom, a * d - c * b, b * d)
}

pub proof fn ratios_multiply(a: Int, b: Int, c: Int, d: Int) {
  require b > 0, d > 0
  claim ratio(a, b).times(ratio(c, d)) == ratio(a * c, b * d)

  (x, y) = (ratio(a, b), ratio(c, d))
  ratios_compare(x.top * y.top, x.bottom * y.bottom, a * c, b * d)
}

pub proof fn ratios_divide(a: Int, b: Int, c: Int, d: Int) {
  require b > 0, c > 0, d > 0
  claim ratio(c, d).top > 0 and ratio(a, b).divided_by(ratio(c, d)) == ratio(a * d, b * c)

  (x, y) = (ratio(a, b), ratio(c, d))
  ratios_compare(x.top * y.bottom, x.bottom * y.top, a * d, b * c)
}

pub proof fn ratio_drops_its_sign(top: Int, bottom: Int) {
  require bottom > 0
  claim ratio(top, bottom).abs() == ratio(max(top, -top), bottom)

  x = ratio(top, bottom)
  ratios_compare(max(x.top, -x.top), x.bottom, max(top, -top), bottom)
}

pub proof fn order_is_transitive(low: Rational, middle: Rational, high: Rational) {
  require low.is_at_most(middle), middle.is_at_most(high)

  claim low.is_at_most(high)
}

pub proof fn scaling_keeps_order(low: Rational, high: Rational, scale: Int) {
  require low.is_at_most(high), scale >= 0
  claim low.times(whole(scale)).is_at_most(high.times(whole(scale)))

  ratios_compare(low.top * scale, low.bottom, high.top * scale, high.bottom)
}

pub proof fn is_its_own_ratio(number: Rational) { claim number == ratio(number.top, number.bottom) }

pub proof fn ratio_is_proportion(top: Int, bottom: Int) {
  require bottom > 0

  claim ratio(top, bottom).is_proportion() == (0 <= top <= bottom)
}

pub proof fn blend_is_proportion(x: Rational, y: Rational, share: Rational) {
  require x.is_proportion(), y.is_proportion(), share.is_proportion()
  claim x.times(share).plus(y.times(whole(1).minus(share))).is_proportion()

  rest = share.bottom - share.top
  (a, b) = (x.top * share.top, x.bottom * share.bottom)
  (c, d) = (y.top * rest, y.bottom * share.bottom)
  is_its_own_ratio(y)
  prove whole(1).minus(share) == ratio(rest, share.bottom)  // y's weight
  prove x.times(share) == ratio(a, b)                       // x's part of the blend
  ratios_multiply(y.top, y.bottom, rest, share.bottom)
  ratios_add(a, b, c, d)

  // Each term is at most its weight, and the two weights add up to 1.
  mul_monotonic(x.top, x.bottom, share.top * d)
  mul_monotonic(y.top, y.bottom, rest * b)
  ratio_is_proportion(a * d + c * b, b * d)
}

pub proof fn stays_nonnegative(x: Rational, y: Rational) {
  require x.top >= 0, y.top >= 0

  claim x.plus(y).top >= 0 and x.times(y).top >= 0
}

pub proof fn proportions_are_close(x: Rational, y: Rational) {
  require x.is_proportion(), y.is_proportion()
  claim x.minus(y).abs().is_proportion()

  (top, bottom) = (x.top * y.bottom - y.top * x.bottom, x.bottom * y.bottom)
  ratio_drops_its_sign(top, bottom)
  ratio_is_proportion(max(top, -top), bottom)
}

pub proof fn minus_itself(x: Rational) { claim x.minus(x) == whole(0) }

pub proof fn differences_join(x: Rational, y: Rational, z: Rational) {
  claim y.minus(x).plus(z.minus(y)) == z.minus(x)

  (a, b) = (y.top * x.bottom - x.top * y.bottom, y.bottom * x.bottom)
  (c, d) = (z.top * y.bottom - y.top * z.bottom, z.bottom * y.bottom)
  ratios_add(a, b, c, d)
  ratios_compare(a * d + c * b, b * d, z.top * x.bottom - x.top * z.bottom, z.bottom * x.bottom)
}

pub proof fn order_is_total(x: Rational, y: Rational) {
  claim x.is_at_most(y) or y.is_at_most(x)
  claim (x.is_at_most(y) and y.is_at_most(x)) == (x == y)

  ratios_compare(x.top, x.bottom, y.top, y.bottom)
}
