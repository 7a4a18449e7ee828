test "a table is exact at its entries, and straight between them" {
  zigzag = Curve { entries: [2, 10, 0], scale: 10 }
  values = [0, 1, 2, 3, 4].map(quarters => zigzag.look_up(Fraction(quarters, 4)).ratio_text())
  expect values == ["1/5", "3/5", "1", "1/2", "0"]
}

test "small whole gammas are exact for 8-bit shades" {
  shade = Fraction(each(0..256), 255)
  expect Curve.gamma(1.0).look_up(shade).equals(shade)
  expect Curve.gamma(2.0).look_up(shade).equals(shade.mul(shade))
  expect Curve.gamma(3.0).look_up(shade).equals(shade.mul(shade).mul(shade))
}

test "an entry only leaves its curve to stay apart from its neighbors" (top: u32, bottom: u32) {
  gamma = each((F64(top) + 1.0) / (F64(bottom) + 1.0), 1e-300, 1e-12, 0.001, 5.0, 1e300)
  allowed = if 0.001 <= gamma <= 5.0 { 1e-12 } else { 2.5e-10 }
  curve = Curve.gamma(gamma)
  for shade, entry in curve.entries {
    expect (F64(entry) / F64(curve.scale) - (F64(shade) / 255.0).pow(gamma)).abs() < allowed
  }
}

test "sRGB has its published values" {
  millionths = [0, 10, 128, 188, 255].map(
    shade => Curve.srgb().look_up(Fraction(shade, 255)).round(1_000_000, :nearest)
  )
  expect millionths == [0, 3_035, 215_861, 502_886, 1_000_000]
}

test "the inverse undoes the table exactly, both ways round" (code: u16) {
  value = Fraction(code, 65_535)
  for curve in [Curve.srgb(), Curve.gamma(2.2), Curve { entries: [0, 1], scale: 1 }] {
    expect look_up_inverse(curve, curve.look_up(value)).equals(value)
    expect curve.look_up(look_up_inverse(curve, value)).equals(value)
  }
}

test "a table has no inverse if it's flat, falls or misses an end" {
  expect Curve { entries: [0, 1, 3], scale: 3 }.is_invertible()
  expect not Curve {
    entries: each([0, 0, 3], [3, 1, 0], [1, 2, 3], [0, 1, 2]),
    scale: 3,
  }.is_invertible()
}
