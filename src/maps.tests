import ./syntax

type TestedBits = Int where 1 <= it <= 10

test "every input is in exactly one cell" (bits: TestedBits, a: u8, b: u8, is_fixed: Bool) {
  first = min(a, b)
  last = if is_fixed { first } else { max(a, b) }
  tested =
    syntax.parse("input {bits} bits\nopacity 8 bits, from {first} to {last}\ndivide by opacity")
  rows = rows_of(tested)
  expect rows.size <= 16
  var covered = List.filled(256 << bits, 0)
  for row in rows {
    for shades in divide(row.shades, max_columns) {
      for opacity in row.opacities.first..=row.opacities.last {
        for shade in shades.first..=shades.last { covered[(Int(opacity) << bits) + shade] += 1 }
      }
    }
  }

  for index, times in covered {
    expect times == if first <= index >> bits <= last { 1 } else { 0 }
  }
}

test "a symbol covers errors up to and including its limit" {
  sizes =
    [0, 1, 50, 51, 100, 101, 3200, 3201].map(hundredths => size_symbol(Fraction(hundredths, 100)))
  expect sizes.join("") == "·▁▁▂▂▃▇█"
  leans = [-11, -10, 0, 10, 11].map(hundredths => lean_symbol(Fraction(hundredths, 100), 1))
  expect leans.join("") == "-···+"
}

test "a cell leans as soon as its drift is past 0.1 of a level" {
  expect draw(syntax.parse("input 2 bits\nblend onto 0.1/3 at 0")).contains("▁▁▁▁         ····\n")
  expect draw(syntax.parse("input 2 bits\nblend onto 0.1004/3 at 0"))
    .contains("▁▁▁▁         ----\n")
}

test "a row for each opacity" {
  tested = syntax.parse("input 3 bits\nopacity 2 bits\nmultiply by opacity, round down")
  expect draw(tested).starts_with("""
    Error maps, with 1 shade to a cell and darker shades on the left
      opacity  worst error  mean drift
            0  ········     ········
            1  ·▁▂·▁▂·▁     ·--·--·-
            2  ·▂▁·▂▁·▂     ·--·--·-
            3  ········     ········
      Worst, in levels:
    """)
}

test "with no opacity, the shades wrap around" {
  expect draw(syntax.parse("input 6 bits\nmultiply by 1/4, round up")).starts_with("""
    Error maps, with 1 shade to a cell and darker shades on the left
      shades  worst error                       mean drift
        0-31  ·▂▁▁·▂▁▁·▂▁▁·▂▁▁·▂▁▁·▂▁▁·▂▁▁·▂▁▁  ·+++·+++·+++·+++·+++·+++·+++·+++
       32-63  ·▂▁▁·▂▁▁·▂▁▁·▂▁▁·▂▁▁·▂▁▁·▂▁▁·▂▁▁  ·+++·+++·+++·+++·+++·+++·+++·+++
    """)
}
