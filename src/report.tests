import ./pipeline { Bits }
import ./syntax

fn has_section(description: Str, section: Str) -> Bool {
  "\n{full_report(syntax.parse(description), 4)}\n".contains("\n{section}\n\n")
}

const small_layer = "input 3 bits\nopacity 2 bits\nmultiply by opacity\ndivide by opacity\n"

test "the report says what was tested" {
  expect has_section(small_layer, """
    Tested 32 inputs: shades 0 to 7 at opacities 0 to 3 (of 3).
    Errors are in levels of the 3-bit output, where white is 7.
    """)
}

test "the worst error comes with its input and a trace" {
  expect has_section(
    "multiply by 1/3, round down",
    """
      Worst error: 0.667 levels (exactly 2/3), from shade 2
        step                round  reference  unrounded  stored   blame
        1. multiply by 1/3  down       0.667      0.667   0/255  -0.667
        The output, 0, is 0.667 levels too dark.
        Most to blame: step 1 (multiply by 1/3).
        Over all inputs, the mean error is 0.332 levels.
      """,
  )
  expect has_section(
    "convert to 16 bits",
    """
      Worst error: 0 levels, from shade 0
        Every output is exact.
      """,
  )
}

test "if every input has the same error, that's the mean" {
  text = full_report(syntax.parse("blend onto 0.0625/255 at 0"), 4)
  expect text.contains("Worst error: 0.063 levels (exactly 1/16)")
  expect text.contains("the mean error is 0.063 levels")
}

test "a mean is shown as if it were exact, at any depth" (bits: Bits, is_dark: Bool) {
  // Every input is off by this many ten-thousandths of a level.
  error = each(990..=1010)
  scale = 10_000 * white(bits)
  background = if is_dark { error } else { scale - error }
  text =
    full_report(syntax.parse("input 1 bit\nblend onto {background}/{scale} at 0, {bits} bits"), 1)
  expect text.contains("the mean error is 0.{((error + 5) / 10).zero_pad(3)} levels")
  lean = if error <= 1000 { "··" } else if is_dark { "--" } else { "++" }
  expect text.contains("▁▁           {lean}\n")
}

test "a round trip gets one of three verdicts" {
  expect has_section(
    "convert to 10 bits\nconvert to 8 bits",
    """
      Round trip: lossless
        All of shades 0 to 255 come back unchanged.
      """,
  )
  expect has_section(small_layer, """
    Round trip: lossy
      Inputs that change: 14 of 32. The first is shade 1 at opacity 0/3, which comes back as 0.
      Of those, 7 would change even with exact arithmetic.
      Opacities where every shade comes back: 3.
    """)
  expect has_section(
    "convert to 5 bits",
    "Round trip: none, since 8-bit shades come out as 5-bit ones",
  )
}

test "surviving shades are counted after each step" {
  expect has_section(small_layer, """
    Surviving shades, out of 8
      opacity  after step 1  after step 2  if exact
            0             1             1         1
            1             3             3         8
            2             6             6         8
            3             8             8         8
      Most to blame for merged shades: step 1 (multiply by opacity).
    """)
  expect has_section(
    "convert to 9 bits",
    """
      Surviving shades, out of 256
        after step 1  if exact
                 256       256
        No shades merge.
      """,
  )
}
