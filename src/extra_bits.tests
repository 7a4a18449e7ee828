import ./syntax

fn advice_on(description: Str, extra: Extra) -> Text {
  tested = syntax.parse(description)
  advise(tested, sweep.measure(tested), extra)
}

test "a trial is the pipeline that a user would write to get those bits" {
  tested = syntax.parse("multiply by 1/3\ndivide by 1/3, 30 bits\nmultiply by 1, 8 bits")
  expect widened(tested, 0, 1, 4)
    == syntax.parse("multiply by 1/3, 12 bits\ndivide by 1/3, 30 bits\nmultiply by 1, 8 bits")
  expect widened(tested, 0, 2, 4).steps.map(step => step.bits) == [12, 32, 8]
}

test "the narrow step in the middle gains most" {
  expect advice_on("convert to 16 bits\nconvert to 2 bits\nconvert to 8 bits", 2) == """
    With 2 extra bits
      widened                    bits  worst error  mean error
      nothing                               42.000      21.164
      1. convert to 16 bits  16 to 18       42.000      21.164
      2. convert to 2 bits     2 to 4        8.000       4.219
      3. convert to 8 bits    8 to 10       42.000      21.164
      steps 1 to 2 together                  8.000       4.219
      Best for the worst error: step 2 (convert to 2 bits).
      Best for the mean error: step 2 (convert to 2 bits).

    """
}

test "the advice says if it needs a deeper output" {
  expect advice_on("multiply by 1/7", 4)
    .ends_with("Best for the mean error: step 1 (multiply by 1/7), the output.\n")
}

test "bits that don't help aren't recommended" {
  expect advice_on("multiply by 1", 1).contains("just one step doesn't lower the worst error.\n")
  expect best_improvement([Fraction(2), Fraction(3)], Fraction(4, 2)) is none
  expect best_improvement([Fraction(2), Fraction(1), Fraction(2, 2)], Fraction(3)) == 1
}

test "rounding the means doesn't decide a tie between them" {
  no_gain = "input 2 bits\ninverse table 0 1 4 9 of 9, round even\ntable 1 7 2 5 of 8"
  expect advice_on(no_gain, 4).ends_with("Widening just one step doesn't lower the mean error.\n")
  equal_gains = """
    input 1 bit
    table 1 7 2 5 of 8, 6 bits, round down
    convert to 5 bits
    divide by 70%, 3 bits, round down
    """
  expect advice_on(equal_gains, 1).ends_with("mean error: step 1 (table of 4 entries).\n")
}

test "a gain from the 32nd bit isn't taken for a tie" {
  expect advice_on("input 1 bit\nmultiply by 1/3, 31 bits", 1)
    .ends_with("mean error: step 1 (multiply by 1/3), the output.\n")
}
