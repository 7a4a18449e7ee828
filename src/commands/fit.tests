// The goals, answers and refusals of `fit`. See also no_fit.tests and fit_sizes.tests.
import server/scenarios { run_command }
import ../main { faint, printed, refused, with_tool }

test "premultiplying needs 16 bits" with scenarios {
  with_tool(() => {
    expect run_command("fit -", input: faint) == printed("""
      Goal: a lossless round trip, at opacities 1 to 255 (of 255)
      As written: not met, since shade 1 at opacity 1/255 comes back as 0
      Shared depths that meet it: 16-32

      Fitted depths
        step                    written  fitted  with one bit fewer
        1. multiply by opacity        8      16  shade 1 at opacity 1/255 comes back as 2
        2. divide by opacity          8    kept

      Worst error: 0 levels, from shade 0 at opacity 1/255
      """)
  })
}

test "either goal names a narrowed range of opacities, and not a full one" with scenarios {
  with_tool(() => {
    steps = "input 2 bits\nmultiply by opacity\ndivide by opacity\n"
    expect run_command("fit - --within 1", input: "opacity 3 bits, from 5 to 5\n{steps}").stdout
      .starts_with("Goal: a worst error of at most 1 level, at opacities 5 to 5 (of 7)\n")
    expect run_command("fit -", input: "opacity 3 bits, from 0 to 6\n{steps}").stdout
      .starts_with("Goal: a lossless round trip, at opacities 0 to 6 (of 7)\n")
    expect run_command("fit -", input: "opacity 3 bits, from 0 to 7\n{steps}").stdout
      .starts_with("Goal: a lossless round trip\n")
  })
}

test "a fit within a tolerance names the worst inputs, and leaves kept steps alone" with scenarios {
  with_tool(() => {
    steps = """
      opacity 4 bits
      table srgb, 10 bits
      multiply by opacity, round down
      over 1% at opacity, round down
      inverse table srgb, 8 bits
      convert to 6 bits
      """
    expect run_command("fit - --within 1 --keep 4", input: steps) == printed("""
      Goal: a worst error of at most 1 level
      As written: not met, since shade 11 at opacity 14/15 is off by 2.045 levels
      Shared depths that meet it: 13-32

      Fitted depths
        step                    written  fitted  with one bit fewer
        1. table srgb                10      10  shade 3 at opacity 14/15 is off by 1.234 levels
        2. multiply by opacity       10      12  shade 11 at opacity 14/15 is off by 1.045 levels
        3. over 1% at opacity        10      13  shade 11 at opacity 14/15 is off by 1.045 levels
        4. inverse table srgb         8    kept
        5. convert to 6 bits          6    kept

      Worst error: 0.976 levels (exactly 83/85), from shade 8 at opacity 15/15
      """)
  })
}

test "fit lists just the shared depths that work" with scenarios {
  with_tool(() => {
    steps = "convert to 5 bits\nconvert to 8 bits, round down\n"
    expect run_command("fit -", input: steps) == printed("""
      Goal: a lossless round trip
      As written: not met, since shade 1 comes back as 0
      Shared depths that meet it: 8, 16, 24, 32

      Fitted depths
        step                  written  fitted  with one bit fewer
        1. convert to 5 bits        5       8  shade 1 comes back as 0
        2. convert to 8 bits        8    kept

      Worst error: 0 levels, from shade 0
      """)
  })
}

test "a file that meets the goal is trimmed too" with scenarios {
  with_tool(() => {
    steps = """
      input 4 bits
      table srgb, 7 bits
      multiply by 1/3, 8 bits
      inverse table gamma 2, 4 bits
      """
    expect run_command("fit - --within 1/2", input: steps) == printed("""
      Goal: a worst error of at most 1/2 levels
      As written: met
      Shared depths that meet it: 9-32

      Fitted depths
        step                      written  fitted  with one bit fewer
        1. table srgb                   7       7  shade 1 is off by 0.648 levels
        2. multiply by 1/3              8       8  shade 1 is off by 0.648 levels
        3. inverse table gamma 2        4    kept

      Worst error: 0.491 levels (exactly 8689340391/17708810240), from shade 10
      """)
  })
}

test "a miss that's printed as the tolerance gets its fraction" with scenarios {
  with_tool(() => {
    steps = "opacity 8 bits, from 1 to 4\nmultiply by opacity, 16 bits\nconvert to 8 bits\n"
    expect run_command("fit - --within 0.498", input: steps) == printed("""
      Goal: a worst error of at most 0.498 levels, at opacities 1 to 4 (of 255)
      As written: not met, since shade 127 at opacity 1/255 is off by 0.498 levels (exactly 127/255)
      Shared depths that meet it: none

      No fit found. At 32 bits, shade 127 at opacity 1/255 is off by 0.498 levels (exactly 127/255).
      """)
  })
}

test "with one bit fewer too, unless the miss is printed above the tolerance" with scenarios {
  with_tool(() => {
    steps = "input 3 bits\nmultiply by 1/3, 8 bits\nconvert to 8 bits"
    expect run_command("fit - --within {each("12.571", "12.5714")}", input: steps).stdout
      .contains(" is off by 12.571 levels (exactly 88/7)\n")
    expect run_command("fit - --within 12.5709", input: steps).stdout
      .contains(" is off by 12.571 levels\n")
  })
}

test "a fit of 1 bit can't have one bit fewer" with scenarios {
  with_tool(() => {
    expect run_command("fit coarse --within 7.0") == printed("""
      Goal: a worst error of at most 7.0 levels
      As written: met
      Shared depths that meet it: 1-32

      Fitted depths
        step                  written  fitted  with one bit fewer
        1. convert to 2 bits        2       1
        2. convert to 3 bits        3    kept

      Worst error: 6 levels, from shade 6
      """)
  })
}

test "a step may be kept more than once, and so may the last" with scenarios {
  with_tool(() => {
    steps = "input 2 bits\nmultiply by 1, 5 bits\nmultiply by 1\nmultiply by 1\nconvert to 2 bits"
    plain = run_command("fit - --keep 1,3", input: steps)
    expect plain.stdout.count("kept") == 3
    expect run_command("fit - --keep {each("3,1,3,4", "1 --keep 3")}", input: steps) == plain
  })
}

test "--pipeline prints the fit, and a report on it agrees" with scenarios {
  with_tool(() => {
    steps = """
      # A faint layer, kept in linear light
      input 5 bits
      opacity 3 bits, from 1 to 7

      table 0 16  64 144 255 of 255, round even, 12 bits  # mine
      multiply by opacity
      convert to 6 bits, round down
      divide by opacity
      inverse table 0 16 64 144 255 of 255, 5 bits
      """
    fitted = run_command("fit - --keep 2 --pipeline", input: steps)
    expect fitted == printed("""
      input 5 bits
      opacity 3 bits, from 1 to 7
      table 0 16 64 144 255 of 255, 7 bits, round even
      multiply by opacity, 12 bits, round nearest
      convert to 12 bits, round down
      divide by opacity, 7 bits, round nearest
      inverse table 0 16 64 144 255 of 255, 5 bits, round nearest
      """)
    expect run_command("report -", input: fitted.stdout).stdout.contains("Round trip: lossless\n")
  })
}

test "a fit that can't be searched for is refused" with scenarios {
  with_tool(() => {
    for bad in ["-1", "1/0", "half", "50%", ""] {
      expect run_command("fit coarse --within={bad}")
        == refused("--within takes 0 or more levels, like 2, 0.5 or 1/3, not \"{bad}\"")
    }

    for bad in ["0", "3", "-1", "one", "99999999999999999999", ""] {
      expect run_command("fit coarse --keep 2,{bad}")
        == refused("--keep takes step numbers from 1 to 2, not \"{bad}\"")
    }

    no_free_step = refused("there's no free step, since the last and any in --keep are kept")
    expect run_command("fit coarse --keep 1") == no_free_step
    expect run_command("fit -", input: "multiply by 1") == no_free_step
    expect run_command("fit -", input: "table srgb\nconvert to 5 bits\n") == refused(
      "this isn't a round trip, since 8-bit shades come out as 5-bit ones. Set a goal with --within"
    )
  })
}
