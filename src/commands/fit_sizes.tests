// `fit --sizes`.
import server/scenarios { run_command }
import ../main { coarse, no_fit_found, printed, refused, with_tool }

test "--sizes rounds 12 bits up to 16" with scenarios {
  with_tool(() => {
    steps = "table srgb\ninverse table srgb\n"
    expect run_command("fit - --sizes 8,10,16", input: steps) == printed("""
      Goal: a lossless round trip
      As written: not met, since shade 1 comes back as 0
      Shared depths that meet it: 12-32

      Fitted depths
        step                   written  fitted  size  with one bit fewer
        1. table srgb                8      12    16  shade 1 comes back as 2
        2. inverse table srgb        8    kept

      Worst error: 0 levels, from shade 0
      Worst error at these sizes: 0 levels, from shade 0
      """)
  })
}

test "sizes may be unsorted and repeated, and leave kept steps alone" with scenarios {
  with_tool(() => {
    steps = """
      opacity 4 bits
      table srgb, 10 bits
      multiply by opacity, round down
      over 1% at opacity, round down
      inverse table srgb, 8 bits
      convert to 6 bits
      """
    expect run_command("fit - --within 1 --keep 4 --sizes 16,10,8,10", input: steps) == printed("""
      Goal: a worst error of at most 1 level
      As written: not met, since shade 11 at opacity 14/15 is off by 2.045 levels
      Shared depths that meet it: 13-32

      Fitted depths
        step                    written  fitted  size  with one bit fewer
        1. table srgb                10      10    10  shade 3 at opacity 14/15 is off by 1.234 levels
        2. multiply by opacity       10      12    16  shade 11 at opacity 14/15 is off by 1.045 levels
        3. over 1% at opacity        10      13    16  shade 11 at opacity 14/15 is off by 1.045 levels
        4. inverse table srgb         8    kept
        5. convert to 6 bits          6    kept

      Worst error: 0.976 levels (exactly 83/85), from shade 8 at opacity 15/15
      Worst error at these sizes: 0.976 levels (exactly 83/85), from shade 8 at opacity 15/15
      """)
  })
}

test "a fit of 1 bit has a size, and nothing after it" with scenarios {
  with_tool(() => {
    expect run_command("fit - --within 7.0 --sizes 4,8", input: coarse) == printed("""
      Goal: a worst error of at most 7.0 levels
      As written: met
      Shared depths that meet it: 1-32

      Fitted depths
        step                  written  fitted  size  with one bit fewer
        1. convert to 2 bits        2       1     4
        2. convert to 3 bits        3    kept

      Worst error: 6 levels, from shade 6
      Worst error at these sizes: 0 levels, from shade 0
      """)
  })
}

test "the worst error is measured again at the sizes" with scenarios {
  with_tool(() => {
    steps = "table gamma 2.2\ntable gamma 1/2.2\n"
    expect run_command("fit - --within 2 --sizes 1,32", input: steps) == printed("""
      Goal: a worst error of at most 2 levels
      As written: not met, since shade 14 is off by 14 levels
      Shared depths that meet it: 14-32

      Fitted depths
        step                  written  fitted  size  with one bit fewer
        1. table gamma 2.2          8      14    32  shade 3 is off by 3 levels
        2. table gamma 1/2.2        8    kept

      Worst error: 2 levels, from shade 2
      Worst error at these sizes: 0 levels, from shade 0
      """)
  })
}

test "--pipeline prints the fit at the sizes of all the lists" with scenarios {
  with_tool(() => {
    steps = """
      input 5 bits
      opacity 3 bits, from 1 to 7
      table 0 16 64 144 255 of 255, round even, 12 bits
      multiply by opacity
      convert to 6 bits, round down
      divide by opacity
      inverse table 0 16 64 144 255 of 255, 5 bits
      """
    sized = run_command("fit - --keep 1 --sizes 16,32 --sizes 8 --pipeline", input: steps)
    expect sized == printed("""
      input 5 bits
      opacity 3 bits, from 1 to 7
      table 0 16 64 144 255 of 255, 12 bits, round even
      multiply by opacity, 16 bits, round nearest
      convert to 16 bits, round down
      divide by opacity, 8 bits, round nearest
      inverse table 0 16 64 144 255 of 255, 5 bits, round nearest
      """)
    expect run_command("report -", input: sized.stdout).stdout.contains("Round trip: lossless\n")
  })
}

test "sizes are searched again if rounding up misses the goal" with scenarios {
  with_tool(() => {
    steps = "multiply by 0.5, 16 bits\ndivide by 0.5, 10 bits, round up\nconvert to 8 bits\n"
    expect run_command("fit - --sizes 8,10,16", input: steps) == printed("""
      Goal: a lossless round trip
      As written: met
      Shared depths that meet it: 9-32

      Fitted depths
        step                  written  fitted  size  with one bit fewer
        1. multiply by 0.5         16       9    10  shade 1 comes back as 2
        2. divide by 0.5           10       8    10  shade 1 comes back as 2
        3. convert to 8 bits        8    kept

      Worst error: 0 levels, from shade 0
      Worst error at these sizes: 0 levels, from shade 0
      """)
  })
}

test "--pipeline prints what the search at the sizes found" with scenarios {
  with_tool(() => {
    steps = "multiply by 0.7\nconvert to 5 bits\n"
    expect run_command("fit - --within 0.5 --sizes 16,8,10 --pipeline", input: steps) == printed("""
      input 8 bits
      multiply by 0.7, 10 bits, round nearest
      convert to 5 bits, round nearest
      """)
  })
}

test "sizes that are all too small are turned down" with scenarios {
  with_tool(() => {
    steps = "table gamma 2.2\ntable gamma 1/2.2\n"
    expect run_command("fit - --sizes 8,10,16", input: steps) == printed("""
      Goal: a lossless round trip
      As written: not met, since shade 1 comes back as 0
      Shared depths that meet it: 17-32

      Fitted depths
        step                  written  fitted  with one bit fewer
        1. table gamma 2.2          8      17  shade 1 comes back as 0
        2. table gamma 1/2.2        8    kept

      Worst error: 0 levels, from shade 0
      No fit found at these sizes.
      """)
    expect run_command("fit - --sizes 8,10,16 --pipeline", input: steps) == no_fit_found()
  })
}

test "a lone size that misses the goal is turned down, even above the fitted depth" with scenarios {
  with_tool(() => {
    steps = "convert to 5 bits\nconvert to 8 bits, round down\n"
    plain = run_command("fit -", input: steps).stdout
    expect run_command("fit - --sizes 10", input: steps)
      == printed("{plain}No fit found at these sizes.")
    expect run_command("fit - --sizes 10 --pipeline", input: steps) == no_fit_found()
  })
}

test "two sizes have mixes that aren't tried, and one size has none" with scenarios {
  with_tool(() => {
    steps = "table srgb, 12 bits\ninverse table srgb, 8 bits\nconvert to 8 bits, round down\n"
    expect run_command("fit - --sizes 10,16", input: steps) == printed("""
      Goal: a lossless round trip
      As written: met
      Shared depths that meet it: none

      Fitted depths
        step                   written  fitted  with one bit fewer
        1. table srgb               12      12  shade 1 comes back as 2
        2. inverse table srgb        8       8  shade 1 comes back as 0
        3. convert to 8 bits         8    kept

      Worst error: 0 levels, from shade 0
      No fit found at these sizes.
      Not every mix of depths was tried.
      """)
    expect run_command("fit - --sizes 10,10", input: steps).stdout
      .ends_with("\nNo fit found at these sizes.\n")
  })
}

test "with no fit to begin with, sizes aren't mentioned" with scenarios {
  with_tool(() => {
    steps = "multiply by opacity\ndivide by opacity\n"
    expect run_command("fit - --sizes 8,16,32", input: steps) == printed("""
      Goal: a lossless round trip
      As written: not met, since shade 1 at opacity 0/255 comes back as 0
      Shared depths that meet it: none

      No fit found. At 32 bits, shade 1 at opacity 0/255 comes back as 0.
      It would change even with exact arithmetic.
      """)
    expect run_command("fit - --sizes 8,16,32 --pipeline", input: steps) == no_fit_found()
  })
}

test "a size has to be a whole number from 1 to 32" with scenarios {
  with_tool(() => {
    bad = each("33", "0", "-1", "+8", "8.0", "ten", "99999999999999999999", "")
    list = each("8,{bad}", "{bad},8", "{bad}", "16 --sizes={bad}")
    expect run_command("fit - --sizes={list}", input: "table srgb\ninverse table srgb\n")
      == refused("--sizes takes whole numbers from 1 to 32, not \"{bad}\"")
  })
}
