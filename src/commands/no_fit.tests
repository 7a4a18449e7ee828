// What `fit` says when it finds no fit.
import server/scenarios { run_command }
import ../main { no_fit_found, printed, with_tool }

test "with no fit, the miss at 32 bits is shown" with scenarios {
  with_tool(() => {
    steps = "multiply by opacity\ndivide by opacity\n"
    expect run_command("fit -", input: steps) == printed("""
      Goal: a lossless round trip
      As written: not met, since shade 1 at opacity 0/255 comes back as 0
      Shared depths that meet it: none

      No fit found. At 32 bits, shade 1 at opacity 0/255 comes back as 0.
      It would change even with exact arithmetic.
      """)
  })
}

test "with two free steps, no fit found doesn't mean that there's none" with scenarios {
  with_tool(() => {
    steps = "table srgb\ninverse table srgb\nconvert to 8 bits, round down\n"
    expect run_command("fit -", input: steps) == printed("""
      Goal: a lossless round trip
      As written: not met, since shade 1 comes back as 0
      Shared depths that meet it: none

      No fit found. At 32 bits, shade 1 comes back as 0.
      Not every mix of depths was tried.
      """)
  })
}

test "the line about mixes comes last, however many sizes are listed" with scenarios {
  with_tool(() => {
    steps = "input 2 bits\nmultiply by 0\nmultiply by 1\nmultiply by 1\n"
    expect run_command(each("fit -", "fit - --sizes 8"), input: steps).stdout.ends_with(
      "\nIt would change even with exact arithmetic.\nNot every mix of depths was tried.\n"
    )
    expect run_command("fit - --keep 1,1,3", input: steps).stdout.ends_with("exact arithmetic.\n")
    expect run_command("fit - --pipeline", input: steps) == no_fit_found()
  })
}

test "exact arithmetic is only blamed if it would change the input that's named" with scenarios {
  with_tool(() => {
    steps = "input 2 bits\nmultiply by 1\nconvert to 1 bit\ntable 0 1 1 of 1, 2 bits"
    expect run_command("fit - --keep 2", input: steps).stdout.ends_with("exact arithmetic.\n")
    steps_back = "input 2 bits\nmultiply by 1\nconvert to 1 bit\nconvert to 2 bits"
    expect run_command("fit - --keep 2", input: steps_back).stdout
      .ends_with("\nNo fit found. At 32 bits, shade 1 comes back as 0.\n")
    expect run_command("fit - --within 0.25", input: "multiply by 0.5\nconvert to 5 bits").stdout
      .ends_with("\nNo fit found. At 32 bits, shade 255 is off by 0.5 levels.\n")
  })
}

test "fit doesn't blame the arithmetic if the reference rounds back to its shade" with scenarios {
  with_tool(() => {
    steps = "table gamma 2.2\ntable gamma 0.4545\nconvert to 8 bits\n"
    expect run_command("fit - --keep 1", input: steps) == printed("""
      Goal: a lossless round trip
      As written: not met, since shade 1 comes back as 0
      Shared depths that meet it: none

      No fit found. At 32 bits, shade 1 comes back as 0.
      """)
  })
}

test "the reference is rounded by the last step's rule" with scenarios {
  with_tool(() => {
    steps = "table gamma 2.2\ntable gamma 0.4545, round up\n"
    expect run_command("fit -", input: steps) == printed("""
      Goal: a lossless round trip
      As written: not met, since shade 1 comes back as 0
      Shared depths that meet it: none

      No fit found. At 32 bits, shade 1 comes back as 2.
      It would change even with exact arithmetic.
      """)
  })
}

test "with no fit, --pipeline prints nothing and exits with 1" with scenarios {
  with_tool(() => {
    steps = "multiply by 0.5\nconvert to 5 bits\n"
    expect run_command("fit - --within 0.25 --pipeline", input: steps) == no_fit_found()
  })
}
