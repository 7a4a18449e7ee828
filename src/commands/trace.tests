// What `trace` prints, and the shades and opacities that it refuses.
import server/scenarios { run_command }
import ../main { coarse, printed, refused, with_tool }

test "trace shows each step, and who's to blame" with scenarios {
  with_tool(() => {
    expect run_command("trace faint 100 --opacity 2") == printed("""
      Trace of shade 100 at opacity 2/255
        step                    round    reference  unrounded   stored  blame
        1. multiply by opacity  nearest      0.784      0.784    1/255  +27.5
        2. divide by opacity    nearest        100      127.5  128/255   +0.5
        The output, 128, is 28 levels too light.
        Most to blame: step 1 (multiply by opacity).
      """)
    expect run_command("trace - 7", input: coarse).stdout.ends_with("The output, 7, is exact.\n")
    expect run_command("trace coarse 1").stdout.contains("The output, 0, is 1 level too dark.\n")
  })
}

test "a faint orange turns gray" with scenarios {
  with_tool(() => {
    expect run_command("trace faint 190 120 70 -a 2").stdout
      .ends_with("\nTogether, (190, 120, 70) comes out as (128, 128, 128).\n")
  })
}

test "each channel of a color gets its own blame" with scenarios {
  with_tool(() => {
    steps = """
      multiply by opacity, round down
      over 200/255 at opacity, round even
      convert to 5 bits
      """
    expect run_command("trace - 190 120 70 --opacity 40", input: steps) == printed("""
      Trace of shade 190 at opacity 40/255
        step                        round    reference  unrounded   stored   blame
        1. multiply by opacity      down        29.804     29.804   29/255  -0.098
        2. over 200/255 at opacity  even       198.431    197.627  198/255  +0.045
        3. convert to 5 bits        nearest     24.123     24.071    24/31  -0.071
        The output, 24, is 0.123 levels too dark.
        Most to blame: step 1 (multiply by opacity).

      Trace of shade 120 at opacity 40/255
        step                        round    reference  unrounded   stored   blame
        1. multiply by opacity      down        18.824     18.824   18/255  -0.100
        2. over 200/255 at opacity  even       187.451    186.627  187/255  +0.045
        3. convert to 5 bits        nearest     22.788     22.733    23/31  +0.267
        The output, 23, is 0.212 levels too light.
        Most to blame: step 3 (convert to 5 bits).

      Trace of shade 70 at opacity 40/255
        step                        round    reference  unrounded   stored   blame
        1. multiply by opacity      down        10.980     10.980   10/255  -0.119
        2. over 200/255 at opacity  even       179.608    178.627  179/255  +0.045
        3. convert to 5 bits        nearest     21.835     21.761    22/31  +0.239
        The output, 22, is 0.165 levels too light.
        Most to blame: step 3 (convert to 5 bits).

      Together, (190, 120, 70) comes out as (24, 23, 22).
      """)
  })
}

test "a shade or an opacity has to suit the pipeline" with scenarios {
  with_tool(() => {
    expect run_command("trace coarse 8") == refused("shade 8 isn't in the pipeline's range, 0 to 7")
    expect run_command("trace coarse -1")
      == refused("shade -1 isn't in the pipeline's range, 0 to 7")
    expect run_command("trace faint 1 -a 0")
      == refused("opacity 0 isn't in the pipeline's range, 1 to 255")
    expect run_command("trace faint 1") == refused("choose an opacity from 1 to 255 with --opacity")
    expect run_command("trace coarse 1 -a 255")
      == refused("--opacity was given, but no step uses the opacity")
  })
}
