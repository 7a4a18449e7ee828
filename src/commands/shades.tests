// What `shades` prints.
import server/scenarios { run_command }
import ../main { faint, printed, refused, with_tool }

test "shades lists what merges, where, and how far it drifts" with scenarios {
  with_tool(() => {
    expect run_command("shades faint -a 2") == printed("""
      Surviving shades at opacity 2/255: 3 of 256
         shades  output   reference       drift  merged by
           0-63       0     0 to 63    -63 to 0  step 1
         64-191     128   64 to 191  -63 to +64  step 1
        192-255     255  192 to 255    0 to +63  step 1
      """)
    expect run_command("shades -", input: "input 3 bits\nmultiply by 1/2\nconvert to 2 bits")
      == printed("""
        Surviving shades: 3 of 8
          shades  output       reference             drift  merged by
             0-2       0      0 to 0.429       -0.429 to 0  step 1, step 2
             3-6       1  0.643 to 1.286  -0.286 to +0.357  step 1, step 2
               7       2             1.5              +0.5
        """)
  })
}

test "four shades survive at opacity 3" with scenarios {
  with_tool(() => {
    expect run_command("shades faint --opacity 3") == printed("""
      Surviving shades at opacity 3/255: 4 of 256
         shades  output   reference       drift  merged by
           0-42       0     0 to 42    -42 to 0  step 1
         43-127      85   43 to 127  -42 to +42  step 1
        128-212     170  128 to 212  -42 to +42  step 1
        213-255     255  213 to 255    0 to +42  step 1
      """)
  })
}

test "shades that merge needn't be neighbors" with scenarios {
  with_tool(() => {
    expect run_command("shades -", input: "input 2 bits\ntable 0 3 3 0 of 3") == printed("""
      Surviving shades: 2 of 4
        shades  output  reference  drift  merged by
          0, 3       0          0      0  step 1
           1-2       3          3      0  step 1
      """)
  })
}

test "a band with more than four runs continues on the next row" with scenarios {
  with_tool(() => {
    steps = """
      input 4 bits
      table 0 1 0 3 0 5 0 7 0 9 0 11 0 13 0 15 of 15
      convert to 2 bits
      """
    expect run_command("shades -", input: steps) == printed("""
      Surviving shades: 4 of 16
               shades  output   reference         drift  merged by
        0-2, 4, 6, 8,       0    0 to 0.2     -0.2 to 0  step 1, step 2
           10, 12, 14
              3, 5, 7       1  0.6 to 1.4  -0.4 to +0.4  step 2
                9, 11       2  1.8 to 2.2  -0.2 to +0.2  step 2
               13, 15       3    2.6 to 3     0 to +0.4  step 2
      """)
  })
}

test "one scattered band doesn't stretch all the other rows" with scenarios {
  with_tool(() => {
    entries = List.filled_by(256, shade => "{shade * (shade % 2)}").join(" ")
    listing = run_command("shades -", input: "table {entries} of 255").stdout
    expect listing.starts_with("Surviving shades: 129 of 256\n")
    expect listing.lines().all(line => line.size <= 100)
  })
}

test "shades has to be told which opacity" with scenarios {
  with_tool(() => {
    expect run_command("shades -", input: faint)
      == refused("choose an opacity from 1 to 255 with --opacity")
  })
}
