// These tests run the real main on a simulated machine.
import server/scenarios { CommandResult, run_command, start_command, write_file }

const faint = "opacity 8 bits, from 1 to 255\nmultiply by opacity\ndivide by opacity\n"
const coarse = "input 3 bits\nconvert to 2 bits, round down\nconvert to 3 bits\n"

fn with_tool(scene: fn()) {
  scenarios.run(main, autostart: false, files: [("faint", faint), ("coarse", coarse)], scene)
}

fn printed(text: Str) -> CommandResult { CommandResult { stdout: "{text}\n" } }

fn refused(message: Str) -> CommandResult {
  CommandResult { exit_code: 2, stderr: "pixel-lab: {message}\n" }
}

fn no_fit_found() -> CommandResult {
  CommandResult { exit_code: 1, stderr: "pixel-lab: no fit found\n" }
}

test "trace shows each step, and who's to blame" with scenarios {
  with_tool(() => {
    expect run_command("trace faint 100 --opacity 2") == printed("""
      Trace of shade 100 at opacity 2/255
        step                    round    reference  unrounded   stored  blame
        1. multiply by opacity  nearest      0.784      0.784    1/255  +27.5
        2. divide by opacity    nearest        100      127.5  128/255   +0.5
        The output, 128, is 28 levels too light.
        Most to blame: step 1 (multiply by opacity).
      """)
    expect run_command("trace - 7", input: coarse).stdout.ends_with("The output, 7, is exact.\n")
    expect run_command("trace coarse 1").stdout.contains("The output, 0, is 1 level too dark.\n")
  })
}

test "a report on a faint layer has a row of the maps for each opacity" with scenarios {
  with_tool(() => {
    write_file(
      "layer.txt",
      """
        # A faint layer
        input 5 bits
        opacity 4 bits, from 1 to 15

        multiply by opacity, round down
        divide by opacity, round up
        """,
    )
    expect run_command("report layer.txt --extra-bits 2") == printed("""
      Tested 480 inputs: shades 0 to 31 at opacities 1 to 15 (of 15).
      Errors are in levels of the 5-bit output, where white is 31.

      Worst error: 14 levels, from shade 14 at opacity 1/15
        step                    round  reference  unrounded  stored  blame
        1. multiply by opacity  down       0.933      0.933    0/31    -14
        2. divide by opacity    up            14          0    0/31      0
        The output, 0, is 14 levels too dark.
        Most to blame: step 1 (multiply by opacity).
        Over all inputs, the mean error is 1.150 levels.

      Error maps, with 1 shade to a cell and darker shades on the left
        opacity  worst error                       mean drift
              1  ·▂▃▄▄▅▅▅▅▆▆▆▆▆▆·▂▃▄▄▅▅▅▅▆▆▆▆▆▆·▂  ·--------------·--------------·-
              2  ·▂▃▄▄▅▅▅·▂▃▄▄▅▅·▂▃▄▄▅▅▅·▂▃▄▄▅▅·▂  ·-------·------·-------·------·-
              3  ·▂▃▄▄·▂▃▄▄·▂▃▄▄·▂▃▄▄·▂▃▄▄·▂▃▄▄·▂  ·----·----·----·----·----·----·-
              4  ·▂▃▄·▂▃▄·▂▃▄·▂▃·▂▃▄·▂▃▄·▂▃▄·▂▃·▂  ·---·---·---·--·---·---·---·--·-
              5  ·▂▃·▂▃·▂▃·▂▃·▂▃·▂▃·▂▃·▂▃·▂▃·▂▃·▂  ·--·--·--·--·--·--·--·--·--·--·-
              6  ·▂▃·▂·▂▃·▂·▂▃·▂·▂▃·▂·▂▃·▂·▂▃·▂·▂  ·--·-·--·-·--·-·--·-·--·-·--·-·-
              7  ·▂▃·▂·▂·▂·▂·▂·▂·▂▃·▂·▂·▂·▂·▂·▂·▂  ·--·-·-·-·-·-·-·--·-·-·-·-·-·-·-
              8  ·▂·▂·▂·▂·▂·▂·▂··▂·▂·▂·▂·▂·▂·▂··▂  ·-·-·-·-·-·-·-··-·-·-·-·-·-·-··-
              9  ·▂·▂··▂·▂··▂·▂··▂·▂··▂·▂··▂·▂··▂  ·-·-··-·-··-·-··-·-··-·-··-·-··-
             10  ·▂··▂··▂··▂··▂··▂··▂··▂··▂··▂··▂  ·-··-··-··-··-··-··-··-··-··-··-
             11  ·▂··▂···▂···▂···▂··▂···▂···▂···▂  ·-··-···-···-···-··-···-···-···-
             12  ·▂····▂····▂····▂····▂····▂····▂  ·-····-····-····-····-····-····-
             13  ·▂······▂·······▂······▂·······▂  ·-······-·······-······-·······-
             14  ·▂··············▂··············▂  ·-··············-··············-
             15  ································  ································
        Worst, in levels:  · none  ▁ up to 1/2  ▂ 1  ▃ 2  ▄ 4  ▅ 8  ▆ 16  ▇ 32  █ more
        Mean drift:        - darker  + lighter  · within 0.1 of a level

      Round trip: lossy
        Inputs that change: 224 of 480. The first is shade 1 at opacity 1/15, which comes back as 0.
        Opacities where every shade comes back: 15.

      Surviving shades, out of 32
        opacity  after step 1  after step 2  if exact
              1             3             3        32
              2             5             5        32
              4             9             9        32
              8            17            17        32
             15            32            32        32
        Most to blame for merged shades: step 1 (multiply by opacity).

      With 2 extra bits
        widened                   bits  worst error  mean error
        nothing                              14.000       1.150
        1. multiply by opacity  5 to 7        3.000       0.133
        2. divide by opacity    5 to 7       14.000       1.310
        Best for the worst error: step 1 (multiply by opacity).
        Best for the mean error: step 1 (multiply by opacity).
      """)
  })
}

test "a report on a pipeline that ends at another depth has no round trip" with scenarios {
  with_tool(() => {
    steps = """
      input 6 bits
      table srgb, 8 bits
      blend onto 20% at 3/4, round even
      inverse table srgb, 4 bits, round down
      """
    expect run_command("report -", input: steps) == printed("""
      Tested 64 inputs: shades 0 to 63.
      Errors are in levels of the 4-bit output, where white is 15.

      Worst error: 0.998 levels (exactly 569592842227/570837625008), from shade 29
        step                      round    reference  unrounded  stored   blame
        1. table srgb             nearest     45.680     45.680  46/255  +0.017
        2. blend onto 20% at 3/4  even        47.010      47.25  47/255  -0.017
        3. inverse table srgb     down         6.998      6.997    6/15  -0.997
        The output, 6, is 0.998 levels too dark.
        Most to blame: step 3 (inverse table srgb).
        Over all inputs, the mean error is 0.539 levels.

      Error maps, with 1 shade to a cell and darker shades on the left
        shades  worst error                       mean drift
          0-31  ▂▂▂▂▂▂▂▁▁▁▁▁▁▂▂▂▂▁▁▁▂▂▂▁▁▁▁▂▂▂▁▁  -------·---------·-----·--------
         32-63  ▂▂▂▁▁▁▂▂▁▁▁▂▂▂▁▁▂▂▂▁▁▂▂▂▁▁▂▂▂▁▁▂  ---·----·-----------------------
        Worst, in levels:  · none  ▁ up to 1/2  ▂ 1  ▃ 2  ▄ 4  ▅ 8  ▆ 16  ▇ 32  █ more
        Mean drift:        - darker  + lighter  · within 0.1 of a level

      Round trip: none, since 6-bit shades come out as 4-bit ones

      Surviving shades, out of 64
        after step 1  after step 2  after step 3  if exact
                  60            56            11        64
        Most to blame for merged shades: step 3 (inverse table srgb).

      With 4 extra bits
        widened                      bits  worst error  mean error
        nothing                                  0.998       0.539
        1. table srgb             8 to 12        0.998       0.524
        2. blend onto 20% at 3/4  8 to 12        0.994       0.538
        3. inverse table srgb      4 to 8        0.137       0.037
        steps 1 to 2 together                    0.998       0.554
        Best for the worst error: step 3 (inverse table srgb), the output.
        Best for the mean error: step 3 (inverse table srgb), the output.
      """)
  })
}

test "report tries 4 extra bits, or as many as it's told" with scenarios {
  with_tool(() => {
    expect run_command("report coarse").stdout.contains("\nWith 4 extra bits\n")
    expect run_command("report coarse --extra-bits 1").stdout.contains("\nWith 1 extra bit\n")
    expect run_command("report coarse --extra-bits 0").exit_code == 2
  })
}

test "a faint orange turns gray" with scenarios {
  with_tool(() => {
    expect run_command("trace faint 190 120 70 -a 2").stdout
      .ends_with("\nTogether, (190, 120, 70) comes out as (128, 128, 128).\n")
  })
}

test "each channel of a color gets its own blame" with scenarios {
  with_tool(() => {
    steps = """
      multiply by opacity, round down
      over 200/255 at opacity, round even
      convert to 5 bits
      """
    expect run_command("trace - 190 120 70 --opacity 40", input: steps) == printed("""
      Trace of shade 190 at opacity 40/255
        step                        round    reference  unrounded   stored   blame
        1. multiply by opacity      down        29.804     29.804   29/255  -0.098
        2. over 200/255 at opacity  even       198.431    197.627  198/255  +0.045
        3. convert to 5 bits        nearest     24.123     24.071    24/31  -0.071
        The output, 24, is 0.123 levels too dark.
        Most to blame: step 1 (multiply by opacity).

      Trace of shade 120 at opacity 40/255
        step                        round    reference  unrounded   stored   blame
        1. multiply by opacity      down        18.824     18.824   18/255  -0.100
        2. over 200/255 at opacity  even       187.451    186.627  187/255  +0.045
        3. convert to 5 bits        nearest     22.788     22.733    23/31  +0.267
        The output, 23, is 0.212 levels too light.
        Most to blame: step 3 (convert to 5 bits).

      Trace of shade 70 at opacity 40/255
        step                        round    reference  unrounded   stored   blame
        1. multiply by opacity      down        10.980     10.980   10/255  -0.119
        2. over 200/255 at opacity  even       179.608    178.627  179/255  +0.045
        3. convert to 5 bits        nearest     21.835     21.761    22/31  +0.239
        The output, 22, is 0.165 levels too light.
        Most to blame: step 3 (convert to 5 bits).

      Together, (190, 120, 70) comes out as (24, 23, 22).
      """)
  })
}

test "shades lists what merges, where, and how far it drifts" with scenarios {
  with_tool(() => {
    expect run_command("shades faint -a 2") == printed("""
      Surviving shades at opacity 2/255: 3 of 256
         shades  output   reference       drift  merged by
           0-63       0     0 to 63    -63 to 0  step 1
         64-191     128   64 to 191  -63 to +64  step 1
        192-255     255  192 to 255    0 to +63  step 1
      """)
    expect run_command("shades -", input: "input 3 bits\nmultiply by 1/2\nconvert to 2 bits")
      == printed("""
        Surviving shades: 3 of 8
          shades  output       reference             drift  merged by
             0-2       0      0 to 0.429       -0.429 to 0  step 1, step 2
             3-6       1  0.643 to 1.286  -0.286 to +0.357  step 1, step 2
               7       2             1.5              +0.5
        """)
  })
}

test "four shades survive at opacity 3" with scenarios {
  with_tool(() => {
    expect run_command("shades faint --opacity 3") == printed("""
      Surviving shades at opacity 3/255: 4 of 256
         shades  output   reference       drift  merged by
           0-42       0     0 to 42    -42 to 0  step 1
         43-127      85   43 to 127  -42 to +42  step 1
        128-212     170  128 to 212  -42 to +42  step 1
        213-255     255  213 to 255    0 to +42  step 1
      """)
  })
}

test "shades that merge needn't be neighbors" with scenarios {
  with_tool(() => {
    expect run_command("shades -", input: "input 2 bits\ntable 0 3 3 0 of 3") == printed("""
      Surviving shades: 2 of 4
        shades  output  reference  drift  merged by
          0, 3       0          0      0  step 1
           1-2       3          3      0  step 1
      """)
  })
}

test "a band with more than four runs continues on the next row" with scenarios {
  with_tool(() => {
    steps = """
      input 4 bits
      table 0 1 0 3 0 5 0 7 0 9 0 11 0 13 0 15 of 15
      convert to 2 bits
      """
    expect run_command("shades -", input: steps) == printed("""
      Surviving shades: 4 of 16
               shades  output   reference         drift  merged by
        0-2, 4, 6, 8,       0    0 to 0.2     -0.2 to 0  step 1, step 2
           10, 12, 14
              3, 5, 7       1  0.6 to 1.4  -0.4 to +0.4  step 2
                9, 11       2  1.8 to 2.2  -0.2 to +0.2  step 2
               13, 15       3    2.6 to 3     0 to +0.4  step 2
      """)
  })
}

test "one scattered band doesn't stretch all the other rows" with scenarios {
  with_tool(() => {
    entries = List.filled_by(256, shade => "{shade * (shade % 2)}").join(" ")
    listing = run_command("shades -", input: "table {entries} of 255").stdout
    expect listing.starts_with("Surviving shades: 129 of 256\n")
    expect listing.lines().all(line => line.size <= 100)
  })
}

test "a gamma and its reciprocal bring every shade back, given enough bits" with scenarios {
  with_tool(() => {
    steps = "table gamma 2.2, 32 bits\ntable gamma 1/2.2, 8 bits\n"
    expect run_command("trace - 10", input: steps) == printed("""
      Trace of shade 10
        step                  round      reference    unrounded              stored   blame
        1. table gamma 2.2    nearest  3455981.940  3455981.940  3455982/4294967295  +0.000
        2. table gamma 1/2.2  nearest           10       10.000              10/255  -0.000
        The output, 10, is exact.
      """)
    expect run_command("report -", input: steps) == printed("""
      Tested 256 inputs: shades 0 to 255.
      Errors are in levels of the 8-bit output, where white is 255.

      Worst error: 0 levels, from shade 0
        Every output is exact.

      Error maps, with 1 shade to a cell and darker shades on the left
         shades  worst error                       mean drift
           0-31  ································  ································
          32-63  ································  ································
          64-95  ································  ································
         96-127  ································  ································
        128-159  ································  ································
        160-191  ································  ································
        192-223  ································  ································
        224-255  ································  ································
        Worst, in levels:  · none  ▁ up to 1/2  ▂ 1  ▃ 2  ▄ 4  ▅ 8  ▆ 16  ▇ 32  █ more
        Mean drift:        - darker  + lighter  · within 0.1 of a level

      Round trip: lossless
        All of shades 0 to 255 come back unchanged.

      Surviving shades, out of 256
        after step 1  after step 2  if exact
                 256           256       256
        No shades merge.

      With 4 extra bits
        widened                   bits  worst error  mean error
        nothing                               0.000       0.000
        1. table gamma 2.2    32 to 32        0.000       0.000
        2. table gamma 1/2.2   8 to 12        0.029       0.015
        Widening just one step doesn't lower the worst error.
        Widening just one step doesn't lower the mean error.
      """)
  })
}

test "with 8 bits between a gamma and its reciprocal, only rounding is blamed" with scenarios {
  with_tool(() => {
    steps = "table gamma 2.2\ntable gamma 1/2.2\n"
    expect run_command("report -", input: steps) == printed("""
      Tested 256 inputs: shades 0 to 255.
      Errors are in levels of the 8-bit output, where white is 255.

      Worst error: 14 levels, from shade 14
        step                  round    reference  unrounded  stored  blame
        1. table gamma 2.2    nearest      0.430      0.430   0/255    -14
        2. table gamma 1/2.2  nearest         14          0   0/255      0
        The output, 0, is 14 levels too dark.
        Most to blame: step 1 (table gamma 2.2).
        Over all inputs, the mean error is 0.750 levels.

      Error maps, with 1 shade to a cell and darker shades on the left
         shades  worst error                       mean drift
           0-31  ·▂▃▄▄▅▅▅▅▆▆▆▆▆▆▅▅▄▄▃▂·▂▃▄▄▃▂·▂▃▄  ·--------------++++++·---+++·---
          32-63  ▃▂·▂▃▃▂·▂▃▂·▂▂·▂▃▂·▂▂·▂▂·▂▂·▂·▂▂  ++·--++·-++·-+·--+·-+·-+·-+·+·-+
          64-95  ·▂·▂·▂·▂·▂·▂·▂·▂·▂·▂··▂·▂··▂··▂·  ·+·-·-·-·-·-·-·-·-·+··-·+··-··-·
         96-127  ·▂··▂···▂···▂····▂·······▂······  ·-··+···-···+····+·······-······
        128-159  ································  ································
        160-191  ································  ································
        192-223  ································  ································
        224-255  ································  ································
        Worst, in levels:  · none  ▁ up to 1/2  ▂ 1  ▃ 2  ▄ 4  ▅ 8  ▆ 16  ▇ 32  █ more
        Mean drift:        - darker  + lighter  · within 0.1 of a level

      Round trip: lossy
        Inputs that change: 72 of 256. The first is shade 1, which comes back as 0.

      Surviving shades, out of 256
        after step 1  after step 2  if exact
                 184           184       256
        Most to blame for merged shades: step 1 (table gamma 2.2).

      With 4 extra bits
        widened                  bits  worst error  mean error
        nothing                             14.000       0.750
        1. table gamma 2.2    8 to 12        4.000       0.051
        2. table gamma 1/2.2  8 to 12       14.000       0.843
        Best for the worst error: step 1 (table gamma 2.2).
        Best for the mean error: step 1 (table gamma 2.2).
      """)
  })
}

test "a report doesn't blame the arithmetic if every reference rounds back to its shade"
    with scenarios {
  with_tool(() => {
    steps = "table gamma 2.2\ntable gamma 0.4545\n"
    expect run_command("report -", input: steps) == printed("""
      Tested 256 inputs: shades 0 to 255.
      Errors are in levels of the 8-bit output, where white is 255.

      Worst error: 14.004 levels (exactly 1401826121/100102576), from shade 14
        step                   round    reference  unrounded  stored    blame
        1. table gamma 2.2     nearest      0.430      0.430   0/255  -14.004
        2. table gamma 0.4545  nearest     14.004          0   0/255        0
        The output, 0, is 14.004 levels too dark.
        Most to blame: step 1 (table gamma 2.2).
        Over all inputs, the mean error is 0.755 levels.

      Error maps, with 1 shade to a cell and darker shades on the left
         shades  worst error                       mean drift
           0-31  ·▃▄▄▅▅▅▅▆▆▆▆▆▆▆▅▅▄▄▃▂▁▃▄▄▄▃▂▁▃▄▄  ·--------------++++++·---+++·---
          32-63  ▃▂▁▃▄▃▂▁▃▃▂▁▃▂▁▃▄▂▁▃▂▁▃▂▁▃▂▁▂▁▃▂  ++·--++·-++·-+·--+·-+·-+·-+·+·-+
          64-95  ▁▂▁▃▁▃▁▃▁▃▁▃▁▃▁▃▁▃▁▂▁▁▃▁▂▁▁▃▁▁▃▁  ·+·-·-·-·-·-·-·-·-·+··-·+··-··-·
         96-127  ▁▃▁▁▂▁▁▁▃▁▁▁▂▁▁▁▁▂▁▁▁▁▁▁▁▃▁▁▁▁▁▁  ·-··+···-···+····+·······-······
        128-159  ▁▁▁▁▁▁▁▁▁▁▁▁▁▁▁▁▁▁▁▁▁▁▁▁▁▁▁▁▁▁▁▁  ································
        160-191  ▁▁▁▁▁▁▁▁▁▁▁▁▁▁▁▁▁▁▁▁▁▁▁▁▁▁▁▁▁▁▁▁  ································
        192-223  ▁▁▁▁▁▁▁▁▁▁▁▁▁▁▁▁▁▁▁▁▁▁▁▁▁▁▁▁▁▁▁▁  ································
        224-255  ▁▁▁▁▁▁▁▁▁▁▁▁▁▁▁▁▁▁▁▁▁▁▁▁▁▁▁▁▁▁▁·  ································
        Worst, in levels:  · none  ▁ up to 1/2  ▂ 1  ▃ 2  ▄ 4  ▅ 8  ▆ 16  ▇ 32  █ more
        Mean drift:        - darker  + lighter  · within 0.1 of a level

      Round trip: lossy
        Inputs that change: 72 of 256. The first is shade 1, which comes back as 0.

      Surviving shades, out of 256
        after step 1  after step 2  if exact
                 184           184       256
        Most to blame for merged shades: step 1 (table gamma 2.2).

      With 4 extra bits
        widened                   bits  worst error  mean error
        nothing                              14.004       0.755
        1. table gamma 2.2     8 to 12        4.001       0.057
        2. table gamma 0.4545  8 to 12       14.004       0.843
        Best for the worst error: step 1 (table gamma 2.2).
        Best for the mean error: step 1 (table gamma 2.2).
      """)
  })
}

test "the reciprocal may come first, and at another depth" with scenarios {
  with_tool(() => {
    steps = "input 10 bits\ntable gamma 1/2.2, 16 bits\ntable gamma 2.2, 10 bits\n"
    expect run_command("trace - 0 3 1023", input: steps) == printed("""
      Trace of shade 0
        step                  round    reference  unrounded   stored  blame
        1. table gamma 1/2.2  nearest          0          0  0/65535      0
        2. table gamma 2.2    nearest          0          0   0/1023      0
        The output, 0, is exact.

      Trace of shade 3
        step                  round    reference  unrounded      stored   blame
        1. table gamma 1/2.2  nearest   4626.162   4626.162  4626/65535  -0.000
        2. table gamma 2.2    nearest          3      3.000      3/1023  +0.000
        The output, 3, is exact.

      Trace of shade 1023
        step                  round    reference  unrounded       stored  blame
        1. table gamma 1/2.2  nearest      65535      65535  65535/65535      0
        2. table gamma 2.2    nearest       1023       1023    1023/1023      0
        The output, 1023, is exact.

      Together, (0, 3, 1023) comes out as (0, 3, 1023).
      """)
  })
}

test "a gamma of 50% is the inverse of gamma 2" with scenarios {
  with_tool(() => {
    steps = "input 16 bits\ntable gamma 50%, 8 bits, round down\n"
    expect run_command("trace - 100", input: steps) == printed("""
      Trace of shade 100
        step                round  reference  unrounded  stored   blame
        1. table gamma 50%  down       9.959      9.959   9/255  -0.959
        The output, 9, is 0.959 levels too dark.
        Most to blame: step 1 (table gamma 50%).
      """)
  })
}

test "the inverse of gamma 0.5 is gamma 2" with scenarios {
  with_tool(() => {
    steps = "inverse table gamma 0.5, 16 bits\n"
    expect run_command("trace - 10", input: steps) == printed("""
      Trace of shade 10
        step                        round    reference  unrounded     stored   blame
        1. inverse table gamma 0.5  nearest    100.784    100.784  101/65535  +0.216
        The output, 101, is 0.216 levels too light.
        Most to blame: step 1 (inverse table gamma 0.5).
      """)
  })
}

test "premultiplying needs 16 bits" with scenarios {
  with_tool(() => {
    expect run_command("fit -", input: faint) == printed("""
      Goal: a lossless round trip, at opacities 1 to 255 (of 255)
      As written: not met, since shade 1 at opacity 1/255 comes back as 0
      Shared depths that meet it: 16-32

      Fitted depths
        step                    written  fitted  with one bit fewer
        1. multiply by opacity        8      16  shade 1 at opacity 1/255 comes back as 2
        2. divide by opacity          8    kept

      Worst error: 0 levels, from shade 0 at opacity 1/255
      """)
  })
}

test "either goal names a narrowed range of opacities, and not a full one" with scenarios {
  with_tool(() => {
    steps = "input 2 bits\nmultiply by opacity\ndivide by opacity\n"
    expect run_command("fit - --within 1", input: "opacity 3 bits, from 5 to 5\n{steps}").stdout
      .starts_with("Goal: a worst error of at most 1 level, at opacities 5 to 5 (of 7)\n")
    expect run_command("fit -", input: "opacity 3 bits, from 0 to 6\n{steps}").stdout
      .starts_with("Goal: a lossless round trip, at opacities 0 to 6 (of 7)\n")
    expect run_command("fit -", input: "opacity 3 bits, from 0 to 7\n{steps}").stdout
      .starts_with("Goal: a lossless round trip\n")
  })
}

test "a fit within a tolerance names the worst inputs, and leaves kept steps alone" with scenarios {
  with_tool(() => {
    steps = """
      opacity 4 bits
      table srgb, 10 bits
      multiply by opacity, round down
      over 1% at opacity, round down
      inverse table srgb, 8 bits
      convert to 6 bits
      """
    expect run_command("fit - --within 1 --keep 4", input: steps) == printed("""
      Goal: a worst error of at most 1 level
      As written: not met, since shade 11 at opacity 14/15 is off by 2.045 levels
      Shared depths that meet it: 13-32

      Fitted depths
        step                    written  fitted  with one bit fewer
        1. table srgb                10      10  shade 3 at opacity 14/15 is off by 1.234 levels
        2. multiply by opacity       10      12  shade 11 at opacity 14/15 is off by 1.045 levels
        3. over 1% at opacity        10      13  shade 11 at opacity 14/15 is off by 1.045 levels
        4. inverse table srgb         8    kept
        5. convert to 6 bits          6    kept

      Worst error: 0.976 levels (exactly 83/85), from shade 8 at opacity 15/15
      """)
  })
}

test "fit lists just the shared depths that work" with scenarios {
  with_tool(() => {
    steps = "convert to 5 bits\nconvert to 8 bits, round down\n"
    expect run_command("fit -", input: steps) == printed("""
      Goal: a lossless round trip
      As written: not met, since shade 1 comes back as 0
      Shared depths that meet it: 8, 16, 24, 32

      Fitted depths
        step                  written  fitted  with one bit fewer
        1. convert to 5 bits        5       8  shade 1 comes back as 0
        2. convert to 8 bits        8    kept

      Worst error: 0 levels, from shade 0
      """)
  })
}

test "a file that meets the goal is trimmed too" with scenarios {
  with_tool(() => {
    steps = """
      input 4 bits
      table srgb, 7 bits
      multiply by 1/3, 8 bits
      inverse table gamma 2, 4 bits
      """
    expect run_command("fit - --within 1/2", input: steps) == printed("""
      Goal: a worst error of at most 1/2 levels
      As written: met
      Shared depths that meet it: 9-32

      Fitted depths
        step                      written  fitted  with one bit fewer
        1. table srgb                   7       7  shade 1 is off by 0.648 levels
        2. multiply by 1/3              8       8  shade 1 is off by 0.648 levels
        3. inverse table gamma 2        4    kept

      Worst error: 0.491 levels (exactly 8689340391/17708810240), from shade 10
      """)
  })
}

test "with no fit, the miss at 32 bits is shown" with scenarios {
  with_tool(() => {
    steps = "multiply by opacity\ndivide by opacity\n"
    expect run_command("fit -", input: steps) == printed("""
      Goal: a lossless round trip
      As written: not met, since shade 1 at opacity 0/255 comes back as 0
      Shared depths that meet it: none

      No fit found. At 32 bits, shade 1 at opacity 0/255 comes back as 0.
      It would change even with exact arithmetic.
      """)
  })
}

test "with two free steps, no fit found doesn't mean that there's none" with scenarios {
  with_tool(() => {
    steps = "table srgb\ninverse table srgb\nconvert to 8 bits, round down\n"
    expect run_command("fit -", input: steps) == printed("""
      Goal: a lossless round trip
      As written: not met, since shade 1 comes back as 0
      Shared depths that meet it: none

      No fit found. At 32 bits, shade 1 comes back as 0.
      Not every mix of depths was tried.
      """)
  })
}

test "the line about mixes comes last, however many sizes are listed" with scenarios {
  with_tool(() => {
    steps = "input 2 bits\nmultiply by 0\nmultiply by 1\nmultiply by 1\n"
    expect run_command(each("fit -", "fit - --sizes 8"), input: steps).stdout.ends_with(
      "\nIt would change even with exact arithmetic.\nNot every mix of depths was tried.\n"
    )
    expect run_command("fit - --keep 1,1,3", input: steps).stdout.ends_with("exact arithmetic.\n")
    expect run_command("fit - --pipeline", input: steps) == no_fit_found()
  })
}

test "exact arithmetic is only blamed if it would change the input that's named" with scenarios {
  with_tool(() => {
    steps = "input 2 bits\nmultiply by 1\nconvert to 1 bit\ntable 0 1 1 of 1, 2 bits"
    expect run_command("fit - --keep 2", input: steps).stdout.ends_with("exact arithmetic.\n")
    steps_back = "input 2 bits\nmultiply by 1\nconvert to 1 bit\nconvert to 2 bits"
    expect run_command("fit - --keep 2", input: steps_back).stdout
      .ends_with("\nNo fit found. At 32 bits, shade 1 comes back as 0.\n")
    expect run_command("fit - --within 0.25", input: "multiply by 0.5\nconvert to 5 bits").stdout
      .ends_with("\nNo fit found. At 32 bits, shade 255 is off by 0.5 levels.\n")
  })
}

test "fit doesn't blame the arithmetic if the reference rounds back to its shade" with scenarios {
  with_tool(() => {
    steps = "table gamma 2.2\ntable gamma 0.4545\nconvert to 8 bits\n"
    expect run_command("fit - --keep 1", input: steps) == printed("""
      Goal: a lossless round trip
      As written: not met, since shade 1 comes back as 0
      Shared depths that meet it: none

      No fit found. At 32 bits, shade 1 comes back as 0.
      """)
  })
}

test "the reference is rounded by the last step's rule" with scenarios {
  with_tool(() => {
    steps = "table gamma 2.2\ntable gamma 0.4545, round up\n"
    expect run_command("fit -", input: steps) == printed("""
      Goal: a lossless round trip
      As written: not met, since shade 1 comes back as 0
      Shared depths that meet it: none

      No fit found. At 32 bits, shade 1 comes back as 2.
      It would change even with exact arithmetic.
      """)
  })
}

test "a miss that's printed as the tolerance gets its fraction" with scenarios {
  with_tool(() => {
    steps = "opacity 8 bits, from 1 to 4\nmultiply by opacity, 16 bits\nconvert to 8 bits\n"
    expect run_command("fit - --within 0.498", input: steps) == printed("""
      Goal: a worst error of at most 0.498 levels, at opacities 1 to 4 (of 255)
      As written: not met, since shade 127 at opacity 1/255 is off by 0.498 levels (exactly 127/255)
      Shared depths that meet it: none

      No fit found. At 32 bits, shade 127 at opacity 1/255 is off by 0.498 levels (exactly 127/255).
      """)
  })
}

test "with one bit fewer too, unless the miss is printed above the tolerance" with scenarios {
  with_tool(() => {
    steps = "input 3 bits\nmultiply by 1/3, 8 bits\nconvert to 8 bits"
    expect run_command("fit - --within {each("12.571", "12.5714")}", input: steps).stdout
      .contains(" is off by 12.571 levels (exactly 88/7)\n")
    expect run_command("fit - --within 12.5709", input: steps).stdout
      .contains(" is off by 12.571 levels\n")
  })
}

test "a fit of 1 bit can't have one bit fewer" with scenarios {
  with_tool(() => {
    expect run_command("fit coarse --within 7.0") == printed("""
      Goal: a worst error of at most 7.0 levels
      As written: met
      Shared depths that meet it: 1-32

      Fitted depths
        step                  written  fitted  with one bit fewer
        1. convert to 2 bits        2       1
        2. convert to 3 bits        3    kept

      Worst error: 6 levels, from shade 6
      """)
  })
}

test "a step may be kept more than once, and so may the last" with scenarios {
  with_tool(() => {
    steps = "input 2 bits\nmultiply by 1, 5 bits\nmultiply by 1\nmultiply by 1\nconvert to 2 bits"
    plain = run_command("fit - --keep 1,3", input: steps)
    expect plain.stdout.count("kept") == 3
    expect run_command("fit - --keep {each("3,1,3,4", "1 --keep 3")}", input: steps) == plain
  })
}

test "--pipeline prints the fit, and a report on it agrees" with scenarios {
  with_tool(() => {
    steps = """
      # A faint layer, kept in linear light
      input 5 bits
      opacity 3 bits, from 1 to 7

      table 0 16  64 144 255 of 255, round even, 12 bits  # mine
      multiply by opacity
      convert to 6 bits, round down
      divide by opacity
      inverse table 0 16 64 144 255 of 255, 5 bits
      """
    fitted = run_command("fit - --keep 2 --pipeline", input: steps)
    expect fitted == printed("""
      input 5 bits
      opacity 3 bits, from 1 to 7
      table 0 16 64 144 255 of 255, 7 bits, round even
      multiply by opacity, 12 bits, round nearest
      convert to 12 bits, round down
      divide by opacity, 7 bits, round nearest
      inverse table 0 16 64 144 255 of 255, 5 bits, round nearest
      """)
    expect run_command("report -", input: fitted.stdout).stdout.contains("Round trip: lossless\n")
  })
}

test "with no fit, --pipeline prints nothing and exits with 1" with scenarios {
  with_tool(() => {
    steps = "multiply by 0.5\nconvert to 5 bits\n"
    expect run_command("fit - --within 0.25 --pipeline", input: steps) == no_fit_found()
  })
}

test "--sizes rounds 12 bits up to 16" with scenarios {
  with_tool(() => {
    steps = "table srgb\ninverse table srgb\n"
    expect run_command("fit - --sizes 8,10,16", input: steps) == printed("""
      Goal: a lossless round trip
      As written: not met, since shade 1 comes back as 0
      Shared depths that meet it: 12-32

      Fitted depths
        step                   written  fitted  size  with one bit fewer
        1. table srgb                8      12    16  shade 1 comes back as 2
        2. inverse table srgb        8    kept

      Worst error: 0 levels, from shade 0
      Worst error at these sizes: 0 levels, from shade 0
      """)
  })
}

test "sizes may be unsorted and repeated, and leave kept steps alone" with scenarios {
  with_tool(() => {
    steps = """
      opacity 4 bits
      table srgb, 10 bits
      multiply by opacity, round down
      over 1% at opacity, round down
      inverse table srgb, 8 bits
      convert to 6 bits
      """
    expect run_command("fit - --within 1 --keep 4 --sizes 16,10,8,10", input: steps) == printed("""
      Goal: a worst error of at most 1 level
      As written: not met, since shade 11 at opacity 14/15 is off by 2.045 levels
      Shared depths that meet it: 13-32

      Fitted depths
        step                    written  fitted  size  with one bit fewer
        1. table srgb                10      10    10  shade 3 at opacity 14/15 is off by 1.234 levels
        2. multiply by opacity       10      12    16  shade 11 at opacity 14/15 is off by 1.045 levels
        3. over 1% at opacity        10      13    16  shade 11 at opacity 14/15 is off by 1.045 levels
        4. inverse table srgb         8    kept
        5. convert to 6 bits          6    kept

      Worst error: 0.976 levels (exactly 83/85), from shade 8 at opacity 15/15
      Worst error at these sizes: 0.976 levels (exactly 83/85), from shade 8 at opacity 15/15
      """)
  })
}

test "a fit of 1 bit has a size, and nothing after it" with scenarios {
  with_tool(() => {
    expect run_command("fit - --within 7.0 --sizes 4,8", input: coarse) == printed("""
      Goal: a worst error of at most 7.0 levels
      As written: met
      Shared depths that meet it: 1-32

      Fitted depths
        step                  written  fitted  size  with one bit fewer
        1. convert to 2 bits        2       1     4
        2. convert to 3 bits        3    kept

      Worst error: 6 levels, from shade 6
      Worst error at these sizes: 0 levels, from shade 0
      """)
  })
}

test "the worst error is measured again at the sizes" with scenarios {
  with_tool(() => {
    steps = "table gamma 2.2\ntable gamma 1/2.2\n"
    expect run_command("fit - --within 2 --sizes 1,32", input: steps) == printed("""
      Goal: a worst error of at most 2 levels
      As written: not met, since shade 14 is off by 14 levels
      Shared depths that meet it: 14-32

      Fitted depths
        step                  written  fitted  size  with one bit fewer
        1. table gamma 2.2          8      14    32  shade 3 is off by 3 levels
        2. table gamma 1/2.2        8    kept

      Worst error: 2 levels, from shade 2
      Worst error at these sizes: 0 levels, from shade 0
      """)
  })
}

test "--pipeline prints the fit at the sizes of all the lists" with scenarios {
  with_tool(() => {
    steps = """
      input 5 bits
      opacity 3 bits, from 1 to 7
      table 0 16 64 144 255 of 255, round even, 12 bits
      multiply by opacity
      convert to 6 bits, round down
      divide by opacity
      inverse table 0 16 64 144 255 of 255, 5 bits
      """
    sized = run_command("fit - --keep 1 --sizes 16,32 --sizes 8 --pipeline", input: steps)
    expect sized == printed("""
      input 5 bits
      opacity 3 bits, from 1 to 7
      table 0 16 64 144 255 of 255, 12 bits, round even
      multiply by opacity, 16 bits, round nearest
      convert to 16 bits, round down
      divide by opacity, 8 bits, round nearest
      inverse table 0 16 64 144 255 of 255, 5 bits, round nearest
      """)
    expect run_command("report -", input: sized.stdout).stdout.contains("Round trip: lossless\n")
  })
}

test "sizes are searched again if rounding up misses the goal" with scenarios {
  with_tool(() => {
    steps = "multiply by 0.5, 16 bits\ndivide by 0.5, 10 bits, round up\nconvert to 8 bits\n"
    expect run_command("fit - --sizes 8,10,16", input: steps) == printed("""
      Goal: a lossless round trip
      As written: met
      Shared depths that meet it: 9-32

      Fitted depths
        step                  written  fitted  size  with one bit fewer
        1. multiply by 0.5         16       9    10  shade 1 comes back as 2
        2. divide by 0.5           10       8    10  shade 1 comes back as 2
        3. convert to 8 bits        8    kept

      Worst error: 0 levels, from shade 0
      Worst error at these sizes: 0 levels, from shade 0
      """)
  })
}

test "--pipeline prints what the search at the sizes found" with scenarios {
  with_tool(() => {
    steps = "multiply by 0.7\nconvert to 5 bits\n"
    expect run_command("fit - --within 0.5 --sizes 16,8,10 --pipeline", input: steps) == printed("""
      input 8 bits
      multiply by 0.7, 10 bits, round nearest
      convert to 5 bits, round nearest
      """)
  })
}

test "sizes that are all too small are turned down" with scenarios {
  with_tool(() => {
    steps = "table gamma 2.2\ntable gamma 1/2.2\n"
    expect run_command("fit - --sizes 8,10,16", input: steps) == printed("""
      Goal: a lossless round trip
      As written: not met, since shade 1 comes back as 0
      Shared depths that meet it: 17-32

      Fitted depths
        step                  written  fitted  with one bit fewer
        1. table gamma 2.2          8      17  shade 1 comes back as 0
        2. table gamma 1/2.2        8    kept

      Worst error: 0 levels, from shade 0
      No fit found at these sizes.
      """)
    expect run_command("fit - --sizes 8,10,16 --pipeline", input: steps) == no_fit_found()
  })
}

test "a lone size that misses the goal is turned down, even above the fitted depth" with scenarios {
  with_tool(() => {
    steps = "convert to 5 bits\nconvert to 8 bits, round down\n"
    plain = run_command("fit -", input: steps).stdout
    expect run_command("fit - --sizes 10", input: steps)
      == printed("{plain}No fit found at these sizes.")
    expect run_command("fit - --sizes 10 --pipeline", input: steps) == no_fit_found()
  })
}

test "two sizes have mixes that aren't tried, and one size has none" with scenarios {
  with_tool(() => {
    steps = "table srgb, 12 bits\ninverse table srgb, 8 bits\nconvert to 8 bits, round down\n"
    expect run_command("fit - --sizes 10,16", input: steps) == printed("""
      Goal: a lossless round trip
      As written: met
      Shared depths that meet it: none

      Fitted depths
        step                   written  fitted  with one bit fewer
        1. table srgb               12      12  shade 1 comes back as 2
        2. inverse table srgb        8       8  shade 1 comes back as 0
        3. convert to 8 bits         8    kept

      Worst error: 0 levels, from shade 0
      No fit found at these sizes.
      Not every mix of depths was tried.
      """)
    expect run_command("fit - --sizes 10,10", input: steps).stdout
      .ends_with("\nNo fit found at these sizes.\n")
  })
}

test "with no fit to begin with, sizes aren't mentioned" with scenarios {
  with_tool(() => {
    steps = "multiply by opacity\ndivide by opacity\n"
    expect run_command("fit - --sizes 8,16,32", input: steps) == printed("""
      Goal: a lossless round trip
      As written: not met, since shade 1 at opacity 0/255 comes back as 0
      Shared depths that meet it: none

      No fit found. At 32 bits, shade 1 at opacity 0/255 comes back as 0.
      It would change even with exact arithmetic.
      """)
    expect run_command("fit - --sizes 8,16,32 --pipeline", input: steps) == no_fit_found()
  })
}

test "a size has to be a whole number from 1 to 32" with scenarios {
  with_tool(() => {
    bad = each("33", "0", "-1", "+8", "8.0", "ten", "99999999999999999999", "")
    list = each("8,{bad}", "{bad},8", "{bad}", "16 --sizes={bad}")
    expect run_command("fit - --sizes={list}", input: "table srgb\ninverse table srgb\n")
      == refused("--sizes takes whole numbers from 1 to 32, not \"{bad}\"")
  })
}

test "a fit that can't be searched for is refused" with scenarios {
  with_tool(() => {
    for bad in ["-1", "1/0", "half", "50%", ""] {
      expect run_command("fit coarse --within={bad}")
        == refused("--within takes 0 or more levels, like 2, 0.5 or 1/3, not \"{bad}\"")
    }

    for bad in ["0", "3", "-1", "one", "99999999999999999999", ""] {
      expect run_command("fit coarse --keep 2,{bad}")
        == refused("--keep takes step numbers from 1 to 2, not \"{bad}\"")
    }

    no_free_step = refused("there's no free step, since the last and any in --keep are kept")
    expect run_command("fit coarse --keep 1") == no_free_step
    expect run_command("fit -", input: "multiply by 1") == no_free_step
    expect run_command("fit -", input: "table srgb\nconvert to 5 bits\n") == refused(
      "this isn't a round trip, since 8-bit shades come out as 5-bit ones. Set a goal with --within"
    )
  })
}

test "a file that isn't a pipeline is refused" with scenarios {
  with_tool(() => {
    expect run_command("trace x 0") == refused(`"x": no such file or folder`)
    expect run_command("trace - 0", input: "")
      == refused("standard input: the pipeline has no steps")
    write_file("typo", "\ninput 8")
    expect run_command("trace typo 0")
      == refused(`typo, line 2: expected a line like "input 8 bits"`)
    expect run_command("trace - 10", input: "table gamma 0\n")
      == refused(`standard input, line 1: expected a gamma above 0, like 2.2, not "0"`)
    write_file("binary", [0xff])
    expect run_command("trace binary 0") == refused("binary: the text isn't UTF-8")
  })
}

test "a mistake's line number counts comments" with scenarios {
  with_tool(() => {
    write_file("typo.txt", "# A typo\nmultiply by opacity\ndivide by opacity, round off\n")
    expect run_command("report typo.txt")
      == refused(`typo.txt, line 3: round down, up, nearest or even, not "off"`)
  })
}

test "shades has to be told which opacity" with scenarios {
  with_tool(() => {
    expect run_command("shades -", input: faint)
      == refused("choose an opacity from 1 to 255 with --opacity")
  })
}

test "a shade or an opacity has to suit the pipeline" with scenarios {
  with_tool(() => {
    expect run_command("trace coarse 8") == refused("shade 8 isn't in the pipeline's range, 0 to 7")
    expect run_command("trace coarse -1")
      == refused("shade -1 isn't in the pipeline's range, 0 to 7")
    expect run_command("trace faint 1 -a 0")
      == refused("opacity 0 isn't in the pipeline's range, 1 to 255")
    expect run_command("trace faint 1") == refused("choose an opacity from 1 to 255 with --opacity")
    expect run_command("trace coarse 1 -a 255")
      == refused("--opacity was given, but no step uses the opacity")
  })
}

test "help is printed as an answer, and a wrong option as a mistake" with scenarios {
  with_tool(() => {
    expect run_command("report --help") == printed("""
      usage: pixel-lab report [options] FILE
      try every shade and opacity
        -e, --extra-bits N  how many bits to try adding to each step (1 to 31) (4 by default)
        -h, --help
      """)
    expect run_command("--help").stdout.contains("\n  fit FILE ")
    expect run_command("fit --help").stdout.contains("\n  --sizes BITS  give each free step one of")
    expect run_command("report --hlep")
      == refused("unknown option --hlep. Did you mean --help? (see --help)")
  })
}

test "a reader that goes away ends the tool with 141" with scenarios {
  with_tool(() => {
    process = start_command(each("trace coarse 1", "--help"))
    process.close_output()
    expect process.wait_for_exit(1m) == 141
  })
}
