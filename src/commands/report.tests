// Whole reports. src/report.tests checks them a section at a time.
import server/scenarios { run_command, write_file }
import ../main { printed, with_tool }

test "a report on a faint layer has a row of the maps for each opacity" with scenarios {
  with_tool(() => {
    write_file(
      "layer.txt",
      """
        # A faint layer
        input 5 bits
        opacity 4 bits, from 1 to 15

        multiply by opacity, round down
        divide by opacity, round up
        """,
    )
    expect run_command("report layer.txt --extra-bits 2") == printed("""
      Tested 480 inputs: shades 0 to 31 at opacities 1 to 15 (of 15).
      Errors are in levels of the 5-bit output, where white is 31.

      Worst error: 14 levels, from shade 14 at opacity 1/15
        step                    round  reference  unrounded  stored  blame
        1. multiply by opacity  down       0.933      0.933    0/31    -14
        2. divide by opacity    up            14          0    0/31      0
        The output, 0, is 14 levels too dark.
        Most to blame: step 1 (multiply by opacity).
        Over all inputs, the mean error is 1.150 levels.

      Error maps, with 1 shade to a cell and darker shades on the left
        opacity  worst error                       mean drift
              1  ·▂▃▄▄▅▅▅▅▆▆▆▆▆▆·▂▃▄▄▅▅▅▅▆▆▆▆▆▆·▂  ·--------------·--------------·-
              2  ·▂▃▄▄▅▅▅·▂▃▄▄▅▅·▂▃▄▄▅▅▅·▂▃▄▄▅▅·▂  ·-------·------·-------·------·-
              3  ·▂▃▄▄·▂▃▄▄·▂▃▄▄·▂▃▄▄·▂▃▄▄·▂▃▄▄·▂  ·----·----·----·----·----·----·-
              4  ·▂▃▄·▂▃▄·▂▃▄·▂▃·▂▃▄·▂▃▄·▂▃▄·▂▃·▂  ·---·---·---·--·---·---·---·--·-
              5  ·▂▃·▂▃·▂▃·▂▃·▂▃·▂▃·▂▃·▂▃·▂▃·▂▃·▂  ·--·--·--·--·--·--·--·--·--·--·-
              6  ·▂▃·▂·▂▃·▂·▂▃·▂·▂▃·▂·▂▃·▂·▂▃·▂·▂  ·--·-·--·-·--·-·--·-·--·-·--·-·-
              7  ·▂▃·▂·▂·▂·▂·▂·▂·▂▃·▂·▂·▂·▂·▂·▂·▂  ·--·-·-·-·-·-·-·--·-·-·-·-·-·-·-
              8  ·▂·▂·▂·▂·▂·▂·▂··▂·▂·▂·▂·▂·▂·▂··▂  ·-·-·-·-·-·-·-··-·-·-·-·-·-·-··-
              9  ·▂·▂··▂·▂··▂·▂··▂·▂··▂·▂··▂·▂··▂  ·-·-··-·-··-·-··-·-··-·-··-·-··-
             10  ·▂··▂··▂··▂··▂··▂··▂··▂··▂··▂··▂  ·-··-··-··-··-··-··-··-··-··-··-
             11  ·▂··▂···▂···▂···▂··▂···▂···▂···▂  ·-··-···-···-···-··-···-···-···-
             12  ·▂····▂····▂····▂····▂····▂····▂  ·-····-····-····-····-····-····-
             13  ·▂······▂·······▂······▂·······▂  ·-······-·······-······-·······-
             14  ·▂··············▂··············▂  ·-··············-··············-
             15  ································  ································
        Worst, in levels:  · none  ▁ up to 1/2  ▂ 1  ▃ 2  ▄ 4  ▅ 8  ▆ 16  ▇ 32  █ more
        Mean drift:        - darker  + lighter  · within 0.1 of a level

      Round trip: lossy
        Inputs that change: 224 of 480. The first is shade 1 at opacity 1/15, which comes back as 0.
        Opacities where every shade comes back: 15.

      Surviving shades, out of 32
        opacity  after step 1  after step 2  if exact
              1             3             3        32
              2             5             5        32
              4             9             9        32
              8            17            17        32
             15            32            32        32
        Most to blame for merged shades: step 1 (multiply by opacity).

      With 2 extra bits
        widened                   bits  worst error  mean error
        nothing                              14.000       1.150
        1. multiply by opacity  5 to 7        3.000       0.133
        2. divide by opacity    5 to 7       14.000       1.310
        Best for the worst error: step 1 (multiply by opacity).
        Best for the mean error: step 1 (multiply by opacity).
      """)
  })
}

test "a report on a pipeline that ends at another depth has no round trip" with scenarios {
  with_tool(() => {
    steps = """
      input 6 bits
      table srgb, 8 bits
      blend onto 20% at 3/4, round even
      inverse table srgb, 4 bits, round down
      """
    expect run_command("report -", input: steps) == printed("""
      Tested 64 inputs: shades 0 to 63.
      Errors are in levels of the 4-bit output, where white is 15.

      Worst error: 0.998 levels (exactly 569592842227/570837625008), from shade 29
        step                      round    reference  unrounded  stored   blame
        1. table srgb             nearest     45.680     45.680  46/255  +0.017
        2. blend onto 20% at 3/4  even        47.010      47.25  47/255  -0.017
        3. inverse table srgb     down         6.998      6.997    6/15  -0.997
        The output, 6, is 0.998 levels too dark.
        Most to blame: step 3 (inverse table srgb).
        Over all inputs, the mean error is 0.539 levels.

      Error maps, with 1 shade to a cell and darker shades on the left
        shades  worst error                       mean drift
          0-31  ▂▂▂▂▂▂▂▁▁▁▁▁▁▂▂▂▂▁▁▁▂▂▂▁▁▁▁▂▂▂▁▁  -------·---------·-----·--------
         32-63  ▂▂▂▁▁▁▂▂▁▁▁▂▂▂▁▁▂▂▂▁▁▂▂▂▁▁▂▂▂▁▁▂  ---·----·-----------------------
        Worst, in levels:  · none  ▁ up to 1/2  ▂ 1  ▃ 2  ▄ 4  ▅ 8  ▆ 16  ▇ 32  █ more
        Mean drift:        - darker  + lighter  · within 0.1 of a level

      Round trip: none, since 6-bit shades come out as 4-bit ones

      Surviving shades, out of 64
        after step 1  after step 2  after step 3  if exact
                  60            56            11        64
        Most to blame for merged shades: step 3 (inverse table srgb).

      With 4 extra bits
        widened                      bits  worst error  mean error
        nothing                                  0.998       0.539
        1. table srgb             8 to 12        0.998       0.524
        2. blend onto 20% at 3/4  8 to 12        0.994       0.538
        3. inverse table srgb      4 to 8        0.137       0.037
        steps 1 to 2 together                    0.998       0.554
        Best for the worst error: step 3 (inverse table srgb), the output.
        Best for the mean error: step 3 (inverse table srgb), the output.
      """)
  })
}

test "report tries 4 extra bits, or as many as it's told" with scenarios {
  with_tool(() => {
    expect run_command("report coarse").stdout.contains("\nWith 4 extra bits\n")
    expect run_command("report coarse --extra-bits 1").stdout.contains("\nWith 1 extra bit\n")
    expect run_command("report coarse --extra-bits 0").exit_code == 2
  })
}

test "a report doesn't blame the arithmetic if every reference rounds back to its shade"
    with scenarios {
  with_tool(() => {
    steps = "table gamma 2.2\ntable gamma 0.4545\n"
    expect run_command("report -", input: steps) == printed("""
      Tested 256 inputs: shades 0 to 255.
      Errors are in levels of the 8-bit output, where white is 255.

      Worst error: 14.004 levels (exactly 1401826121/100102576), from shade 14
        step                   round    reference  unrounded  stored    blame
        1. table gamma 2.2     nearest      0.430      0.430   0/255  -14.004
        2. table gamma 0.4545  nearest     14.004          0   0/255        0
        The output, 0, is 14.004 levels too dark.
        Most to blame: step 1 (table gamma 2.2).
        Over all inputs, the mean error is 0.755 levels.

      Error maps, with 1 shade to a cell and darker shades on the left
         shades  worst error                       mean drift
           0-31  ·▃▄▄▅▅▅▅▆▆▆▆▆▆▆▅▅▄▄▃▂▁▃▄▄▄▃▂▁▃▄▄  ·--------------++++++·---+++·---
          32-63  ▃▂▁▃▄▃▂▁▃▃▂▁▃▂▁▃▄▂▁▃▂▁▃▂▁▃▂▁▂▁▃▂  ++·--++·-++·-+·--+·-+·-+·-+·+·-+
          64-95  ▁▂▁▃▁▃▁▃▁▃▁▃▁▃▁▃▁▃▁▂▁▁▃▁▂▁▁▃▁▁▃▁  ·+·-·-·-·-·-·-·-·-·+··-·+··-··-·
         96-127  ▁▃▁▁▂▁▁▁▃▁▁▁▂▁▁▁▁▂▁▁▁▁▁▁▁▃▁▁▁▁▁▁  ·-··+···-···+····+·······-······
        128-159  ▁▁▁▁▁▁▁▁▁▁▁▁▁▁▁▁▁▁▁▁▁▁▁▁▁▁▁▁▁▁▁▁  ································
        160-191  ▁▁▁▁▁▁▁▁▁▁▁▁▁▁▁▁▁▁▁▁▁▁▁▁▁▁▁▁▁▁▁▁  ································
        192-223  ▁▁▁▁▁▁▁▁▁▁▁▁▁▁▁▁▁▁▁▁▁▁▁▁▁▁▁▁▁▁▁▁  ································
        224-255  ▁▁▁▁▁▁▁▁▁▁▁▁▁▁▁▁▁▁▁▁▁▁▁▁▁▁▁▁▁▁▁·  ································
        Worst, in levels:  · none  ▁ up to 1/2  ▂ 1  ▃ 2  ▄ 4  ▅ 8  ▆ 16  ▇ 32  █ more
        Mean drift:        - darker  + lighter  · within 0.1 of a level

      Round trip: lossy
        Inputs that change: 72 of 256. The first is shade 1, which comes back as 0.

      Surviving shades, out of 256
        after step 1  after step 2  if exact
                 184           184       256
        Most to blame for merged shades: step 1 (table gamma 2.2).

      With 4 extra bits
        widened                   bits  worst error  mean error
        nothing                              14.004       0.755
        1. table gamma 2.2     8 to 12        4.001       0.057
        2. table gamma 0.4545  8 to 12       14.004       0.843
        Best for the worst error: step 1 (table gamma 2.2).
        Best for the mean error: step 1 (table gamma 2.2).
      """)
  })
}
