// A gamma and its reciprocal, as `trace` and `report` show them.
import server/scenarios { run_command }
import ../main { printed, with_tool }

test "a gamma and its reciprocal bring every shade back, given enough bits" with scenarios {
  with_tool(() => {
    steps = "table gamma 2.2, 32 bits\ntable gamma 1/2.2, 8 bits\n"
    expect run_command("trace - 10", input: steps) == printed("""
      Trace of shade 10
        step                  round      reference    unrounded              stored   blame
        1. table gamma 2.2    nearest  3455981.940  3455981.940  3455982/4294967295  +0.000
        2. table gamma 1/2.2  nearest           10       10.000              10/255  -0.000
        The output, 10, is exact.
      """)
    expect run_command("report -", input: steps) == printed("""
      Tested 256 inputs: shades 0 to 255.
      Errors are in levels of the 8-bit output, where white is 255.

      Worst error: 0 levels, from shade 0
        Every output is exact.

      Error maps, with 1 shade to a cell and darker shades on the left
         shades  worst error                       mean drift
           0-31  ································  ································
          32-63  ································  ································
          64-95  ································  ································
         96-127  ································  ································
        128-159  ································  ································
        160-191  ································  ································
        192-223  ································  ································
        224-255  ································  ································
        Worst, in levels:  · none  ▁ up to 1/2  ▂ 1  ▃ 2  ▄ 4  ▅ 8  ▆ 16  ▇ 32  █ more
        Mean drift:        - darker  + lighter  · within 0.1 of a level

      Round trip: lossless
        All of shades 0 to 255 come back unchanged.

      Surviving shades, out of 256
        after step 1  after step 2  if exact
                 256           256       256
        No shades merge.

      With 4 extra bits
        widened                   bits  worst error  mean error
        nothing                               0.000       0.000
        1. table gamma 2.2    32 to 32        0.000       0.000
        2. table gamma 1/2.2   8 to 12        0.029       0.015
        Widening just one step doesn't lower the worst error.
        Widening just one step doesn't lower the mean error.
      """)
  })
}

test "with 8 bits between a gamma and its reciprocal, only rounding is blamed" with scenarios {
  with_tool(() => {
    steps = "table gamma 2.2\ntable gamma 1/2.2\n"
    expect run_command("report -", input: steps) == printed("""
      Tested 256 inputs: shades 0 to 255.
      Errors are in levels of the 8-bit output, where white is 255.

      Worst error: 14 levels, from shade 14
        step                  round    reference  unrounded  stored  blame
        1. table gamma 2.2    nearest      0.430      0.430   0/255    -14
        2. table gamma 1/2.2  nearest         14          0   0/255      0
        The output, 0, is 14 levels too dark.
        Most to blame: step 1 (table gamma 2.2).
        Over all inputs, the mean error is 0.750 levels.

      Error maps, with 1 shade to a cell and darker shades on the left
         shades  worst error                       mean drift
           0-31  ·▂▃▄▄▅▅▅▅▆▆▆▆▆▆▅▅▄▄▃▂·▂▃▄▄▃▂·▂▃▄  ·--------------++++++·---+++·---
          32-63  ▃▂·▂▃▃▂·▂▃▂·▂▂·▂▃▂·▂▂·▂▂·▂▂·▂·▂▂  ++·--++·-++·-+·--+·-+·-+·-+·+·-+
          64-95  ·▂·▂·▂·▂·▂·▂·▂·▂·▂·▂··▂·▂··▂··▂·  ·+·-·-·-·-·-·-·-·-·+··-·+··-··-·
         96-127  ·▂··▂···▂···▂····▂·······▂······  ·-··+···-···+····+·······-······
        128-159  ································  ································
        160-191  ································  ································
        192-223  ································  ································
        224-255  ································  ································
        Worst, in levels:  · none  ▁ up to 1/2  ▂ 1  ▃ 2  ▄ 4  ▅ 8  ▆ 16  ▇ 32  █ more
        Mean drift:        - darker  + lighter  · within 0.1 of a level

      Round trip: lossy
        Inputs that change: 72 of 256. The first is shade 1, which comes back as 0.

      Surviving shades, out of 256
        after step 1  after step 2  if exact
                 184           184       256
        Most to blame for merged shades: step 1 (table gamma 2.2).

      With 4 extra bits
        widened                  bits  worst error  mean error
        nothing                             14.000       0.750
        1. table gamma 2.2    8 to 12        4.000       0.051
        2. table gamma 1/2.2  8 to 12       14.000       0.843
        Best for the worst error: step 1 (table gamma 2.2).
        Best for the mean error: step 1 (table gamma 2.2).
      """)
  })
}

test "the reciprocal may come first, and at another depth" with scenarios {
  with_tool(() => {
    steps = "input 10 bits\ntable gamma 1/2.2, 16 bits\ntable gamma 2.2, 10 bits\n"
    expect run_command("trace - 0 3 1023", input: steps) == printed("""
      Trace of shade 0
        step                  round    reference  unrounded   stored  blame
        1. table gamma 1/2.2  nearest          0          0  0/65535      0
        2. table gamma 2.2    nearest          0          0   0/1023      0
        The output, 0, is exact.

      Trace of shade 3
        step                  round    reference  unrounded      stored   blame
        1. table gamma 1/2.2  nearest   4626.162   4626.162  4626/65535  -0.000
        2. table gamma 2.2    nearest          3      3.000      3/1023  +0.000
        The output, 3, is exact.

      Trace of shade 1023
        step                  round    reference  unrounded       stored  blame
        1. table gamma 1/2.2  nearest      65535      65535  65535/65535      0
        2. table gamma 2.2    nearest       1023       1023    1023/1023      0
        The output, 1023, is exact.

      Together, (0, 3, 1023) comes out as (0, 3, 1023).
      """)
  })
}

test "a gamma of 50% is the inverse of gamma 2" with scenarios {
  with_tool(() => {
    steps = "input 16 bits\ntable gamma 50%, 8 bits, round down\n"
    expect run_command("trace - 100", input: steps) == printed("""
      Trace of shade 100
        step                round  reference  unrounded  stored   blame
        1. table gamma 50%  down       9.959      9.959   9/255  -0.959
        The output, 9, is 0.959 levels too dark.
        Most to blame: step 1 (table gamma 50%).
      """)
  })
}

test "the inverse of gamma 0.5 is gamma 2" with scenarios {
  with_tool(() => {
    steps = "inverse table gamma 0.5, 16 bits\n"
    expect run_command("trace - 10", input: steps) == printed("""
      Trace of shade 10
        step                        round    reference  unrounded     stored   blame
        1. inverse table gamma 0.5  nearest    100.784    100.784  101/65535  +0.216
        The output, 101, is 0.216 levels too light.
        Most to blame: step 1 (inverse table gamma 0.5).
      """)
  })
}
