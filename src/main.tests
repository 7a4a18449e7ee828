// These tests run the real main on a simulated machine.
import server/scenarios { CommandResult, run_command, start_command, write_file }

const faint = "opacity 8 bits, from 1 to 255\nmultiply by opacity\ndivide by opacity\n"
const coarse = "input 3 bits\nconvert to 2 bits, round down\nconvert to 3 bits\n"

fn with_tool(scene: fn()) {
  scenarios.run(main, autostart: false, files: [("faint", faint), ("coarse", coarse)], scene)
}

fn printed(text: Str) -> CommandResult { CommandResult { stdout: "{text}\n" } }

fn refused(message: Str) -> CommandResult {
  CommandResult { exit_code: 2, stderr: "pixel-lab: {message}\n" }
}

test "trace shows each step, and who's to blame" with scenarios {
  with_tool(() => {
    expect run_command("trace faint 100 --opacity 2") == printed("""
      Trace of shade 100 at opacity 2/255
        step                    round    reference  unrounded   stored  blame
        1. multiply by opacity  nearest      0.784      0.784    1/255  +27.5
        2. divide by opacity    nearest        100      127.5  128/255   +0.5
        The output, 128, is 28 levels too light.
        Most to blame: step 1 (multiply by opacity).
      """)
    expect run_command("trace - 7", input: coarse).stdout.ends_with("The output, 7, is exact.\n")
    expect run_command("trace coarse 1").stdout.contains("The output, 0, is 1 level too dark.\n")
  })
}

test "report tries 4 extra bits, or as many as it's told" with scenarios {
  with_tool(() => {
    expect run_command("report coarse").stdout.contains("\nWith 4 extra bits\n")
    expect run_command("report coarse --extra-bits 1").stdout.contains("\nWith 1 extra bit\n")
    expect run_command("report coarse --extra-bits 0").exit_code == 2
  })
}

test "a faint orange turns gray" with scenarios {
  with_tool(() => {
    expect run_command("trace faint 190 120 70 -a 2").stdout
      .ends_with("\nTogether, (190, 120, 70) comes out as (128, 128, 128).\n")
  })
}

test "shades lists what merges, where, and how far it drifts" with scenarios {
  with_tool(() => {
    expect run_command("shades faint -a 2") == printed("""
      Surviving shades at opacity 2/255: 3 of 256
         shades  output   reference       drift  merged by
           0-63       0     0 to 63    -63 to 0  step 1
         64-191     128   64 to 191  -63 to +64  step 1
        192-255     255  192 to 255    0 to +63  step 1
      """)
    expect run_command("shades -", input: "input 3 bits\nmultiply by 1/2\nconvert to 2 bits")
      == printed("""
        Surviving shades: 3 of 8
          shades  output       reference             drift  merged by
             0-2       0      0 to 0.429       -0.429 to 0  step 1, step 2
             3-6       1  0.643 to 1.286  -0.286 to +0.357  step 1, step 2
               7       2             1.5              +0.5
        """)
  })
}

test "shades that merge needn't be neighbors" with scenarios {
  with_tool(() => {
    expect run_command("shades -", input: "input 2 bits\ntable 0 3 3 0 of 3") == printed("""
      Surviving shades: 2 of 4
        shades  output  reference  drift  merged by
          0, 3       0          0      0  step 1
           1-2       3          3      0  step 1
      """)
  })
}

test "one scattered band doesn't stretch all the other rows" with scenarios {
  with_tool(() => {
    entries = List.filled_by(256, shade => "{shade * (shade % 2)}").join(" ")
    listing = run_command("shades -", input: "table {entries} of 255").stdout
    expect listing.starts_with("Surviving shades: 129 of 256\n")
    expect listing.lines().all(line => line.size <= 100)
  })
}

test "a file that isn't a pipeline is refused" with scenarios {
  with_tool(() => {
    expect run_command("trace x 0") == refused(`"x": no such file or folder`)
    expect run_command("trace - 0", input: "")
      == refused("standard input: the pipeline has no steps")
    write_file("typo", "\ninput 8")
    expect run_command("trace typo 0")
      == refused(`typo, line 2: expected a line like "input 8 bits"`)
    write_file("binary", [0xff])
    expect run_command("trace binary 0") == refused("binary: the text isn't UTF-8")
  })
}

test "a shade or an opacity has to suit the pipeline" with scenarios {
  with_tool(() => {
    expect run_command("trace coarse 8") == refused("shade 8 isn't in the pipeline's range, 0 to 7")
    expect run_command("trace coarse -1")
      == refused("shade -1 isn't in the pipeline's range, 0 to 7")
    expect run_command("trace faint 1 -a 0")
      == refused("opacity 0 isn't in the pipeline's range, 1 to 255")
    expect run_command("trace faint 1") == refused("choose an opacity from 1 to 255 with --opacity")
    expect run_command("trace coarse 1 -a 255")
      == refused("--opacity was given, but no step uses the opacity")
  })
}

test "a reader that goes away ends the tool with 141" with scenarios {
  with_tool(() => {
    process = start_command("trace coarse 1")
    process.close_output()
    expect process.wait_for_exit(1m) == 141
  })
}
