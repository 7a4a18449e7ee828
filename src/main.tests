// These tests run the real main on a simulated machine, for what all the commands share. Each
// command's own tests are in commands/, and use the helpers here.
import server/scenarios { CommandResult, run_command, start_command, write_file }

pub const faint = "opacity 8 bits, from 1 to 255\nmultiply by opacity\ndivide by opacity\n"
pub const coarse = "input 3 bits\nconvert to 2 bits, round down\nconvert to 3 bits\n"

pub fn with_tool(scene: fn()) {
  scenarios.run(main, autostart: false, files: [("faint", faint), ("coarse", coarse)], scene)
}

pub fn printed(text: Str) -> CommandResult { CommandResult { stdout: "{text}\n" } }

pub fn refused(message: Str) -> CommandResult {
  CommandResult { exit_code: 2, stderr: "pixel-lab: {message}\n" }
}

pub fn no_fit_found() -> CommandResult {
  CommandResult { exit_code: 1, stderr: "pixel-lab: no fit found\n" }
}

test "a file that isn't a pipeline is refused" with scenarios {
  with_tool(() => {
    expect run_command("trace x 0") == refused(`"x": no such file or folder`)
    expect run_command("trace - 0", input: "")
      == refused("standard input: the pipeline has no steps")
    write_file("typo", "\ninput 8")
    expect run_command("trace typo 0")
      == refused(`typo, line 2: expected a line like "input 8 bits"`)
    expect run_command("trace - 10", input: "table gamma 0\n")
      == refused(`standard input, line 1: expected a gamma above 0, like 2.2, not "0"`)
    write_file("binary", [0xff])
    expect run_command("trace binary 0") == refused("binary: the text isn't UTF-8")
  })
}

test "a mistake's line number counts comments" with scenarios {
  with_tool(() => {
    write_file("typo.txt", "# A typo\nmultiply by opacity\ndivide by opacity, round off\n")
    expect run_command("report typo.txt")
      == refused(`typo.txt, line 3: round down, up, nearest or even, not "off"`)
  })
}

test "help is printed as an answer, and a wrong option as a mistake" with scenarios {
  with_tool(() => {
    expect run_command("report --help") == printed("""
      usage: pixel-lab report [options] FILE
      try every shade and opacity
        -e, --extra-bits N  how many bits to try adding to each step (1 to 31) (4 by default)
        -h, --help
      """)
    expect run_command("--help").stdout.contains("\n  fit FILE ")
    expect run_command("fit --help").stdout.contains("\n  --sizes BITS  give each free step one of")
    expect run_command("report --hlep")
      == refused("unknown option --hlep. Did you mean --help? (see --help)")
  })
}

test "a reader that goes away ends the tool with 141" with scenarios {
  with_tool(() => {
    process = start_command(each("trace coarse 1", "--help"))
    process.close_output()
    expect process.wait_for_exit(1m) == 141
  })
}
