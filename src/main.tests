// These tests run the real main on a simulated machine.
import server/scenarios { CommandResult, run_command, write_file }

const limits =
  "cable-spacing 300\nanchorage-spacing 400\nexempt 500\nmax-bend 3/4\nmin-crossing 3/4\n"

const heading_limits = """
  Spacing: 300 m from cables, 400 m from anchorages, exempt for 500 m around a crossing that passes
  Slopes:  bends at most 3/4, crossings at least 3/4
  """

fn with_files(seabed: Str, route: Str, scene: fn()) {
  scenarios.run(main, autostart: false, () => {
    write_file("site", "{limits}{seabed}")
    write_file("route", route)
    scene()
  })
}

fn refusal(message: Str) -> CommandResult {
  CommandResult { exit_code: 2, stderr: "cable-review: {message}\n" }
}

test "a route whose bend is at the limit passes" with scenarios {
  with_files("", "0 0\n1000 0\n1400 300", () => {
    expect run_command("site route") == CommandResult {
      stdout: "Route:   1.500 km\n{heading_limits}\n\nNo findings.\n\nThe route passes.\n",
    }
  })
}

test "sharp bends fail" with scenarios {
  stdout = """
    Route:   1.905 km
    {heading_limits}

    Findings, in route order:
      FAIL  km 1.000: sharp bend, slope 4/3 (53.1°), at (1000, 0)
      FAIL  km 1.500: sharp bend, past a right angle (143.1°), at (1300, -400)

    The route FAILS, with 2 failing findings.

    """
  with_files("", "0 0\n1000 0\n1300 -400\n1300 5", () => {
    expect run_command("site route") == CommandResult { exit_code: 1, stdout }
  })
}

test "a mistake names its file and line, and nothing is reviewed" with scenarios {
  with_files("", "0 0\n1.5 0", () => {
    expect run_command("site route")
      == refusal("route:2: expected X Y in whole meters, from -1000000000 to 1000000000")
    expect run_command("site nowhere") == refusal("nowhere: no such file or folder")
    write_file("empty", "")
    expect run_command("empty route") == refusal("empty: the limit cable-spacing is missing")
    expect run_command("site").exit_code == 2
  })
}
