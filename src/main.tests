// These tests run the real main on a simulated machine.
import server/scenarios { CommandResult, run_command, write_file }

// A site's limits, as its file gives them and as the report's heading does.
data SiteLimits { entered: Text, printed: Text }

// These are the limits of the owner's examples, which a test has unless it names others.
const island_limits = SiteLimits {
  entered: "cable-spacing 500\nanchorage-spacing 1000\nexempt 750\nmax-bend 1/2\nmin-crossing 1/1\n",
  printed: """
    Spacing: 500 m from cables, 1000 m from anchorages, exempt for 750 m around a crossing that passes
    Slopes:  bends at most 1/2, crossings at least 1/1
    """,
}

// All five differ from the island's, to show that the verdicts and the heading follow the file.
const other_limits = SiteLimits {
  entered: "cable-spacing 300\nanchorage-spacing 400\nexempt 500\nmax-bend 3/4\nmin-crossing 3/4\n",
  printed: """
    Spacing: 300 m from cables, 400 m from anchorages, exempt for 500 m around a crossing that passes
    Slopes:  bends at most 3/4, crossings at least 3/4
    """,
}

// The site's file has the island's limits on its first five lines, and then `seabed`.
fn with_files(seabed: Str, route: Str, scene: fn()) {
  with_site(island_limits.entered + seabed, route, scene)
}

fn with_site(site: Str, route: Str, scene: fn()) {
  scenarios.run(main, autostart: false, () => {
    write_file("site", site)
    write_file("route", route)
    scene()
  })
}

// What a report should say, without the labels and titles that all reports share.
data Report {
  length: Text,
  limits: SiteLimits = island_limits,
  own: List<Text> = [],
  shapes: List<Text> = [],
  findings: List<Text> = [],
  previous: Previous? = none,
  failures: Int,
}

// A route to compare with, and what the comparison should say.
data Previous { route: Text, summary: Text, rows: List<Text> }

fn prefixed(prefix: Str, rows: [Text]) -> Text { rows.map(row => "{prefix}{row}\n").join("") }

fn Report.printed(self) -> Text {
  heading = "Route:   {@length}\n{@limits.printed}\n"
    + prefixed("Own:     ", @own)
    + prefixed("Read:    ", @shapes)
  title = if @findings.is_empty() { "No findings." } else { "Findings, in route order:" }
  changes = @previous.map(
    before => "Since the previous proposal ({before.summary}):\n{prefixed("  ", before.rows)}\n"
  )
  verdict = match @failures {
    0 => "The route passes."
    1 => "The route FAILS, with 1 failing finding."
    else => "The route FAILS, with {@failures} failing findings."
  }

  "{heading}\n{title}\n{prefixed("  ", @findings)}\n{changes else ""}{verdict}\n"
}

// Checks all that's printed, and the exit code. The site is the report's limits and `seabed`.
fn expect_report(seabed: Str, route: Str, expected: Report) {
  with_site(expected.limits.entered + seabed, route, () => {
    var command = "site route"
    if expected.previous is some(before) {
      write_file("before", before.route)
      command.add(" --previous before")
    }

    expect run_command(command) == CommandResult {
      exit_code: if expected.failures == 0 { 0 } else { 1 },
      stdout: expected.printed(),
    }
  })
}

fn refusal(message: Str) -> CommandResult {
  CommandResult { exit_code: 2, stderr: "cable-review: {message}\n" }
}

test "a route whose bend is at the limit passes" with scenarios {
  expect_report("", "0 0\n1000 0\n1400 300", Report {
    length: "1.500 km",
    limits: other_limits,
    failures: 0,
  })
}

test "sharp bends fail" with scenarios {
  expect_report("", "0 0\n1000 0\n1300 -400\n1300 5", Report {
    length: "1.905 km",
    limits: other_limits,
    findings: [
      "FAIL  km 1.000: sharp bend, slope 4/3 (53.1°), at (1000, 0)",
      "FAIL  km 1.500: sharp bend, past a right angle (143.1°), at (1300, -400)",
    ],
    failures: 2,
  })
}

test "the comparison shows what's new, changed, unchanged and gone" with scenarios {
  seabed = "cable A\n800 -500\n3200 500\ncable B\n8000 -900\n8000 900"
  with_site(other_limits.entered + seabed, "1400 800\n2600 -800\n5000 -800\n7000 0\n9000 0", () => {
    write_file("before", "0 0\n9000 0")
    ran = run_command("site route --previous before")
    expect ran.exit_code == 1
    expect ran.stdout.split_text("\n\n")[2] == """
      Since the previous proposal (9.000 km, 2 failing findings):
        changed    ok    km 1.000: steep crossing of cable A, slope 63/16 (75.7°), at (2000, 0)
          was      FAIL  km 2.000: shallow crossing of cable A, slope 5/12 (22.6°), at (2000, 0)
        new        FAIL  km 2.000: sharp bend, slope 4/3 (53.1°), at (2600, -800)
        unchanged  ok    km 7.554: steep crossing of cable B, slope 1/0 (90.0°), at (8000, 0)
        gone       FAIL  km 1.220 to 2.780: too close to cable A, down to 0 m, for 1560 m from (1220, 0) to (2780, 0)
      """
  })
}

test "the previous proposal's failures don't fail the new one" with scenarios {
  with_files("", "0 0\n9 0", () => {
    write_file("before", "0 0\n9 0\n9 9")
    expect run_command("site route -p before").exit_code == 0
    expect run_command("site route -p route").stdout.contains("Neither has findings.")
    expect run_command("site route -p nowhere") == refusal("nowhere: no such file or folder")
  })
}

test "a mistake names its file and line, and nothing is reviewed" with scenarios {
  with_files("", "0 0\n1.5 0", () => {
    expect run_command("site route")
      == refusal("route:2: expected X Y in whole meters, from -1000000000 to 1000000000")
    expect run_command("site nowhere") == refusal("nowhere: no such file or folder")
    write_file("empty", "")
    expect run_command("empty route") == refusal("empty: the limit cable-spacing is missing")
    expect run_command("site").exit_code == 2
  })
}

test "a cable isn't lost in a comment that ends with a lone carriage return" with scenarios {
  with_files("# cables\rcable A\r0 -10\r9000 10\r", "0 0\n9000 0", () => {
    expect run_command("site route") == refusal("site:6: lines have to end with LF or CR LF")
  })
}

const point_in_name = "a name can't end in a point: points belong on the lines below"

test "a cable's first point isn't lost in its name" with scenarios {
  seabed = "cable Power Link 4000 -900\n9000 900\n9000 6000\n"
  with_files(seabed, "0 0\n12000 0\n", () => {
    expect run_command("site route") == refusal("site:6: {point_in_name}")
  })
}

test "an anchorage's first corner isn't lost in its name" with scenarios {
  seabed = "\nanchorage Outer Roads 6000,-500 # south corner\n8000 2000\n6000 4000\n4000 2000\n"
  with_files(seabed, "0 0\n12000 0\n", () => {
    expect run_command("site route") == refusal("site:7: {point_in_name}")
  })
}

test "a name may have numbers that aren't a point at its end" with scenarios {
  seabed = "cable SEA-ME-WE 3\n3000 -4000\n3000 4000\n"
    + "cable Link 2 (1998) # repaired 2004 2011\n6000 -4000\n6000 4000\n"
    + "anchorage Roads #2 1998\n9000 600\n10000 600\n10000 2000\n9000 2000\n"
  expect_report(seabed, "0 0\n12000 0\n", Report {
    length: "12.000 km",
    shapes: [
      "cable SEA-ME-WE 3: 2 points from (3000, -4000) to (3000, 4000)",
      "cable Link 2 (1998): 2 points from (6000, -4000) to (6000, 4000)",
      "anchorage Roads #2 1998: 4 points from (9000, 600) to (9000, 2000)",
    ],
    findings: [
      "ok    km 3.000: steep crossing of cable SEA-ME-WE 3, slope 1/0 (90.0°), at (3000, 0)",
      "ok    km 6.000: steep crossing of cable Link 2 (1998), slope 1/0 (90.0°), at (6000, 0)",
      "FAIL  km 8.200 to 10.800: too close to anchorage Roads #2 1998, down to 600 m, for 2600 m from (8200, 0) to (10800, 0)",
    ],
    failures: 1,
  })
}

const power_link = "cable Power Link\n-5000 0\n5000 0\n"
const power_link_as_read = "cable Power Link: 2 points from (-5000, 0) to (5000, 0)"

const to_and_fro = "0 -2000\n0 10\n10 30\n20 40\n40 50\n"
  + "540 50\n560 60\n570 70\n580 90\n580 100\n570 120\n560 130\n540 140\n"
  + "-540 140\n-560 150\n-570 160\n-580 180\n-580 190\n-570 210\n-560 220\n-540 230\n"
  + "540 230\n560 240\n570 250\n580 270\n580 280\n570 300\n560 310\n540 320\n"
  + "40 320\n20 330\n10 340\n0 360\n0 2000\n"

test "an exemption doesn't cover a route that winds to and fro in its circle" with scenarios {
  points = geometry.points_of(input.read_route(to_and_fro))
  further_north = points.map(point => "{point.x} {point.y + 90}\n").join("")
  expect_report(power_link, further_north, Report {
    length: "7.311 km",
    shapes: [power_link_as_read],
    findings: [
      "ok    km 1.910: steep crossing of cable Power Link, slope 1/0 (90.0°), at (0, 0)",
      "FAIL  km 2.032 to 5.721: too close to cable Power Link, down to 120 m, for 3689 m from (10, 120) to (0, 500)",
    ],
    failures: 1,
  })
}

test "a route that turns along a cable within 100 m of crossing it is shallow" with scenarios {
  expect_report(power_link, to_and_fro, Report {
    length: "7.311 km",
    shapes: [power_link_as_read],
    findings: [
      "FAIL  km 1.500 to 5.811: too close to cable Power Link, down to 0 m, for 4311 m from (0, -500) to (0, 500)",
      "FAIL  km 2.000: shallow crossing of cable Power Link, slope 2/27 (4.2°), at (0, 0)",
    ],
    failures: 2,
  })
}

const turn_at_limit = "-1000 -2100\n0 -100\n0 100\n25 200\n1025 2200\n"

test "an exemption goes on through bends that add up to exactly max-bend" with scenarios {
  expect_report(power_link, turn_at_limit, Report {
    length: "4.775 km",
    shapes: [power_link_as_read],
    findings: ["ok    km 2.336: steep crossing of cable Power Link, slope 1/0 (90.0°), at (0, 0)"],
    failures: 0,
  })
}

test "an exemption ends where bends add up to just past max-bend" with scenarios {
  expect_report(power_link, turn_at_limit.replace("1025", "1026"), Report {
    length: "4.776 km",
    shapes: [power_link_as_read],
    findings: [
      "ok    km 2.336: steep crossing of cable Power Link, slope 1/0 (90.0°), at (0, 0)",
      "FAIL  km 2.539 to 2.875: too close to cable Power Link, down to 200 m, for 335 m from (25, 200) to (175, 500)",
    ],
    previous: Previous {
      route: turn_at_limit,
      summary: "4.775 km, 0 failing findings",
      rows: [
        "unchanged  ok    km 2.336: steep crossing of cable Power Link, slope 1/0 (90.0°), at (0, 0)",
        "new        FAIL  km 2.539 to 2.875: too close to cable Power Link, down to 200 m, for 335 m from (25, 200) to (175, 500)",
      ],
    },
    failures: 1,
  })
}

test "an exemption ends at a turn before the crossing, and doesn't start again" with scenarios {
  route = "-150 -2000\n-150 -350\n-100 -250\n-50 -200\n0 -100\n0 2000\n"
  expect_report(power_link, route, Report {
    length: "4.044 km",
    shapes: [power_link_as_read],
    findings: [
      "FAIL  km 1.500 to 1.833: too close to cable Power Link, down to 200 m, for 333 m from (-150, -500) to (-50, -200)",
      "ok    km 2.044: steep crossing of cable Power Link, slope 1/0 (90.0°), at (0, 0)",
    ],
    failures: 1,
  })
}

test "each side of an exemption at a corner goes by its own leg" with scenarios {
  expect_report(power_link, "1000 -2100\n0 -100\n0 0\n100 200\n2100 2200\n", Report {
    length: "5.388 km",
    shapes: [power_link_as_read],
    findings: ["ok    km 2.336: steep crossing of cable Power Link, slope 2/1 (63.4°), at (0, 0)"],
    failures: 0,
  })
}

test "cables and anchorages are judged by their own limits" with scenarios {
  seabed =
    "anchorage Yacht Bay\nown anchorage-spacing 200\n14000 200\n15000 200\n15000 900\n14000 900\n"
      + "cable Power Link\nown min-crossing 4/2\nown exempt 1200\nown cable-spacing 1000\n3000 -5000\n3000 5000\n"
      + "cable Old Telegraph\n5000 -1000\nown cable-spacing 0\n11000 1000\nown min-crossing 0/1\n"
      + "cable Wind Farm\nown min-crossing 2/1\n17000 -4000\n23000 4000\n"
      + "cable East Link\n25000 -4000\n31000 4000\n"
  expect_report(seabed, "0 0\n32000 0\n", Report {
    length: "32.000 km",
    own: [
      "cable Power Link: cable-spacing 1000, exempt 1200, min-crossing 4/2",
      "cable Old Telegraph: cable-spacing 0, min-crossing 0/1",
      "cable Wind Farm: min-crossing 2/1",
      "anchorage Yacht Bay: anchorage-spacing 200",
    ],
    shapes: [
      "cable Power Link: 2 points from (3000, -5000) to (3000, 5000)",
      "cable Old Telegraph: 2 points from (5000, -1000) to (11000, 1000)",
      "cable Wind Farm: 2 points from (17000, -4000) to (23000, 4000)",
      "cable East Link: 2 points from (25000, -4000) to (31000, 4000)",
      "anchorage Yacht Bay: 4 points from (14000, 200) to (14000, 900)",
    ],
    findings: [
      "ok    km 3.000: steep crossing of cable Power Link, slope 1/0 (90.0°), at (3000, 0)",
      "ok    km 8.000: steep crossing of cable Old Telegraph, slope 1/3 (18.4°), at (8000, 0)",
      "FAIL  km 19.375 to 20.625: too close to cable Wind Farm, down to 0 m, for 1250 m from (19375, 0) to (20625, 0)",
      "FAIL  km 20.000: shallow crossing of cable Wind Farm, slope 4/3 (53.1°), at (20000, 0)",
      "ok    km 28.000: steep crossing of cable East Link, slope 4/3 (53.1°), at (28000, 0)",
    ],
    failures: 2,
  })
}

test "a cable can't have its own max-bend" with scenarios {
  seabed = "cable Old Link\nown exempt 900\nown max-bend 1/1\n0 0\n20000 0\n"
  with_files(seabed, "0 0\n12000 5000\n", () => {
    expect run_command("site route")
      == refusal("site:8: cable Old Link can only have its own cable-spacing, exempt, min-crossing")
  })
}

test "a landing needs its own spacing" with scenarios {
  seabed = "cable Old Link\n0 0\n20000 0\nlanding Beach\n-240 -240\n240 -240\n240 240\n-240 240\n"
  with_files(seabed, "0 0\n12000 5000\n", () => {
    expect run_command("site route") == refusal("site:9: landing Beach needs its own cable-spacing")
  })
}

test "landings are listed last, and being in or near one is no finding" with scenarios {
  seabed = "landing Z\nown cable-spacing 0\n-9 -9\n90 -9\n0 90\n"
    + "anchorage Roads\nown anchorage-spacing 1000\n0 5000\n90 5000\n0 5090\n"
    + "landing A\nown cable-spacing 900\n20 -9\n90 -9\n20 90\n"
  expect_report(seabed, "0 0\n1000 0\n", Report {
    length: "1.000 km",
    own: [
      "anchorage Roads: anchorage-spacing 1000",
      "landing Z: cable-spacing 0",
      "landing A: cable-spacing 900",
    ],
    shapes: [
      "anchorage Roads: 3 points from (0, 5000) to (0, 5090)",
      "landing Z: 3 points from (-9, -9) to (0, 90)",
      "landing A: 3 points from (20, -9) to (20, 90)",
    ],
    failures: 0,
  })
}

test "a shore end stops where it first leaves, and eases only a cable that lands" with scenarios {
  seabed = "landing Bay\nown cable-spacing 100\n-500 -1000\n1000 -1000\n1000 500\n2000 500\n2000 -1000\n3000 -1000\n3000 1000\n-500 1000\n"
    + "cable Old Link\n0 200\n4000 200\n"
    + "cable Coastal\n-2000 -300\n1100 -300\n"
    + "anchorage Moorings\nown anchorage-spacing 500\n200 400\n400 400\n400 600\n200 600\n"
  expect_report(seabed, "0 0\n8000 0\n", Report {
    length: "8.000 km",
    own: ["anchorage Moorings: anchorage-spacing 500", "landing Bay: cable-spacing 100"],
    shapes: [
      "cable Old Link: 2 points from (0, 200) to (4000, 200)",
      "cable Coastal: 2 points from (-2000, -300) to (1100, -300)",
      "anchorage Moorings: 4 points from (200, 400) to (200, 600)",
      "landing Bay: 8 points from (-500, -1000) to (-500, 1000)",
    ],
    findings: [
      "ok    km 0.000 to 1.000: shore end beside cable Old Link, down to 200 m, for 1000 m from (0, 0) to (1000, 0)",
      "FAIL  km 0.000 to 1.500: too close to cable Coastal, down to 300 m, for 1500 m from (0, 0) to (1500, 0)",
      "FAIL  km 0.000 to 0.700: too close to anchorage Moorings, down to 400 m, for 700 m from (0, 0) to (700, 0)",
      "FAIL  km 1.000 to 4.458: too close to cable Old Link, down to 200 m, for 3458 m from (1000, 0) to (4458, 0)",
    ],
    failures: 3,
  })
}

test "a landing changes nothing about exemptions, crossings or other touches" with scenarios {
  seabed = "landing Harbor\nown cable-spacing 0\n-1000 -3000\n9000 -3000\n9000 3000\n-1000 3000\n"
    + "cable A\n0 -2000\n0 2000\n"
    + "cable B\nown exempt 200\n3000 -2000\n3000 5000\n"
    + "cable C\n4800 -500\n8400 1000\n"
  expect_report(seabed, "0 0\n12000 0\n", Report {
    length: "12.000 km",
    own: ["cable B: exempt 200", "landing Harbor: cable-spacing 0"],
    shapes: [
      "cable A: 2 points from (0, -2000) to (0, 2000)",
      "cable B: 2 points from (3000, -2000) to (3000, 5000)",
      "cable C: 2 points from (4800, -500) to (8400, 1000)",
      "landing Harbor: 4 points from (-1000, -3000) to (-1000, 3000)",
    ],
    findings: [
      "FAIL  km 0.000: touches cable A without a clean crossing, at (0, 0)",
      "ok    km 0.000 to 0.500: shore end beside cable A, down to 0 m, for 500 m from (0, 0) to (500, 0)",
      "ok    km 2.500 to 2.800: shore end beside cable B, down to 200 m, for 300 m from (2500, 0) to (2800, 0)",
      "ok    km 3.000: steep crossing of cable B, slope 1/0 (90.0°), at (3000, 0)",
      "ok    km 3.200 to 3.500: shore end beside cable B, down to 200 m, for 300 m from (3200, 0) to (3500, 0)",
      "ok    km 4.700 to 7.300: shore end beside cable C, down to 0 m, for 2600 m from (4700, 0) to (7300, 0)",
      "FAIL  km 6.000: shallow crossing of cable C, slope 5/12 (22.6°), at (6000, 0)",
    ],
    failures: 2,
  })
}

const shared_beach = "cable Old Link\n0 0\n20000 0\n"
  + "landing Corridor\nown cable-spacing 100\n-600 -600\n2400 -600\n2400 1500\n-600 1500\n"
  + "landing Beach\nown cable-spacing 0\n-240 -240\n240 -240\n240 240\n-240 240\n"

test "a route may share a beach with a cable" with scenarios {
  expect_report(shared_beach, "0 0\n12000 5000\n", Report {
    length: "13.000 km",
    own: ["landing Corridor: cable-spacing 100", "landing Beach: cable-spacing 0"],
    shapes: [
      "cable Old Link: 2 points from (0, 0) to (20000, 0)",
      "landing Corridor: 4 points from (-600, -600) to (-600, 1500)",
      "landing Beach: 4 points from (-240, -240) to (-240, 240)",
    ],
    findings: [
      "ok    km 0.000: shares a landing with cable Old Link, at (0, 0)",
      "ok    km 0.000 to 1.300: shore end beside cable Old Link, down to 0 m, for 1300 m from (0, 0) to (1200, 500)",
    ],
    failures: 0,
  })
}

test "a shared landing follows a touch, and a shore end a close stretch" with scenarios {
  expect_report(shared_beach, "0 0\n12000 5000\n", Report {
    length: "13.000 km",
    own: ["landing Corridor: cable-spacing 100", "landing Beach: cable-spacing 0"],
    shapes: [
      "cable Old Link: 2 points from (0, 0) to (20000, 0)",
      "landing Corridor: 4 points from (-600, -600) to (-600, 1500)",
      "landing Beach: 4 points from (-240, -240) to (-240, 240)",
    ],
    findings: [
      "ok    km 0.000: shares a landing with cable Old Link, at (0, 0)",
      "ok    km 0.000 to 1.300: shore end beside cable Old Link, down to 0 m, for 1300 m from (0, 0) to (1200, 500)",
    ],
    previous: Previous {
      route: "300 0\n300 5000\n",
      summary: "5.000 km, 2 failing findings",
      rows: [
        "changed    ok    km 0.000: shares a landing with cable Old Link, at (0, 0)",
        "  was      FAIL  km 0.000: touches cable Old Link without a clean crossing, at (300, 0)",
        "changed    ok    km 0.000 to 1.300: shore end beside cable Old Link, down to 0 m, for 1300 m from (0, 0) to (1200, 500)",
        "  was      ok    km 0.100 to 0.500: shore end beside cable Old Link, down to 100 m, for 400 m from (300, 100) to (300, 500)",
        "gone       FAIL  km 0.000 to 0.100: too close to cable Old Link, down to 0 m, for 100 m from (300, 0) to (300, 100)",
      ],
    },
    failures: 0,
  })
}

test "the smallest spacing that applies counts, at the route's far end too" with scenarios {
  seabed = "landing Beach\nown cable-spacing 0\n-240 -240\n240 -240\n240 240\n-240 240\n"
    + "landing Corridor\nown cable-spacing 150\n-600 -600\n960 -600\n960 1500\n-600 1500\n"
    + "cable Old Link\nown cable-spacing 600\n20000 0\n0 0\n"
  expect_report(seabed, "12000 5000\n0 0\n", Report {
    length: "13.000 km",
    own: [
      "cable Old Link: cable-spacing 600",
      "landing Beach: cable-spacing 0",
      "landing Corridor: cable-spacing 150",
    ],
    shapes: [
      "cable Old Link: 2 points from (20000, 0) to (0, 0)",
      "landing Beach: 4 points from (-240, -240) to (-240, 240)",
      "landing Corridor: 4 points from (-600, -600) to (-600, 1500)",
    ],
    findings: [
      "FAIL  km 11.440 to 11.960: too close to cable Old Link, down to 400 m, for 520 m from (1440, 600) to (960, 400)",
      "ok    km 11.960 to 12.610: shore end beside cable Old Link, down to 150 m, for 650 m from (960, 400) to (360, 150)",
      "FAIL  km 12.610 to 12.740: too close to cable Old Link, down to 100 m, for 130 m from (360, 150) to (240, 100)",
      "ok    km 12.740 to 13.000: shore end beside cable Old Link, down to 0 m, for 260 m from (240, 100) to (0, 0)",
      "ok    km 13.000: shares a landing with cable Old Link, at (0, 0)",
    ],
    failures: 2,
  })
}

test "an anchorage can't have a repeater" with scenarios {
  seabed = "cable Old Link\n0 0\n20000 0\n"
    + "anchorage Roads\n9000 2000\n11000 2000\n11000 4000\nrepeater 5000 0 1000\n"
  with_files(seabed, "5000 -3000\n5000 3000\n", () => {
    expect run_command("site route") == refusal("site:13: repeaters belong below a cable")
  })
}

test "a repeater needs its distance" with scenarios {
  seabed = "cable Old Link\n0 0\nrepeater 5000 0\n20000 0\n"
  message = "expected repeater X Y METERS in whole meters, with X and Y from -1000000000 to "
    + "1000000000, and METERS from 0 to 1000000000"
  with_files(seabed, "5000 -3000\n5000 3000\n", () => {
    expect run_command("site route") == refusal("site:8: {message}")
  })
}

test "a crossing at exactly a repeater's distance passes" with scenarios {
  seabed = "cable Old Link\n0 0\nrepeater 5400 300 500\nrepeater 5000 0 0\n20000 0\n"
  expect_report(seabed, "5000 -3000\n5000 3000\n", Report {
    length: "6.000 km",
    shapes: ["cable Old Link: 2 points from (0, 0) to (20000, 0)"],
    findings: ["ok    km 3.000: steep crossing of cable Old Link, slope 1/0 (90.0°), at (5000, 0)"],
    failures: 0,
  })
}

test "a crossing is measured to the nearest repeater that it's too near" with scenarios {
  seabed = "cable Old Link\nrepeater 5900 0 1000\nown cable-spacing 0\n0 0\n20000 0\n"
    + "repeater 5100 0 100\nrepeater 4700 0 400\n"
  expect_report(seabed, "5000 -3000\n5000 3000\n", Report {
    length: "6.000 km",
    own: ["cable Old Link: cable-spacing 0"],
    shapes: ["cable Old Link: 2 points from (0, 0) to (20000, 0)"],
    findings: [
      "FAIL  km 3.000: steep crossing of cable Old Link, slope 1/0 (90.0°), only 300 m from a repeater, at (5000, 0)",
    ],
    failures: 1,
  })
}

test "a repeater is measured from the exact crossing, not the printed one" with scenarios {
  seabed = "cable Old Link\nown cable-spacing 0\n0 0\n20000 0\nrepeater 4000 0 1000\n"
  expect_report(seabed, "4999 -2000\n5000 1000\n", Report {
    length: "3.000 km",
    own: ["cable Old Link: cable-spacing 0"],
    shapes: ["cable Old Link: 2 points from (0, 0) to (20000, 0)"],
    findings: [
      "FAIL  km 2.000: steep crossing of cable Old Link, slope 3000/1 (90.0°), only 999 m from a repeater, at (5000, 0)",
    ],
    failures: 1,
  })
}

test "passing near another cable's repeater is no finding" with scenarios {
  seabed = "cable Old Link\n0 0\n20000 0\ncable Spur\n5600 -4000\n5600 4000\nrepeater 5600 0 2000\n"
  expect_report(seabed, "5000 -3000\n5000 3000\n", Report {
    length: "6.000 km",
    shapes: [
      "cable Old Link: 2 points from (0, 0) to (20000, 0)",
      "cable Spur: 2 points from (5600, -4000) to (5600, 4000)",
    ],
    findings: ["ok    km 3.000: steep crossing of cable Old Link, slope 1/0 (90.0°), at (5000, 0)"],
    failures: 0,
  })
}

test "a shallow crossing at a repeater is just a shallow crossing" with scenarios {
  seabed = "cable Old Link\n0 0\n20000 0\nrepeater 6000 0 1000\n"
  expect_report(seabed, "0 -2500\n12000 2500\n", Report {
    length: "13.000 km",
    shapes: ["cable Old Link: 2 points from (0, 0) to (20000, 0)"],
    findings: [
      "FAIL  km 5.200 to 7.800: too close to cable Old Link, down to 0 m, for 2600 m from (4800, -500) to (7200, 500)",
      "FAIL  km 6.500: shallow crossing of cable Old Link, slope 5/12 (22.6°), at (6000, 0)",
    ],
    failures: 2,
  })
}

test "a crossing that moves clear of a repeater has changed" with scenarios {
  seabed = "cable Old Link\nown cable-spacing 0\n0 0\n20000 0\nrepeater 5000 0 1000\n"
  expect_report(seabed, "6000 -3000\n6000 3000\n", Report {
    length: "6.000 km",
    own: ["cable Old Link: cable-spacing 0"],
    shapes: ["cable Old Link: 2 points from (0, 0) to (20000, 0)"],
    findings: ["ok    km 3.000: steep crossing of cable Old Link, slope 1/0 (90.0°), at (6000, 0)"],
    previous: Previous {
      route: "5000 -3000\n5000 3000\n",
      summary: "6.000 km, 1 failing finding",
      rows: [
        "changed    ok    km 3.000: steep crossing of cable Old Link, slope 1/0 (90.0°), at (6000, 0)",
        "  was      FAIL  km 3.000: steep crossing of cable Old Link, slope 1/0 (90.0°), only 0 m from a repeater, at (5000, 0)",
      ],
    },
    failures: 0,
  })
}

test "the heading shows that a cable took the points of one whose name is lost" with scenarios {
  seabed = "cable A\n0 0\n20000 0\n# cable Dead\nown cable-spacing 50\n20000 -6000\n30000 -6000\n"
  expect_report(seabed, "0 100\n15000 100\n", Report {
    length: "15.000 km",
    own: ["cable A: cable-spacing 50"],
    shapes: ["cable A: 4 points from (0, 0) to (30000, -6000)"],
    failures: 0,
  })
}

test "the heading lists cables, anchorages and landings, without repeated points" with scenarios {
  seabed = "landing Beach\nown cable-spacing 0\n-200 -200\n200 -200\n0 200\n"
    + "anchorage Roads exempted\n3000 2000\n5000 2000\n5000 4000\n3000 4000\n3000 2000\n"
    + "cable Our own Repeater Spur # one repeater\n0 0\n0 0\n10000 0\n20000 0\n"
    + "repeater 20300 400 500\n"
  expect_report(seabed, "0 104000\n0 110000\n", Report {
    length: "6.000 km",
    own: ["landing Beach: cable-spacing 0"],
    shapes: [
      "cable Our own Repeater Spur: 3 points from (0, 0) to (20000, 0)",
      "anchorage Roads exempted: 4 points from (3000, 2000) to (3000, 4000)",
      "landing Beach: 3 points from (-200, -200) to (0, 200)",
    ],
    failures: 0,
  })
}

test "a cable's own limit isn't lost in its name" with scenarios {
  seabed = "cable Power Link own cable-spacing 1000\n0 0\n20000 0\n"
  with_files(seabed, "0 700\n20000 700\n", () => {
    expect run_command("site route") == refusal(
      "site:6: a name can't have the word cable-spacing: limits and repeaters need their own lines"
    )
  })
}

const faraway = "the route is more than 100000 m from all of the site: X and Y may be swapped"

test "a route whose X and Y are swapped is refused" with scenarios {
  seabed = "cable A\n500000 6200000\n520000 6200000\n"
  with_files(seabed, "6200100 500000\n6200100 520000\n", () => {
    expect run_command("site route") == refusal("route: {faraway}")
  })
}

test "a faraway previous route is refused too" with scenarios {
  with_files("cable A\n0 0\n20000 0\n", "0 100000\n20000 100000\n", () => {
    write_file("before", "-120000 0\n-100001 0\n")
    expect run_command("site route --previous before") == refusal("before: {faraway}")
  })
}

test "a route may be 100 km from the outermost shape, on any side, and no further" with scenarios {
  (cos, sin) = each((1, 0), (0, 1), (-1, 0), (0, -1))
  outermost = each("cable B", "anchorage B", "landing B\nown cable-spacing 0")
  seabed = "cable A\n{turned([(-900000, 0), (-800000, 0)], cos, sin)}"
    + "repeater {9000 * cos} {9000 * sin} 900000\n"
    + "{outermost}\n{turned([(0, 0), (700, 50), (0, 90)], cos, sin)}"
  with_files(seabed, turned([(100900, -9000), (100700, 0), (100900, 9000)], cos, sin), () => {
    expect run_command("site route").exit_code == 0
    write_file("route", turned([(100900, -9000), (100701, 0), (100900, 9000)], cos, sin))
    expect run_command("site route") == refusal("route: {faraway}")

    // Each of these points is far away, but not on the same side.
    write_file("route", turned([(-2000000, 9000), (2000000, 9000)], cos, sin))
    expect run_command("site route").exit_code == 0
  })
}

fn turned(points: [(Int, Int)], cos: Int, sin: Int) -> Text {
  points.map(((x, y)) => "{x * cos - y * sin} {x * sin + y * cos}\n").join("")
}

test "a site with no shapes is reviewed, wherever the route is" with scenarios {
  with_files("", "6200100 500000\n6200100 520000", () => {
    expect run_command("site route").stdout.ends_with("The route passes.\n")
  })
}

test "a repeater whose X and Y are swapped is refused" with scenarios {
  seabed = "cable Old Link\n0 0\nrepeater 9000 400 400\nrepeater 0 4700 400\n20000 0\n"
  with_files(seabed, "5000 -3000\n5000 3000\n", () => {
    expect run_command("site route")
      == refusal("site:9: this repeater is more than its 400 m from all of cable Old Link")
  })
}

test "a kink of a few meters doesn't make a crossing steep" with scenarios {
  route = "-1101 -1001\n-1 -1\n1 1\n1101 1001\n"
  expect_report("cable A\n-20000 0\n20000 0\n", route, Report {
    length: "2.976 km",
    shapes: ["cable A: 2 points from (-20000, 0) to (20000, 0)"],
    findings: [
      "FAIL  km 0.745 to 2.231: too close to cable A, down to 0 m, for 1486 m from (-550, -500) to (550, 500)",
      "FAIL  km 1.488: shallow crossing of cable A, slope 10/11 (42.3°), at (0, 0)",
    ],
    failures: 2,
  })
}

test "a cable is followed to its first point that's 100 m from the crossing" with scenarios {
  seabed = "cable Exact\nown cable-spacing 0\n2000 -3000\n2000 100\n3000 100\n"
    + "cable Near\nown cable-spacing 0\n5000 99\n4000 99\n4000 -3000\n"
    + "cable Stub\nown cable-spacing 0\n6000 -3000\n6000 10\n6090 10\n"
    + "cable Jog\nown cable-spacing 0\n8000 -3000\n8000 0\n8000 20\n8030 20\n8030 110\n9000 110\n"
    + "cable Surveyed\nown cable-spacing 0\n9900 -93\n9950 -46\n9995 -5\n10005 5\n10050 46\n10100 93\n"
  expect_report(seabed, "0 0\n12000 0\n", Report {
    length: "12.000 km",
    own: [
      "cable Exact: cable-spacing 0",
      "cable Near: cable-spacing 0",
      "cable Stub: cable-spacing 0",
      "cable Jog: cable-spacing 0",
      "cable Surveyed: cable-spacing 0",
    ],
    shapes: [
      "cable Exact: 3 points from (2000, -3000) to (3000, 100)",
      "cable Near: 3 points from (5000, 99) to (4000, -3000)",
      "cable Stub: 3 points from (6000, -3000) to (6090, 10)",
      "cable Jog: 6 points from (8000, -3000) to (9000, 110)",
      "cable Surveyed: 6 points from (9900, -93) to (10100, 93)",
    ],
    findings: [
      "ok    km 2.000: steep crossing of cable Exact, slope 1/0 (90.0°), at (2000, 0)",
      "FAIL  km 4.000: shallow crossing of cable Near, slope 0/1 (0.0°), at (4000, 0)",
      "ok    km 6.000: steep crossing of cable Stub, slope 1/0 (90.0°), at (6000, 0)",
      "ok    km 8.000: steep crossing of cable Jog, slope 3/1 (71.6°), at (8000, 0)",
      "FAIL  km 10.000: shallow crossing of cable Surveyed, slope 88/95 (42.8°), at (10000, 0)",
    ],
    failures: 2,
  })
}

test "a bend at the limit isn't listed, but sharper ones after it are" with scenarios {
  expect_report("", "0 0\n1000 0\n3000 1000\n3000 2000\n3600 1200\n", Report {
    length: "5.236 km",
    findings: [
      "FAIL  km 3.236: sharp bend, slope 2/1 (63.4°), at (3000, 1000)",
      "FAIL  km 4.236: sharp bend, past a right angle (143.1°), at (3000, 2000)",
    ],
    failures: 2,
  })
}

test "lying on a cable fails, and earns no exemption" with scenarios {
  seabed = "cable Old Link\n-5000 0\n500 0\n5000 0\n"
  expect_report(seabed, "-2400 -1000\n0 0\n1000 0\n3400 1000\n", Report {
    length: "6.200 km",
    shapes: ["cable Old Link: 3 points from (-5000, 0) to (5000, 0)"],
    findings: [
      "FAIL  km 1.300 to 4.900: too close to cable Old Link, down to 0 m, for 3600 m from (-1200, -500) to (2200, 500)",
      "FAIL  km 2.600 to 3.600: lies on cable Old Link, for 1000 m from (0, 0) to (1000, 0)",
    ],
    failures: 2,
  })
}

test "entering an anchorage fails, and so does touching one whose spacing is 0" with scenarios {
  seabed = "anchorage Roads\n2000 -500\n4000 -500\n4000 500\n2000 500\n"
    + "anchorage Cove\nown anchorage-spacing 0\n8000 0\n8500 900\n7500 900\n"
  expect_report(seabed, "0 0\n10000 0\n", Report {
    length: "10.000 km",
    own: ["anchorage Cove: anchorage-spacing 0"],
    shapes: [
      "anchorage Roads: 4 points from (2000, -500) to (2000, 500)",
      "anchorage Cove: 3 points from (8000, 0) to (7500, 900)",
    ],
    findings: [
      "FAIL  km 1.000 to 5.000: too close to anchorage Roads, down to 0 m, for 4000 m from (1000, 0) to (5000, 0)",
      "FAIL  km 2.000 to 4.000: in anchorage Roads, for 2000 m from (2000, 0) to (4000, 0)",
      "FAIL  km 8.000: touches anchorage Cove, at (8000, 0)",
    ],
    failures: 3,
  })
}

test "each crossing of a ring is judged alone, and is unchanged in reverse" with scenarios {
  seabed =
    "cable Ring\n2000 -3000\n2000 3000\n8000 3000\n8000 -3000\n2000 -3000\nrepeater 2000 300 400\n"
  expect_report(seabed, "0 0\n10000 0\n", Report {
    length: "10.000 km",
    shapes: ["cable Ring: 5 points from (2000, -3000) to (2000, -3000)"],
    findings: [
      "FAIL  km 1.500 to 2.500: too close to cable Ring, down to 0 m, for 1000 m from (1500, 0) to (2500, 0)",
      "FAIL  km 2.000: steep crossing of cable Ring, slope 1/0 (90.0°), only 300 m from a repeater, at (2000, 0)",
      "ok    km 8.000: steep crossing of cable Ring, slope 1/0 (90.0°), at (8000, 0)",
    ],
    previous: Previous {
      route: "10000 0\n0 0\n",
      summary: "10.000 km, 2 failing findings",
      rows: [
        "unchanged  FAIL  km 1.500 to 2.500: too close to cable Ring, down to 0 m, for 1000 m from (1500, 0) to (2500, 0)",
        "unchanged  FAIL  km 2.000: steep crossing of cable Ring, slope 1/0 (90.0°), only 300 m from a repeater, at (2000, 0)",
        "unchanged  ok    km 8.000: steep crossing of cable Ring, slope 1/0 (90.0°), at (8000, 0)",
      ],
    },
    failures: 2,
  })
}

test "findings at one point go bends first, then cables, then anchorages" with scenarios {
  seabed = "anchorage Z\nown anchorage-spacing 0\n0 0\n500 -100\n500 -200\n"
    + "cable Y\nown cable-spacing 0\n0 0\n0 -500\n"
    + "cable A\nown cable-spacing 0\n0 0\n500 0\n"
  expect_report(seabed, "-1000 0\n0 0\n0 1000\n", Report {
    length: "2.000 km",
    own: [
      "cable Y: cable-spacing 0",
      "cable A: cable-spacing 0",
      "anchorage Z: anchorage-spacing 0",
    ],
    shapes: [
      "cable Y: 2 points from (0, 0) to (0, -500)",
      "cable A: 2 points from (0, 0) to (500, 0)",
      "anchorage Z: 3 points from (0, 0) to (500, -200)",
    ],
    findings: [
      "FAIL  km 1.000: sharp bend, slope 1/0 (90.0°), at (0, 0)",
      "FAIL  km 1.000: touches cable Y without a clean crossing, at (0, 0)",
      "FAIL  km 1.000: touches cable A without a clean crossing, at (0, 0)",
      "FAIL  km 1.000: touches anchorage Z, at (0, 0)",
    ],
    failures: 4,
  })
}

test "a touch of an anchorage that becomes an entry of under a meter has changed" with scenarios {
  seabed = "anchorage Roads\nown anchorage-spacing 0\n0 0\n4000 0\n4000 4000\n0 4000\n"
  expect_report(seabed, "-10 10\n900 -899\n", Report {
    length: "1.286 km",
    own: ["anchorage Roads: anchorage-spacing 0"],
    shapes: ["anchorage Roads: 4 points from (0, 0) to (0, 4000)"],
    findings: ["FAIL  km 0.014 to 0.014: in anchorage Roads, for under 1 m from (0, 0) to (0, 0)"],
    previous: Previous {
      route: "-10 10\n900 -900\n",
      summary: "1.287 km, 1 failing finding",
      rows: [
        "changed    FAIL  km 0.014 to 0.014: in anchorage Roads, for under 1 m from (0, 0) to (0, 0)",
        "  was      FAIL  km 0.014: touches anchorage Roads, at (0, 0)",
      ],
    },
    failures: 1,
  })
}

test "files may have CR LF, comments, commas, tabs and repeated points" with scenarios {
  route = "# X, Y\r\n500000,6200000\r\n500000, 6200000\r\n503000\t6204000 # beach\r\n"
  expect_report("", route, Report {
    length: "5.000 km",
    limits: SiteLimits { ..island_limits, entered: island_limits.entered.replace("\n", "\r\n") },
    previous: Previous {
      route: "0 0\n1200 500\n",
      summary: "1.300 km, 0 failing findings",
      rows: ["Neither has findings."],
    },
    failures: 0,
  })
}

test "an anchorage whose edges cross is refused" with scenarios {
  seabed = "cable A\n0 5000\n9000 5000\nanchorage Roads\n0 2000\n1000 3000\n1000 2000\n0 3000\n"
  with_files(seabed, "0 0\n10000 0\n", () => {
    expect run_command("site route")
      == refusal("site:9: anchorage Roads has edges that cross or touch each other")
  })
}
