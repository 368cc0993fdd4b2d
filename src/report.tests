// Examples that were worked out by hand, as the report words them.
import ./input

// The limits' lines of a site file.
fn limits(
  cable_spacing: Int = 300,
  anchorage_spacing: Int = 400,
  exempt: Int = 500,
  max_bend: Str = "1/0",
  min_crossing: Str = "3/4",
) -> Text {
  "cable-spacing {cable_spacing}\nanchorage-spacing {anchorage_spacing}\nexempt {exempt}\n"
    + "max-bend {max_bend}\nmin-crossing {min_crossing}\n"
}

// Semicolons stand for line breaks.
fn findings(route: Str, seabed: Str, limit_lines: Str = limits()) -> List<Text> {
  site = input.read_site(limit_lines + seabed.replace(";", "\n"))
  review.review(input.read_route(route.replace(";", "\n")), site).findings.map(describe)
}

// With both spacings at 0 nothing is too close, which leaves just where the route meets a shape.
fn meetings(route: Str, seabed: Str) -> List<Text> {
  findings(route, seabed, limits(cable_spacing: 0, anchorage_spacing: 0))
}

test "a crossing at the limit is steep, and one just under it is shallow" {
  expect meetings("0 0; 9000 0", "cable A; 2000 -2999; 10000 2999; cable B; 600 -300; 1400 300")
    == [
      "km 1.000: steep crossing of cable B, slope 3/4 (36.9°), at (1000, 0)",
      "km 6.000: shallow crossing of cable A, slope 2999/4000 (36.9°), at (6000, 0)",
    ]
}

test "a crossing at a corner of either line, or of both, is reported once" {
  route = each("-100 0; 100 0", "-100 0; 0 0; 100 0")
  cable = each("0 -50; 0 50", "0 -50; 0 0; 0 50")
  expect meetings(route, "cable A; {cable}")
    == ["km 0.100: steep crossing of cable A, slope 1/0 (90.0°), at (0, 0)"]
}

test "a crossing at a corner is judged by its shallowest pair of legs" {
  expect meetings("-100 0; 0 0; 100 100", "cable A; 0 -50; 0 0; 10 20")
    == ["km 0.100: shallow crossing of cable A, slope 1/3 (18.4°), at (0, 0)"]
}

test "meeting a cable steeply isn't a crossing unless the route gets to its other side" {
  touch = "km 0.141: touches cable A without a clean crossing, at (0, 0)"
  expect meetings("-100 100; 0 0; 100 100", "cable A; -500 0; 500 0") == [touch]
  expect meetings("-100 100; 0 0", "cable A; -500 0; 500 0") == [touch]
  expect meetings("-100 100; 100 -100", "cable A; 0 0; 500 0") == [touch]
}

test "lying on a cable is one finding, over any number of legs" {
  expect meetings("0 100; 0 0; 70 0; 200 0; 200 -100", "cable A; -500 0; 50 0; 500 0")
    == ["km 0.100 to 0.300: lies on cable A, for 200 m from (0, 0) to (200, 0)"]
}

test "a route at exactly the spacing passes, and one a meter closer fails" {
  expect findings("0 0; 9000 0", "cable A; 1000 300; 5000 300") == []
  expect findings("0 0; 8000 6000", "cable A; 220 540; 4220 3540") == []
  expect findings("0 0; 9000 0", "cable A; 1000 299; 5000 299") == [
    "km 0.976 to 5.024: too close to cable A, down to 299 m, for 4049 m from (976, 0) to (5024, 0)",
  ]
}

test "a close stretch is one finding, over any number of legs" {
  expect findings("0 0; 2000 0; 2010 0; 9000 0", "cable A; 1000 180; 3000 50; 5000 240") == [
    "km 0.760 to 5.180: too close to cable A, down to 50 m, for 4420 m from (760, 0) to (5180, 0)",
  ]
}

test "a route that comes back to a cable has a finding each time" {
  expect findings("0 0; 9000 0", "cable A; 1000 180; 1000 900; 5000 900; 5000 240") == [
    "km 0.760 to 1.240: too close to cable A, down to 180 m, for 480 m from (760, 0) to (1240, 0)",
    "km 4.820 to 5.180: too close to cable A, down to 240 m, for 360 m from (4820, 0) to (5180, 0)",
  ]
}

// At a slope of 3/4, the route is 300 m from the cable just as it gets 500 m from the crossing.
test "an exemption that just covers the close stretch passes, and a meter less fails" {
  seabed = "cable A; 200 -600; 1800 600"
  crossing = "km 1.000: steep crossing of cable A, slope 3/4 (36.9°), at (1000, 0)"
  route = each("0 0; 9000 0", "0 0; 500 0; 700 0; 1000 0; 1499 0; 1500 0; 9000 0")
  expect findings(route, seabed) == [crossing]
  expect findings(route, seabed, limits(exempt: 499)) == [
    "km 0.500 to 0.501: too close to cable A, down to 299 m, for 1 m from (500, 0) to (501, 0)",
    crossing,
    "km 1.499 to 1.500: too close to cable A, down to 299 m, for 1 m from (1499, 0) to (1500, 0)",
  ]
}

test "a shallow crossing earns no exemption" {
  expect findings("0 0; 9000 0", "cable A; 800 -500; 3200 500") == [
    "km 1.220 to 2.780: too close to cable A, down to 0 m, for 1560 m from (1220, 0) to (2780, 0)",
    "km 2.000: shallow crossing of cable A, slope 5/12 (22.6°), at (2000, 0)",
  ]
}

test "an exemption is only for the cable that's crossed" {
  expect findings("0 0; 9000 0", "cable A; 1000 -900; 1000 900; cable B; 1100 180; 1100 900") == [
    "km 0.860 to 1.340: too close to cable B, down to 180 m, for 480 m from (860, 0) to (1340, 0)",
    "km 1.000: steep crossing of cable A, slope 1/0 (90.0°), at (1000, 0)",
  ]
}

test "a route that follows the cable after crossing it is only exempt for a short way" {
  expect findings("-1000 0; 140 0; 140 3000", "cable A; 0 -9000; 0 9000") == [
    "km 1.000: steep crossing of cable A, slope 1/0 (90.0°), at (0, 0)",
    "km 1.620 to 4.140: too close to cable A, down to 140 m, for 2520 m from (140, 480) to (140, 3000)",
  ]
}

test "a route that comes back past its crossing isn't exempt again" {
  expect findings("-1000 0; 1000 0; 1000 280; -1000 280", "cable A; 0 -9000; 0 100") == [
    "km 1.000: steep crossing of cable A, slope 1/0 (90.0°), at (0, 0)",
    "km 3.040 to 3.520: too close to cable A, down to 180 m, for 480 m from (240, 280) to (-240, 280)",
  ]
}

const square = "anchorage R; 0 0; 4000 0; 4000 4000; 0 4000"

test "a route through an anchorage is too close from before it enters until after it leaves" {
  expect findings("-1000 2000; 5000 2000", square) == [
    "km 0.600 to 5.400: too close to anchorage R, down to 0 m, for 4800 m from (-400, 2000) to (4400, 2000)",
    "km 1.000 to 5.000: in anchorage R, for 4000 m from (0, 2000) to (4000, 2000)",
  ]
}

test "a route that's wholly inside an anchorage is reported" {
  expect findings("1000 2000; 3000 2000", square) == [
    "km 0.000 to 2.000: in anchorage R, for 2000 m from (1000, 2000) to (3000, 2000)",
    "km 0.000 to 2.000: too close to anchorage R, down to 0 m, for 2000 m from (1000, 2000) to (3000, 2000)",
  ]
}

test "a route may pass an anchorage at exactly the spacing, but never touch it" {
  expect findings("-1000 -400; 5000 -400", square) == []
  expect meetings("-300 400; 300 -400", square) == ["km 0.500: touches anchorage R, at (0, 0)"]
}

test "a crossing earns no exemption from an anchorage, even one with the cable's name" {
  seabed = "cable R; 1000 -900; 1000 900; anchorage R; 1000 320; 900 900; 1100 900"
  expect findings("0 0; 9000 0", seabed) == [
    "km 0.760 to 1.240: too close to anchorage R, down to 320 m, for 480 m from (760, 0) to (1240, 0)",
    "km 1.000: steep crossing of cable R, slope 1/0 (90.0°), at (1000, 0)",
  ]
}

test "findings that start together go bends, cables, anchorages, each in the file's order" {
  seabed = "anchorage Z; 0 0; 50 -10; 50 -20; cable Y; 0 0; 0 -50; anchorage B; 0 0; -50 -10; -50 -20; cable A; 0 0; 0 50"
  expect meetings("-100 0; 0 0; -100 100", seabed) == [
    "km 0.100: sharp bend, past a right angle (135.0°), at (0, 0)",
    "km 0.100: touches cable Y without a clean crossing, at (0, 0)",
    "km 0.100: touches cable A without a clean crossing, at (0, 0)",
    "km 0.100: touches anchorage Z, at (0, 0)",
    "km 0.100: touches anchorage B, at (0, 0)",
  ]
}

test "the largest numbers are still exact" {
  slope = "6900000000000000000/9200000000000000000"
  huge = limits(cable_spacing: 600_000_000, exempt: 1_000_000_000, min_crossing: slope)
  route = "-1000000000 0; 1000000000 0"
  seabed = "cable A; -1000000000 -750000000; 1000000000 750000000"
  expect findings(route, seabed, huge)
    == ["km 1000000.000: steep crossing of cable A, slope 3/4 (36.9°), at (0, 0)"]
  expect findings(route, seabed, huge.replace("exempt 1000000000", "exempt 999999999")).size == 3
}

// With so few places, two routes often share a finding.
type Small = Int where 0 <= it <= 3
type Waypoints = List<(Small, Small)> where it.size <= 4

fn review_by_way_of(waypoints: Waypoints) -> Review {
  seabed = "cable A; 1000 -900; 1000 2000; cable B; 0 3000; 3000 0; anchorage A; 2000 2000; 3000 2000; 3000 3000"
  route = ["-1000 0"] + waypoints.map(((x, y)) => "{x * 1000} {y * 1000}") + ["4000 1000"]
  review.review(
    input.read_route(route.join("\n")),
    input.read_site(limits() + seabed.replace(";", "\n")),
  )
}

fn sections(current: Review, previous: Review?) -> List<Text> {
  render(input.read_site(limits()), current, previous)
    .split_text("\n\n")
    .map(section => "{section}")
}

fn rows_marked(section: Str, marks: [Str]) -> List<Text> {
  section.lines().filter_map(line => {
    (mark, row) = line.trim().cut(' ')
    if marks.has(mark) { "{(try row).trim()}" } else { none }
  })
}

// A row's verdict and wording, without its kilometer marks or its place.
fn gist(row: Str) -> Text { row.cut(' ').0 + (row.cut(':').1 else "").cut('(').0 }

test "the printed comparison has each row of both proposals' lists once" (
  before: Waypoints,
  after: Waypoints,
) {
  (previous, current) = (review_by_way_of(before), review_by_way_of(after))
  [_, listing, compared, last] = sections(current, previous) else panic("there are four sections")
  rows = listing.lines()[1..].map(line => "{line.trim()}")
  expect rows.size == current.findings.size
  expect rows_marked(compared, ["new", "changed", "unchanged"]) == rows

  var left = sections(previous, none)[1].lines()[1..].map(line => "{line.trim()}")
  for row in rows_marked(compared, ["was", "gone"]) {
    left.remove(left.find(row) else panic("the previous proposal has no such row left"))
  }

  expect left.map(row => gist(row)).sorted()
    == rows_marked(compared, ["unchanged"]).map(row => gist(row)).sorted()

  failing = rows_marked(listing, ["FAIL"]).size
  expect last.starts_with(
    if failing == 0 { "The route passes" } else { "The route FAILS, with {failing} " }
  )
}

test "a touch of an anchorage that becomes a slight entry has changed" {
  site = input.read_site(limits(anchorage_spacing: 0) + square.replace(";", "\n"))
  touching = review.review(input.read_route("-10 10\n900 -900"), site)
  entering = review.review(input.read_route("-10 10\n900 -899"), site)
  expect changes(touching.findings, entering.findings) == [
    "  changed    FAIL  km 0.014 to 0.014: in anchorage R, for under 1 m from (0, 0) to (0, 0)\n"
      + "    was      FAIL  km 0.014: touches anchorage R, at (0, 0)\n",
  ]
}

// The stretch is 374,999,999.03 m long.
test "a stretch beside an almost parallel cable is measured to the meter" {
  route = "-299999999 400000000; 499999998 1000000000"
  expect findings(route, "cable A; 0 0; 800000001 600000001", limits(cable_spacing: 500_000_000))
    == [
      "km 0.000 to 374999.999: too close to cable A, down to 499999999 m, for 374999999 m from (-299999999, 400000000) to (0, 625000000)",
    ]
}

// The two headings have a dot product of -1, so where the exemption ends, the route is still about
// 10^-28 m too close.
test "a crossing that's a hair off a right angle needs an exemption past the spacing" {
  huge = limits(cable_spacing: 400_000_000, exempt: 400_000_000)
  found = findings("-999999980 0; 0 999999981", "cable A; 0 1; -999999980 999999980", huge)
  expect found.count(line => line.contains("down to 399999999 m, for under 1 m")) == 2
}

// The route is in the anchorage for 1,000.5 m.
test "a finding doesn't change when the route is extended beyond it" {
  seabed = "anchorage R\n1000 -100\n2000 -100\n2001 100\n1000 100"
  site = input.read_site(limits(anchorage_spacing: 0) + seabed)
  short = review.review(input.read_route("0 0\n5000 0"), site)
  long = review.review(input.read_route("0 0\n6000 0"), site)
  expect changes(short.findings, long.findings) == [
    "  unchanged  FAIL  km 1.000 to 2.001: in anchorage R, for 1001 m from (1000, 0) to (2001, 0)\n",
  ]
}

fn landing(name: Str, spacing: Int, west: Int, east: Int) -> Text {
  "landing {name}; own cable-spacing {spacing}; {west} -900; {east} -900; {east} 900; {west} 900;"
}

test "a shore end at exactly the landing's spacing passes, and one a meter closer fails" {
  cable = "cable A; 0 180; 1000 180"
  place = "down to 180 m, for 1240 m from (0, 0) to (1240, 0)"
  expect findings("0 0; 9000 0", landing("L", 180, 0, 2000) + cable)
    == ["km 0.000 to 1.240: shore end beside cable A, {place}"]
  expect findings("0 0; 9000 0", landing("L", 181, 0, 2000) + cable) == [
    "km 0.000 to 1.019: too close to cable A, down to 180 m, for 1019 m from (0, 0) to (1019, 0)",
    "km 1.019 to 1.240: shore end beside cable A, down to 181 m, for 221 m from (1019, 0) to (1240, 0)",
  ]
}

test "a landing never asks for more than the usual spacing" {
  expect findings("0 0; 9000 0", landing("L", 800, 0, 2000) + "cable A; 0 300; 1000 300") == []
}

test "both ends have shore ends, each for the cables that land there" {
  beaches = landing("West", 0, 0, 1000) + landing("East", 0, 8000, 9000)
  expect findings(
    "0 0; 9000 0",
    beaches + "cable A; 0 100; 9000 100; 9000 901; cable B; 0 -100; 9000 -100",
  )
    == [
      "km 0.000 to 1.000: shore end beside cable A, down to 100 m, for 1000 m from (0, 0) to (1000, 0)",
      "km 0.000 to 1.000: shore end beside cable B, down to 100 m, for 1000 m from (0, 0) to (1000, 0)",
      "km 1.000 to 9.000: too close to cable A, down to 100 m, for 8000 m from (1000, 0) to (9000, 0)",
      "km 1.000 to 8.000: too close to cable B, down to 100 m, for 7000 m from (1000, 0) to (8000, 0)",
      "km 8.000 to 9.000: shore end beside cable B, down to 100 m, for 1000 m from (8000, 0) to (9000, 0)",
    ]
}

test "a landing that the route only passes through, or leaves at once, eases nothing" {
  beach = each(landing("L", 0, 1, 2000), landing("L", 0, -2000, 0))
  expect findings("0 0; 9000 0", beach + "cable A; 0 180; 1000 180") == [
    "km 0.000 to 1.240: too close to cable A, down to 180 m, for 1240 m from (0, 0) to (1240, 0)",
  ]
}

test "a shore end goes on along the outline" {
  seabed = landing("L", 0, 0, 2000) + "cable A; 0 720; 1000 720"
  expect findings("0 900; 9000 900", seabed) == [
    "km 0.000 to 1.240: shore end beside cable A, down to 180 m, for 1240 m from (0, 900) to (1240, 900)",
  ]
}

test "a lone point that keeps the landing's spacing isn't listed, and splits nothing" {
  expect findings("0 50; 120 100; 240 50", landing("L", 100, 0, 2000) + "cable A; 0 0; 1000 0") == [
    "km 0.000 to 0.260: too close to cable A, down to 50 m, for 260 m from (0, 50) to (240, 50)",
  ]
}

test "a touch only shares a landing at an end of both lines, and in a landing" {
  beach = landing("L", 0, 0, 2000)
  touch = "km 0.000: touches cable A without a clean crossing, at (0, 0)"
  expect meetings("0 0; 1000 0", beach + "cable A; {each("0 0; 0 50", "0 50; 0 0")}")
    == ["km 0.000: shares a landing with cable A, at (0, 0)"]
  expect meetings("0 0; 1000 0", beach + "cable A; 0 -50; 0 0; 0 50") == [touch]
  expect meetings("0 0; 1000 0", landing("L", 0, 1, 2000) + "cable A; 0 0; 0 50") == [touch]
  expect meetings("0 0; 500 0; 1000 0", beach + "cable A; 500 0; 500 50")
    == ["km 0.500: touches cable A without a clean crossing, at (500, 0)"]
  expect meetings("0 0; 1000 0", beach + "cable A; 0 0; 50 0")
    == ["km 0.000 to 0.050: lies on cable A, for 50 m from (0, 0) to (50, 0)"]
}

test "a route that comes back through its shared landing touches the cable" {
  route = "0 0; 100 0; 100 100; 0 100; 0 -100"
  expect meetings(route, landing("L", 0, 0, 2000) + "cable A; 0 0; -50 0") == [
    "km 0.000: shares a landing with cable A, at (0, 0)",
    "km 0.400: touches cable A without a clean crossing, at (0, 0)",
  ]
}

test "a shared landing earns no exemption" {
  expect findings("0 0; 1000 0", landing("L", 300, 0, 2000) + "cable A; 0 0; 0 500") == [
    "km 0.000: shares a landing with cable A, at (0, 0)",
    "km 0.000 to 0.300: too close to cable A, down to 0 m, for 300 m from (0, 0) to (300, 0)",
  ]
}

test "a crossing that's too near a repeater earns no exemption, but the next one does" {
  seabed = "cable A; 1000 -900; 1000 900; 5000 900; 5000 -900; repeater 1000 400 401"
  expect findings("0 0; 9000 0", seabed) == [
    "km 0.700 to 1.300: too close to cable A, down to 0 m, for 600 m from (700, 0) to (1300, 0)",
    "km 1.000: steep crossing of cable A, slope 1/0 (90.0°), only 400 m from a repeater, at (1000, 0)",
    "km 5.000: steep crossing of cable A, slope 1/0 (90.0°), at (5000, 0)",
  ]
}

test "a crossing near repeaters is one finding, at a corner or in a landing too" {
  route = each("-100 0; 100 0", "-100 0; 0 0; 100 0")
  cable = each("0 -50; 0 50", "0 -50; 0 0; 0 50")
  beach = each("", landing("L", 0, -200, 200))
  expect meetings(route, "{beach}cable A; repeater 0 60 99; {cable}; repeater 30 -40 51") == [
    "km 0.100: steep crossing of cable A, slope 1/0 (90.0°), only 50 m from a repeater, at (0, 0)",
  ]
}

test "a touch, a shared landing and lying on a cable read the same at a repeater" {
  seabed = landing("L", 0, 0, 2000) + "cable A; 0 0; 900 0"
  route = each("100 0; 100 500", "0 0; 0 500", "100 -50; 100 0; 200 0; 200 50")
  expect findings(route, "{seabed}; repeater 100 0 1000") == findings(route, seabed)
}

// The crossing is a nanometer east of (0, 0).
test "a crossing that's a hair too near a repeater fails, and one that's a hair clear passes" {
  route = "0 -1; 1 1000000000"
  cable = "cable A; -1000000000 0; 1000000000 0"
  expect meetings(route, "{cable}; repeater 600000000 800000000 1000000000")[0]
    .ends_with("°), only 999999999 m from a repeater, at (0, 0)")
  expect meetings(route, "{cable}; repeater -600000000 800000000 1000000000")[0]
    .ends_with("°), at (0, 0)")
}

// The crossing is a nanometer east of (0, 0), and the cable turns along the route on one side.
test "a point that's a hair within 100 m of a crossing adds a leg, and one a hair beyond doesn't" {
  route = "0 -1; 1 1000000000"
  expect meetings(route, "cable A; -1000000000 0; 100 0; 100 900")[0].contains("shallow crossing")
  expect meetings(route, "cable A; 1000000000 0; -100 0; -100 900")[0].contains("steep crossing")
}

test "two added legs are a pair too" {
  expect meetings("-900 0; 10 0; 210 100", "cable A; 0 -900; 0 10; 200 310")
    == ["km 0.900: shallow crossing of cable A, slope 4/7 (29.7°), at (0, 0)"]
}

test "a cable that ends where it starts isn't followed past its end" {
  expect meetings("-500 0; 500 0", "cable A; 0 10; 0 -900; 900 -900; 900 10; 0 10")
    == ["km 0.500: steep crossing of cable A, slope 1/0 (90.0°), at (0, 0)"]
}

// The last leg is 42° from the one at the crossing, but under 1° from the added one.
test "an exemption goes by the leg at the crossing, and not by an added one" {
  route = "0 -1000; 0 10; 10 30; 910 1030"
  found = findings(route, "cable A; -5000 0; 5000 0", limits(max_bend: "1/2"))
  expect found.size == 2 and found[0].contains("steep crossing of cable A, slope 102/91")
  expect found[1].ends_with("down to 30 m, for 363 m from (10, 30) to (253, 300)")
}

type ShapeKind = cable | anchorage | landing
type Times = Int where 1 <= it <= 3

// A shape's points are on a parabola, so that they make an outline too. Each is entered some
// number of times, and a closed shape then has its first point again.
data Drawing { kind: ShapeKind, times: List<Times>, is_closed: Bool } where times.size >= 3

fn Drawing.points(self, west: Int) -> List<Text> {
  var points = List<Text>()
  for i, times in @times { points.grow_by(times, "{west + i}, {-i * i}") }
  if @is_closed { points.grow_by(@times[0], "{west}, 0") }
  points
}

test "the heading ends with each shape of the site's file, once" (drawings: List<Drawing>) {
  var text = limits(), rows = List<(ShapeKind, Text)>()
  for i, drawing in drawings {
    // Names are shared between kinds, and aren't in alphabetical order.
    shape = "{drawing.kind.name} {drawings[i..].count(later => later.kind == drawing.kind)}"
    var points = drawing.points(west: i)
    text.add("{shape}\n{points.join("\n")}\n")
    if drawing.kind is :landing { text.add("own cable-spacing 0\n") }

    points.dedup()
    if drawing.is_closed and drawing.kind is not :cable { _ = points.pop() }
    extent = "{points.size} points from ({points[0]}) to ({points[points.size - 1]})"
    rows.push((drawing.kind, "Read:    {shape}: {extent}"))
  }

  site = input.read_site(text)
  current = review.review(input.read_route("0 1000\n9 1000"), site)
  printed = render(site, current, if each(false, true) { current } else { none })
  expected = rows.sorted_by(((kind, _)) => Int(kind)).map(((_, row)) => row)
  expect printed.split_text("\n\n")[0].ends_with(expected.join("\n"))
  expect printed.count("Read:") == drawings.size
}
