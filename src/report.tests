// Examples that were worked out by hand, as the report words them.
import ./input

const limits =
  "cable-spacing 300\nanchorage-spacing 400\nexempt 500\nmax-bend 1/0\nmin-crossing 3/4\n"

// Semicolons stand for line breaks.
fn findings(route: Str, seabed: Str, limit_lines: Str = limits) -> List<Text> {
  site = input.read_site(limit_lines + seabed.replace(";", "\n"))
  review.review(input.read_route(route.replace(";", "\n")), site).findings.map(describe)
}

fn contacts(route: Str, seabed: Str) -> List<Text> {
  findings(route, seabed, limits.replace("300", "0").replace("400", "0"))
}

test "a crossing at the limit is steep, and one just under it is shallow" {
  expect contacts("0 0; 9000 0", "cable A; 2000 -2999; 10000 2999; cable B; 600 -300; 1400 300")
    == [
      "km 1.000: steep crossing of cable B, slope 3/4 (36.9°), at (1000, 0)",
      "km 6.000: shallow crossing of cable A, slope 2999/4000 (36.9°), at (6000, 0)",
    ]
}

test "a crossing at a corner of either line, or of both, is reported once" {
  route = each("-100 0; 100 0", "-100 0; 0 0; 100 0")
  cable = each("0 -50; 0 50", "0 -50; 0 0; 0 50")
  expect contacts(route, "cable A; {cable}")
    == ["km 0.100: steep crossing of cable A, slope 1/0 (90.0°), at (0, 0)"]
}

test "a crossing at a corner is judged by its shallowest pair of legs" {
  expect contacts("-100 0; 0 0; 100 100", "cable A; 0 -50; 0 0; 10 20")
    == ["km 0.100: shallow crossing of cable A, slope 1/3 (18.4°), at (0, 0)"]
}

test "meeting a cable steeply isn't a crossing unless the route gets to its other side" {
  touch = "km 0.141: touches cable A without a clean crossing, at (0, 0)"
  expect contacts("-100 100; 0 0; 100 100", "cable A; -500 0; 500 0") == [touch]
  expect contacts("-100 100; 0 0", "cable A; -500 0; 500 0") == [touch]
  expect contacts("-100 100; 100 -100", "cable A; 0 0; 500 0") == [touch]
}

test "lying on a cable is one finding, over any number of legs" {
  expect contacts("0 100; 0 0; 70 0; 200 0; 200 -100", "cable A; -500 0; 50 0; 500 0")
    == ["km 0.100 to 0.300: lies on cable A, for 200 m from (0, 0) to (200, 0)"]
}
