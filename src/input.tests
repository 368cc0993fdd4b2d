import ./exact_model
import ./geometry { Segment }

const limits =
  "cable-spacing 500\nanchorage-spacing 900\nexempt 700\nmax-bend 1/2\nmin-crossing 3/1\n"

fn coordinates(line: Polyline) -> List<(Int, Int)> {
  geometry.points_of(line).map(point => (Int(point.x), Int(point.y)))
}

fn site_mistake(text: Str) -> Text {
  _ = read_site(text) catch e { return "{e.line else 0}: {e.message}" }
  "accepted"
}

test "a route's points may be split by spaces, tabs or a comma" {
  route = read_route("\u{feff}#x y\r\n0 0\r\n\r\n  10\t-5  # turn\n20, 7")
  expect coordinates(route) == [(0, 0), (10, -5), (20, 7)]
}

test "an empty comment is still a comment" {
  expect read_site("{limits}cable A # \n0 0 # \n9 0").cables[0].name == "A"
}

test "a repeated point counts once" {
  expect coordinates(read_route("0 0\n0 0\n5 5\n5 5\n0 0")) == [(0, 0), (5, 5), (0, 0)]
  expect read_route(each("", "1 1", "1 1\n1 1")) fails Mistake { line: none, .. }
}

test "a point is two whole numbers in range" {
  bad = each("1", "1 2 3", "1.5 2", "1,000 2,000", "1,2,", "x y", "1000000001 0", "0 -1000000001")
  expect read_route("0 0\n{bad}") fails Mistake { line: some(2), .. }
}

test "a site has limits, cables and anchorages" {
  found = read_site(
    "{limits}cable Link  #2 # old\n0 0\n9 0\nanchorage Roads\n0 0\n4 0\n0 4\n{each("", "0 0")}"
  )
  expect found.limits == Limits {
    cable_spacing: 500,
    anchorage_spacing: 900,
    exempt: 700,
    max_bend: Slope { rise: 1, run: 2 },
    min_crossing: Slope { rise: 3, run: 1 },
  }

  expect found.cables.map(cable => cable.name) == ["Link #2"]
  expect coordinates(found.cables[0].legs) == [(0, 0), (9, 0)]
  expect found.anchorages.map(anchorage => anchorage.name) == ["Roads"]
  expect coordinates(found.anchorages[0].outline) == [(0, 0), (4, 0), (0, 4), (0, 0)]
}

test "each limit is given once, in range" {
  expect site_mistake(limits.replace("exempt 700", "")) == "0: the limit exempt is missing"
  expect site_mistake("{limits}exempt 1") == "6: exempt is given twice"
  expect site_mistake(limits.replace("700", each("", "-1", "7 m", "1000000001")))
    == "3: exempt needs whole meters, from 0 to 1000000000"
  expect site_mistake(limits.replace("1/2", each("45", "0/0", "-1/2", "1/-2", "0.5/1", "1/2/3")))
    == "4: max-bend needs a slope as RISE/RUN in whole numbers, such as 3/4"
}

test "a cable has its own name and two points" {
  expect site_mistake("{limits}cable") == "6: this cable needs a name"
  expect site_mistake("{limits}cable A\u{1b}") == "6: a name can't hold control characters"
  expect site_mistake("{limits}cable A\n0 0\n1 1\ncable A") == "9: cable A is given twice"
  expect site_mistake("{limits}cable A\n0 0") == "6: cable A needs two different points"
}

test "points never end up on the wrong cable" {
  expect site_mistake("{limits}cable A\n0 0\n1 1\ncabel B\n5 5").starts_with("9: expected a point")
  expect site_mistake("cable A\n0 0\n1 1\n{limits}5 5")
    == "9: points belong below a cable, an anchorage or a landing"
}

test "an anchorage is a simple polygon" {
  expect site_mistake("{limits}anchorage A\n{each("", "0 0\n1 1\n0 0")}")
    == "6: anchorage A needs three different corners"
  outline = each("0 0\n4 4\n4 0\n0 4", "0 0\n1 1\n2 2", "0 0\n4 0\n4 4\n2 0\n0 4")
  expect site_mistake("{limits}anchorage A\n{outline}")
    == "6: anchorage A has edges that cross or touch each other"
}

test "a damaged site is read or refused, without a panic" (position: u16, damage: Text) {
  var text = "{limits}cable A\n0 0\nown exempt 5\nrepeater 1 2 3\n9,0\nanchorage B\n0 0\n4 0\n0 4\n"
    + "landing C\nown cable-spacing 1\n0 0\n4 0\n0 4\n"
  text.insert(Int(position) % text.size, damage)
  _ = site_mistake(text)
}

// All that Unicode counts as the end of a line.
table Ending          | text: Str {
  lf                  | "\n"
  cr_lf               | "\r\n"
  cr                  | "\r"
  vertical_tab        | "\u{b}"
  form_feed           | "\u{c}"
  next_line           | "\u{85}"
  line_separator      | "\u{2028}"
  paragraph_separator | "\u{2029}"
}

// The lines from `seam` on come from another file, which begins with a comment.
fn spliced(lines: [Text], seam: Int, comment: Str, ending: Ending) -> Text {
  lines[..seam].join("\n") + comment + lines[seam..].map(line => ending.text + line).join("")
}

fn point_lines(points: [(Coordinate, Coordinate)]) -> List<Text> {
  points.map(((x, y)) => "{x} {y}")
}

test "a route is read whole or refused, however its lines end" (
  points: List<(Coordinate, Coordinate)>,
  seam: u16,
  ending: Ending,
) {
  lines = point_lines([(0, 0), (9, 0)] + points)
  text = spliced(lines, Int(seam) % lines.size, each("\n# more", " # more"), ending)
  route = read_route(text) catch _ {
    expect ending is not :lf | :cr_lf
    return
  }

  var expected = copy lines
  expected.dedup()
  expect coordinates(route).map(((x, y)) => "{x} {y}") == expected
}

test "a site is read whole or refused, however its lines end" {
  plain = "{limits}cable A\n0 0\n9 0\n9 9\nanchorage B\n0 0\n4 0\n4 4\n0 4\ncable C\n1 1\n2 2"
  lines = plain.lines().map(line => "{line}")
  ending = each(Ending.all)
  text = spliced(lines, each(0..lines.size), each("\n# more", " # more"), ending)
  found = read_site(text) catch _ {
    expect ending is not :lf | :cr_lf
    return
  }

  expect found == read_site(plain)
}

const point_in_name = "a name can't end in a point: points belong on the lines below"

table Gap         | text: Str {
  space           | " "
  tab             | "\t"
  comma           | ","
  comma_and_space | ", "
  wide_comma      | " \t,  "
}

test "no point that could be read on its own line is lost on a name's line" (
  point: Point,
  before: Gap,
  between: Gap,
) {
  heading = "{limits}{each("cable", "anchorage", "landing")} {each("", "A", "Link 2", "Roads #2")}"
  rest = "{point.x}{between.text}{point.y}{each("", " # first")}\n0 0\n4 0\n0 4"
  expect read_route(rest)[0].start == point
  expect site_mistake(heading + before.text + rest) == "6: {point_in_name}"
}

type Reading = whole_number | keyword | other

table Word          | text: Str                   | reading: Reading {
  zero              | "0"                         | :whole_number
  year              | "1998"                      | :whole_number
  padded            | "007"                       | :whole_number
  negative          | "-900"                      | :whole_number
  positive          | "+900"                      | :whole_number
  off_grid          | "1000000001"                | :whole_number
  huge              | "-123456789012345678901234" | :whole_number
  plain             | "Link"                      | :other
  bracketed         | "(1998)"                    | :other
  numbered          | "#2"                        | :other
  dash              | "-"                         | :other
  two_signs         | "+-9"                       | :other
  years             | "1998-99"                   | :other
  decimal           | "2.5"                       | :other
  serial            | "123456789012345678901234b" | :other
  repeater          | "repeater"                  | :keyword
  cable_spacing     | "cable-spacing"             | :keyword
  anchorage_spacing | "anchorage-spacing"         | :keyword
  exempt            | "exempt"                    | :keyword
  max_bend          | "max-bend"                  | :keyword
  min_crossing      | "min-crossing"              | :keyword
  own               | "own"                       | :other
  capital           | "Repeater"                  | :other
  longer            | "exempted"                  | :other
  hyphenated        | "non-exempt"                | :other
}

test "a name is refused just if it ends in two whole numbers, or has a keyword" (
  words: List<(Word, Gap)>,
) {
  (kind, comment) = (each("cable", "anchorage"), each("", " # laid", " # 2004 2011", " # exempt"))

  // Most long names have a keyword, so each is also tried without those.
  for kept in [words, words.filter(((word, _)) => word.reading is not :keyword)] {
    name = "A " + kept.map(((word, gap)) => word.text + gap.text).join("")
    expected = if kept.last_items(2).count(((word, _)) => word.reading is :whole_number) == 2 {
      "6: {point_in_name}"
    } else if kept.first_where(((word, _)) => word.reading is :keyword) is some((keyword, _)) {
      "6: a name can't have the word {keyword.text}: limits and repeaters need their own lines"
    } else {
      "accepted"
    }

    expect site_mistake("{limits}{kind} {name}{comment}\n0 0\n4 0\n0 4") == expected
  }
}

test "no limit or repeater that could be read on its own line is lost on a name's line" {
  heading = "{limits}{each("cable", "anchorage", "landing")} {each("", "A", "Roads #2")}"
  lines = limits.lines().flat_map(line => ["{line}", "own {line}"]) + ["repeater 1 0 400"]
  for line in lines {
    for gap in Gap.all {
      for after in ["", " # R1", " #R1", " m"] {
        expect site_mistake("{heading}{gap.text}{line}{after}\n{triangle}")
          .starts_with("6: a name can't")
      }
    }
  }
}

test "an own limit may be before, among or after its shape's points, and is for that shape alone" {
  var lines: List<Text> = ["0 0", "4 0", "0 4"]
  lines.insert(each(0..=3), "  own\tmin-crossing  4 / 2  # steep")
  found = read_site("{limits}cable A\n0 0\n1 1\ncable B\n{lines.join("\n")}\ncable C\n0 0\n1 1")
  expect found.limits == read_site(limits).limits
  expect coordinates(found.cables[1].legs) == [(0, 0), (4, 0), (0, 4)]
  expect found.cables.map(cable => cable.own)
    == [OwnLimits {}, OwnLimits { min_crossing: Slope { rise: 4, run: 2 } }, OwnLimits {}]
}

test "an own limit is in a shape, and doesn't stand in for the site's" {
  stray = "own limits belong below a cable, an anchorage or a landing"
  expect site_mistake("own exempt 1\n{limits}") == "1: {stray}"
  expect site_mistake("cable A\n0 0\n1 1\n{limits}own exempt 1") == "9: {stray}"
  expect site_mistake("{limits.replace("exempt 700", "")}cable A\nown exempt 1\n0 0\n1 1")
    == "0: the limit exempt is missing"
}

const triangle = "0 0\n4 0\n0 4\n"

test "a shape has only its kind's own limits, each once" {
  (kind, allowed) = each(
    ("cable", "cable-spacing, exempt, min-crossing"),
    ("anchorage", "anchorage-spacing"),
    ("landing", "cable-spacing"),
  )
  (limit, value) = each(
    ("cable-spacing", "0"),
    ("anchorage-spacing", "1000000000"),
    ("exempt", "7"),
    ("max-bend", "1/2"),
    ("min-crossing", "1/0"),
    ("own", "exempt 7"),
    ("5", "5"),
    ("", ""),
  )
  line = "own {limit} {value}\n"
  text = "{limits}{kind} A\n{line}{triangle}"
  if allowed.split_text(", ").has(limit) {
    expect site_mistake("{text}{kind} B\n{triangle}{line}") == "accepted"
    expect site_mistake(text + line) == "11: {kind} A has its own {limit} twice"
  } else {
    expect site_mistake(text) == "7: {kind} A can only have its own {allowed}"
  }
}

test "an own limit takes the same values as the site's" {
  (kind, limit) =
    each(("cable", "cable-spacing"), ("cable", "exempt"), ("anchorage", "anchorage-spacing"))
  expect site_mistake("{limits}{kind} A\nown {limit} {each("", "-1", "7 m", "1/2", "1000000001")}")
    == "7: {limit} needs whole meters, from 0 to 1000000000"
  expect site_mistake("{limits}cable A\nown min-crossing {each("", "45", "0/0", "-1/2")}")
    == "7: min-crossing needs a slope as RISE/RUN in whole numbers, such as 3/4"
}

test "a landing has a name, an outline and its own spacing" {
  beach = "landing A\n{triangle}own cable-spacing 20\n"
  found = read_site("{limits}cable A\n{triangle}{beach}anchorage A\n{triangle}")
  expect found.landings
    == [Landing { name: "A", outline: found.anchorages[0].outline, cable_spacing: 20 }]
  expect site_mistake(limits + beach + beach) == "11: landing A is given twice"
  expect site_mistake("{limits}landing") == "6: this landing needs a name"
  expect site_mistake("{limits}landing A\nown cable-spacing 0\n0 0\n1 1")
    == "6: landing A needs three different corners"
  expect site_mistake("{limits}landing A\nown cable-spacing 0\n0 0\n4 4\n4 0\n0 4")
    == "6: landing A has edges that cross or touch each other"
}

test "a repeater may be before, among or after its cable's points, and isn't one of them" (
  repeater: Repeater,
) {
  Point { x, y } = repeater.point
  var lines = point_lines([(-max_meters, y), (4, y), (max_meters, y)])
  lines.insert(each(0..=3), "  repeater\t{x}  {y} \t{repeater.spacing} # R1")
  found = read_site("{limits}cable A\n{triangle}cable B\n{lines.join("\n")}\ncable C\n{triangle}")
  expect coordinates(found.cables[1].legs) == [(-max_meters, y), (4, y), (max_meters, y)]
  expect found.cables.map(cable => cable.repeaters) == [[], [repeater], []]
}

test "a cable keeps all its repeaters, even at one point" {
  lines = ["0", "1000000000", "0"].map(meters => "repeater -1000000000 1000000000 {meters}\n")
  found = read_site("{limits}cable A\n{triangle}-1000000000 1000000000\n{lines.join("")}")
  expect found.cables[0].repeaters.map(repeater => repeater.spacing) == [0, max_meters, 0]
}

test "a repeater is in a cable" {
  line = "repeater 1 2 3\n"
  stray = "repeaters belong below a cable"
  expect site_mistake(line + limits) == "1: {stray}"
  expect site_mistake("cable A\n{triangle}{limits}{line}") == "10: {stray}"
  expect site_mistake("{limits}cable A\n{triangle}{each("anchorage", "landing")} A\n{line}")
    == "11: {stray}"
  expect read_route(triangle + line) fails Mistake { line: some(4), .. }
}

test "a repeater is three whole numbers in range, without commas" {
  malformed = ["", "1 2", "1 2 3 4", "1 2 3 m", "1,2 3", "1, 2, 3", "1 2 3.5", "x 2 3", "1 2 3 #4"]
  out_of_range = ["1 2 -1", "1 2 1000000001", "1000000001 2 3", "1 -1000000001 3"]
  expect site_mistake("{limits}cable A\nrepeater {each(malformed[..] + out_of_range)}\n{triangle}")
    .starts_with("7: expected repeater X Y METERS")
}

// On so small a grid, a repeater is often exactly its distance from a cable.
type Small = Int where 0 <= it <= 5

test "a site is refused at the first repeater that's more than its distance from its cable" (
  further: List<(Small, Small)>,
  repeaters: [(Small, Small, Small); 3],
) {
  (scale, nudge) = (each(1, max_meters / 5), each(0, 1))
  points = point_lines(
    [(0, 0), (3 * scale, 4 * scale)]
      + further.first_items(2).map(((x, y)) => (x * scale, y * scale))
  ).join("\n")
  var text = "{limits}cable A\n0 0\n0 {max_meters}\ncable B\n", mistakes = List<Text>()
  for i, (x, y, reach) in repeaters {
    (point, meters) = (Point { x: x * scale, y: y * scale }, (reach * scale - nudge).abs())
    text.add("repeater {point.x} {point.y} {meters}\n")
    from_repeater = [Segment { start: point, end: Point { x: -1, y: -1 } }]
    if exact_model.depth_near(from_repeater, exact_model.corner(0), read_route(points), meters)
        < 0 {
      mistakes.push("{10 + i}: this repeater is more than its {meters} m from all of cable B")
    }
  }

  expect site_mistake(text + points) == (mistakes.first() else "accepted")
}
