// Reads site files and route files, whose format is in README.md.
import ./angles { Slope }
import ./geometry { Coordinate, Meters, Point, Polyline, max_meters }
import ./site { Anchorage, Cable, Landing, Limit, Limits, OwnLimits, Repeater, Site }

// `line` is none if the mistake isn't on any one line.
pub data Mistake { line: Int?, message: Text }

// A line that isn't blank, without its comment or the spaces around it.
data Line { number: Int, text: Str }

type LineKind = limit(Limit) | shape(ShapeKind) | own_limit | repeater | point | unknown

// The lines of a site file so far, each put where it belongs.
data Draft {
  limit_lines: List<Line> = [],
  names: Set<(ShapeKind, Text)> = Set(),
  finished_shapes: List<Shape> = [],
  open_shape: Shape? = none,  // It takes the lines below it, until another shape or a site limit.
}

// A `cable`, `anchorage` or `landing` line, and the points, own limits and repeaters below it.
data Shape {
  line: Int,
  kind: ShapeKind,
  name: Text,
  points: List<Point> = [],
  own: OwnLimits = OwnLimits {},
  repeaters: List<RepeaterLine> = [],
}

data RepeaterLine { number: Int, repeater: Repeater }

type ShapeKind = cable | anchorage | landing

table allowed_own_limits(kind: ShapeKind) -> List<Limit> {
  :cable     => [:cable_spacing, :exempt, :min_crossing]
  :anchorage => [:anchorage_spacing]
  :landing   => [:cable_spacing]
}

const blank = ascii_set(" \t")
const blank_or_comma = ascii_set(" \t,")

// Some editors start a new line at these, and others don't. They're refused, since a comment would
// otherwise swallow what looks like the lines below it.
const other_line_ends: List<Text> = ["\r", "\u{b}", "\u{c}", "\u{85}", "\u{2028}", "\u{2029}"]

pub fn read_route(text: Str) -> Polyline {
  points = content_lines(text).map(line => line.point())
  geometry.join(points)
    else fail Mistake { line: none, message: "a route needs two different points" }
}

pub fn read_site(text: Str) -> Site {
  claim if succeeds {
    every cable in result.cables { cable.has_no_stray_repeater() }
  }

  var draft = Draft {}
  for line in content_lines(text) { draft.add(line) }
  draft.finish_shape()
  build_site(read_limits(draft.limit_lines), draft.finished_shapes)
}

fn Draft.add(edit self, line: Line) {
  from line

  match line.kind() {
    :limit(limit) => @add_limit(limit, line)
    :shape(kind) => @start_shape(kind, line)
    :own_limit => {
      edit shape = @open_shape
        else fail line.mistake("own limits belong below a cable, an anchorage or a landing")
      shape.add_own_limit(Line { ..line, text: line.value() })
    }
    :repeater => {
      if edit @open_shape is some(shape) and shape.kind is :cable {
        shape.repeaters.push(RepeaterLine { number: line.number, repeater: line.repeater() })
      } else {
        fail line.mistake("repeaters belong below a cable")
      }
    }
    :point => {
      edit shape =
        @open_shape else fail line.mistake("points belong below a cable, an anchorage or a landing")
      shape.points.push(line.point())
    }
    :unknown => fail line.mistake(
      "expected a point, cable, anchorage, landing, repeater, own or a limit ({keywords(Limit.all)})"
    )
  }
}

fn Draft.add_limit(edit self, limit: Limit, line: Line) {
  from line

  if @limit_lines.any(earlier => earlier.keyword() == limit.keyword) {
    fail line.mistake("{limit.keyword} is given twice")
  }

  @finish_shape()
  @limit_lines.push(line)
}

fn Draft.start_shape(edit self, kind: ShapeKind, line: Line) {
  name = line.name()
  if not @names.add((kind, name)) { fail line.mistake("{kind.name} {name} is given twice") }

  @finish_shape()
  @open_shape = Shape { line: line.number, kind, name }
}

fn Draft.finish_shape(edit self) {
  if @open_shape.take() is some(shape) { @finished_shapes.push(shape) }
}

fn build_site(limits: Limits, shapes: [Shape]) -> Site {
  var result = Site { limits, cables: [], anchorages: [] }
  for shape in shapes {
    match shape.kind {
      :cable => result.cables.push(shape.cable())
      :anchorage => result.anchorages.push(shape.anchorage())
      :landing => result.landings.push(shape.landing())
    }
  }

  result
}

fn content_lines(text: Str) -> List<Line> {
  var lines = List<Line>()
  for index, line in text.lines() {
    if other_line_ends.any(end => line.trim().contains(end)) {
      fail Mistake { line: index + 1, message: "lines have to end with LF or CR LF" }
    }

    content = without_comment(line.trim_start())
    if not content.is_empty() { lines.push(Line { number: index + 1, text: content }) }
  }

  lines
}

// After other text, only a # that's followed by a space starts a comment, so that "Anchorage #2"
// can be a name.
fn without_comment(line: Str) -> Str {
  if line.starts_with("#") { "" } else { line.cut_text("# ").0.trim() }
}

// No limit has a default, since a forgotten one could pass a bad route.
fn read_limits(lines: [Line]) -> Limits {
  Limits {
    cable_spacing: limit_line(lines, :cable_spacing).meters(),
    anchorage_spacing: limit_line(lines, :anchorage_spacing).meters(),
    exempt: limit_line(lines, :exempt).meters(),
    max_bend: limit_line(lines, :max_bend).slope(),
    min_crossing: limit_line(lines, :min_crossing).slope(),
  }
}

fn limit_line(lines: [Line], limit: Limit) -> Line {
  lines.first_where(line => line.keyword() == limit.keyword)
    else fail Mistake { line: none, message: "the limit {limit.keyword} is missing" }
}

// `line` is what follows the word `own`.
fn Shape.add_own_limit(edit self, line: Line) {
  allowed = allowed_own_limits(@kind)
  is_repeated = match allowed.first_where(limit => limit.keyword == line.keyword()) {
    some(:cable_spacing) => replace(edit @own.cable_spacing, line.meters()) is not none
    some(:anchorage_spacing) => replace(edit @own.anchorage_spacing, line.meters()) is not none
    some(:exempt) => replace(edit @own.exempt, line.meters()) is not none
    some(:min_crossing) => replace(edit @own.min_crossing, line.slope()) is not none
    some(:max_bend) | none => {
      fail line.mistake("{@kind.name} {@name} can only have its own {keywords(allowed)}")
    }
  }

  if is_repeated {
    fail line.mistake("{@kind.name} {@name} has its own {line.keyword()} twice")
  }
}

fn keywords(limits: [Limit]) -> Text { limits.map(limit => limit.keyword).join(", ") }

fn Shape.cable(self) -> Cable {
  claim if succeeds { result.has_no_stray_repeater() }

  legs = geometry.join(@points) else fail @mistake("needs two different points")
  if @repeaters.first_where(line => line.repeater.is_stray(legs)) is some(stray) {
    fail Mistake {
      line: stray.number,
      message: "this repeater is more than its {stray.repeater.spacing} m from all of cable {@name}",
    }
  }

  Cable { name: @name, legs, own: @own, repeaters: @repeaters.map(line => line.repeater) }
}

fn Shape.anchorage(self) -> Anchorage { Anchorage { name: @name, outline: @outline(), own: @own } }

fn Shape.landing(self) -> Landing {
  cable_spacing = @own.cable_spacing else fail @mistake("needs its own cable-spacing")
  Landing { name: @name, outline: @outline(), cable_spacing }
}

// An outline that touches itself is refused, since its corners are probably out of order, and it
// would leave out part of the area.
fn Shape.outline(self) -> Polyline {
  if Set.of(@points).size < 3 { fail @mistake("needs three different corners") }
  outline = geometry.join(@points + [@points[0]]) else panic("the corners differ")
  if not geometry.is_simple(outline) { fail @mistake("has edges that cross or touch each other") }
  outline
}

fn Shape.mistake(self, message: Str) -> Mistake {
  Mistake { line: @line, message: "{@kind.name} {@name} {message}" }
}

fn Line.mistake(self, message: Str) -> Mistake { Mistake { line: @number, message } }

fn Line.keyword(self) -> Str { @text.split_in(blank)[0] }

fn Line.kind(self) -> LineKind {
  keyword = @keyword()
  if not keyword[0].is_letter() { return :point }
  if Limit.from_keyword(keyword) is some(limit) { return :limit(limit) }
  if ShapeKind.from_name(keyword) is some(kind) { return :shape(kind) }

  match keyword {
    "own" => :own_limit
    "repeater" => :repeater
    else => :unknown
  }
}

fn Line.value(self) -> Str { @text.trim_prefix(@keyword()).trim() }

fn Line.name(self) -> Text {
  name = @value().words().list().join(" ")
  if name.is_empty() { fail @mistake("this {@keyword()} needs a name") }
  if name.char_list().any(c => c.is_unsafe_to_print()) {
    fail @mistake("a name can't hold control characters")
  }

  words = name.split_in(blank_or_comma).filter(word => not word.is_empty())
  if ends_in_point(words) {
    fail @mistake("a name can't end in a point: points belong on the lines below")
  }

  if words.first_where(word => is_reserved(word)) is some(keyword) {
    fail @mistake("a name can't have the word {keyword}: limits and repeaters need their own lines")
  }

  name
}

fn is_reserved(word: Str) -> Bool { word == "repeater" or Limit.from_keyword(word) is not none }

// This takes more for a point than `parse_point` does, so that one with a stray comma or too many
// digits isn't lost in a name either.
fn ends_in_point(words: [Str]) -> Bool {
  words.last_items(2) is [x, y] and is_whole_number(x) and is_whole_number(y)
}

// It needn't fit an Int.
fn is_whole_number(word: Str) -> Bool {
  _ = word.parse_int() catch e { return e is not :malformed }
  true
}

fn Line.meters(self) -> Meters {
  parse_meters(@value())
    else fail @mistake("{@keyword()} needs whole meters, from 0 to {max_meters}")
}

fn Line.slope(self) -> Slope {
  parse_slope(@value())
    else fail @mistake("{@keyword()} needs a slope as RISE/RUN in whole numbers, such as 3/4")
}

fn Line.point(self) -> Point {
  parse_point(@text)
    else fail @mistake("expected X Y in whole meters, from -{max_meters} to {max_meters}")
}

fn Line.repeater(self) -> Repeater {
  parse_repeater(@value()) else fail @mistake(
    "expected repeater X Y METERS in whole meters, with X and Y from -{max_meters} to "
      + "{max_meters}, and METERS from 0 to {max_meters}"
  )
}

fn parse_meters(text: Str) -> Meters? { Meters.of(try text.to_int()) }

fn parse_slope(text: Str) -> Slope? {
  (above, below) = text.cut('/')
  rise = try above.trim().to_int()
  run = try (try below).trim().to_int()
  if rise < 0 or run < 0 or (rise == 0 and run == 0) { return none }
  Slope { rise, run }
}

fn parse_point(text: Str) -> Point? {
  fields = if text.has(',') { text.split(',').list() } else { text.words().list() }
  [x, y] = fields else return none
  Point { x: try parse_coordinate(x), y: try parse_coordinate(y) }
}

fn parse_repeater(text: Str) -> Repeater? {
  [x, y, meters] = text.words().list() else return none
  point = Point { x: try parse_coordinate(x), y: try parse_coordinate(y) }
  Repeater { point, spacing: try parse_meters(meters) }
}

fn parse_coordinate(text: Str) -> Coordinate? { Coordinate.of(try text.trim().to_int()) }
