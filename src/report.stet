// The wording of the report.
import ./angles { Angle, Slope }
import ./comparison
import ./geometry { Point, Polyline }
import ./review { Finding, Review }
import ./site { Limit, Limits, OwnLimits, Site }

pub fn render(site: Site, current: Review, previous: Review?) -> Text {
  spec shapes = shapes_of(site)
  claim result
    == length_and_limits(site.limits, current)
      + shapes.map(own_line).join("")
      + shapes.map(points_line).join("")
      + "\n"
      + findings_section(current)
      + "\n"
      + (if previous is some(before) { comparison_section(before, current) + "\n" } else { "" })
      + verdict(current)

  var sections: List<Text> = [heading(site, current), findings_section(current)]
  if previous is some(before) { sections.push(comparison_section(before, current)) }
  sections.push(verdict(current))
  sections.join("\n")
}

fn heading(site: Site, current: Review) -> Text {
  shapes = shapes_of(site)
  length_and_limits(site.limits, current)
    + shapes.map(own_line).join("")
    + shapes.map(points_line).join("")
}

fn length_and_limits(limits: Limits, current: Review) -> Text {
  """
    Route:   {kilometers(current.length)} km
    Spacing: {limits.cable_spacing} m from cables, {limits.anchorage_spacing} m from anchorages, exempt for {limits.exempt} m around a crossing that passes
    Slopes:  bends at most {as_entered(limits.max_bend)}, crossings at least {as_entered(limits.min_crossing)}

    """
}

// What the heading says of a cable, an anchorage or a landing.
data ShapeSummary { label: Text, own_limits: List<Text>, points: List<Point> }

fn shapes_of(site: Site) -> List<ShapeSummary> {
  cables = site.cables.map(cable => ShapeSummary {
    label: "cable {cable.name}",
    own_limits: own_limits(cable.own),
    points: geometry.points_of(cable.legs),
  })

  anchorages = site.anchorages.map(anchorage => ShapeSummary {
    label: "anchorage {anchorage.name}",
    own_limits: own_limits(anchorage.own),
    points: corners(anchorage.outline),
  })

  landings = site.landings.map(landing => ShapeSummary {
    label: "landing {landing.name}",
    own_limits: ["{Limit.cable_spacing.keyword} {landing.cable_spacing}"],
    points: corners(landing.outline),
  })

  cables + anchorages + landings
}

// An outline ends at its first corner, which only counts once.
fn corners(outline: Polyline) -> List<Point> { outline.map(edge => edge.start) }

fn own_limits(own: OwnLimits) -> List<Text> {
  Limit.all.filter_map(limit => "{limit.keyword} {try own_value(own, limit)}")
}

fn own_value(own: OwnLimits, limit: Limit) -> Text? {
  match limit {
    :cable_spacing => "{try own.cable_spacing}"
    :anchorage_spacing => "{try own.anchorage_spacing}"
    :exempt => "{try own.exempt}"
    :max_bend => none
    :min_crossing => as_entered(try own.min_crossing)
  }
}

fn own_line(shape: ShapeSummary) -> Text {
  if shape.own_limits.is_empty() { return "" }
  "Own:     {shape.label}: {shape.own_limits.join(", ")}\n"
}

fn points_line(shape: ShapeSummary) -> Text {
  points = shape.points
  (first, last) = (points[0], points[points.size - 1])
  "Read:    {shape.label}: {points.size} points from {point(first)} to {point(last)}\n"
}

fn findings_section(current: Review) -> Text {
  // Every finding is listed once, in its order.
  claim if not current.findings.is_empty() {
    result == "Findings, in route order:\n" + current.findings.map(listed).join("")
  }

  if current.findings.is_empty() { return "No findings.\n" }
  "Findings, in route order:\n" + current.findings.map(listed).join("")
}

fn listed(finding: Finding) -> Text {
  claim result == "  " + entry(finding)

  "  {entry(finding)}"
}

fn comparison_section(previous: Review, current: Review) -> Text {
  spec all_rows = changes(previous.findings, current.findings)
  claim if all_rows.size > 0 { result == comparison_title(previous) + all_rows.join("") }

  rows = changes(previous.findings, current.findings)
  comparison_title(previous)
    + if rows.is_empty() { "  Neither has findings.\n" } else { rows.join("") }
}

fn comparison_title(previous: Review) -> Text {
  "Since the previous proposal ({kilometers(previous.length)} km, {failures(previous)}):\n"
}

// A row for each current finding, and then one for each previous finding that's gone.
fn changes(previous: [Finding], current: [Finding]) -> List<Text> {
  claim if comparison.compare(previous, current) returns found {
    result.size == current.size + found.gone.size
      and (every now, after in current {
        result[now] == match found.partners[now] {
          none => "  new        " + entry(after)
          some(was) if comparison.are_alike(previous[was], after) => "  unchanged  " + entry(after)
          some(was) => "  changed    " + entry(after) + "    was      " + entry(previous[was])
        }
      })
      and every i, was in found.gone {
        result[current.size + i] == "  gone       " + entry(previous[was])
      }
  }

  pairs = comparison.compare(previous, current)
  rows = List.filled_by(current.size, now => match pairs.partners[now] {
    none => "  new        {entry(current[now])}"
    some(was) => paired_entry(previous[was], current[now])
  })

  rows + pairs.gone.map(was => "  gone       {entry(previous[was])}")
}

fn paired_entry(before: Finding, after: Finding) -> Text {
  if comparison.is_unchanged(before, after) { return "  unchanged  {entry(after)}" }
  "  changed    {entry(after)}" + "    was      {entry(before)}"
}

fn verdict(current: Review) -> Text {
  claim (result == "The route passes.\n")
    == every finding in current.findings { finding.kind.is_acceptable() }

  if current.passes() {
    "The route passes.\n"
  } else {
    "The route FAILS, with {failures(current)}.\n"
  }
}

fn failures(reviewed: Review) -> Text {
  count = reviewed.findings.count(finding => not finding.kind.passes())
  count.with_noun("failing finding", "failing findings")
}

fn entry(finding: Finding) -> Text {
  claim result.starts_with(if finding.kind.is_acceptable() { "ok" } else { "FAIL" })

  status = if finding.kind.passes() { "ok  " } else { "FAIL" }
  "{status}  {describe(finding)}\n"
}

fn describe(finding: Finding) -> Text {
  start = finding.location.start
  end = finding.location.end
  if not finding.stretch.has_length() {
    return "km {kilometers(start.chainage)}: {what(finding)}, at {point(start.point)}"
  }

  length = if finding.location.length == 0 { "under 1 m" } else { "{finding.location.length} m" }
  "km {kilometers(start.chainage)} to {kilometers(end.chainage)}: {what(finding)}, for {length} "
    + "from {point(start.point)} to {point(end.point)}"
}

fn what(finding: Finding) -> Text {
  match finding.kind {
    :sharp_bend(angle) => "sharp bend, {slope(angle)}"
    :steep_crossing(cable, angle) => "steep crossing of cable {cable}, {slope(angle)}"
    :crossing_near_repeater(cable, angle, distance) => {
      "steep crossing of cable {cable}, {slope(angle)}, only {distance} m from a repeater"
    }
    :shallow_crossing(cable, angle) => "shallow crossing of cable {cable}, {slope(angle)}"
    :touch(cable) => "touches cable {cable} without a clean crossing"
    :shared_landing(cable) => "shares a landing with cable {cable}"
    :overlap(cable) => "lies on cable {cable}"
    :near_cable(cable, clearance) => "too close to cable {cable}, down to {clearance} m"
    :shore_end(cable, clearance) => "shore end beside cable {cable}, down to {clearance} m"
    :near_anchorage(name, clearance) => "too close to anchorage {name}, down to {clearance} m"
    :in_anchorage(name) if finding.stretch.has_length() => "in anchorage {name}"
    :in_anchorage(name) => "touches anchorage {name}"
  }
}

fn slope(angle: Angle) -> Text {
  degrees = "{angle.degrees().to_fixed(1)}°"
  if angle.run < 0 { return "past a right angle ({degrees})" }
  "slope {angle.rise}/{angle.run} ({degrees})"
}

fn as_entered(limit: Slope) -> Text { "{limit.rise}/{limit.run}" }

fn point(at: Point) -> Text { "({at.x}, {at.y})" }

fn kilometers(meters: Int) -> Text { "{meters / 1000}.{(meters % 1000).zero_pad(3)}" }
