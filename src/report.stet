// The wording of the report.
import ./angles { Angle }
import ./comparison
import ./geometry { Point }
import ./review { Finding, Review }
import ./site { Limits }

pub fn render(limits: Limits, current: Review, previous: Review?) -> Text {
  var sections: List<Text> = [heading(limits, current), findings_section(current)]
  if previous is some(before) { sections.push(comparison_section(before, current)) }
  sections.push(verdict(current))
  sections.join("\n")
}

fn heading(limits: Limits, current: Review) -> Text {
  """
    Route:   {kilometers(current.length)} km
    Spacing: {limits.cable_spacing} m from cables, {limits.anchorage_spacing} m from anchorages, exempt for {limits.exempt} m around a crossing that passes
    Slopes:  bends at most {limits.max_bend.rise}/{limits.max_bend.run}, crossings at least {limits.min_crossing.rise}/{limits.min_crossing.run}

    """
}

fn findings_section(current: Review) -> Text {
  if current.findings.is_empty() { return "No findings.\n" }

  var text = "Findings, in route order:\n"
  for finding in current.findings { text.add("  {entry(finding)}") }
  text
}

fn comparison_section(previous: Review, current: Review) -> Text {
  pairs = comparison.compare(previous.findings, current.findings)
  var text =
    "Since the previous proposal ({kilometers(previous.length)} km, {failures(previous)}):\n"
  for index, finding in current.findings {
    text.add(match pairs.partners[index] {
      none => "  new        {entry(finding)}"
      some(was) => paired_entry(previous.findings[was], finding)
    })
  }

  for was in pairs.gone { text.add("  gone       {entry(previous.findings[was])}") }
  if previous.findings.is_empty() and current.findings.is_empty() {
    text.add("  Neither has findings.\n")
  }

  text
}

fn paired_entry(before: Finding, after: Finding) -> Text {
  if comparison.is_unchanged(before, after) { return "  unchanged  {entry(after)}" }
  "  changed    {entry(after)}" + "    was      {entry(before)}"
}

fn verdict(current: Review) -> Text {
  if current.passes() {
    "The route passes.\n"
  } else {
    "The route FAILS, with {failures(current)}.\n"
  }
}

fn failures(reviewed: Review) -> Text {
  count = reviewed.findings.count(finding => not finding.kind.passes())
  count.with_noun("failing finding", "failing findings")
}

fn entry(finding: Finding) -> Text {
  status = if finding.kind.passes() { "ok  " } else { "FAIL" }
  "{status}  {describe(finding)}\n"
}

fn describe(finding: Finding) -> Text {
  start = finding.location.start
  end = finding.location.end
  if not finding.stretch.has_length() {
    return "km {kilometers(start.chainage)}: {what(finding)}, at {point(start.point)}"
  }

  length = if finding.location.length == 0 { "under 1 m" } else { "{finding.location.length} m" }
  "km {kilometers(start.chainage)} to {kilometers(end.chainage)}: {what(finding)}, for {length} "
    + "from {point(start.point)} to {point(end.point)}"
}

fn what(finding: Finding) -> Text {
  match finding.kind {
    :sharp_bend(angle) => "sharp bend, {slope(angle)}"
    :steep_crossing(cable, angle) => "steep crossing of cable {cable}, {slope(angle)}"
    :shallow_crossing(cable, angle) => "shallow crossing of cable {cable}, {slope(angle)}"
    :touch(cable) => "touches cable {cable} without a clean crossing"
    :overlap(cable) => "lies on cable {cable}"
    :near_cable(cable, clearance) => "too close to cable {cable}, down to {clearance} m"
    :near_anchorage(name, clearance) => "too close to anchorage {name}, down to {clearance} m"
    :in_anchorage(name) if finding.stretch.has_length() => "in anchorage {name}"
    :in_anchorage(name) => "touches anchorage {name}"
  }
}

fn slope(angle: Angle) -> Text {
  degrees = "{angle.degrees().to_fixed(1)}°"
  if angle.run < 0 { return "past a right angle ({degrees})" }
  "slope {angle.rise}/{angle.run} ({degrees})"
}

fn point(at: Point) -> Text { "({at.x}, {at.y})" }

fn kilometers(meters: Int) -> Text { "{meters / 1000}.{(meters % 1000).zero_pad(3)}" }
