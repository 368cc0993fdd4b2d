import random { Rng }
import ./angles { Slope }
import ./geometry { Point }
import ./model { Spot, Step, cell, tiny }

fn random_line(edit rng: Rng, max_corners: Int) -> Polyline {
  loop {
    points = List.filled_by(rng.between(2, max_corners), _ => Point {
      x: rng.between(-1, 2) * cell,
      y: rng.between(-1, 2) * cell,
    })

    if geometry.join(points) is some(line) { return line }
  }
}

fn random_outline(edit rng: Rng) -> Polyline {
  loop {
    corners = random_line(edit rng, 9).map(leg => leg.start)
    if geometry.join(corners + [corners[0]]) is some(outline) and geometry.is_simple(outline) {
      return outline
    }
  }
}

fn random_slope(edit rng: Rng) -> Slope {
  rise = rng.between(0, 3)
  Slope { rise, run: rng.between(if rise == 0 { 1 } else { 0 }, 3) }
}

fn random_site(edit rng: Rng) -> Site {
  limits = Limits {
    cable_spacing: rng.between(0, 12),
    anchorage_spacing: rng.between(0, 12),
    exempt: rng.between(0, 20),
    max_bend: random_slope(edit rng),
    min_crossing: random_slope(edit rng),
  }

  cables = ["A", "B"].map(name => Cable { name, legs: random_line(edit rng, 5) })
  Site { limits, cables, anchorages: [Anchorage { name: "A", outline: random_outline(edit rng) }] }
}

// On so small a grid, shared corners, overlaps and exact ties are common.
fn for_small_worlds(check: fn(Polyline, Site)) {
  var rng = random.new(u64(each(0..10)))
  for _ in 0..200 { check(random_line(edit rng, 6), random_site(edit rng)) }
}

fn spots(line: Polyline) -> List<Spot> {
  ([line[0].start] + line.map(leg => leg.end)).map(point => Spot {
    x: F64(point.x),
    y: F64(point.y),
  })
}

fn radians(slope: Slope) -> F64 { F64(slope.rise).atan2(F64(slope.run)) }

fn span(start: F64, end: F64) -> Text { "{start.to_fixed(6)} to {end.to_fixed(6)}" }

fn bend_or_contact(finding: Finding) -> Text? {
  label = match finding.kind {
    :sharp_bend(_) => "bend"
    :steep_crossing(cable, _) => "steep {cable}"
    :shallow_crossing(cable, _) => "shallow {cable}"
    :touch(cable) => "touch {cable}"
    :overlap(cable) => "overlap {cable}"
    :near_cable(_, _) | :near_anchorage(_, _) | :in_anchorage(_) => return none
  }

  "{label} {span(finding.stretch.start.to_float(), finding.stretch.end.to_float())}"
}

test "bends and contacts are the model's, each once" {
  for_small_worlds((route, site) => {
    steps = model.walk(spots(route))
    var expected = model.sharp_corners(spots(route), radians(site.limits.max_bend))
      .map(position => "bend {span(position, position)}")
    for cable in site.cables {
      for met in model.meetings(steps, spots(cable.legs), radians(site.limits.min_crossing)) {
        place = span(steps[met.first].position, steps[met.last].position)
        expected.push("{met.verdict} {cable.name} {place}")
      }
    }

    expect review(route, site).findings.filter_map(bend_or_contact).sorted() == expected.sorted()
  })
}

// Each step has a depth, which is above 0 where it breaks a rule and below 0 where it keeps it. One
// that's just on the limit may only be the end of a stretch, or a lone point inside one.
fn expect_reported(findings: [Finding], steps: [Step], depths: [F64]) {
  var is_reported = List.filled(steps.size, false)
  for finding in findings {
    (start, end) = (finding.stretch.start.to_float(), finding.stretch.end.to_float())
    for i, step in steps {
      if not (start - tiny < step.position < end + tiny) { continue }
      expect not is_reported[i] and depths[i] > -tiny
      expect depths[i] > tiny
        or i == 0
        or steps[i - 1].position < start + tiny
        or depths[i - 1] > tiny
      is_reported[i] = true
    }
  }

  for i, depth in depths { expect is_reported[i] or depth < tiny }
}

// Steps are at most 1.2 m apart, so the nearest one to the line is about as near as the stretch.
fn expect_clearance(finding: Finding, steps: [Step], distances: [F64]) {
  clearance = match finding.kind {
    :near_cable(_, meters) | :near_anchorage(_, meters) => meters
    else => panic("only close stretches have a clearance")
  }

  (start, end) = (finding.stretch.start.to_float(), finding.stretch.end.to_float())
  var least = F64.infinity()
  for i, step in steps {
    if start <= step.position <= end { least = min(least, distances[i]) }
  }

  if least < F64.infinity() { expect F64(clearance) - tiny < least < F64(clearance) + 2.2 }
}

test "a step is reported just if it's too close to a cable, and not exempt for that cable" {
  for_small_worlds((route, site) => {
    steps = model.walk(spots(route))
    findings = review(route, site).findings
    for cable in site.cables {
      line = spots(cable.legs)
      distances = steps.map(step => model.distance_to_line(step.spot, line))
      met = model.meetings(steps, line, radians(site.limits.min_crossing))
      exempt = model.exempt_depths(steps, met, F64(site.limits.exempt))
      depths = List.filled_by(
        steps.size,
        i => min(F64(site.limits.cable_spacing) - distances[i], -exempt[i]),
      )
      near = findings.filter(found => found.kind is :near_cable(name, _) and name == cable.name)
      expect_reported(near, steps, depths)
      for finding in near { expect_clearance(finding, steps, distances) }
    }
  })
}

test "a step is reported just if it's in an anchorage or too close to it, whatever is crossed" {
  for_small_worlds((route, site) => {
    steps = model.walk(spots(route))
    findings = review(route, site).findings
    outline = spots(site.anchorages[0].outline)
    distances = steps.map(step => model.distance_to_area(step.spot, outline))
    depths = distances.map(distance => F64(site.limits.anchorage_spacing) - distance)
    near = findings.filter(found => found.kind is :near_anchorage(_, _))
    expect_reported(near, steps, depths)
    for finding in near { expect_clearance(finding, steps, distances) }

    inside = findings
      .filter(found => found.kind is :in_anchorage(_))
      .map(found => (found.stretch.start.to_float(), found.stretch.end.to_float()))
    for i, step in steps {
      times = inside.count(((start, end)) => start - tiny < step.position < end + tiny)
      expect times == if distances[i] < tiny { 1 } else { 0 }
    }
  })
}

test "findings are in route order" {
  for_small_worlds((route, site) => {
    findings = review(route, site).findings
    expect findings.map(finding => finding.location.start.chainage).is_sorted()
    for i in 1..findings.size {
      expect findings[i - 1].stretch.start.to_float() < findings[i].stretch.start.to_float() + tiny
    }
  })
}

// The model can't follow coordinates this large, but the review has to agree with itself.
test "a route has the same findings in reverse" (
  route: List<Point>,
  cable: List<Point>,
  corners: [Point; 3],
  limits: Limits,
) {
  forward = geometry.join(route) else return
  backward = geometry.join(route.reversed()) else panic("it has the same points")
  var site = Site { limits, cables: [], anchorages: [] }
  if geometry.join(cable) is some(legs) { site.cables.push(Cable { name: "A", legs }) }
  if geometry.join(corners[..] + [corners[0]]) is some(outline) and geometry.is_simple(outline) {
    site.anchorages.push(Anchorage { name: "A", outline })
  }

  expect review(forward, site).findings.map(finding => "{finding.kind}").sorted()
    == review(backward, site).findings.map(finding => "{finding.kind}").sorted()
}
