// Compares reviews of random worlds with the two slow models, and with each other.
import big { Integer }
import random { Rng }
import ./angles { Slope }
import ./comparison
import ./exact_model { Position }
import ./geometry { Point, Segment, max_meters }
import ./model { Beach, Circle, Spot, Step, tiny }
import ./site { OwnLimits }
import ./worlds { Worlds, for_worlds }

// The limits that the models are given for a shape. They're worked out apart from the program's.
fn model_limits(own: OwnLimits, site: Site) -> Limits {
  var limits = site.limits
  if own.cable_spacing is some(meters) { limits.cable_spacing = meters }
  if own.anchorage_spacing is some(meters) { limits.anchorage_spacing = meters }
  if own.exempt is some(meters) { limits.exempt = meters }
  if own.min_crossing is some(slope) { limits.min_crossing = slope }
  limits
}

fn spot_at(point: Point) -> Spot { Spot { x: F64(point.x), y: F64(point.y) } }

fn spots(line: Polyline) -> List<Spot> { geometry.points_of(line).map(spot_at) }

fn circles_of(cable: Cable) -> List<Circle> {
  cable.repeaters.map(repeater => Circle {
    center: spot_at(repeater.point),
    radius: F64(repeater.spacing),
  })
}

fn beaches_of(site: Site) -> List<Beach> {
  site.landings.map(area => Beach {
    outline: spots(area.outline),
    spacing: F64(area.cable_spacing),
  })
}

fn radians(slope: Slope) -> F64 { F64(slope.rise).atan2(F64(slope.run)) }

fn span(start: F64, end: F64) -> Text { "{start.to_fixed(6)} to {end.to_fixed(6)}" }

fn bend_or_contact_label(kind: Kind) -> Text? {
  match kind {
    :sharp_bend(_) => "bend"
    :steep_crossing(cable, _) => "steep {cable}"
    :crossing_near_repeater(cable, _, meters) => "{meters} m from a repeater of {cable}"
    :shallow_crossing(cable, _) => "shallow {cable}"
    :touch(cable) => "touch {cable}"
    :shared_landing(cable) => "shared {cable}"
    :overlap(cable) => "overlap {cable}"
    :near_cable(_, _) | :shore_end(_, _) | :near_anchorage(_, _) | :in_anchorage(_) => none
  }
}

fn bend_or_contact(finding: Finding) -> Text? {
  label = try bend_or_contact_label(finding.kind)
  "{label} {span(finding.stretch.start.to_float(), finding.stretch.end.to_float())}"
}

test "bends and contacts are the model's, each once" {
  for_worlds(:small, (route, site) => {
    steps = model.walk(spots(route))
    var expected = model.sharp_corners(spots(route), radians(site.limits.max_bend))
      .map(position => "bend {span(position, position)}")
    for cable in site.cables {
      limit = radians(model_limits(cable.own, site).min_crossing)
      for met in model.meetings(steps, spots(cable.legs), circles_of(cable), limit) {
        place = span(steps[met.first].position, steps[met.last].position)
        is_shared = model.shares_landing(steps, met, spots(cable.legs), beaches_of(site))
        verdict = if is_shared { "shared" } else { met.verdict }
        expected.push("{verdict} {cable.name} {place}")
      }
    }

    expect review(route, site).findings.filter_map(bend_or_contact).sorted() == expected.sorted()
  })
}

// Each step has a depth, which is above 0 where it breaks a rule and below 0 where it keeps it. One
// that's just on the limit may only be the end of a stretch, or a lone point inside one.
fn expect_reported(findings: [Finding], steps: [Step], depths: [F64]) {
  var is_reported = List.filled(steps.size, false)
  for finding in findings {
    (start, end) = (finding.stretch.start.to_float(), finding.stretch.end.to_float())
    for i, step in steps {
      if not (start - tiny < step.position < end + tiny) { continue }
      expect not is_reported[i] and depths[i] > -tiny
      expect depths[i] > tiny
        or i == 0
        or steps[i - 1].position < start + tiny
        or depths[i - 1] > tiny
      is_reported[i] = true
    }
  }

  for i, depth in depths { expect is_reported[i] or depth < tiny }
}

fn clearance_of(finding: Finding) -> Int {
  match finding.kind {
    :near_cable(_, meters) | :shore_end(_, meters) | :near_anchorage(_, meters) => meters
    else => panic("only close stretches have a clearance")
  }
}

// Those that fail, and those that a landing allows.
fn close_findings(findings: [Finding], cable: Cable) -> (List<Finding>, List<Finding>) {
  (
    findings.filter(found => found.kind is :near_cable(name, _) and name == cable.name),
    findings.filter(found => found.kind is :shore_end(name, _) and name == cable.name),
  )
}

// Steps are at most 1.2 m apart, so the nearest one to the line is about as near as the stretch.
fn expect_clearance(finding: Finding, steps: [Step], distances: [F64]) {
  clearance = clearance_of(finding)
  (start, end) = (finding.stretch.start.to_float(), finding.stretch.end.to_float())
  var least = F64.infinity()
  for i, step in steps {
    if start <= step.position <= end { least = min(least, distances[i]) }
  }

  if least < F64.infinity() { expect F64(clearance) - tiny < least < F64(clearance) + 2.2 }
}

test "a step fails just if it's too close to a cable, and not exempt or eased for that cable" {
  for_worlds(:small, (route, site) => {
    steps = model.walk(spots(route))
    findings = review(route, site).findings
    for cable in site.cables {
      limits = model_limits(cable.own, site)
      line = spots(cable.legs)
      distances = steps.map(step => model.distance_to_line(step.spot, line))
      met = model.meetings(steps, line, circles_of(cable), radians(limits.min_crossing))
      exempt = model.exempt_depths(steps, met, F64(limits.exempt), radians(limits.max_bend))
      eased = model.eased_depths(steps, line, beaches_of(site))
      depths = List.filled_by(
        steps.size,
        i => min(F64(limits.cable_spacing) - distances[i], -max(exempt[i], eased[i])),
      )
      (near, on_shore) = close_findings(findings, cable)
      expect_reported(near, steps, depths)
      for finding in near + on_shore { expect_clearance(finding, steps, distances) }
    }
  })
}

test "a step is reported just if it's in an anchorage or too close to it, whatever is crossed" {
  for_worlds(:small, (route, site) => {
    steps = model.walk(spots(route))
    findings = review(route, site).findings
    outline = spots(site.anchorages[0].outline)
    distances = steps.map(step => model.distance_to_area(step.spot, outline))
    limits = model_limits(site.anchorages[0].own, site)
    depths = distances.map(distance => F64(limits.anchorage_spacing) - distance)
    near = findings.filter(found => found.kind is :near_anchorage(_, _))
    expect_reported(near, steps, depths)
    for finding in near { expect_clearance(finding, steps, distances) }

    inside = findings
      .filter(found => found.kind is :in_anchorage(_))
      .map(found => (found.stretch.start.to_float(), found.stretch.end.to_float()))
    for i, step in steps {
      times = inside.count(((start, end)) => start - tiny < step.position < end + tiny)
      expect times == if distances[i] < tiny { 1 } else { 0 }
    }
  })
}

test "findings are in route order" {
  for_worlds(:small, (route, site) => {
    findings = review(route, site).findings
    expect findings.map(finding => finding.location.start.chainage).is_sorted()
    for i in 1..findings.size {
      expect findings[i - 1].stretch.start.to_float() < findings[i].stretch.start.to_float() + tiny
    }
  })
}

test "a route has the same findings in reverse" (
  route: List<Point>,
  cable: List<Point>,
  corners: [Point; 3],
  limits: Limits,
) {
  forward = geometry.join(route) else return
  backward = geometry.join(route.reversed()) else panic("it has the same points")
  var site = Site { limits, cables: [], anchorages: [] }
  if geometry.join(cable) is some(legs) { site.cables.push(Cable { name: "A", legs }) }
  if geometry.join(corners[..] + [corners[0]]) is some(outline) and geometry.is_simple(outline) {
    site.anchorages.push(Anchorage { name: "A", outline })
  }

  expect review(forward, site).findings.map(finding => "{finding.kind}").sorted()
    == review(backward, site).findings.map(finding => "{finding.kind}").sorted()
}

// A point that splits a leg may move an end of an added leg, but only if it or an end of its leg is
// within 100 m of the crossing, and the line gets further away. `crossing` is rounded.
fn may_move_added_leg(line: Polyline, split_leg: [Point], crossing: Spot) -> Bool {
  split_leg.any(point => model.distance(spot_at(point), crossing) < 101)
    and spots(line).any(spot => model.distance(spot, crossing) > 99)
}

// The same line, with one more point somewhere on each leg, unless that may move an added leg.
fn with_more_points(edit rng: Rng, line: Polyline, crossings: [Spot]) -> Polyline {
  var points: List<Point> = [line[0].start]
  for leg in line {
    heading = leg.direction()
    steps = heading.x.gcd(heading.y)
    step = rng.between(0, steps)
    extra = Point {
      x: leg.start.x + heading.x / steps * step,
      y: leg.start.y + heading.y / steps * step,
    }

    if not crossings.any(at => may_move_added_leg(line, [leg.start, extra, leg.end], at)) {
      points.push(extra)
    }

    points.push(leg.end)
  }

  geometry.join(points) else panic("it has the same ends")
}

fn in_reverse(line: Polyline) -> Polyline {
  line.reversed().map(leg => Segment { start: leg.end, end: leg.start })
}

fn expect_unchanged(previous: [Finding], current: [Finding]) {
  pairs = comparison.compare(previous, current)
  expect pairs.gone == []
  for now, partner in pairs.partners {
    expect partner is some(was) and comparison.is_unchanged(previous[was], current[now])
  }
}

fn is_crossing(kind: Kind) -> Bool {
  kind is :steep_crossing(_, _) | :shallow_crossing(_, _) | :crossing_near_repeater(_, _, _)
}

fn expect_same_when_redrawn(edit rng: Rng, route: Polyline, site: Site) {
  findings = review(route, site).findings
  crossings = findings
    .filter(found => is_crossing(found.kind))
    .map(found => spot_at(found.location.start.point))
  finer = review(with_more_points(edit rng, route, crossings), site).findings
  expect finer.map(finding => finding.location) == findings.map(finding => finding.location)
  expect_unchanged(findings, finer)
  expect_unchanged(findings, review(in_reverse(route), site).findings)
}

test "no finding changes if a route is reversed, or has more points that move no added leg" {
  var rng = random.new(0)
  for_worlds(each(Worlds.all), (route, site) => expect_same_when_redrawn(edit rng, route, site))
}

test "no finding changes if the cables are entered from their other ends" {
  for_worlds(each(Worlds.all), (route, site) => {
    var other = site
    for edit cable in other.cables { cable.legs = in_reverse(cable.legs) }
    expect_unchanged(review(route, site).findings, review(route, other).findings)
  })
}

fn earned_by(met: [Contact], check: CableCheck) -> List<Stretch> {
  exempt_stretches(check, met.map(contact => Verdict { contact, kind: judge(check, contact) }))
}

fn exempt_from(cable: Cable, proposal: Proposal) -> List<Stretch> {
  earned_by(contacts.find(proposal.route, cable.legs), proposal.against(cable))
}

test "the same parts are exempt whichever end the route is entered from" {
  for_worlds(each(Worlds.all), (route, site) => {
    for cable in site.cables {
      forward = exempt_from(cable, Proposal(route, site))
      backward = exempt_from(cable, Proposal(in_reverse(route), site)).reversed()
      expect forward.size == backward.size
      for i, stretch in forward {
        expect stretch.start.compare(backward[i].end.times(-1).plus(route.size)) == 0
        expect stretch.end.compare(backward[i].start.times(-1).plus(route.size)) == 0
      }
    }
  })
}

test "no side of an exemption is longer than exempt / cos(max-bend)" {
  for_worlds(each(Worlds.all), (route, site) => {
    proposal = Proposal(route, site)
    for cable in site.cables {
      for crossing in contacts.find(route, cable.legs) {
        [exempt] = earned_by([crossing], proposal.against(cable)) else continue
        for end in [exempt.start, exempt.end] {
          length = (meters_to(route, end) - meters_to(route, crossing.stretch.start)).abs()
          expect length * radians(site.limits.max_bend).cos()
            < F64(model_limits(cable.own, site).exempt) + 0.001
        }
      }
    }
  })
}

fn exactly(at: Position) -> Surd { Surd(at.above, Integer.from_int(0), at.below) }

fn covers(finding: Finding, at: Position) -> Bool {
  not exactly(at).is_below(finding.stretch.start) and not finding.stretch.end.is_below(exactly(at))
}

// A position on each side of `end`, less than 10^-38 m from it.
fn just_around(end: Surd) -> List<Position> {
  var low = exact_model.corner(end.floor())
  for _ in 0..160 {
    low = Position { above: low.above.mul_int(2), below: low.below.mul_int(2) }
    middle = Position { ..low, above: low.above.add_int(1) }
    if not end.is_below(exactly(middle)) { low = middle }
  }

  [-1, 1].map(offset => Position { ..low, above: low.above.add_int(offset) })
}

fn is_on_route(route: Polyline, at: Position) -> Bool {
  not at.above.negative and exactly(at).is_below(Surd.from_int(route.size))
}

// The landmarks show a stretch that was missed, and the rest one that ends in the wrong place.
fn telling_steps(route: Polyline, line: [Segment], findings: [Finding]) -> List<Position> {
  near_ends = findings
    .flat_map(finding => just_around(finding.stretch.start) + just_around(finding.stretch.end))
    .filter(at => is_on_route(route, at))
  exact_model.walk(exact_model.landmarks(route, line) + near_ends)
}

// As `expect_reported`, with no tolerance.
fn expect_reported_exactly(findings: [Finding], steps: [Position], depths: [Int]) {
  for i, at in steps {
    covering = findings.filter(finding => covers(finding, at))
    if depths[i] != 0 {
      expect covering.size == if depths[i] > 0 { 1 } else { 0 }
    } else {
      expect covering.size <= 1
      expect i == 0 or depths[i - 1] > 0 or not covering.any(found => covers(found, steps[i - 1]))
    }
  }
}

fn expect_exact_clearance(finding: Finding, steps: [Position], depth: fn(Position, Int) -> Int) {
  within = steps.filter(at => covers(finding, at))
  expect within.all(at => depth(at, clearance_of(finding)) <= 0)
  expect within.any(at => depth(at, clearance_of(finding) + 1) > 0)
}

test "bends and contacts are the exact model's, each once" {
  for_worlds(each(Worlds.large, Worlds.surveyed), (route, site) => {
    var expected = List<(Text, Position, Position)>()
    for i in 1..route.size {
      if exact_model.is_sharp(route[i - 1], route[i], site.limits.max_bend) {
        expected.push(("bend", exact_model.corner(i), exact_model.corner(i)))
      }
    }

    for cable in site.cables {
      limit = model_limits(cable.own, site).min_crossing
      for met in exact_model.meetings(route, cable.legs, cable.repeaters, limit) {
        is_shared = exact_model.shares_landing(route, met, cable.legs, site.landings)
        verdict = if is_shared { "shared" } else { met.verdict }
        expected.push(("{verdict} {cable.name}", met.first, met.last))
      }
    }

    findings = review(route, site).findings
    expect findings.count(found => bend_or_contact_label(found.kind) is not none) == expected.size
    for (label, first, last) in expected {
      expect findings.any(
        found => bend_or_contact_label(found.kind) == label
          and found.stretch.start.compare(exactly(first)) == 0
          and found.stretch.end.compare(exactly(last)) == 0
      )
    }
  })
}

// The model's verdict has to change between that angle and the least bit more.
test "a crossing's angle is that of the shallowest pair of legs, added ones included" {
  for_worlds(:surveyed, (route, site) => {
    cable = site.cables[0].legs
    met = exact_model.meetings(route, cable, [], site.limits.min_crossing)
    for i, contact in contacts.find(route, cable) {
      :crossing(Angle { rise, run }) = contact.manner else continue
      expect exact_model.verdict_at(route, met[i].first, cable, [], Slope { rise, run }) == "steep"
      if run == 0 { continue }
      steeper = Slope { rise: rise * max_meters + 1, run: run * max_meters }
      expect exact_model.verdict_at(route, met[i].first, cable, [], steeper) == "shallow"
    }
  })
}

test "a close stretch ends just where a spacing, an exemption or a shore end does" {
  for_worlds(each(Worlds.large, Worlds.winding, Worlds.surveyed), (route, site) => {
    findings = review(route, site).findings
    for cable in site.cables {
      (near, on_shore) = close_findings(findings, cable)
      edges = site.landings.flat_map(landing => landing.outline)
      steps = telling_steps(route, edges + cable.legs, near + on_shore)
      eased = exact_model.depths_eased(route, steps, cable.legs, site.landings)
      limits = model_limits(cable.own, site)
      met = exact_model.meetings(route, cable.legs, cable.repeaters, limits.min_crossing)
      depths = steps.map(
        at => min(
          exact_model.depth_near(route, at, cable.legs, limits.cable_spacing),
          -exact_model.depth_exempt(route, at, met, limits.exempt, limits.max_bend),
        )
      )
      expect_reported_exactly(
        near,
        steps,
        List.filled_by(steps.size, i => min(depths[i], -eased[i])),
      )
      for finding in near + on_shore {
        expect_exact_clearance(
          finding,
          steps,
          (at, meters) => exact_model.depth_near(route, at, cable.legs, meters),
        )
      }
    }
  })
}

fn depth_near_area(route: Polyline, at: Position, outline: Polyline, meters: Int) -> Int {
  if exact_model.is_inside(route, at, outline) { return meters.sign() }
  exact_model.depth_near(route, at, outline, meters)
}

test "in large worlds, just what's in an anchorage or too close to it is reported" {
  for_worlds(:large, (route, site) => {
    findings = review(route, site).findings
    near = findings.filter(found => found.kind is :near_anchorage(_, _))
    inside = findings.filter(found => found.kind is :in_anchorage(_))
    [Anchorage { outline, own, .. }] = site.anchorages else return
    steps = telling_steps(route, outline, near + inside)
    depths = steps.map(
      at => depth_near_area(route, at, outline, model_limits(own, site).anchorage_spacing)
    )
    expect_reported_exactly(near, steps, depths)
    for finding in near {
      expect_exact_clearance(
        finding,
        steps,
        (at, meters) => depth_near_area(route, at, outline, meters),
      )
    }

    for at in steps {
      expect inside.count(finding => covers(finding, at))
        == if exact_model.is_inside(route, at, outline) { 1 } else { 0 }
    }
  })
}

test "in large worlds, a finding's coordinates and meters are its stretch's, rounded" {
  for_worlds(:large, (route, site) => {
    for finding in review(route, site).findings {
      (stretch, location) = (finding.stretch, finding.location)
      for (position, mark) in [(stretch.start, location.start), (stretch.end, location.end)] {
        around = just_around(position).filter(at => is_on_route(route, at))
        expect exact_model.rounds_to(route, around, mark.point)
        expect (F64(mark.chainage) - meters_to(route, position)).abs() < 0.501
      }

      length = meters_to(route, stretch.end) - meters_to(route, stretch.start)
      expect (F64(location.length) - length).abs() < 0.501
    }
  })
}

fn meters_to(route: Polyline, position: Surd) -> F64 {
  corners = spots(route)
  List
    .filled_by(
      route.size,
      i => model.distance(corners[i], corners[i + 1]) * (position.to_float() - F64(i)).clamp(0, 1),
    )
    .sum()
}

test "an outline is accepted just if it doesn't touch itself" {
  var rng = random.new(u64(each(0..10)))
  for _ in 0..200 {
    corners = worlds.random_line(edit rng, 8).map(leg => leg.start)
    outline = geometry.join(corners + [corners[0]]) else continue
    expect geometry.is_simple(outline) == exact_model.is_simple(outline)
  }
}

fn is_about_cable(finding: Finding, cable: Str) -> Bool {
  match finding.kind {
    :steep_crossing(name, _) | :shallow_crossing(name, _) => name == cable
    :crossing_near_repeater(name, _, _) => name == cable
    :touch(name) | :shared_landing(name) | :overlap(name) => name == cable
    :near_cable(name, _) | :shore_end(name, _) => name == cable
    :sharp_bend(_) | :near_anchorage(_, _) | :in_anchorage(_) => false
  }
}

fn expect_same_except(route: Polyline, a: Site, b: Site, may_differ: fn(Finding) -> Bool) {
  expect review(route, a).findings.filter(finding => not may_differ(finding))
    == review(route, b).findings.filter(finding => not may_differ(finding))
}

// Cable A and the anchorage have the same name.
test "a shape's own limits change no finding about anything else" {
  for_worlds(:small, (route, site) => {
    var other = site
    other.cables[0].own = OwnLimits {}
    expect_same_except(route, site, other, finding => is_about_cable(finding, "A"))

    other = site
    other.anchorages[0].own = OwnLimits {}
    expect_same_except(route, site, other, finding => finding.kind is :near_anchorage(_, _))
  })
}

test "a cable's repeaters only change its own steep crossings and close stretches" {
  for_worlds(each(Worlds.all), (route, site) => {
    var other = site
    other.cables[0].repeaters = []
    expect_same_except(route, site, other, finding => match finding.kind {
      :steep_crossing(name, _) | :crossing_near_repeater(name, _, _) => name == "A"
      :near_cable(name, _) | :shore_end(name, _) => name == "A"
      else => false
    })
  })
}

// The models say what fails, so this settles what's listed as a shore end.
test "landings only cut close stretches into pieces that pass and fail by turns" {
  for_worlds(each(Worlds.all), (route, site) => {
    findings = review(route, site).findings
    without_landings = review(route, Site { ..site, landings: [] }).findings
    for cable in site.cables {
      pieces = findings.filter(
        found => found.kind is :near_cable(name, _) | :shore_end(name, _) and name == cable.name
      )

      var joined = List<Stretch>()
      for i, piece in pieces {
        expect piece.stretch.has_length()
        if i > 0 and pieces[i - 1].stretch.end.compare(piece.stretch.start) == 0 {
          expect pieces[i - 1].kind.passes() != piece.kind.passes()
          joined[joined.size - 1].end = piece.stretch.end
        } else {
          joined.push(piece.stretch)
        }
      }

      (whole, _) = close_findings(without_landings, cable)
      expect joined.size == whole.size
      for i, stretch in joined {
        expect stretch.start.compare(whole[i].stretch.start) == 0
        expect stretch.end.compare(whole[i].stretch.end) == 0
      }
    }
  })
}

test "landings change no other finding than touches and close stretches of cables" {
  for_worlds(:small, (route, site) => {
    expect_same_except(
      route,
      site,
      Site { ..site, landings: [] },
      finding => finding.kind is :touch(_)
        | :shared_landing(_)
        | :near_cable(_, _)
        | :shore_end(_, _),
    )
  })
}

test "a point is found to be in an outline just if the exact model has it there" {
  for_worlds(each(Worlds.small, Worlds.large), (route, site) => {
    for landing in site.landings {
      for i, leg in route {
        expect geometry.encloses(landing.outline, leg.start)
          == exact_model.is_inside(route, exact_model.corner(i), landing.outline)
      }
    }
  })
}
