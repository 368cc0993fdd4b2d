// Reviews one route against a site.
import ./anchorages
import ./angles { Angle }
import ./chainage { Location, Ruler }
import ./contacts { Manner }
import ./exemptions
import ./geometry { Meters, Polyline }
import ./site { Anchorage, Cable, Limits, Site }
import ./spacing
import ./stretches { Stretch }
import ./surd { Surd }

pub type Kind =
  | sharp_bend(Angle)
  | steep_crossing(cable: Text, Angle)
  | shallow_crossing(cable: Text, Angle)
  | touch(cable: Text)
  | overlap(cable: Text)
  | near_cable(cable: Text, clearance: Meters)
  | near_anchorage(anchorage: Text, clearance: Meters)
  | in_anchorage(anchorage: Text)

pub fn Kind.passes(self) -> Bool { self is :steep_crossing(_, _) }

pub data Finding { kind: Kind, stretch: Stretch, location: Location }

pub data Review { length: Int, findings: List<Finding> }

pub fn Review.passes(self) -> Bool {
  claim result == every finding in @findings { finding.kind is :steep_crossing(_, _) }

  @findings.all(finding => finding.kind.passes())
}

pub fn review(route: Polyline, site: Site) -> Review {
  // A route with a sharp bend never passes.
  claim if result.passes() {
    every corner in 1..route.size { is_gentle(route, corner, site.limits) }
  }

  var found = sharp_bends(route, site.limits)
  spec has_sharp_bend = not found.is_empty()
  for cable in site.cables {
    invariant if has_sharp_bend { found.size > 0 and found[0].0 is :sharp_bend(_) }

    found.append(check_cable(route, cable, site.limits))
  }

  for anchorage in site.anchorages { found.append(check_anchorage(route, anchorage, site.limits)) }

  found.sort_with((a, b) => a.1.start.is_below(b.1.start))

  ruler = Ruler(route)
  findings =
    found.map(((kind, stretch)) => Finding { kind, stretch, location: ruler.locate(stretch) })
  Review { length: ruler.route_length(), findings }
}

spec fn is_gentle(route: Polyline, corner: Int, limits: Limits) -> Bool {
  0 < corner < route.size
    and angles.bend(route[corner - 1].direction(), route[corner].direction())
      .is_at_most(limits.max_bend)
}

fn sharp_bends(route: Polyline, limits: Limits) -> List<(Kind, Stretch)> {
  claim every entry in result { entry.0 is :sharp_bend(_) }
  claim if result.is_empty() {
    every corner in 1..route.size { is_gentle(route, corner, limits) }
  }

  var found = List<(Kind, Stretch)>()
  for index in 1..route.size {
    angle = angles.bend(route[index - 1].direction(), route[index].direction())
    if not angle.is_at_most(limits.max_bend) {
      found.push((:sharp_bend(angle.in_lowest_terms()), Stretch.at(Surd.from_int(index))))
    }
  }

  found
}

// Each cable is checked alone, so that its exemptions can't reach another cable or an anchorage.
fn check_cable(route: Polyline, cable: Cable, limits: Limits) -> List<(Kind, Stretch)> {
  met = contacts.find(route, cable.legs)
  var found = met.map(contact => (judge(contact.manner, cable.name, limits), contact.stretch))

  close = spacing.close_stretches(route, cable.legs, limits.cable_spacing)
  exempt = stretches.merged(exemptions.earned(route, met, limits))
  for stretch in stretches.without(close, exempt) {
    clearance = spacing.clearance(route, stretch, cable.legs, limits.cable_spacing)
    found.push((:near_cable(cable.name, clearance), stretch))
  }

  found
}

fn judge(manner: Manner, cable: Str, limits: Limits) -> Kind {
  // The contacts that the report accepts are just those that earn an exemption.
  claim result.passes() == manner.passes(limits.min_crossing)

  match manner {
    :crossing(angle) if manner.passes(limits.min_crossing) => :steep_crossing(cable, angle)
    :crossing(angle) => :shallow_crossing(cable, angle)
    :touch => :touch(cable)
    :overlap => :overlap(cable)
  }
}

// The middle of an anchorage is too close to it, however far away the outline is.
fn check_anchorage(route: Polyline, anchorage: Anchorage, limits: Limits) -> List<(Kind, Stretch)> {
  inside = anchorages.stretches_inside(route, anchorage.outline)
  var found = inside.map(stretch => (Kind.in_anchorage(anchorage.name), stretch))
  if limits.anchorage_spacing == 0 { return found }

  close = spacing.close_stretches(route, anchorage.outline, limits.anchorage_spacing)
  for stretch in stretches.merged(close + inside) {
    clearance: Meters = if inside.any(part => part.overlap(stretch) is not none) {
      0
    } else {
      spacing.clearance(route, stretch, anchorage.outline, limits.anchorage_spacing)
    }

    found.push((:near_anchorage(anchorage.name, clearance), stretch))
  }

  found
}
