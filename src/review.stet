// Reviews one route against a site.
part rules, proofs/review

import ./outlines
import ./angles { Angle }
import ./chainage { Location, Ruler }
import ./contacts { Contact }
import ./exemptions
import ./geometry { Meters, Polyline }
import ./landings { ShoreEnd }
import ./numbers { Ratio }
import ./ordering
import ./positions { is_in_reach, is_near, is_steep, meets }
import ./repeaters
import ./site { Anchorage, Cable, Limits, Site }
import ./spacing
import ./stretches { Stretch }
import ./surd { Surd }

pub type Kind =
  | sharp_bend(Angle)
  | steep_crossing(cable: Text, Angle)
  | crossing_near_repeater(cable: Text, Angle, distance: Meters)
  | shallow_crossing(cable: Text, Angle)
  | touch(cable: Text)
  | shared_landing(cable: Text)
  | overlap(cable: Text)
  | near_cable(cable: Text, clearance: Meters)
  | shore_end(cable: Text, clearance: Meters)
  | near_anchorage(anchorage: Text, clearance: Meters)
  | in_anchorage(anchorage: Text)

pub fn Kind.passes(self) -> Bool {
  self is :steep_crossing(_, _) | :shared_landing(_) | :shore_end(_, _)
}

pub data Finding { kind: Kind, stretch: Stretch, location: Location }

pub data Review { length: Int, findings: List<Finding> }

// A finding before it's located.
data Entry { kind: Kind, stretch: Stretch }

spec fn Review.entries(self) -> [Entry] {
  @findings.map(finding => Entry { kind: finding.kind, stretch: finding.stretch })
}

pub fn Review.passes(self) -> Bool {
  claim result == every finding in @findings { finding.kind.is_acceptable() }

  @findings.all(finding => finding.kind.passes())
}

pub fn review(route: Polyline, site: Site) -> Review {
  spec entries = result.entries()
  spec ends = landings.shore_ends(route, site.landings)
  claim reports_bends_once(entries, route, site.limits)
  claim reports_meetings_once(entries, route, site.cables)
  claim every cable in site.cables {
    reports_spacing(entries, route, cable, site.limits.replaced_by(cable.own), ends)
  }

  claim every area in site.anchorages {
    reports_outline(entries, route, area, site.limits.replaced_by(area.own))
  }

  claim every area in site.anchorages {
    if outlines.stretches_inside(route, area.outline) returns inside {
      reports_inside(entries, area, inside)
    }
  }

  claim if have_distinct_names(site.cables) { is_never_both(entries) }
  claim every entry in entries { entry.has_cause(route, site, ends) }

  // A crossing that's too near a repeater of its cable is never ok.
  claim every cable in site.cables {
    if have_distinct_names(site.cables) { ok_crossings_are_clear(entries, route, cable) }
  } by {
    causes_keep_crossings_clear(entries, route, site, ends, cable)
  }

  // The findings are in route order.
  claim every i in 0..entries.size {
    every j in 0..i { entries[j].stretch.starts_by(entries[i].stretch) }
  }

  // A route with a sharp bend never passes.
  claim if result.passes() {
    every corner in 1..route.size { is_gentle(route, corner, site.limits) }
  }

  // Nor does one that's too close to a cable where it hasn't just crossed that cable, and no
  // landing of theirs allows it.
  claim if result.passes() {
    every cable in site.cables {
      every at: Ratio {
        not breaks_spacing(route, at, cable, site.limits.replaced_by(cable.own), ends)
      }
    }
  }

  // Nor does one that's on a cable too near a repeater, unless the two share a landing there.
  claim every cable in site.cables {
    if result.passes() and have_distinct_names(site.cables) {
      leaves_repeaters_free(entries, route, cable)
    }
  } by {
    passing_leaves_repeaters_free(entries, route, site.cables, cable)
  }

  found = check_all(route, site, landings.shore_ends(route, site.landings))
  spec unsorted = found
  sorted = ordering.sorted_by(found, entry => entry.stretch.start)
  proof sorting_keeps_counts(sorted, unsorted)
  proof passing_has_no_bends(sorted)
  locate(route, sorted)
}

fn locate(route: Polyline, found: [Entry]) -> Review {
  claim identical(result.entries(), found)

  ruler = Ruler(route)
  findings = found.map(entry => Finding {
    kind: entry.kind,
    stretch: entry.stretch,
    location: ruler.locate(entry.stretch),
  })

  Review { length: ruler.route_length(), findings }
}

fn check_all(route: Polyline, site: Site, ends: [ShoreEnd]) -> List<Entry> {
  claim reports_bends_once(result, route, site.limits)
  claim reports_meetings_once(result, route, site.cables)
  claim every cable in site.cables {
    reports_spacing(result, route, cable, site.limits.replaced_by(cable.own), ends)
  }

  claim every area in site.anchorages {
    reports_outline(result, route, area, site.limits.replaced_by(area.own))
  }

  claim every area in site.anchorages {
    if outlines.stretches_inside(route, area.outline) returns inside {
      reports_inside(result, area, inside)
    }
  }

  claim if have_distinct_names(site.cables) { is_never_both(result) }
  claim every entry in result { entry.has_cause(route, site, ends) }

  bends = sharp_bends(route, site.limits)
  of_cables = check_cables(route, site.cables, site.limits, ends)
  of_anchorages = check_anchorages(route, site.anchorages, site.limits)
  proof {
    others_add_no_meetings(bends, of_cables)
    others_add_no_meetings(bends + of_cables, of_anchorages)
    others_add_no_bends(bends, of_cables)
    others_add_no_bends(bends + of_cables, of_anchorages)
  }

  bends + of_cables + of_anchorages
}

fn sharp_bends(route: Polyline, limits: Limits) -> List<Entry> {
  claim every entry in result { entry.is_sharp_bend(route, limits) }
  claim reports_bends_once(result, route, limits)

  var found = List<Entry>()
  for index in 1..route.size {
    invariant every entry in found { entry.is_sharp_bend(route, limits) }
    invariant every corner in 1..route.size {
      bend_count(found, corner)
        == if corner >= index or is_gentle(route, corner, limits) { 0 } else { 1 }
    }

    angle = angles.bend(route[index - 1].direction(), route[index].direction())
    if not angle.is_at_most(limits.max_bend) {
      stretch = Stretch.at(Surd.from_int(index))
      found.push(Entry { kind: :sharp_bend(angle.in_lowest_terms()), stretch })
    }
  }

  found
}

fn check_cables(route: Polyline, cables: [Cable], limits: Limits, ends: [ShoreEnd]) -> List<Entry> {
  claim reports_meetings_once(result, route, cables)
  claim if have_distinct_names(cables) { is_never_both(result) }
  claim every cable in cables {
    reports_spacing(result, route, cable, limits.replaced_by(cable.own), ends)
  }

  claim every entry in result {
    any cable in cables {
      entry.is_caused_by(cable, route, limits.replaced_by(cable.own), ends)
    }
  }

  var found = List<Entry>()
  for done, next in cables {
    invariant reports_meetings_once(found, route, cables[..done])
    invariant if have_distinct_names(cables) { is_never_both(found) }
    invariant every cable in cables[..done] {
      reports_spacing(found, route, cable, limits.replaced_by(cable.own), ends)
    }

    invariant every entry in found {
      any cable in cables[..done] {
        entry.is_caused_by(cable, route, limits.replaced_by(cable.own), ends)
      }
    }

    found.append(check_cable(route, next, limits.replaced_by(next.own), ends))
  }

  found
}

// Each cable is checked alone, so that its limits and exemptions can't reach any other shape.
fn check_cable(route: Polyline, cable: Cable, limits: Limits, ends: [ShoreEnd]) -> List<Entry> {
  claim reports_meetings_once(result, route, [cable])
  claim reports_spacing(result, route, cable, limits, ends), is_never_both(result)
  claim every entry in result { entry.is_caused_by(cable, route, limits, ends) }

  met = contacts.find(route, cable.legs)
  meetings = met.map(contact => Entry {
    kind: judge(
      route,
      contact,
      cable,
      limits,
      landings.is_shared_at(contact, route, cable.legs, ends),
    ),
    stretch: contact.stretch,
  })

  prove every name: Text {
    every at: Ratio {
      meeting_count(meetings, name, at)
        == if name == cable.name and meets(route, at, cable.legs) { 1 } else { 0 }
    }
  } by {
    contacts_are_counted(met, meetings, cable.name, name, at)
  }

  // An exemption is earned at a contact with this cable, so it's at a real meeting.
  prove every contact in met { meets(route, contact.position(), cable.legs) } by {
    prove met.count(other => other.stretch.has(contact.position())) > 0
  }

  exempt = exemptions.earned(route, met, cable, limits)
  too_close = check_spacing(route, cable, limits, exempt, ends)
  proof others_add_no_meetings(meetings, too_close)
  meetings + too_close
}

fn check_spacing(
  route: Polyline,
  cable: Cable,
  limits: Limits,
  exempt: [Stretch],
  ends: [ShoreEnd],
) -> List<Entry> {
  claim every at: Ratio {
    if is_near(route, at, cable.legs, limits.cable_spacing) and not stretches.covers(exempt, at) {
      any entry in result { entry.lists_as_close(at, cable, route, ends) }
    }
  }

  claim every entry in result {
    entry.kind is :near_cable(name, _) | :shore_end(name, _)
      and name == cable.name
      and entry.is_caused_by(cable, route, limits, ends)
  }

  claim is_never_both(result)

  close = spacing.close_stretches(route, cable.legs, limits.cable_spacing)
  unexcused = stretches.without(close, stretches.merged(exempt))
  eased = landings.eased(route, ends, cable.legs, limits.cable_spacing)
  failing = stretches.without(unexcused, eased)
  too_close = failing.map(stretch => {
    clearance = spacing.clearance(route, stretch, cable.legs, limits.cable_spacing)
    Entry { kind: :near_cable(cable.name, clearance), stretch }
  })

  too_close + stretches.without(unexcused, stretches.merged(failing)).map(stretch => {
    clearance = spacing.clearance(route, stretch, cable.legs, limits.cable_spacing)
    Entry { kind: :shore_end(cable.name, clearance), stretch }
  })
}

fn judge(
  route: Polyline,
  contact: Contact,
  cable: Cable,
  limits: Limits,
  is_at_landing: Bool,
) -> Kind {
  spec is_shared = contact.manner is :touch and is_at_landing

  // Apart from a shared landing, the report accepts just the contacts that earn an exemption.
  claim result.passes() == (exemptions.is_earned_by(route, contact, cable, limits) or is_shared)
  claim result.is_meeting_with(cable.name)
  claim (result is :shared_landing(_)) == is_shared

  match contact.manner {
    :crossing(angle) if contact.manner.is_steep(limits.min_crossing) => {
      match repeaters.too_near(route, contact, cable) {
        some(distance) => :crossing_near_repeater(cable.name, angle, distance)
        none => :steep_crossing(cable.name, angle)
      }
    }
    :crossing(angle) => :shallow_crossing(cable.name, angle)
    :touch if is_at_landing => :shared_landing(cable.name)
    :touch => :touch(cable.name)
    :overlap => :overlap(cable.name)
  }
}

fn check_anchorages(route: Polyline, areas: [Anchorage], limits: Limits) -> List<Entry> {
  claim every area in areas {
    reports_outline(result, route, area, limits.replaced_by(area.own))
  }

  claim every area in areas {
    if outlines.stretches_inside(route, area.outline) returns inside {
      reports_inside(result, area, inside)
    }
  }

  claim every entry in result {
    any area in areas { entry.kind.names(area) }
  }

  var found = List<Entry>()
  for next in areas {
    found.append(check_anchorage(route, next, limits.replaced_by(next.own)))
  }

  found
}

// The middle of an anchorage is too close to it, however far away the outline is.
fn check_anchorage(route: Polyline, anchorage: Anchorage, limits: Limits) -> List<Entry> {
  claim reports_outline(result, route, anchorage, limits)
  claim if outlines.stretches_inside(route, anchorage.outline) returns found {
    reports_inside(result, anchorage, found)
  }

  claim every entry in result { entry.kind.names(anchorage) }

  inside = outlines.stretches_inside(route, anchorage.outline)
  entered = inside.map(stretch => Entry { kind: :in_anchorage(anchorage.name), stretch })
  proof positions.nothing_is_nearer_than_zero(route, anchorage.outline)
  if limits.anchorage_spacing == 0 { return entered }

  close = spacing.close_stretches(route, anchorage.outline, limits.anchorage_spacing)
  entered + stretches.merged(close + inside).map(stretch => {
    clearance: Meters = if inside.any(part => part.overlap(stretch) is not none) {
      0
    } else {
      spacing.clearance(route, stretch, anchorage.outline, limits.anchorage_spacing)
    }

    Entry { kind: :near_anchorage(anchorage.name, clearance), stretch }
  })
}
