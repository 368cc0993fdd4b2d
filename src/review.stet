// Reviews one route against a site.
part rules, proofs/review

import ./angles { Angle }
import ./chainage { Location, Ruler }
import ./contacts { Contact }
import ./exemptions
import ./geometry { Meters, Polyline }
import ./landings { ShoreEnd }
import ./numbers { Ratio }
import ./ordering
import ./outlines
import ./positions { is_in_reach, is_near, is_steep, meets }
import ./repeaters
import ./site { Anchorage, Cable, CableLimits, Limits, Site }
import ./spacing
import ./stretches { Stretch }
import ./surd { Surd }

pub type Kind =
  | sharp_bend(Angle)
  | steep_crossing(cable: Text, Angle)
  | crossing_near_repeater(cable: Text, Angle, distance: Meters)
  | shallow_crossing(cable: Text, Angle)
  | touch(cable: Text)
  | shared_landing(cable: Text)
  | overlap(cable: Text)
  | near_cable(cable: Text, clearance: Meters)
  | shore_end(cable: Text, clearance: Meters)
  | near_anchorage(anchorage: Text, clearance: Meters)
  | in_anchorage(anchorage: Text)

pub fn Kind.passes(self) -> Bool {
  self is :steep_crossing(_, _) | :shared_landing(_) | :shore_end(_, _)
}

pub data Finding { kind: Kind, stretch: Stretch, location: Location }

pub data Review { length: Int, findings: List<Finding> }

// A finding before it's located.
data Entry { kind: Kind, stretch: Stretch }

// A route at its site. The shore ends are found once, for all of the cables.
data Proposal { route: read Polyline, site: read Site, shore_ends: List<ShoreEnd> }

fn Proposal.new(route: Polyline, site: Site) -> Proposal {
  claim result.route == route, result.site == site
  claim result.shore_ends == landings.shore_ends(route, site.landings)

  Proposal { route, site, shore_ends: landings.shore_ends(route, site.landings) }
}

// Each cable is checked alone, so that its limits and exemptions can't reach any other shape.
data CableCheck {
  route: read Polyline,
  cable: read Cable,
  limits: CableLimits,
  shore_ends: [ShoreEnd],
}

fn Proposal.against(self, cable: Cable) -> CableCheck {
  // The review's claims call this too, so they wouldn't notice a mistake in it.
  claim result.route == @route, result.cable == cable, result.shore_ends == @shore_ends
  claim result.limits == @site.limits_for(cable)

  CableCheck { route: @route, cable, limits: @site.limits_for(cable), shore_ends: @shore_ends }
}

spec fn Review.entries(self) -> [Entry] {
  @findings.map(finding => Entry { kind: finding.kind, stretch: finding.stretch })
}

pub fn Review.passes(self) -> Bool {
  claim result == every finding in @findings { finding.kind.is_acceptable() }

  @findings.all(finding => finding.kind.passes())
}

pub fn review(route: Polyline, site: Site) -> Review {
  spec entries = result.entries()
  spec proposal = Proposal(route, site)
  claim reports_bends_once(entries, route, site.limits)
  claim reports_meetings_once(entries, route, site.cables)
  claim every cable in site.cables { reports_spacing(entries, proposal.against(cable)) }
  claim every area in site.anchorages { reports_outline(entries, proposal, area) }
  claim every area in site.anchorages {
    if outlines.stretches_inside(route, area.outline) returns inside {
      reports_inside(entries, area, inside)
    }
  }

  claim if have_distinct_names(site.cables) { is_never_both(entries) }
  claim every entry in entries { entry.has_cause(proposal) }

  // A crossing that's too near a repeater of its cable is never ok.
  claim every cable in site.cables {
    if have_distinct_names(site.cables) { ok_crossings_are_clear(entries, route, cable) }
  } by {
    causes_keep_crossings_clear(entries, proposal, cable)
  }

  // The findings are in route order.
  claim every i in 0..entries.size {
    every j in 0..i { entries[j].stretch.starts_by(entries[i].stretch) }
  }

  // A route with a sharp bend never passes.
  claim if result.passes() {
    every corner in 1..route.size { is_gentle(route, corner, site.limits) }
  }

  // Nor does one that's too close to a cable where it hasn't just crossed that cable, and no
  // landing of theirs allows it.
  claim if result.passes() {
    every cable in site.cables {
      every at: Ratio { not breaks_spacing(proposal.against(cable), at) }
    }
  }

  // Nor does one that's on a cable too near a repeater, unless the two share a landing there.
  claim every cable in site.cables {
    if result.passes() and have_distinct_names(site.cables) {
      leaves_repeaters_free(entries, route, cable)
    }
  } by {
    passing_leaves_repeaters_free(entries, route, site.cables, cable)
  }

  found = check_all(Proposal(route, site))
  spec unsorted = found
  sorted = ordering.sorted_by(found, entry => entry.stretch.start)
  proof sorting_keeps_counts(sorted, unsorted)
  proof passing_has_no_bends(sorted)
  locate(route, sorted)
}

fn locate(route: Polyline, found: [Entry]) -> Review {
  claim identical(result.entries(), found)

  ruler = Ruler(route)
  findings = found.map(entry => Finding {
    kind: entry.kind,
    stretch: entry.stretch,
    location: ruler.locate(entry.stretch),
  })

  Review { length: ruler.route_length(), findings }
}

fn check_all(proposal: Proposal) -> List<Entry> {
  spec route = proposal.route
  spec site = proposal.site
  claim reports_bends_once(result, route, site.limits)
  claim reports_meetings_once(result, route, site.cables)
  claim every cable in site.cables { reports_spacing(result, proposal.against(cable)) }
  claim every area in site.anchorages { reports_outline(result, proposal, area) }
  claim every area in site.anchorages {
    if outlines.stretches_inside(route, area.outline) returns inside {
      reports_inside(result, area, inside)
    }
  }

  claim if have_distinct_names(site.cables) { is_never_both(result) }
  claim every entry in result { entry.has_cause(proposal) }

  bends = sharp_bends(proposal.route, proposal.site.limits)
  of_cables = check_cables(proposal)
  of_anchorages = check_anchorages(proposal)
  proof {
    others_add_no_meetings(bends, of_cables)
    others_add_no_meetings(bends + of_cables, of_anchorages)
    others_add_no_bends(bends, of_cables)
    others_add_no_bends(bends + of_cables, of_anchorages)
  }

  bends + of_cables + of_anchorages
}

fn sharp_bends(route: Polyline, limits: Limits) -> List<Entry> {
  claim every entry in result { entry.is_sharp_bend(route, limits) }
  claim reports_bends_once(result, route, limits)

  var found = List<Entry>()
  for index in 1..route.size {
    invariant every entry in found { entry.is_sharp_bend(route, limits) }
    invariant every corner in 1..route.size {
      bend_count(found, corner)
        == if corner >= index or is_gentle(route, corner, limits) { 0 } else { 1 }
    }

    angle = angles.bend(route[index - 1].direction(), route[index].direction())
    if not angle.is_at_most(limits.max_bend) {
      stretch = Stretch.at(Surd.from_int(index))
      found.push(Entry { kind: :sharp_bend(angle.in_lowest_terms()), stretch })
    }
  }

  found
}

fn check_cables(proposal: Proposal) -> List<Entry> {
  spec route = proposal.route
  spec cables = proposal.site.cables
  claim reports_meetings_once(result, route, cables)
  claim if have_distinct_names(cables) { is_never_both(result) }
  claim every cable in cables { reports_spacing(result, proposal.against(cable)) }

  claim every entry in result {
    any cable in cables { entry.is_caused_by(proposal.against(cable)) }
  }

  var found = List<Entry>()
  for done, next in proposal.site.cables {
    invariant reports_meetings_once(found, route, cables[..done])
    invariant if have_distinct_names(cables) { is_never_both(found) }
    invariant every cable in cables[..done] { reports_spacing(found, proposal.against(cable)) }
    invariant every entry in found {
      any cable in cables[..done] { entry.is_caused_by(proposal.against(cable)) }
    }

    found.append(check_cable(proposal.against(next)))
  }

  found
}

// A contact with a cable, and how it was judged.
data Verdict { contact: read Contact, kind: Kind }

fn check_cable(check: CableCheck) -> List<Entry> {
  claim reports_meetings_once(result, check.route, [check.cable])
  claim reports_spacing(result, check), is_never_both(result)
  claim every entry in result { entry.is_caused_by(check) }

  CableCheck { route, cable, .. } = check
  met = contacts.find(route, cable.legs)
  verdicts = met.map(contact => Verdict { contact, kind: judge(check, contact) })
  meetings = verdicts.map(verdict => Entry { kind: verdict.kind, stretch: verdict.contact.stretch })
  prove every name: Text {
    every at: Ratio {
      meeting_count(meetings, name, at)
        == if name == cable.name and meets(route, at, cable.legs) { 1 } else { 0 }
    }
  } by {
    contacts_are_counted(met, meetings, cable.name, name, at)
  }

  // An exemption is earned at a contact with this cable, so it's at a real meeting.
  prove every contact in met { meets(route, contact.position(), cable.legs) } by {
    prove met.count(other => other.stretch.has(contact.position())) > 0
  }

  exempt = exempt_stretches(check, verdicts)
  too_close = check_spacing(check, exempt)
  proof others_add_no_meetings(meetings, too_close)
  meetings + too_close
}

// This is the one place that decides whether a crossing passes.
fn judge(check: CableCheck, contact: Contact) -> Kind {
  spec is_shared = contact.manner is :touch
    and landings.is_shared_at(contact, check.route, check.cable.legs, check.shore_ends)

  // Apart from a shared landing, the report accepts just the contacts that earn an exemption.
  claim result.passes() == (earns_exemption(check, contact) or is_shared)
  claim (result is :steep_crossing(_, _)) == earns_exemption(check, contact)
  claim result.is_meeting_with(check.cable.name)
  claim (result is :shared_landing(_)) == is_shared

  CableCheck { route, cable, limits, shore_ends } = check
  match contact.manner {
    :crossing(angle) if contact.manner.is_steep(limits.min_crossing) => {
      match repeaters.too_near(route, contact, cable) {
        some(distance) => :crossing_near_repeater(cable.name, angle, distance)
        none => :steep_crossing(cable.name, angle)
      }
    }
    :crossing(angle) => :shallow_crossing(cable.name, angle)
    :touch if landings.is_shared_at(contact, route, cable.legs, shore_ends) => {
      :shared_landing(cable.name)
    }
    :touch => :touch(cable.name)
    :overlap => :overlap(cable.name)
  }
}

fn exempt_stretches(check: CableCheck, verdicts: [Verdict]) -> List<Stretch> {
  spec route = check.route
  spec limits = check.limits
  proved require every verdict in verdicts {
    (verdict.kind is :steep_crossing(_, _)) == earns_exemption(check, verdict.contact)
  }

  // Each crossing that passes earns one exemption, and nothing else earns any.
  claim result.size == verdicts.count(verdict => earns_exemption(check, verdict.contact))
  claim every verdict in verdicts {
    if earns_exemption(check, verdict.contact) {
      result.has(exemptions.around(route, verdict.contact, limits))
    }
  }

  claim every stretch in result {
    any verdict in verdicts {
      earns_exemption(check, verdict.contact)
        and stretch == exemptions.around(route, verdict.contact, limits)
    }
  }

  claim every at: Ratio {
    if stretches.covers(result, at) {
      any verdict in verdicts {
        earns_exemption(check, verdict.contact)
          and exemptions.stays_in_reach(route, verdict.contact.position(), at, limits.exempt)
          and exemptions.keeps_heading(route, verdict.contact.position(), at, limits.max_bend)
      }
    }
  }

  verdicts
    .filter(verdict => verdict.kind is :steep_crossing(_, _))
    .map(verdict => exemptions.around(check.route, verdict.contact, check.limits))
}

fn check_spacing(check: CableCheck, exempt: [Stretch]) -> List<Entry> {
  claim every at: Ratio {
    if check.is_close(at) and not stretches.covers(exempt, at) {
      any entry in result { entry.lists_as_close(at, check) }
    }
  }

  claim every entry in result {
    entry.kind is :near_cable(name, _) | :shore_end(name, _)
      and name == check.cable.name
      and entry.is_caused_by(check)
  }

  claim is_never_both(result)

  CableCheck { route, cable, limits, shore_ends } = check
  close = spacing.close_stretches(route, cable.legs, limits.spacing)
  unexcused = stretches.without(close, stretches.merged(exempt))
  eased = landings.eased(route, shore_ends, cable.legs, limits.spacing)
  failing = stretches.without(unexcused, eased)
  allowed = stretches.without(unexcused, stretches.merged(failing))
  failing.map(stretch => close_entry(check, stretch, is_allowed: false))
    + allowed.map(stretch => close_entry(check, stretch, is_allowed: true))
}

fn close_entry(check: CableCheck, stretch: Stretch, is_allowed: Bool) -> Entry {
  claim result.stretch == stretch
  claim result.kind is :near_cable(cable, _) | :shore_end(cable, _) and cable == check.cable.name
  claim (result.kind is :shore_end(_, _)) == is_allowed

  name = check.cable.name
  clearance = spacing.clearance(check.route, stretch, check.cable.legs, check.limits.spacing)
  kind: Kind = if is_allowed { :shore_end(name, clearance) } else { :near_cable(name, clearance) }
  Entry { kind, stretch }
}

fn check_anchorages(proposal: Proposal) -> List<Entry> {
  spec route = proposal.route
  spec areas = proposal.site.anchorages
  claim every area in areas { reports_outline(result, proposal, area) }
  claim every area in areas {
    if outlines.stretches_inside(route, area.outline) returns inside {
      reports_inside(result, area, inside)
    }
  }

  claim every entry in result {
    any area in areas { entry.kind.names(area) }
  }

  var found = List<Entry>()
  for next in proposal.site.anchorages { found.append(check_anchorage(proposal, next)) }

  found
}

// The middle of an anchorage is too close to it, however far away the outline is.
fn check_anchorage(proposal: Proposal, anchorage: Anchorage) -> List<Entry> {
  claim reports_outline(result, proposal, anchorage)
  claim if outlines.stretches_inside(proposal.route, anchorage.outline) returns found {
    reports_inside(result, anchorage, found)
  }

  claim every entry in result { entry.kind.names(anchorage) }

  route = proposal.route
  limit = proposal.site.spacing_from(anchorage)
  inside = outlines.stretches_inside(route, anchorage.outline)
  entered = inside.map(stretch => Entry { kind: :in_anchorage(anchorage.name), stretch })
  proof positions.nothing_is_nearer_than_zero(route, anchorage.outline)
  if limit == 0 { return entered }

  close = spacing.close_stretches(route, anchorage.outline, limit)
  entered + stretches.merged(close + inside).map(stretch => {
    clearance: Meters = if inside.any(part => part.overlap(stretch) is not none) {
      0
    } else {
      spacing.clearance(route, stretch, anchorage.outline, limit)
    }

    Entry { kind: :near_anchorage(anchorage.name, clearance), stretch }
  })
}
