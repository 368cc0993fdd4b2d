// The rules that a review's findings keep, for its claims. They speak of points of the route, and
// not of how the findings were worked out.
part of review

// These are the only findings that a route may pass with.
pub spec fn Kind.is_acceptable(self) -> Bool {
  self is :steep_crossing(_, _) | :shared_landing(_) | :shore_end(_, _)
}

// Each position has one meeting reported for each cable that's there, under that cable's name.
spec fn reports_meetings_once(entries: [Entry], route: Polyline, cables: [Cable]) -> Bool {
  every name: Text {
    every at: Ratio {
      meeting_count(entries, name, at)
        == cables.count(cable => cable.name == name and meets(route, at, cable.legs))
    }
  }
}

spec fn meeting_count(entries: [Entry], name: Text, at: Ratio) -> Int {
  entries.count(entry => entry.kind.is_meeting_with(name) and entry.stretch.has(at))
}

pub spec fn Kind.is_meeting_with(self, name: Text) -> Bool {
  match self {
    :steep_crossing(cable, _) | :shallow_crossing(cable, _) => cable == name
    :crossing_near_repeater(cable, _, _) => cable == name
    :touch(cable) | :shared_landing(cable) | :overlap(cable) => cable == name
    :near_cable(_, _) | :shore_end(_, _) => false
    :sharp_bend(_) | :near_anchorage(_, _) | :in_anchorage(_) => false
  }
}

// Only a crossing that passes earns an exemption.
spec fn earns_exemption(check: CableCheck, contact: Contact) -> Bool {
  contact.manner.is_steep_crossing(check.limits.min_crossing)
    and repeaters.is_clear(check.route, contact.position(), check.cable)
}

// Only a steep meeting with this very cable, clear of its repeaters, can excuse a position that's
// too close to it.
spec fn may_excuse(check: CableCheck, crossing: Ratio, at: Ratio) -> Bool {
  CableCheck { route, cable, limits, .. } = check
  meets(route, crossing, cable.legs)
    and is_steep(route, crossing, cable.legs, limits.min_crossing)
    and repeaters.is_clear(route, crossing, cable)
    and exemptions.stays_in_reach(route, crossing, at, limits.exempt)
    and exemptions.keeps_heading(route, crossing, at, limits.max_bend)
}

spec fn CableCheck.is_close(self, at: Ratio) -> Bool {
  is_near(@route, at, @cable.legs, @limits.spacing)
}

spec fn CableCheck.is_eased(self, at: Ratio) -> Bool {
  landings.eases(@route, at, @cable.legs, @shore_ends)
}

spec fn breaks_spacing(check: CableCheck, at: Ratio) -> Bool {
  opaque

  check.is_close(at)
    and not check.is_eased(at)
    and not any crossing: Ratio { may_excuse(check, crossing, at) }
}

spec fn reports_spacing(entries: [Entry], check: CableCheck) -> Bool {
  every at: Ratio {
    if check.is_close(at) {
      any entry in entries { entry.answers_for(at, check) }
    }
  }
}

// It lists a position as close, or it's the crossing that excuses it. A touch can be steep
// too, but excuses nothing.
spec fn Entry.answers_for(self, at: Ratio, check: CableCheck) -> Bool {
  match @kind {
    :steep_crossing(name, _) => name == check.cable.name
      and any crossing: Ratio { @stretch.has(crossing) and may_excuse(check, crossing, at) }
    else => @lists_as_close(at, check)
  }
}

// Listing a position as a shore end only counts if a landing allows it.
spec fn Entry.lists_as_close(self, at: Ratio, check: CableCheck) -> Bool {
  @stretch.has(at) and match @kind {
    :near_cable(name, _) => name == check.cable.name
    :shore_end(name, _) => name == check.cable.name and check.is_eased(at)
    else => false
  }
}

// No length of the route is listed both as too close to a cable and as a shore end beside it.
spec fn is_never_both(entries: [Entry]) -> Bool {
  every failing in entries {
    every allowed in entries {
      if failing.kind is :near_cable(name, _)
          and allowed.kind is :shore_end(other, _)
          and name == other {
        allowed.stretch.is_beside(failing.stretch)
      }
    }
  }
}

spec fn have_distinct_names(cables: [Cable]) -> Bool {
  every i in 0..cables.size {
    every j in 0..i { cables[j].name != cables[i].name }
  }
}

spec fn ok_crossings_are_clear(entries: [Entry], route: Polyline, cable: Cable) -> Bool {
  opaque

  every entry in entries {
    every at: Ratio {
      if entry.kind is :steep_crossing(name, _) and name == cable.name and entry.stretch.has(at) {
        repeaters.is_clear(route, at, cable)
      }
    }
  }
}

spec fn leaves_repeaters_free(entries: [Entry], route: Polyline, cable: Cable) -> Bool {
  opaque

  every at: Ratio {
    if meets(route, at, cable.legs) and not repeaters.is_clear(route, at, cable) {
      any entry in entries {
        entry.kind is :shared_landing(name) and name == cable.name and entry.stretch.has(at)
      }
    }
  }
}

// This covers the outline and what's near it. It doesn't say what's inside.
spec fn reports_outline(entries: [Entry], proposal: Proposal, anchorage: Anchorage) -> Bool {
  Proposal { route, site, .. } = proposal
  every at: Ratio {
    (if meets(route, at, anchorage.outline) {
      any entry in entries {
        entry.kind is :in_anchorage(name) and name == anchorage.name and entry.stretch.has(at)
      }
    })
      and if is_near(route, at, anchorage.outline, site.spacing_from(anchorage)) {
        any entry in entries {
          entry.kind is :near_anchorage(name, _)
            and name == anchorage.name
            and entry.stretch.has(at)
        }
      }
  }
}

spec fn reports_inside(entries: [Entry], anchorage: Anchorage, inside: [Stretch]) -> Bool {
  every stretch in inside {
    entries.has(Entry { kind: :in_anchorage(anchorage.name), stretch })
  }
}

spec fn is_gentle(route: Polyline, corner: Int, limits: Limits) -> Bool {
  0 < corner < route.size
    and angles.bend(route[corner - 1].direction(), route[corner].direction())
      .is_at_most(limits.max_bend)
}

spec fn reports_bends_once(entries: [Entry], route: Polyline, limits: Limits) -> Bool {
  every corner in 1..route.size {
    bend_count(entries, corner) == if is_gentle(route, corner, limits) { 0 } else { 1 }
  }
}

spec fn bend_count(entries: [Entry], corner: Int) -> Int {
  entries.count(entry => entry.is_bend_at(corner))
}

spec fn Entry.is_bend_at(self, corner: Int) -> Bool {
  @kind is :sharp_bend(_)
    and @stretch.start.value() == numbers.integer(corner)
    and @stretch.end.value() == numbers.integer(corner)
}

// Nothing is reported without a cause. Of an anchorage's findings, this only checks the name.
spec fn Entry.has_cause(self, proposal: Proposal) -> Bool {
  Proposal { route, site, .. } = proposal
  @is_sharp_bend(route, site.limits)
    or (any cable in site.cables { @is_caused_by(proposal.against(cable)) })
    or any anchorage in site.anchorages { @kind.names(anchorage) }
}

spec fn Entry.is_sharp_bend(self, route: Polyline, limits: Limits) -> Bool {
  any corner in 1..route.size { @is_bend_at(corner) and not is_gentle(route, corner, limits) }
}

spec fn Entry.is_caused_by(self, check: CableCheck) -> Bool {
  opaque

  claim if result { @kind is not :sharp_bend(_) }
  claim if result and @kind is :near_cable(name, _) | :shore_end(name, _) {
    name == check.cable.name
  }

  CableCheck { route, cable, limits, shore_ends } = check
  if @kind is :near_cable(name, _) | :shore_end(name, _) {
    return name == cable.name and every at: Ratio {
      if @stretch.has(at) { is_in_reach(route, at, cable.legs, limits.spacing) }
    }
  }

  if @kind is :shared_landing(name) {
    return name == cable.name and any at: Ratio {
      @stretch.has(at) and landings.is_shared(route, at, cable.legs, shore_ends)
    }
  }

  @kind.is_meeting_with(cable.name) and every at: Ratio {
    if @stretch.has(at) and @kind is :steep_crossing(_, _) | :crossing_near_repeater(_, _, _) {
      is_steep(route, at, cable.legs, limits.min_crossing) and match @kind {
        :crossing_near_repeater(_, _, distance) => repeaters.nearest_is(route, at, cable, distance)
        else => repeaters.is_clear(route, at, cable)
      }
    }
  }
}

spec fn Kind.names(self, anchorage: Anchorage) -> Bool {
  self is :in_anchorage(name) | :near_anchorage(name, _) and name == anchorage.name
}
