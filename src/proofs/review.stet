// How the counts and causes of findings carry through a review.
part of review

proof fn contacts_are_counted(
  met: [contacts.Contact],
  meetings: [Entry],
  cable: Text,
  name: Text,
  at: Ratio,
) {
  require met.size == meetings.size
  require every i, entry in meetings {
    entry.kind.is_meeting_with(cable) and entry.stretch == met[i].stretch
  }

  claim meeting_count(meetings, name, at)
    == if name == cable { met.count(contact => contact.stretch.has(at)) } else { 0 }

  last = met.size - 1
  if last >= 0 {
    contacts_are_counted(met[..last], meetings[..last], cable, name, at)
  }
}

spec fn same_meetings(a: [Entry], b: [Entry]) -> Bool {
  every name: Text {
    every at: Ratio { meeting_count(a, name, at) == meeting_count(b, name, at) }
  }
}

spec fn same_bends(a: [Entry], b: [Entry]) -> Bool {
  every corner: Int { bend_count(a, corner) == bend_count(b, corner) }
}

proof fn sorting_keeps_counts(sorted: [Entry], found: [Entry]) {
  require is_permutation(sorted, found)
  claim same_meetings(sorted, found), same_bends(sorted, found)
}

spec fn has_no_meetings(entries: [Entry]) -> Bool {
  every entry in entries {
    entry.kind is :sharp_bend(_)
      | :near_cable(_, _)
      | :shore_end(_, _)
      | :near_anchorage(_, _)
      | :in_anchorage(_)
  }
}

proof fn others_add_no_meetings(a: [Entry], b: [Entry]) {
  claim if has_no_meetings(a) { same_meetings(a + b, b) }
  claim if has_no_meetings(b) { same_meetings(a + b, a) }
}

proof fn others_add_no_bends(a: [Entry], b: [Entry]) {
  require every entry in b { entry.kind is not :sharp_bend(_) }
  claim same_bends(a + b, a)
}

proof fn passing_has_no_bends(entries: [Entry]) {
  claim if every entry in entries { entry.kind.is_acceptable() } {
    every corner: Int { bend_count(entries, corner) == 0 }
  }
}

proof fn causes_keep_crossings_clear(entries: [Entry], proposal: Proposal, cable: Cable) {
  spec cables = proposal.site.cables

  require cables.has(cable), every entry in entries { entry.has_cause(proposal) }

  claim if have_distinct_names(cables) { ok_crossings_are_clear(entries, proposal.route, cable) }
}

proof fn passing_leaves_repeaters_free(
  entries: [Entry],
  route: Polyline,
  cables: [Cable],
  cable: Cable,
) {
  require cables.has(cable), reports_meetings_once(entries, route, cables)
  claim if ok_crossings_are_clear(entries, route, cable)
      and every entry in entries { entry.kind.is_acceptable() } {
    leaves_repeaters_free(entries, route, cable)
  }

  prove every at: Ratio {
    if meets(route, at, cable.legs) {
      any entry in entries {
        entry.kind.is_meeting_with(cable.name) and entry.stretch.has(at)
      }
    }
  } by {
    prove meeting_count(entries, cable.name, at) > 0
  }
}
