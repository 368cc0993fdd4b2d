// Where landings let a route come closer to a cable than the cable's usual spacing.
import ./contacts { Contact }
import ./geometry { Meters, Polyline }
import ./numbers { Ratio, integer }
import ./outlines
import ./positions { is_near }
import ./site { Landing }
import ./spacing
import ./stretches { Stretch }
import ./surd { Surd }

// From an end of the route until it first leaves the landing. That may be a single point.
pub data ShoreEnd { landing: Landing, stretch: Stretch }

// It reaches an end of the route, and is one unbroken stretch that was found to be in the landing.
pub spec fn ShoreEnd.is_of(self, route: Polyline) -> Bool {
  (@stretch.start.value().equals(integer(0)) or @stretch.end.value().equals(integer(route.size)))
    and if outlines.stretches_inside(route, @landing.outline) returns inside {
      inside.has(@stretch)
    }
}

// Returns them with the smallest spacing first.
pub fn shore_ends(route: Polyline, landings: [Landing]) -> List<ShoreEnd> {
  claim every end in result { landings.has(end.landing) and end.is_of(route) }

  landings
    .filter(landing => lands_in(route, landing))
    .sorted_by(landing => landing.cable_spacing)
    .flat_map(landing => shore_ends_in(route, landing))
}

fn shore_ends_in(route: Polyline, landing: Landing) -> List<ShoreEnd> {
  claim every end in result { end.landing == landing and end.is_of(route) }

  (first, last) = (Surd.from_int(0), Surd.from_int(route.size))
  outlines.stretches_inside(route, landing.outline)
    .filter(stretch => stretch.start.compare(first) == 0 or stretch.end.compare(last) == 0)
    .map(stretch => ShoreEnd { landing, stretch })
}

pub fn lands_in(line: Polyline, landing: Landing) -> Bool {
  claim result
    == (geometry.encloses(landing.outline, line[0].start)
      or geometry.encloses(landing.outline, line[line.size - 1].end))

  geometry.ends(line).any(end => geometry.encloses(landing.outline, end))
}

// This position is an end of the route and of the cable, and is in a landing.
pub spec fn is_shared(route: Polyline, at: Ratio, cable: Polyline, ends: [ShoreEnd]) -> Bool {
  point = if at.above == 0 { route[0].start } else { route[route.size - 1].end }
  (at.above == 0 or at.minus(route.size).above == 0)
    and (point == cable[0].start or point == cable[cable.size - 1].end)
    and any end in ends { geometry.encloses(end.landing.outline, point) }
}

// A route that only passes through the spot where it starts or ends doesn't share it that time.
pub fn is_shared_at(contact: Contact, route: Polyline, cable: Polyline, ends: [ShoreEnd]) -> Bool {
  claim if result { is_shared(route, contact.position(), cable, ends) }

  point = if contact.leg == 0 and contact.place.is_leg_start() {
    route[0].start
  } else if contact.leg == route.size - 1 and contact.place.is_leg_end() {
    route[contact.leg].end
  } else {
    return false
  }

  geometry.ends(cable).has(point) and ends.any(end => geometry.encloses(end.landing.outline, point))
}

// This position is on a shore end in a landing where the cable lands, and keeps its spacing.
pub spec fn eases(route: Polyline, at: Ratio, cable: Polyline, ends: [ShoreEnd]) -> Bool {
  any end in ends {
    end.stretch.has(at)
      and lands_in(cable, end.landing)
      and not is_near(route, at, cable, end.landing.cable_spacing)
  }
}

// Returns the stretches where a landing's spacing from `cable` replaces the `usual` one, and the
// route keeps it. `ends` is as `shore_ends` gives it.
pub fn eased(route: Polyline, ends: [ShoreEnd], cable: Polyline, usual: Meters) -> List<Stretch> {
  claim stretches.are_apart(result)
  claim every at: Ratio {
    if stretches.covers(result, at) { eases(route, at, cable, ends) }
  }

  var found = List<Stretch>(), measured = List<Stretch>()
  for end in ends {
    invariant every at: Ratio {
      if stretches.covers(found, at) { eases(route, at, cable, ends) }
    }

    if end.landing.cable_spacing >= usual or not lands_in(cable, end.landing) { continue }

    // The smallest spacing counts, so each part of the route is only measured once.
    for stretch in stretches.without([end.stretch], measured) {
      found.append(spacing.clear_stretches(route, stretch, cable, end.landing.cable_spacing))
    }

    measured = stretches.merged(measured + [end.stretch])
  }

  stretches.merged(found)
}
