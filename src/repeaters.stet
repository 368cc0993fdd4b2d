// Measures from a crossing to the repeaters of the cable that it crosses.
import ./contacts { Contact }
import ./distances { distance_if_near }
import ./geometry { Meters, Polyline }
import ./numbers { Ratio }
import ./positions { is_near_point }
import ./site { Cable }

// At this position, the route keeps its distance from each of the cable's repeaters.
pub spec fn is_clear(route: Polyline, at: Ratio, cable: Cable) -> Bool {
  opaque

  every repeater in cable.repeaters {
    not is_near_point(route, at, repeater.point, repeater.spacing)
  }
}

// The nearest of the repeaters that it's too near is `distance` away, rounded down.
pub spec fn nearest_is(route: Polyline, at: Ratio, cable: Cable, distance: Int) -> Bool {
  opaque

  has_one_nearer_than(route, at, cable, distance + 1)
    and not has_one_nearer_than(route, at, cable, distance)
}

spec fn has_one_nearer_than(route: Polyline, at: Ratio, cable: Cable, distance: Int) -> Bool {
  any repeater in cable.repeaters {
    is_near_point(route, at, repeater.point, repeater.spacing)
      and is_near_point(route, at, repeater.point, distance)
  }
}

// Returns the distance to the nearest of the repeaters that a crossing is too near, rounded down,
// or none if it's clear of them all.
pub fn too_near(route: Polyline, crossing: Contact, cable: Cable) -> Meters? {
  claim every at: Ratio {
    if at.equals(crossing.position()) {
      match result {
        some(distance) => nearest_is(route, at, cable, distance)
        none => is_clear(route, at, cable)
      }
    }
  } by {
    prove crossing.place.is_at(at.minus(crossing.leg))
    positions.either_leg_measures_alike(route, crossing.leg, at)
  }

  leg = route[crossing.leg]
  cable.repeaters
    .filter_map(repeater => distance_if_near(leg, crossing.place, repeater.point, repeater.spacing))
    .min()
}
