// Measures from a crossing to the repeaters of the cable that it crosses.
part proofs/repeaters

import big { Integer }
import ./contacts { Contact }
import ./geometry { Meters, Part, Point, Polyline, Segment, squared }
import ./numbers { Ratio }
import ./positions { is_near_point, leg_is_near_point }
import ./site { Cable, Repeater }
import ./zones

// At this position, the route keeps its distance from each of the cable's repeaters.
pub spec fn is_clear(route: Polyline, at: Ratio, cable: Cable) -> Bool {
  opaque

  every repeater in cable.repeaters {
    not is_near_point(route, at, repeater.point, repeater.spacing)
  }
}

// The nearest of the repeaters that it's too near is `distance` away, rounded down.
pub spec fn nearest_is(route: Polyline, at: Ratio, cable: Cable, distance: Int) -> Bool {
  opaque

  has_one_within(route, at, cable, distance + 1) and not has_one_within(route, at, cable, distance)
}

spec fn has_one_within(route: Polyline, at: Ratio, cable: Cable, distance: Int) -> Bool {
  any repeater in cable.repeaters {
    is_near_point(route, at, repeater.point, repeater.spacing)
      and is_near_point(route, at, repeater.point, distance)
  }
}

// Returns the distance to the nearest of the repeaters that a crossing is too near, rounded down,
// or none if it's clear of them all.
pub fn too_near(route: Polyline, crossing: Contact, cable: Cable) -> Meters? {
  claim every at: Ratio {
    if at.equals(crossing.position()) {
      match result {
        some(distance) => nearest_is(route, at, cable, distance)
        none => is_clear(route, at, cable)
      }
    }
  } by {
    prove is_start_of(at.minus(crossing.leg), crossing.part)
    positions.either_leg_measures_alike(route, crossing.leg, at)
  }

  leg = route[crossing.leg]
  cable.repeaters.filter_map(repeater => distance_if_near(leg, crossing.part, repeater)).min()
}

// The same for one repeater, from where `part` of a leg starts. That needn't be at whole meters, so
// x and y are times the part's scale.
fn distance_if_near(leg: Segment, part: Part, repeater: Repeater) -> Meters? {
  claim every along: Ratio {
    if is_start_of(along, part) {
      (result is not none) == leg_is_near_point(leg, along, repeater.point, repeater.spacing)
        and every meters: Int {
          if meters >= 0 and result is some(found) {
            (found < meters) == leg_is_near_point(leg, along, repeater.point, meters)
          }
        }
    }
  }

  to_start = repeater.point.to(leg.start)
  x = i128(to_start.x) * part.scale + i128(leg.direction().x) * part.first
  y = i128(to_start.y) * part.scale + i128(leg.direction().y) * part.first
  proof scale_changes_nothing(leg, part, repeater.point, x, y)
  proof shorter_is_in_box(x, y, part.scale, repeater.spacing)

  // Most repeaters are far away, and this shows it without big numbers.
  if max(x.abs(), y.abs()) >= i128(repeater.spacing) * part.scale { return none }

  // The spacing is whole, so rounding down never takes a distance past it.
  distance = floor_length(Integer.from_i128(x), Integer.from_i128(y), Integer.from_int(part.scale))
  if distance < repeater.spacing { distance } else { none }
}

// The length of (x / scale, y / scale), rounded down.
fn floor_length(x: Integer, y: Integer, scale: Integer) -> Int {
  claim result >= 0
  claim every meters: Int {
    if meters >= 0 {
      (result < meters) == is_shorter(x.value(), y.value(), scale.value(), meters)
    }
  }

  division =
    x.mul(x).add(y.mul(y)).div_rem_floor(scale.mul(scale)) else panic("the scale is positive")
  square = division.quotient.to_int() else panic("the square of a distance on the grid fits an Int")
  root = square.isqrt()
  prove every meters: Int {
    if meters >= 0 {
      (root < meters) == is_shorter(x.value(), y.value(), scale.value(), meters)
    }
  } by {
    floor_keeps_order(x.value(), y.value(), scale.value(), square, root, meters)
  }

  root
}
