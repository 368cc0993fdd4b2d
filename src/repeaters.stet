// Measures from a crossing to the repeaters of the cable that it crosses.
import big { Integer }
import ./contacts { Contact }
import ./geometry { Meters, Part, Polyline, Segment }
import ./site { Cable, Repeater }

// Returns the distance to the nearest of the repeaters that a crossing is too near, rounded down,
// or none if it's clear of them all.
pub fn too_near(route: Polyline, crossing: Contact, cable: Cable) -> Meters? {
  leg = route[crossing.leg]
  cable.repeaters.filter_map(repeater => distance_if_near(leg, crossing.part, repeater)).min()
}

// The same for one repeater, from where `part` of a leg starts. That needn't be at whole meters, so
// x and y are times the part's scale.
fn distance_if_near(leg: Segment, part: Part, repeater: Repeater) -> Meters? {
  to_start = repeater.point.to(leg.start)
  x = i128(to_start.x) * part.scale + i128(leg.direction().x) * part.first
  y = i128(to_start.y) * part.scale + i128(leg.direction().y) * part.first

  // Most repeaters are far away, and this shows it without big numbers.
  if max(x.abs(), y.abs()) >= i128(repeater.spacing) * part.scale { return none }

  // The spacing is whole, so rounding down never takes a distance past it.
  distance = floor_length(Integer.from_i128(x), Integer.from_i128(y), Integer.from_int(part.scale))
  if distance < repeater.spacing { distance } else { none }
}

// The length of (x / scale, y / scale), rounded down.
fn floor_length(x: Integer, y: Integer, scale: Integer) -> Int {
  division =
    x.mul(x).add(y.mul(y)).div_rem_floor(scale.mul(scale)) else panic("the scale is positive")
  square = division.quotient.to_int() else panic("the square of a distance on the grid fits an Int")
  square.isqrt()
}
