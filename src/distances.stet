// Measures from an exact place on a leg, such as a crossing, to a point.
part proofs/distances

import big { Integer }
import ./geometry { Meters, Place, Point, Segment, squared }
import ./numbers { Ratio }
import ./positions { leg_is_near_point }
import ./zones

// Returns the distance from `place` to `point`, rounded down, if it's less than `limit`.
pub fn distance_if_near(leg: Segment, place: Place, point: Point, limit: Meters) -> Meters? {
  claim every along: Ratio {
    if place.is_at(along) {
      (result is not none) == leg_is_near_point(leg, along, point, limit) and every meters: Int {
        if meters >= 0 and result is some(found) {
          (found < meters) == leg_is_near_point(leg, along, point, meters)
        }
      }
    }
  }

  (x, y) = scaled_way(point, leg, place)
  proof scale_changes_nothing(leg, place, point, x, y)
  proof shorter_is_in_box(x, y, place.scale, limit)

  // Most points are far away, and this shows it without big numbers.
  if max(x.abs(), y.abs()) >= i128(limit) * place.scale { return none }

  // The limit is whole, so rounding down never takes a distance past it.
  distance = floor_length(Integer.from_i128(x), Integer.from_i128(y), Integer.from_int(place.scale))
  if distance < limit { distance } else { none }
}

// Returns true if `place` is less than `limit` from `point`.
pub fn is_near(leg: Segment, place: Place, point: Point, limit: Meters) -> Bool {
  claim every along: Ratio {
    if place.is_at(along) { result == leg_is_near_point(leg, along, point, limit) }
  }

  (x, y) = scaled_way(point, leg, place)
  proof scale_changes_nothing(leg, place, point, x, y)
  proof diamond_is_shorter(x, y, place.scale, limit)

  // A point that's well inside the limit needs no big numbers either.
  x.abs() + y.abs() < i128(limit) * place.scale
    or distance_if_near(leg, place, point, limit) is not none
}

// The way from `point` to `place`. That needn't be in whole meters, so it's times the place's
// scale.
fn scaled_way(point: Point, leg: Segment, place: Place) -> (i128, i128) {
  to_start = point.to(leg.start)
  x = i128(to_start.x) * place.scale + i128(leg.direction().x) * place.step
  y = i128(to_start.y) * place.scale + i128(leg.direction().y) * place.step
  (x, y)
}

// The length of (x / scale, y / scale), rounded down.
fn floor_length(x: Integer, y: Integer, scale: Integer) -> Int {
  claim result >= 0
  claim every meters: Int {
    if meters >= 0 {
      (result < meters) == is_shorter(x.value(), y.value(), scale.value(), meters)
    }
  }

  division =
    x.mul(x).add(y.mul(y)).div_rem_floor(scale.mul(scale)) else panic("the scale is positive")
  square = division.quotient.to_int() else panic("the square of a distance on the grid fits an Int")
  root = square.isqrt()
  prove every meters: Int {
    if meters >= 0 {
      (root < meters) == is_shorter(x.value(), y.value(), scale.value(), meters)
    }
  } by {
    floor_keeps_order(x.value(), y.value(), scale.value(), square, root, meters)
  }

  root
}
