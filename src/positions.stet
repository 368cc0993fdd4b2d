// What's true of a route at one position, in the words that the claims use. A position is a leg's
// index plus any fraction of that leg, so a corner is on two legs.
import ./angles { Slope, cut_steeply }
import ./geometry { Fraction, Part, Point, Polyline, Segment, Spot, Vector }
import ./headings { has_heading }
import ./numbers { Ratio }

pub spec fn is_on_leg(at: Ratio, index: Int) -> Bool { at.minus(index).is_fraction() }

pub spec fn fraction(along: Ratio) -> Fraction {
  require along.is_fraction()

  Fraction { step: along.above, steps: along.below }
}

// `along` may be beyond the leg's ends.
pub spec fn spot_along(leg: Segment, along: Ratio) -> Spot {
  Spot {
    x: leg.x_at(along.above, along.below),
    y: leg.y_at(along.above, along.below),
    scale: along.below,
  }
}

pub spec fn leg_meets(leg: Segment, along: Ratio, segment: Segment) -> Bool {
  opaque

  along.is_fraction() and spot_along(leg, along).is_on(segment)
}

// The route is on `line` at this position.
pub spec fn meets(route: [Segment], at: Ratio, line: [Segment]) -> Bool {
  any index, leg in route {
    any segment in line { leg_meets(leg, at.minus(index), segment) }
  }
}

pub spec fn leg_is_near(leg: Segment, along: Ratio, segment: Segment, distance: Int) -> Bool {
  opaque

  along.is_fraction() and spot_along(leg, along).is_near(segment, distance)
}

// The route is less than `distance` from `line` at this position.
pub spec fn is_near(route: [Segment], at: Ratio, line: [Segment], distance: Int) -> Bool {
  any index, leg in route {
    any segment in line { leg_is_near(leg, at.minus(index), segment, distance) }
  }
}

pub spec fn leg_is_in_reach(leg: Segment, along: Ratio, segment: Segment, distance: Int) -> Bool {
  opaque

  along.is_fraction() and spot_along(leg, along).is_in_reach(segment, distance)
}

// The route is at most `distance` from `line` at this position.
pub spec fn is_in_reach(route: [Segment], at: Ratio, line: [Segment], distance: Int) -> Bool {
  any index, leg in route {
    any segment in line { leg_is_in_reach(leg, at.minus(index), segment, distance) }
  }
}

pub spec fn leg_is_near_point(leg: Segment, along: Ratio, point: Point, distance: Int) -> Bool {
  opaque

  along.is_fraction() and spot_along(leg, along).is_nearer_than(distance, point.spot())
}

// The route is less than `distance` from `point` at this position.
pub spec fn is_near_point(route: [Segment], at: Ratio, point: Point, distance: Int) -> Bool {
  any index, leg in route { leg_is_near_point(leg, at.minus(index), point, distance) }
}

// Where the route meets `line` at this position, each leg of one cuts each leg of the other at
// `limit`, or more steeply. That includes added legs.
pub spec fn is_steep(route: [Segment], at: Ratio, line: [Segment], limit: Slope) -> Bool {
  every index in 0..route.size { leg_is_steep(route, index, at, line, limit) }
}

pub spec fn leg_is_steep(
  route: [Segment],
  index: Int,
  at: Ratio,
  line: [Segment],
  limit: Slope,
) -> Bool {
  require 0 <= index < route.size

  every other in 0..line.size {
    legs_are_steep(route, index, at.minus(index), line, other, limit)
  }
}

pub spec fn legs_are_steep(
  route: [Segment],
  index: Int,
  along: Ratio,
  line: [Segment],
  other: Int,
  limit: Slope,
) -> Bool {
  opaque

  require 0 <= index < route.size, 0 <= other < line.size

  every across: Ratio {
    if leg_meets(route[index], along, line[other])
        and leg_meets(line[other], across, route[index]) {
      every ours: Vector {
        every theirs: Vector {
          if has_heading(route, index, along, ours) and has_heading(line, other, across, theirs) {
            cut_steeply(theirs, ours, limit)
          }
        }
      }
    }
  }
}

pub spec fn is_in_part(along: Ratio, part: Part) -> Bool {
  opaque

  part.first * along.below <= along.above * part.scale <= part.last * along.below
}

pub proof fn legs_meet_in_shared_part(leg: Segment, segment: Segment) {
  claim every along: Ratio {
    leg_meets(leg, along, segment)
      == (leg.shared_with(segment) is some(part) and is_in_part(along, part))
  } by {
    meeting_is_shared(leg, along, segment)
  }
}

proof fn meeting_is_shared(leg: Segment, along: Ratio, segment: Segment) {
  claim leg_meets(leg, along, segment)
    == (leg.shared_with(segment) is some(part) and is_in_part(along, part))

  if along.is_fraction() { geometry.meetings_are_exact(leg, segment, fraction(along)) }
}

pub proof fn nothing_is_nearer_than_zero(route: [Segment], line: [Segment]) {
  claim every at: Ratio { not is_near(route, at, line, 0) }
}

pub proof fn either_leg_measures_alike(route: Polyline, index: Int, at: Ratio) {
  require 0 <= index < route.size, is_on_leg(at, index)
  claim every point: Point {
    every distance: Int {
      is_near_point(route, at, point, distance)
        == leg_is_near_point(route[index], at.minus(index), point, distance)
    }
  }

  prove every other, leg in route {
    if is_on_leg(at, other) {
      spot_along(leg, at.minus(other)) == spot_along(route[index], at.minus(index))
    }
  } by {
    prove index - 1 <= other <= index + 1
  }
}
