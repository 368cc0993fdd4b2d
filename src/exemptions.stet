// How far the exemption around a crossing reaches. review.stet decides which crossings earn one.
part proofs/exemptions

import big { Integer }
import ./angles { Slope }
import ./contacts { Contact }
import ./geometry { Meters, Place, Polyline, Segment, Spot, cross, dot }
import ./numbers { Ratio }
import ./positions { is_on_leg, spot_along }
import ./site { CableLimits }
import ./spacing { Center }
import ./stretches { Stretch }
import ./surd { Surd }
import ./zones { disc_depth }

// All the way from `crossing` to `at`, the route is at most `radius` from where it was at
// `crossing`.
pub spec fn stays_in_reach(route: Polyline, crossing: Ratio, at: Ratio, radius: Int) -> Bool {
  opaque

  any index, leg in route {
    is_on_leg(crossing, index) and every between: Ratio {
      if between.is_between(crossing, at) {
        is_in_circle(route, between, spot_along(leg, crossing.minus(index)), radius)
      }
    }
  }
}

spec fn is_in_circle(route: Polyline, at: Ratio, center: Spot, radius: Int) -> Bool {
  every index, leg in route {
    if is_on_leg(at, index) {
      disc_depth(spot_along(leg, at.minus(index)), center, radius) >= 0
    }
  }
}

// All the way from `crossing` to `at`, the route heads at most `max_bend` away from the leg that
// reaches `crossing` on that side.
pub spec fn keeps_heading(route: Polyline, crossing: Ratio, at: Ratio, max_bend: Slope) -> Bool {
  opaque

  every own in 0..route.size {
    every other in 0..route.size {
      if goes_by(crossing, own, other, at) {
        angles.bend(route[own].direction(), route[other].direction()).is_at_most(max_bend)
      }
    }
  }
}

// The way from `from` to `to` sets out along leg `first`, and later takes some length of leg
// `then`.
spec fn goes_by(from: Ratio, first: Int, then: Int, to: Ratio) -> Bool {
  (start, end) = (from.minus(first), to.minus(then))
  (first < then and 0 <= start.above < start.below and end.above > 0)
    or (then < first and 0 < start.above <= start.below and end.above < end.below)
}

// Follows the route both ways from a crossing, until it first gets more than `exempt` away, or
// heads more than `max_bend` away from that side's leg at the crossing. A part of the route that
// later comes back into that circle, or to that heading, isn't exempt.
pub fn around(route: Polyline, crossing: Contact, limits: CableLimits) -> Stretch {
  claim every at: Ratio {
    if result.has(at) {
      stays_in_reach(route, crossing.position(), at, limits.exempt)
    }
  } by {
    stretch_stays_in_reach(route, crossing, limits.exempt, result, at)
  }

  claim every at: Ratio {
    if result.has(at) {
      keeps_heading(route, crossing.position(), at, limits.max_bend)
    }
  } by {
    stretch_keeps_heading(route, crossing, limits.max_bend, result, at)
  }

  Stretch {
    start: last_entry(route, crossing, limits.exempt, limits.max_bend),
    end: first_exit(route, crossing, limits.exempt, limits.max_bend),
  }
}

fn last_entry(route: Polyline, crossing: Contact, radius: Meters, max_bend: Slope) -> Surd {
  claim crossing.leg < route.size, result.value().versus(crossing.position()) <= 0
  claim every index in 0..=crossing.leg {
    every at: Ratio {
      if leads_to(crossing, index, at) and result.value().versus(at) <= 0 {
        is_in_chord(route, index, crossing, radius, at)
      }
    }
  }

  claim starts_after_turns(route, crossing, max_bend, result)

  for index in reverse 0..crossing.leg + 1 {
    // The walk only goes on through a corner that's in the circle.
    invariant index > crossing.leg
      or (crossing.leg < route.size and is_in_chord(route, index, crossing, radius, corner(index)))
    invariant every later in index..=crossing.leg {
      every at: Ratio {
        if leads_to(crossing, later, at) { is_in_chord(route, later, crossing, radius, at) }
      }
    }

    invariant every later in max(index - 1, 0)..crossing.arriving_leg() {
      is_aligned(route, crossing.arriving_leg(), later, max_bend)
    }

    inside = chord(route, index, crossing, radius)
    proof step_back(route, index, crossing, radius, inside)
    proof stop_at_leg_start(route, index, crossing, radius)
    if Surd.from_int(index).is_below(inside.start) { return inside.start }
    if index > 0 and turns_away(route[crossing.arriving_leg()], route[index - 1], max_bend) {
      return Surd.from_int(index)
    }
  }

  Surd.from_int(0)
}

fn first_exit(route: Polyline, crossing: Contact, radius: Meters, max_bend: Slope) -> Surd {
  require crossing.leg < route.size
  claim result.value().versus(crossing.position()) >= 0
  claim every index in crossing.leg..route.size {
    every at: Ratio {
      if leads_from(crossing, index, at) and result.value().versus(at) >= 0 {
        is_in_chord(route, index, crossing, radius, at)
      }
    }
  }

  claim ends_before_turns(route, crossing, max_bend, result)

  for index in crossing.leg..route.size {
    // The walk only goes on through a corner that's in the circle.
    invariant index == crossing.leg
      or is_in_chord(route, index - 1, crossing, radius, corner(index))
    invariant every earlier in crossing.leg..index {
      every at: Ratio {
        if leads_from(crossing, earlier, at) { is_in_chord(route, earlier, crossing, radius, at) }
      }
    }

    invariant every earlier in crossing.leaving_leg() + 1..min(index + 1, route.size) {
      is_aligned(route, crossing.leaving_leg(), earlier, max_bend)
    }

    inside = chord(route, index, crossing, radius)
    proof step_forward(route, index, crossing, radius, inside)
    proof stop_at_leg_end(route, index, crossing, radius)
    if inside.end.is_below(Surd.from_int(index + 1)) { return inside.end }
    if index + 1 < route.size
        and turns_away(route[crossing.leaving_leg()], route[index + 1], max_bend) {
      return Surd.from_int(index + 1)
    }
  }

  proof crossing_is_on_its_leg(crossing, route.size)
  Surd.from_int(route.size)
}

fn turns_away(from: Segment, leg: Segment, max_bend: Slope) -> Bool {
  not angles.bend(from.direction(), leg.direction()).is_at_most(max_bend)
}

// Where the line of a leg enters and leaves the circle around a crossing. The crossing needn't be
// at whole meters, so it's reached by way of the start of its own leg.
fn chord(route: Polyline, index: Int, crossing: Contact, radius: Meters) -> Stretch {
  claim 0 <= index < route.size, crossing.leg < route.size
  claim every at: Ratio {
    result.has(at) == is_in_chord(route, index, crossing, radius, at)
  }

  leg = route[index]
  to_start = leg.start.to(route[crossing.leg].start)
  onward = route[crossing.leg].direction()
  center = Center {
    ahead: scaled_sum(dot(leg.direction(), to_start), dot(leg.direction(), onward), crossing.place),
    aside: scaled_sum(
      cross(leg.direction(), to_start),
      cross(leg.direction(), onward),
      crossing.place,
    ),
    scale: crossing.place.scale,
  }

  prove center.is_at(spot_of(route, crossing), leg)
  found = spacing.chord(leg, center, radius) else panic("the walk hasn't left the circle")
  found.on_leg(index)
}

// (initial + rate * place.step / place.scale) * place.scale
fn scaled_sum(initial: Int, rate: Int, place: Place) -> Integer {
  claim result.value() == initial * place.scale + rate * place.step

  Integer.from_i128(i128(initial) * place.scale + i128(rate) * place.step)
}
