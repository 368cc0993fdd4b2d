// Finds exactly which stretches of a route are too close to a line.
part proofs/spacing

import big { Integer }
import ./chainage { rounded_point }
import ./geometry { Meters, Point, Polyline, Segment, Spot, cross, dot, squared }
import ./numbers { Number, Ratio, depth_between }
import ./positions { is_in_reach, is_near, leg_is_in_reach, leg_is_near, spot_along }
import ./stretches { Stretch, covers, have_length, surround }
import ./surd { Surd }
import ./zones { band_depth, disc_depth }

// Returns the stretches of the route that are less than `spacing` from `line`, in route order.
pub fn close_stretches(route: Polyline, line: Polyline, spacing: Meters) -> List<Stretch> {
  claim every at: Ratio {
    if is_near(route, at, line, spacing) { covers(result, at) }
  }

  // A stretch has its ends, where the route may be exactly `spacing` away.
  claim every at: Ratio {
    if covers(result, at) { is_in_reach(route, at, line, spacing) }
  }

  claim have_length(result)

  var found = List<Stretch>()
  for index, leg in route {
    // Wherever the legs so far are too close, that has been found.
    invariant every at: Ratio {
      if is_near(route[..index], at, line, spacing) { covers(found, at) }
    }

    invariant every at: Ratio {
      if covers(found, at) { is_in_reach(route, at, line, spacing) }
    }

    parts = close_parts(leg, line, spacing)
    placed = parts.map(part => part.on_leg(index))
    prove every at: Ratio { covers(placed, at) == covers(parts, at.minus(index)) }
    found.append(placed)
  }

  stretches.merged(found)
}

// The same for one leg, in fractions of that leg.
fn close_parts(leg: Segment, line: Polyline, spacing: Meters) -> List<Stretch> {
  claim every along: Ratio {
    every segment in line {
      if leg_is_near(leg, along, segment, spacing) { surround(result, along) }
    }
  }

  claim every along: Ratio {
    if covers(result, along) {
      any segment in line { leg_is_in_reach(leg, along, segment, spacing) }
    }
  }

  claim have_length(result), stretches.are_apart(result)

  nearby = line.filter(segment => leg.is_near(segment, spacing))
  prove every along: Ratio {
    every segment in line {
      if leg_is_near(leg, along, segment, spacing) { along.is_fraction() and nearby.has(segment) }
    }
  } by {
    near_leg_is_found(leg, along, segment, spacing)
  }

  if nearby.any(segment => is_wholly_close(leg, segment, spacing)) { return [Stretch.whole_leg()] }

  parts = nearby.filter_map(segment => close_part(leg, segment, spacing))
  prove every part in parts {
    any segment in nearby { close_part(leg, segment, spacing) == part }
  }

  prove every segment in nearby { line.has(segment) }
  prove every along: Ratio {
    every segment in nearby {
      if leg_is_near(leg, along, segment, spacing) { surround(parts, along) }
    }
  }

  stretches.merged(parts)
}

// Returns the parts of `stretch` that are at least `spacing` from `line`, without lone points.
pub fn clear_stretches(
  route: Polyline,
  stretch: Stretch,
  line: Polyline,
  spacing: Meters,
) -> List<Stretch> {
  claim every at: Ratio {
    if covers(result, at) { stretch.has(at) and not is_near(route, at, line, spacing) }
  }

  var found = List<Stretch>()
  for index in stretch.start.floor()..min(stretch.end.floor() + 1, route.size) {
    for part in clear_parts(route, index, line, spacing) {
      if part.overlap(stretch) is some(clear) { found.push(clear) }
    }
  }

  found
}

// The same for all of one leg.
fn clear_parts(route: Polyline, index: Int, line: Polyline, spacing: Meters) -> List<Stretch> {
  require 0 <= index < route.size
  claim every at: Ratio {
    if covers(result, at) { not is_near(route, at, line, spacing) }
  } by {
    nearness_is_on_each_leg(route, index, at, line, spacing)
  }

  close = close_parts(route[index], line, spacing)
  parts = stretches.without([Stretch.whole_leg()], close)
  prove every part in parts {
    every gap in close {
      every along: Ratio { not (part.has(along) and gap.surrounds(along)) }
    }
  } by {
    stretches.beside_is_outside(part, gap, along)
  }

  prove every along: Ratio {
    if covers(parts, along) {
      along.is_fraction()
        and every segment in line { not leg_is_near(route[index], along, segment, spacing) }
    }
  }

  placed = parts.map(part => part.on_leg(index))
  prove every at: Ratio { covers(placed, at) == covers(parts, at.minus(index)) }
  placed
}

// The usual case on a finely surveyed route, where a leg is near many segments. It needs no roots.
fn is_wholly_close(leg: Segment, segment: Segment, spacing: Meters) -> Bool {
  claim every along: Ratio {
    if result and along.is_fraction() { leg_is_in_reach(leg, along, segment, spacing) }
  } by {
    whole_leg_is_in_reach(leg, along, segment, spacing)
  }

  segment.is_near_point(leg.start, spacing) and segment.is_near_point(leg.end, spacing)
}

// Returns the least distance from one of those stretches to `line`, rounded down. That's the widest
// spacing that the stretch would pass.
pub fn clearance(route: Polyline, stretch: Stretch, line: Polyline, spacing: Meters) -> Meters {
  var widest = spacing
  for index in stretch.start.floor()..min(stretch.end.floor() + 1, route.size) {
    leg = route[index]
    piece = stretch.on_leg(-index).overlap(Stretch.whole_leg()) else continue
    (from, to) = (rounded_point(leg, piece.start), rounded_point(leg, piece.end))
    for segment in line {
      // A long leg is near many segments that this piece isn't. Its ends are rounded, so a gap of
      // just `widest` isn't enough.
      if segment.box_gap(from, to) > widest { continue }

      widest = widest_passing(widest, distance => {
        part = close_part(leg, segment, distance) else return true
        part.overlap(piece) is none
      })
    }
  }

  widest
}

// A binary search, which takes it that a distance of 0 passes.
fn widest_passing(most: Meters, passes: fn(Meters) -> Bool) -> Meters {
  if passes(most) { return most }

  var good: Meters = 0, bad = most
  while bad - good > 1 {
    middle = (good + bad) / 2
    if passes(middle) { good = middle } else { bad = middle }
  }

  good
}

// The points near a segment are a disc around each end, and a band along it. Together those are
// convex, so a leg has at most one part in them. It's given in fractions of the leg.
fn close_part(leg: Segment, segment: Segment, spacing: Meters) -> Stretch? {
  claim every along: Ratio {
    if leg_is_near(leg, along, segment, spacing) { result is some(part) and part.surrounds(along) }
  } by {
    near_leg_is_found(leg, along, segment, spacing)
    nearness_by_depth(leg, along, segment, spacing)
  }

  claim every along: Ratio {
    if result is some(part) and part.has(along) { leg_is_in_reach(leg, along, segment, spacing) }
  } by {
    nearness_by_depth(leg, along, segment, spacing)
  }

  claim if result is some(part) { part.is_long() }

  if not leg.is_near(segment, spacing) { return none }

  pieces = [
    disc_part(leg, segment.start, spacing),
    band_part(leg, segment, spacing),
    disc_part(leg, segment.end, spacing),
  ]
  [part] = stretches.merged(pieces.filter_map(piece => piece)) else panic("a near leg has one part")
  part
}

// `part` agrees with how deep in a shape a leg is, at `along`. It may go either way on the rim.
spec fn fits(part: Stretch?, along: Ratio, depth: Int) -> Bool {
  if along.is_fraction() and depth > 0 { return part is some(found) and found.surrounds(along) }
  (along.is_fraction() and depth == 0) or not (part is some(found) and found.has(along))
}

fn disc_part(leg: Segment, center: Point, radius: Meters) -> Stretch? {
  claim every along: Ratio {
    fits(result, along, disc_depth(spot_along(leg, along), center.spot(), radius))
  }

  claim if result is some(part) { part.is_long() }

  offset = leg.start.to(center)
  seen = Center {
    ahead: Integer.from_int(dot(leg.direction(), offset)),
    aside: Integer.from_int(cross(leg.direction(), offset)),
    scale: 1,
  }

  (try chord(leg, seen, radius)).overlap(Stretch.whole_leg())
}

fn band_part(leg: Segment, segment: Segment, spacing: Meters) -> Stretch? {
  claim every along: Ratio {
    fits(result, along, band_depth(spot_along(leg, along), segment, spacing))
  } by {
    band_is_two_strips(leg, segment, spacing, along)
  }

  claim if result is some(part) { part.is_long() }

  heading = segment.direction()
  offset = segment.start.to(leg.start)
  length_squared = dot(heading, heading)
  beside = try part_between(
    dot(heading, offset),
    dot(heading, leg.direction()),
    Surd.from_int(0),
    Surd.from_int(length_squared),
  )

  reach = Surd.square_root(length_squared).times(spacing)
  near = try part_between(
    cross(heading, offset),
    cross(heading, leg.direction()),
    reach.times(-1),
    reach,
  )
  beside.overlap(near)
}

// The fractions t of a leg for which low < initial + rate * t < high.
fn part_between(initial: Int, rate: Int, low: Surd, high: Surd) -> Stretch? {
  claim every along: Ratio {
    fits(result, along, depth_between(low.value(), high.value(), progress(initial, rate, along)))
  }

  if rate == 0 {
    value = Surd.from_int(initial)
    prove every along: Ratio { value.value().versus(progress(initial, rate, along)) == 0 }

    return if low.is_below(value) and value.is_below(high) { Stretch.whole_leg() } else { none }
  }

  at_low = solve(initial, rate, low)
  at_high = solve(initial, rate, high)
  (start, end) = if rate > 0 { (at_low, at_high) } else { (at_high, at_low) }
  Stretch { start, end }.overlap(Stretch.whole_leg())
}

// initial + rate * along
spec fn progress(initial: Int, rate: Int, along: Ratio) -> Ratio {
  opaque

  Ratio { above: initial * along.below + rate * along.above, below: along.below }
}

// The t for which initial + rate * t is `level`.
fn solve(initial: Int, rate: Int, level: Surd) -> Surd {
  require rate != 0
  claim every along: Ratio {
    result.value().versus(along)
      == level.value().versus(progress(initial, rate, along)) * rate.sign()
  } by {
    solution_compares_alike(initial, rate, level.value(), result.value(), along)
  }

  level.plus(-initial).over(rate)
}

// A circle's center as it's seen from a leg's start. `ahead / scale` and `aside / scale` are the
// dot and cross products of the leg's direction with the way to the center.
pub data Center { ahead: Integer, aside: Integer, scale: Int } where scale > 0

pub spec fn Center.is_at(self, spot: Spot, leg: Segment) -> Bool {
  @ahead.value() == zones.ahead(leg, spot)
    and @aside.value() == zones.aside(leg, spot)
    and @scale == spot.scale
}

// Returns where the leg's line enters and leaves a circle, in fractions of the leg, which may be
// beyond its ends.
pub fn chord(leg: Segment, center: Center, radius: Meters) -> Stretch? {
  claim every spot: Spot {
    every along: Ratio {
      if center.is_at(spot, leg) {
        disc_depth(spot_along(leg, along), spot, radius) == match result {
          some(found) => depth_between(found.start.value(), found.end.value(), along)
          none => -1
        }
      }
    }
  } by {
    chord_ends(leg, spot, radius, along)
  }

  scale = Integer.from_int(dot(leg.direction(), leg.direction())).mul_int(center.scale)
  half_squared = scale.mul_int(center.scale).mul_int(radius * radius).sub(center.aside.pow(2))
  prove every spot: Spot {
    if center.is_at(spot, leg) {
      scale.value() == zones.length_squared(leg) * spot.scale
        and half_squared.value() == zones.half_chord_squared(leg, spot, radius)
    }
  }

  prove half_squared.negative == (half_squared.value() < 0)
  if half_squared.negative { return none }

  Stretch {
    start: Surd(center.ahead, half_squared.neg(), scale),
    end: Surd(center.ahead, half_squared, scale),
  }
}
