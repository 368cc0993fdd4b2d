// Finds exactly which stretches of a route are too close to a line.
import big { Integer }
import ./geometry { Meters, Point, Polyline, Segment, cross, dot }
import ./stretches { Stretch }
import ./surd { Surd }

// Returns the stretches of the route that are less than `spacing` from `line`, in route order.
pub fn close_stretches(route: Polyline, line: Polyline, spacing: Meters) -> List<Stretch> {
  var found = List<Stretch>()
  for index, leg in route {
    nearby = line.filter(segment => leg.is_near(segment, spacing))
    if nearby.any(segment => is_wholly_close(leg, segment, spacing)) {
      found.push(Stretch.whole_leg().on_leg(index))
      continue
    }

    parts = nearby.filter_map(segment => close_part(leg, segment, spacing))
    found.append(stretches.merged(parts).map(part => part.on_leg(index)))
  }

  stretches.merged(found)
}

// The usual case on a finely surveyed route, where a leg is near many segments. It needs no roots.
fn is_wholly_close(leg: Segment, segment: Segment, spacing: Meters) -> Bool {
  segment.is_near_point(leg.start, spacing) and segment.is_near_point(leg.end, spacing)
}

// Returns the least distance from one of those stretches to `line`, rounded down. That's the widest
// spacing that the stretch would pass.
pub fn clearance(route: Polyline, stretch: Stretch, line: Polyline, spacing: Meters) -> Meters {
  var widest = spacing
  for index in stretch.start.floor()..min(stretch.end.floor() + 1, route.size) {
    for segment in line {
      widest = widest_passing(widest, distance => {
        part = close_part(route[index], segment, distance) else return true
        part.on_leg(index).overlap(stretch) is none
      })
    }
  }

  widest
}

// A binary search, which takes it that a distance of 0 passes.
fn widest_passing(most: Meters, passes: fn(Meters) -> Bool) -> Meters {
  if passes(most) { return most }

  var good: Meters = 0, bad = most
  while bad - good > 1 {
    middle = (good + bad) / 2
    if passes(middle) { good = middle } else { bad = middle }
  }

  good
}

// The points near a segment are a disc around each end, and a band along it. Together those are
// convex, so a leg has at most one part in them. It's given in fractions of the leg.
fn close_part(leg: Segment, segment: Segment, spacing: Meters) -> Stretch? {
  if not leg.is_near(segment, spacing) { return none }

  pieces = [
    disc_part(leg, segment.start, spacing),
    band_part(leg, segment, spacing),
    disc_part(leg, segment.end, spacing),
  ]
  [part] = stretches.merged(pieces.filter_map(piece => piece)) else panic("a near leg has one part")
  part
}

fn disc_part(leg: Segment, center: Point, radius: Meters) -> Stretch? {
  offset = leg.start.to(center)
  seen = Center {
    ahead: Integer.from_int(dot(leg.direction(), offset)),
    aside: Integer.from_int(cross(leg.direction(), offset)),
    scale: 1,
  }

  (try chord(leg, seen, radius)).overlap(Stretch.whole_leg())
}

fn band_part(leg: Segment, segment: Segment, spacing: Meters) -> Stretch? {
  heading = segment.direction()
  offset = segment.start.to(leg.start)
  length_squared = dot(heading, heading)
  beside = try part_between(
    dot(heading, offset),
    dot(heading, leg.direction()),
    Surd.from_int(0),
    Surd.from_int(length_squared),
  )

  reach = Surd.square_root(length_squared).times(spacing)
  near = try part_between(
    cross(heading, offset),
    cross(heading, leg.direction()),
    reach.times(-1),
    reach,
  )
  beside.overlap(near)
}

// The fractions t of a leg for which low < initial + rate * t < high.
fn part_between(initial: Int, rate: Int, low: Surd, high: Surd) -> Stretch? {
  if rate == 0 {
    value = Surd.from_int(initial)
    return if low.is_below(value) and value.is_below(high) { Stretch.whole_leg() } else { none }
  }

  at_low = low.plus(-initial).over(rate)
  at_high = high.plus(-initial).over(rate)
  (start, end) = if rate > 0 { (at_low, at_high) } else { (at_high, at_low) }
  Stretch { start, end }.overlap(Stretch.whole_leg())
}

// A circle's center as it's seen from a leg's start. `ahead / scale` and `aside / scale` are the
// dot and cross products of the leg's direction with the way to the center.
pub data Center { ahead: Integer, aside: Integer, scale: Int } where scale > 0

// Returns where the leg's line enters and leaves a circle, in fractions of the leg, which may be
// beyond its ends.
pub fn chord(leg: Segment, center: Center, radius: Meters) -> Stretch? {
  scale = Integer.from_int(dot(leg.direction(), leg.direction())).mul_int(center.scale)
  half_squared = scale.mul_int(center.scale).mul_int(radius * radius).sub(center.aside.pow(2))
  if half_squared.negative { return none }

  Stretch {
    start: Surd(center.ahead, half_squared.neg(), scale),
    end: Surd(center.ahead, half_squared, scale),
  }
}
