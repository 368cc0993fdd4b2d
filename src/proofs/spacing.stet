// The algebra behind spacing's claims.
part of spacing

proof fn chord_ends(leg: Segment, center: Spot, radius: Int, along: Ratio) {
  spec half = zones.half_chord_squared(leg, center, radius)
  spec whole = zones.ahead(leg, center)
  spec scale = zones.length_squared(leg) * center.scale

  require center.scale > 0

  claim disc_depth(spot_along(leg, along), center, radius)
    == if half < 0 {
      -1
    } else {
      depth_between(
        Number { whole, square: -half, scale },
        Number { whole, square: half, scale },
        along,
      )
    }

  zones.chord_is_in_disc(leg, center, radius, along.above, along.below)
  between_roots(
    whole,
    half,
    scale,
    along,
    zones.chord_slack(leg, center, radius, along.above, along.below),
  )
}

proof fn between_roots(whole: Int, half: Int, scale: Int, at: Ratio, slack: Int) {
  require scale > 0,
    slack == half * squared(at.below) - squared(at.above * scale - whole * at.below)
  claim slack.sign()
    == if half < 0 {
      -1
    } else {
      depth_between(
        Number { whole, square: -half, scale },
        Number { whole, square: half, scale },
        at,
      )
    }
}

proof fn band_is_two_strips(leg: Segment, segment: Segment, spacing: Int, along: Ratio) {
  spec heading = segment.direction()
  spec offset = segment.start.to(leg.start)
  spec ahead = progress(dot(heading, offset), dot(heading, leg.direction()), along)
  spec aside = progress(cross(heading, offset), cross(heading, leg.direction()), along)
  spec square = zones.length_squared(segment) * spacing * spacing
  claim band_depth(spot_along(leg, along), segment, spacing) == min(
    depth_between(numbers.integer(0), numbers.integer(zones.length_squared(segment)), ahead),
    depth_between(
      Number { whole: 0, square: -square, scale: 1 },
      Number { whole: 0, square, scale: 1 },
      aside,
    ),
  )

  spot = spot_along(leg, along)
  strips_at_spot(spot, segment, spacing, ahead, aside, square)
}

proof fn strips_at_spot(
  spot: Spot,
  segment: Segment,
  spacing: Int,
  ahead: Ratio,
  aside: Ratio,
  square: Int,
) {
  spec length_squared = zones.length_squared(segment)

  require ahead.above == zones.ahead(segment, spot), ahead.below == spot.scale
  require aside.above == zones.aside(segment, spot), aside.below == spot.scale
  require square == length_squared * spacing * spacing

  claim band_depth(spot, segment, spacing) == min(
    depth_between(numbers.integer(0), numbers.integer(length_squared), ahead),
    depth_between(
      Number { whole: 0, square: -square, scale: 1 },
      Number { whole: 0, square, scale: 1 },
      aside,
    ),
  )

  numbers.versus_without_root(numbers.integer(0), ahead)
  numbers.versus_without_root(numbers.integer(length_squared), ahead)
  between_roots(
    0,
    square,
    1,
    aside,
    squared(spacing * spot.scale) * length_squared - squared(zones.aside(segment, spot)),
  )
}

proof fn solution_compares_alike(
  initial: Int,
  rate: Int,
  level: Number,
  solution: Number,
  along: Ratio,
) {
  require rate != 0, solution.whole == (level.whole - level.scale * initial) * rate.sign()
  require solution.square == level.square * rate.sign(), solution.scale == level.scale * rate.abs()
  claim solution.versus(along) == level.versus(progress(initial, rate, along)) * rate.sign()

  unfold progress(initial, rate, along)
  unfold solution.versus(along)
  unfold level.versus(progress(initial, rate, along))
}

proof fn nearness_by_depth(leg: Segment, along: Ratio, segment: Segment, spacing: Int) {
  spec depth = zones.depth(spot_along(leg, along), segment, spacing)
  claim if leg_is_near(leg, along, segment, spacing) { along.is_fraction() and depth > 0 }
  claim if along.is_fraction() and depth >= 0 { leg_is_in_reach(leg, along, segment, spacing) }

  zones.zone_is_what_is_near(spot_along(leg, along), segment, spacing)
}

proof fn near_leg_is_found(leg: Segment, along: Ratio, segment: Segment, spacing: Meters) {
  claim if leg_is_near(leg, along, segment, spacing) {
    along.is_fraction() and leg.is_near(segment, spacing)
  }

  if leg_is_near(leg, along, segment, spacing) { geometry.nearness_is_exact(leg, segment, spacing) }
}

proof fn whole_leg_is_in_reach(leg: Segment, along: Ratio, segment: Segment, spacing: Meters) {
  require segment.is_near_point(leg.start, spacing), segment.is_near_point(leg.end, spacing)
  require along.is_fraction()
  claim leg_is_in_reach(leg, along, segment, spacing)

  zones.zone_is_convex(leg, segment, spacing, positions.fraction(along))
}

// A corner is on two legs, and is as near on one as on the other.
proof fn nearness_is_on_each_leg(
  route: Polyline,
  index: Int,
  at: Ratio,
  line: Polyline,
  spacing: Int,
) {
  require 0 <= index < route.size
  claim if at.minus(index).is_fraction() and is_near(route, at, line, spacing) {
    any segment in line { leg_is_near(route[index], at.minus(index), segment, spacing) }
  }

  prove every other, leg in route {
    if at.minus(index).is_fraction() and at.minus(other).is_fraction() {
      spot_along(leg, at.minus(other)) == spot_along(route[index], at.minus(index))
    }
  } by {
    prove index - 1 <= other <= index + 1
  }
}
