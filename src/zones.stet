// The spots that are near a segment are a disc around each end, and a band along it. This is only
// for claims.
import ./geometry { Fraction, Meters, Segment, Spot, dot, squared }

// The dot and cross products of a segment's direction with the way from its start to a spot, times
// the spot's scale.
pub spec fn ahead(segment: Segment, spot: Spot) -> Int {
  segment.direction().x * (spot.x - segment.start.x * spot.scale)
    + segment.direction().y * (spot.y - segment.start.y * spot.scale)
}

pub spec fn aside(segment: Segment, spot: Spot) -> Int {
  segment.direction().x * (spot.y - segment.start.y * spot.scale)
    - segment.direction().y * (spot.x - segment.start.x * spot.scale)
}

pub spec fn length_squared(segment: Segment) -> Int {
  claim result > 0

  dot(segment.direction(), segment.direction())
}

// A depth is 1 inside a shape, 0 on its rim and -1 outside it.
pub spec fn disc_depth(spot: Spot, center: Spot, radius: Int) -> Int {
  opaque

  spot.slack(radius, center).sign()
}

pub spec fn band_depth(spot: Spot, segment: Segment, reach: Int) -> Int {
  opaque

  beside = min(ahead(segment, spot), length_squared(segment) * spot.scale - ahead(segment, spot))
  min(beside, squared(reach * spot.scale) * length_squared(segment) - squared(aside(segment, spot)))
    .sign()
}

pub spec fn depth(spot: Spot, segment: Segment, reach: Int) -> Int {
  max(
    max(disc_depth(spot, segment.start.spot(), reach), disc_depth(spot, segment.end.spot(), reach)),
    band_depth(spot, segment, reach),
  )
}

pub proof fn zone_is_what_is_near(spot: Spot, segment: Segment, reach: Int) {
  require spot.scale > 0
  claim if spot.is_near(segment, reach) { depth(spot, segment, reach) > 0 }
  claim if depth(spot, segment, reach) >= 0 { spot.is_in_reach(segment, reach) }

  prove every at: Fraction {
    if spot.is_nearer_than(reach, segment.spot(at)) { depth(spot, segment, reach) > 0 }
  } by {
    near_spot_is_in_zone(spot, segment, reach, at)
  }

  if disc_depth(spot, segment.start.spot(), reach) >= 0 {
    reaches_at(spot, segment, reach, Fraction { step: 0, steps: 1 })
  } else if disc_depth(spot, segment.end.spot(), reach) >= 0 {
    reaches_at(spot, segment, reach, Fraction { step: 1, steps: 1 })
  } else if band_depth(spot, segment, reach) >= 0 {
    band_is_in_reach(spot, segment, reach)
  }
}

proof fn near_spot_is_in_zone(spot: Spot, segment: Segment, reach: Int, at: Fraction) {
  require spot.scale > 0, spot.is_nearer_than(reach, segment.spot(at))
  claim depth(spot, segment, reach) > 0

  unfold disc_depth(spot, segment.start.spot(), reach)
  unfold disc_depth(spot, segment.end.spot(), reach)
  (h, k) = (segment.direction(), spot.scale)
  (x, y) = (spot.x - segment.start.x * k, spot.y - segment.start.y * k)
  geometry.end_is_nearest(h.x, h.y, x, y, reach * k, at.step * k, at.steps)
  geometry.end_is_nearest(
    -h.x,
    -h.y,
    x - h.x * k,
    y - h.y * k,
    reach * k,
    (at.steps - at.step) * k,
    at.steps,
  )
  geometry.line_is_nearest(h.x, h.y, x, y, reach * k, at.step * k, at.steps)
}

proof fn reaches_at(spot: Spot, segment: Segment, reach: Int, at: Fraction) {
  require spot.slack(reach, segment.spot(at)) >= 0
  claim spot.is_in_reach(segment, reach)
}

proof fn band_is_in_reach(spot: Spot, segment: Segment, reach: Int) {
  require spot.scale > 0, band_depth(spot, segment, reach) >= 0
  claim spot.is_in_reach(segment, reach)

  unfold band_depth(spot, segment, reach)
  foot = Fraction { step: ahead(segment, spot), steps: length_squared(segment) * spot.scale }
  chord_is_in_disc(segment, spot, reach, foot.step, foot.steps)
  unfold half_chord_squared(segment, spot, reach)
  mul_nonnegative(half_chord_squared(segment, spot, reach), squared(foot.steps))
}

pub spec fn half_chord_squared(leg: Segment, center: Spot, radius: Int) -> Int {
  opaque

  squared(radius * center.scale) * length_squared(leg) - squared(aside(leg, center))
}

// Positive if the point `n / d` of the way along a leg is within half a chord of its middle.
pub spec fn chord_slack(leg: Segment, center: Spot, radius: Int, n: Int, d: Int) -> Int {
  half_chord_squared(leg, center, radius) * squared(d)
    - squared(n * length_squared(leg) * center.scale - ahead(leg, center) * d)
}

// By Pythagoras.
pub proof fn chord_is_in_disc(leg: Segment, center: Spot, radius: Int, n: Int, d: Int) {
  spec slack = Spot { x: leg.x_at(n, d), y: leg.y_at(n, d), scale: d }.slack(radius, center)
  claim chord_slack(leg, center, radius, n, d).sign() == slack.sign()

  (h, k) = (leg.direction(), center.scale)
  (x, y) = (leg.x_at(n, d) * k - center.x * d, leg.y_at(n, d) * k - center.y * d)
  along = n * length_squared(leg) * k - ahead(leg, center) * d
  pythagoras(h.x, h.y, x, y, along, aside(leg, center), d, radius * k)
}

proof fn pythagoras(hx: Int, hy: Int, x: Int, y: Int, along: Int, across: Int, d: Int, r: Int) {
  spec in_chord = (squared(r) * (hx * hx + hy * hy) - squared(across)) * squared(d) - squared(along)
  spec in_disc = squared(r * d) - squared(x) - squared(y)

  require along == hx * x + hy * y, across * d == hy * x - hx * y, hx * hx + hy * hy > 0

  claim in_chord.sign() == in_disc.sign()

  factor_keeps_sign(in_chord, in_disc, hx * hx + hy * hy)
}

pub proof fn factor_keeps_sign(product: Int, n: Int, factor: Int) {
  require factor > 0, product == n * factor
  claim product.sign() == n.sign()
}

// If both ends of a leg are near a segment, so is all of it.
pub proof fn zone_is_convex(leg: Segment, segment: Segment, reach: Meters, at: Fraction) {
  require segment.is_near_point(leg.start, reach), segment.is_near_point(leg.end, reach)
  claim leg.spot(at).is_in_reach(segment, reach)

  (first, last) = (geometry.foot(segment, leg.start, reach), geometry.foot(segment, leg.end, reach))
  (of_first, of_last) = ((at.steps - at.step) * last.steps, at.step * first.steps)
  mul_nonnegative(at.steps - at.step, last.steps)
  mul_nonnegative(at.step, first.steps)
  mul_monotonic(first.step, first.steps, of_first)
  between = Fraction {
    step: first.step * of_first + last.step * of_last,
    steps: first.steps * last.steps * at.steps,
  }

  triangle_inequality(
    gap(segment.spot(first), leg.start.spot(), reach),
    of_first * at.steps,
    gap(segment.spot(last), leg.end.spot(), reach),
    of_last * at.steps,
    gap(segment.spot(between), leg.spot(at), reach),
  )
  slack_is_mutual(segment.spot(between), leg.spot(at), reach)
}

// The way between two spots, and how long it may be, times both their scales.
spec data Gap { x: Int, y: Int, most: Int }

spec fn gap(a: Spot, b: Spot, most: Int) -> Gap {
  Gap {
    x: a.x * b.scale - b.x * a.scale,
    y: a.y * b.scale - b.y * a.scale,
    most: most * a.scale * b.scale,
  }
}

spec fn Gap.fits(self) -> Bool { @most >= 0 and squared(@x) + squared(@y) <= squared(@most) }

proof fn triangle_inequality(a: Gap, m: Int, b: Gap, n: Int, sum: Gap) {
  require a.fits(), b.fits(), m >= 0, n >= 0
  require sum.x == a.x * m + b.x * n,
    sum.y == a.y * m + b.y * n,
    sum.most == a.most * m + b.most * n
  claim sum.fits()

  mul_monotonic(squared(a.x) + squared(a.y), squared(a.most), squared(b.x) + squared(b.y))
  mul_monotonic(squared(b.x) + squared(b.y), squared(b.most), squared(a.most))
  prove squared(a.x * b.x + a.y * b.y) + squared(a.x * b.y - a.y * b.x) <= squared(a.most * b.most)
  smaller_square(a.x * b.x + a.y * b.y, a.most * b.most)
  mul_monotonic(a.x * b.x + a.y * b.y, a.most * b.most, m * n)
}

proof fn smaller_square(a: Int, b: Int) {
  require b >= 0, squared(a) <= squared(b)
  claim a <= b
}

proof fn slack_is_mutual(a: Spot, b: Spot, distance: Int) {
  claim a.slack(distance, b) == b.slack(distance, a)
}
