// The algebra behind geometry's claims.
part of geometry

// A fraction n / d of `whole` lies between 0 and `whole`.
proof fn fraction_of_whole(part: Int, whole: Int, n: Int, d: Int) {
  require d > 0, 0 <= n <= d, part * d == whole * n
  claim min(whole, 0) <= part <= max(whole, 0)
}

// A value that's n / d of the way from 0 to `scale`, and m / d of the way from `at_start` to
// `at_end`, is where those two ranges overlap.
proof fn within_both_ranges(scale: Int, at_start: Int, at_end: Int, n: Int, m: Int, d: Int) {
  require scale >= 0, d > 0, 0 <= n <= d, 0 <= m <= d
  require scale * n == at_start * d + (at_end - at_start) * m
  claim max(min(at_start, at_end), 0) * d <= n * scale <= min(max(at_start, at_end), scale) * d
  claim max(min(at_start, at_end), 0) <= min(max(at_start, at_end), scale)
}

// The point (vx, vy) is behind an end, so it's at least as near to that end as to the rest.
pub proof fn end_is_nearest(hx: Int, hy: Int, vx: Int, vy: Int, r: Int, n: Int, d: Int) {
  require d > 0, n >= 0, squared(hx * n - vx * d) + squared(hy * n - vy * d) < squared(r * d)
  claim if hx * vx + hy * vy <= 0 { vx * vx + vy * vy < r * r }

  if hx * vx + hy * vy <= 0 {
    mul_nonnegative(n * d, -(hx * vx + hy * vy))
    prove squared(hx * n) + squared(hy * n) >= 0
  }
}

// A point is at least as near to a line as to any point on it.
pub proof fn line_is_nearest(hx: Int, hy: Int, vx: Int, vy: Int, r: Int, n: Int, d: Int) {
  require d > 0, hx != 0 or hy != 0
  require squared(hx * n - vx * d) + squared(hy * n - vy * d) < squared(r * d)
  claim squared(hx * vy - hy * vx) < r * r * (hx * hx + hy * hy)

  qx = hx * n - vx * d
  qy = hy * n - vy * d
  length_squared = hx * hx + hy * hy
  scale_strictly(squared(qx) + squared(qy), squared(r * d), length_squared)
  prove (squared(qx) + squared(qy)) * length_squared
    == squared(hx * qx + hy * qy) + squared(hx * vy - hy * vx) * (d * d)
}

proof fn scale_strictly(a: Int, b: Int, factor: Int) {
  require a < b, factor > 0
  claim a * factor < b * factor
}

proof fn common_point_is_shared(a: Segment, b: Segment, on_a: Fraction, on_b: Fraction) {
  require a.spot(on_a).is_at(b.spot(on_b))
  claim a.shared_with(b) is some(part) and part.has(on_a)

  no_meeting_is_missed(
    a,
    b,
    on_a.step * on_b.steps,
    on_b.step * on_a.steps,
    on_a.steps * on_b.steps,
  )
}

proof fn shared_point_is_common(a: Segment, b: Segment, at: Fraction) {
  require a.shared_with(b) is some(part) and part.has(at)
  claim a.spot(at).is_on(b)

  (h, e, gap) = (a.direction(), b.direction(), a.start.to(b.start))
  (n, d) = (at.step, at.steps)
  turn = cross(h, e)
  if turn != 0 {
    prove cross(gap, e) * d == n * turn
    lies_on(a, at, b, cross(gap, h), turn)
  } else {
    (at_start, at_end) = (dot(h, gap), dot(h, a.start.to(b.end)))
    between_ends(dot(h, h), at_start, at_end, n * dot(h, h), d)
    lines_coincide(h.x, h.y, e.x, e.y, gap.x, gap.y, n, d)
    lies_on(a, at, b, n * dot(h, h) - at_start * d, dot(h, e) * d)
  }
}

// Each number is the dot product of two of h, e and g, where h and e are parallel.
proof fn ranges_overlap_both_ways(hh: Int, ee: Int, he: Int, hg: Int, eg: Int) {
  require hh > 0, ee > 0, eg * hh == hg * he, ee * hh == he * he
  claim if max(min(-eg, he - eg), 0) < min(max(-eg, he - eg), ee) {
    max(min(hg, hg + he), 0) < min(max(hg, hg + he), hh)
  }
}

proof fn between_ends(scale: Int, at_start: Int, at_end: Int, value: Int, d: Int) {
  require d > 0
  require max(min(at_start, at_end), 0) * d <= value <= min(max(at_start, at_end), scale) * d
  claim min(at_start * d, at_end * d) <= value <= max(at_start * d, at_end * d)
}

// The point `at` of `a` is `m / k` of the way along `b`, where those two may both be negative.
proof fn lies_on(a: Segment, at: Fraction, b: Segment, m: Int, k: Int) {
  require k != 0, min(k, 0) <= m <= max(k, 0)
  require a.x_at(at.step, at.steps) * k == b.x_at(m, k) * at.steps
  require a.y_at(at.step, at.steps) * k == b.y_at(m, k) * at.steps
  claim a.spot(at).is_on(b)

  // A fraction has a positive number of steps, so both signs may have to change.
  if k > 0 {
    prove a.spot(at).is_at(b.spot(Fraction { step: m, steps: k }))
  } else {
    prove a.spot(at).is_at(b.spot(Fraction { step: -m, steps: -k }))
  }
}

proof fn lines_coincide(hx: Int, hy: Int, ex: Int, ey: Int, gx: Int, gy: Int, n: Int, d: Int) {
  spec m = n * (hx * hx + hy * hy) - (hx * gx + hy * gy) * d
  spec k = (hx * ex + hy * ey) * d

  require hx != 0 or hy != 0, ex != 0 or ey != 0, d > 0, hx * ey == hy * ex, hx * gy == hy * gx

  claim k != 0, (hx * n - gx * d) * k == ex * m * d, (hy * n - gy * d) * k == ey * m * d
}

// `is_nearer_than`, for the points `n / d` of the way along `a` and `m / d` of the way along `b`.
spec fn are_nearer_than(a: Segment, b: Segment, distance: Int, n: Int, m: Int, d: Int) -> Bool {
  squared(a.x_at(n, d) - b.x_at(m, d)) + squared(a.y_at(n, d) - b.y_at(m, d))
    < squared(distance * d)
}

spec fn has_near_end(a: Segment, b: Segment, distance: Meters) -> Bool {
  a.is_near_point(b.start, distance)
    or a.is_near_point(b.end, distance)
    or b.is_near_point(a.start, distance)
    or b.is_near_point(a.end, distance)
}

proof fn near_pair_is_found(
  a: Segment,
  b: Segment,
  distance: Meters,
  on_a: Fraction,
  on_b: Fraction,
) {
  require a.spot(on_a).is_nearer_than(distance, b.spot(on_b))
  claim a.is_near(b, distance)

  (n, m, d) = (on_a.step * on_b.steps, on_b.step * on_a.steps, on_a.steps * on_b.steps)
  boxes_are_near(a, b, distance, n, m, d)
  if a.shared_with(b) is none { apart_segments_have_near_end(a, b, distance, n, m, d) }
}

proof fn boxes_are_near(a: Segment, b: Segment, distance: Meters, n: Int, m: Int, d: Int) {
  require d > 0, 0 <= n <= d, 0 <= m <= d, are_nearer_than(a, b, distance, n, m, d)
  claim a.box_gap(b.start, b.end) < distance

  ranges_are_near(a.start.x, a.end.x, b.start.x, b.end.x, distance, n, m, d)
  ranges_are_near(a.start.y, a.end.y, b.start.y, b.end.y, distance, n, m, d)
}

proof fn ranges_are_near(a1: Int, a2: Int, b1: Int, b2: Int, r: Int, n: Int, m: Int, d: Int) {
  spec gap = a1 * d + (a2 - a1) * n - (b1 * d + (b2 - b1) * m)

  require r >= 0, d > 0, 0 <= n <= d, 0 <= m <= d, squared(gap) < squared(r * d)

  claim min(b1, b2) - max(a1, a2) < r, min(a1, a2) - max(b1, b2) < r

  root_order(gap, r * d)
  prove min(a1, a2) * d <= a1 * d + (a2 - a1) * n <= max(a1, a2) * d
}

proof fn root_order(a: Int, b: Int) {
  require b >= 0, squared(a) < squared(b)
  claim -b < a < b
}

// Segments that don't meet are nearest at an end of one of them. To get there, two points slide
// toward the place where the lines cut, or side by side if the lines are parallel.
proof fn apart_segments_have_near_end(
  a: Segment,
  b: Segment,
  distance: Meters,
  n: Int,
  m: Int,
  d: Int,
) {
  require d > 0, 0 <= n <= d, 0 <= m <= d, are_nearer_than(a, b, distance, n, m, d)
  require a.shared_with(b) is none
  claim has_near_end(a, b, distance)

  (h, e, gap) = (a.direction(), b.direction(), a.start.to(b.start))
  if n == 0 or n == d or m == 0 or m == d {
    end_is_found(a, b, distance, n, m, d)
  } else if cross(h, e) > 0 {
    slide(a, b, distance, n, m, d, cross(gap, e), cross(gap, h), cross(h, e))
  } else if cross(h, e) < 0 {
    slide(a, b, distance, n, m, d, -cross(gap, e), -cross(gap, h), -cross(h, e))
  } else {
    slide(a, b, distance, n, m, d, dot(h, e), dot(h, h), 0)
  }
}

proof fn end_is_found(a: Segment, b: Segment, distance: Meters, n: Int, m: Int, d: Int) {
  require d > 0, 0 <= n <= d, 0 <= m <= d, are_nearer_than(a, b, distance, n, m, d)
  require n == 0 or n == d or m == 0 or m == d
  claim has_near_end(a, b, distance)

  if n == 0 { no_near_point_is_missed(b, a.start, distance, m, d) }
  if n == d { no_near_point_is_missed(b, a.end, distance, m, d) }
  if m == 0 { no_near_point_is_missed(a, b.start, distance, n, d) }
  if m == d { no_near_point_is_missed(a, b.end, distance, n, d) }
}

proof fn slide(
  a: Segment,
  b: Segment,
  distance: Meters,
  n: Int,
  m: Int,
  d: Int,
  to_n: Int,
  to_m: Int,
  to_d: Int,
) {
  require 0 < n < d, 0 < m < d, are_nearer_than(a, b, distance, n, m, d)
  require to_d >= 0, not (0 <= to_n <= to_d and 0 <= to_m <= to_d)
  require a.x_at(to_n, to_d) == b.x_at(to_m, to_d), a.y_at(to_n, to_d) == b.y_at(to_m, to_d)
  claim has_near_end(a, b, distance)

  (a_start, a_end) = (Margin { now: n, goal: to_n }, Margin { now: d - n, goal: to_d - to_n })
  (b_start, b_end) = (Margin { now: m, goal: to_m }, Margin { now: d - m, goal: to_d - to_m })
  first = first_used_up(a_start, a_end, b_start, b_end)
  (stay, go) = (-first.goal, first.now)
  prove stay > 0
  (end_n, end_m, end_d) = (n * stay + to_n * go, m * stay + to_m * go, d * stay + to_d * go)
  (x, y) = (a.x_at(n, d) - b.x_at(m, d), a.y_at(n, d) - b.y_at(m, d))
  (end_x, end_y) =
    (a.x_at(end_n, end_d) - b.x_at(end_m, end_d), a.y_at(end_n, end_d) - b.y_at(end_m, end_d))
  stays_near(x, y, d, end_x, end_y, end_d, stay, distance)
  end_is_found(a, b, distance, end_n, end_m, end_d)
}

// How far a sliding point is from an end of its segment, now and at its goal.
spec data Margin { now: Int, goal: Int } where now > 0

spec fn Margin.is_used_up_by(self, other: Margin) -> Bool { @goal * other.now <= other.goal * @now }

spec fn first_used_up(a: Margin, b: Margin, c: Margin, d: Margin) -> Margin {
  opaque

  claim result == a or result == b or result == c or result == d
  claim result.is_used_up_by(a),
    result.is_used_up_by(b),
    result.is_used_up_by(c),
    result.is_used_up_by(d)

  left = if a.is_used_up_by(b) { a } else { b }
  right = if c.is_used_up_by(d) { c } else { d }
  if left.is_used_up_by(right) { left } else { right }
}

proof fn stays_near(x: Int, y: Int, d: Int, end_x: Int, end_y: Int, end_d: Int, k: Int, r: Int) {
  require squared(x) + squared(y) < squared(r * d), d > 0, k > 0, r >= 0
  require end_x == x * k, end_y == y * k, end_d >= d * k
  claim end_d > 0, squared(end_x) + squared(end_y) < squared(r * end_d)

  scale_strictly(squared(x) + squared(y), squared(r * d), k * k)
  mul_monotonic(squared(d * k), squared(end_d), r * r)
}

spec fn has_near_pair(a: Segment, b: Segment, distance: Int) -> Bool {
  any at: Fraction { a.spot(at).is_near(b, distance) }
}

proof fn near_pair_exists(a: Segment, b: Segment, distance: Meters) {
  require a.is_near(b, distance)
  claim has_near_pair(a, b, distance)

  (start, end) = (Fraction { step: 0, steps: 1 }, Fraction { step: 1, steps: 1 })
  if a.is_near_point(b.start, distance) {
    near_end_is_near_pair(a, b, distance, b.start, start)
  } else if a.is_near_point(b.end, distance) {
    near_end_is_near_pair(a, b, distance, b.end, end)
  } else if b.is_near_point(a.start, distance) {
    near_end_is_near_pair(b, a, distance, a.start, start)
  } else if b.is_near_point(a.end, distance) {
    near_end_is_near_pair(b, a, distance, a.end, end)
  } else if a.shared_with(b) is some(part) {
    at = Fraction { step: part.first, steps: part.scale }
    shared_point_is_common(a, b, at)
    on_is_near(a.spot(at), b, distance)
  }
}

proof fn on_is_near(spot: Spot, b: Segment, distance: Int) {
  require spot.is_on(b), spot.scale > 0, distance > 0
  claim spot.is_near(b, distance)
}

proof fn near_end_is_near_pair(
  a: Segment,
  b: Segment,
  distance: Meters,
  end: Point,
  on_b: Fraction,
) {
  require a.is_near_point(end, distance), b.spot(on_b) == end.spot()
  claim has_near_pair(a, b, distance), has_near_pair(b, a, distance)

  on_a = foot(a, end, distance)
  prove b.spot(on_b).is_nearer_than(distance, a.spot(on_a)), b.spot(on_b).is_near(a, distance)
}

// The point of `a` that's nearest to `point`.
pub spec fn foot(a: Segment, point: Point, distance: Meters) -> Fraction {
  opaque

  require a.is_near_point(point, distance)
  claim a.spot(result).is_nearer_than(distance, point.spot())

  (h, v) = (a.direction(), a.start.to(point))
  if dot(h, v) <= 0 { return Fraction { step: 0, steps: 1 } }
  if dot(h, v) >= dot(h, h) { return Fraction { step: 1, steps: 1 } }
  at = Fraction { step: dot(h, v), steps: dot(h, h) }
  proof foot_is_near(h.x, h.y, cross(h, v), distance, a.spot(at), point)
  at
}

proof fn foot_is_near(hx: Int, hy: Int, aside: Int, r: Int, spot: Spot, point: Point) {
  spec d = spot.scale

  require d == hx * hx + hy * hy, d > 0, aside * aside < r * r * d
  require spot.x == point.x * d + hy * aside, spot.y == point.y * d - hx * aside

  claim spot.is_nearer_than(r, point.spot())

  scale_strictly(aside * aside, r * r * d, d)
}
