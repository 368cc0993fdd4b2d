// Points and straight segments on a flat grid of whole meters. Every test here is exact.
//
// Throughout the program, "near" means less than a distance away, and "in reach" means at most that
// far. The difference decides verdicts, since a distance that's exactly at its limit passes.
part proofs/geometry

import ./numbers { Ratio }
import ./zones

// Far more than any map projection needs, and small enough that a cross product fits in an Int.
pub const max_meters = 1_000_000_000

pub type Coordinate = Int where -max_meters <= it <= max_meters
pub type Meters = Int where 0 <= it <= max_meters
pub type Offset = Int where -2 * max_meters <= it <= 2 * max_meters

pub data Point { x: Coordinate, y: Coordinate }
pub data Vector { x: Offset, y: Offset }
pub data Segment { start: Point, end: Point } where start != end

pub fn Point.to(self, other: Point) -> Vector { Vector { x: other.x - @x, y: other.y - @y } }

pub fn Vector.is_zero(self) -> Bool { @x == 0 and @y == 0 }

pub fn dot(a: Vector, b: Vector) -> Int { a.x * b.x + a.y * b.y }

// Positive if `b` points to the left of `a`, negative if to its right, and 0 if they're parallel.
pub fn cross(a: Vector, b: Vector) -> Int { a.x * b.y - a.y * b.x }

pub fn Segment.direction(self) -> Vector { @start.to(@end) }

// The part of a segment from `first / scale` to `last / scale` of the way along it.
pub data Part { first: Int, last: Int, scale: Int } where 0 <= first <= last <= scale and scale > 0

// One exact place on a segment, `step / scale` of the way along it.
pub data Place { step: Int, scale: Int } where 0 <= step <= scale and scale > 0

pub fn Part.start(self) -> Place { Place { step: @first, scale: @scale } }

pub fn Place.is_leg_start(self) -> Bool { @step == 0 }

pub fn Place.is_leg_end(self) -> Bool { @step == @scale }

pub spec fn Place.ratio(self) -> Ratio { Ratio { above: @step, below: @scale } }

pub spec fn Place.is_at(self, along: Ratio) -> Bool { along.equals(@ratio()) }

// Returns the part of this segment that lies on `other`, ends included.
pub fn Segment.shared_with(self, other: Segment) -> Part? {
  heading = @direction()
  turn = cross(heading, other.direction())
  if turn == 0 { return @shared_with_parallel(other) }

  gap = @start.to(other.start)
  scale = turn.abs()
  along_self = cross(gap, other.direction()) * turn.sign()
  along_other = cross(gap, heading) * turn.sign()
  if not (0 <= along_self <= scale and 0 <= along_other <= scale) { return none }
  Part { first: along_self, last: along_self, scale }
}

fn Segment.shared_with_parallel(self, other: Segment) -> Part? {
  heading = @direction()
  if cross(heading, @start.to(other.start)) != 0 { return none }

  scale = dot(heading, heading)
  at_start = dot(heading, @start.to(other.start))
  at_end = dot(heading, @start.to(other.end))
  first = max(min(at_start, at_end), 0)
  last = min(max(at_start, at_end), scale)
  if first > last { return none }
  Part { first, last, scale }
}

// Returns true if some point of this segment is less than `distance` from `point`.
pub fn Segment.is_near_point(self, point: Point, distance: Meters) -> Bool {
  @slack(point, distance) > 0
}

// The same, or exactly `distance`.
pub fn Segment.is_in_reach_of(self, point: Point, distance: Meters) -> Bool {
  claim if result { point.spot().is_in_reach(self, distance) }

  proof zones.zone_is_what_is_near(point.spot(), self, distance)
  @box_gap(point, point) <= distance and @slack(point, distance) >= 0
}

// Positive if `point` is less than `distance` from this segment, and 0 if it's exactly that far.
fn Segment.slack(self, point: Point, distance: Meters) -> i128 {
  heading = @direction()
  from_start = @start.to(point)
  from_end = @end.to(point)
  limit = distance * distance
  if dot(heading, from_start) <= 0 { return limit - dot(from_start, from_start) }
  if dot(heading, from_end) >= 0 { return limit - dot(from_end, from_end) }

  aside = i128(cross(heading, from_start))
  i128(limit) * dot(heading, heading) - aside * aside
}

// Returns true if some point of this segment is less than `distance` from some point of `other`.
pub fn Segment.is_near(self, other: Segment, distance: Meters) -> Bool {
  if @box_gap(other.start, other.end) >= distance { return false }

  @is_near_point(other.start, distance)
    or @is_near_point(other.end, distance)
    or other.is_near_point(@start, distance)
    or other.is_near_point(@end, distance)
    or (distance > 0 and @shared_with(other) is not none)
}

// The gap between this segment's bounding box and that of two points, along the axis where it's
// wider. Most pairs are far apart, and this shows it without multiplying.
pub fn Segment.box_gap(self, a: Point, b: Point) -> Int {
  max(range_gap(@start.x, @end.x, a.x, b.x), range_gap(@start.y, @end.y, a.y, b.y))
}

fn range_gap(a1: Coordinate, a2: Coordinate, b1: Coordinate, b2: Coordinate) -> Int {
  max(min(b1, b2) - max(a1, a2), min(a1, a2) - max(b1, b2))
}

// Segments that each start where the one before ends.
pub type Polyline = List<Segment>
  where it.size > 0 and every i in 1..it.size { it[i - 1].end == it[i].start }

// Joins the points in order. A point that repeats the one before it adds nothing. Returns none if
// there aren't two different points.
pub fn join(points: [Point]) -> Polyline? {
  var segments = List<Segment>()
  for i in 1..points.size {
    if points[i - 1] != points[i] {
      segments.push(Segment { start: points[i - 1], end: points[i] })
    }
  }

  if segments.is_empty() { return none }
  segments
}

pub spec fn is_point_of(line: [Segment], point: Point) -> Bool {
  any leg in line { leg.start == point or leg.end == point }
}

pub fn points_of(line: Polyline) -> List<Point> {
  claim every point: Point { result.has(point) == is_point_of(line, point) }

  [line[0].start] + line.map(leg => leg.end)
}

pub fn ends(line: Polyline) -> [Point; 2] { [line[0].start, line[line.size - 1].end] }

// Returns true if a point is inside a closed outline, or on it. From inside, a ray to the east cuts
// the outline an odd number of times.
pub fn encloses(outline: Polyline, point: Point) -> Bool {
  var is_inside = false
  for edge in outline {
    side = cross(edge.direction(), edge.start.to(point))
    if side == 0 and edge.box_gap(point, point) <= 0 { return true }

    ends_above = edge.end.y > point.y
    if (edge.start.y > point.y) != ends_above and (side > 0) == ends_above {
      is_inside = not is_inside
    }
  }

  is_inside
}

// Returns true if a closed outline's edges meet only their two neighbors, and only at the corners.
pub fn is_simple(outline: Polyline) -> Bool {
  for i, edge in outline {
    for j in i + 1..outline.size {
      part = edge.shared_with(outline[j]) else continue
      are_neighbors = j == i + 1 or (i == 0 and j == outline.size - 1)
      if not are_neighbors or part.first < part.last { return false }
    }
  }

  true
}

// The coordinates of the point `step / steps` of the way along a segment, times `steps`.
pub spec fn Segment.x_at(self, step: Int, steps: Int) -> Int {
  @start.x * steps + (@end.x - @start.x) * step
}

pub spec fn Segment.y_at(self, step: Int, steps: Int) -> Int {
  @start.y * steps + (@end.y - @start.y) * step
}

// If two segments have a point in common, at any fraction of their lengths, it's found.
pub proof fn no_meeting_is_missed(a: Segment, b: Segment, on_a: Int, on_b: Int, steps: Int) {
  require steps > 0, 0 <= on_a <= steps, 0 <= on_b <= steps
  require a.x_at(on_a, steps) == b.x_at(on_b, steps), a.y_at(on_a, steps) == b.y_at(on_b, steps)
  claim a.shared_with(b) is some(part)
    and part.first * steps <= on_a * part.scale <= part.last * steps

  (h, e, gap) = (a.direction(), b.direction(), a.start.to(b.start))
  fraction_of_whole(cross(gap, e), cross(h, e), on_a, steps)
  fraction_of_whole(cross(gap, h), cross(h, e), on_b, steps)
  within_both_ranges(dot(h, h), dot(h, gap), dot(h, a.start.to(b.end)), on_a, on_b, steps)
}

// If any point of a segment is less than `distance` from `point`, the segment counts as near it.
pub proof fn no_near_point_is_missed(
  a: Segment,
  point: Point,
  distance: Meters,
  step: Int,
  steps: Int,
) {
  require steps > 0, 0 <= step <= steps
  require squared(a.x_at(step, steps) - point.x * steps)
      + squared(a.y_at(step, steps) - point.y * steps)
    < squared(distance * steps)
  claim a.is_near_point(point, distance)

  (h, from_start, from_end) = (a.direction(), a.start.to(point), a.end.to(point))
  end_is_nearest(h.x, h.y, from_start.x, from_start.y, distance, step, steps)
  end_is_nearest(-h.x, -h.y, from_end.x, from_end.y, distance, steps - step, steps)
  line_is_nearest(h.x, h.y, from_start.x, from_start.y, distance, step, steps)
}

// How far along a segment a point is. The two numbers can be of any size.
pub spec data Fraction { step: Int, steps: Int } where steps > 0 and 0 <= step <= steps

pub spec fn Part.has(self, at: Fraction) -> Bool {
  @first * at.steps <= at.step * @scale <= @last * at.steps
}

// The point (x / scale, y / scale), which needn't be at whole meters.
pub spec data Spot { x: Int, y: Int, scale: Int }

pub spec fn Point.spot(self) -> Spot { Spot { x: @x, y: @y, scale: 1 } }

pub spec fn Segment.spot(self, at: Fraction) -> Spot {
  Spot { x: @x_at(at.step, at.steps), y: @y_at(at.step, at.steps), scale: at.steps }
}

pub spec fn Spot.is_at(self, other: Spot) -> Bool {
  @x * other.scale == other.x * @scale and @y * other.scale == other.y * @scale
}

// Positive if two spots are less than `distance` apart, and 0 if they're exactly that far apart.
pub spec fn Spot.slack(self, distance: Int, other: Spot) -> Int {
  squared(distance * @scale * other.scale)
    - squared(@x * other.scale - other.x * @scale)
    - squared(@y * other.scale - other.y * @scale)
}

pub spec fn Spot.is_nearer_than(self, distance: Int, other: Spot) -> Bool {
  @slack(distance, other) > 0
}

pub spec fn Spot.is_on(self, segment: Segment) -> Bool {
  any at: Fraction { @is_at(segment.spot(at)) }
}

pub spec fn Spot.is_near(self, segment: Segment, distance: Int) -> Bool {
  any at: Fraction { @is_nearer_than(distance, segment.spot(at)) }
}

// It's near, or exactly `distance` away.
pub spec fn Spot.is_in_reach(self, segment: Segment, distance: Int) -> Bool {
  any at: Fraction { @slack(distance, segment.spot(at)) >= 0 }
}

// The shared part has the points of `a` that are on `b`, and no others.
pub proof fn meetings_are_exact(a: Segment, b: Segment, at: Fraction) {
  claim (a.shared_with(b) is some(part) and part.has(at)) == a.spot(at).is_on(b)

  prove every on_b: Fraction {
    if a.spot(at).is_at(b.spot(on_b)) { a.shared_with(b) is some(part) and part.has(at) }
  } by {
    common_point_is_shared(a, b, at, on_b)
  }

  if a.shared_with(b) is some(part) and part.has(at) { shared_point_is_common(a, b, at) }
}

pub proof fn overlap_is_mutual(a: Segment, b: Segment) {
  claim if a.shared_with(b) is some(ours) and b.shared_with(a) is some(theirs) {
    ours.first < ours.last or theirs.first == theirs.last
  }

  (h, e, gap) = (a.direction(), b.direction(), a.start.to(b.start))
  if cross(h, e) == 0 {
    ranges_overlap_both_ways(dot(h, h), dot(e, e), dot(h, e), dot(h, gap), dot(e, gap))
  }
}

// Two segments count as near just if a point of one is less than `distance` from a point of the
// other.
pub proof fn nearness_is_exact(a: Segment, b: Segment, distance: Meters) {
  claim a.is_near(b, distance) == any at: Fraction { a.spot(at).is_near(b, distance) }

  prove every at: Fraction {
    if a.spot(at).is_near(b, distance) { a.is_near(b, distance) }
  } by {
    prove every on_b: Fraction {
      if a.spot(at).is_nearer_than(distance, b.spot(on_b)) { a.is_near(b, distance) }
    } by {
      near_pair_is_found(a, b, distance, at, on_b)
    }
  }

  if a.is_near(b, distance) { near_pair_exists(a, b, distance) }
}

pub spec fn squared(n: Int) -> Int {
  claim result >= 0

  n * n
}
