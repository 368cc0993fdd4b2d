// A slow model of the review, for worlds of any size. It stands at exact fractions of the route and
// looks around, with big integers and no roots, and calls nothing of the program's.
import big { Integer }
import ./angles { Slope }
import ./geometry { Point, Segment }
import ./site { Landing, Repeater }

// `above / below` is a leg's index plus a fraction of that leg. `below` is positive.
pub data Position { above: Integer, below: Integer }

pub fn corner(index: Int) -> Position {
  Position { above: Integer.from_int(index), below: Integer.from_int(1) }
}

fn Position.is_before(self, other: Position) -> Bool {
  @above.mul(other.below).compare(other.above.mul(@below)) < 0
}

data Arrow { x: Integer, y: Integer }

fn arrow(from: Point, to: Point) -> Arrow {
  Arrow { x: Integer.from_int(to.x - from.x), y: Integer.from_int(to.y - from.y) }
}

fn Arrow.times(self, n: Integer) -> Arrow { Arrow { x: @x.mul(n), y: @y.mul(n) } }
fn Arrow.minus(self, other: Arrow) -> Arrow { Arrow { x: @x.sub(other.x), y: @y.sub(other.y) } }
fn Arrow.dot(self, other: Arrow) -> Integer { @x.mul(other.x).add(@y.mul(other.y)) }
fn Arrow.cross(self, other: Arrow) -> Integer { @x.mul(other.y).sub(@y.mul(other.x)) }
fn Arrow.is_zero(self) -> Bool { @x.is_zero() and @y.is_zero() }

// The way from a position of the route to `point`, times `at.below`.
fn way_to(route: [Segment], at: Position, point: Point) -> Arrow {
  index = at.above.div_rem_floor(at.below)?.quotient.to_int() else panic("it's on the route")
  if index == route.size { return arrow(route[index - 1].end, point).times(at.below) }

  leg = route[index]
  walked = arrow(leg.start, leg.end).times(at.above.sub(at.below.mul_int(index)))
  arrow(leg.start, point).times(at.below).minus(walked)
}

// The route's corners, where each leg cuts the line of a segment, and where it's nearest to a
// segment's end. Every meeting starts and ends at one of these, and every least distance is at one.
pub fn landmarks(route: [Segment], line: [Segment]) -> List<Position> {
  var found = List.filled_by(route.size + 1, corner)
  for index, leg in route {
    ours = arrow(leg.start, leg.end)
    for segment in line {
      theirs = arrow(segment.start, segment.end)
      for (above, below) in [
        (arrow(leg.start, segment.start).cross(theirs), ours.cross(theirs)),
        (arrow(leg.start, segment.start).dot(ours), ours.dot(ours)),
        (arrow(leg.start, segment.end).dot(ours), ours.dot(ours)),
      ] {
        if above.sign() == below.sign() and above.abs().compare(below.abs()) < 0 {
          found.push(Position { above: above.add(below.mul_int(index)).abs(), below: below.abs() })
        }
      }
    }
  }

  found
}

// The positions in order, each once, and with another between each two.
pub fn walk(take positions: List<Position>) -> List<Position> {
  positions.sort_with((a, b) => a.is_before(b))

  var steps = List<Position>()
  for next in positions {
    if steps.last() is some(last) {
      if not last.is_before(next) { continue }
      steps.push(Position { above: last.above.add(next.above), below: last.below.add(next.below) })
    }

    steps.push(next)
  }

  steps
}

// 1 if the route is less than `meters` from the line here, 0 if just that far, and -1 if further.
pub fn depth_near(route: [Segment], at: Position, line: [Segment], meters: Int) -> Int {
  limit = at.below.mul_int(meters).pow(2)
  var deepest = -1
  for segment in line {
    (a, b) = (way_to(route, at, segment.start), way_to(route, at, segment.end))
    along = arrow(segment.start, segment.end)
    deepest = max(deepest, max(limit.compare(a.dot(a)), limit.compare(b.dot(b))))
    if a.dot(along).sign() != b.dot(along).sign() {
      deepest = max(deepest, limit.mul(along.dot(along)).compare(a.cross(along).pow(2)))
    }
  }

  deepest
}

fn is_on(route: [Segment], at: Position, line: [Segment]) -> Bool {
  depth_near(route, at, line, 0) == 0
}

// From inside, a ray to the east cuts the outline an odd number of times.
pub fn is_inside(route: [Segment], at: Position, outline: [Segment]) -> Bool {
  cuts = outline.count(edge => {
    (a, b) = (way_to(route, at, edge.start), way_to(route, at, edge.end))
    a.y.negative != b.y.negative and a.cross(b).negative == b.y.negative
  })

  cuts % 2 == 1 or is_on(route, at, outline)
}

// 1 if the lines of two arrows meet more steeply than `limit`, 0 if just so steeply, and else -1.
fn steepness(a: Arrow, b: Arrow, limit: Slope) -> Int {
  a.cross(b).abs().mul_int(limit.run).compare(a.dot(b).abs().mul_int(limit.rise))
}

pub fn is_sharp(before: Segment, after: Segment, limit: Slope) -> Bool {
  (a, b) = (arrow(before.start, before.end), arrow(after.start, after.end))
  a.dot(b).negative or steepness(a, b, limit) > 0
}

pub data Meeting { first: Position, last: Position, verdict: Text }

pub fn meetings(
  route: [Segment],
  cable: [Segment],
  repeaters: [Repeater],
  limit: Slope,
) -> List<Meeting> {
  walk(landmarks(route, cable))
    .chunks_by(at => is_on(route, at, cable))
    .filter(run => is_on(route, run[0], cable))
    .map(run => Meeting {
      first: run[0],
      last: run[run.size - 1],
      verdict: if run.size > 1 {
        "overlap"
      } else {
        verdict_at(route, run[0], cable, repeaters, limit)
      },
    })
}

// The route crosses if its two arms and the cable's alternate around the spot.
pub fn verdict_at(
  route: [Segment],
  at: Position,
  cable: [Segment],
  repeaters: [Repeater],
  limit: Slope,
) -> Text {
  var ours = List<Arrow>()
  for index, leg in route {
    (start, end) = (corner(index), corner(index + 1))
    if start.is_before(at) and not end.is_before(at) { ours.push(arrow(leg.end, leg.start)) }
    if at.is_before(end) and not at.is_before(start) { ours.push(arrow(leg.start, leg.end)) }
  }

  [back, ahead] = ours else return "touch"
  ends = [cable[0].start, cable[cable.size - 1].end]
  if ends.any(end => way_to(route, at, end).is_zero()) { return "touch" }

  var theirs = cable
    .filter(segment => is_on(route, at, [segment]))
    .flat_map(segment => [segment.start, segment.end].map(end => way_to(route, at, end)))
    .filter(arm => not arm.is_zero())
  for pair in theirs.chunks(2) {
    if pair.count(arm => is_counterclockwise(back, arm, ahead)) != 1 { return "touch" }
  }

  for index in 0..route.size {
    if not at.is_before(corner(index)) and not corner(index + 1).is_before(at) {
      ours.append(added_legs(route, at, route, index))
    }
  }

  for index, segment in cable {
    if is_on(route, at, [segment]) { theirs.append(added_legs(route, at, cable, index)) }
  }

  is_steep = theirs.all(arm => ours.all(our_arm => steepness(arm, our_arm, limit) >= 0))
  if not is_steep { return "shallow" }

  too_near =
    repeaters.filter(repeater => is_nearer_than(route, at, repeater.point, repeater.spacing))
  if too_near.is_empty() { return "steep" }

  var meters = 0
  for bit in reverse 0..30 {
    further = meters + (1 << bit)
    if not too_near.any(near => is_nearer_than(route, at, near.point, further)) { meters = further }
  }

  "{meters} m from a repeater of"
}

// Follows a line each way from a crossing that's on its segment number `index`.
fn added_legs(route: [Segment], at: Position, line: [Segment], index: Int) -> List<Arrow> {
  back = line[..index + 1].reversed().map(segment => segment.start)
  ahead = line[index..].map(segment => segment.end)
  [back, ahead].filter_map(points => {
    next = points[0]
    if way_to(route, at, next).is_zero() or not is_nearer_than(route, at, next, 100) { return none }
    arrow(next, try points.first_where(point => not is_nearer_than(route, at, point, 100)))
  })
}

fn is_nearer_than(route: [Segment], at: Position, point: Point, meters: Int) -> Bool {
  way = way_to(route, at, point)
  way.dot(way).compare(at.below.mul_int(meters).pow(2)) < 0
}

// Three turns that go once around have at most one among them that's a half turn or more.
fn is_counterclockwise(a: Arrow, b: Arrow, c: Arrow) -> Bool {
  [a.cross(b), b.cross(c), c.cross(a)].count(turn => turn.sign() > 0) >= 2
}

// 1 inside an exempt stretch, 0 on the rim of its circle or at the corner that ends it, and -1
// where the route isn't exempt.
pub fn depth_exempt(
  route: [Segment],
  at: Position,
  met: [Meeting],
  radius: Int,
  max_bend: Slope,
) -> Int {
  var deepest = -1
  for crossing in met.filter(meeting => meeting.verdict == "steep") {
    center = crossing.first
    has_left_circle = List.filled_by(route.size + 1, corner)
      .filter(between => between.is_before(at) != between.is_before(center))
      .any(between => depth_in_circle(route, between, center, radius) < 0)
    if not has_left_circle {
      on_heading = depth_on_heading(route, at, center, max_bend)
      deepest = max(deepest, min(depth_in_circle(route, at, center, radius), on_heading))
    }
  }

  deepest
}

// Coming from `center`, this is 1 before the first corner beyond which the route heads more than
// `limit` away from how it set out, 0 at that corner, and -1 after it.
fn depth_on_heading(route: [Segment], at: Position, center: Position, limit: Slope) -> Int {
  way = if center.is_before(at) { 1 } else { -1 }
  corners = List.filled_by(route.size + 1, i => i)
  ahead = if way > 0 {
    corners.filter(i => center.is_before(corner(i)))
  } else {
    corners.filter(i => corner(i).is_before(center)).reversed()
  }

  legs = ahead.map(i => route[min(i, i - way)])
  turned = legs.find_where(leg => is_sharp(legs[0], leg, limit)) else return 1
  way * at.below.mul_int(ahead[turned - 1]).compare(at.above)
}

fn depth_in_circle(route: [Segment], at: Position, center: Position, radius: Int) -> Int {
  home = route[0].start
  gap = way_to(route, at, home)
    .times(center.below)
    .minus(way_to(route, center, home).times(at.below))
  at.below.mul(center.below).mul_int(radius).pow(2).compare(gap.dot(gap))
}

pub fn shares_landing(
  route: [Segment],
  met: Meeting,
  cable: [Segment],
  landings: [Landing],
) -> Bool {
  at = met.first
  met.verdict == "touch"
    and not (corner(0).is_before(at) and at.is_before(corner(route.size)))
    and [cable[0].start, cable[cable.size - 1].end].any(end => way_to(route, at, end).is_zero())
    and landings.any(landing => is_inside(route, at, landing.outline))
}

// For each step, 1 on a shore end that's further from the cable than its landing's spacing, 0 if
// it's just that far or the shore end stops there, and else -1. The steps have to be a `walk` that
// has each outline's landmarks.
pub fn depths_eased(
  route: [Segment],
  steps: [Position],
  cable: [Segment],
  landings: [Landing],
) -> List<Int> {
  var depths = List.filled(steps.size, -1)
  for landing in landings {
    if not [0, cable.size].any(end => is_inside(cable, corner(end), landing.outline)) { continue }

    for (end, way) in [(0, 1), (steps.size - 1, -1)] {
      var i = end
      while 0 <= i < steps.size and is_inside(route, steps[i], landing.outline) {
        room = -depth_near(route, steps[i], cable, landing.cable_spacing)
        leaves = steps.get(i + way) is some(next) and not is_inside(route, next, landing.outline)
        depths[i] = max(depths[i], if leaves { min(room, 0) } else { room })
        i += way
      }
    }
  }

  depths
}

// `point` is the route's place between these close positions, to the nearest meter. If both its
// coordinates are exact halves, one may be rounded toward each position.
pub fn rounds_to(route: [Segment], around: [Position], point: Point) -> Bool {
  around.any(at => way_to(route, at, point).x.abs().mul_int(2).compare(at.below) <= 0)
    and around.any(at => way_to(route, at, point).y.abs().mul_int(2).compare(at.below) <= 0)
}

// Each corner is on two edges, and every other position on one.
pub fn is_simple(outline: [Segment]) -> Bool {
  walk(landmarks(outline, outline)).all(at => {
    is_corner = at.above.div_rem_floor(at.below) is some(division) and division.remainder.is_zero()
    outline.count(edge => is_on(outline, at, [edge])) == if is_corner { 2 } else { 1 }
  })
}
