// Finds the places where a route meets a cable, and how it meets it there.
import ./angles { Angle, Slope }
import ./geometry { Part, Polyline, Vector, cross }
import ./stretches { Stretch }
import ./surd

pub type Manner =
  | crossing(Angle)  // The route passes from one side of the cable to the other, at one point.
  | touch  // They meet at one point, but the route stays on its side, or one of them ends there.
  | overlap  // The route lies on the cable for some way.

// The contact begins with `part` of the route's leg number `leg`.
pub data Contact { manner: Manner, stretch: Stretch, leg: Size, part: Part }

pub fn Manner.passes(self, min_crossing: Slope) -> Bool {
  claim result
    == (self is :crossing(angle) and angle.rise * min_crossing.run >= min_crossing.rise * angle.run)

  self is :crossing(angle) and angle.is_at_least(min_crossing)
}

// Returns the contacts in route order. At a corner, several pairs of legs meet at one position.
// Those make one contact, which is as bad as the worst of them.
pub fn find(route: Polyline, cable: Polyline) -> List<Contact> {
  var pairs = contacts_of_legs(route, cable)
  pairs.sort_with((a, b) => a.stretch.start.is_below(b.stretch.start))

  var found = List<Contact>()
  for next in take pairs {
    if found.is_empty() or found[found.size - 1].stretch.end.is_below(next.stretch.start) {
      found.push(next)
    } else {
      edit last = found[found.size - 1]
      last.manner = worse(last.manner, next.manner)
      last.stretch.end = surd.greater(last.stretch.end, next.stretch.end)
    }
  }

  found
}

fn contacts_of_legs(route: Polyline, cable: Polyline) -> List<Contact> {
  var found = List<Contact>()
  for leg, ours in route {
    for cable_leg, theirs in cable {
      part = ours.shared_with(theirs) else continue
      their_part = theirs.shared_with(ours) else panic("meeting is mutual")
      manner = if part.first < part.last {
        Manner.overlap
      } else {
        manner_at_point(passage(route, leg, part), passage(cable, cable_leg, their_part))
      }

      found.push(Contact { manner, stretch: Stretch.of_part(leg, part), leg, part })
    }
  }

  found
}

table worse(a: Manner, b: Manner) -> Manner {
  :overlap     | _            => :overlap
  _            | :overlap     => :overlap
  :crossing(x) | :crossing(y) => :crossing(angles.shallower(x, y))
  _            | _            => :touch
}

// A line's headings as it reaches a point and as it leaves, which differ only at a corner.
data Passage { arriving: Vector, leaving: Vector }

// How `line` goes through the point `at` of one of its legs. Returns none if it ends there.
fn passage(line: Polyline, leg: Int, at: Part) -> Passage? {
  before = try line.get(if at.first == 0 { leg - 1 } else { leg })
  after = try line.get(if at.last == at.scale { leg + 1 } else { leg })
  Passage { arriving: before.direction(), leaving: after.direction() }
}

fn manner_at_point(route: Passage?, cable: Passage?) -> Manner {
  (some(ours), some(theirs)) = (route, cable) else return :touch
  came_from = Vector { x: -ours.arriving.x, y: -ours.arriving.y }
  if theirs.has_on_left(came_from) == theirs.has_on_left(ours.leaving) { return :touch }

  angle = angles.shallower(theirs.angle_with(ours.arriving), theirs.angle_with(ours.leaving))
  :crossing(angle.in_lowest_terms())
}

// The inside of a left turn is to the left of both legs. The outside of a right turn is to the left
// of either.
fn Passage.has_on_left(self, ray: Vector) -> Bool {
  if cross(@arriving, @leaving) >= 0 {
    cross(@arriving, ray) > 0 and cross(@leaving, ray) > 0
  } else {
    cross(@arriving, ray) > 0 or cross(@leaving, ray) > 0
  }
}

fn Passage.angle_with(self, heading: Vector) -> Angle {
  angles.shallower(
    angles.between_lines(@arriving, heading),
    angles.between_lines(@leaving, heading),
  )
}
