// Finds the places where a route meets a cable, and how it meets it there.
import ./angles { Angle, Slope }
import ./geometry { Part, Polyline, Vector, cross }
import ./numbers { Ratio }
import ./ordering
import ./positions { leg_meets, meets }
import ./stretches { Stretch }
import ./surd

pub type Manner =
  | crossing(Angle)  // The route passes from one side of the cable to the other, at one point.
  | touch  // They meet at one point, but the route stays on its side, or one of them ends there.
  | overlap  // The route lies on the cable for some way.

// The contact begins with `part` of the route's leg number `leg`.
pub data Contact { manner: Manner, stretch: Stretch, leg: Size, part: Part }

pub spec fn Contact.position(self) -> Ratio {
  Ratio { above: @leg * @part.scale + @part.first, below: @part.scale }
}

pub spec fn Contact.is_placed(self) -> Bool { @stretch.has(@position()) }

spec fn covers(met: [Contact], at: Ratio) -> Bool {
  any contact in met { contact.stretch.has(at) }
}

spec fn are_apart(met: [Contact]) -> Bool {
  every i in 0..met.size {
    every j in 0..i { met[j].stretch.is_before(met[i].stretch) }
  }
}

pub fn Manner.passes(self, min_crossing: Slope) -> Bool {
  claim result
    == (self is :crossing(angle) and angle.rise * min_crossing.run >= min_crossing.rise * angle.run)

  self is :crossing(angle) and angle.is_at_least(min_crossing)
}

// Returns the contacts in route order. At a corner, several pairs of legs meet at one position.
// Those make one contact, which is as bad as the worst of them.
pub fn find(route: Polyline, cable: Polyline) -> List<Contact> {
  // Each position that's on the cable is in one contact, and no other position is in any.
  claim every at: Ratio {
    result.count(contact => contact.stretch.has(at)) == if meets(route, at, cable) { 1 } else { 0 }
  } by {
    covered_once(result, at)
  }

  claim every contact in result { contact.is_placed() }

  joined(ordering.sorted_by(contacts_of_legs(route, cable), pair => pair.stretch.start))
}

proof fn covered_once(met: [Contact], at: Ratio) {
  require are_apart(met)
  claim met.count(contact => contact.stretch.has(at)) == if covers(met, at) { 1 } else { 0 }

  if met.size > 0 { covered_once(met[..met.size - 1], at) }
}

fn joined(pairs: [Contact]) -> List<Contact> {
  proved require every i in 0..pairs.size {
    every j in 0..i { pairs[j].stretch.starts_by(pairs[i].stretch) }
  }

  claim every at: Ratio { covers(result, at) == covers(pairs, at) }
  claim are_apart(result)
  claim if every pair in pairs { pair.is_placed() } {
    every contact in result { contact.is_placed() }
  }

  var found = List<Contact>()
  for done, next in pairs {
    invariant every at: Ratio { covers(found, at) == covers(pairs[..done], at) }
    invariant are_apart(found)
    invariant every contact in found {
      every i in done..pairs.size { contact.stretch.starts_by(pairs[i].stretch) }
    }

    invariant if every pair in pairs { pair.is_placed() } {
      every contact in found { contact.is_placed() }
    }

    if found.is_empty() or found[found.size - 1].stretch.end.is_below(next.stretch.start) {
      found.push(next)
    } else {
      edit last = found[found.size - 1]
      last.manner = worse(last.manner, next.manner)
      last.stretch.end = surd.greater(last.stretch.end, next.stretch.end)
    }
  }

  found
}

fn contacts_of_legs(route: Polyline, cable: Polyline) -> List<Contact> {
  claim every at: Ratio { covers(result, at) == meets(route, at, cable) }
  claim every contact in result { contact.is_placed() }

  var found = List<Contact>()
  for leg in 0..route.size {
    invariant every at: Ratio { covers(found, at) == meets(route[..leg], at, cable) }
    invariant every contact in found { contact.is_placed() }

    found.append(contacts_of_leg(route, leg, cable))
  }

  found
}

fn contacts_of_leg(route: Polyline, leg: Size, cable: Polyline) -> List<Contact> {
  require leg < route.size
  claim every at: Ratio {
    covers(result, at) == any segment in cable { leg_meets(route[leg], at.minus(leg), segment) }
  }

  claim every contact in result { contact.is_placed() }

  ours = route[leg]
  var found = List<Contact>()
  for cable_leg, theirs in cable {
    invariant every at: Ratio {
      covers(found, at)
        == any segment in cable[..cable_leg] { leg_meets(ours, at.minus(leg), segment) }
    }

    invariant every contact in found { contact.is_placed() }

    proof positions.legs_meet_in_shared_part(ours, theirs)
    part = ours.shared_with(theirs) else continue
    manner = manner_of_legs(route, leg, part, cable, cable_leg)
    found.push(Contact.new(manner, leg, part))
  }

  found
}

fn Contact.new(manner: Manner, leg: Size, part: Part) -> Contact {
  claim result.is_placed() by {
    unfold positions.is_in_part(result.position().minus(leg), part)
  }

  Contact { manner, stretch: Stretch.of_part(leg, part), leg, part }
}

// `part` is what the route's leg shares with the cable's.
fn manner_of_legs(
  route: Polyline,
  leg: Size,
  part: Part,
  cable: Polyline,
  cable_leg: Size,
) -> Manner {
  if part.first < part.last { return :overlap }

  their_part = cable[cable_leg].shared_with(route[leg]) else panic("meeting is mutual")
  manner_at_point(passage(route, leg, part), passage(cable, cable_leg, their_part))
}

table worse(a: Manner, b: Manner) -> Manner {
  :overlap     | _            => :overlap
  _            | :overlap     => :overlap
  :crossing(x) | :crossing(y) => :crossing(angles.shallower(x, y))
  _            | _            => :touch
}

// A line's headings as it reaches a point and as it leaves, which differ only at a corner.
data Passage { arriving: Vector, leaving: Vector }

// How `line` goes through the point `at` of one of its legs. Returns none if it ends there.
fn passage(line: Polyline, leg: Int, at: Part) -> Passage? {
  before = try line.get(if at.first == 0 { leg - 1 } else { leg })
  after = try line.get(if at.last == at.scale { leg + 1 } else { leg })
  Passage { arriving: before.direction(), leaving: after.direction() }
}

fn manner_at_point(route: Passage?, cable: Passage?) -> Manner {
  (some(ours), some(theirs)) = (route, cable) else return :touch
  came_from = Vector { x: -ours.arriving.x, y: -ours.arriving.y }
  if theirs.has_on_left(came_from) == theirs.has_on_left(ours.leaving) { return :touch }

  angle = angles.shallower(theirs.angle_with(ours.arriving), theirs.angle_with(ours.leaving))
  :crossing(angle.in_lowest_terms())
}

// The inside of a left turn is to the left of both legs. The outside of a right turn is to the left
// of either.
fn Passage.has_on_left(self, ray: Vector) -> Bool {
  if cross(@arriving, @leaving) >= 0 {
    cross(@arriving, ray) > 0 and cross(@leaving, ray) > 0
  } else {
    cross(@arriving, ray) > 0 or cross(@leaving, ray) > 0
  }
}

fn Passage.angle_with(self, heading: Vector) -> Angle {
  angles.shallower(
    angles.between_lines(@arriving, heading),
    angles.between_lines(@leaving, heading),
  )
}
