// Finds the places where a route meets a cable, and how it meets it there.
import ./angles { Angle, Slope }
import ./geometry { Part, Place, Polyline, Segment, Vector, cross }
import ./headings
import ./numbers { Ratio }
import ./ordering
import ./positions { is_steep, leg_is_steep, leg_meets, legs_are_steep, meets }
import ./stretches { Stretch }
import ./surd

pub type Manner =
  | crossing(Angle)  // The route passes from one side of the cable to the other, at one point.
  | touch  // They meet at one point, but the route stays on its side, or one of them ends there.
  | overlap  // The route lies on the cable for some way.

// The contact begins at `place` on the route's leg number `leg`.
pub data Contact { manner: Manner, stretch: Stretch, leg: Size, place: Place }

// The route's legs on each side of where the contact begins, which differ only at a corner. A
// crossing is never at an end of the route, so it has both.
pub fn Contact.arriving_leg(self) -> Int {
  if @place.is_leg_start() { @leg - 1 } else { @leg }
}

pub fn Contact.leaving_leg(self) -> Int {
  if @place.is_leg_end() { @leg + 1 } else { @leg }
}

pub spec fn Contact.position(self) -> Ratio {
  Ratio { above: @leg * @place.scale + @place.step, below: @place.scale }
}

pub spec fn Contact.is_well_formed(self) -> Bool {
  @stretch.has(@position())
    and @manner.is_proper()
    and not (@manner is :crossing(_) and @stretch.is_long())
}

spec fn covers(met: [Contact], at: Ratio) -> Bool {
  any contact in met { contact.stretch.has(at) }
}

spec fn are_apart(met: [Contact]) -> Bool {
  every i in 0..met.size {
    every j in 0..i { met[j].stretch.is_before(met[i].stretch) }
  }
}

// Each contact at this position is a steep crossing.
spec fn all_pass(met: [Contact], at: Ratio, limit: Slope) -> Bool {
  every contact in met {
    if contact.stretch.has(at) { contact.manner.is_steep_crossing(limit) }
  }
}

pub spec fn Manner.is_steep_crossing(self, limit: Slope) -> Bool {
  self is :crossing(angle) and angle.reaches(limit)
}

spec fn Manner.is_proper(self) -> Bool {
  if self is :crossing(angle) { angle.is_proper() } else { true }
}

pub fn Manner.is_steep(self, min_crossing: Slope) -> Bool {
  claim result == @is_steep_crossing(min_crossing)

  self is :crossing(angle) and angle.is_at_least(min_crossing)
}

// Returns the contacts in route order. At a corner, several pairs of legs meet at one position.
// Those make one contact, which is as bad as the worst of them.
pub fn find(route: Polyline, cable: Polyline) -> List<Contact> {
  // Each position that's on the cable is in one contact, and no other position is in any.
  claim every at: Ratio {
    result.count(contact => contact.stretch.has(at)) == if meets(route, at, cable) { 1 } else { 0 }
  } by {
    covered_once(result, at)
  }

  // A crossing at a corner is only steep if every pair of legs there is.
  claim every contact in result {
    every at: Ratio {
      every limit: Slope {
        if contact.stretch.has(at) and contact.manner.is_steep_crossing(limit) {
          is_steep(route, at, cable, limit)
        }
      }
    }
  } by {
    prove if contact.stretch.has(at) and contact.manner.is_steep_crossing(limit) {
      all_pass(result, at, limit)
    }
  }

  claim every contact in result { contact.is_well_formed() }

  // A crossing is a single point.
  claim every contact in result {
    every at: Ratio {
      if contact.manner is :crossing(_) and contact.stretch.has(at) {
        at.equals(contact.position())
      }
    }
  } by {
    stretches.point_has_one_position(contact.stretch, at, contact.position())
  }

  joined(ordering.sorted_by(contacts_of_legs(route, cable), pair => pair.stretch.start))
}

proof fn covered_once(met: [Contact], at: Ratio) {
  require are_apart(met)
  claim met.count(contact => contact.stretch.has(at)) == if covers(met, at) { 1 } else { 0 }

  if met.size > 0 { covered_once(met[..met.size - 1], at) }
}

fn joined(pairs: [Contact]) -> List<Contact> {
  proved require every pair in pairs { pair.is_well_formed() }
  proved require every i in 0..pairs.size {
    every j in 0..i { pairs[j].stretch.starts_by(pairs[i].stretch) }
  }

  claim every at: Ratio { covers(result, at) == covers(pairs, at) }
  claim every at: Ratio {
    every limit: Slope {
      if all_pass(result, at, limit) { all_pass(pairs, at, limit) }
    }
  }

  claim are_apart(result)
  claim every contact in result { contact.is_well_formed() }

  var found = List<Contact>()
  for done, next in pairs {
    invariant every at: Ratio { covers(found, at) == covers(pairs[..done], at) }
    invariant every at: Ratio {
      every limit: Slope {
        if all_pass(found, at, limit) { all_pass(pairs[..done], at, limit) }
      }
    }

    invariant are_apart(found)
    invariant every contact in found {
      every i in done..pairs.size { contact.stretch.starts_by(pairs[i].stretch) }
    }

    invariant every contact in found { contact.is_well_formed() }

    if found.is_empty() or found[found.size - 1].stretch.end.is_below(next.stretch.start) {
      found.push(next)
    } else {
      edit last = found[found.size - 1]
      last.manner = worse(last.manner, next.manner)
      last.stretch.end = surd.greater(last.stretch.end, next.stretch.end)
    }
  }

  found
}

fn contacts_of_legs(route: Polyline, cable: Polyline) -> List<Contact> {
  claim every at: Ratio { covers(result, at) == meets(route, at, cable) }
  claim every at: Ratio {
    every limit: Slope {
      if all_pass(result, at, limit) { is_steep(route, at, cable, limit) }
    }
  }

  claim every contact in result { contact.is_well_formed() }

  var found = List<Contact>()
  for leg in 0..route.size {
    // What has been found is just where the legs so far are on the cable.
    invariant every at: Ratio { covers(found, at) == meets(route[..leg], at, cable) }
    invariant every at: Ratio {
      every limit: Slope {
        if all_pass(found, at, limit) {
          every index in 0..leg { leg_is_steep(route, index, at, cable, limit) }
        }
      }
    }

    found.append(contacts_of_leg(route, leg, cable))
  }

  found
}

fn contacts_of_leg(route: Polyline, leg: Size, cable: Polyline) -> List<Contact> {
  require leg < route.size
  claim every at: Ratio {
    every limit: Slope {
      if all_pass(result, at, limit) { leg_is_steep(route, leg, at, cable, limit) }
    }
  }

  claim every at: Ratio {
    covers(result, at) == any segment in cable { leg_meets(route[leg], at.minus(leg), segment) }
  }

  claim every contact in result { contact.is_well_formed() }

  ours = route[leg]
  var found = List<Contact>()
  for cable_leg, theirs in cable {
    invariant every at: Ratio {
      every limit: Slope {
        if all_pass(found, at, limit) {
          every other in 0..cable_leg {
            legs_are_steep(route, leg, at.minus(leg), cable, other, limit)
          }
        }
      }
    }

    invariant every at: Ratio {
      covers(found, at)
        == any segment in cable[..cable_leg] { leg_meets(ours, at.minus(leg), segment) }
    }

    proof positions.legs_meet_in_shared_part(ours, theirs)
    part = ours.shared_with(theirs) else continue
    manner = manner_of_legs(route, leg, part, cable, cable_leg)
    found.push(Contact.new(manner, leg, part))
  }

  found
}

fn Contact.new(manner: Manner, leg: Size, part: Part) -> Contact {
  proved require manner.is_proper(), manner is not :crossing(_) or part.first == part.last
  claim result.is_well_formed()

  Contact { manner, stretch: Stretch.of_part(leg, part), leg, place: part.start() }
}

// `part` is what the route's leg shares with the cable's.
fn manner_of_legs(
  route: Polyline,
  leg: Size,
  part: Part,
  cable: Polyline,
  cable_leg: Size,
) -> Manner {
  require leg < route.size, cable_leg < cable.size
  proved require route[leg].shared_with(cable[cable_leg]) == part
  claim result.is_proper()
  claim if result is :crossing(_) { part.first == part.last }
  claim every limit: Slope {
    if result.is_steep_crossing(limit) {
      every along: Ratio { legs_are_steep(route, leg, along, cable, cable_leg, limit) }
    }
  }

  if part.first < part.last { return :overlap }

  their_part = cable[cable_leg].shared_with(route[leg]) else panic("meeting is mutual")
  proof geometry.overlap_is_mutual(route[leg], cable[cable_leg])
  (place, their_place) = (part.start(), their_part.start())
  if not changes_sides(passage(route, leg, place), passage(cable, cable_leg, their_place)) {
    return :touch
  }

  proof meeting_is_at_start(route[leg], cable[cable_leg], part)
  proof meeting_is_at_start(cable[cable_leg], route[leg], their_part)
  ours = headings.at_crossing(route, leg, place)
  theirs = headings.at_crossing(cable, cable_leg, their_place)
  :crossing(angles.shallowest_between(theirs, ours).in_lowest_terms())
}

proof fn meeting_is_at_start(leg: Segment, other: Segment, part: Part) {
  require leg.shared_with(other) == part, part.first == part.last
  claim every along: Ratio {
    if leg_meets(leg, along, other) { part.start().is_at(along) }
  }

  positions.legs_meet_in_shared_part(leg, other)
}

table worse(a: Manner, b: Manner) -> Manner {
  :overlap     | _            => :overlap
  _            | :overlap     => :overlap
  :crossing(x) | :crossing(y) => :crossing(angles.shallower(x, y))
  _            | _            => :touch
}

// A line's headings as it reaches a point and as it leaves, which differ only at a corner.
data Passage { arriving: Vector, leaving: Vector }
  where not arriving.is_zero() and not leaving.is_zero()

// How `line` goes through a place on one of its legs. Returns none if it ends there.
fn passage(line: Polyline, leg: Int, place: Place) -> Passage? {
  proved require 0 <= leg < line.size

  before = try line.get(if place.is_leg_start() { leg - 1 } else { leg })
  after = try line.get(if place.is_leg_end() { leg + 1 } else { leg })
  Passage { arriving: before.direction(), leaving: after.direction() }
}

fn changes_sides(route: Passage?, cable: Passage?) -> Bool {
  (some(ours), some(theirs)) = (route, cable) else return false
  came_from = Vector { x: -ours.arriving.x, y: -ours.arriving.y }
  theirs.has_on_left(came_from) != theirs.has_on_left(ours.leaving)
}

// The inside of a left turn is to the left of both legs. The outside of a right turn is to the left
// of either.
fn Passage.has_on_left(self, ray: Vector) -> Bool {
  if cross(@arriving, @leaving) >= 0 {
    cross(@arriving, ray) > 0 and cross(@leaving, ray) > 0
  } else {
    cross(@arriving, ray) > 0 or cross(@leaving, ray) > 0
  }
}
