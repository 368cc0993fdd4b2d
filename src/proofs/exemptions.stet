// Why the walk from a crossing stays in its circle, and keeps its heading.
part of exemptions

spec fn corner(index: Int) -> Ratio { Ratio { above: index, below: 1 } }

spec fn spot_of(route: Polyline, crossing: Contact) -> Spot {
  opaque

  require crossing.leg < route.size

  spot_along(route[crossing.leg], crossing.place.ratio())
}

// The line of leg `index` is in the crossing's circle at `at`, which may be beyond that leg's ends.
spec fn is_in_chord(
  route: Polyline,
  index: Int,
  crossing: Contact,
  radius: Int,
  at: Ratio,
) -> Bool {
  opaque

  0 <= index < route.size
    and crossing.leg < route.size
    and disc_depth(spot_along(route[index], at.minus(index)), spot_of(route, crossing), radius) >= 0
}

// `at` is on leg `index`, and if that's the crossing's own leg, it's no later than the crossing.
spec fn leads_to(crossing: Contact, index: Int, at: Ratio) -> Bool {
  opaque

  is_on_leg(at, index) and (index < crossing.leg or at.is_at_most(crossing.position()))
}

spec fn leads_from(crossing: Contact, index: Int, at: Ratio) -> Bool {
  opaque

  is_on_leg(at, index) and (index > crossing.leg or crossing.position().is_at_most(at))
}

proof fn crossing_is_on_its_leg(crossing: Contact, n: Int) {
  spec at = crossing.position()
  claim if n <= crossing.leg {
    numbers.integer(n).versus(at) <= 0 and corner(n).is_at_most(at)
  }

  claim if n > crossing.leg {
    numbers.integer(n).versus(at) >= 0 and at.is_at_most(corner(n))
  }
}

proof fn corners_bound_leg(at: Ratio, index: Int, n: Int) {
  claim if is_on_leg(at, index) and n <= index {
    numbers.integer(n).versus(at) <= 0 and corner(n).is_at_most(at)
  }

  claim if is_on_leg(at, index) and n > index {
    numbers.integer(n).versus(at) >= 0 and at.is_at_most(corner(n))
  }
}

proof fn crossing_is_in_circle(route: Polyline, crossing: Contact, radius: Int) {
  require crossing.leg < route.size
  claim is_in_chord(route, crossing.leg, crossing, radius, crossing.position())
}

proof fn legs_share_corner(route: Polyline, index: Int, crossing: Contact, radius: Int, at: Ratio) {
  require 0 < index < route.size, at.above == index * at.below
  claim is_in_chord(route, index - 1, crossing, radius, at)
    == is_in_chord(route, index, crossing, radius, at)
}

proof fn step_back(route: Polyline, index: Int, crossing: Contact, radius: Int, inside: Stretch) {
  spec entry = inside.start.value()
  spec leg_start = numbers.integer(index)

  require 0 <= index <= crossing.leg < route.size
  require every at: Ratio {
    inside.has(at) == is_in_chord(route, index, crossing, radius, at)
  }

  require index == crossing.leg
    or is_in_chord(route, index + 1, crossing, radius, corner(index + 1))

  claim entry.versus(crossing.position()) <= 0
  claim leg_start.is_below(entry) or is_in_chord(route, index, crossing, radius, corner(index))
  claim every at: Ratio {
    if leads_to(crossing, index, at) { leg_start.versus(at) <= 0 <= inside.end.value().versus(at) }
  }

  claim every earlier in 0..index {
    every at: Ratio {
      if leads_to(crossing, earlier, at) { leg_start.versus(at) >= 0 }
    }
  } by {
    corners_bound_leg(at, earlier, index)
  }

  known = if index == crossing.leg { crossing.position() } else { corner(index + 1) }
  crossing_is_in_circle(route, crossing, radius)
  if index < crossing.leg { legs_share_corner(route, index + 1, crossing, radius, known) }
  prove inside.has(known)
  crossing_is_on_its_leg(crossing, index + 1)
  numbers.versus_falls(inside.end.value(), corner(index), known)
  prove every at: Ratio {
    if leads_to(crossing, index, at) { leg_start.versus(at) <= 0 <= inside.end.value().versus(at) }
  } by {
    numbers.versus_falls(inside.end.value(), at, known)
  }
}

proof fn step_forward(
  route: Polyline,
  index: Int,
  crossing: Contact,
  radius: Int,
  inside: Stretch,
) {
  spec exit = inside.end.value()
  spec leg_end = numbers.integer(index + 1)

  require crossing.leg <= index < route.size
  require every at: Ratio {
    inside.has(at) == is_in_chord(route, index, crossing, radius, at)
  }

  require index == crossing.leg or is_in_chord(route, index - 1, crossing, radius, corner(index))

  claim exit.versus(crossing.position()) >= 0
  claim exit.is_below(leg_end) or is_in_chord(route, index, crossing, radius, corner(index + 1))
  claim every at: Ratio {
    if leads_from(crossing, index, at) {
      inside.start.value().versus(at) <= 0 <= leg_end.versus(at)
    }
  }

  claim every later in index + 1..route.size {
    every at: Ratio {
      if leads_from(crossing, later, at) { leg_end.versus(at) <= 0 }
    }
  } by {
    corners_bound_leg(at, later, index + 1)
  }

  known = if index == crossing.leg { crossing.position() } else { corner(index) }
  crossing_is_in_circle(route, crossing, radius)
  if index > crossing.leg { legs_share_corner(route, index, crossing, radius, known) }
  prove inside.has(known)
  crossing_is_on_its_leg(crossing, index)
  numbers.versus_without_root(leg_end, corner(index + 1))
  prove every at: Ratio {
    if leads_from(crossing, index, at) {
      inside.start.value().versus(at) <= 0 <= leg_end.versus(at)
    }
  } by {
    numbers.versus_falls(inside.start.value(), known, at)
  }
}

// A walk back that stops at the start of leg `index` has only that corner of the legs before it.
proof fn stop_at_leg_start(route: Polyline, index: Int, crossing: Contact, radius: Int) {
  spec leg_start = numbers.integer(index)

  require 0 <= index <= crossing.leg < route.size

  claim leg_start.versus(crossing.position()) <= 0
  claim every earlier in 0..index { leg_start.versus(corner(earlier + 1)) >= 0 }
  claim every earlier in 0..index {
    every at: Ratio {
      if leads_to(crossing, earlier, at) and leg_start.versus(at) <= 0 {
        leads_to(crossing, index, at)
          and is_in_chord(route, earlier, crossing, radius, at)
            == is_in_chord(route, index, crossing, radius, at)
      }
    }
  } by {
    numbers.versus_without_root(leg_start, at)
    legs_share_corner(route, index, crossing, radius, at)
  }
}

proof fn stop_at_leg_end(route: Polyline, index: Int, crossing: Contact, radius: Int) {
  spec leg_end = numbers.integer(index + 1)

  require crossing.leg <= index < route.size

  claim leg_end.versus(crossing.position()) >= 0 by { crossing_is_on_its_leg(crossing, index + 1) }
  claim every later in index + 1..route.size { leg_end.versus(corner(later)) <= 0 }
  claim every later in index + 1..route.size {
    every at: Ratio {
      if leads_from(crossing, later, at) and leg_end.versus(at) >= 0 {
        leads_from(crossing, index, at)
          and is_in_chord(route, later, crossing, radius, at)
            == is_in_chord(route, index, crossing, radius, at)
      }
    }
  } by {
    unfold leads_from(crossing, index, at)
    numbers.versus_without_root(leg_end, at)
    legs_share_corner(route, later, crossing, radius, at)
  }
}

proof fn stretch_stays_in_reach(
  route: Polyline,
  crossing: Contact,
  radius: Int,
  exempt: Stretch,
  end: Ratio,
) {
  require crossing.leg < route.size, exempt.has(crossing.position()), exempt.has(end)
  require every index in 0..route.size {
    every at: Ratio {
      if exempt.has(at)
          and ((index <= crossing.leg and leads_to(crossing, index, at))
            or (index >= crossing.leg and leads_from(crossing, index, at))) {
        is_in_chord(route, index, crossing, radius, at)
      }
    }
  }

  claim stays_in_reach(route, crossing.position(), end, radius)

  center = spot_of(route, crossing)
  prove every at: Ratio {
    if at.is_between(crossing.position(), end) { is_in_circle(route, at, center, radius) }
  } by {
    stretches.has_no_gaps(exempt, crossing.position(), at, end)
    prove every index, leg in route {
      if is_on_leg(at, index) {
        disc_depth(spot_along(leg, at.minus(index)), center, radius) >= 0
      }
    } by {
      unfold leads_to(crossing, index, at)
      unfold leads_from(crossing, index, at)
      prove is_in_chord(route, index, crossing, radius, at)
    }
  }
}

spec fn is_aligned(route: Polyline, own: Int, other: Int, max_bend: Slope) -> Bool {
  0 <= own < route.size
    and 0 <= other < route.size
    and angles.bend(route[own].direction(), route[other].direction()).is_at_most(max_bend)
}

// Each leg before the crossing that heads too far away has ended by `start`.
spec fn starts_after_turns(
  route: Polyline,
  crossing: Contact,
  max_bend: Slope,
  start: Surd,
) -> Bool {
  every index in 0..crossing.arriving_leg() {
    is_aligned(route, crossing.arriving_leg(), index, max_bend)
      or start.value().versus(corner(index + 1)) >= 0
  }
}

spec fn ends_before_turns(route: Polyline, crossing: Contact, max_bend: Slope, end: Surd) -> Bool {
  every index in crossing.leaving_leg() + 1..route.size {
    is_aligned(route, crossing.leaving_leg(), index, max_bend)
      or end.value().versus(corner(index)) <= 0
  }
}

proof fn stretch_keeps_heading(
  route: Polyline,
  crossing: Contact,
  max_bend: Slope,
  exempt: Stretch,
  end: Ratio,
) {
  require crossing.leg < route.size, exempt.has(end)
  require starts_after_turns(route, crossing, max_bend, exempt.start)
  require ends_before_turns(route, crossing, max_bend, exempt.end)
  claim keeps_heading(route, crossing.position(), end, max_bend)

  prove every own in 0..route.size {
    every other in 0..route.size {
      if goes_by(crossing.position(), own, other, end) { is_aligned(route, own, other, max_bend) }
    }
  } by {
    if own < other {
      // `end` is after the crossing, and the stretch goes on past the start of `other`.
      prove own == crossing.leaving_leg()
      numbers.versus_without_root(numbers.integer(other), end)
      prove numbers.integer(other).is_below(exempt.end.value())
    } else {
      // `end` is before the crossing, and the stretch starts before the end of `other`.
      prove own == crossing.arriving_leg()
      numbers.versus_without_root(numbers.integer(other + 1), end)
    }
  }
}
