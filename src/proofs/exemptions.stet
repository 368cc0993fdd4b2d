// Why the walk from a crossing stays in its circle.
part of exemptions

spec fn corner(index: Int) -> Ratio { Ratio { above: index, below: 1 } }

spec fn spot_of(route: Polyline, crossing: Contact) -> Spot {
  opaque

  require crossing.leg < route.size

  spot_along(route[crossing.leg], Ratio { above: crossing.part.first, below: crossing.part.scale })
}

// The line of leg `index` is in the crossing's circle at `at`, which may be beyond that leg's ends.
spec fn is_in_chord(
  route: Polyline,
  index: Int,
  crossing: Contact,
  radius: Int,
  at: Ratio,
) -> Bool {
  opaque

  0 <= index < route.size
    and crossing.leg < route.size
    and disc_depth(spot_along(route[index], at.minus(index)), spot_of(route, crossing), radius) >= 0
}

// `at` is on leg `index`, and if that's the crossing's own leg, it's no later than the crossing.
spec fn leads_to(crossing: Contact, index: Int, at: Ratio) -> Bool {
  opaque

  is_on_leg(at, index) and (index < crossing.leg or at.is_at_most(crossing.position()))
}

spec fn leads_from(crossing: Contact, index: Int, at: Ratio) -> Bool {
  opaque

  is_on_leg(at, index) and (index > crossing.leg or crossing.position().is_at_most(at))
}

proof fn crossing_is_on_its_leg(crossing: Contact, n: Int) {
  spec at = crossing.position()
  claim if n <= crossing.leg {
    numbers.integer(n).versus(at) <= 0 and corner(n).is_at_most(at)
  }

  claim if n > crossing.leg {
    numbers.integer(n).versus(at) >= 0 and at.is_at_most(corner(n))
  }
}

proof fn corners_bound_leg(at: Ratio, index: Int, n: Int) {
  claim if is_on_leg(at, index) and n <= index {
    numbers.integer(n).versus(at) <= 0 and corner(n).is_at_most(at)
  }

  claim if is_on_leg(at, index) and n > index {
    numbers.integer(n).versus(at) >= 0 and at.is_at_most(corner(n))
  }
}

proof fn crossing_is_in_circle(route: Polyline, crossing: Contact, radius: Int) {
  require crossing.leg < route.size
  claim is_in_chord(route, crossing.leg, crossing, radius, crossing.position())
}

proof fn legs_share_corner(route: Polyline, index: Int, crossing: Contact, radius: Int) {
  require 0 < index < route.size
  claim is_in_chord(route, index - 1, crossing, radius, corner(index))
    == is_in_chord(route, index, crossing, radius, corner(index))
}

proof fn step_back(route: Polyline, index: Int, crossing: Contact, radius: Int, inside: Stretch) {
  spec entry = inside.start.value()
  spec leg_start = numbers.integer(index)

  require 0 <= index <= crossing.leg < route.size
  require every at: Ratio {
    inside.has(at) == is_in_chord(route, index, crossing, radius, at)
  }

  require index == crossing.leg
    or is_in_chord(route, index + 1, crossing, radius, corner(index + 1))

  claim entry.versus(crossing.position()) <= 0
  claim leg_start.is_below(entry) or is_in_chord(route, index, crossing, radius, corner(index))
  claim every at: Ratio {
    if leads_to(crossing, index, at) { leg_start.versus(at) <= 0 <= inside.end.value().versus(at) }
  }

  claim every earlier in 0..index {
    every at: Ratio {
      if leads_to(crossing, earlier, at) { leg_start.versus(at) >= 0 }
    }
  } by {
    corners_bound_leg(at, earlier, index)
  }

  known = if index == crossing.leg { crossing.position() } else { corner(index + 1) }
  crossing_is_in_circle(route, crossing, radius)
  if index < crossing.leg { legs_share_corner(route, index + 1, crossing, radius) }
  prove inside.has(known)
  crossing_is_on_its_leg(crossing, index + 1)
  numbers.versus_falls(entry, known, crossing.position())
  numbers.versus_falls(inside.end.value(), corner(index), known)
  numbers.versus_without_root(leg_start, corner(index))
  prove every at: Ratio {
    if leads_to(crossing, index, at) { leg_start.versus(at) <= 0 <= inside.end.value().versus(at) }
  } by {
    unfold leads_to(crossing, index, at)
    numbers.versus_falls(inside.end.value(), at, known)
  }
}

proof fn step_forward(
  route: Polyline,
  index: Int,
  crossing: Contact,
  radius: Int,
  inside: Stretch,
) {
  spec exit = inside.end.value()
  spec leg_end = numbers.integer(index + 1)

  require crossing.leg <= index < route.size
  require every at: Ratio {
    inside.has(at) == is_in_chord(route, index, crossing, radius, at)
  }

  require index == crossing.leg or is_in_chord(route, index - 1, crossing, radius, corner(index))

  claim exit.versus(crossing.position()) >= 0
  claim exit.is_below(leg_end) or is_in_chord(route, index, crossing, radius, corner(index + 1))
  claim every at: Ratio {
    if leads_from(crossing, index, at) {
      inside.start.value().versus(at) <= 0 <= leg_end.versus(at)
    }
  }

  claim every later in index + 1..route.size {
    every at: Ratio {
      if leads_from(crossing, later, at) { leg_end.versus(at) <= 0 }
    }
  } by {
    corners_bound_leg(at, later, index + 1)
  }

  known = if index == crossing.leg { crossing.position() } else { corner(index) }
  crossing_is_in_circle(route, crossing, radius)
  if index > crossing.leg { legs_share_corner(route, index, crossing, radius) }
  prove inside.has(known)
  crossing_is_on_its_leg(crossing, index)
  crossing_is_on_its_leg(crossing, index + 1)
  numbers.versus_falls(inside.start.value(), known, corner(index + 1))
  numbers.versus_without_root(leg_end, corner(index + 1))
  prove every at: Ratio {
    if leads_from(crossing, index, at) {
      inside.start.value().versus(at) <= 0 <= leg_end.versus(at)
    }
  } by {
    unfold leads_from(crossing, index, at)
    numbers.versus_falls(inside.start.value(), known, at)
  }
}

proof fn stretch_stays_within(
  route: Polyline,
  crossing: Contact,
  radius: Int,
  exempt: Stretch,
  end: Ratio,
) {
  require crossing.leg < route.size, exempt.has(crossing.position()), exempt.has(end)
  require every index in 0..route.size {
    every at: Ratio {
      if exempt.has(at)
          and ((index <= crossing.leg and leads_to(crossing, index, at))
            or (index >= crossing.leg and leads_from(crossing, index, at))) {
        is_in_chord(route, index, crossing, radius, at)
      }
    }
  }

  claim stays_within(route, crossing.position(), end, radius)

  center = spot_of(route, crossing)
  prove every at: Ratio {
    if at.is_between(crossing.position(), end) { is_in_circle(route, at, center, radius) }
  } by {
    stretches.has_no_gaps(exempt, crossing.position(), at, end)
    prove every index, leg in route {
      if is_on_leg(at, index) {
        disc_depth(spot_along(leg, at.minus(index)), center, radius) >= 0
      }
    } by {
      unfold leads_to(crossing, index, at)
      unfold leads_from(crossing, index, at)
      prove is_in_chord(route, index, crossing, radius, at)
    }
  }
}
