// The stretches of a route that needn't keep their distance from one cable.
import big { Integer }
import ./contacts { Contact }
import ./geometry { Meters, Part, Polyline, cross, dot }
import ./site { Limits }
import ./spacing { Center }
import ./stretches { Stretch }
import ./surd { Surd }

// `met` is the route's contacts with that cable.
pub fn earned(route: Polyline, met: [Contact], limits: Limits) -> List<Stretch> {
  // Each crossing that passes earns one exemption, and nothing else earns any.
  claim result.size == met.count(contact => contact.manner.passes(limits.min_crossing))
  claim every contact in met {
    if contact.manner.passes(limits.min_crossing) {
      result.has(around(route, contact, limits.exempt))
    }
  }

  claim every stretch in result {
    any contact in met {
      contact.manner.passes(limits.min_crossing)
        and stretch == around(route, contact, limits.exempt)
    }
  }

  met
    .filter(contact => contact.manner.passes(limits.min_crossing))
    .map(crossing => around(route, crossing, limits.exempt))
}

// Follows the route both ways from a crossing, until it first gets more than `radius` away. A part
// of the route that comes back into that circle later isn't exempt.
fn around(route: Polyline, crossing: Contact, radius: Meters) -> Stretch {
  var start = Surd.from_int(0), end = Surd.from_int(route.size)
  for index in reverse 0..=crossing.leg {
    entry = chord(route, index, crossing, radius).start
    if Surd.from_int(index).is_below(entry) {
      start = entry
      break
    }
  }

  for index in crossing.leg..route.size {
    exit = chord(route, index, crossing, radius).end
    if exit.is_below(Surd.from_int(index + 1)) {
      end = exit
      break
    }
  }

  Stretch { start, end }
}

// Where the line of a leg enters and leaves the circle around a crossing. The crossing needn't be
// at whole meters, so it's reached by way of the start of its own leg.
fn chord(route: Polyline, index: Int, crossing: Contact, radius: Meters) -> Stretch {
  leg = route[index]
  to_start = leg.start.to(route[crossing.leg].start)
  onward = route[crossing.leg].direction()
  center = Center {
    ahead: scaled_sum(dot(leg.direction(), to_start), dot(leg.direction(), onward), crossing.part),
    aside: scaled_sum(
      cross(leg.direction(), to_start),
      cross(leg.direction(), onward),
      crossing.part,
    ),
    scale: crossing.part.scale,
  }

  found = spacing.chord(leg, center, radius) else panic("the walk hasn't left the circle")
  found.on_leg(index)
}

// (initial + rate * part.first / part.scale) * part.scale
fn scaled_sum(initial: Int, rate: Int, part: Part) -> Integer {
  Integer.from_i128(i128(initial) * part.scale + i128(rate) * part.first)
}
