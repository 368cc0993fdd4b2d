// Finds the stretches of a route that are inside a closed outline: an anchorage's or a landing's.
import ./geometry { Polyline, Segment, cross }
import ./numbers { Ratio }
import ./positions { leg_meets, meets }
import ./stretches { Stretch, covers }
import ./surd { Surd }

// The outline counts as inside, so a route that only touches it gives a stretch with no length.
pub fn stretches_inside(route: Polyline, outline: Polyline) -> List<Stretch> {
  claim every at: Ratio {
    if meets(route, at, outline) { covers(result, at) }
  }

  var found = List<Stretch>()
  for index, leg in route {
    // Wherever the legs so far are on the outline, that has been found.
    invariant every at: Ratio {
      if meets(route[..index], at, outline) { covers(found, at) }
    }

    for part in parts_inside(leg, outline) { found.push(part.on_leg(index)) }
    found.append(stretches_on_outline(leg, index, outline))
  }

  stretches.merged(found)
}

fn stretches_on_outline(leg: Segment, index: Int, outline: Polyline) -> List<Stretch> {
  claim every at: Ratio {
    covers(result, at) == any edge in outline { leg_meets(leg, at.minus(index), edge) }
  }

  var found = List<Stretch>()
  for done, edge in outline {
    invariant every at: Ratio {
      covers(found, at)
        == any earlier in outline[..done] { leg_meets(leg, at.minus(index), earlier) }
    }

    proof positions.legs_meet_in_shared_part(leg, edge)
    if leg.shared_with(edge) is some(part) { found.push(Stretch.of_part(index, part)) }
  }

  found
}

// The leg's endless line goes in at one edge and out at the next. A corner that's on the line
// counts as being to its right, so these parts may leave out where the leg runs along the outline.
fn parts_inside(leg: Segment, outline: Polyline) -> List<Stretch> {
  heading = leg.direction()
  var cuts = List<Surd>()
  for edge in outline {
    gap = leg.start.to(edge.start)
    if (cross(heading, gap) > 0) != (cross(heading, leg.start.to(edge.end)) > 0) {
      cuts.push(Surd.ratio(cross(gap, edge.direction()), cross(heading, edge.direction())))
    }
  }

  cuts.sort_with((a, b) => a.is_below(b))
  cuts.chunks(2)
    .filter_map(pair => Stretch { start: pair[0], end: pair[1] }.overlap(Stretch.whole_leg()))
}
