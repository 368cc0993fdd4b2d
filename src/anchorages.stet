// Finds the stretches of a route that are in an anchorage.
import ./geometry { Polyline, Segment, cross }
import ./stretches { Stretch }
import ./surd { Surd }

// The outline counts as inside, so a route that only touches it gives a stretch with no length.
pub fn stretches_inside(route: Polyline, outline: Polyline) -> List<Stretch> {
  var found = List<Stretch>()
  for index, leg in route {
    for part in parts_inside(leg, outline) { found.push(part.on_leg(index)) }
    for edge in outline {
      if leg.shared_with(edge) is some(part) { found.push(Stretch.of_part(index, part)) }
    }
  }

  stretches.merged(found)
}

// The leg's endless line goes in at one edge and out at the next. A corner that's on the line
// counts as being to its right, so these parts may leave out where the leg runs along the outline.
fn parts_inside(leg: Segment, outline: Polyline) -> List<Stretch> {
  heading = leg.direction()
  var cuts = List<Surd>()
  for edge in outline {
    gap = leg.start.to(edge.start)
    if (cross(heading, gap) > 0) != (cross(heading, leg.start.to(edge.end)) > 0) {
      cuts.push(Surd.ratio(cross(gap, edge.direction()), cross(heading, edge.direction())))
    }
  }

  cuts.sort_with((a, b) => a.is_below(b))
  cuts.chunks(2)
    .filter_map(pair => Stretch { start: pair[0], end: pair[1] }.overlap(Stretch.whole_leg()))
}
