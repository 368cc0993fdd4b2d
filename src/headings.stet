// The headings of a line that count for the angle of a crossing. A short leg says little about
// where a line runs, so one that ends near the crossing has a leg added beyond it.
import ./geometry { Point, Segment, Vector }
import ./numbers { Ratio }
import ./positions { leg_is_near_point }

// An added leg reaches to the first point that's at least this far from the crossing.
const added_leg_reach = 100

// At a crossing that's `along` the line's leg number `index`, this is the heading of that leg, or
// of one that's added ahead of it or behind it. At a corner, each of the two legs answers for its
// side.
pub spec fn has_heading(line: [Segment], index: Int, along: Ratio, heading: Vector) -> Bool {
  opaque

  require 0 <= index < line.size

  leg = line[index]
  heading == leg.direction()
    or (along.above < along.below and any far in index + 1..line.size {
      heading == leg.end.to(line[far].end)
        and not is_close(leg, along, line[far].end)
        and every i in index..far { is_close(leg, along, line[i].end) }
    })
    or (along.above > 0 and any far in 0..index {
      heading == leg.start.to(line[far].start)
        and not is_close(leg, along, line[far].start)
        and every i in far + 1..=index { is_close(leg, along, line[i].start) }
    })
}

spec fn is_close(leg: Segment, along: Ratio, point: Point) -> Bool {
  leg_is_near_point(leg, along, point, added_leg_reach)
}
