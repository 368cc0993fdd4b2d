// The headings of a line that count for the angle of a crossing. A short leg says little about
// where a line runs, so one that ends near the crossing has a leg added beyond it.
import ./distances
import ./geometry { Place, Point, Segment, Vector }
import ./numbers { Ratio }
import ./positions { leg_is_near_point }

// An added leg reaches to the first point that's at least this far from the crossing.
const added_leg_reach = 100

// At a crossing that's `along` the line's leg number `index`, this is the heading of that leg, or
// of one that's added ahead of it or behind it. At a corner, each of the two legs answers for its
// own side.
pub spec fn has_heading(line: [Segment], index: Int, along: Ratio, heading: Vector) -> Bool {
  opaque

  require 0 <= index < line.size

  heading == line[index].direction()
    or (along.above < along.below and is_added_ahead(line, index, along, heading))
    or (along.above > 0 and is_added_behind(line, index, along, heading))
}

spec fn is_added_ahead(line: [Segment], index: Int, along: Ratio, heading: Vector) -> Bool {
  opaque

  require 0 <= index < line.size

  any far in index + 1..line.size {
    heading == line[index].end.to(line[far].end)
      and not is_close(line[index], along, line[far].end)
      and every i in index..far { is_close(line[index], along, line[i].end) }
  }
}

spec fn is_added_behind(line: [Segment], index: Int, along: Ratio, heading: Vector) -> Bool {
  opaque

  require 0 <= index < line.size

  any far in 0..index {
    heading == line[index].start.to(line[far].start)
      and not is_close(line[index], along, line[far].start)
      and every i in far + 1..=index { is_close(line[index], along, line[i].start) }
  }
}

spec fn is_close(leg: Segment, along: Ratio, point: Point) -> Bool {
  leg_is_near_point(leg, along, point, added_leg_reach)
}

// The crossing is on the line's leg number `index`.
pub fn at_crossing(line: [Segment], index: Size, crossing: Place) -> List<Vector> {
  require index < line.size
  claim every heading in result { not heading.is_zero() }
  claim every along: Ratio {
    every heading: Vector {
      if crossing.is_at(along) {
        result.has(heading) == has_heading(line, index, along, heading)
      }
    }
  }

  var found: List<Vector> = [line[index].direction()]
  if not crossing.is_leg_end() and added_ahead(line, index, crossing) is some(ahead) {
    found.push(ahead)
  }

  if not crossing.is_leg_start() and added_behind(line, index, crossing) is some(behind) {
    found.push(behind)
  }

  found
}

fn added_ahead(line: [Segment], index: Size, crossing: Place) -> Vector? {
  require index < line.size
  claim if result is some(heading) { not heading.is_zero() }
  claim every along: Ratio {
    every heading: Vector {
      if crossing.is_at(along) {
        (result == heading) == is_added_ahead(line, index, along, heading)
      }
    }
  }

  leg = line[index]
  far = index + try line[index..].find_where(later => is_far(leg, crossing, later.end))
  if far == index { none } else { leg.end.to(line[far].end) }
}

fn added_behind(line: [Segment], index: Size, crossing: Place) -> Vector? {
  require index < line.size
  claim if result is some(heading) { not heading.is_zero() }
  claim every along: Ratio {
    every heading: Vector {
      if crossing.is_at(along) {
        (result == heading) == is_added_behind(line, index, along, heading)
      }
    }
  }

  leg = line[index]
  far = try line[..index + 1].find_last_where(earlier => is_far(leg, crossing, earlier.start))
  if far == index { none } else { leg.start.to(line[far].start) }
}

fn is_far(leg: Segment, crossing: Place, point: Point) -> Bool {
  claim every along: Ratio {
    if crossing.is_at(along) { result == not is_close(leg, along, point) }
  }

  not distances.is_near(leg, crossing, point, added_leg_reach)
}
