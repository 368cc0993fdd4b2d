// Exact stretches of a route. A position is a leg's index plus the fraction of that leg that's
// behind it, so the end of one leg and the start of the next are the same position.
import ./geometry { Part }
import ./surd { Surd }

// Includes both ends, which may be the same position.
pub data Stretch { start: Surd, end: Surd }

pub fn Stretch.at(position: Surd) -> Stretch { Stretch { start: position, end: position } }

pub fn Stretch.of_part(leg: Int, part: Part) -> Stretch {
  Stretch {
    start: Surd.ratio(part.first, part.scale).plus(leg),
    end: Surd.ratio(part.last, part.scale).plus(leg),
  }
}

pub fn Stretch.has_length(self) -> Bool { @start.is_below(@end) }
