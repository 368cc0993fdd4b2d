// Exact stretches of a route. A position is a leg's index plus the fraction of that leg that's
// behind it, so the end of one leg and the start of the next are the same position.
import ./geometry { Part }
import ./surd { Surd }

// Includes both ends, which may be the same position.
pub data Stretch { start: Surd, end: Surd }

pub fn Stretch.at(position: Surd) -> Stretch { Stretch { start: position, end: position } }

pub fn Stretch.of_part(leg: Int, part: Part) -> Stretch {
  Stretch {
    start: Surd.ratio(part.first, part.scale).plus(leg),
    end: Surd.ratio(part.last, part.scale).plus(leg),
  }
}

// All of a leg, in fractions of that leg.
pub fn Stretch.whole_leg() -> Stretch { Stretch { start: Surd.from_int(0), end: Surd.from_int(1) } }

// Turns fractions of a leg into positions on the route.
pub fn Stretch.on_leg(self, leg: Int) -> Stretch {
  Stretch { start: @start.plus(leg), end: @end.plus(leg) }
}

pub fn Stretch.has_length(self) -> Bool { @start.is_below(@end) }

// Returns none if the two share at most a point.
pub fn Stretch.overlap(self, other: Stretch) -> Stretch? {
  both = Stretch { start: surd.greater(@start, other.start), end: surd.lesser(@end, other.end) }
  if both.has_length() { both } else { none }
}

// Returns the same positions in route order, with stretches that overlap or touch joined into one.
pub fn merged(take pieces: List<Stretch>) -> List<Stretch> {
  pieces.sort_with((a, b) => a.start.is_below(b.start))

  var joined = List<Stretch>()
  for next in take pieces {
    if joined.is_empty() or joined[joined.size - 1].end.is_below(next.start) {
      joined.push(next)
    } else {
      edit last = joined[joined.size - 1]
      last.end = surd.greater(last.end, next.end)
    }
  }

  joined
}

// Returns what's left of `kept` outside `removed`. Both are as `merged` gives them. Removing a lone
// point doesn't split a stretch.
pub fn without(kept: [Stretch], removed: [Stretch]) -> List<Stretch> {
  var left = List<Stretch>()
  for stretch in kept {
    var start = stretch.start
    first_gap = removed.partition_point(gap => not stretch.start.is_below(gap.end))
    for gap in removed[first_gap..] {
      if not gap.start.is_below(stretch.end) { break }
      if not gap.has_length() { continue }
      if start.is_below(gap.start) { left.push(Stretch { start, end: gap.start }) }
      start = gap.end
    }

    if start.is_below(stretch.end) { left.push(Stretch { start, end: stretch.end }) }
  }

  left
}
