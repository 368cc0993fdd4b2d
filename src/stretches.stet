// Exact stretches of a route. A position is a leg's index plus the fraction of that leg that's
// behind it, so the end of one leg and the start of the next are the same position.
import ./geometry { Part }
import ./numbers { Ratio }
import ./ordering
import ./positions { is_in_part }
import ./surd { Surd }

// Includes both ends, which may be the same position.
pub data Stretch { start: Surd, end: Surd }

pub spec fn Stretch.has(self, position: Ratio) -> Bool {
  @start.value().versus(position) <= 0 <= @end.value().versus(position)
}

// It has this fraction of a leg, and what's next to it on that leg.
pub spec fn Stretch.surrounds(self, along: Ratio) -> Bool {
  @has(along)
    and (along.above == 0 or @start.value().versus(along) < 0)
    and (along.above == along.below or @end.value().versus(along) > 0)
}

// It's more than a point.
pub spec fn Stretch.is_long(self) -> Bool { @start.value().is_below(@end.value()) }

pub spec fn Stretch.starts_by(self, other: Stretch) -> Bool {
  @start.value().is_at_most(other.start.value())
}

// There's a gap between them.
pub spec fn Stretch.is_before(self, other: Stretch) -> Bool {
  @end.value().is_below(other.start.value())
}

// They have at most an end in common.
pub spec fn Stretch.is_beside(self, other: Stretch) -> Bool {
  @end.value().is_at_most(other.start.value()) or other.end.value().is_at_most(@start.value())
}

pub spec fn Stretch.is_within(self, other: Stretch) -> Bool {
  other.starts_by(self) and @end.value().is_at_most(other.end.value())
}

pub spec fn covers(pieces: [Stretch], position: Ratio) -> Bool {
  any piece in pieces { piece.has(position) }
}

pub spec fn surround(pieces: [Stretch], along: Ratio) -> Bool {
  any piece in pieces { piece.surrounds(along) }
}

pub spec fn have_length(pieces: [Stretch]) -> Bool {
  every piece in pieces { piece.is_long() }
}

pub spec fn are_apart(pieces: [Stretch]) -> Bool {
  every i in 0..pieces.size {
    every j in 0..i { pieces[j].is_before(pieces[i]) }
  }
}

pub spec fn Stretch.avoids(self, gaps: [Stretch]) -> Bool {
  every gap in gaps { @is_beside(gap) }
}

pub proof fn has_no_gaps(stretch: Stretch, a: Ratio, between: Ratio, b: Ratio) {
  claim if stretch.has(a) and stretch.has(b) and between.is_between(a, b) { stretch.has(between) }

  (first, last) = if a.is_at_most(between) and between.is_at_most(b) { (a, b) } else { (b, a) }
  numbers.versus_falls(stretch.start.value(), first, between)
}

pub proof fn point_has_one_position(stretch: Stretch, a: Ratio, b: Ratio) {
  claim if not stretch.is_long() and stretch.has(a) and stretch.has(b) { a.equals(b) }

  plain = numbers.Number { whole: a.above, square: 0, scale: a.below }
  numbers.versus_without_root(plain, b)
}

// What's left of a leg beside a stretch has no fraction that the stretch surrounds.
pub proof fn beside_is_outside(piece: Stretch, gap: Stretch, along: Ratio) {
  require piece.is_long(), piece.is_within(Stretch.whole_leg()), piece.is_beside(gap)
  claim not (piece.has(along) and gap.surrounds(along))

  numbers.versus_without_root(Stretch.whole_leg().start.value(), along)
  numbers.versus_without_root(Stretch.whole_leg().end.value(), along)
}

pub fn Stretch.at(position: Surd) -> Stretch { Stretch { start: position, end: position } }

pub fn Stretch.of_part(leg: Int, part: Part) -> Stretch {
  claim every at: Ratio { result.has(at) == is_in_part(at.minus(leg), part) } by {
    numbers.versus_without_root(result.start.value(), at)
    numbers.versus_without_root(result.end.value(), at)
  }

  claim if part.first == part.last { not result.is_long() }

  Stretch {
    start: Surd.ratio(part.first, part.scale).plus(leg),
    end: Surd.ratio(part.last, part.scale).plus(leg),
  }
}

// All of a leg, in fractions of that leg.
pub fn Stretch.whole_leg() -> Stretch {
  claim every along: Ratio {
    result.has(along) == along.is_fraction() and result.surrounds(along) == along.is_fraction()
  } by {
    numbers.versus_without_root(result.start.value(), along)
    numbers.versus_without_root(result.end.value(), along)
  }

  claim result.is_long()

  Stretch { start: Surd.from_int(0), end: Surd.from_int(1) }
}

// Turns fractions of a leg into positions on the route.
pub fn Stretch.on_leg(self, leg: Int) -> Stretch {
  claim every at: Ratio {
    result.start.value().versus(at) == @start.value().versus(at.minus(leg))
      and result.end.value().versus(at) == @end.value().versus(at.minus(leg))
  } by {
    numbers.versus_shifted(@start.value(), leg, at)
    numbers.versus_shifted(@end.value(), leg, at)
  }

  claim result.is_long() == @is_long() by {
    numbers.order_is_decided_by_squaring(@start.value(), @end.value())
    numbers.order_is_decided_by_squaring(result.start.value(), result.end.value())
  }

  Stretch { start: @start.plus(leg), end: @end.plus(leg) }
}

pub fn Stretch.has_length(self) -> Bool { @start.is_below(@end) }

// Returns none if the two share at most a point.
pub fn Stretch.overlap(self, other: Stretch) -> Stretch? {
  claim if result is some(both) {
    both.is_long() and every at: Ratio { both.has(at) == (@has(at) and other.has(at)) }
  }

  claim every along: Ratio {
    if @surrounds(along) and other.surrounds(along) {
      result is some(both) and both.surrounds(along)
    }
  }

  both = Stretch { start: surd.greater(@start, other.start), end: surd.lesser(@end, other.end) }
  if both.has_length() { both } else { none }
}

// Returns the same positions in route order, with stretches that overlap or touch joined into one.
pub fn merged(take pieces: List<Stretch>) -> List<Stretch> {
  claim every at: Ratio { covers(result, at) == covers(old pieces, at) }
  claim are_apart(result)
  claim if have_length(old pieces) { have_length(result) }
  claim every piece in old pieces {
    any whole in result { piece.is_within(whole) }
  }

  claim every along: Ratio {
    if surround(old pieces, along) { surround(result, along) }
  }

  sorted = ordering.sorted_by(pieces, piece => piece.start)
  var joined = List<Stretch>()
  for done, next in sorted {
    invariant every at: Ratio { covers(joined, at) == covers(sorted[..done], at) }
    invariant are_apart(joined)
    invariant every piece in sorted[..done] {
      any whole in joined { piece.is_within(whole) }
    }

    invariant every along: Ratio {
      if surround(sorted[..done], along) { surround(joined, along) }
    }

    invariant every stretch in joined {
      every i in done..sorted.size { stretch.starts_by(sorted[i]) }
    }

    if joined.is_empty() or joined[joined.size - 1].end.is_below(next.start) {
      joined.push(next)
    } else {
      edit last = joined[joined.size - 1]
      last.end = surd.greater(last.end, next.end)
    }
  }

  joined
}

// Returns what's left of `kept` outside `removed`. Both are as `merged` gives them. Removing a lone
// point doesn't split a stretch.
pub fn without(kept: [Stretch], removed: [Stretch]) -> List<Stretch> {
  proved require are_apart(removed)
  claim every at: Ratio {
    if have_length(kept) and covers(kept, at) and not covers(removed, at) { covers(result, at) }
  }

  claim every at: Ratio {
    if covers(result, at) { covers(kept, at) }
  }

  claim have_length(result)
  claim every piece in result {
    any whole in kept { piece.is_within(whole) }
  }

  claim if have_length(removed) {
    every piece in result { piece.avoids(removed) }
  }

  var left = List<Stretch>()
  for stretch in kept { left.append(stretch.without(removed)) }

  left
}

fn Stretch.without(self, removed: [Stretch]) -> List<Stretch> {
  proved require are_apart(removed)
  claim every at: Ratio {
    if @is_long() and @has(at) and not covers(removed, at) { covers(result, at) }
  }

  claim every at: Ratio {
    if covers(result, at) { @has(at) }
  }

  claim every piece in result { piece.is_long() and piece.is_within(self) }
  claim if have_length(removed) {
    every piece in result { piece.avoids(removed) }
  }

  var left = List<Stretch>(), start = @start
  first_gap = removed.partition_point(gap => not @start.is_below(gap.end))
  prove if first_gap < removed.size { @start.value().is_below(removed[first_gap].end.value()) }

  for done, gap in removed[first_gap..] {
    invariant if have_length(removed) {
      every piece in left { piece.avoids(removed) }
    }

    invariant if have_length(removed) {
      every i in 0..first_gap + done { removed[i].end.value().is_at_most(start.value()) }
    }

    invariant @start.value().is_at_most(start.value())

    invariant every at: Ratio {
      if @is_long() and @has(at) and not covers(removed, at) and not covers(left, at) {
        start.value().versus(at) <= 0 and start.value().is_below(@end.value())
      }
    }

    if not gap.start.is_below(@end) { break }
    if not gap.has_length() { continue }
    if start.is_below(gap.start) { left.push(Stretch { start, end: gap.start }) }
    start = gap.end
  }

  if start.is_below(@end) { left.push(Stretch { start, end: @end }) }
  left
}
