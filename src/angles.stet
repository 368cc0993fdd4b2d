// Angles and their limits. Both are kept as a rise over a run, so that two whole-number products
// compare them exactly.
import ./geometry { Vector, cross, dot }

// A limit, from 0/1 (no angle) to 1/0 (a right angle).
pub data Slope { rise: Int, run: Int } where rise >= 0 and run >= 0 and (rise > 0 or run > 0)

// An angle from 0° to 180°. The run is negative if it's wider than a right angle.
pub data Angle { rise: Int, run: Int } where rise >= 0

// How far the route turns, to either side, when its heading changes.
pub fn bend(before: Vector, after: Vector) -> Angle {
  Angle { rise: cross(before, after).abs(), run: dot(before, after) }
}

// The smaller angle between two lines, whichever way each one runs.
pub fn between_lines(a: Vector, b: Vector) -> Angle {
  claim if not a.is_zero() and not b.is_zero() { result.is_proper() }
  claim every limit: Slope { result.reaches(limit) == cut_steeply(a, b, limit) }

  Angle { rise: cross(a, b).abs(), run: dot(a, b).abs() }
}

pub fn Angle.is_at_most(self, limit: Slope) -> Bool {
  @run >= 0 and i128(@rise) * limit.run <= i128(limit.rise) * @run
}

pub fn Angle.is_at_least(self, limit: Slope) -> Bool {
  i128(@rise) * limit.run >= i128(limit.rise) * @run
}

// It's from 0° to 90°, and isn't 0/0.
pub spec fn Angle.is_proper(self) -> Bool { @run >= 0 and @rise + @run > 0 }

pub spec fn Angle.reaches(self, limit: Slope) -> Bool { @rise * limit.run >= limit.rise * @run }

pub fn shallower(a: Angle, b: Angle) -> Angle {
  require a.run >= 0, b.run >= 0
  claim result == a or result == b
  claim every limit: Slope {
    if a.is_proper() and b.is_proper() {
      result.reaches(limit) == (a.reaches(limit) and b.reaches(limit))
    }
  }

  if i128(b.rise) * a.run < i128(a.rise) * b.run { b } else { a }
}

// The least angle between a line along one of `these` and a line along one of `those`.
pub fn shallowest_between(these: [Vector], those: [Vector]) -> Angle {
  proved require every a in these { not a.is_zero() }, every b in those { not b.is_zero() }
  claim result.is_proper()
  claim every limit: Slope {
    result.reaches(limit) == every a in these {
      every b in those { cut_steeply(a, b, limit) }
    }
  }

  var least = Angle { rise: 1, run: 0 }
  for a in these {
    for b in those { least = shallower(least, between_lines(a, b)) }
  }

  least
}

pub fn Angle.in_lowest_terms(self) -> Angle {
  require @rise != 0 or @run != 0
  claim result.is_proper() == @is_proper()
  claim every limit: Slope { result.reaches(limit) == @reaches(limit) }

  common = @rise.gcd(@run)
  Angle { rise: @rise / common, run: @run / common }
}

// Only for display.
pub fn Angle.degrees(self) -> F64 { F64(@rise).atan2(F64(@run)).to_degrees() }

// The tangent of the angle from `a` to `b` is `sideways(a, b) / forward(a, b)`.
spec fn sideways(a: Vector, b: Vector) -> Int { max(a.x * b.y - a.y * b.x, a.y * b.x - a.x * b.y) }
spec fn forward(a: Vector, b: Vector) -> Int { a.x * b.x + a.y * b.y }

pub proof fn bends_are_judged_exactly(a: Vector, b: Vector, limit: Slope) {
  claim if forward(a, b) >= 0 {
    bend(a, b).is_at_most(limit) == (sideways(a, b) * limit.run <= limit.rise * forward(a, b))
  }

  // No limit lets the route double back, and none refuses a route that goes straight on.
  claim if forward(a, b) < 0 { not bend(a, b).is_at_most(limit) }
  claim bend(a, a).is_at_most(limit)
}

// Lines along `a` and `b` meet at `limit`, or more steeply.
pub spec fn cut_steeply(a: Vector, b: Vector, limit: Slope) -> Bool {
  sideways(a, b) * limit.run >= limit.rise * max(forward(a, b), -forward(a, b))
}

pub proof fn crossings_are_judged_exactly(a: Vector, b: Vector, limit: Slope) {
  claim between_lines(a, b).is_at_least(limit) == cut_steeply(a, b, limit)

  // A right angle is always steep enough, and it doesn't matter from which end a cable is entered.
  claim if forward(a, b) == 0 { between_lines(a, b).is_at_least(limit) }
  claim between_lines(a, b) == between_lines(a, Vector { x: -b.x, y: -b.y })
}
