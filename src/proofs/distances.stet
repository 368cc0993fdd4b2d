// Why a distance that's worked out at one scale settles what's near at any other.
part of distances

spec fn is_shorter(x: Int, y: Int, scale: Int, meters: Int) -> Bool {
  opaque

  squared(x) + squared(y) < squared(meters * scale)
}

// `x` and `y` are the way from `point` to `place`, times its scale.
proof fn scale_changes_nothing(leg: Segment, place: Place, point: Point, x: Int, y: Int) {
  require x == leg.x_at(place.step, place.scale) - point.x * place.scale
  require y == leg.y_at(place.step, place.scale) - point.y * place.scale
  claim every along: Ratio {
    every meters: Int {
      if place.is_at(along) {
        leg_is_near_point(leg, along, point, meters) == is_shorter(x, y, place.scale, meters)
      }
    }
  } by {
    if place.is_at(along) {
      (x2, y2) = (
        leg.x_at(along.above, along.below) - point.x * along.below,
        leg.y_at(along.above, along.below) - point.y * along.below,
      )
      same_way(x, y, place.scale, x2, y2, along.below, meters)
    }
  }
}

proof fn same_way(x: Int, y: Int, k: Int, x2: Int, y2: Int, k2: Int, meters: Int) {
  require k > 0, k2 > 0, x * k2 == x2 * k, y * k2 == y2 * k
  claim is_shorter(x, y, k, meters) == is_shorter(x2, y2, k2, meters)

  common = squared(meters * k * k2) - squared(x * k2) - squared(y * k2)
  zones.factor_keeps_sign(common, squared(meters * k) - squared(x) - squared(y), squared(k2))
  zones.factor_keeps_sign(common, squared(meters * k2) - squared(x2) - squared(y2), squared(k))
}

proof fn shorter_is_in_box(x: Int, y: Int, scale: Int, meters: Int) {
  require scale > 0, meters >= 0
  claim if is_shorter(x, y, scale, meters) { max(x.abs(), y.abs()) < meters * scale }
}

proof fn diamond_is_shorter(x: Int, y: Int, scale: Int, meters: Int) {
  claim if x.abs() + y.abs() < meters * scale { is_shorter(x, y, scale, meters) }

  squares_keep_order(x.abs() + y.abs(), meters * scale)
}

proof fn squares_keep_order(a: Int, b: Int) {
  claim if 0 <= a < b { squared(a) < squared(b) }
}

proof fn floor_keeps_order(x: Int, y: Int, scale: Int, square: Int, root: Int, meters: Int) {
  require square * squared(scale) <= squared(x) + squared(y) < (square + 1) * squared(scale)
  require root >= 0, squared(root) <= square < squared(root + 1)
  claim if meters >= 0 { (root < meters) == is_shorter(x, y, scale, meters) }
}
