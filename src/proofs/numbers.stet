// Why squaring twice decides the order. Throughout, the sum is w + root(f) + root(s).
part of numbers

proof fn unroot_keeps_order(a: Int, b: Int) {
  claim (a < b) == (unroot(a) < unroot(b)), (b < a) == (unroot(b) < unroot(a))
}

// Comparing root(f) with p is the same as comparing k times each.
proof fn root_scales(f: Int, p: Int, k: Int, big_f: Int, big_p: Int) {
  require k > 0, big_f == f * k * k, big_p == p * k
  claim (big_f > unroot(big_p)) == (f > unroot(p)), (big_f < unroot(big_p)) == (f < unroot(p))
}

proof fn exceeded_is_lesser(x: Number, p: Ratio, q: Ratio) {
  claim if x.exceeds(p) and not x.exceeds(q) { p.above * q.below < q.above * p.below }

  (at_p, at_q) = (p.above * x.scale - x.whole * p.below, q.above * x.scale - x.whole * q.below)
  square = x.square * p.below * p.below * q.below * q.below
  root_scales(x.square * p.below * p.below, at_p, q.below, square, at_p * q.below)
  root_scales(x.square * q.below * q.below, at_q, p.below, square, at_q * p.below)
  unroot_keeps_order(at_p * q.below, at_q * p.below)
}

// b - a, times both scales.
spec fn gap(a: Number, b: Number) -> (Int, Int, Int) {
  (
    b.whole * a.scale - a.whole * b.scale,
    -(a.square * b.scale * b.scale),
    b.square * a.scale * a.scale,
  )
}

spec fn has_positive_gap(a: Number, b: Number) -> Bool {
  (w, f, s) = gap(a, b)
  is_positive(w, f, s)
}

proof fn order_against_ratio(x: Number, ratio: Ratio) {
  spec plain = Number { whole: ratio.above, square: 0, scale: ratio.below }
  claim x.is_below(plain) == (x.versus(ratio) < 0), plain.is_below(x) == (x.versus(ratio) > 0)

  unfold x.versus(ratio)
  order_is_decided_by_squaring(plain, x)
  signs_of_sum(
    ratio.above * x.scale - x.whole * ratio.below,
    0,
    -(x.square * ratio.below * ratio.below),
  )
}

proof fn excess_of_nothing(w: Int, f: Int, s: Int) {
  require unroot(w) + f == 0, s != 0
  claim excess(w, f, s) < 0

  prove f.abs() == w * w, unroot(2 * w) * f == -unroot(2 * w * w)
}

proof fn gap_decides_order(a: Number, b: Number) {
  claim a.is_below(b) == has_positive_gap(a, b)

  prove every ratio: Ratio {
    if not a.exceeds(ratio) and b.exceeds(ratio) { has_positive_gap(a, b) }
  } by {
    separated_have_gap(a, b, ratio)
  }

  if has_positive_gap(a, b) { gap_has_ratio(a, b) }
}

// Ratios just under both roots show that the sum is positive, whichever is added first.
proof fn roots_can_swap(w: Int, f: Int, s: Int) {
  claim if is_positive(w, f, s) { is_positive(w, s, f) }

  if is_positive(w, f, s) {
    Ratio { above: p, below: d } = close_under_root(w, f, s)
    Ratio { above: q, below: e } = with_margin(w * d + p, 1, s * d * d, 0)
    root_scales(f * d * d, p, e, f * d * d * e * e, p * e)
    unroot_keeps_order(-(p * e), w * d * e + q)
    bounds_show_positive(w * d * e, s * d * d * e * e, f * d * d * e * e, q, w * d * e + q)
    positive_scales(w * d, s * d * d, f * d * d, e)
    positive_scales(w, s, f, d)
  }
}

proof fn separated_have_gap(a: Number, b: Number, ratio: Ratio) {
  require not a.exceeds(ratio), b.exceeds(ratio)
  claim has_positive_gap(a, b)

  (w, f, s) = gap(a, b)
  (n, d) = (ratio.above, ratio.below)
  (at_a, at_b) = (n * a.scale - a.whole * d, n * b.scale - b.whole * d)
  root_scales(a.square * d * d, at_a, b.scale, -(f * d * d), at_a * b.scale)
  root_scales(b.square * d * d, at_b, a.scale, s * d * d, at_b * a.scale)
  bounds_show_positive(w * d, f * d * d, s * d * d, -(at_a * b.scale), -(at_b * a.scale))
  positive_scales(w, f, s, d)
}

proof fn positive_scales(w: Int, f: Int, s: Int, d: Int) {
  require d > 0
  claim is_positive(w * d, f * d * d, s * d * d) == is_positive(w, f, s)

  root_scales(-f, w, d, -(f * d * d), w * d)
  root_scales(
    -(unroot(2 * w) * f),
    w * w + f.abs() - s.abs(),
    d * d,
    -(unroot(2 * (w * d)) * (f * d * d)),
    (w * d) * (w * d) + (f * d * d).abs() - (s * d * d).abs(),
  )
}

// If p <= root(f) and -q < root(s), where q is w + p, the sum is positive.
proof fn bounds_show_positive(w: Int, f: Int, s: Int, p: Int, q: Int) {
  require q == w + p, unroot(p) <= f, unroot(q) + s > 0
  claim is_positive(w, f, s)

  unroot_keeps_order(-w, p)
  unroot_keeps_order(w * w + f.abs() - q * q, w * w + f.abs() - s.abs())
  if q > 0 { square_grows(w, f, p, q) } else if unroot(w) + f <= 0 { square_shrinks(w, f, p, q) }
}

// If 0 < q <= w + root(f), then q² <= (w + root(f))².
proof fn square_grows(w: Int, f: Int, p: Int, q: Int) {
  require q == w + p, q > 0, unroot(p) <= f
  claim unroot(w * w + f.abs() - q * q) + unroot(2 * w) * f >= 0

  (level, slack) = (w * w + f.abs() - q * q, f.abs() - p * p)
  prove level * level - 4 * w * w * f.abs() == slack * (slack - 4 * w * q)
  if f < 0 {
    // The root pulls the sum down, and `level` outweighs it.
    prove p < 0, w * q > 0, level >= 0
  } else if p <= 0 {
    // Neither term is negative.
    prove level >= 0, unroot(2 * w) * f >= 0
  } else if w < 0 {
    mul_nonnegative(slack, slack - 4 * w * q)
  } else if level < 0 {
    prove slack <= 4 * w * q
  }
}

// If q <= w + root(f) <= 0, then q² >= (w + root(f))².
proof fn square_shrinks(w: Int, f: Int, p: Int, q: Int) {
  require q == w + p, q <= 0, unroot(p) <= f, unroot(w) + f <= 0
  claim unroot(w * w + f.abs() - q * q) + unroot(2 * w) * f <= 0

  (level, slack) = (w * w + f.abs() - q * q, f.abs() - p * p)
  prove level * level - 4 * w * w * f.abs() == slack * (slack - 4 * w * q)
  if w > 0 {
    if slack < 4 * w * q {
      prove level <= 2 * w * w
      unroot_keeps_order(level, 2 * w * w)
    }
  } else if f < 0 {
    mul_nonnegative(-slack, 4 * w * q - slack)
  } else if p >= 0 {
    mul_nonnegative(slack, 4 * w * q - slack)
  } else {
    prove level <= f
  }
}

proof fn gap_has_ratio(a: Number, b: Number) {
  require has_positive_gap(a, b)
  claim a.is_below(b)

  (w, f, s) = gap(a, b)
  Ratio { above: p, below: d } = close_under_root(w, f, s)
  (above, below) = (a.whole * b.scale * d - p, a.scale * b.scale * d)
  root_scales(
    -(f * d * d),
    -p,
    a.scale,
    a.square * below * below,
    above * a.scale - a.whole * below,
  )
  root_scales(
    s * d * d,
    -(w * d + p),
    b.scale,
    b.square * below * below,
    above * b.scale - b.whole * below,
  )
  prove not a.exceeds(Ratio { above, below }), b.exceeds(Ratio { above, below })
}

// A ratio that's at most root(f), and so close to it that it keeps the sum positive.
spec fn close_under_root(w: Int, f: Int, s: Int) -> Ratio {
  opaque

  require is_positive(w, f, s)
  claim unroot(result.above) <= f * result.below * result.below
  claim unroot(w * result.below + result.above) + s * result.below * result.below > 0

  proof unfold is_positive(w, f, s)

  if unroot(w) + f > 0 and s >= 0 { return with_margin(w, 1, f, 0) }

  (level, margin) = (w * w + f.abs() - s.abs(), 2 * f.abs() + 3)
  found = if s < 0 {
    with_margin(level, 2 * w, f, margin)
  } else {
    with_margin(-level, -2 * w, f, margin)
  }

  proof margin_covers_rounding(w, f, s, found.above, found.below)
  found
}

spec fn is_floor_root(n: Int, square: Int) -> Bool { unroot(n) <= square < unroot(n + 1) }

spec fn floor_root(square: Int) -> Int {
  opaque

  decreases square.abs()
  claim is_floor_root(result, square)

  if square == 0 { return 0 }
  near = floor_root(if square > 0 { square - 1 } else { square + 1 })
  if unroot(near) > square {
    near - 1
  } else if unroot(near + 1) <= square {
    near + 1
  } else {
    near
  }
}

// Rounds root(f) down so finely that a + b * root(f) stays above `margin` of those steps.
spec fn with_margin(a: Int, b: Int, f: Int, margin: Int) -> Ratio {
  opaque

  require unroot(a) + unroot(b) * f > 0, margin >= 0
  claim is_floor_root(result.above, f * result.below * result.below)
  claim a * result.below + b * result.above > margin

  c = margin + b.abs()
  d = c + 2 * c * a.abs() + 1
  n = floor_root(f * d * d)
  proof {
    mul_nonnegative(c, a.abs())
    multiple_of_root(b, n, f * d * d)
    mul_monotonic(1, unroot(a) + unroot(b) * f, d * d)
    steps_are_fine_enough(a, c, d)
    unroot_keeps_order(c - a * d, b * n + b.abs())
  }

  Ratio { above: n, below: d }
}

proof fn multiple_of_root(b: Int, n: Int, square: Int) {
  require is_floor_root(n, square)
  claim unroot(b) * square <= unroot(b * n + b.abs())
}

proof fn steps_are_fine_enough(a: Int, c: Int, d: Int) {
  require c >= 0, d > c + 2 * c * a.abs()
  claim unroot(c - a * d) + unroot(a) * d * d < d * d
}

proof fn margin_covers_rounding(w: Int, f: Int, s: Int, n: Int, d: Int) {
  spec excess = (w * w + f.abs() - s.abs()) * d + 2 * w * n

  require d > 0, is_floor_root(n, f * d * d), s >= 0 or unroot(w) + f > 0
  require (if s < 0 { excess } else { -excess }) > 2 * f.abs() + 3

  claim unroot(w * d + n) + s * d * d > 0

  prove if s < 0 { w * d + n >= 0 } by { root_scales(f, -w, d, f * d * d, -(w * d)) }

  rounding_error(f, n, d)
}

proof fn rounding_error(f: Int, n: Int, d: Int) {
  require d > 0, is_floor_root(n, f * d * d)
  claim (n * n - f.abs() * d * d).abs() <= (2 * f.abs() + 3) * d

  prove (n * n - f.abs() * d * d).abs() <= 2 * n.abs() + 1
}
