// The algebra behind geometry's claims, on plain numbers.
part of geometry

// A fraction n / d of `whole` lies between 0 and `whole`.
proof fn fraction_of_whole(part: Int, whole: Int, n: Int, d: Int) {
  require d > 0, 0 <= n <= d, part * d == whole * n
  claim min(whole, 0) <= part <= max(whole, 0)
}

// A value that's n / d of the way from 0 to `scale`, and m / d of the way from `at_start` to
// `at_end`, is where those two ranges overlap.
proof fn within_both_ranges(scale: Int, at_start: Int, at_end: Int, n: Int, m: Int, d: Int) {
  require scale >= 0, d > 0, 0 <= n <= d, 0 <= m <= d
  require scale * n == at_start * d + (at_end - at_start) * m
  claim max(min(at_start, at_end), 0) * d <= n * scale <= min(max(at_start, at_end), scale) * d
  claim max(min(at_start, at_end), 0) <= min(max(at_start, at_end), scale)
}

// The point (vx, vy) is behind an end, so it's at least as near to that end as to the rest.
proof fn end_is_nearest(hx: Int, hy: Int, vx: Int, vy: Int, r: Int, n: Int, d: Int) {
  require d > 0, n >= 0, squared(hx * n - vx * d) + squared(hy * n - vy * d) < squared(r * d)
  claim if hx * vx + hy * vy <= 0 { vx * vx + vy * vy < r * r }

  if hx * vx + hy * vy <= 0 {
    mul_nonnegative(n * d, -(hx * vx + hy * vy))
    prove squared(hx * n) + squared(hy * n) >= 0
  }
}

// A point is at least as near to a line as to any point on it.
proof fn line_is_nearest(hx: Int, hy: Int, vx: Int, vy: Int, r: Int, n: Int, d: Int) {
  require d > 0, hx != 0 or hy != 0
  require squared(hx * n - vx * d) + squared(hy * n - vy * d) < squared(r * d)
  claim squared(hx * vy - hy * vx) < r * r * (hx * hx + hy * hy)

  qx = hx * n - vx * d
  qy = hy * n - vy * d
  length_squared = hx * hx + hy * hy
  scale_strictly(squared(qx) + squared(qy), squared(r * d), length_squared)
  prove (squared(qx) + squared(qy)) * length_squared
    == squared(hx * qx + hy * qy) + squared(hx * vy - hy * vx) * (d * d)
}

proof fn scale_strictly(a: Int, b: Int, factor: Int) {
  require a < b, factor > 0
  claim a * factor < b * factor
}
