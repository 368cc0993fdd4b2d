// The algebra behind geometry's claims, on plain numbers.
part of geometry

// (hx, hy) and (ex, ey) are two segments' directions, and (gx, gy) leads from one's start to the
// other's. They meet at n / d of the first and m / d of the second.
proof fn products_at_meeting(
  hx: Int,
  hy: Int,
  ex: Int,
  ey: Int,
  gx: Int,
  gy: Int,
  n: Int,
  m: Int,
  d: Int,
) {
  require gx * d == hx * n - ex * m, gy * d == hy * n - ey * m
  claim (gx * ey - gy * ex) * d == (hx * ey - hy * ex) * n
  claim (gx * hy - gy * hx) * d == (hx * ey - hy * ex) * m
  claim (hx * hx + hy * hy) * n == (hx * gx + hy * gy) * d + (hx * ex + hy * ey) * m
}

proof fn fraction_of_whole(part: Int, whole: Int, n: Int, d: Int) {
  require d > 0, 0 <= n <= d, part * d == whole * n
  claim min(whole, 0) <= part <= max(whole, 0)
}

proof fn within_both_ranges(scale: Int, at_start: Int, at_end: Int, n: Int, m: Int, d: Int) {
  require scale >= 0, d > 0, 0 <= n <= d, 0 <= m <= d
  require scale * n == at_start * d + (at_end - at_start) * m
  claim max(min(at_start, at_end), 0) * d <= n * scale <= min(max(at_start, at_end), scale) * d
  claim max(min(at_start, at_end), 0) <= min(max(at_start, at_end), scale)
}

// The point (vx, vy) is behind an end, so it's at least as near to that end as to the rest.
proof fn end_is_nearest(hx: Int, hy: Int, vx: Int, vy: Int, r: Int, n: Int, d: Int) {
  require d > 0, n >= 0, squared(hx * n - vx * d) + squared(hy * n - vy * d) < squared(r * d)
  claim if hx * vx + hy * vy <= 0 { vx * vx + vy * vy < r * r }

  if hx * vx + hy * vy <= 0 {
    mul_nonnegative(n * d, -(hx * vx + hy * vy))
    prove squared(hx * n) + squared(hy * n) >= 0
    cancel_square(vx * vx + vy * vy, r * r, d)
  }
}

// A point is at least as near to a line as to any point on it.
proof fn line_is_nearest(hx: Int, hy: Int, vx: Int, vy: Int, r: Int, n: Int, d: Int) {
  require d > 0, hx != 0 or hy != 0
  require squared(hx * n - vx * d) + squared(hy * n - vy * d) < squared(r * d)
  claim squared(hx * vy - hy * vx) < r * r * (hx * hx + hy * hy)

  qx = hx * n - vx * d
  qy = hy * n - vy * d
  length_squared = hx * hx + hy * hy
  scale_strictly(squared(qx) + squared(qy), squared(r * d), length_squared)
  prove (squared(qx) + squared(qy)) * length_squared
    == squared(hx * qx + hy * qy) + squared(hx * vy - hy * vx) * (d * d)
  cancel_square(squared(hx * vy - hy * vx), r * r * length_squared, d)
}

proof fn scale_strictly(a: Int, b: Int, factor: Int) {
  require a < b, factor > 0
  claim a * factor < b * factor
}

proof fn cancel_square(a: Int, b: Int, d: Int) {
  require a * (d * d) < b * (d * d)
  claim a < b
}
