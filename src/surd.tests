type Small = Int where -30 <= it <= 30
data Sample { whole: Small, square: Small, scale: Small } where scale != 0

fn number(whole: Int, square: Int, scale: Int) -> Surd {
  Surd(Integer.from_int(whole), Integer.from_int(square), Integer.from_int(scale))
}

fn Sample.exact(self) -> Surd { number(@whole, @square, @scale) }

fn Sample.value(self) -> F64 {
  root = if @square < 0 { -F64(-@square).sqrt() } else { F64(@square).sqrt() }
  (F64(@whole) + root) / F64(@scale)
}

// Numbers this small are either equal or much further apart than a float's error.
test "every pair of small numbers compares as their floats do" {
  var samples = List<Sample>()
  for whole in -3..=3 {
    for square in -9..=9 {
      for scale in [-2, 1, 3] { samples.push(Sample { whole, square, scale }) }
    }
  }

  for a in samples {
    for b in samples {
      gap = a.value() - b.value()
      expect a.exact().compare(b.exact())
        == if gap > 1e-12 { 1 } else if gap < -1e-12 { -1 } else { 0 }
    }
  }
}

test "arithmetic and rounding agree with floats" (sample: Sample, factor: Small, term: Small) {
  exact = sample.exact().times(factor).plus(term)
  value = sample.value() * F64(factor) + F64(term)
  expect (exact.to_float() - value).abs() < 1e-9
  expect F64(exact.floor()) == (value + 1e-9).floor()
  expect F64(exact.round()) == (value + 0.5 + 1e-9).floor()
}

test "a difference that's too small for a float decides" {
  n = 3_000_000_000
  expect number(0, n * n - 1, 1).compare(Surd.from_int(n)) == -1
  expect number(0, n * n, 1).compare(Surd.from_int(n)) == 0
  expect number(0, n * n + 1, 1).compare(number(1, (n - 1) * (n - 1) + 1, 1)) == -1
  expect number(0, n * n - 1, 1).floor() == n - 1
}
