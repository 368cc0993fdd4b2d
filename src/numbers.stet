// What it means for one number with a root to be below another. This is only for claims, and
// shares nothing with the code in surd.stet that it judges.
part proofs/numbers

// (whole + root(square)) / scale, where root(n) is √|n| with the sign of n.
pub spec data Number { whole: Int, square: Int, scale: Int } where scale > 0

pub spec fn integer(n: Int) -> Number { Number { whole: n, square: 0, scale: 1 } }

pub spec data Ratio { above: Int, below: Int } where below > 0

pub spec fn Ratio.minus(self, n: Int) -> Ratio {
  Ratio { above: @above - n * @below, below: @below }
}

pub spec fn Ratio.is_at_most(self, other: Ratio) -> Bool {
  @above * other.below <= other.above * @below
}

pub spec fn Ratio.equals(self, other: Ratio) -> Bool {
  @above * other.below == other.above * @below
}

pub spec fn Ratio.is_between(self, a: Ratio, b: Ratio) -> Bool {
  opaque

  (a.is_at_most(self) and @is_at_most(b)) or (b.is_at_most(self) and @is_at_most(a))
}

pub spec fn Ratio.is_fraction(self) -> Bool { 0 <= @above <= @below }

// The inverse of root, which keeps numbers in their order.
pub spec fn unroot(n: Int) -> Int {
  if n < 0 { -(n * n) } else { n * n }
}

// The sign of this number minus `ratio`. With the root alone on its side, `unroot` of both
// sides compares whole numbers.
pub spec fn Number.versus(self, ratio: Ratio) -> Int {
  opaque

  claim -1 <= result <= 1

  (@square * ratio.below * ratio.below - unroot(ratio.above * @scale - @whole * ratio.below)).sign()
}

spec fn Number.exceeds(self, ratio: Ratio) -> Bool { @versus(ratio) > 0 }

// One real number is below another just if a ratio separates them.
pub spec fn Number.is_below(self, other: Number) -> Bool {
  opaque

  any ratio: Ratio { not @exceeds(ratio) and other.exceeds(ratio) }
}

pub spec fn Number.is_at_most(self, other: Number) -> Bool { not other.is_below(self) }

pub spec fn Number.equals(self, other: Number) -> Bool {
  @is_at_most(other) and other.is_at_most(self)
}

pub proof fn order_is_one_way(a: Number, b: Number) {
  about a.is_below(b)
  claim not (a.is_below(b) and b.is_below(a))

  prove every p: Ratio {
    every q: Ratio {
      not (b.exceeds(p) and not a.exceeds(p) and a.exceeds(q) and not b.exceeds(q))
    }
  } by {
    exceeded_is_lesser(a, q, p)
  }
}

pub proof fn order_is_transitive(a: Number, b: Number, c: Number) {
  about a.is_below(c), a.is_below(b)
  about a.is_below(c), b.is_below(c)
  claim if a.is_below(c) { a.is_below(b) or b.is_below(c) }
}

pub proof fn order_agrees_with_ratios(a: Number, b: Number, ratio: Ratio) {
  about a.is_below(b), a.versus(ratio)
  about a.is_below(b), b.versus(ratio)
  claim if a.is_below(b) { a.versus(ratio) < 0 or b.versus(ratio) > 0 }
  claim if a.versus(ratio) <= 0 and b.versus(ratio) > 0 { a.is_below(b) }
  claim if a.versus(ratio) < 0 and b.versus(ratio) >= 0 { a.is_below(b) }

  order_against_ratio(a, ratio)
}

pub proof fn versus_without_root(x: Number, ratio: Ratio) {
  require x.square == 0
  claim x.versus(ratio) == (x.whole * ratio.below - ratio.above * x.scale).sign()
}

pub proof fn versus_falls(x: Number, low: Ratio, high: Ratio) {
  claim if low.is_at_most(high) { x.versus(low) >= x.versus(high) }

  plain = Number { whole: low.above, square: 0, scale: low.below }
  order_against_ratio(x, low)
  versus_without_root(plain, high)
}

pub proof fn versus_shifted(x: Number, n: Int, ratio: Ratio) {
  spec shifted = Number { ..x, whole: x.whole + x.scale * n }
  claim shifted.versus(ratio) == x.versus(ratio.minus(n))
}

// 1 if `ratio` is between the two numbers, 0 if it's at one end of that range, and else -1.
pub spec fn depth_between(low: Number, high: Number, ratio: Ratio) -> Int {
  min(-low.versus(ratio), high.versus(ratio))
}

// Whether whole + root(first) + root(second) is above 0, by squaring twice.
pub spec fn is_positive(whole: Int, first: Int, second: Int) -> Bool {
  opaque

  squares = excess(whole, first, second)
  if unroot(whole) + first > 0 { second >= 0 or squares > 0 } else { second > 0 and squares < 0 }
}

// Has the sign of (whole + root(first))² - root(second)².
spec fn excess(whole: Int, first: Int, second: Int) -> Int {
  unroot(whole * whole + first.abs() - second.abs()) + unroot(2 * whole) * first
}

pub spec fn is_negative(whole: Int, first: Int, second: Int) -> Bool {
  opaque

  is_positive(-whole, -first, -second)
}

pub proof fn signs_of_sum(whole: Int, first: Int, second: Int) {
  spec left = unroot(whole) + first
  spec squares = excess(whole, first, second)
  spec sign = if left > 0 and second < 0 {
    squares
  } else if left < 0 and second > 0 {
    -squares
  } else {
    left + second
  }

  claim is_positive(whole, first, second) == (sign > 0)
  claim is_negative(whole, first, second) == (sign < 0)

  if left == 0 and second != 0 { excess_of_nothing(whole, first, second) }
}

pub proof fn order_is_decided_by_squaring(a: Number, b: Number) {
  spec whole = a.whole * b.scale - b.whole * a.scale
  spec first = a.square * b.scale * b.scale
  spec second = -(b.square * a.scale * a.scale)
  claim a.is_below(b) == is_negative(whole, first, second)
  claim b.is_below(a) == is_positive(whole, first, second)

  gap_decides_order(a, b)
  roots_can_swap(whole, first, second)
}
