// Exact numbers of the form (a ± √b) / c. A line meets a circle at such numbers, so they're where
// close stretches and exempt stretches end. With floats, two stretches that end at the same place
// could leave a sliver between them, and fail a route that's exactly at its limits.
import big { Integer }
import ./numbers { Number, is_negative, is_positive, unroot }

// The value is (whole + root(square)) / scale, where root(n) is √|n| with the sign of n. One value
// has many forms, so use `compare` and not `==`.
pub type Surd { whole: Integer, square: Integer, scale: Integer }
  claim @scale.value() > 0

pub spec fn Surd.value(self) -> Number {
  Number { whole: @whole.value(), square: @square.value(), scale: @scale.value() }
}

pub fn Surd.new(take whole: Integer, take square: Integer, take scale: Integer) -> Surd {
  spec sign = (old scale).value().sign()
  require not scale.is_zero()
  claim result.value() == Number {
    whole: (old whole).value() * sign,
    square: (old square).value() * sign,
    scale: (old scale).value().abs(),
  }

  if not scale.negative { return Surd { whole, square, scale } }
  Surd { whole: whole.neg(), square: square.neg(), scale: scale.neg() }
}

pub fn Surd.ratio(above: Int, below: Int) -> Surd {
  claim result.value() == Number { whole: above * below.sign(), square: 0, scale: below.abs() }

  Surd(Integer.from_int(above), Integer.from_int(0), Integer.from_int(below))
}

pub fn Surd.from_int(n: Int) -> Surd {
  claim result.value() == numbers.integer(n)

  Surd.ratio(n, 1)
}

pub fn Surd.square_root(n: Int) -> Surd {
  require n >= 0
  claim result.value() == Number { whole: 0, square: n, scale: 1 }

  Surd(Integer.from_int(0), Integer.from_int(n), Integer.from_int(1))
}

pub fn Surd.plus(self, n: Int) -> Surd {
  claim result.value() == Number { ..@value(), whole: @value().whole + @value().scale * n }

  Surd { ..self, whole: @whole.add(@scale.mul_int(n)) }
}

pub fn Surd.times(self, n: Int) -> Surd {
  claim result.value()
    == Number { ..@value(), whole: @value().whole * n, square: @value().square * unroot(n) }

  factor = Integer.from_int(n)
  Surd { whole: @whole.mul(factor), square: @square.mul(signed_square(factor)), scale: @scale }
}

pub fn Surd.over(self, n: Int) -> Surd {
  claim result.value().whole == @value().whole * n.sign()
  claim result.value().square == @value().square * n.sign()
  claim result.value().scale == @value().scale * n.abs()

  Surd(@whole, @square, @scale.mul_int(n))
}

// Returns -1, 0 or 1, as this number is less than, equal to or greater than `other`.
pub fn Surd.compare(self, other: Surd) -> Int {
  claim (result < 0) == @value().is_below(other.value())
  claim (result > 0) == other.value().is_below(@value())

  proof numbers.order_is_decided_by_squaring(@value(), other.value())
  sign_with_two_roots(
    @whole.mul(other.scale).sub(other.whole.mul(@scale)),
    @square.mul(other.scale).mul(other.scale),
    other.square.mul(@scale).mul(@scale).neg(),
  )
}

pub fn Surd.is_below(self, other: Surd) -> Bool {
  claim result == @value().is_below(other.value())

  @compare(other) < 0
}

pub fn lesser(a: Surd, b: Surd) -> Surd {
  claim result == if b.value().is_below(a.value()) { b } else { a }

  if b.is_below(a) { b } else { a }
}

pub fn greater(a: Surd, b: Surd) -> Surd {
  claim result == if a.value().is_below(b.value()) { b } else { a }

  if a.is_below(b) { b } else { a }
}

pub fn Surd.floor(self) -> Int {
  var root = Integer.from_sign_and_magnitude(@square.negative, @square.magnitude.sqrt())
  if signed_square(root).compare(@square) > 0 { root = root.sub_int(1) }
  division = @whole.add(root).div_rem_floor(@scale) else panic("the scale is positive")
  division.quotient.to_int() else panic("only numbers that fit an Int are rounded")
}

// Returns the nearest whole number. A half goes up.
pub fn Surd.round(self) -> Int { @times(2).plus(1).floor().floor_div(2) }

// Only for display.
pub fn Surd.to_float(self) -> F64 {
  root = F64(@square.sign()) * float(@square.abs()).sqrt()
  if @whole.sign() * @square.sign() >= 0 { return (float(@whole) + root) / float(@scale) }

  // The two terms may all but cancel, so their squares are subtracted exactly instead.
  float(@whole.mul(@whole).sub(@square.abs())) / (float(@whole) - root) / float(@scale)
}

fn float(n: Integer) -> F64 {
  n.to_float() else panic("a few coordinates' product fits an F64")
}

// The inverse of root.
fn signed_square(n: Integer) -> Integer {
  claim result.value() == unroot(n.value())

  n.mul(n.abs())
}

// The sign of whole + root(square).
fn sign_with_root(whole: Integer, square: Integer) -> Int {
  claim result == (unroot(whole.value()) + square.value()).sign()

  signed_square(whole).add(square).sign()
}

// The sign of whole + root(first) + root(second).
fn sign_with_two_roots(whole: Integer, first: Integer, second: Integer) -> Int {
  claim (result > 0) == is_positive(whole.value(), first.value(), second.value())
  claim (result < 0) == is_negative(whole.value(), first.value(), second.value())

  proof numbers.signs_of_sum(whole.value(), first.value(), second.value())
  left = sign_with_root(whole, first)
  right = second.sign()
  if left * right >= 0 { return (left + right).sign() }

  // The two sides pull opposite ways, so the one with the larger square wins.
  left * sign_with_root(
    whole.mul(whole).add(first.abs()).sub(second.abs()),
    signed_square(whole.mul_int(2)).mul(first),
  )
}
