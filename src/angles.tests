const east = Vector { x: 2_000_000_000, y: 0 }

test "an angle at the limit passes both kinds of limit" {
  heading = Vector { x: 300, y: each(100, -100) }
  expect bend(east, heading).is_at_most(Slope { rise: 1, run: 3 })
  expect between_lines(east, heading).is_at_least(Slope { rise: 1, run: 3 })
}

test "a difference that's too small for a float decides" {
  heading = Vector { x: 1_999_999_999, y: 1_999_999_998 }
  just_under = Slope { rise: 1_999_999_997, run: 1_999_999_998 }
  just_over = Slope { rise: 1_999_999_999, run: 2_000_000_000 }
  expect not bend(east, heading).is_at_most(just_under)
  expect bend(east, heading).is_at_most(just_over)
  expect between_lines(east, heading).is_at_least(just_under)
  expect not between_lines(east, heading).is_at_least(just_over)
}

test "a U-turn has a slope of 0, and still fails" {
  u_turn = bend(east, Vector { x: -5, y: 0 })
  expect not u_turn.is_at_most(each(Slope { rise: 0, run: 1 }, Slope { rise: 1, run: 0 }))
  expect u_turn.in_lowest_terms() == Angle { rise: 0, run: -1 }
  expect u_turn.degrees() == 180
}

test "the shallower of two angles" {
  low = Angle { rise: 10, run: 30 }
  high = each(Angle { rise: 1, run: 2 }, Angle { rise: 1, run: 0 })
  expect shallower(low, high) == low and shallower(high, low) == low
}
