// With so few values, many tie, as 1/2 and 2/4 do.
type Small = Int where 1 <= it <= 4

test "it sorts as the standard sort does, ties included" (fractions: List<(Small, Small)>) {
  expect sorted_by(fractions, ((above, below)) => Surd.ratio(above, below))
    == fractions.sorted_by(((above, below)) => above * 12 / below)
}
