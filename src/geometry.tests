fn segment(x1: Coordinate, y1: Coordinate, x2: Coordinate, y2: Coordinate) -> Segment {
  Segment { start: Point { x: x1, y: y1 }, end: Point { x: x2, y: y2 } }
}

const east = segment(0, 0, 10, 0)

test "segments that cross share one point" {
  expect east.shared_with(segment(3, -1, 3, 1)) == Part { first: 6, last: 6, scale: 20 }
  expect east.shared_with(segment(3, 1, 3, -1)) == Part { first: 6, last: 6, scale: 20 }
  expect east.shared_with(segment(10, 0, 10, 1)) == Part { first: 10, last: 10, scale: 10 }
  expect east.shared_with(segment(3, 1, 3, 2)) is none
  expect east.shared_with(segment(11, -1, 11, 1)) is none
}

test "parallel segments share a stretch, an end or nothing" {
  expect east.shared_with(segment(15, 0, 4, 0)) == Part { first: 40, last: 100, scale: 100 }
  expect east.shared_with(segment(-5, 0, 0, 0)) == Part { first: 0, last: 0, scale: 100 }
  expect east.shared_with(segment(11, 0, 12, 0)) is none
  expect east.shared_with(segment(0, 1, 10, 1)) is none
}

test "a point at exactly the distance isn't near" {
  point = each(Point { x: 4, y: 5 }, Point { x: -3, y: 4 }, Point { x: 14, y: -3 })
  expect not east.is_near_point(point, 5)
  expect east.is_near_point(point, 6)
}

test "segments that cross are near, though their ends are far apart" {
  expect east.is_near(segment(5, -9, 5, 9), 1)
  expect not east.is_near(segment(5, -9, 5, 9), 0)
}

test "the grid's diagonals don't overflow" {
  rising = segment(-max_meters, -max_meters, max_meters, max_meters)
  falling = segment(-max_meters, max_meters, max_meters, -max_meters)
  expect rising.shared_with(falling) is some(part) and part.first * 2 == part.scale
  expect not rising.is_near_point(falling.start, max_meters)
}

test "it doesn't matter which segment is asked" (a: Segment, b: Segment, distance: Meters) {
  expect (a.shared_with(b) is none) == (b.shared_with(a) is none)
  expect a.is_near(b, distance) == b.is_near(a, distance)
}
