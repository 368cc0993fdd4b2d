// Turns exact stretches into the whole meters that a report shows. No verdict depends on these.
import ./geometry { Point, Polyline, Segment, dot }
import ./stretches { Stretch }
import ./surd { Surd }

// A point of the route, and how many meters along the route it is.
pub data Mark { point: Point, chainage: Int }

pub data Location { start: Mark, end: Mark, length: Int }

// `starts` has each leg's distance along the route.
pub type Ruler { route: Polyline, lengths: List<F64>, starts: List<F64>, total: F64 }

pub fn Ruler.new(route: Polyline) -> Ruler {
  lengths = route.map(leg => F64(dot(leg.direction(), leg.direction())).sqrt())
  var starts = List<F64>(), total = 0.0
  for length in lengths {
    starts.push(total)
    total += length
  }

  Ruler { route, lengths, starts, total }
}

pub fn Ruler.route_length(self) -> Int { whole_meters(@total) }

pub fn Ruler.locate(self, stretch: Stretch) -> Location {
  Location { start: @mark(stretch.start), end: @mark(stretch.end), length: @length(stretch) }
}

fn Ruler.mark(self, position: Surd) -> Mark {
  index = @leg_at(position)
  point = rounded_point(@route[index], position.plus(-index))
  Mark { point, chainage: whole_meters(@starts[index] + @meters_into(index, position)) }
}

pub fn rounded_point(leg: Segment, fraction: Surd) -> Point {
  Point {
    x: leg.start.x + fraction.times(leg.direction().x).round(),
    y: leg.start.y + fraction.times(leg.direction().y).round(),
  }
}

// Adds up the stretch's own legs, so that its rounding doesn't depend on the route before it.
fn Ruler.length(self, stretch: Stretch) -> Int {
  first = @leg_at(stretch.start)
  last = @leg_at(stretch.end)
  var length = @meters_into(last, stretch.end) - @meters_into(first, stretch.start)
  for index in first..last { length += @lengths[index] }
  whole_meters(length)
}

// The route's end belongs to its last leg.
fn Ruler.leg_at(self, position: Surd) -> Int { min(position.floor(), @route.size - 1) }

fn Ruler.meters_into(self, index: Int, position: Surd) -> F64 {
  position.plus(-index).to_float() * @lengths[index]
}

// Round coordinates often give a length that ends in exactly a half, which has to go up whichever
// way the floats have erred. This is far above their error, and isn't a round number itself.
const rounding_margin = 0.00009731

fn whole_meters(meters: F64) -> Int {
  (meters + rounding_margin).round().to_int() else panic("a length fits an Int")
}
