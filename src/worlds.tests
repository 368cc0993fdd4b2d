// Makes random worlds, each a route and a site, which are the same on every run.
import random { Rng }
import ./angles { Slope }
import ./geometry { Meters, Point, Polyline, max_meters }
import ./model { cell }
import ./site { Anchorage, Cable, Landing, Limits, OwnLimits, Repeater, Site }

pub table Worlds | per_seed: Int {
  small          | 200
  winding        | 30
  surveyed       | 30
  large          | 60
}

pub fn for_worlds(kind: Worlds, check: fn(Polyline, Site)) {
  seed = each(0..10)
  var rng = random.new(u64(seed))
  for _ in 0..kind.per_seed {
    (route, site) = match kind {
      :small => small_world(edit rng)
      :winding => winding_world(edit rng)
      :surveyed => surveyed_world(edit rng)
      :large => large_world(edit rng)
    }

    check(route, site)
  }
}

// On so small a grid, shared corners, overlaps and exact ties are common.
fn small_world(edit rng: Rng) -> (Polyline, Site) {
  (random_line(edit rng, 6), random_site(edit rng))
}

// The route has short legs and gentle bends, so that many bends add up within one exemption.
fn winding_world(edit rng: Rng) -> (Polyline, Site) {
  (winding_line(edit rng), random_site(edit rng))
}

// Both the route and the cables wind, with several points within 100 m of a crossing, and often one
// that's exactly so far.
fn surveyed_world(edit rng: Rng) -> (Polyline, Site) {
  factor = [1, 2, 4, 5, 10][rng.below(5)]
  enlargement = Enlargement { cos: 3 * factor, sin: 4 * factor, scale: 5 * factor, shift: 0 }
  var site = random_site(edit rng)
  for edit cable in site.cables { cable.legs = centered_line(edit rng) }
  (enlargement.line(edit rng, centered_line(edit rng)), enlargement.site(edit rng, site))
}

// It may reach the edges of the grid. Some of a small world's ties are kept, and the others are
// missed by a meter of one coordinate or limit, or by one part in 10^18 of a slope.
fn large_world(edit rng: Rng) -> (Polyline, Site) {
  enlargement = random_enlargement(edit rng)
  (route, site) = small_world(edit rng)
  (enlargement.line(edit rng, route), enlargement.site(edit rng, site))
}

pub fn random_line(edit rng: Rng, max_corners: Int) -> Polyline {
  loop {
    points = List.filled_by(rng.between(2, max_corners), _ => Point {
      x: rng.between(-1, 2) * cell,
      y: rng.between(-1, 2) * cell,
    })

    if geometry.join(points) is some(line) { return line }
  }
}

fn random_outline(edit rng: Rng) -> Polyline {
  loop {
    corners = random_line(edit rng, 9).map(leg => leg.start)
    if geometry.join(corners + [corners[0]]) is some(outline) and geometry.is_simple(outline) {
      return outline
    }
  }
}

fn random_slope(edit rng: Rng) -> Slope {
  rise = rng.between(0, 3)
  Slope { rise, run: rng.between(if rise == 0 { 1 } else { 0 }, 3) }
}

fn sometimes<T>(edit rng: Rng, take value: T) -> T? {
  if rng.below(3) == 0 { value } else { none }
}

fn random_repeater(edit rng: Rng) -> Repeater {
  point = Point { x: rng.between(-2, 4) * cell / 2, y: rng.between(-2, 4) * cell / 2 }
  Repeater { point, spacing: rng.between(0, 3) * cell / 2 }
}

fn random_cable(edit rng: Rng, name: Str) -> Cable {
  own = OwnLimits {
    cable_spacing: sometimes<Meters>(edit rng, rng.between(0, 12)),
    exempt: sometimes<Meters>(edit rng, rng.between(0, 20)),
    min_crossing: sometimes(edit rng, random_slope(edit rng)),
  }

  Cable {
    name,
    legs: random_line(edit rng, 5),
    own,
    repeaters: List.filled_by(rng.between(0, 2), _ => random_repeater(edit rng)),
  }
}

fn random_anchorage(edit rng: Rng) -> Anchorage {
  own = OwnLimits { anchorage_spacing: sometimes<Meters>(edit rng, rng.between(0, 12)) }
  Anchorage { name: "A", outline: random_outline(edit rng), own }
}

fn random_site(edit rng: Rng) -> Site {
  limits = Limits {
    cable_spacing: rng.between(0, 12),
    anchorage_spacing: rng.between(0, 12),
    exempt: rng.between(0, 20),
    max_bend: random_slope(edit rng),
    min_crossing: random_slope(edit rng),
  }

  cables = ["A", "B"].map(name => random_cable(edit rng, name))
  beaches = List.filled_by(rng.between(0, 4), i => Landing {
    name: "{i}",
    outline: random_outline(edit rng),
    cable_spacing: rng.between(0, 6),
  })

  Site { limits, cables, anchorages: [random_anchorage(edit rng)], landings: beaches }
}

// Sixteen headings, in order around the compass.
const compass: List<(Int, Int)> = [(1, 0), (0, 1), (-1, 0), (0, -1)].flat_map(
  ((cos, sin)) => [(1, 0), (2, 1), (1, 1), (1, 2)].map(
    ((x, y)) => (x * cos - y * sin, x * sin + y * cos)
  )
)

fn winding_line(edit rng: Rng) -> Polyline {
  var points: List<Point> = [Point { x: 0, y: 0 }], heading = rng.below(compass.size), turn = 0
  for i in 0..16 {
    if rng.below(2) == 0 { turn = rng.between(-1, 1) }
    heading = (heading + turn).floor_mod(compass.size)
    (x, y) = compass[heading]
    steps = rng.between(1, 2)
    points.push(Point { x: points[i].x + x * steps, y: points[i].y + y * steps })
  }

  geometry.join(points) else panic("each step moves")
}

// A winding line whose middle is about at (0, 0).
fn centered_line(edit rng: Rng) -> Polyline {
  points = geometry.points_of(winding_line(edit rng))
  middle = points[points.size / 2]
  (x, y) = (middle.x + nudge(edit rng), middle.y + nudge(edit rng))
  geometry.join(points.map(point => Point { x: point.x - x, y: point.y - y }))
    else panic("each step moves")
}

// Turns a small world, enlarges it `scale` times and moves it. The turn is by an angle of a
// Pythagorean triangle, so distances that were whole stay whole, and ties stay ties.
data Enlargement { cos: Int, sin: Int, scale: Int, shift: Int }

fn random_enlargement(edit rng: Rng) -> Enlargement {
  (cos, sin, length) = [(1, 0, 1), (0, 1, 1), (3, 4, 5), (12, 5, 13)][rng.below(4)]
  reach = 2 * cell * (cos + sin)
  most = (max_meters - 1) / reach
  factor = [1, rng.between(1, most), most][rng.below(3)]
  shift = rng.between(-1, 1) * (max_meters - 1 - reach * factor)
  Enlargement { cos: cos * factor, sin: sin * factor, scale: length * factor, shift }
}

fn nudge(edit rng: Rng) -> Int { [-1, 0, 0, 0, 0, 1][rng.below(6)] }

fn Enlargement.points(self, edit rng: Rng, line: Polyline) -> List<Point> {
  geometry.points_of(line).map(point => @point(edit rng, point))
}

fn Enlargement.point(self, edit rng: Rng, point: Point) -> Point {
  Point {
    x: point.x * @cos - point.y * @sin + @shift + nudge(edit rng),
    y: point.x * @sin + point.y * @cos - @shift + nudge(edit rng),
  }
}

// Within a meter of a whole number of half cells, as the grid's own distances often are.
fn Enlargement.random_meters(self, edit rng: Rng) -> Meters {
  (rng.between(0, 4) * cell / 2 * @scale + nudge(edit rng)).abs()
}

fn nudged_slope(edit rng: Rng, slope: Slope) -> Slope {
  factor = 3_000_000_000_000_000_000
  Slope {
    rise: (slope.rise * factor + nudge(edit rng)).abs(),
    run: (slope.run * factor + nudge(edit rng)).abs(),
  }
}

fn Enlargement.site(self, edit rng: Rng, small: Site) -> Site {
  limits = Limits {
    cable_spacing: @random_meters(edit rng),
    anchorage_spacing: @random_meters(edit rng),
    exempt: @random_meters(edit rng),
    max_bend: nudged_slope(edit rng, small.limits.max_bend),
    min_crossing: nudged_slope(edit rng, small.limits.min_crossing),
  }

  cables = small.cables.map(cable => Cable {
    ..cable,
    legs: @line(edit rng, cable.legs),
    own: @own(edit rng, cable.own),
    repeaters: cable.repeaters.map(repeater => Repeater {
      point: @point(edit rng, repeater.point),
      spacing: (repeater.spacing * @scale + nudge(edit rng)).abs(),
    }),
  })

  areas = small.anchorages.filter_map(anchorage => Anchorage {
    ..anchorage,
    outline: try @outline(edit rng, anchorage.outline),
    own: @own(edit rng, anchorage.own),
  })

  beaches = small.landings.filter_map(landing => Landing {
    ..landing,
    outline: try @outline(edit rng, landing.outline),
    cable_spacing: @random_meters(edit rng) / 2,
  })

  Site { limits, cables, anchorages: areas, landings: beaches }
}

// A nudge can make an outline touch itself, and a site file with one of those is refused.
fn Enlargement.outline(self, edit rng: Rng, small: Polyline) -> Polyline? {
  corners = @points(edit rng, small)
  outline = try geometry.join(corners[1..] + [corners[1]])
  if geometry.is_simple(outline) { outline } else { none }
}

fn Enlargement.own(self, edit rng: Rng, small: OwnLimits) -> OwnLimits {
  OwnLimits {
    cable_spacing: small.cable_spacing.map(_ => @random_meters(edit rng)),
    anchorage_spacing: small.anchorage_spacing.map(_ => @random_meters(edit rng)),
    exempt: small.exempt.map(_ => @random_meters(edit rng)),
    min_crossing: small.min_crossing.map(slope => nudged_slope(edit rng, slope)),
  }
}

fn Enlargement.line(self, edit rng: Rng, small: Polyline) -> Polyline {
  geometry.join(@points(edit rng, small)) else panic("a nudge is less than a cell")
}
