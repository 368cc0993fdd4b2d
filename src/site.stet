// What a route is reviewed against: the engineers' limits, and what's already on the seabed.
import ./angles { Slope }
import ./geometry { Meters, Point, Polyline, is_point_of }

pub data Limits {
  cable_spacing: Meters,
  anchorage_spacing: Meters,
  exempt: Meters,  // How far the exemption reaches on each side of a crossing that passes.
  max_bend: Slope,
  min_crossing: Slope,
}

// The limits that one shape has in place of the site's.
pub data OwnLimits {
  cable_spacing: Meters? = none,
  anchorage_spacing: Meters? = none,
  exempt: Meters? = none,
  min_crossing: Slope? = none,
}

pub fn Limits.replaced_by(self, own: OwnLimits) -> Limits {
  // An own limit counts whether it's stricter or looser, and leaves the other limits alone.
  claim result.cable_spacing == (own.cable_spacing else @cable_spacing)
  claim result.anchorage_spacing == (own.anchorage_spacing else @anchorage_spacing)
  claim result.exempt == (own.exempt else @exempt)
  claim result.min_crossing == (own.min_crossing else @min_crossing)
  claim result.max_bend == @max_bend

  Limits {
    ..self,
    cable_spacing: own.cable_spacing else @cable_spacing,
    anchorage_spacing: own.anchorage_spacing else @anchorage_spacing,
    exempt: own.exempt else @exempt,
    min_crossing: own.min_crossing else @min_crossing,
  }
}

// Crossings of its cable have to be at least `spacing` from `point`, which needn't be on the cable.
pub data Repeater { point: Point, spacing: Meters }

pub data Cable {
  name: Text,
  legs: Polyline,
  own: OwnLimits = OwnLimits {},
  repeaters: List<Repeater> = [],
}

// The outline is closed, and doesn't touch itself.
pub data Anchorage { name: Text, outline: Polyline, own: OwnLimits = OwnLimits {} }

// A beach or its approach. The outline is as an anchorage's.
pub data Landing { name: Text, outline: Polyline, cable_spacing: Meters }

pub data Site {
  limits: Limits,
  cables: List<Cable>,
  anchorages: List<Anchorage>,
  landings: List<Landing> = [],
}

// A route that's further than this from all of a site, along either axis, was entered wrongly.
pub const max_route_gap = 100_000

pub spec fn is_faraway(route: Polyline, site: Site) -> Bool {
  (any point: Point { site.has_point(point) })
    and (is_beyond(route, site, 1, 0)
      or is_beyond(route, site, -1, 0)
      or is_beyond(route, site, 0, 1)
      or is_beyond(route, site, 0, -1))
}

spec fn is_beyond(route: Polyline, site: Site, east: Int, north: Int) -> Bool {
  every ours: Point {
    every theirs: Point {
      if is_point_of(route, ours) and site.has_point(theirs) {
        (ours.x - theirs.x) * east + (ours.y - theirs.y) * north > max_route_gap
      }
    }
  }
}

spec fn Site.has_point(self, point: Point) -> Bool {
  (any cable in @cables { is_point_of(cable.legs, point) })
    or (any area in @anchorages { is_point_of(area.outline, point) })
    or any area in @landings { is_point_of(area.outline, point) }
}
