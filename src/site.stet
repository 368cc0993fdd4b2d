// What a route is reviewed against: the engineers' limits, and what's already on the seabed.
import ./angles { Slope }
import ./geometry { Meters, Point, Polyline, is_point_of, points_of }

// Each limit's name in a site file and in the report, in the order that they're listed.
pub table Limit     | keyword: Str {
  cable_spacing     | "cable-spacing"
  anchorage_spacing | "anchorage-spacing"
  exempt            | "exempt"
  max_bend          | "max-bend"
  min_crossing      | "min-crossing"
}

pub fn Limit.from_keyword(word: Str) -> Limit? {
  Limit.all.first_where(limit => limit.keyword == word)
}

// These are always the site's. For a shape's, see `Site.limits_for` and `Site.spacing_from`.
pub data Limits {
  cable_spacing: Meters,
  anchorage_spacing: Meters,
  exempt: Meters,  // How far the exemption reaches on each side of a crossing that passes.
  max_bend: Slope,
  min_crossing: Slope,
}

// The limits that one shape has in place of the site's.
pub data OwnLimits {
  cable_spacing: Meters? = none,
  anchorage_spacing: Meters? = none,
  exempt: Meters? = none,
  min_crossing: Slope? = none,
}

// Crossings of its cable have to be at least `spacing` from `point`, which needn't be on the cable.
pub data Repeater { point: Point, spacing: Meters }

pub data Cable {
  name: Text,
  legs: Polyline,
  own: OwnLimits = OwnLimits {},
  repeaters: List<Repeater> = [],
}

// Some part of the cable is at most the repeater's spacing from it.
pub spec fn Repeater.reaches(self, cable: Polyline) -> Bool {
  any leg in cable { @point.spot().is_in_reach(leg, @spacing) }
}

pub fn Repeater.is_stray(self, cable: Polyline) -> Bool {
  claim result or @reaches(cable)

  not cable.any(leg => leg.is_in_reach_of(@point, @spacing))
}

pub spec fn Cable.has_no_stray_repeater(self) -> Bool {
  every repeater in @repeaters { repeater.reaches(@legs) }
}

// The outline is closed, and doesn't touch itself.
pub data Anchorage { name: Text, outline: Polyline, own: OwnLimits = OwnLimits {} }

// A beach or its approach. The outline is as an anchorage's.
pub data Landing { name: Text, outline: Polyline, cable_spacing: Meters }

pub data Site {
  limits: Limits,
  cables: List<Cable>,
  anchorages: List<Anchorage>,
  landings: List<Landing> = [],
}

// The limits that one cable is judged by. Only `Site.limits_for` makes them.
pub type CableLimits {
  pub readonly spacing: Meters,
  pub readonly exempt: Meters,
  pub readonly max_bend: Slope,
  pub readonly min_crossing: Slope,
}

pub fn Site.limits_for(self, cable: Cable) -> CableLimits {
  // An own limit counts whether it's stricter or looser, and leaves the other limits alone.
  claim result.spacing == (cable.own.cable_spacing else @limits.cable_spacing)
  claim result.exempt == (cable.own.exempt else @limits.exempt)
  claim result.max_bend == @limits.max_bend
  claim result.min_crossing == (cable.own.min_crossing else @limits.min_crossing)

  CableLimits {
    spacing: cable.own.cable_spacing else @limits.cable_spacing,
    exempt: cable.own.exempt else @limits.exempt,
    max_bend: @limits.max_bend,
    min_crossing: cable.own.min_crossing else @limits.min_crossing,
  }
}

pub fn Site.spacing_from(self, anchorage: Anchorage) -> Meters {
  claim result == (anchorage.own.anchorage_spacing else @limits.anchorage_spacing)

  anchorage.own.anchorage_spacing else @limits.anchorage_spacing
}

// A route that's further than this from all of a site, along either axis, was entered wrongly.
pub const max_route_gap = 100_000

type Side = east | west | north | south

pub spec fn is_faraway(route: Polyline, site: Site) -> Bool {
  any side in Side.all { is_beyond(route, site, side) }
}

spec fn is_beyond(route: Polyline, site: Site, side: Side) -> Bool {
  (any point: Point { site.has_point(point) }) and every ours: Point {
    every theirs: Point {
      if is_point_of(route, ours) and site.has_point(theirs) {
        match side {
          :east => ours.x > theirs.x + max_route_gap
          :west => ours.x < theirs.x - max_route_gap
          :north => ours.y > theirs.y + max_route_gap
          :south => ours.y < theirs.y - max_route_gap
        }
      }
    }
  }
}

spec fn Site.has_point(self, point: Point) -> Bool {
  (any cable in @cables { is_point_of(cable.legs, point) })
    or (any area in @anchorages { is_point_of(area.outline, point) })
    or any area in @landings { is_point_of(area.outline, point) }
}

pub fn Site.is_far_from(self, route: Polyline) -> Bool {
  claim result == is_faraway(route, self)

  Side.all.any(side => @gap_to(route, side) is some(gap) and gap > max_route_gap)
}

// How far the route stays beyond all the shapes, on one side. Returns none if there are no shapes.
fn Site.gap_to(self, route: Polyline, side: Side) -> Int? {
  claim (result is some(gap) and gap > max_route_gap) == is_beyond(route, self, side)

  innermost = points_of(route).min_by(point => how_far(side, point)) else panic("it has a leg")
  outermost = try @points().max_by(point => how_far(side, point))
  how_far(side, innermost) - how_far(side, outermost)
}

table how_far(side: Side, point: Point) -> Int {
  :east  | _ => point.x
  :west  | _ => -point.x
  :north | _ => point.y
  :south | _ => -point.y
}

fn Site.points(self) -> List<Point> {
  claim every point: Point { result.has(point) == @has_point(point) }

  @cables.flat_map(cable => points_of(cable.legs))
    + @anchorages.flat_map(area => points_of(area.outline))
    + @landings.flat_map(area => points_of(area.outline))
}
