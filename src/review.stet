// Reviews one route against a site.
import ./angles { Angle }
import ./chainage { Location, Ruler }
import ./geometry { Polyline }
import ./site { Limits, Site }
import ./stretches { Stretch }
import ./surd { Surd }

pub type Kind = sharp_bend(Angle)

pub fn Kind.passes(self) -> Bool { false }

pub data Finding { kind: Kind, stretch: Stretch, location: Location }

pub data Review { length: Int, findings: List<Finding> }

pub fn Review.passes(self) -> Bool { @findings.all(finding => finding.kind.passes()) }

pub fn review(route: Polyline, site: Site) -> Review {
  found = sharp_bends(route, site.limits)

  ruler = Ruler(route)
  findings =
    found.map(((kind, stretch)) => Finding { kind, stretch, location: ruler.locate(stretch) })
  Review { length: ruler.route_length(), findings }
}

fn sharp_bends(route: Polyline, limits: Limits) -> List<(Kind, Stretch)> {
  var found = List<(Kind, Stretch)>()
  for index in 1..route.size {
    angle = angles.bend(route[index - 1].direction(), route[index].direction())
    if not angle.is_at_most(limits.max_bend) {
      found.push((:sharp_bend(angle.in_lowest_terms()), Stretch.at(Surd.from_int(index))))
    }
  }

  found
}
