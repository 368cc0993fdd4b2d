import random { Rng }
import ./angles { Slope }
import ./geometry { Point }
import ./model { Spot, cell, tiny }

fn random_line(edit rng: Rng, max_corners: Int) -> Polyline {
  loop {
    points = List.filled_by(rng.between(2, max_corners), _ => Point {
      x: rng.between(-1, 2) * cell,
      y: rng.between(-1, 2) * cell,
    })

    if geometry.join(points) is some(line) { return line }
  }
}

fn random_slope(edit rng: Rng) -> Slope {
  rise = rng.between(0, 3)
  Slope { rise, run: rng.between(if rise == 0 { 1 } else { 0 }, 3) }
}

fn random_site(edit rng: Rng) -> Site {
  limits = Limits {
    cable_spacing: rng.between(0, 12),
    anchorage_spacing: rng.between(0, 12),
    exempt: rng.between(0, 20),
    max_bend: random_slope(edit rng),
    min_crossing: random_slope(edit rng),
  }

  cables = ["A", "B"].map(name => Cable { name, legs: random_line(edit rng, 5) })
  Site { limits, cables, anchorages: [] }
}

// On so small a grid, shared corners, overlaps and exact ties are common.
fn for_small_worlds(check: fn(Polyline, Site)) {
  var rng = random.new(u64(each(0..10)))
  for _ in 0..200 { check(random_line(edit rng, 6), random_site(edit rng)) }
}

fn spots(line: Polyline) -> List<Spot> {
  ([line[0].start] + line.map(leg => leg.end)).map(point => Spot {
    x: F64(point.x),
    y: F64(point.y),
  })
}

fn radians(slope: Slope) -> F64 { F64(slope.rise).atan2(F64(slope.run)) }

fn span(start: F64, end: F64) -> Text { "{start.to_fixed(6)} to {end.to_fixed(6)}" }

fn bend_or_contact(finding: Finding) -> Text? {
  label = match finding.kind {
    :sharp_bend(_) => "bend"
    :steep_crossing(cable, _) => "steep {cable}"
    :shallow_crossing(cable, _) => "shallow {cable}"
    :touch(cable) => "touch {cable}"
    :overlap(cable) => "overlap {cable}"
  }

  "{label} {span(finding.stretch.start.to_float(), finding.stretch.end.to_float())}"
}

test "bends and contacts are the model's, each once" {
  for_small_worlds((route, site) => {
    steps = model.walk(spots(route))
    var expected = model.sharp_corners(spots(route), radians(site.limits.max_bend))
      .map(position => "bend {span(position, position)}")
    for cable in site.cables {
      for met in model.meetings(steps, spots(cable.legs), radians(site.limits.min_crossing)) {
        place = span(steps[met.first].position, steps[met.last].position)
        expected.push("{met.verdict} {cable.name} {place}")
      }
    }

    expect review(route, site).findings.filter_map(bend_or_contact).sorted() == expected.sorted()
  })
}

test "findings are in route order" {
  for_small_worlds((route, site) => {
    findings = review(route, site).findings
    expect findings.map(finding => finding.location.start.chainage).is_sorted()
    for i in 1..findings.size {
      expect findings[i - 1].stretch.start.to_float() < findings[i].stretch.start.to_float() + tiny
    }
  })
}
