import ./angles { Angle }
import ./chainage { Location, Mark }
import ./review { Kind }
import ./stretches { Stretch }

fn finding(kind: Kind, from: Int, to: Int, shift: Int = 0) -> Finding {
  location = Location {
    start: Mark { point: Point { x: from, y: 0 }, chainage: from + shift },
    end: Mark { point: Point { x: to, y: 0 }, chainage: to + shift },
    length: (to - from).abs(),
  }

  Finding { kind, stretch: Stretch.whole_leg(), location }
}

const angle = Angle { rise: 1, run: 1 }

test "a finding is unchanged if only the route before it changed, or the route is reversed" {
  before = finding(:near_cable("A", 9), 10, 20)
  expect is_unchanged(before, finding(:near_cable("A", 9), 10, 20, shift: 700))
  expect is_unchanged(before, finding(:near_cable("A", 9), 20, 10))
  expect not is_unchanged(before, finding(:near_cable("A", 8), 10, 20))
  expect not is_unchanged(before, finding(:near_cable("A", 9), 11, 21))
}

test "a crossing that moved follows the nearest one of the same cable" {
  previous = [
    finding(:shallow_crossing("A", angle), 100, 100),
    finding(:shallow_crossing("B", angle), 800, 800),
    finding(:shallow_crossing("A", angle), 900, 900),
  ]
  current = [finding(:touch("A"), 700, 700), finding(:steep_crossing("A", angle), 800, 800)]
  expect compare(previous, current) == Comparison { partners: [none, 2], gone: [0, 1] }
}

test "a crossing near a repeater is a meeting with its cable, and its distance is a measure" {
  before = finding(:crossing_near_repeater("A", angle, 300), 10, 10)
  expect is_unchanged(before, finding(:crossing_near_repeater("A", angle, 300), 10, 10, shift: 7))
  expect not is_unchanged(before, finding(:crossing_near_repeater("A", angle, 299), 10, 10))

  current = [finding(:crossing_near_repeater("B", angle, 300), 10, 10), finding(:touch("A"), 0, 0)]
  expect compare([before], current) == Comparison { partners: [none, 0], gone: [] }
}

test "a bend at another corner is a new finding" {
  expect compare([finding(:sharp_bend(angle), 5, 5)], [finding(:sharp_bend(angle), 6, 6)])
    == Comparison { partners: [none], gone: [0] }
}

// With so few values, findings often tie or repeat.
type Small = Int where 0 <= it <= 3
data Sketch { is_touch: Bool, is_first_cable: Bool, from: Small, to: Small }

fn Sketch.finding(self) -> Finding {
  cable = if @is_first_cable { "A" } else { "B" }
  finding(if @is_touch { :touch(cable) } else { :near_cable(cable, 0) }, @from, @to)
}

test "each finding is accounted for once" (before: List<Sketch>, after: List<Sketch>) {
  pairs = compare(before.map(sketch => sketch.finding()), after.map(sketch => sketch.finding()))
  expect pairs.partners.size == after.size
  mentioned = pairs.partners.filter_map(partner => partner) + pairs.gone
  expect mentioned.sorted() == List<Size>.filled_by(before.size, index => index)
}

test "a proposal is unchanged from itself" (sketches: List<Sketch>) {
  findings = sketches.map(sketch => sketch.finding())
  expect compare(findings, findings)
    == Comparison { partners: List<Size?>.filled_by(findings.size, index => index), gone: [] }
}
