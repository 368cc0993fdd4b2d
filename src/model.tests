// A slow model of the review, for small worlds. It walks the route in short steps and looks around,
// with floats and trigonometry, and calls nothing of the program's.
import math { pi, tau }

// Corners are on a grid of 4 by 4 points, this far apart. No point is 100 m from a crossing, so no
// legs are added there.
pub const cell = 10

// On so small a grid, two values that are this close are equal.
pub const tiny = 1e-9

pub data Spot { x: F64, y: F64 }

// `position` is a leg's index plus a fraction of that leg.
pub data Step { position: F64, spot: Spot }

// Two lines of the grid can only meet at a fraction whose denominator is at most 18. Going up to 36
// gives all of those, and one between each two.
fn fractions() -> List<F64> {
  var all = List<F64>()
  for below in 1..=36 {
    for above in 0..below {
      if above.gcd(below) == 1 { all.push(F64(above) / F64(below)) }
    }
  }

  all.sorted_by(fraction => fraction)
}

const step_fractions: List<F64> = fractions()

pub fn walk(route: [Spot]) -> List<Step> {
  var steps = List<Step>()
  for i in 0..route.size - 1 {
    for t in step_fractions {
      steps.push(Step { position: F64(i) + t, spot: between(route[i], route[i + 1], t) })
    }
  }

  steps + [Step { position: F64(route.size - 1), spot: route[route.size - 1] }]
}

fn between(a: Spot, b: Spot, t: F64) -> Spot {
  Spot { x: a.x + (b.x - a.x) * t, y: a.y + (b.y - a.y) * t }
}

pub fn distance(a: Spot, b: Spot) -> F64 { ((a.x - b.x).powi(2) + (a.y - b.y).powi(2)).sqrt() }

fn bearing(from: Spot, to: Spot) -> F64 { (to.y - from.y).atan2(to.x - from.x) }

pub fn distance_to_line(spot: Spot, line: [Spot]) -> F64 {
  var least = F64.infinity()
  for i in 1..line.size {
    (a, b) = (line[i - 1], line[i])
    t = ((spot.x - a.x) * (b.x - a.x) + (spot.y - a.y) * (b.y - a.y)) / distance(a, b).powi(2)
    least = min(least, distance(spot, between(a, b, t.clamp(0, 1))))
  }

  least
}

// The positions of the corners that turn by more than `limit` radians.
pub fn sharp_corners(route: [Spot], limit: F64) -> List<F64> {
  var found = List<F64>()
  for i in 1..route.size - 1 {
    turn = angle_between(bearing(route[i - 1], route[i]), bearing(route[i], route[i + 1]))
    if turn > limit + tiny { found.push(F64(i)) }
  }

  found
}

fn angle_between(a: F64, b: F64) -> F64 { min(counterclockwise(a, b), counterclockwise(b, a)) }

fn counterclockwise(from: F64, to: F64) -> F64 {
  if to < from { to - from + tau } else { to - from }
}

// A run of steps that are all on a cable.
pub data Meeting { first: Int, last: Int, verdict: Text }

pub data Circle { center: Spot, radius: F64 }

pub fn meetings(
  steps: [Step],
  cable: [Spot],
  repeaters: [Circle],
  min_angle: F64,
) -> List<Meeting> {
  var found = List<Meeting>()
  for i, step in steps {
    if distance_to_line(step.spot, cable) > tiny { continue }
    if found.last() is some(run) and run.last == i - 1 {
      found[found.size - 1] = Meeting { first: run.first, last: i, verdict: "overlap" }
    } else {
      verdict = verdict_at(steps, i, cable, repeaters, min_angle)
      found.push(Meeting { first: i, last: i, verdict })
    }
  }

  found
}

// The route crosses if its two arms and the cable's alternate around the spot.
fn verdict_at(steps: [Step], i: Int, cable: [Spot], repeaters: [Circle], min_angle: F64) -> Text {
  spot = steps[i].spot
  if i == 0 or i == steps.size - 1 { return "touch" }
  if [cable[0], cable[cable.size - 1]].any(end => distance(spot, end) < tiny) { return "touch" }

  back = bearing(spot, steps[i - 1].spot)
  ahead = bearing(spot, steps[i + 1].spot)
  var arms = List<F64>()
  for j in 1..cable.size {
    ends = cable[j - 1..j + 1]
    if distance_to_line(spot, ends) > tiny { continue }
    arms.append(ends.filter(end => distance(spot, end) > tiny).map(end => bearing(spot, end)))
  }

  for pair in arms.chunks(2) {
    if pair.count(arm => counterclockwise(back, arm) < counterclockwise(back, ahead)) != 1 {
      return "touch"
    }
  }

  is_steep =
    arms.all(arm => [back, ahead].all(ours => (arm - ours).sin().abs() > min_angle.sin() - tiny))
  if not is_steep { return "shallow" }

  too_near = repeaters.filter(circle => distance(spot, circle.center) < circle.radius - tiny)
  least = too_near.map(circle => distance(spot, circle.center)).min() else return "steep"
  "{(least + tiny).floor()} m from a repeater of"
}

// How far inside an exempt stretch each step is. That's below 0 for a step that isn't exempt.
pub fn exempt_depths(steps: [Step], met: [Meeting], radius: F64, max_bend: F64) -> List<F64> {
  var depths = List.filled(steps.size, -F64.infinity())
  for crossing in met.filter(meeting => meeting.verdict == "steep") {
    for way in [-1, 1] {
      var i = crossing.first
      heading = bearing(steps[i].spot, steps[i + way].spot)
      while 0 <= i < steps.size {
        away = distance(steps[i].spot, steps[crossing.first].spot)
        if away > radius + tiny { break }
        turns_away = steps.get(i + way) is some(next)
          and angle_between(heading, bearing(steps[i].spot, next.spot)) > max_bend + tiny
        depths[i] = max(depths[i], if turns_away { 0 } else { radius - away })
        if turns_away { break }
        i += way
      }
    }
  }

  depths
}

// Seen from inside, the outline goes once around. `outline` ends with its first corner.
pub fn distance_to_area(spot: Spot, outline: [Spot]) -> F64 {
  var swept = 0.0
  for i in 1..outline.size {
    turn = counterclockwise(bearing(spot, outline[i - 1]), bearing(spot, outline[i]))
    swept += if turn > pi { turn - tau } else { turn }
  }

  if swept.abs() > pi { 0 } else { distance_to_line(spot, outline) }
}

pub data Beach { outline: List<Spot>, spacing: F64 }

fn Beach.has(self, spot: Spot) -> Bool { distance_to_area(spot, @outline) < tiny }

pub fn shares_landing(steps: [Step], met: Meeting, cable: [Spot], beaches: [Beach]) -> Bool {
  spot = steps[met.first].spot
  met.verdict == "touch"
    and (met.first == 0 or met.first == steps.size - 1)
    and [cable[0], cable[cable.size - 1]].any(end => distance(spot, end) < tiny)
    and beaches.any(beach => beach.has(spot))
}

// How far each step is on the right side of a landing's spacing from the cable. That's below 0 off
// the shore ends, and at most 0 where one stops.
pub fn eased_depths(steps: [Step], cable: [Spot], beaches: [Beach]) -> List<F64> {
  var depths = List.filled(steps.size, -F64.infinity())
  for beach in beaches.filter(area => area.has(cable[0]) or area.has(cable[cable.size - 1])) {
    for (end, way) in [(0, 1), (steps.size - 1, -1)] {
      var i = end
      while 0 <= i < steps.size and beach.has(steps[i].spot) {
        room = distance_to_line(steps[i].spot, cable) - beach.spacing
        leaves = steps.get(i + way) is some(next) and not beach.has(next.spot)
        depths[i] = max(depths[i], if leaves { min(room, 0) } else { room })
        i += way
      }
    }
  }

  depths
}
