// Pairs a proposal's findings with the previous proposal's. That goes by their places on the
// seabed, since one change near the shore shifts every later kilometer mark.
import ./geometry { Point }
import ./review { Finding }

pub data Comparison {
  // For each current finding, the index of the previous one that it follows.
  partners: List<Size?>,
  gone: List<Size>,  // The previous findings that nothing follows.
}

// Each previous finding is either gone or followed by one current finding.
pub spec fn Comparison.accounts_for(self, previous_count: Int) -> Bool {
  every was in 0..previous_count {
    @partners.count(partner => partner is some(index) and index == was)
        + @gone.count(index => index == was)
      == 1
  }
}

pub fn compare(previous: [Finding], current: [Finding]) -> Comparison {
  claim result.partners.size == current.size
  claim result.accounts_for(previous.size)

  var pairs = Comparison {
    partners: List<Size?>.filled(current.size, none),
    gone: List<Size>.filled_by(previous.size, index => index),
  }

  var unpaired = List<Size>()
  for index, finding in current {
    invariant pairs.partners.size == current.size and pairs.accounts_for(previous.size)
    invariant every later in index..current.size { pairs.partners[later] is none }
    invariant every earlier in unpaired { earlier < index and pairs.partners[earlier] is none }
    invariant every i in 0..unpaired.size {
      every j in 0..i { unpaired[j] < unpaired[i] }
    }

    if pairs.gone.first_where(was => is_unchanged(previous[was], finding)) is some(was) {
      pairs.pair(index, was)
    } else {
      unpaired.push(index)
    }
  }

  // Of the rest, two findings are one that has changed if each is the other's nearest.
  candidates = copy pairs.gone
  for done, index in unpaired {
    invariant pairs.partners.size == current.size and pairs.accounts_for(previous.size)
    invariant every i in done..unpaired.size { pairs.partners[unpaired[i]] is none }
    invariant every old_index in candidates {
      pairs.gone.has(old_index) or any i in 0..done {
        nearest(previous[old_index], current, unpaired) == unpaired[i]
      }
    }

    was = nearest(current[index], previous, candidates) else continue
    if nearest(previous[was], current, unpaired) == index { pairs.pair(index, was) }
  }

  pairs
}

fn Comparison.pair(edit self, current: Size, previous: Size) {
  proved require current < @partners.size, @partners[current] is none, @gone.has(previous)

  @partners[current] = previous
  @gone.retain(index => index != previous)
}

// The two routes may run in opposite directions.
pub fn is_unchanged(before: Finding, after: Finding) -> Bool {
  (a, b) = (before.location, after.location)
  has_same_ends = (a.start.point == b.start.point and a.end.point == b.end.point)
    or (a.start.point == b.end.point and a.end.point == b.start.point)
  has_same_ends and a.length == b.length and before.kind == after.kind
}

// What a finding is about. It can only change into one with the same topic.
type Topic =
  | corner(Point)
  | meeting_cable(Str)
  | cable_spacing(Str)
  | anchorage_spacing(Str)
  | entering_anchorage(Str)

fn topic(finding: Finding) -> Topic {
  match finding.kind {
    :sharp_bend(_) => :corner(finding.location.start.point)
    :steep_crossing(cable, _) | :shallow_crossing(cable, _) => :meeting_cable(cable)
    :touch(cable) | :overlap(cable) => :meeting_cable(cable)
    :near_cable(cable, _) => :cable_spacing(cable)
    :near_anchorage(anchorage, _) => :anchorage_spacing(anchorage)
    :in_anchorage(anchorage) => :entering_anchorage(anchorage)
  }
}

// Of the `candidates` in `others`, returns the nearest one with this finding's topic.
fn nearest(finding: Finding, others: [Finding], candidates: [Size]) -> Size? {
  claim if result is some(index) { candidates.has(index) }

  wanted = topic(finding)
  candidates
    .filter(index => topic(others[index]) == wanted)
    .min_by(index => separation(finding, others[index]))
}

// Grows with the distance between two findings' middles.
fn separation(a: Finding, b: Finding) -> i128 {
  starts = a.location.start.point.to(b.location.start.point)
  ends = a.location.end.point.to(b.location.end.point)
  (x, y) = (i128(starts.x + ends.x), i128(starts.y + ends.y))
  x * x + y * y
}
