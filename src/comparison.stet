// Pairs a proposal's findings with the previous proposal's. That goes by their places on the
// seabed, since one change near the shore shifts every later kilometer mark.
part proofs/comparison

import ./geometry { Point, squared }
import ./review { Finding }

pub data Comparison {
  // For each current finding, the index of the previous one that it follows.
  partners: List<Size?>,
  gone: List<Size>,  // The previous findings that nothing follows.
}

// Each previous finding is either gone or followed by one current finding.
pub spec fn Comparison.accounts_for(self, previous_count: Int) -> Bool {
  every was in 0..previous_count {
    @partners.count(partner => partner is some(index) and index == was)
        + @gone.count(index => index == was)
      == 1
  }
}

pub spec fn Comparison.stays_below(self, previous_count: Int) -> Bool {
  (every was in @gone { was < previous_count }) and every partner in @partners {
    if partner is some(was) { was < previous_count }
  }
}

pub spec fn Comparison.follows(self, now: Int, was: Int) -> Bool {
  0 <= now < @partners.size and @partners[now] is some(index) and index == was
}

// A finding is open unless it's paired with one that it's unchanged from.
spec fn Comparison.is_open(self, previous: [Finding], current: [Finding], now: Int) -> Bool {
  0 <= now < current.size and every was, before in previous {
    not (@follows(now, was) and are_alike(before, current[now]))
  }
}

spec fn Comparison.was_open(self, previous: [Finding], current: [Finding], was: Int) -> Bool {
  0 <= was < previous.size
    and every now, after in current { not (@follows(now, was) and are_alike(previous[was], after)) }
}

// Both are open and about the same thing, and any rival is at least `margin` further away.
spec fn Comparison.are_nearest(
  self,
  previous: [Finding],
  current: [Finding],
  was: Int,
  now: Int,
  margin: Int,
) -> Bool {
  @was_open(previous, current, was)
    and @is_open(previous, current, now)
    and have_same_subject(previous[was], current[now])
    and (every other, rival in previous {
      if other != was and @was_open(previous, current, other) {
        prefers(current[now], previous[was], rival, margin)
      }
    })
    and every other, rival in current {
      if other != now and @is_open(previous, current, other) {
        prefers(previous[was], current[now], rival, margin)
      }
    }
}

spec fn prefers(finding: Finding, partner: Finding, rival: Finding, margin: Int) -> Bool {
  if have_same_subject(finding, rival) {
    spread(finding, partner) + margin <= spread(finding, rival)
  } else {
    true
  }
}

// The square of twice the distance between two findings' middles.
spec fn spread(a: Finding, b: Finding) -> Int {
  opaque

  (here, there) = (a.location, b.location)
  squared(here.start.point.x + here.end.point.x - there.start.point.x - there.end.point.x)
    + squared(here.start.point.y + here.end.point.y - there.start.point.y - there.end.point.y)
}

spec fn have_same_subject(a: Finding, b: Finding) -> Bool {
  opaque

  match a.kind {
    :sharp_bend(_) => b.kind is :sharp_bend(_) and a.location.start.point == b.location.start.point
    :steep_crossing(name, _) | :shallow_crossing(name, _) => b.kind.is_meeting_with(name)
    :crossing_near_repeater(name, _, _) => b.kind.is_meeting_with(name)
    :touch(name) | :shared_landing(name) | :overlap(name) => b.kind.is_meeting_with(name)
    :near_cable(name, _) | :shore_end(name, _) => {
      b.kind is :near_cable(other, _) | :shore_end(other, _) and name == other
    }
    :near_anchorage(name, _) => b.kind is :near_anchorage(other, _) and name == other
    :in_anchorage(name) => b.kind is :in_anchorage(other) and name == other
  }
}

pub spec fn are_alike(before: Finding, after: Finding) -> Bool {
  opaque

  ends = [before.location.start.point, before.location.end.point]
  (start, end) = (after.location.start.point, after.location.end.point)
  before.kind == after.kind
    and before.location.length == after.location.length
    and before.stretch.is_long() == after.stretch.is_long()
    and (ends == [start, end] or ends == [end, start])
}

pub fn compare(previous: [Finding], current: [Finding]) -> Comparison {
  claim result.partners.size == current.size
  claim result.accounts_for(previous.size)
  claim result.stays_below(previous.size)

  // Findings that are alike are paired, until one proposal has none of them left.
  claim every now, after in current {
    every was, before in previous {
      if are_alike(before, after) {
        not (result.is_open(previous, current, now) and result.was_open(previous, current, was))
      }
    }
  }

  // Any other two that are paired are each other's nearest, and two that are, with no tie, are
  // paired.
  claim every now, after in current {
    every was, before in previous {
      if result.follows(now, was) {
        are_alike(before, after) or result.are_nearest(previous, current, was, now, 0)
      } else {
        not result.are_nearest(previous, current, was, now, 1)
      }
    }
  }

  (alike, unpaired) = pair_unchanged(previous, current)
  pairs = pair_nearest(alike, previous, current, unpaired)
  prove every now in 0..current.size { pairs.is_open(previous, current, now) == unpaired.has(now) }
  prove every was in 0..previous.size {
    pairs.was_open(previous, current, was) == alike.gone.has(was)
  }

  pairs
}

// Also returns the current findings that are left.
fn pair_unchanged(previous: [Finding], current: [Finding]) -> (Comparison, List<Size>) {
  claim result.0.is_ready(previous.size, current.size, result.1)
  claim result.0.has_paired_alike(previous, current, result.1, current.size)

  var pairs = Comparison {
    partners: List<Size?>.filled(current.size, none),
    gone: List<Size>.filled_by(previous.size, index => index),
  }

  var unpaired = List<Size>()
  for index, finding in current {
    invariant pairs.is_ready(previous.size, current.size, unpaired)
    invariant every later in index..current.size { pairs.partners[later] is none }
    invariant every earlier in unpaired { earlier < index }
    invariant pairs.has_paired_alike(previous, current, unpaired, index)

    if pairs.gone.first_where(was => is_unchanged(previous[was], finding)) is some(was) {
      pairs.pair(index, was)
    } else {
      unpaired.push(index)
    }
  }

  (pairs, unpaired)
}

// Of the rest, two findings are one that has changed if each is the other's nearest.
fn pair_nearest(
  alike: Comparison,
  previous: [Finding],
  current: [Finding],
  unpaired: [Size],
) -> Comparison {
  proved require alike.is_ready(previous.size, current.size, unpaired)
  claim result.is_ready(previous.size, current.size, [])
  claim every now in 0..current.size {
    every was in 0..previous.size {
      result.follows(now, was)
        == if unpaired.has(now) {
          nearest(current[now], previous, alike.gone) == was
            and nearest(previous[was], current, unpaired) == now
        } else {
          alike.follows(now, was)
        }
    }
  }

  var pairs = alike
  for done, index in unpaired {
    invariant pairs.is_ready(previous.size, current.size, unpaired[done..])
    invariant every old_index in alike.gone {
      pairs.gone.has(old_index) or any i in 0..done {
        nearest(previous[old_index], current, unpaired) == unpaired[i]
      }
    }

    invariant every now in 0..current.size {
      every old_index in 0..previous.size {
        pairs.follows(now, old_index)
          == if unpaired[..done].has(now) {
            nearest(current[now], previous, alike.gone) == old_index
              and nearest(previous[old_index], current, unpaired) == now
          } else {
            alike.follows(now, old_index)
          }
      }
    }

    was = nearest(current[index], previous, alike.gone) else continue
    if nearest(previous[was], current, unpaired) == index { pairs.pair(index, was) }
  }

  pairs
}

fn Comparison.pair(edit self, current: Size, previous: Size) {
  proved require current < @partners.size, @partners[current] is none, @gone.has(previous)

  @partners[current] = previous
  @gone.retain(index => index != previous)
}

// The two routes may run in opposite directions. A stretch of under half a meter has the same
// location as a point, but the report words the two differently.
pub fn is_unchanged(before: Finding, after: Finding) -> Bool {
  claim result == are_alike(before, after)

  (a, b) = (before.location, after.location)
  has_same_ends = (a.start.point == b.start.point and a.end.point == b.end.point)
    or (a.start.point == b.end.point and a.end.point == b.start.point)
  has_same_ends
    and a.length == b.length
    and before.kind == after.kind
    and before.stretch.has_length() == after.stretch.has_length()
}

// What a finding is about. It can only change into one with the same topic.
type Topic =
  | corner(Point)
  | meeting_cable(Str)
  | cable_spacing(Str)
  | anchorage_spacing(Str)
  | entering_anchorage(Str)

fn topic(finding: Finding) -> Topic {
  match finding.kind {
    :sharp_bend(_) => :corner(finding.location.start.point)
    :steep_crossing(cable, _) | :shallow_crossing(cable, _) => :meeting_cable(cable)
    :crossing_near_repeater(cable, _, _) => :meeting_cable(cable)
    :touch(cable) | :shared_landing(cable) | :overlap(cable) => :meeting_cable(cable)
    :near_cable(cable, _) | :shore_end(cable, _) => :cable_spacing(cable)
    :near_anchorage(anchorage, _) => :anchorage_spacing(anchorage)
    :in_anchorage(anchorage) => :entering_anchorage(anchorage)
  }
}

// Of the `candidates` in `others`, returns the nearest one with this finding's topic.
fn nearest(finding: Finding, others: [Finding], candidates: [Size]) -> Size? {
  proved require every index in candidates { index < others.size }
  claim if result is some(index) {
    candidates.has(index)
      and have_same_subject(finding, others[index])
      and have_same_subject(others[index], finding)
      and every rival in candidates { prefers(finding, others[index], others[rival], 0) }
  } else {
    every rival in candidates { not have_same_subject(finding, others[rival]) }
  }

  wanted = topic(finding)
  candidates
    .filter(index => topic(others[index]) == wanted)
    .min_by(index => separation(finding, others[index]))
}

// Grows with the distance between two findings' middles.
fn separation(a: Finding, b: Finding) -> i128 {
  claim result == spread(a, b)

  starts = a.location.start.point.to(b.location.start.point)
  ends = a.location.end.point.to(b.location.end.point)
  (x, y) = (i128(starts.x + ends.x), i128(starts.y + ends.y))
  x * x + y * y
}
