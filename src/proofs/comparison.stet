// What holds while findings are being paired.
part of comparison

// `unpaired` lists current findings that have no partner yet, in order.
spec fn Comparison.is_ready(
  self,
  previous_count: Int,
  current_count: Int,
  unpaired: [Size],
) -> Bool {
  @partners.size == current_count
    and @accounts_for(previous_count)
    and @stays_below(previous_count)
    and (every now in unpaired { now < current_count and @partners[now] is none })
    and every i in 0..unpaired.size {
      every j in 0..i { unpaired[j] < unpaired[i] }
    }
}

spec fn Comparison.has_paired_alike(
  self,
  previous: [Finding],
  current: [Finding],
  unpaired: [Size],
  done: Int,
) -> Bool {
  (every now, after in current {
    if unpaired.has(now) {
      every was, before in previous { not (@gone.has(was) and are_alike(before, after)) }
    } else {
      now >= done or any was, before in previous { @follows(now, was) and are_alike(before, after) }
    }
  })
    and every was in 0..previous.size {
      @gone.has(was) != any now in 0..current.size { @follows(now, was) }
    }
}

proof fn topics_are_subjects(a: Finding, b: Finding) {
  about have_same_subject(a, b)
  claim have_same_subject(a, b) == (topic(a) == topic(b))
}
