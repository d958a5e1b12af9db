// Tells a swing that only paused for a scheduled change from one that ended.
part of rhythm

// Says whether the valve was never still for more than a period between a cycle and a change. A
// cycle's span leaves out the slow part of its strokes, so the time between may be up to two.
fn is_busy(log: Log, between: Span, period: Duration) -> Bool {
  if between.length() <= period { return true }
  if between.length() > period * 2 { return false }
  first = log.readings.partition_point(reading => reading.at < between.end - period)
  for row in max(first, 1)..log.readings.size {
    if log.move_began(row) > between.start + period { break }
    if log.readings[row].position != log.readings[row - 1].position { return true }
  }

  false
}

// Takes the time between two cycles. Says whether the valve swung up to the scheduled changes in
// it, and began again within a period of them.
fn only_paused(zone: Zone, between: Span, period: Duration) -> Bool {
  first = zone.schedule.next_change(between.start) else return false
  if not is_busy(zone.valve, Span { start: between.start, end: first.start }, period) {
    return false
  }

  var settled = first.end
  while zone.schedule.next_change(settled + 1us) is some(next) and next.start <= between.end {
    if next.start - settled > period { return false }
    settled = next.end
  }

  is_busy(zone.valve, Span { start: settled, end: between.end }, period)
}

// Says whether a rhythm leads from one cycle to another. Those during scheduled changes can carry
// it on like any others.
fn runs_through(steps: [Step], first: Int, last: Int, max_period: Duration) -> Bool {
  for k in first..last by cycles_per_period {
    if not steps[k].follows(if k == first { none } else { steps[earlier_on_side(k)] }, max_period) {
      return false
    }
  }

  true
}

// Says whether the step is nearly half a period off this many, though the periods on its two sides
// are the same. If they differ, the rhythm may just be wandering.
fn Step.has_slipped(self, periods: Int, before: Duration, after: Duration) -> Bool {
  pace = (before + after) / 2
  (before - after).abs() <= @blur() and (@by_starts() - pace * periods).abs() * 5 >= pace * 2
}

fn Step.is_clear_of(self, schedule: Schedule) -> Bool {
  not schedule.touches(Span { start: @from.span.start, end: @to.span.end })
}

// Returns the periods with which the valve swung up to a scheduled change after `last`, and then on
// from `next`. There are none if it swung straight through the change, since nothing needs mending.
fn paces_over_change(
  candidates: [Cycle],
  steps: [Step],
  last: Int,
  next: Int,
  zone: Zone,
  max_period: Duration,
) -> List<Duration> {
  same_side = next + (next - last) % cycles_per_period
  (from, to) = (candidates[last], candidates[next])
  whole = Step { from, to: candidates.get(same_side) else return [], next: same_side }
  leading_up = earlier_on_side(last)
  before = seen_in_first(steps, [leading_up], max_period, step => step.is_clear_of(zone.schedule))
  after = seen_in_first(steps, [next], max_period, step => step.is_clear_of(zone.schedule))

  // One cycle has no rhythm of its own, so it has to fit that of the other side.
  longest = max(from.span.length(), to.span.length()) - whole.blur()
  has_both_sides = not before.is_empty() and not after.is_empty()
  paces = shared_paces(before, after, whole.blur()).filter(pace => {
    (has_both_sides or (whole.is_in_time(pace) and not is_much_longer(longest, pace)))
      and only_paused(zone, Span { start: from.span.end, end: to.span.start }, pace)
  })

  first = if before.is_empty() { last } else { leading_up }
  end = if after.is_empty() or next != same_side { same_side } else { later_on_side(same_side) }
  periods = (same_side - last) / cycles_per_period
  has_slipped = has_both_sides and whole.has_slipped(periods, before[0], after[0])
  if not has_slipped and runs_through(steps, first, end, max_period) { [] } else { paces }
}

// Returns the steps that go over scheduled changes, with the index of the cycle that each is from.
fn steps_over_changes(
  candidates: [Cycle],
  steps: [Step],
  zone: Zone,
  max_period: Duration,
) -> List<(Int, Step)> {
  claim every (k, step) in result {
    0 <= k < steps.size
      and k < step.next < candidates.size
      and candidates[k].after <= candidates[step.next].before
  }

  var found = List<(Int, Step)>()
  if candidates.is_empty() { return found }

  // A schedule can be long, so it's only searched again once this change is over.
  var change = zone.schedule.next_change(candidates[0].span.start) else return found
  for last, step in steps {
    from = candidates[last]
    if change.end < from.span.start {
      change = zone.schedule.next_change(from.span.start) else break
    }

    if not from.span.end < change.start <= step.to.span.end { continue }
    skipped = candidates[last + 1..].find_where(cycle => {
      cycle.span.start > change.end
        and cycle.before >= from.after
        and not zone.schedule.touches(cycle.span)
    }) else continue

    next = last + 1 + skipped
    paces = paces_over_change(candidates, steps, last, next, zone, max_period)
    if not paces.is_empty() {
      interruption = Interruption.scheduled_change(paces)
      found.push((last, Step { from, to: candidates[next], next, interruption }))
    }
  }

  found
}
