// Follows a valve's rhythm from each cycle to the next, even where a cycle between them was missed.
import ./clock { Span }
import ./greenhouse { Zone }
import ./pause
import ./valve { Cycle, Log }

const most_missed = 2  // After more than this many in a row, a rhythm has to begin afresh.

pub fn mean(periods: [Duration]) -> Duration {
  require not periods.is_empty()

  periods.sum() / periods.size
}

// A rhythm may speed up or slow down by half from one cycle to the next.
pub fn is_uneven(one: Duration, other: Duration, blur: Duration) -> Bool {
  is_much_longer(max(one, other) - blur, min(one, other))
}

fn is_much_longer(length: Duration, than: Duration) -> Bool { length * 2 > than * 3 }

// Across a missed cycle it has to be steadier, or nearly any two rhythms could pass for one.
fn is_same_pace(one: Duration, other: Duration, blur: Duration) -> Bool {
  (max(one, other) - blur) * 3 <= min(one, other) * 4
}

fn is_about(length: Duration, periods: Int, period: Duration, blur: Duration = 0s) -> Bool {
  (length - period * periods).abs() <= period / 4 + blur
}

fn periods_in(length: Duration, period: Duration) -> Int { max((length + period / 2) / period, 1) }

// The way from a cycle to the next one on the same side, or to the first after a scheduled change.
data Step {
  from: Cycle,
  to: Cycle,
  next: Int,  // The index of `to`.
  // The period, if there are small cycles that keep time with these two.
  small_pace: Duration? = none,
  gap: Span? = none,  // The longest time during these two in which samples are missing.
  // The periods that it could keep, if a gap or a change hid cycles.
  hidden_paces: List<Duration> = [],
  is_over_change: Bool = false,  // If so, its own length says nothing about the rhythm.
}

fn Step.by_starts(self) -> Duration { @to.span.start - @from.span.start }

fn Step.by_middles(self) -> Duration { @to.span.middle() - @from.span.middle() }

fn Step.by_ends(self) -> Duration { @to.span.end - @from.span.end }

// Sampling alone can make a steady rhythm look uneven by this much.
fn Step.blur(self) -> Duration { min(@from.blur, @to.blur) }

// Returns the period of the ripples from the start of one cycle to the end of the other, if there
// are more than just those two and they keep time. Any others are jitter.
fn small_pace(from: Cycle, to: Cycle, ripples: [Cycle]) -> Duration? {
  later = ripples[ripples.partition_point(ripple => ripple.peak <= from.before)..]
  within = later[..later.find_where(ripple => ripple.peak >= to.after) else later.size]
  if within.size < 5 { return none }
  crests = within.filter(ripple => ripple.side == from.side)
  if crests.size < 3 { return none }

  blur = min(from.blur, to.blur)
  keeps_time = [
    crests.map(crest => crest.span.middle()),
    crests.map(crest => crest.span.start),
    crests.map(crest => crest.span.end),
  ].any(times => {
    every k in 2..times.size {
      not is_uneven(times[k - 1] - times[k - 2], times[k] - times[k - 1], blur)
    }
  })

  // A large cycle has to fit that period too, or the ripples only ride on a slower rhythm.
  pace = (crests[crests.size - 1].span.middle() - crests[0].span.middle()) / (crests.size - 1)
  tops = crests.filter(crest => crest.peak == from.peak or crest.peak == to.peak)
  fits = tops.all(top => (top.span.length() - blur) * 10 <= pace * 9)
    and (crests.size <= most_missed + 2 or max(from.span.length(), to.span.length()) - blur <= pace)
  if keeps_time and fits { pace } else { none }
}

fn longest_gap(log: Log, from: Cycle, to: Cycle) -> Span? {
  if not log.is_sampled { return none }
  var longest = Span { start: from.span.start, end: from.span.start }, shortest = from.blur
  for row in from.before..to.after {
    wait = Span { start: log.readings[row].at, end: log.readings[row + 1].at }
    if wait.length() > longest.length() { longest = wait }
    shortest = min(shortest, wait.length())
  }

  if is_much_longer(longest.length(), shortest) { longest } else { none }
}

fn can_hide_a_turn(gap: Span, period: Duration) -> Bool { gap.length() * 5 > period }

// Returns the periods that the step shows by itself, leaving out any that's timed across a gap.
fn Step.seen_paces(self, max_period: Duration) -> List<Duration> {
  var paces = List<Duration>()
  for timed in [
    Span { start: @from.span.start, end: @to.span.start },
    Span { start: @from.span.end, end: @to.span.end },
  ] {
    if @gap is some(gap) and gap.overlaps(timed) and can_hide_a_turn(gap, timed.length()) {
      continue
    }

    paces.push(timed.length())
  }

  if @small_pace is some(pace) { paces.push(pace) }
  paces.filter(pace => pace <= max_period)
}

// Says whether the two cycles are a whole number of these periods apart.
fn Step.is_in_time(self, pace: Duration) -> Bool {
  is_about(@by_starts(), periods_in(@by_starts(), pace), pace, max(@from.blur, @to.blur))
    or is_about(@by_ends(), periods_in(@by_ends(), pace), pace, @blur())
}

// Says whether the valve could have kept this period all through a gap in its samples.
fn Step.gap_explains(self, gap: Span, pace: Duration) -> Bool {
  if gap.length() > pace * most_missed or not can_hide_a_turn(gap, pace) { return false }
  most = min(gap.length() / pace + 2, most_missed + 1)
  max(@by_starts(), @by_ends()) <= pace * most + pace / 2 and @is_in_time(pace)
}

// Says whether the cycle between these steps lasts a period too long, as if it had missed a turn.
fn is_held(before: Step, after: Step) -> Bool {
  period = before.by_starts()
  is_about(before.by_ends(), 2, period)
    and is_about(after.by_starts(), 2, period)
    and is_about(after.by_ends(), 1, period)
}

// Returns the paces that the rhythm has on both sides of a step, or on the only side that has any.
fn shared_paces(before: [Duration], after: [Duration], blur: Duration) -> List<Duration> {
  if before.is_empty() or after.is_empty() { return before + after }
  before.flat_map(one => {
    after.filter(other => is_same_pace(one, other, blur)).map(other => (one + other) / 2)
  })
}

// Returns the paces of the nearer of these steps that has no gap.
fn clear_paces(steps: [Step], nearby: [Int], max_period: Duration) -> List<Duration> {
  clear = nearby.filter_map(k => steps.get(k)).first_where(step => step.gap is none) else return []
  clear.seen_paces(max_period)
}

// Returns the paces that the rhythm has around a step. A gap that hides a peak mistimes the whole
// of its cycle, so steps with gaps are only a last resort.
fn paces_around(steps: [Step], k: Int, max_period: Duration) -> List<Duration> {
  before = clear_paces(steps, [k - 2, k - 4], max_period)
  after = clear_paces(steps, [k + 2, k + 4], max_period)
  if before.is_empty() and after.is_empty() {
    return [k - 2, k + 2]
      .filter_map(near => steps.get(near))
      .flat_map(step => step.seen_paces(max_period))
  }

  shared_paces(before, after, steps[k].blur())
}

fn hidden_paces(steps: [Step], k: Int, max_period: Duration) -> List<Duration> {
  step = steps[k]
  var paces = List<Duration>()
  if step.gap is some(gap) {
    paces = (paces_around(steps, k, max_period) + step.seen_paces(max_period)).filter(
      pace => step.gap_explains(gap, pace)
    )

    // A lost sample or two that hid no cycle only blurs the times, and that evens out.
    longest = max(step.by_starts(), step.by_ends())
    if gap.length() <= step.blur() * 3
        and paces.any(pace => is_same_pace(pace, longest, step.blur())) {
      paces.clear()
    }
  }

  if steps.get(k + 2) is some(after) and is_held(step, after) { paces.push(step.by_starts()) }
  if steps.get(k - 2) is some(before) and is_held(before, step) { paces.push(step.by_ends()) }
  paces.filter(pace => pace <= max_period)
}

// Returns the periods that the step could keep if a cycle was missed.
fn Step.mended_paces(self, max_period: Duration) -> List<Duration> {
  var paces = copy @hidden_paces
  if @small_pace is some(pace)
      and pace <= max_period
      and max(@by_starts(), @by_ends()) <= pace * (most_missed + 1) + pace / 2 {
    paces.push(pace)
  }

  paces
}

fn Step.is_one_period(self, max_period: Duration) -> Bool {
  @by_starts() <= max_period and not is_much_longer(@to.span.length() - @blur(), @by_starts())
}

// A faint cycle's start is easily mistimed, and a cycle's middle moves if it lasts longer. The
// rhythm has only changed if both say so.
fn Step.is_as_long_as(self, before: Step) -> Bool {
  if @is_over_change or before.is_over_change { return false }
  not is_uneven(before.by_starts(), @by_starts(), @blur())
    or not is_uneven(before.by_middles(), @by_middles(), @blur())
}

// Says whether this step would keep the other's pace if it had missed a cycle.
fn Step.is_mended_by(self, other: Step, max_period: Duration) -> Bool {
  @mended_paces(max_period).any(pace => {
    (other.mended_paces(max_period) + [other.by_starts(), other.by_middles()]).any(
      theirs => is_same_pace(pace, theirs, @blur())
    )
  })
}

// Says whether a rhythm can take this step, after the one before it if it had one.
fn Step.follows(self, previous: Step?, max_period: Duration) -> Bool {
  if not @is_one_period(max_period) and @mended_paces(max_period).is_empty() { return false }
  before = previous else return true
  @is_as_long_as(before)
    or @is_mended_by(before, max_period)
    or before.is_mended_by(self, max_period)
}

// Says whether a rhythm leads from one cycle to another. Those during scheduled changes can carry
// it on like any others.
fn runs_through(steps: [Step], first: Int, last: Int, max_period: Duration) -> Bool {
  for k in first..last by 2 {
    if not steps[k].follows(if k == first { none } else { steps[k - 2] }, max_period) {
      return false
    }
  }

  true
}

// Says whether the step is nearly half a period off this many, though the periods on its two sides
// are the same. If they differ, the rhythm may just be wandering.
fn Step.has_slipped(self, periods: Int, before: Duration, after: Duration) -> Bool {
  pace = (before + after) / 2
  (before - after).abs() <= @blur() and (@by_starts() - pace * periods).abs() * 5 >= pace * 2
}

// Returns the paces that a step shows, unless a scheduled change comes in it.
fn unscheduled_paces(steps: [Step], k: Int, zone: Zone, max_period: Duration) -> List<Duration> {
  step = steps.get(k) else return []
  is_scheduled = zone.schedule.touches(Span { start: step.from.span.start, end: step.to.span.end })
  if is_scheduled { [] } else { step.seen_paces(max_period) }
}

// Returns the periods with which the valve swung up to a scheduled change after `last`, and then on
// from `next`. There are none if it swung straight through the change, since nothing needs mending.
fn resumed_paces(
  candidates: [Cycle],
  steps: [Step],
  last: Int,
  next: Int,
  zone: Zone,
  max_period: Duration,
) -> List<Duration> {
  same_side = next + (next - last) % 2
  (from, to) = (candidates[last], candidates[next])
  whole = Step { from, to: candidates.get(same_side) else return [], next: same_side }
  before = unscheduled_paces(steps, last - 2, zone, max_period)
  after = unscheduled_paces(steps, next, zone, max_period)

  // One cycle has no rhythm of its own, so it has to fit that of the other side.
  longest = max(from.span.length(), to.span.length()) - whole.blur()
  has_both_sides = not before.is_empty() and not after.is_empty()
  paces = shared_paces(before, after, whole.blur()).filter(pace => {
    (has_both_sides or (whole.is_in_time(pace) and not is_much_longer(longest, pace)))
      and pause.is_for_changes(zone, Span { start: from.span.end, end: to.span.start }, pace)
  })

  first = if before.is_empty() { last } else { last - 2 }
  end = if after.is_empty() or next != same_side { same_side } else { same_side + 2 }
  has_slipped = has_both_sides and whole.has_slipped((same_side - last) / 2, before[0], after[0])
  if not has_slipped and runs_through(steps, first, end, max_period) { [] } else { paces }
}

// Says that each step leads to a later cycle, which has none of the same strokes.
spec fn lead_on(steps: [Step], candidates: [Cycle]) -> Bool {
  every k, step in steps {
    k < step.next < candidates.size and candidates[k].after <= candidates[step.next].before
  }
}

// Returns the steps that go over scheduled changes, with the index of the cycle that each is from.
fn steps_over_changes(
  candidates: [Cycle],
  steps: [Step],
  zone: Zone,
  max_period: Duration,
) -> List<(Int, Step)> {
  claim every (k, step) in result {
    0 <= k < steps.size
      and k < step.next < candidates.size
      and candidates[k].after <= candidates[step.next].before
  }

  var found = List<(Int, Step)>()
  var change =
    zone.schedule.next_change((candidates.first() else return found).span.start) else return found
  for last, step in steps {
    from = candidates[last]
    if change.end < from.span.start {
      change = zone.schedule.next_change(from.span.start) else break
    }

    if not from.span.end < change.start <= step.to.span.end { continue }
    skipped = candidates[last + 1..].find_where(cycle => {
      cycle.span.start > change.end
        and cycle.before >= from.after
        and not zone.schedule.touches(cycle.span)
    }) else continue

    next = last + 1 + skipped
    paces = resumed_paces(candidates, steps, last, next, zone, max_period)
    if not paces.is_empty() {
      found.push(
        (last, Step { from, to: candidates[next], next, hidden_paces: paces, is_over_change: true })
      )
    }
  }

  found
}

// All of the ways from one of a valve's cycles to the next. Each is at its first cycle's index.
pub type Steps { steps: List<Step>, max_period: Duration }

pub spec fn Steps.are_among(self, candidates: [Cycle]) -> Bool { lead_on(@steps, candidates) }

pub fn Steps.new(candidates: [Cycle], ripples: [Cycle], zone: Zone, max_period: Duration) -> Steps {
  proved require every k in 2..candidates.size { candidates[k - 2].after <= candidates[k].before }

  claim result.are_among(candidates)

  var steps = List.filled_by(max(candidates.size - 2, 0), k => {
    (from, to) = (candidates[k], candidates[k + 2])
    Step {
      from,
      to,
      next: k + 2,
      small_pace: small_pace(from, to, ripples),
      gap: longest_gap(zone.valve, from, to),
    }
  })

  for k in 0..steps.size { steps[k].hidden_paces = hidden_paces(steps, k, max_period) }
  for (k, step) in steps_over_changes(candidates, steps, zone, max_period) { steps[k] = step }
  Steps { steps, max_period }
}

// Returns the indexes of the cycles that keep up a rhythm which begins at `first`.
pub fn Steps.run_from(self, first: Size) -> List<Int> {
  claim not result.is_empty()
    and result[0] == first
    and every k in 1..result.size { @steps.get(result[k - 1])?.next == result[k] }

  var run: List<Int> = [first]
  while @steps.get(run[run.size - 1]) is some(step) {
    if not step.follows(if run.size == 1 { none } else { @steps[run[run.size - 2]] }, @max_period) {
      break
    }

    run.push(step.next)
  }

  run
}

// Returns the period in each of these steps, none of which hides anything. Small cycles are part of
// the rhythm if most of the steps have them, or if it would be too slow without them. Otherwise
// they only are where they fit in with the rest.
fn plain_periods(steps: [(Step, Duration)], max_period: Duration) -> List<Duration> {
  by_turns = steps.count(((step, _)) => step.small_pace is not none) * 2 > steps.size
    or steps.any(((step, _)) => step.by_starts() > max_period)
  (typical, typical_length) =
    steps.first_where(((step, _)) => (step.small_pace is not none) == by_turns) else return []
  var periods = List<Duration>(), period = typical.small_pace else typical_length
  for (step, length) in steps {
    if step.small_pace is some(pace) and (period - pace).abs() < (period - length).abs() {
      period = pace
    } else if not (by_turns and is_much_longer(length, period)) {
      period = length
    }

    periods.push(period)
  }

  periods
}

// Takes a run and the time of each of its cycles, and returns the period that it had
// between each two. That's the time between them, unless a cycle was missed.
pub fn Steps.periods(self, run: [Int], times: [Moment]) -> List<Duration> {
  taken = List.filled_by(times.size - 1, k => (@steps[run[k]], times[k + 1] - times[k]))
  plain = plain_periods(taken.filter(((step, _)) => step.hidden_paces.is_empty()), @max_period)
  var periods = List<Duration>(), done = 0
  for (step, _) in taken {
    if step.hidden_paces.is_empty() {
      periods.push(plain[done])
      done += 1
    } else {
      nearby = plain[..done].last_items(2) + plain[done..].first_items(2)
      periods.push(mean(if nearby.is_empty() { step.hidden_paces } else { nearby }))
    }
  }

  periods
}

// Takes what `periods` returned. Where cycles are large and small by turns, this returns how many
// periods there are from one large cycle to the next. Otherwise it returns 1.
pub fn Steps.stride(self, run: [Int], periods: [Duration]) -> Int {
  strides = List.filled_by(periods.size, k => {
    step = @steps[run[k]]
    if step.small_pace is none { 1 } else { periods_in(step.by_starts(), periods[k]) }
  })

  if strides.size == 1 { return strides[0] }
  for k in 1..strides.size {
    if strides[k] > 1 and strides[k] == strides[k - 1] { return strides[k] }
  }

  1
}
