// Finds what a step may have missed: cycles that were too small, or that a gap in the samples hid.
part of rhythm

// A step's own two cycles show among the ripples as two crests and the trough between them. Each
// small cycle adds one more of both.
const own_crests = 2
const fewest_crests = own_crests + 1
const fewest_ripples = fewest_crests * 2 - 1

// Says whether the crest ends in time for a trough to come before the next. A lopsided cycle may
// leave very little for that, so a tenth of the pace is enough.
fn leaves_room(crest: Cycle, pace: Duration, blur: Duration) -> Bool {
  (crest.span.length() - blur) * 10 <= pace * 9
}

// Returns the period of the ripples from the start of one cycle to the end of the other, if there
// are more than just those two and they keep time. Any others are jitter.
fn small_pace(from: Cycle, to: Cycle, ripples: [Cycle]) -> Duration? {
  later = ripples[ripples.partition_point(ripple => ripple.peak <= from.before)..]
  within = later[..later.find_where(ripple => ripple.peak >= to.after) else later.size]
  if within.size < fewest_ripples { return none }
  crests = within.filter(ripple => ripple.side == from.side)
  if crests.size < fewest_crests { return none }

  blur = min(from.blur, to.blur)
  keeps_time = [
    crests.map(crest => crest.span.middle()),
    crests.map(crest => crest.span.start),
    crests.map(crest => crest.span.end),
  ].any(times => {
    every k in 2..times.size {
      not is_uneven(times[k - 1] - times[k - 2], times[k] - times[k - 1], blur)
    }
  })

  // A large cycle has to fit that period too, or the ripples only ride on a slower rhythm.
  pace = (crests[crests.size - 1].span.middle() - crests[0].span.middle()) / (crests.size - 1)
  tops = crests.filter(crest => crest.peak == from.peak or crest.peak == to.peak)
  small_cycles = crests.size - own_crests
  fits = tops.all(top => leaves_room(top, pace, blur))
    and (small_cycles <= most_missed or max(from.span.length(), to.span.length()) - blur <= pace)
  if keeps_time and fits { pace } else { none }
}

fn longest_gap(log: Log, from: Cycle, to: Cycle) -> Span? {
  if not log.is_sampled { return none }
  var longest = Span { start: from.span.start, end: from.span.start }, shortest = from.blur
  for row in from.before..to.after {
    wait = Span { start: log.readings[row].at, end: log.readings[row + 1].at }
    if wait.length() > longest.length() { longest = wait }
    shortest = min(shortest, wait.length())
  }

  if is_much_longer(longest.length(), shortest) { longest } else { none }
}

fn can_hide_a_turn(gap: Span, period: Duration) -> Bool { gap.length() * 5 > period }

// Returns the periods that the step shows by itself, leaving out any that's timed across a gap.
fn Step.seen_paces(self, max_period: Duration) -> List<Duration> {
  var paces = List<Duration>()
  for timed in [
    Span { start: @from.span.start, end: @to.span.start },
    Span { start: @from.span.end, end: @to.span.end },
  ] {
    if @gap is some(gap) and gap.overlaps(timed) and can_hide_a_turn(gap, timed.length()) {
      continue
    }

    paces.push(timed.length())
  }

  if @small_pace is some(pace) { paces.push(pace) }
  paces.filter(pace => pace <= max_period)
}

// Says whether the two cycles are a whole number of these periods apart.
fn Step.is_in_time(self, pace: Duration) -> Bool {
  is_about(@by_starts(), periods_in(@by_starts(), pace), pace, max(@from.blur, @to.blur))
    or is_about(@by_ends(), periods_in(@by_ends(), pace), pace, @blur())
}

// Says whether the valve could have kept this period all through a gap in its samples.
fn Step.gap_explains(self, gap: Span, pace: Duration) -> Bool {
  if gap.length() > pace * most_missed or not can_hide_a_turn(gap, pace) { return false }
  most = min(gap.length() / pace + 2, most_missed + 1)
  max(@by_starts(), @by_ends()) <= pace * most + pace / 2 and @is_in_time(pace)
}

// Says whether the cycle between these steps lasts a period too long, as if it had missed a turn.
fn is_held(before: Step, after: Step) -> Bool {
  period = before.by_starts()
  is_about(before.by_ends(), 2, period)
    and is_about(after.by_starts(), 2, period)
    and is_about(after.by_ends(), 1, period)
}

// Returns the paces that the rhythm has on both sides of a step, or on the only side that has any.
fn shared_paces(before: [Duration], after: [Duration], blur: Duration) -> List<Duration> {
  if before.is_empty() or after.is_empty() { return before + after }
  before.flat_map(one => {
    after.filter(other => is_same_pace(one, other, blur)).map(other => (one + other) / 2)
  })
}

// Returns the paces of the nearer of these steps that has no gap.
fn clear_paces(steps: [Step], nearby: [Int], max_period: Duration) -> List<Duration> {
  clear = nearby.filter_map(k => steps.get(k)).first_where(step => step.gap is none) else return []
  clear.seen_paces(max_period)
}

// Returns the paces that the rhythm has around a step. A gap that hides a peak mistimes the whole
// of its cycle, so steps with gaps are only a last resort.
fn paces_around(steps: [Step], k: Int, max_period: Duration) -> List<Duration> {
  before = clear_paces(steps, [earlier_on_side(k), earlier_on_side(k, periods: 2)], max_period)
  after = clear_paces(steps, [later_on_side(k), later_on_side(k, periods: 2)], max_period)
  if before.is_empty() and after.is_empty() {
    return [earlier_on_side(k), later_on_side(k)]
      .filter_map(near => steps.get(near))
      .flat_map(step => step.seen_paces(max_period))
  }

  shared_paces(before, after, steps[k].blur())
}

// Returns the periods that a step could keep, if a gap or a cycle that was held hid a turn.
fn hidden_paces(steps: [Step], k: Int, max_period: Duration) -> List<Duration> {
  step = steps[k]
  var paces = List<Duration>()
  if step.gap is some(gap) {
    paces = (paces_around(steps, k, max_period) + step.seen_paces(max_period)).filter(
      pace => step.gap_explains(gap, pace)
    )

    // A lost sample or two that hid no cycle only blurs the times, and that evens out.
    longest = max(step.by_starts(), step.by_ends())
    if gap.length() <= step.blur() * 3
        and paces.any(pace => is_same_pace(pace, longest, step.blur())) {
      paces.clear()
    }
  }

  if steps.get(later_on_side(k)) is some(after) and is_held(step, after) {
    paces.push(step.by_starts())
  }

  if steps.get(earlier_on_side(k)) is some(before) and is_held(before, step) {
    paces.push(step.by_ends())
  }

  paces.filter(pace => pace <= max_period)
}
