// Follows a valve's rhythm from each cycle to the next, even where a cycle between them was missed.
import ./clock { Span }
import ./valve { Cycle, Log }

const most_missed = 2  // After more than this many in a row, a rhythm has to begin afresh.

pub fn mean(periods: [Duration]) -> Duration {
  require not periods.is_empty()

  periods.sum() / periods.size
}

// A rhythm may speed up or slow down by half from one cycle to the next.
pub fn is_uneven(one: Duration, other: Duration, blur: Duration) -> Bool {
  is_much_longer(max(one, other) - blur, min(one, other))
}

fn is_much_longer(length: Duration, than: Duration) -> Bool { length * 2 > than * 3 }

// Across a missed cycle it has to be steadier, or nearly any two rhythms could pass for one.
fn is_same_pace(one: Duration, other: Duration, blur: Duration) -> Bool {
  (max(one, other) - blur) * 3 <= min(one, other) * 4
}

fn is_about(length: Duration, periods: Int, period: Duration, blur: Duration = 0s) -> Bool {
  (length - period * periods).abs() <= period / 4 + blur
}

// The way from a cycle to the next one on the same side.
data Step {
  from: Cycle,
  to: Cycle,
  small_pace: Duration?,  // The period, if there are small cycles that keep time with these two.
  gap: Span?,  // The longest time during these two in which samples are missing.
  hidden_paces: List<Duration> = [],  // The periods that it could keep, if a cycle went unseen.
}

fn Step.by_starts(self) -> Duration { @to.span.start - @from.span.start }

fn Step.by_middles(self) -> Duration { @to.span.middle() - @from.span.middle() }

fn Step.by_ends(self) -> Duration { @to.span.end - @from.span.end }

// Sampling alone can make a steady rhythm look uneven by this much.
fn Step.blur(self) -> Duration { min(@from.blur, @to.blur) }

// Returns the period of the ripples from the start of one cycle to the end of the other, if there
// are more than just those two and they keep time. Any others are jitter.
fn small_pace(from: Cycle, to: Cycle, ripples: [Cycle]) -> Duration? {
  later = ripples[ripples.partition_point(ripple => ripple.peak <= from.before)..]
  within = later[..later.find_where(ripple => ripple.peak >= to.after) else later.size]
  if within.size < 5 { return none }
  crests = within.filter(ripple => ripple.side == from.side)
  if crests.size < 3 { return none }

  blur = min(from.blur, to.blur)
  keeps_time = [
    crests.map(crest => crest.span.middle()),
    crests.map(crest => crest.span.start),
    crests.map(crest => crest.span.end),
  ].any(times => {
    every k in 2..times.size {
      not is_uneven(times[k - 1] - times[k - 2], times[k] - times[k - 1], blur)
    }
  })

  // A large cycle has to fit that period too, or the ripples only ride on a slower rhythm.
  pace = (crests[crests.size - 1].span.middle() - crests[0].span.middle()) / (crests.size - 1)
  tops = crests.filter(crest => crest.peak == from.peak or crest.peak == to.peak)
  fits = tops.all(top => (top.span.length() - blur) * 10 <= pace * 9)
    and (crests.size <= most_missed + 2 or max(from.span.length(), to.span.length()) - blur <= pace)
  if keeps_time and fits { pace } else { none }
}

fn longest_gap(log: Log, from: Cycle, to: Cycle) -> Span? {
  if not log.is_sampled { return none }
  var longest = Span { start: from.span.start, end: from.span.start }, shortest = from.blur
  for row in from.before..to.after {
    wait = Span { start: log.readings[row].at, end: log.readings[row + 1].at }
    if wait.length() > longest.length() { longest = wait }
    shortest = min(shortest, wait.length())
  }

  if is_much_longer(longest.length(), shortest) { longest } else { none }
}

fn Step.new(from: Cycle, to: Cycle, log: Log, ripples: [Cycle]) -> Step {
  Step { from, to, small_pace: small_pace(from, to, ripples), gap: longest_gap(log, from, to) }
}

fn can_hide_a_turn(gap: Span, period: Duration) -> Bool { gap.length() * 5 > period }

// Returns the periods that the step shows by itself, leaving out any that's timed across a gap.
fn Step.seen_paces(self, max_period: Duration) -> List<Duration> {
  var paces = List<Duration>()
  for timed in [
    Span { start: @from.span.start, end: @to.span.start },
    Span { start: @from.span.end, end: @to.span.end },
  ] {
    if @gap is some(gap) and gap.overlaps(timed) and can_hide_a_turn(gap, timed.length()) {
      continue
    }

    paces.push(timed.length())
  }

  if @small_pace is some(pace) { paces.push(pace) }
  paces.filter(pace => pace <= max_period)
}

// Says whether the two cycles are a whole number of these periods apart, and no more than `most`.
fn Step.is_in_time(self, pace: Duration, most: Int) -> Bool {
  any periods in 1..=most {
    is_about(@by_starts(), periods, pace, max(@from.blur, @to.blur))
      or is_about(@by_ends(), periods, pace, @blur())
  }
}

// Says whether the valve could have kept this period all through a gap in its samples.
fn Step.gap_explains(self, gap: Span, pace: Duration) -> Bool {
  if gap.length() > pace * most_missed or not can_hide_a_turn(gap, pace) { return false }
  most = min(gap.length() / pace + 2, most_missed + 1)
  max(@by_starts(), @by_ends()) <= pace * most + pace / 2 and @is_in_time(pace, most)
}

// Says whether the cycle between these steps lasts a period too long, as if it had missed a turn.
fn is_held(before: Step, after: Step) -> Bool {
  period = before.by_starts()
  is_about(before.by_ends(), 2, period)
    and is_about(after.by_starts(), 2, period)
    and is_about(after.by_ends(), 1, period)
}

// Returns the paces that the rhythm has on both sides of a step, or on the only side that has any.
fn shared_paces(before: [Duration], after: [Duration], blur: Duration) -> List<Duration> {
  if before.is_empty() or after.is_empty() { return before + after }
  before.flat_map(one => {
    after.filter(other => is_same_pace(one, other, blur)).map(other => (one + other) / 2)
  })
}

// Returns the paces of the nearer of these steps that has no gap.
fn clear_paces(steps: [Step], nearby: [Int], max_period: Duration) -> List<Duration> {
  clear = nearby.filter_map(k => steps.get(k)).first_where(step => step.gap is none) else return []
  clear.seen_paces(max_period)
}

// Returns the paces that the rhythm has around a step. A gap that hides a peak mistimes the whole
// of its cycle, so steps with gaps are only a last resort.
fn paces_around(steps: [Step], k: Int, max_period: Duration) -> List<Duration> {
  before = clear_paces(steps, [k - 2, k - 4], max_period)
  after = clear_paces(steps, [k + 2, k + 4], max_period)
  if before.is_empty() and after.is_empty() {
    return [k - 2, k + 2]
      .filter_map(near => steps.get(near))
      .flat_map(step => step.seen_paces(max_period))
  }

  shared_paces(before, after, steps[k].blur())
}

fn hidden_paces(steps: [Step], k: Int, max_period: Duration) -> List<Duration> {
  step = steps[k]
  var paces = List<Duration>()
  if step.gap is some(gap) {
    paces = (paces_around(steps, k, max_period) + step.seen_paces(max_period)).filter(
      pace => step.gap_explains(gap, pace)
    )

    // A lost sample or two that hid no cycle only blurs the times, and that evens out.
    longest = max(step.by_starts(), step.by_ends())
    if gap.length() <= step.blur() * 3
        and paces.any(pace => is_same_pace(pace, longest, step.blur())) {
      paces.clear()
    }
  }

  if steps.get(k + 2) is some(after) and is_held(step, after) { paces.push(step.by_starts()) }
  if steps.get(k - 2) is some(before) and is_held(before, step) { paces.push(step.by_ends()) }
  paces.filter(pace => pace <= max_period)
}

// Returns the periods that the step could keep if a cycle was missed.
fn Step.mended_paces(self, max_period: Duration) -> List<Duration> {
  var paces = copy @hidden_paces
  if @small_pace is some(pace)
      and pace <= max_period
      and max(@by_starts(), @by_ends()) <= pace * (most_missed + 1) + pace / 2 {
    paces.push(pace)
  }

  paces
}

fn Step.is_one_period(self, max_period: Duration) -> Bool {
  @by_starts() <= max_period and not is_much_longer(@to.span.length() - @blur(), @by_starts())
}

// A faint cycle's start is easily mistimed, and a cycle's middle moves if it lasts longer. The
// rhythm has only changed if both say so.
fn Step.is_as_long_as(self, before: Step) -> Bool {
  not is_uneven(before.by_starts(), @by_starts(), @blur())
    or not is_uneven(before.by_middles(), @by_middles(), @blur())
}

// Says whether this step would keep the other's pace if it had missed a cycle.
fn Step.is_mended_by(self, other: Step, max_period: Duration) -> Bool {
  @mended_paces(max_period).any(pace => {
    (other.mended_paces(max_period) + [other.by_starts(), other.by_middles()]).any(
      theirs => is_same_pace(pace, theirs, @blur())
    )
  })
}

// All of the ways from one of a valve's cycles to the next. Each is at its first cycle's index.
pub type Steps { steps: List<Step>, max_period: Duration }

pub fn Steps.new(candidates: [Cycle], ripples: [Cycle], log: Log, max_period: Duration) -> Steps {
  var steps = List.filled_by(max(candidates.size - 2, 0), k => {
    Step(candidates[k], candidates[k + 2], log, ripples)
  })

  for k in 0..steps.size { steps[k].hidden_paces = hidden_paces(steps, k, max_period) }

  Steps { steps, max_period }
}

// Says whether a rhythm that began at `first` goes on from `last`. Cycles during scheduled changes
// can carry it on, so that a swing which outlasts a change stays whole.
pub fn Steps.go_on(self, first: Int, last: Int) -> Bool {
  step = @steps[last]
  if not step.is_one_period(@max_period) and step.mended_paces(@max_period).is_empty() {
    return false
  }

  if last == first { return true }
  before = @steps[last - 2]
  step.is_as_long_as(before)
    or step.is_mended_by(before, @max_period)
    or before.is_mended_by(step, @max_period)
}

// Returns the period in each of these steps, none of which hides anything. Small cycles are part of
// the rhythm if most of the steps have them, or if it would be too slow without them. Otherwise
// they only are where they fit in with the rest.
fn plain_periods(steps: [(Step, Duration)], max_period: Duration) -> List<Duration> {
  by_turns = steps.count(((step, _)) => step.small_pace is not none) * 2 > steps.size
    or steps.any(((step, _)) => step.by_starts() > max_period)
  (typical, typical_length) =
    steps.first_where(((step, _)) => (step.small_pace is not none) == by_turns) else return []
  var periods = List<Duration>(), period = typical.small_pace else typical_length
  for (step, length) in steps {
    if step.small_pace is some(pace) and (period - pace).abs() < (period - length).abs() {
      period = pace
    } else if not (by_turns and is_much_longer(length, period)) {
      period = length
    }

    periods.push(period)
  }

  periods
}

// Takes the time of each of a rhythm's cycles from `first` on, and returns the period that it had
// between each two. That's the time between them, unless a cycle was missed.
pub fn Steps.periods(self, first: Int, times: [Moment]) -> List<Duration> {
  taken = List.filled_by(times.size - 1, k => (@steps[first + 2 * k], times[k + 1] - times[k]))
  plain = plain_periods(taken.filter(((step, _)) => step.hidden_paces.is_empty()), @max_period)
  var periods = List<Duration>(), done = 0
  for (step, _) in taken {
    if step.hidden_paces.is_empty() {
      periods.push(plain[done])
      done += 1
    } else {
      nearby = plain[..done].last_items(2) + plain[done..].first_items(2)
      periods.push(mean(if nearby.is_empty() { step.hidden_paces } else { nearby }))
    }
  }

  periods
}

// Takes what `periods` returned. Where cycles are large and small by turns, this returns how many
// periods there are from one large cycle to the next. Otherwise it returns 1.
pub fn Steps.stride(self, first: Int, periods: [Duration]) -> Int {
  strides = List.filled_by(periods.size, k => {
    step = @steps[first + 2 * k]
    if step.small_pace is none {
      1
    } else {
      max((step.by_starts() + periods[k] / 2) / periods[k], 1)
    }
  })

  if strides.size == 1 { return strides[0] }
  for k in 1..strides.size {
    if strides[k] > 1 and strides[k] == strides[k - 1] { return strides[k] }
  }

  1
}
