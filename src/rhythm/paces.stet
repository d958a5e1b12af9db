// The periods that a rhythm may have had during a step. They're worked out in three stages.
//
// 1. What a step shows by itself is its `seen_paces`. Those are its own length, and its
//    `small_pace` if it has small cycles in it.
// 2. Where the log loses sight of the rhythm, paces are borrowed from the steps on either side. The
//    ones that explain the step become its `interruption`. missed.stet does that for a gap or a
//    cycle that was held, and changes.stet for a scheduled change.
// 3. A step's small and borrowed paces are its `mended_paces`. With one of those, it can be in a
//    run though it's longer than its neighbor.
part of rhythm

// Returns the periods that the step shows by itself, leaving out any that's timed across a gap.
fn Step.seen_paces(self, max_period: Duration) -> List<Duration> {
  var paces = List<Duration>()
  for timed in [
    Span { start: @from.span.start, end: @to.span.start },
    Span { start: @from.span.end, end: @to.span.end },
  ] {
    if @gap is some(gap) and gap.overlaps(timed) and can_hide_a_turn(gap, timed.length()) {
      continue
    }

    paces.push(timed.length())
  }

  if @small_pace is some(pace) { paces.push(pace) }
  paces.filter(pace => pace <= max_period)
}

// Returns the paces that are seen in the first of these steps that can be trusted.
fn seen_in_first(
  steps: [Step],
  indexes: [Int],
  max_period: Duration,
  is_trusted: fn(Step) -> Bool,
) -> List<Duration> {
  for k in indexes {
    if steps.get(k) is some(step) and is_trusted(step) { return step.seen_paces(max_period) }
  }

  []
}

// Returns the paces that the rhythm has on both sides of a step, or on the only side that has any.
fn shared_paces(before: [Duration], after: [Duration], blur: Duration) -> List<Duration> {
  if before.is_empty() or after.is_empty() { return before + after }
  before.flat_map(one => {
    after.filter(other => is_same_pace(one, other, blur)).map(other => (one + other) / 2)
  })
}

// Says whether the two cycles are a whole number of these periods apart.
fn Step.is_in_time(self, pace: Duration) -> Bool {
  is_about(@by_starts(), periods_in(@by_starts(), pace), pace, max(@from.blur, @to.blur))
    or is_about(@by_ends(), periods_in(@by_ends(), pace), pace, @blur())
}

// Returns the periods that the step could keep if a cycle was missed.
fn Step.mended_paces(self, max_period: Duration) -> List<Duration> {
  var paces = List<Duration>()
  if @interruption is some(interruption) { paces.extend(interruption.paces()) }
  if @small_pace is some(pace)
      and pace <= max_period
      and max(@by_starts(), @by_ends()) <= pace * (most_missed + 1) + pace / 2 {
    paces.push(pace)
  }

  paces
}
