// Finds what a step may have missed: small cycles, or a turn that the log doesn't show.
part of rhythm

// A step's own two cycles show among the ripples as two crests and the trough between them. Each
// small cycle adds one more of both.
const own_crests = 2
const fewest_crests = own_crests + 1
const fewest_ripples = fewest_crests * 2 - 1

// Says whether the crest ends in time for a trough to come before the next. A lopsided cycle may
// leave very little for that, so a tenth of the pace is enough.
fn leaves_room(crest: Cycle, pace: Duration, blur: Duration) -> Bool {
  (crest.span.length() - blur) * 10 <= pace * 9
}

// Returns the period of the ripples from the start of one cycle to the end of the other, if there
// are more than just those two and they keep time. Any others are jitter.
fn small_pace(from: Cycle, to: Cycle, ripples: [Cycle]) -> Duration? {
  later = ripples[ripples.partition_point(ripple => ripple.peak <= from.before)..]
  within = later[..later.find_where(ripple => ripple.peak >= to.after) else later.size]
  if within.size < fewest_ripples { return none }
  crests = within.filter(ripple => ripple.side == from.side)
  if crests.size < fewest_crests { return none }

  blur = min(from.blur, to.blur)
  keeps_time = [
    crests.map(crest => crest.span.middle()),
    crests.map(crest => crest.span.start),
    crests.map(crest => crest.span.end),
  ].any(times => {
    every k in 2..times.size {
      not is_uneven(times[k - 1] - times[k - 2], times[k] - times[k - 1], blur)
    }
  })

  // A large cycle has to fit that period too, or the ripples only ride on a slower rhythm.
  pace = (crests[crests.size - 1].span.middle() - crests[0].span.middle()) / (crests.size - 1)
  tops = crests.filter(crest => crest.peak == from.peak or crest.peak == to.peak)
  small_cycles = crests.size - own_crests
  fits = tops.all(top => leaves_room(top, pace, blur))
    and (small_cycles <= most_missed or max(from.span.length(), to.span.length()) - blur <= pace)
  if keeps_time and fits { pace } else { none }
}

// Returns the longest wait during two cycles, if it's so much longer than the others that samples
// are missing. onset/gaps.stet says how that differs from the other kinds of gap.
fn longest_gap(log: Log, from: Cycle, to: Cycle) -> Span? {
  if not log.is_sampled { return none }
  var longest = Span { start: from.span.start, end: from.span.start }, shortest = from.blur
  for row in from.before..to.after {
    wait = log.wait_for(row + 1)
    if wait.length() > longest.length() { longest = wait }
    shortest = min(shortest, wait.length())
  }

  if is_much_longer(longest.length(), shortest) { longest } else { none }
}

pub fn can_hide_a_turn(gap: Span, period: Duration) -> Bool { gap.length() * 5 > period }

// Says whether the valve could have kept this period all through a gap in its samples.
fn Step.gap_explains(self, gap: Span, pace: Duration) -> Bool {
  if gap.length() > pace * most_missed or not can_hide_a_turn(gap, pace) { return false }
  most = min(gap.length() / pace + 2, most_missed + 1)
  max(@by_starts(), @by_ends()) <= pace * most + pace / 2 and @is_in_time(pace)
}

// Returns the paces that the rhythm has around a step. A gap that hides a peak mistimes the whole
// of its cycle, so steps with gaps are only a last resort.
fn paces_around(steps: [Step], k: Int, max_period: Duration) -> List<Duration> {
  earlier = [earlier_on_side(k), earlier_on_side(k, periods: 2)]
  later = [later_on_side(k), later_on_side(k, periods: 2)]
  before = seen_in_first(steps, earlier, max_period, step => step.gap is none)
  after = seen_in_first(steps, later, max_period, step => step.gap is none)
  if before.is_empty() and after.is_empty() {
    return [earlier[0], later[0]]
      .filter_map(near => steps.get(near))
      .flat_map(step => step.seen_paces(max_period))
  }

  shared_paces(before, after, steps[k].blur())
}

// Returns the paces that a step could have kept, if its gap hid a turn.
fn paces_through_gap(steps: [Step], k: Int, max_period: Duration) -> List<Duration> {
  step = steps[k]
  gap = step.gap else return []
  paces = (paces_around(steps, k, max_period) + step.seen_paces(max_period)).filter(
    pace => step.gap_explains(gap, pace)
  )

  // A lost sample or two that hid no cycle only blurs the times, and that evens out.
  longest = max(step.by_starts(), step.by_ends())
  only_blurs =
    gap.length() <= step.blur() * 3 and paces.any(pace => is_same_pace(pace, longest, step.blur()))
  if only_blurs { [] } else { paces }
}

// Says whether the cycle between these steps lasts a period too long, as if it had missed a turn.
fn is_held(before: Step, after: Step) -> Bool {
  period = before.by_starts()
  is_about(before.by_ends(), 2, period)
    and is_about(after.by_starts(), 2, period)
    and is_about(after.by_ends(), 1, period)
}

// Returns the step's pace if one of its cycles was held, going by the strokes that came on time.
fn paces_if_held(steps: [Step], k: Int) -> List<Duration> {
  step = steps[k]
  var paces = List<Duration>()
  if steps.get(later_on_side(k)) is some(after) and is_held(step, after) {
    paces.push(step.by_starts())
  }

  if steps.get(earlier_on_side(k)) is some(before) and is_held(before, step) {
    paces.push(step.by_ends())
  }

  paces
}

fn missed_turn(steps: [Step], k: Int, max_period: Duration) -> Interruption? {
  var paces = paces_through_gap(steps, k, max_period)
  paces.append(paces_if_held(steps, k))
  paces.retain(pace => pace <= max_period)
  if paces.is_empty() { none } else { :missed_turn(paces) }
}
