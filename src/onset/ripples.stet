// Traces an onset back through the cycles that came before it and didn't count.
part of onset

// Cycles that are too small to count, in which a growing swing shows first.
pub data Ripples { half_size: List<Cycle>, quarter_size: List<Cycle> }

pub fn Ripples.new(log: Log, min_swing: Travel) -> Ripples {
  Ripples {
    half_size: log.cycles(min_swing.div(2, :up)),
    quarter_size: log.cycles(min_swing.div(4, :up)),
  }
}

// Returns the ripples that begin before this time.
fn ripples_before(ripples: [Cycle], before: Moment) -> [Cycle] {
  ripples[..ripples.partition_point(cycle => cycle.span.start < before)]
}

// Where a trail of ripples began, and the period to go back by from there.
data Trail { start: Moment, period: Duration }

// Goes back through cycles that didn't count, because they were small, out of step or during a
// scheduled change, until the valve was calm for two periods or `floor` is reached. Their rhythm
// may have been slower at first.
fn first_ripple(ripples: [Cycle], floor: Moment, before: Moment, period: Duration) -> Trail {
  var earliest = before, pace = period, other_half = 0s
  for ripple in reverse ripples_before(ripples, before) {
    if earliest <= floor or earliest - ripple.span.end > pace * 2 { break }
    if ripple.span.length() > pace * 3 / 2 { continue }
    earliest = min(earliest, ripple.span.start)

    // The two halves of a cycle may be far from equal, so this goes by the longer.
    pace = max(period, max(ripple.span.length(), other_half))
    other_half = ripple.span.length()
  }

  Trail { start: earliest, period: pace }
}

// Says whether the ripples that begin in the span keep a rhythm: an even one, with hardly a
// break, and with at least a quarter of this period.
fn keep_rhythm(ripples: [Cycle], span: Span, period: Duration) -> Bool {
  within = ripples_before(ripples, span.end)[ripples_before(ripples, span.start).size..]
  var uneven = 0
  for k, ripple in within {
    (some(before), some(after)) =
      (within.get(earlier_on_side(k)), within.get(later_on_side(k))) else continue
    middle = ripple.span.middle()
    if rhythm.is_uneven(middle - before.span.middle(), after.span.middle() - middle, blur: 0s) {
      uneven += 1
    }
  }

  is_unbroken = within.map(ripple => ripple.span.length()).sum() * 4 >= span.length() * 3
  is_slow = span.length() * 8 >= period * within.size
  uneven * 5 <= within.size and is_unbroken and is_slow
}

// The smallest ripples are taken for the swing's beginning if they began shortly before it, or if
// they keep a rhythm that began from calm in the last day. Others are the valve's ordinary jitter.
fn Ripples.reach_back(self, log: Log, floor: Moment, before: Moment, period: Duration) -> Moment {
  plain = first_ripple(@half_size, floor, before, period)
  lately = plain.start - period * 3
  long_ago = min(max(floor + period, plain.start - 24h), lately)
  faint = first_ripple(@quarter_size, long_ago, plain.start, plain.period)
  faint_span = Span { start: faint.start, end: plain.start }
  is_beginning = faint.start > lately
    or (faint.start > long_ago and keep_rhythm(@quarter_size, faint_span, period))
  Trail { start: seen, period: pace } = if is_beginning { faint } else { plain }
  if seen == before { return before }

  // A log that leaves out small moves may show the half cycle before as just one of them. That's
  // only a sign in a valve that was still until then.
  row = max(log.readings.partition_point(reading => reading.at < seen - period * 3 / 4), 1)
  was_still = not log.is_sampled and log.readings[row].at - log.readings[row - 1].at > period
  moved = if was_still { min(seen, log.readings[row].at) } else { seen }

  // A ripple is seen near its peak, up to a quarter of a period after it began.
  moved - (pace / 4).round_up(1m)
}
