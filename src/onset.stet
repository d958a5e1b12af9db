// Works out when an episode began. Logs seldom show that exactly, so the answer is a range.
import ./clock { Span }
import ./criteria { Criteria }
import ./greenhouse { Zone }
import ./rhythm
import ./schedule { Schedule }
import ./valve { Cycle, Log, Percent, Travel, earlier_on_side, later_on_side }

pub data Onset {
  earliest: Moment,  // Nothing in the log suggests that it began before this.
  first_sign: Moment,  // The same, but not back across a long gap or into another episode.
  latest: Moment,  // By now, the valve had made the first stroke of a cycle that counts.
  may_predate_log: Bool = false,  // If so, `earliest` is only as far back as we can see.
} where earliest <= first_sign <= latest

// Cycles that are too small to count, in which a growing swing shows first.
pub data Ripples { half_size: List<Cycle>, quarter_size: List<Cycle> }

pub fn Ripples.new(log: Log, min_swing: Travel) -> Ripples {
  Ripples {
    half_size: log.cycles(min_swing.div(2, :up)),
    quarter_size: log.cycles(min_swing.div(4, :up)),
  }
}

data Stroke {
  start: Moment,
  end: Moment,           // When it had gone a whole swing.
  hidden_start: Moment,  // When it began, if that was with moves too small for the log to show.
}

// How long the valve takes over its strokes once it's swinging. That tells a slow first stroke from
// a drift that came before it.
data Gait {
  lead_in: Duration,    // From leaving its rest to the start of the cycle's span.
  per_swing: Duration,  // To go `min_swing`, at the pace that it sets off with.
}

// Goes by the quickest of these cycles, since a change of level can make a stroke look slow.
fn Gait.new(log: Log, cycles: [Cycle], min_swing: Travel) -> Gait {
  gaits = cycles.map(cycle => {
    rows = log.readings[cycle.turn..=cycle.peak]
    travels = rows.map(reading => cycle.side.travel(rows[0].position, reading.position))
    (still, whole) = stroke_rows(travels, min_swing)
    shown = rows[still + 1].at
    distance = travels[whole] - travels[still + 1]
    per_swing = if distance == 0 {
      0s
    } else {
      (rows[whole].at - shown) * min_swing.units / distance.units
    }

    Gait { lead_in: cycle.span.start - shown, per_swing }
  })

  gaits.min_by(gait => gait.lead_in) else panic("an episode has a second cycle")
}

// Returns how long before its cycle's span a stroke can have been this far short of it. The first
// stroke may be wider than the later ones, and a little slower.
fn Gait.time_for(self, distance: Percent, min_swing: Travel) -> Duration {
  max(@lead_in, @per_swing * distance.units / min_swing.units) * 5 / 4
}

// Takes how far a stroke had gone at each row. Returns the last row at which it looked like noise,
// and the first at which it had gone a whole swing.
fn stroke_rows(travels: [Percent], min_swing: Travel) -> (Int, Int) {
  whole = travels.find_where(travel => travel >= min_swing) else panic("the peak is a swing away")
  still = travels[..whole].find_last_where(travel => travel * 4 < min_swing)
    else panic("the stroke starts from rest")
  (still, whole)
}

// Times the cycle's first stroke. The cycle's own span won't do, since a wide stroke is mostly over
// by the time that begins.
fn first_stroke(
  log: Log,
  schedule: Schedule,
  cycle: Cycle,
  gait: Gait,
  period: Duration,
  min_swing: Travel,
) -> Stroke {
  readings = log.readings
  var from = cycle.before
  for row in reverse 1..=cycle.before {
    since = Span { start: log.move_began(row), end: cycle.span.start }
    distance = cycle.side.travel(readings[row].position, readings[cycle.before].position)
    if since.length() > max(period / 2, gait.time_for(distance, min_swing))
        or schedule.touches(since) {
      break
    }

    if cycle.side.travel(readings[row - 1].position, readings[from].position) > 0 { from = row - 1 }
  }

  rest = readings[from].position
  travels = readings[from..=cycle.peak].map(reading => cycle.side.travel(rest, reading.position))
  (still, whole) = stroke_rows(travels, min_swing)

  // A gradual stroke's first quarter can't be told from noise, so it's assumed to have had the same
  // pace as the other three.
  end = readings[from + whole].at
  shown = readings[from + still + 1].at
  start = log.move_began(from + still + 1) - ((end - shown) / 3).round_up(1m)

  // A log that leaves out small moves may not show the stroke until it's up to half done. In a
  // sampled one, what looks like a jump may have been under way at the sample before.
  near_rest = readings[from + still].at
  hidden_start = if not log.is_sampled {
    min(start, shown - (end - shown))
  } else if shown == end and travels[still] > 0 {
    near_rest - ((end - near_rest) / 3).round_up(1m)
  } else {
    start
  }

  Stroke { start, end, hidden_start }
}

// Returns the ripples that begin before this time.
fn ripples_before(ripples: [Cycle], before: Moment) -> [Cycle] {
  ripples[..ripples.partition_point(cycle => cycle.span.start < before)]
}

// Where a run of ripples began, and the period to go back by from there.
data Run { start: Moment, period: Duration }

// Goes back through cycles that didn't count, because they were small, out of step or during a
// scheduled change, until the valve was calm for two periods or `floor` is reached. Their rhythm
// may have been slower at first.
fn first_ripple(ripples: [Cycle], floor: Moment, before: Moment, period: Duration) -> Run {
  var earliest = before, pace = period, other_half = 0s
  for ripple in reverse ripples_before(ripples, before) {
    if earliest <= floor or earliest - ripple.span.end > pace * 2 { break }
    if ripple.span.length() > pace * 3 / 2 { continue }
    earliest = min(earliest, ripple.span.start)

    // The two halves of a cycle may be far from equal, so this goes by the longer.
    pace = max(period, max(ripple.span.length(), other_half))
    other_half = ripple.span.length()
  }

  Run { start: earliest, period: pace }
}

// Says whether the ripples that begin in the span keep a rhythm: an even one, with hardly a
// break, and with at least a quarter of this period.
fn keep_rhythm(ripples: [Cycle], span: Span, period: Duration) -> Bool {
  run = ripples_before(ripples, span.end)[ripples_before(ripples, span.start).size..]
  var uneven = 0
  for k, ripple in run {
    (some(before), some(after)) =
      (run.get(earlier_on_side(k)), run.get(later_on_side(k))) else continue
    middle = ripple.span.middle()
    if rhythm.is_uneven(middle - before.span.middle(), after.span.middle() - middle, blur: 0s) {
      uneven += 1
    }
  }

  is_unbroken = run.map(ripple => ripple.span.length()).sum() * 4 >= span.length() * 3
  is_slow = span.length() * 8 >= period * run.size
  uneven * 5 <= run.size and is_unbroken and is_slow
}

// The smallest ripples are taken for the swing's beginning if they began shortly before it, or if
// they keep a rhythm that began from calm in the last day. Others are the valve's ordinary jitter.
fn Ripples.reach_back(self, log: Log, floor: Moment, before: Moment, period: Duration) -> Moment {
  plain = first_ripple(@half_size, floor, before, period)
  lately = plain.start - period * 3
  long_ago = min(max(floor + period, plain.start - 24h), lately)
  faint = first_ripple(@quarter_size, long_ago, plain.start, plain.period)
  faint_span = Span { start: faint.start, end: plain.start }
  is_beginning = faint.start > lately
    or (faint.start > long_ago and keep_rhythm(@quarter_size, faint_span, period))
  Run { start: seen, period: pace } = if is_beginning { faint } else { plain }
  if seen == before { return before }

  // A log that leaves out small moves may show the half cycle before as just one of them. That's
  // only a sign in a valve that was still until then.
  row = max(log.readings.partition_point(reading => reading.at < seen - period * 3 / 4), 1)
  was_still = not log.is_sampled and log.readings[row].at - log.readings[row - 1].at > period
  moved = if was_still { min(seen, log.readings[row].at) } else { seen }

  // A ripple is seen near its peak, up to a quarter of a period after it began.
  moved - (pace / 4).round_up(1m)
}

// Says whether the time before this sample could hide the peak of a cycle. Half a period always
// can. Less only counts where samples are missing, since a log may have just four to a period.
// One lost sample of those four counts if the valve is on the move straight after it.
fn is_gap(log: Log, row: Int, period: Duration) -> Bool {
  at = log.readings[row].at
  length = at - log.readings[row - 1].at
  if length > period / 2 { return true }
  next = log.readings.get(row + 1) else return false
  interval = next.at - at
  is_moving = next.position != log.readings[row].position
  (length > interval * 2 and length > period / 5)
    or (length == interval * 2 and length * 2 == period and is_moving)
}

// Returns when the valve may have begun a cycle whose end is hidden by a gap after this row. That's
// at its first move in the period before, however small.
fn start_before_gap(log: Log, row: Int, period: Duration) -> Moment {
  last = log.readings[row]
  var start = last.at
  for earlier in reverse 1..=row {
    (from, to) = (log.readings[earlier - 1], log.readings[earlier])
    if last.at - to.at > period { break }
    if from.position != to.position { start = from.at }
  }

  start
}

// The zone's last episode.
pub data Previous { onset: Onset, end: Moment }

pub fn find(
  zone: Zone,
  ripples: Ripples,
  cycles: [Cycle],
  period: Duration,
  criteria: Criteria,
  previous: Previous?,
) -> Onset {
  log = zone.valve
  first = cycles[0]
  gait = Gait(log, cycles[1..].first_items(2), criteria.min_swing)
  stroke = first_stroke(log, zone.schedule, first, gait, period, criteria.min_swing)
  var hidden = stroke.hidden_start

  // A stroke that runs straight on from a scheduled change may have begun during it.
  if zone.schedule.touches(Span { start: stroke.start - period / 5, end: stroke.start }) {
    unscheduled = first_stroke(log, Schedule {}, first, gait, period, criteria.min_swing)
    hidden = min(hidden, unscheduled.hidden_start)
  }

  known_since = previous?.end else log.readings[0].at
  floor = min(known_since, hidden)
  var earliest = min(ripples.reach_back(log, floor, stroke.start, period), hidden), pace = period
  var signs_since = floor

  // A gap in the samples could hide a cycle, unless a period of calm follows it.
  rows = if log.is_sampled { log.readings.partition_point(r => r.at <= stroke.end) } else { 0 }
  for row in reverse 1..rows {
    gap = Span { start: log.readings[row - 1].at, end: log.readings[row].at }
    if earliest <= floor or earliest - gap.end > pace { break }
    if not is_gap(log, row, period) { continue }

    // A long gap widens the range, but is no sign that the valve swung all through it.
    if gap.length() > period * 2 { signs_since = max(signs_since, gap.end - period * 2) }

    // Each of the cycles that it hides may have been half as long again as the next.
    pace = max(pace, min(period + gap.length() / 2, criteria.max_period))
    earliest = min(earliest, start_before_gap(log, row - 1, pace))
    earliest = min(earliest, ripples.reach_back(log, floor, gap.start, pace))
  }

  own = Onset {
    earliest: max(earliest, floor),
    first_sign: max(earliest, signs_since),
    latest: stroke.end,
  }

  // Without a period of calm, the valve may have been swinging for as long as we've known it to.
  if earliest - known_since >= pace { return own }
  before = previous?.onset else return Onset { ..own, may_predate_log: true }
  Onset {
    ..own,
    earliest: min(before.earliest, own.earliest),
    may_predate_log: before.may_predate_log,
  }
}
