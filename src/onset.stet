// Works out when an episode began. Logs seldom show that exactly, so the answer is a range.
import ./clock { Span }
import ./greenhouse { Zone }
import ./schedule { Schedule }
import ./valve { Cycle, Log, Travel }

pub data Onset {
  earliest: Moment,  // Nothing in the log suggests that it began before this.
  latest: Moment,  // By now, the valve had made the first stroke of a cycle that counts.
  may_predate_log: Bool = false,  // If so, `earliest` is only as far back as we can see.
} where earliest <= latest

// Cycles that are too small to count, in which a growing swing shows first.
pub data Ripples { half_size: List<Cycle>, quarter_size: List<Cycle> }

pub fn Ripples.new(log: Log, min_swing: Travel) -> Ripples {
  Ripples {
    half_size: log.cycles(min_swing.div(2, :up)),
    quarter_size: log.cycles(min_swing.div(4, :up)),
  }
}

data Stroke {
  start: Moment,
  end: Moment,           // When it had gone a whole swing.
  hidden_start: Moment,  // When it began, if that was with moves too small for the log to show.
}

// Times the cycle's first stroke. The cycle's own span won't do, since a wide stroke is mostly over
// by the time that begins.
fn first_stroke(
  log: Log,
  schedule: Schedule,
  cycle: Cycle,
  period: Duration,
  min_swing: Travel,
) -> Stroke {
  readings = log.readings
  var from = cycle.before
  for row in reverse 1..=cycle.before {
    since = Span { start: log.move_began(row), end: cycle.span.start }
    if since.length() > period / 2 or schedule.touches(since) { break }
    if cycle.side.travel(readings[row - 1].position, readings[from].position) > 0 { from = row - 1 }
  }

  rest = readings[from].position
  travels = readings[from..=cycle.peak].map(reading => cycle.side.travel(rest, reading.position))
  whole = travels.find_where(travel => travel >= min_swing) else panic("the peak is a swing away")
  still = travels[..whole].find_last_where(travel => travel * 4 < min_swing)
    else panic("the stroke starts from rest")

  // A gradual stroke's first quarter can't be told from noise, so it's assumed to have had the same
  // pace as the other three.
  end = readings[from + whole].at
  shown = readings[from + still + 1].at
  start = log.move_began(from + still + 1) - ((end - shown) / 3).round_up(1m)

  // A log that leaves out small moves may not show the stroke until it's up to half done. In a
  // sampled one, what looks like a jump may have been under way at the sample before.
  near_rest = readings[from + still].at
  hidden_start = if not log.is_sampled {
    min(start, shown - (end - shown))
  } else if shown == end and travels[still] > 0 {
    near_rest - ((end - near_rest) / 3).round_up(1m)
  } else {
    start
  }

  Stroke { start, end, hidden_start }
}

// Goes back through cycles that didn't count, because they were small, out of step or during a
// scheduled change, until the valve was calm for two periods or `floor` is reached.
fn first_ripple(ripples: [Cycle], floor: Moment, before: Moment, period: Duration) -> Moment {
  var earliest = before
  for ripple in reverse ripples[..ripples.partition_point(cycle => cycle.span.start < before)] {
    if earliest <= floor or earliest - ripple.span.end > period * 2 { break }
    if ripple.span.length() <= period * 3 / 2 { earliest = min(earliest, ripple.span.start) }
  }

  earliest
}

// The smallest ripples are only taken for the swing's beginning if they began shortly before it.
// Ones that go back further are the valve's ordinary jitter.
fn Ripples.first_sign(self, log: Log, floor: Moment, before: Moment, period: Duration) -> Moment {
  plain = first_ripple(@half_size, floor, before, period)
  long_ago = plain - period * 3
  faint = first_ripple(@quarter_size, long_ago, plain, period)
  seen = if faint > long_ago { faint } else { plain }
  if seen == before { return before }

  // A log that leaves out small moves may show the half cycle before as just one of them. That's
  // only a sign in a valve that was still until then.
  row = max(log.readings.partition_point(reading => reading.at < seen - period * 3 / 4), 1)
  was_still = not log.is_sampled and log.readings[row].at - log.readings[row - 1].at > period
  moved = if was_still { min(seen, log.readings[row].at) } else { seen }

  // A ripple is seen near its peak, up to a quarter of a period after it began.
  moved - (period / 4).round_up(1m)
}

// Returns the start of a gap in the samples that could hide a cycle, if `before` is in one or
// within a period of its end.
fn hiding_gap(log: Log, before: Moment, period: Duration) -> Moment? {
  if not log.is_sampled { return none }
  for row in reverse 1..=log.readings.partition_point(reading => reading.at < before) {
    gap = Span { start: log.readings[row - 1].at, end: log.readings[row].at }
    if before - gap.end > period { break }
    if gap.length() > period / 2 { return gap.start }
  }

  none
}

// The search goes no further back than `previous_end`, where the zone's last episode ended.
pub fn find(
  zone: Zone,
  ripples: Ripples,
  first: Cycle,
  period: Duration,
  min_swing: Travel,
  previous_end: Moment?,
) -> Onset {
  stroke = first_stroke(zone.valve, zone.schedule, first, period, min_swing)
  var hidden = stroke.hidden_start

  // A stroke that runs straight on from a scheduled change may have begun during it.
  if zone.schedule.touches(Span { start: stroke.start - period / 5, end: stroke.start }) {
    hidden =
      min(hidden, first_stroke(zone.valve, Schedule {}, first, period, min_swing).hidden_start)
  }

  log_start = zone.valve.readings[0].at
  floor = min(previous_end else log_start, hidden)
  var earliest = min(ripples.first_sign(zone.valve, floor, stroke.start, period), hidden)
  while earliest > floor and hiding_gap(zone.valve, earliest, period) is some(gap_start) {
    earliest = ripples.first_sign(zone.valve, floor, gap_start, period)
  }

  Onset {
    earliest: max(earliest, floor),
    latest: stroke.end,
    may_predate_log: previous_end is none and earliest - log_start < period,
  }
}
