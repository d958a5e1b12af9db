// Works out when an episode began. Logs seldom show that exactly, so the answer is a range.
part onset/stroke, onset/ripples, onset/gaps

import ./clock { Span }
import ./criteria { Criteria }
import ./greenhouse { Zone }
import ./rhythm
import ./schedule { Schedule }
import ./valve { Cycle, Log, Percent, Travel, earlier_on_side, later_on_side }

pub data Onset {
  earliest: Moment,  // Nothing in the log suggests that it began before this.
  first_sign: Moment,  // The same, but not back across a long gap or into another episode.
  latest: Moment,  // By now, the valve had made the first stroke of a cycle that counts.
  may_predate_log: Bool = false,  // If so, `earliest` is only as far back as we can see.
} where earliest <= first_sign <= latest

// The zone's last episode.
pub data Previous { onset: Onset, end: Moment }

pub fn find(
  zone: Zone,
  ripples: Ripples,
  cycles: [Cycle],
  period: Duration,
  criteria: Criteria,
  previous: Previous?,
) -> Onset {
  log = zone.valve
  first = cycles[0]
  gait = Gait(log, cycles[1..].first_items(2), criteria.min_swing)
  stroke = first_stroke(log, zone.schedule, first, gait, period, criteria.min_swing)
  var hidden = stroke.hidden_start

  // A stroke that runs straight on from a scheduled change may have begun during it.
  if zone.schedule.touches(Span { start: stroke.start - period / 5, end: stroke.start }) {
    unscheduled = first_stroke(log, Schedule {}, first, gait, period, criteria.min_swing)
    hidden = min(hidden, unscheduled.hidden_start)
  }

  known_since = previous?.end else log.readings[0].at
  floor = min(known_since, hidden)
  var earliest = min(ripples.reach_back(log, floor, stroke.start, period), hidden), pace = period
  var signs_since = floor

  // A gap in the samples could hide a cycle, unless a period of calm follows it.
  rows = if log.is_sampled { log.readings.partition_point(r => r.at <= stroke.end) } else { 0 }
  for row in reverse 1..rows {
    gap = Span { start: log.readings[row - 1].at, end: log.readings[row].at }
    if earliest <= floor or earliest - gap.end > pace { break }
    if not is_gap(log, row, period) { continue }

    // A long gap widens the range, but is no sign that the valve swung all through it.
    if gap.length() > period * 2 { signs_since = max(signs_since, gap.end - period * 2) }

    // Each of the cycles that it hides may have been half as long again as the next.
    pace = max(pace, min(period + gap.length() / 2, criteria.max_period))
    earliest = min(earliest, start_before_gap(log, row - 1, pace))
    earliest = min(earliest, ripples.reach_back(log, floor, gap.start, pace))
  }

  own = Onset {
    earliest: max(earliest, floor),
    first_sign: max(earliest, signs_since),
    latest: stroke.end,
  }

  // Without a period of calm, the valve may have been swinging for as long as we've known it to.
  if earliest - known_since >= pace { return own }
  before = previous?.onset else return Onset { ..own, may_predate_log: true }
  Onset {
    ..own,
    earliest: min(before.earliest, own.earliest),
    may_predate_log: before.may_predate_log,
  }
}
