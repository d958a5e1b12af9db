// Works out when an episode began. Logs seldom show that exactly, so the answer is a range.
part onset/stroke, onset/ripples, onset/gaps

import ./clock { Span }
import ./criteria { Criteria }
import ./greenhouse { Zone }
import ./rhythm
import ./schedule { Schedule }
import ./valve { Cycle, Log, Percent, Travel, earlier_on_side, later_on_side }

pub data Onset {
  earliest: Moment,  // Nothing in the log suggests that it began before this.
  first_sign: Moment,  // The same, but not back across a long gap or into another episode.
  latest: Moment,  // By now, the valve had made the first stroke of a cycle that counts.
  may_predate_log: Bool = false,  // If so, `earliest` is only as far back as we can see.
} where earliest <= first_sign <= latest

// The zone's last episode.
pub data Previous { onset: Onset, end: Moment }

// Widens the onset of a valve that may have been swinging for as long as we've known it to.
fn Onset.running_on_from(self, previous: Previous?) -> Onset {
  before = previous?.onset else return Onset { ..self, may_predate_log: true }
  Onset {
    ..self,
    earliest: min(before.earliest, @earliest),
    may_predate_log: before.may_predate_log,
  }
}

// How far back from its first stroke a swing can be traced.
data Trace {
  floor: Moment,  // There's no need to look before this.
  earliest: Moment,
  signs_since: Moment,  // A long gap ends the signs here, though `earliest` goes on across it.
  pace: Duration,       // The slowest that the rhythm may have been by then.
}

pub fn find(
  zone: Zone,
  ripples: Ripples,
  cycles: [Cycle],
  period: Duration,
  criteria: Criteria,
  previous: Previous?,
) -> Onset {
  log = zone.valve
  stroke = first_stroke(zone, cycles, period, criteria.min_swing)
  known_since = previous?.end else log.readings[0].at
  floor = min(known_since, stroke.hidden_start)
  earliest = min(ripples.reach_back(log, floor, stroke.start, period), stroke.hidden_start)
  traced = Trace { floor, earliest, signs_since: floor, pace: period }.across_gaps(
    log, ripples, stroke.end, period, criteria.max_period,
  )
  own = Onset {
    earliest: max(traced.earliest, floor),
    first_sign: max(traced.earliest, traced.signs_since),
    latest: stroke.end,
  }

  was_calm_before = traced.earliest - known_since >= traced.pace
  if was_calm_before { own } else { own.running_on_from(previous) }
}
