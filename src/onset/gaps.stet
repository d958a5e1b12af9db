// Traces an onset back over gaps in a sampled log.
//
// The program asks three questions about a time with no rows, and each has its own measure.
// - Here the period is known, and `could_hide_a_peak` asks whether a wait could hide a cycle. A
//   coarse log's ordinary waits can, with no sample missing.
// - `longest_gap`, in rhythm/missed.stet, is used before there's a period. It only asks whether
//   samples are missing, going by the intervals around them.
// - `Log.blind_spot` is for the "Not checked" warnings. It asks how much of a swing a log of either
//   kind can't show, which includes the time before its first row.
part of onset

// Says whether one sample was lost before this row, in a log with just four to a period, and the
// valve is on the move straight after it. That leaves a wait of exactly half a period.
fn lost_one_of_four(log: Log, row: Int, period: Duration) -> Bool {
  interval = log.wait_for(row + 1).length()
  period == interval * 4
    and log.wait_for(row).length() == interval * 2
    and log.readings[row + 1].position != log.readings[row].position
}

// Says whether the wait for this sample could hide the peak of a cycle. Over half a period always
// can. Less only counts where samples are missing, since a log may have just four to a period.
fn could_hide_a_peak(log: Log, row: Int, period: Duration) -> Bool {
  wait = log.wait_for(row)
  if wait.length() > period / 2 { return true }
  if row + 1 == log.readings.size { return false }
  lost_several = wait.length() > log.wait_for(row + 1).length() * 2
  if lost_several {
    rhythm.can_hide_a_turn(wait, period)
  } else {
    lost_one_of_four(log, row, period)
  }
}

// Returns when the valve may have begun a cycle whose end is hidden by a gap after this row. That's
// at its first move in the period before, however small.
fn start_before_gap(log: Log, row: Int, period: Duration) -> Moment {
  last = log.readings[row]
  var start = last.at
  for earlier in reverse 1..=row {
    (from, to) = (log.readings[earlier - 1], log.readings[earlier])
    if last.at - to.at > period { break }
    if from.position != to.position { start = from.at }
  }

  start
}

// Goes back over each gap before `until` that could hide a cycle, as far as a period of calm.
fn Trace.across_gaps(
  self,
  log: Log,
  ripples: Ripples,
  until: Moment,
  period: Duration,
  max_period: Duration,
) -> Trace {
  if not log.is_sampled { return self }
  var earliest = @earliest, signs_since = @signs_since, pace = @pace
  for row in reverse 1..log.readings.partition_point(reading => reading.at <= until) {
    gap = log.wait_for(row)
    if earliest <= @floor or earliest - gap.end > pace { break }
    if not could_hide_a_peak(log, row, period) { continue }

    // A long gap widens the range, but is no sign that the valve swung all through it.
    if gap.length() > period * 2 { signs_since = max(signs_since, gap.end - period * 2) }

    // Each of the cycles that it hides may have been half as long again as the next.
    pace = max(pace, min(period + gap.length() / 2, max_period))
    earliest = min(earliest, start_before_gap(log, row - 1, pace))
    earliest = min(earliest, ripples.reach_back(log, @floor, gap.start, pace))
  }

  Trace { ..self, earliest, signs_since, pace }
}
