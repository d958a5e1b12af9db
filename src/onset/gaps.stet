// Traces an onset back over gaps in a sampled log.
part of onset

// Says whether the time before this sample could hide the peak of a cycle. Half a period always
// can. Less only counts where samples are missing, since a log may have just four to a period.
// One lost sample of those four counts if the valve is on the move straight after it.
fn is_gap(log: Log, row: Int, period: Duration) -> Bool {
  at = log.readings[row].at
  length = at - log.readings[row - 1].at
  if length > period / 2 { return true }
  next = log.readings.get(row + 1) else return false
  interval = next.at - at
  is_moving = next.position != log.readings[row].position
  (length > interval * 2 and length > period / 5)
    or (length == interval * 2 and length * 2 == period and is_moving)
}

// Returns when the valve may have begun a cycle whose end is hidden by a gap after this row. That's
// at its first move in the period before, however small.
fn start_before_gap(log: Log, row: Int, period: Duration) -> Moment {
  last = log.readings[row]
  var start = last.at
  for earlier in reverse 1..=row {
    (from, to) = (log.readings[earlier - 1], log.readings[earlier])
    if last.at - to.at > period { break }
    if from.position != to.position { start = from.at }
  }

  start
}
