// Tells a swing that only paused for a scheduled change from one that ended.
import ./clock { Span }
import ./greenhouse { Zone }
import ./valve { Log }

// Says whether the valve was never still for more than a period between a cycle and a change. A
// cycle's span leaves out the slow part of its strokes, so the time between may be up to two.
fn is_busy(log: Log, between: Span, period: Duration) -> Bool {
  if between.length() <= period { return true }
  if between.length() > period * 2 { return false }
  first = log.readings.partition_point(reading => reading.at < between.end - period)
  for row in max(first, 1)..log.readings.size {
    if log.move_began(row) > between.start + period { break }
    if log.readings[row].position != log.readings[row - 1].position { return true }
  }

  false
}

// Takes the time between two cycles. Says whether the valve swung up to the scheduled changes in
// it, and began again within a period of them.
pub fn is_for_changes(zone: Zone, between: Span, period: Duration) -> Bool {
  first = zone.schedule.next_change(between.start) else return false
  if not is_busy(zone.valve, Span { start: between.start, end: first.start }, period) {
    return false
  }

  var settled = first.end
  while zone.schedule.next_change(settled + 1us) is some(next) and next.start <= between.end {
    if next.start - settled > period { return false }
    settled = next.end
  }

  is_busy(zone.valve, Span { start: settled, end: between.end }, period)
}
