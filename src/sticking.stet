// Looks for signs that a valve sticks. Which one shows depends on what the log holds: a measured
// position rests and then jumps, while a commanded one moves with no effect.
import ./clock { Span }
import ./episodes { Episode }
import ./greenhouse { Degrees, Temperature, Zone, lowest_and_highest }
import ./valve { Cycle, Log, Percent, Side, Travel }

const noticeable: Degrees = 0.3  // Less than this could be a sensor's noise.
const play: Percent = 1          // A valve that stays this close to one position is at rest.
const samples_per_period = 4     // Fewer could miss the temperature's rise and fall.
const samples_per_rest = 3       // Two could lie on either side of a smooth peak.
const longest_jump = 2m          // From leaving a rest, if it takes more than one row.

// Each holds the number of cycles that showed it.
pub type Sign = jumps(Int) | has_no_effect(Int)

// Returns the row by which the valve has gone a whole swing from this one, if that's a jump.
fn jump_end(log: Log, from: Int, side: Side, min_swing: Travel) -> Int? {
  rest = log.readings[from].position
  for row in from + 1..log.readings.size {
    reading = log.readings[row]
    if row > from + 1 and reading.at - log.move_began(from + 1) > longest_jump { break }
    if side.travel(rest, reading.position) >= min_swing { return row }
  }

  none
}

// Says whether what looks like a rest before this jump could be the top of a smooth swing, in which
// the valve moved too little for the log to show. A smooth valve that seems to rest for a quarter
// of a period takes over an eighth of that time for each such move, even at full speed.
fn could_be_smooth(log: Log, from: Int, end: Int, still: Span) -> Bool {
  (rest, first, last) = (log.readings[from], log.readings[from + 1], log.readings[end])
  step = if log.is_sampled { 0 } else { (first.position - rest.position).abs() }
  shown = (last.position - first.position).abs()
  unseen = min(max(step, play * 2), shown)
  (last.at - first.at) * unseen.units * 8 > still.length() * shown.units
}

// Says whether the valve sat part open until this row while the temperature drifted, and then
// jumped to this side. Resting at either end of its travel is no fault.
fn rests_then_jumps(
  zone: Zone,
  last: Int,
  side: Side,
  period: Duration,
  min_swing: Travel,
) -> Bool {
  readings = zone.valve.readings
  rest = readings[last].position
  if not play < rest < 100 - play { return false }
  if side.travel(rest, readings[last + 1].position) <= 0 { return false }
  end = jump_end(zone.valve, last, side, min_swing) else return false

  moved = readings[..last].find_last_where(reading => {
    distance = (reading.position - rest).abs()
    distance > play or distance >= min_swing
  })

  first = if moved is some(row) { row + 1 } else { 0 }
  if zone.valve.is_sampled and last - first + 1 < samples_per_rest { return false }

  still = Span { start: readings[first].at, end: zone.valve.move_began(last + 1) }
  if still.length() < period / 4 or could_be_smooth(zone.valve, last, end, still) { return false }
  (low, high) = lowest_and_highest(zone.temperatures_during(still)) else return false
  high - low >= noticeable
}

fn jumps_back(zone: Zone, cycle: Cycle, period: Duration, min_swing: Travel) -> Bool {
  any row in cycle.peak..cycle.after {
    rests_then_jumps(zone, row, cycle.side.opposite(), period, min_swing)
  }
}

fn jumps_out(zone: Zone, cycle: Cycle, period: Duration, min_swing: Travel) -> Bool {
  for row in reverse cycle.turn..=cycle.before {
    if cycle.span.start - zone.valve.move_began(row + 1) > period { break }
    if rests_then_jumps(zone, row, cycle.side, period, min_swing) { return true }
  }

  false
}

// Returns the number of cycles in which either stroke is a jump from a rest.
fn count_jumps(zone: Zone, episode: Episode, min_swing: Travel) -> Int {
  var amid_swing = 0, from_calm = 0
  for k, cycle in episode.cycles {
    if jumps_back(zone, cycle, episode.rhythm.period, min_swing) {
      amid_swing += 1
    } else if jumps_out(zone, cycle, episode.rhythm.period, min_swing) {
      is_fresh_start = k == 0 or zone.schedule.touches(Span {
        start: episode.cycles[k - 1].span.end,
        end: cycle.span.start,
      })

      if is_fresh_start { from_calm += 1 } else { amid_swing += 1 }
    }
  }

  // Even a smooth swing may set off briskly from calm, so that's no sign by itself.
  if amid_swing == 0 { 0 } else { amid_swing + from_calm }
}

// Returns the readings that a string would touch, if it were pulled tight over them all. With a
// `sign` of -1, it goes under them.
fn outline(temperatures: [Temperature], sign: Int) -> List<Temperature> {
  var corners = List<Temperature>()
  for next in temperatures {
    while corners.last_items(2) is [first, second] {
      to_second = (second.celsius - first.celsius).units * (next.at - first.at).micros()
      to_next = (next.celsius - first.celsius).units * (second.at - first.at).micros()
      if sign * to_second > sign * to_next { break }
      _ = corners.pop()
    }

    corners.push(next)
  }

  corners
}

// Says whether one steady pace fits all of the readings, give or take less than can be noticed.
fn keeps_one_pace(temperatures: [Temperature]) -> Bool {
  // Only the outermost readings can rule a pace out, and there are few of those.
  var corners =
    (outline(temperatures, 1) + outline(temperatures, -1)).sorted_by(corner => corner.at)
  corners.dedup()
  var slowest = -F64.infinity(), fastest = F64.infinity()
  for k, later in corners {
    for earlier in corners[..k] {
      (rise, seconds) = (later.celsius - earlier.celsius, (later.at - earlier.at).float_seconds())
      slowest = max(slowest, F64((rise - noticeable).units) / seconds)
      fastest = min(fastest, F64((rise + noticeable).units) / seconds)
    }

    if slowest >= fastest { return false }
  }

  true
}

// Says whether the zone warms or cools in a period, and not just as part of a steady trend.
fn responds(temperatures: [Temperature]) -> Bool {
  (low, high) = lowest_and_highest(temperatures) else return false
  if high - low < noticeable { return false }

  // A slanted line could hide a faint swing, but there's no trend if it ends where it began.
  temperatures[0].celsius == temperatures[temperatures.size - 1].celsius
    or not keeps_one_pace(temperatures)
}

// Returns the signs that at least half of the cycles show. Returns none if there are no signs, but
// too few temperatures to rule them out.
pub fn signs(zone: Zone, episode: Episode, min_swing: Travel) -> List<Sign>? {
  jumps = count_jumps(zone, episode, min_swing)
  var without_effect = 0, measured = 0
  for cycle in episode.cycles {
    // Heat takes a while to arrive, so it's given a whole period.
    start = cycle.span.start
    temperatures = zone.temperatures_during(Span { start, end: start + episode.rhythm.period })
    if temperatures.size < samples_per_period { continue }
    measured += 1
    if not responds(temperatures) { without_effect += 1 }
  }

  half = episode.cycles.size.ceil_div(2)
  var found = List<Sign>()
  if jumps >= half { found.push(:jumps(jumps)) }
  if without_effect >= half { found.push(:has_no_effect(without_effect)) }
  if found.is_empty() and measured < half { none } else { found }
}
