// Looks for signs that a valve sticks. Which one shows depends on what the log holds: a measured
// position rests and then jumps, while a commanded one moves with no effect.
import ./clock { Span }
import ./episodes { Episode }
import ./greenhouse { Degrees, Zone }
import ./valve { Cycle, Percent, Side, Travel }

const noticeable: Degrees = 0.3  // Less than this could be a sensor's noise.
const play: Percent = 1          // A valve that stays this close to one position is at rest.
const samples_per_period = 4     // Fewer could miss the temperature's rise and fall.
const samples_per_rest = 3       // Two could lie on either side of a smooth peak.

// Each holds the number of cycles that showed it.
pub type Sign = jumps(Int) | has_no_effect(Int)

// Says whether the valve sat part open while the temperature drifted, and then made its whole
// stroke back in one move. Resting at either end of its travel is no fault.
fn rests_then_jumps(zone: Zone, cycle: Cycle, period: Duration, min_swing: Travel) -> Bool {
  readings = zone.valve.readings
  rest = readings[cycle.after - 1].position
  if not play < rest < 100 - play { return false }
  if cycle.side.travel(readings[cycle.after].position, rest) < min_swing { return false }

  var first = cycle.after - 1
  while first > cycle.before and (readings[first - 1].position - rest).abs() <= play { first -= 1 }
  if zone.valve.is_sampled and cycle.after - first < samples_per_rest { return false }

  still = Span { start: readings[first].at, end: zone.valve.move_began(cycle.after) }
  temperatures = zone.temperatures_in(still)
  (some(low), some(high)) = (temperatures.min(), temperatures.max()) else return false
  still.length() >= period / 4 and high - low >= noticeable
}

// Says whether the zone ever warms, for a valve that has opened, or cools, for one that has closed.
fn responds(temperatures: [Degrees], side: Side) -> Bool {
  var lowest: Degrees? = none
  for temperature in temperatures {
    level = if side is :open { temperature } else { -temperature }
    base = min(level, lowest else level)
    if level - base >= noticeable { return true }
    lowest = base
  }

  false
}

// Returns the signs that at least half of the cycles show. Returns none if there are no signs, but
// too few temperatures to rule them out.
pub fn signs(zone: Zone, episode: Episode, min_swing: Travel) -> List<Sign>? {
  var jumps = 0, without_effect = 0, measured = 0
  for cycle in episode.cycles {
    if rests_then_jumps(zone, cycle, episode.period, min_swing) { jumps += 1 }

    // Heat takes a while to arrive, so it's given a whole period.
    start = cycle.span.start
    temperatures = zone.temperatures_in(Span { start, end: start + episode.period })
    if temperatures.size < samples_per_period { continue }
    measured += 1
    if not responds(temperatures, cycle.side) { without_effect += 1 }
  }

  half = episode.cycles.size.ceil_div(2)
  var found = List<Sign>()
  if jumps >= half { found.push(:jumps(jumps)) }
  if without_effect >= half { found.push(:has_no_effect(without_effect)) }
  if found.is_empty() and measured < half { none } else { found }
}
