// Joins a valve's cycles into episodes, in which it keeps up a steady rhythm.
import ./clock { Span }
import ./criteria { Criteria }
import ./greenhouse { Zone }
import ./onset { Onset, Previous, Ripples }
import ./rhythm { Rhythm, Steps }
import ./schedule { Schedule }
import ./valve { Cycle }

pub data Episode {
  zone: Text,
  cycles: List<Cycle>,  // Only those that count, so none during a scheduled change.
  rhythm: Rhythm,
  onset: Onset,
  last_sign: Moment,  // The end of the rhythm's last cycle, whether it counts or not.
} where not cycles.is_empty()

pub fn Episode.span(self) -> Span {
  Span { start: @cycles[0].span.start, end: @cycles[@cycles.size - 1].span.end }
}

// Returns the valve's lowest and highest positions, in whole percent as the report prints them.
pub fn Episode.valve_range(self, zone: Zone) -> (Int, Int) {
  first = @cycles[0]
  last = @cycles[@cycles.size - 1]
  positions = zone.valve.readings[first.before..=last.after].map(reading => reading.position)
  low = positions.min() else panic("a cycle has readings")
  high = positions.max() else panic("a cycle has readings")
  (low.to_int(:half_up), high.to_int(:half_up))
}

pub fn Episode.width(self, zone: Zone) -> Int {
  (low, high) = @valve_range(zone)
  high - low
}

pub fn is_clearly_wider(width: Int, than: Int) -> Bool { width - than >= 10 }

// Any two cycles look like a rhythm, so a stray move could pair up with the first cycle of a real
// swing, and take that cycle from it.
fn is_false_start(run: [Int], steps: Steps) -> Bool {
  run.size == 2 and [run[0] + 1, run[1]].any(later => steps.run_from(later).size >= 3)
}

// Follows the rhythm on past the last cycle that counts, through ones that are smaller or come in a
// scheduled change. It stops at `until`, where the zone's next episode starts.
fn Episode.follow_on(edit self, ripples: [Cycle], until: Moment?) {
  claim @zone == old @zone and @cycles == old @cycles

  last = @cycles[@cycles.size - 1]
  for ripple in ripples[ripples.partition_point(cycle => cycle.peak < last.after)..] {
    if until is some(next_start) and ripple.span.end > next_start { break }
    if ripple.side != last.side { continue }
    if not @rhythm.add_beat(ripple.span.middle(), min(ripple.blur, last.blur)) { break }
    @last_sign = ripple.span.end
  }
}

fn counts(cycle: Cycle, schedule: Schedule, criteria: Criteria) -> Bool {
  cycle.span.length() <= criteria.max_period and not schedule.touches(cycle.span)
}

// Says that every cycle ends before the next begins, so that no stroke is counted twice.
pub spec fn are_separate(cycles: [Cycle]) -> Bool {
  every k in 1..cycles.size { cycles[k - 1].after <= cycles[k].before }
}

spec fn is_countable(cycle: Cycle, zone: Zone, criteria: Criteria) -> Bool {
  zone.valve.shows(cycle, criteria.min_swing)
    and zone.schedule.is_clear(cycle.span)
    and cycle.span.end - cycle.span.start <= criteria.max_period
}

pub spec fn is_sound(episode: Episode, zone: Zone, criteria: Criteria) -> Bool {
  episode.zone == zone.name
    and episode.cycles.size >= criteria.cycles
    and are_separate(episode.cycles)
    and every cycle in episode.cycles { is_countable(cycle, zone, criteria) }
}

// Returns the cycles of a run that count.
fn counted_in(run: [Int], candidates: [Cycle], zone: Zone, criteria: Criteria) -> List<Cycle> {
  proved require every cycle in candidates { zone.valve.shows(cycle, criteria.min_swing) }

  // No two cycles in a run share a stroke, even if it skips some.
  proved require every k in 1..run.size {
    0 <= run[k - 1] < run[k] < candidates.size
      and candidates[run[k - 1]].after <= candidates[run[k]].before
  }

  claim are_separate(result) and every cycle in result { is_countable(cycle, zone, criteria) }

  var cycles = List<Cycle>()
  for k, index in run {
    // The cycles so far are sound, and the last of them ends before the rest of the run.
    invariant are_separate(cycles) and every cycle in cycles { is_countable(cycle, zone, criteria) }
    invariant if cycles.last() is some(previous) and k < run.size {
      previous.after <= candidates[run[k]].before
    }

    if counts(candidates[index], zone.schedule, criteria) { cycles.push(candidates[index]) }
  }

  cycles
}

// A run that makes an episode, from the first of its cycles that count to the last.
data Pick { run: List<Int>, counted: List<Cycle> }

spec fn Pick.is_sound(self, zone: Zone, criteria: Criteria) -> Bool {
  @counted.size >= criteria.cycles
    and are_separate(@counted)
    and every cycle in @counted { is_countable(cycle, zone, criteria) }
}

// Returns the first run from this cycle on that has enough cycles which count.
fn pick_run(
  from: Size,
  candidates: [Cycle],
  steps: Steps,
  zone: Zone,
  criteria: Criteria,
) -> Pick? {
  proved require every cycle in candidates { zone.valve.shows(cycle, criteria.min_swing) }
  proved require steps.lead_on(candidates)

  claim if result is some(pick) { pick.is_sound(zone, criteria) }

  for first in from..candidates.size {
    if not counts(candidates[first], zone.schedule, criteria) { continue }
    var run = steps.run_from(first)
    counted = counted_in(run, candidates, zone, criteria)
    if counted.size < criteria.cycles or is_false_start(run, steps) { continue }
    last = run.find_last_where(index => candidates[index] == counted[counted.size - 1])
      else panic("the cycles that count are from the run")
    run.truncate(last + 1)
    return Pick { run, counted }
  }

  none
}

// Dates the onset of these cycles. `previous` is the zone's episode before them.
fn Episode.new(
  zone: Zone,
  cycles: [Cycle],
  take measured: Rhythm,
  ripples: Ripples,
  previous: Previous?,
  criteria: Criteria,
) -> Episode {
  Episode {
    zone: zone.name,
    onset: onset.find(zone, ripples, cycles, measured.period_at_first(), criteria, previous),
    last_sign: cycles[cycles.size - 1].span.end,
    cycles,
    rhythm: measured,
  }
}

pub fn find(zone: Zone, criteria: Criteria) -> List<Episode> {
  claim every episode in result { is_sound(episode, zone, criteria) }

  candidates = zone.valve.cycles(criteria.min_swing)
  ripples = Ripples(zone.valve, criteria.min_swing)
  steps = Steps(candidates, ripples.half_size, zone, criteria.max_period)
  var episodes = List<Episode>(), from = 0
  while pick_run(from, candidates, steps, zone, criteria) is some(pick) {
    invariant every episode in episodes { is_sound(episode, zone, criteria) }

    measured = steps.measure(pick.run, candidates)
    previous = episodes.last().map(done => Previous { onset: done.onset, end: done.span().end })
    episodes.push(Episode(zone, pick.counted, measured, ripples, previous, criteria))
    from = valve.later_on_side(pick.run[pick.run.size - 1])
  }

  for k in 0..episodes.size {
    until = if episodes.get(k + 1) is some(next) { next.span().start } else { none }
    episodes[k].follow_on(ripples.half_size, until)
  }

  episodes
}
