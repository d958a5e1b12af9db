// Joins a valve's cycles into episodes, in which it keeps up a steady rhythm.
import ./clock { Span }
import ./criteria { Criteria }
import ./greenhouse { Zone }
import ./onset { Onset, Previous }
import ./rhythm { Steps, mean }
import ./schedule { Schedule }
import ./valve { Cycle }

pub data Episode {
  zone: Text,
  cycles: List<Cycle>,  // Only those that count, so none during a scheduled change.
  period: Duration,  // The mean time from one cycle to the next, including any that were missed.
  beats: List<Moment>,  // The middle of each cycle that wasn't missed, whether it counts or not.
  periods: List<Duration>,  // The period that it had between each two beats.
  stride: Int,  // If its cycles are large and small by turns, the periods between large ones. Or 1.
  onset: Onset,
  last_sign: Moment,  // The end of the rhythm's last cycle, whether it counts or not.
} where not cycles.is_empty() and beats.size >= 2 and periods.size == beats.size - 1

fn Episode.nearest_beat(self, moment: Moment) -> Int {
  next = @beats.partition_point(beat => beat < moment).clamp(1, @beats.size - 1)
  if moment - @beats[next - 1] < @beats[next] - moment { next - 1 } else { next }
}

// Returns the mean period while the other was swinging too. One period alone is easily mistimed, so
// if they shared fewer than two, this takes the nearest two.
pub fn Episode.period_alongside(self, other: Episode) -> Duration {
  fewest = min(2, @beats.size - 1)
  first = min(@nearest_beat(other.beats[0]), @beats.size - 1 - fewest)
  last = max(@nearest_beat(other.beats[other.beats.size - 1]), first + fewest)
  mean(@periods[first..last])
}

pub fn Episode.span(self) -> Span {
  Span { start: @cycles[0].span.start, end: @cycles[@cycles.size - 1].span.end }
}

// Returns the valve's lowest and highest positions, in whole percent as the report prints them.
pub fn Episode.valve_range(self, zone: Zone) -> (Int, Int) {
  first = @cycles[0]
  last = @cycles[@cycles.size - 1]
  positions = zone.valve.readings[first.before..=last.after].map(reading => reading.position)
  low = positions.min() else panic("a cycle has readings")
  high = positions.max() else panic("a cycle has readings")
  (low.to_int(:half_up), high.to_int(:half_up))
}

pub fn Episode.width(self, zone: Zone) -> Int {
  (low, high) = @valve_range(zone)
  high - low
}

pub fn is_clearly_wider(width: Int, than: Int) -> Bool { width - than >= 10 }

// Any two cycles look like a rhythm, so a stray move could pair up with the first cycle of a real
// swing, and take that cycle from it.
fn is_false_start(run: [Int], steps: Steps) -> Bool {
  run.size == 2 and [run[0] + 1, run[1]].any(later => steps.run_from(later).size >= 3)
}

// Returns the middle of each cycle. The first may reach back into the calm before it, so it's taken
// to last no more than a period.
fn beats_of(cycles: [Cycle]) -> List<Moment> {
  var beats = cycles.map(cycle => cycle.span.middle())
  end = cycles[0].span.end
  beats[0] = max(beats[0], end - (cycles[1].span.end - end) / 2)
  beats
}

// Follows the rhythm on past the last cycle that counts, through ones that are smaller or come in a
// scheduled change. It stops at `until`, where the zone's next episode starts.
fn Episode.followed_on(self, ripples: [Cycle], until: Moment?) -> Episode {
  claim result.zone == @zone and result.cycles == @cycles

  last = @cycles[@cycles.size - 1]
  var beats = copy @beats, periods = copy @periods, last_sign = @last_sign
  for ripple in ripples[ripples.partition_point(cycle => cycle.peak < last.after)..] {
    if until is some(next_start) and ripple.span.end > next_start { break }
    if ripple.side != last.side { continue }
    interval = ripple.span.middle() - beats[beats.size - 1]
    blur = min(ripple.blur, last.blur)

    // The last period is easily mistimed, and the mean of two lags behind a changing rhythm.
    if [1, 2].all(count => rhythm.is_uneven(interval, mean(periods.last_items(count)), blur)) {
      break
    }

    beats.push(ripple.span.middle())
    periods.push(interval)
    last_sign = ripple.span.end
  }

  Episode { ..self, beats, periods, last_sign }
}

fn counts(cycle: Cycle, schedule: Schedule, criteria: Criteria) -> Bool {
  cycle.span.length() <= criteria.max_period and not schedule.touches(cycle.span)
}

// Says that every cycle ends before the next begins, so that no stroke is counted twice.
pub spec fn are_separate(cycles: [Cycle]) -> Bool {
  every k in 1..cycles.size { cycles[k - 1].after <= cycles[k].before }
}

spec fn is_countable(cycle: Cycle, zone: Zone, criteria: Criteria) -> Bool {
  zone.valve.shows(cycle, criteria.min_swing)
    and zone.schedule.is_clear(cycle.span)
    and cycle.span.end - cycle.span.start <= criteria.max_period
}

pub spec fn is_sound(episode: Episode, zone: Zone, criteria: Criteria) -> Bool {
  episode.zone == zone.name
    and episode.cycles.size >= criteria.cycles
    and are_separate(episode.cycles)
    and every cycle in episode.cycles { is_countable(cycle, zone, criteria) }
}

pub fn find(zone: Zone, criteria: Criteria) -> List<Episode> {
  claim every episode in result { is_sound(episode, zone, criteria) }

  candidates = zone.valve.cycles(criteria.min_swing)
  ripples = onset.Ripples(zone.valve, criteria.min_swing)
  steps = Steps(candidates, ripples.half_size, zone, criteria.max_period)
  var episodes = List<Episode>(), first = 0
  while first < candidates.size {
    invariant every episode in episodes { is_sound(episode, zone, criteria) }

    if not counts(candidates[first], zone.schedule, criteria) {
      first += 1
      continue
    }

    run = steps.run_from(first)

    // No two cycles in a run share a stroke, even if it skips some.
    prove every k in 1..run.size {
      0 <= run[k - 1] < run[k] < candidates.size
        and candidates[run[k - 1]].after <= candidates[run[k]].before
    }

    var cycles = List<Cycle>(), last = 0
    for k, index in run {
      invariant are_separate(cycles)
        and every cycle in cycles { is_countable(cycle, zone, criteria) }
      invariant if cycles.last() is some(previous) and k < run.size {
        previous.after <= candidates[run[k]].before
      }

      if counts(candidates[index], zone.schedule, criteria) {
        cycles.push(candidates[index])
        last = k
      }
    }

    if cycles.size < criteria.cycles or is_false_start(run, steps) {
      first += 1
      continue
    }

    all_cycles = run[..=last].map(index => candidates[index])
    beats = beats_of(all_cycles)
    period = mean(steps.periods(run, all_cycles.map(cycle => cycle.span.start)))
    periods = steps.periods(run, beats)
    stride = steps.stride(run, periods)
    at_first = mean(periods.first_items(2))
    previous = episodes.last().map(done => Previous { onset: done.onset, end: done.span().end })
    began = onset.find(zone, ripples, cycles, at_first, criteria, previous)
    last_sign = all_cycles[last].span.end
    episodes.push(Episode {
      zone: zone.name,
      cycles,
      period,
      beats,
      periods,
      stride,
      onset: began,
      last_sign,
    })

    first = valve.later_on_side(run[last])
  }

  List.filled_by(episodes.size, k => {
    episodes[k].followed_on(ripples.half_size, episodes.get(k + 1).map(next => next.span().start))
  })
}
