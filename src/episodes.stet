// Joins a valve's cycles into episodes, in which it keeps up a steady rhythm.
import ./clock { Span }
import ./criteria { Criteria }
import ./greenhouse { Zone }
import ./onset { Onset, Previous }
import ./schedule { Schedule }
import ./valve { Cycle }

pub data Episode {
  zone: Text,
  cycles: List<Cycle>,  // Only those that count, so none during a scheduled change.
  period: Duration,     // The mean time from one cycle to the next.
  beats: List<Moment>,  // The middle of each of the rhythm's cycles, whether it counts or not.
  onset: Onset,
  last_sign: Moment,  // The end of the rhythm's last cycle, whether it counts or not.
} where not cycles.is_empty() and beats.size >= 2

fn mean_period(beats: [Moment]) -> Duration {
  require beats.size >= 2

  (beats[beats.size - 1] - beats[0]) / (beats.size - 1)
}

fn Episode.nearest_beat(self, moment: Moment) -> Int {
  next = @beats.partition_point(beat => beat < moment).clamp(1, @beats.size - 1)
  if moment - @beats[next - 1] < @beats[next] - moment { next - 1 } else { next }
}

// Returns the mean period while the other was swinging too. One period alone is easily mistimed, so
// if they shared fewer than two, this takes the nearest two.
pub fn Episode.period_alongside(self, other: Episode) -> Duration {
  fewest = min(2, @beats.size - 1)
  first = min(@nearest_beat(other.beats[0]), @beats.size - 1 - fewest)
  last = max(@nearest_beat(other.beats[other.beats.size - 1]), first + fewest)
  mean_period(@beats[first..=last])
}

pub fn Episode.span(self) -> Span {
  Span { start: @cycles[0].span.start, end: @cycles[@cycles.size - 1].span.end }
}

// Returns the valve's lowest and highest positions, in whole percent as the report prints them.
pub fn Episode.valve_range(self, zone: Zone) -> (Int, Int) {
  first = @cycles[0]
  last = @cycles[@cycles.size - 1]
  positions = zone.valve.readings[first.before..=last.after].map(reading => reading.position)
  low = positions.min() else panic("a cycle has readings")
  high = positions.max() else panic("a cycle has readings")
  (low.to_int(:half_up), high.to_int(:half_up))
}

pub fn Episode.width(self, zone: Zone) -> Int {
  (low, high) = @valve_range(zone)
  high - low
}

pub fn is_clearly_wider(width: Int, than: Int) -> Bool { width - than >= 10 }

// A rhythm may speed up or slow down by half from one cycle to the next.
fn is_much_longer(length: Duration, than: Duration) -> Bool { length * 2 > than * 3 }

fn is_uneven(first: Moment, second: Moment, third: Moment, blur: Duration) -> Bool {
  (one, other) = (second - first, third - second)
  is_much_longer(max(one, other) - blur, min(one, other))
}

// Returns the index of the last cycle that keeps up a rhythm which begins at `first`. Cycles during
// scheduled changes can carry a rhythm on, so that a swing which outlasts a change stays whole.
fn rhythm_end(candidates: [Cycle], first: Size, max_period: Duration) -> Int {
  claim first <= result and (result == first or result < candidates.size)

  var last = first
  while last + 2 < candidates.size {
    next = candidates[last + 2]
    period = next.span.start - candidates[last].span.start
    if period > max_period { break }

    // Sampling alone can make a steady rhythm look uneven.
    blur = min(candidates[last].blur, next.blur)
    if is_much_longer(next.span.length() - blur, period) { break }

    // A faint cycle's start is easily mistimed, and a cycle's middle moves if it lasts longer. The
    // rhythm has only changed if both say so.
    if last > first {
      (a, b, c) = (candidates[last - 2].span, candidates[last].span, next.span)
      if is_uneven(a.start, b.start, c.start, blur)
          and is_uneven(a.middle(), b.middle(), c.middle(), blur) {
        break
      }
    }

    last += 2
  }

  last
}

// Any two cycles look like a rhythm, so a stray move could pair up with the first cycle of a real
// swing, and take that cycle from it.
fn is_false_start(candidates: [Cycle], first: Size, max_period: Duration) -> Bool {
  rhythm_end(candidates, first, max_period) == first + 2
    and [first + 1, first + 2].any(later => rhythm_end(candidates, later, max_period) >= later + 4)
}

// Returns the middle of every other cycle. The first may reach back into the calm before it, so
// it's taken to last no more than a period.
fn beats_of(rhythm: [Cycle]) -> List<Moment> {
  var beats = List.filled_by(rhythm.size / 2 + 1, k => rhythm[2 * k].span.middle())
  end = rhythm[0].span.end
  beats[0] = max(beats[0], end - (rhythm[2].span.end - end) / 2)
  beats
}

// Follows the rhythm on past the last cycle that counts, through ones that are smaller or come in a
// scheduled change. It stops at `until`, where the zone's next episode starts.
fn Episode.followed_on(self, ripples: [Cycle], until: Moment?) -> Episode {
  claim result.zone == @zone and result.cycles == @cycles

  last = @cycles[@cycles.size - 1]
  var beats = copy @beats, last_sign = @last_sign
  for ripple in ripples[ripples.partition_point(cycle => cycle.peak < last.after)..] {
    if until is some(next_start) and ripple.span.end > next_start { break }
    if ripple.side != last.side { continue }
    interval = ripple.span.middle() - beats[beats.size - 1]
    blur = min(ripple.blur, last.blur)

    // The last period is easily mistimed, and the mean of two lags behind a changing rhythm.
    periods = [2, 3].map(count => mean_period(beats.last_items(count)))
    if periods.all(period => is_much_longer(max(interval, period) - blur, min(interval, period))) {
      break
    }

    beats.push(ripple.span.middle())
    last_sign = ripple.span.end
  }

  Episode { ..self, beats, last_sign }
}

fn counts(cycle: Cycle, schedule: Schedule, criteria: Criteria) -> Bool {
  cycle.span.length() <= criteria.max_period and not schedule.touches(cycle.span)
}

// Says that every cycle ends before the next begins, so that no stroke is counted twice.
pub spec fn are_separate(cycles: [Cycle]) -> Bool {
  every k in 1..cycles.size { cycles[k - 1].after <= cycles[k].before }
}

spec fn is_countable(cycle: Cycle, zone: Zone, criteria: Criteria) -> Bool {
  zone.valve.shows(cycle, criteria.min_swing)
    and zone.schedule.is_clear(cycle.span)
    and cycle.span.end - cycle.span.start <= criteria.max_period
}

pub spec fn is_sound(episode: Episode, zone: Zone, criteria: Criteria) -> Bool {
  episode.zone == zone.name
    and episode.cycles.size >= criteria.cycles
    and are_separate(episode.cycles)
    and every cycle in episode.cycles { is_countable(cycle, zone, criteria) }
}

pub fn find(zone: Zone, criteria: Criteria) -> List<Episode> {
  claim every episode in result { is_sound(episode, zone, criteria) }

  candidates = zone.valve.cycles(criteria.min_swing)
  ripples = onset.Ripples(zone.valve, criteria.min_swing)
  var episodes = List<Episode>(), first = 0
  while first < candidates.size {
    if not counts(candidates[first], zone.schedule, criteria)
        or is_false_start(candidates, first, criteria.max_period) {
      first += 1
      continue
    }

    end = rhythm_end(candidates, first, criteria.max_period)
    var cycles = List<Cycle>(), last = first, index = first
    while index <= end {
      invariant first <= last <= index and are_separate(cycles)
      invariant if cycles.last() is some(previous) and index <= end {
        previous.after <= candidates[index].before
      }

      if counts(candidates[index], zone.schedule, criteria) {
        cycles.push(candidates[index])
        last = index
      }

      index += 2
    }

    if cycles.size < criteria.cycles {
      first += 1
      continue
    }

    period = (candidates[last].span.start - candidates[first].span.start) / ((last - first) / 2)
    beats = beats_of(candidates[first..=last])
    at_first = mean_period(beats.first_items(3))
    previous = episodes.last().map(done => Previous { onset: done.onset, end: done.span().end })
    began = onset.find(zone, ripples, cycles, at_first, criteria, previous)
    last_sign = candidates[last].span.end
    episodes.push(Episode { zone: zone.name, cycles, period, beats, onset: began, last_sign })
    first = last + 2
  }

  List.filled_by(episodes.size, k => {
    episodes[k].followed_on(ripples.half_size, episodes.get(k + 1).map(next => next.span().start))
  })
}
