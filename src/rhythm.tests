// These tests plant a steady swing that misses a cycle, or that pauses for a scheduled change.
import math { tau }
import ./criteria { Criteria }
import ./episodes { Episode }
import ./testing/helpers { daily, log_of }
import ./testing/planted { swings_in, with_outage, zone_of }

type Shape = smooth | square | sawtooth
type Width = Int where 24 <= it <= 60
type Small = Int where 12 <= it <= 19  // Samples still show it as at least half of --min-swing.
type Pause = Int where 1 <= it <= 3    // The minutes between samples.
type SteadyPeriod = Int where 30 <= it <= 90

// A valve that goes out from its rest and back at a perfectly steady rhythm, from minute 200.
data Steady { shape: Shape, period: SteadyPeriod, width: Width, opens: Bool, interval: Pause }

// Returns how far through its stroke out the valve is, from 0 to 1.
fn Steady.share(self, minutes: Int) -> F64 {
  phase = F64(minutes % @period) / F64(@period)
  match @shape {
    :smooth => (1.0 - (phase * tau).cos()) / 2.0
    :square => if phase < 0.5 { 1.0 } else { 0.0 }
    // It pauses at each end, so that samples show how far it went.
    :sawtooth => min(phase / 0.7, (0.9 - phase) / 0.1).clamp(0.0, 1.0)
  }
}

// Returns the samples of a valve that's `travel` from its rest, for each minute of the swing.
fn Steady.zone(self, name: Str, lag: Int, cycles: Int, travel: fn(Int) -> F64) -> Zone {
  rows = List.filled_by(1200 / @interval, k => {
    minutes = k * @interval - 200 - lag
    away = if 0 <= minutes < cycles * @period { travel(minutes) } else { 0.0 }
    offset = away.round().to_int() else panic("it's small")
    (k * @interval, if @opens { 20 + offset } else { 80 - offset })
  })

  zone_of(name, log_of(rows))
}

fn Steady.plain(self, name: Str, lag: Int, cycles: Int) -> Zone {
  @zone(name, lag, cycles, minutes => @share(minutes) * F64(@width))
}

type Which = Int where 0 <= it <= 4
type Percentage = Int where 0 <= it <= 100

type Miss =
  | small(Which, Small)                 // That cycle doesn't go far enough out.
  | shallow(Which, Small)               // It doesn't come far enough back.
  | gap(Which, Percentage, Percentage)  // It begins during that cycle, and lasts up to a period.

// Returns a zone that swings for six cycles, with one missed.
fn Steady.missing(self, miss: Miss, name: Str, lag: Int) -> Zone {
  match miss {
    :small(which, size) => @zone(name, lag, 6, minutes => {
      @share(minutes) * F64(if minutes / @period == which { size } else { @width })
    })
    :shallow(which, size) => @zone(name, lag, 6, minutes => {
      top = @period * (if @shape is :sawtooth { 7 } else { 4 }) / 10
      is_shallow = (minutes - top).floor_div(@period) == which
      max(@share(minutes) * F64(@width), if is_shallow { F64(@width - size) } else { 0.0 })
    })
    :gap(which, start, length) => {
      from = 200 + lag + (which * 100 + start) * @period / 100
      with_outage(@plain(name, lag, 6), from, from + length * @period / 100)
    }
  }
}

fn Steady.is_period_of(self, episode: Episode) -> Bool {
  (episode.rhythm.period - @period * 1m).abs() <= @interval * 1m + @period * 1m / 20
}

type Level = Int where -19 <= it <= 19
type ChangeMinutes = Int where 0 <= it <= 180
type Calm = Int where 0 <= it <= 95  // In percent of a period.

// Two cycles, a scheduled change to another level, and two more cycles.
data Morning {
  steady: Steady,
  lift: Level,
  minutes: ChangeMinutes,
  calm_after: Calm,
  has_boost: Bool,     // Whether the valve opens fully on its way to the new level.
  turns_around: Bool,  // Whether the later cycles go to the other side.
}

fn Morning.zone(self, later_period: Int, more_calm: Int = 0) -> Zone {
  (period, width) = (@steady.period, F64(min(@steady.width, 30)))
  later = Steady { ..@steady, period: later_period }
  start = 200 + 2 * period + @steady.interval
  resumes = start + @minutes + 3 * @steady.interval + @calm_after * (period - 9) / 100 + more_calm
  rows = List.filled_by(1200 / @steady.interval, k => {
    minute = k * @steady.interval
    swing = if 200 <= minute < 200 + 2 * period {
      @steady.share(minute - 200) * width
    } else if resumes <= minute < resumes + 2 * later_period {
      later.share(minute - resumes) * if @turns_around { -width } else { width }
    } else {
      0.0
    }

    offset = swing.round().to_int() else panic("it's small")
    level = 50 + @lift * (minute - start).clamp(0, @minutes + 1) / (@minutes + 1)
    is_boosted = @has_boost and start <= minute < start + @minutes
    (minute, if is_boosted { 100 } else if @steady.opens { level + offset } else { level - offset })
  })

  Zone { ..zone_of("starter", log_of(rows)), schedule: daily([start], @minutes + @steady.interval) }
}

test "one missed cycle isn't counted, and neither stretches a period nor splits a swing" (
  steady: Steady,
  miss: Miss,
  is_in_starter: Bool,
) {
  lag = steady.period / 2
  zones = if is_in_starter {
    [steady.missing(miss, "starter", 0), steady.plain("follower", lag, 6)]
  } else {
    [steady.plain("starter", 0, 6), steady.missing(miss, "follower", lag)]
  }

  [swing] = swings_in(zones) else panic("one swing was planted")
  expect swing.episodes.size == 2 and swing.suspects.has("starter")
  expect swing.episodes.all(episode => steady.is_period_of(episode))
  counted = swing.episodes.sum(episode => episode.cycles.size)
  expect match miss {
    :small(_, _) => counted == 11
    // The two cycles around it become one, which may be longer than --max-period.
    :shallow(_, _) => counted == 11 or (counted == 10 and steady.period > 60)
    :gap(_, _, _) => 10 <= counted <= 12
  }
}

// A longer search of the test above found this.
test "a gap that hides just the top of a slow stroke doesn't stretch the period" {
  steady = Steady { shape: :sawtooth, period: 30, width: 46, opens: false, interval: 1 }
  [swing] = swings_in([steady.missing(:gap(1, 30, 60), "figs", 0)]) else panic("it has one")
  expect swing.episodes[0].rhythm.period == 30m
}

test "cycles that are large and small by turns are linked to either rhythm" (
  steady: Steady,
  size: Small,
  is_large_first: Bool,
) {
  quick = Steady { ..steady, period: 30 + steady.period / 6 }
  turns = quick.zone("turns", 0, 8, minutes => {
    is_large = (minutes / quick.period % 2 == 0) == is_large_first
    quick.share(minutes) * F64(if is_large { quick.width } else { size })
  })

  for neighbor in [quick, Steady { ..quick, period: quick.period * 2 }] {
    [swing] = swings_in([turns, neighbor.plain("neighbor", 60, 4)]) else panic("they're linked")
    [own] = swing.episodes.filter(episode => episode.zone == "turns") else panic("it has one")
    expect own.cycles.size == 4 and quick.is_period_of(own)
  }
}

test "a swing that's taken up within a period of a change is one episode, at any level" (
  morning: Morning,
) {
  steady = morning.steady
  zones = [morning.zone(steady.period), steady.plain("follower", steady.period, 4)]
  [swing] = swings_in(zones) else panic("one swing was planted")
  expect swing.suspects == ["starter"] and swing.episodes.size == 2
  own = swing.episodes[0]
  if morning.minutes >= steady.period and not morning.has_boost {
    expect own.cycles.size == 4 and steady.is_period_of(own)
  } else {
    // The rhythm may have run straight through. It then stays on its first side, and its mean
    // period takes in a shift of under half a period.
    expect own.cycles.size == 4 or (own.cycles.size == 3 and morning.turns_around)
    expect (own.rhythm.period - steady.period * 1m).abs() <= steady.period * 1m / 5
  }
}

test "a change doesn't join swings with other rhythms, or with a long calm between them" (
  morning: Morning,
) {
  // Across a short change, one rhythm could just have drifted into the other.
  period = 30 + morning.steady.period / 6
  quick = Morning {
    ..morning,
    minutes: max(morning.minutes, 120),
    steady: Steady { ..morning.steady, period },
  }

  for zone in [quick.zone(period * 2), quick.zone(period, more_calm: period * 2)] {
    expect episodes.find(zone, Criteria { cycles: 4 }).is_empty()
  }
}
