import math { tau }
import ./criteria { Criteria }
import ./episodes
import ./testing/helpers { Logging, at, daily, log_of }
import ./valve { Log, Reading }

// Rises from 0 to 10 and falls back every 20 minutes.
fn triangle(minute: Int) -> Int { 10 - (minute % 20 - 10).abs() }

fn is_high(minute: Int) -> Bool { minute % 20 >= 10 }

// Returns the signs in four cycles of a valve that's logged every minute. The temperature is in
// tenths of a degree, and is logged every `interval` minutes.
fn signs_of(position: fn(Int) -> Int, tenths: fn(Int) -> Int, interval: Int = 1) -> List<Sign>? {
  zone = Zone {
    name: "figs",
    valve: log_of(List.filled_by(85, minute => (minute, position(minute)))),
    temperatures: List.filled_by(100 / interval, k => {
      Temperature { at: at(k * interval), celsius: Degrees.units(tenths(k * interval) * 10) }
    }),
  }

  signs(zone, episodes.find(zone, Criteria {})[0], 20)
}

test "a valve that rests and jumps while the temperature ramps is sticking" {
  expect signs_of(t => if is_high(t) { 65 } else { 35 }, t => 180 - triangle(t)) == [Sign.jumps(4)]
}

test "the rest has to last a quarter of a period" {
  expect signs_of(t => (35 + (t % 20 - 9) * 6).clamp(35, 65), t => 180 - triangle(t))
    == [Sign.jumps(4)]
  expect signs_of(t => (35 + (t % 20 - 9) * 5).clamp(35, 65), t => 180 - triangle(t))
    == List<Sign>()
}

test "the temperature has to drift during the rest" {
  expect signs_of(t => if is_high(t) { 65 } else { 35 }, t => if is_high(t) { 185 } else { 180 })
    == List<Sign>()
}

test "the jump has to be a whole swing" {
  expect signs_of(
    t => if t % 20 == 10 { 65 } else if t % 20 == 0 { 35 } else if is_high(t) { 54 } else { 46 },
    t => 180 - triangle(t),
  ) == List<Sign>()
}

test "a valve that hunts smoothly isn't" {
  expect signs_of(t => 20 + triangle(t) * 6, t => 180 - triangle(t)) == List<Sign>()
}

test "an on-off valve isn't" {
  expect signs_of(t => if is_high(t) { 100 } else { 0 }, t => 180 - triangle(t)) == List<Sign>()
}

test "a valve whose moves don't reach the temperature is sticking" {
  expect signs_of(t => 20 + triangle(t) * 6, t => 180 + t % 3) == [Sign.has_no_effect(4)]
  expect signs_of(t => 20 + triangle(t) * 6, t => 180 - t) == [Sign.has_no_effect(4)]
  expect signs_of(t => 80 - triangle(t) * 6, t => 180 + t) == [Sign.has_no_effect(4)]
}

test "a temperature that climbs steadily doesn't follow a valve that opens first" {
  expect signs_of(t => 20 + triangle(t) * 6, t => 180 + t) == [Sign.has_no_effect(4)]
}

test "a temperature that swings by just 0.3 °C follows, however late" {
  lag = each(0..20)
  expect signs_of(t => 20 + triangle(t) * 6, t => 180 + (triangle(t + lag) + 1) / 3) == List<Sign>()
}

test "the calm before a swing or after a scheduled change is no sign by itself" {
  burst = [55, 70, 75, 70, 55, 30]
  positions = List.filled(12, 30) + burst + burst + List.filled(9, 30) + burst + burst
  zone = Zone {
    name: "figs",
    valve: log_of(List.filled_by(positions.size, k => (k * 5, positions[k]))),
    schedule: daily([125], 10),
    temperatures: List.filled_by(300, minute => {
      Temperature { at: at(minute), celsius: Degrees.units(1800 + triangle(minute) * 50) }
    }),
  }

  [episode] = episodes.find(zone, Criteria {}) else panic("it only pauses for the change")
  expect signs(zone, episode, 20) == List<Sign>()
}

test "a sign has to show in half of the cycles" {
  expect signs_of(t => 20 + triangle(t) * 6, t => 180 + triangle(min(t, 40)))
    == [Sign.has_no_effect(2)]
  expect signs_of(t => 20 + triangle(t) * 6, t => 180 + triangle(min(t, 60))) == List<Sign>()
}

test "one cycle isn't half of three, or of four" {
  expect signs_of(t => 20 + triangle(min(t, 60)) * 6, t => 180 + triangle(min(t, 40)))
    == List<Sign>()
  expect signs_of(
    t => if not is_high(t) { 0 } else if t < 20 { 65 } else { 100 },
    t => 180 - triangle(t),
  ) == List<Sign>()
}

test "with few temperatures, there's no telling" {
  expect signs_of(t => if is_high(t) { 65 } else { 35 }, _ => 180, 20) is none

  // Just one of the four cycles has enough.
  expect signs_of(t => 20 + triangle(t) * 6, t => 180 + t, 6) is none
}

// Says whether the valve is said to jump, in a zone whose temperature never stops drifting.
fn is_said_to_jump(valve: Log, criteria: Criteria = Criteria {}) -> Bool {
  temperatures = List.filled_by(600, minute => {
    Temperature { at: at(minute), celsius: Degrees.units(1800 + triangle(minute) * 50) }
  })

  zone = Zone { name: "figs", valve, temperatures }
  episodes.find(zone, criteria).any(episode => {
    signs(zone, episode, criteria.min_swing) is some(found) and found.any(sign => sign is :jumps(_))
  })
}

type Interval = Int where 2 <= it <= 10
type PerPeriod = Int where 3 <= it <= 12
type Amplitude = Int where 10 <= it <= 48

test "a valve that moves smoothly is never said to jump, however it's sampled" (
  interval: Interval,
  per_period: PerPeriod,
  amplitude: Amplitude,
) {
  for phase in 0..8 {
    rows = List.filled_by(60, k => {
      sine = ((F64(k) + F64(phase) / 8.0) / F64(per_period) * tau).sin()
      offset = (sine * F64(amplitude)).round().to_int() else panic("it's small")
      (k * interval, 50 + offset)
    })

    expect not is_said_to_jump(Log { ..log_of(rows), is_sampled: true })
  }
}

type RestRows = Int where 1 <= it <= 6

test "a rest needs three samples, but only one row in a log of movements" (
  interval: Interval,
  rest: RestRows,
  is_sampled: Bool,
) {
  rows = List.filled_by(rest * 9, k => (k * interval, if k / rest % 2 == 0 { 35 } else { 65 }))
  expect is_said_to_jump(Log { ..log_of(rows), is_sampled }) == (rest >= 3 or not is_sampled)
}

type Seconds = Int where 1 <= it <= 60

// Returns the log, in whole percent, of a valve that's at `position` for each second. `interval` is
// the time between samples, since a log of movements is always watching.
fn log_by_seconds(logging: Logging, interval: Int, seconds: Int, position: fn(Int) -> Int) -> Log {
  var readings = List<Reading>()
  for second in 0..seconds by if logging is :samples { interval } else { 1 } {
    readings.push(Reading { at: at(0) + second * 1s, position: Percent(position(second)) })
  }

  logging.log(readings)
}

// The log of a valve that goes between 30 and 80 every 20 minutes, at 20 points in `seconds`.
fn motor(logging: Logging, interval: Int, seconds: Int) -> Log {
  log_by_seconds(logging, interval, 4 * 2400, second => {
    travel = min(second % 1200 * 20 / seconds, 50)
    if second < 1200 { 30 } else if second % 2400 >= 1200 { 30 + travel } else { 80 - travel }
  })
}

type Quick = Int where 1 <= it <= 55    // That leaves time for any of the loggers to show it.
type Slow = Int where 250 <= it <= 400  // Even a log of every 10 points shows that it's too slow.

test "a quick motor is said to jump and a slow one isn't, however they're logged" (
  logging: Logging,
  interval: Seconds,
  quick: Quick,
  slow: Slow,
) {
  expect is_said_to_jump(motor(logging, interval, quick))
  expect not is_said_to_jump(motor(logging, interval, slow))
}

test "a jump may take two minutes, but no longer" {
  (seconds, logging) = (each(120, 121), each(Logging.samples, Logging.movements(1)))
  valve = log_by_seconds(logging, 1, 4 * 2400, second => {
    // A sample dates a move from the second before it.
    moving = second % 1200 + if logging is :samples { 1 } else { 0 }
    travel = if moving >= 150 { 40 } else if moving >= seconds { 20 } else { 5 }
    if second < 1200 { 30 } else if second % 2400 >= 1200 { 30 + travel } else { 70 - travel }
  })

  expect is_said_to_jump(valve) == (seconds == 120)
}

type PeriodMinutes = Int where 4 <= it <= 60
type AnyAmplitude = Int where 3 <= it <= 48
type MinSwing = Int where 5 <= it <= 30

test "a valve that moves smoothly is never said to jump, however quickly it swings" (
  logging: Logging,
  interval: Seconds,
  period: PeriodMinutes,
  amplitude: AnyAmplitude,
  min_swing: MinSwing,
) {
  // In a log of movements, a whole swing in one row is a jump by definition.
  fine: Logging = if logging is :movements(step) {
    :movements(min(step, min_swing / 2))
  } else {
    logging
  }

  valve = log_by_seconds(fine, interval, period * 60 * 5, second => {
    sine = (F64(max(second - period * 90, 0)) / F64(period * 60) * tau).sin()
    50 + ((sine * F64(amplitude)).round().to_int() else panic("it's small"))
  })

  expect not is_said_to_jump(valve, Criteria { cycles: 2, min_swing: Percent(min_swing) })
}

type Low = shut | part_open
type Stroke = jump | glide
type Slope = Int where -5 <= it <= 5  // In hundredths of a degree for each minute.
type Lag = Int where 0 <= it <= 39

// A valve that rests at each end of its swing, and then leaves it by a jump or a glide.
data Habit { low: Low, is_full_at_top: Bool, opening: Stroke, closing: Stroke }

// Its period is 40 minutes, and it begins with the lower rest.
fn Habit.position(self, minute: Int) -> Int {
  (low, high) = (if @low is :shut { 0 } else { 30 }, if @is_full_at_top { 100 } else { 70 })
  (from, to, stroke) = if minute % 40 < 20 { (low, high, @opening) } else { (high, low, @closing) }
  if stroke is :jump { from } else { from + (to - from) * max(minute % 20 - 11, 0) * 10 / 110 }
}

// Returns the signs in five cycles from `start`, with the temperature in hundredths of a degree.
fn Habit.signs(self, start: Int, hundredths: fn(Int) -> Int) -> List<Sign> {
  minutes = List.filled_by(211, k => start + k)
  zone = Zone {
    name: "figs",
    valve: log_of(minutes.map(minute => (minute, @position(minute)))),
    temperatures: List.filled_by(300, minute => {
      Temperature { at: at(minute), celsius: Degrees.units(hundredths(minute)) }
    }),
  }

  signs(zone, episodes.find(zone, Criteria {})[0], 20) else panic("there are temperatures")
}

test "a jump from either rest counts, once for each cycle, whichever stroke came first" (
  habit: Habit,
) {
  sticks = (habit.opening is :jump and habit.low is :part_open)
    or (habit.closing is :jump and not habit.is_full_at_top)
  for start in [0, 20] {
    found = habit.signs(start, minute => 1800 + triangle(minute / 2) * 20)
    expect found == if sticks { [Sign.jumps(5)] } else { List<Sign>() }
  }
}

test "a temperature follows if it swings about its trend, whichever stroke came first" (
  slope: Slope,
  lag: Lag,
  follows: Bool,
  is_noisy: Bool,
) {
  habit = Habit { low: :shut, is_full_at_top: true, opening: :jump, closing: :jump }
  for start in [0, 20] {
    found = habit.signs(start, minute => {
      noise = if is_noisy { minute % 3 * 10 } else { 0 }
      1800 + slope * minute + if follows { triangle((minute + lag) / 2) * 5 } else { noise }
    })

    expect found == if follows { List<Sign>() } else { [Sign.has_no_effect(5)] }
  }
}

type Hundredths = Int where 0 <= it <= 45

test "one pace fits unless a reading is 0.3 °C off the line between two others" (
  offsets: List<Hundredths>,
  slope: Slope,
) {
  temperatures = List.filled_by(min(offsets.size, 20), k => {
    Temperature { at: at(k), celsius: Degrees.units(1800 + slope * k + offsets[k]) }
  })

  is_bent = any c in 0..temperatures.size {
    any b in 0..c {
      any a in 0..b {
        ((offsets[b] - offsets[a]) * (c - a) - (offsets[c] - offsets[a]) * (b - a)).abs()
          >= 30 * (c - a)
      }
    }
  }

  expect keeps_one_pace(temperatures) == not is_bent
}
