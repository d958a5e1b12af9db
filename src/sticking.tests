import math { tau }
import ./criteria { Criteria }
import ./episodes
import ./greenhouse { Temperature }
import ./helpers { at, log_of }
import ./valve { Log }

// Rises from 0 to 10 and falls back every 20 minutes.
fn triangle(minute: Int) -> Int { 10 - (minute % 20 - 10).abs() }

fn is_high(minute: Int) -> Bool { minute % 20 >= 10 }

// Returns the signs in four cycles of a valve that's logged every minute. The temperature is in
// tenths of a degree, and is logged every `interval` minutes.
fn signs_of(position: fn(Int) -> Int, tenths: fn(Int) -> Int, interval: Int = 1) -> List<Sign>? {
  zone = Zone {
    name: "figs",
    valve: log_of(List.filled_by(85, minute => (minute, position(minute)))),
    temperatures: List.filled_by(100 / interval, k => {
      Temperature { at: at(k * interval), celsius: Degrees.units(tenths(k * interval) * 10) }
    }),
  }

  signs(zone, episodes.find(zone, Criteria {})[0], 20)
}

test "a valve that rests and jumps while the temperature ramps is sticking" {
  expect signs_of(t => if is_high(t) { 65 } else { 35 }, t => 180 - triangle(t)) == [Sign.jumps(4)]
}

test "the rest has to last a quarter of a period" {
  expect signs_of(t => (35 + (t % 20 - 9) * 6).clamp(35, 65), t => 180 - triangle(t))
    == [Sign.jumps(4)]
  expect signs_of(t => (35 + (t % 20 - 9) * 5).clamp(35, 65), t => 180 - triangle(t))
    == List<Sign>()
}

test "the temperature has to drift during the rest" {
  expect signs_of(t => if is_high(t) { 65 } else { 35 }, t => if is_high(t) { 185 } else { 180 })
    == List<Sign>()
}

test "the jump has to be a whole swing" {
  expect signs_of(
    t => if t % 20 == 10 { 65 } else if is_high(t) { 54 } else { 35 },
    t => 180 - triangle(t),
  ) == List<Sign>()
}

test "a valve that hunts smoothly isn't" {
  expect signs_of(t => 20 + triangle(t) * 6, t => 180 - triangle(t)) == List<Sign>()
}

test "an on-off valve isn't" {
  expect signs_of(t => if is_high(t) { 100 } else { 0 }, t => 180 - triangle(t)) == List<Sign>()
}

test "a valve whose moves don't reach the temperature is sticking" {
  expect signs_of(t => 20 + triangle(t) * 6, t => 180 + t % 3) == [Sign.has_no_effect(4)]
  expect signs_of(t => 20 + triangle(t) * 6, t => 180 - t) == [Sign.has_no_effect(4)]
  expect signs_of(t => 80 - triangle(t) * 6, t => 180 + t) == [Sign.has_no_effect(4)]
}

test "a sign has to show in half of the cycles" {
  expect signs_of(t => 20 + triangle(t) * 6, t => if t < 40 { 180 + t } else { 220 })
    == [Sign.has_no_effect(2)]
  expect signs_of(t => 20 + triangle(t) * 6, t => if t < 60 { 180 + t } else { 240 })
    == List<Sign>()
}

test "one cycle isn't half of three, or of four" {
  expect signs_of(t => 20 + triangle(min(t, 60)) * 6, t => 180 + min(t, 40)) == List<Sign>()
  expect signs_of(
    t => if not is_high(t) { 35 } else if t < 20 { 65 } else { 100 },
    t => 180 - triangle(t),
  ) == List<Sign>()
}

test "with few temperatures, there's no telling" {
  expect signs_of(t => if is_high(t) { 65 } else { 35 }, _ => 180, 20) is none

  // Just one of the four cycles has enough.
  expect signs_of(t => 20 + triangle(t) * 6, t => 180 + t, 6) is none
}

// Says whether the valve is said to jump, in a zone whose temperature never stops drifting.
fn is_said_to_jump(valve: Log) -> Bool {
  temperatures = List.filled_by(600, minute => {
    Temperature { at: at(minute), celsius: Degrees.units(1800 + triangle(minute) * 50) }
  })

  zone = Zone { name: "figs", valve, temperatures }
  episodes.find(zone, Criteria {}).any(episode => {
    signs(zone, episode, 20) is some(found) and found.any(sign => sign is :jumps(_))
  })
}

type Interval = Int where 2 <= it <= 10
type PerPeriod = Int where 3 <= it <= 12
type Amplitude = Int where 10 <= it <= 48

test "a valve that moves smoothly is never said to jump, however it's sampled" (
  interval: Interval,
  per_period: PerPeriod,
  amplitude: Amplitude,
) {
  for phase in 0..8 {
    rows = List.filled_by(60, k => {
      sine = ((F64(k) + F64(phase) / 8.0) / F64(per_period) * tau).sin()
      offset = (sine * F64(amplitude)).round().to_int() else panic("it's small")
      (k * interval, 50 + offset)
    })

    expect not is_said_to_jump(Log { ..log_of(rows), is_sampled: true })
  }
}

type RestRows = Int where 1 <= it <= 6

test "a rest needs three samples, but only one row in a log of movements" (
  interval: Interval,
  rest: RestRows,
  is_sampled: Bool,
) {
  rows = List.filled_by(rest * 9, k => (k * interval, if k / rest % 2 == 0 { 35 } else { 65 }))
  expect is_said_to_jump(Log { ..log_of(rows), is_sampled }) == (rest >= 3 or not is_sampled)
}
