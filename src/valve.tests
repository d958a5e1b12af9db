import math { tau }
import ./testing/helpers { at, log_of, span, swings }

fn spans(rows: [(Int, Int)]) -> List<Span> { log_of(rows).cycles(20).map(cycle => cycle.span) }

test "a cycle is a stroke out and a stroke back, in either direction" {
  expect spans([(0, 30), (10, 70), (20, 30)]) == [span(10, 20)]
  expect spans([(0, 70), (10, 30), (20, 70)]) == [span(10, 20)]
  expect spans([(0, 30), (10, 70)]).is_empty()
  expect spans([]).is_empty()
}

test "both strokes have to be a whole swing" {
  expect spans([(0, 30), (10, 50), (20, 30)]).size == 1
  expect spans([(0, 31), (10, 50), (20, 30)]).is_empty()
  expect spans([(0, 30), (10, 50), (20, 31)]).is_empty()
}

test "neighboring cycles share a stroke" {
  expect spans([(0, 30)] + swings(10, 20, 2)) == [span(10, 20), span(20, 30), span(30, 40)]
}

test "jitter at the top doesn't split a cycle" {
  expect spans([(0, 30), (10, 70), (12, 60), (14, 72), (20, 30)]) == [span(10, 20)]
}

test "moves in the same direction, hours before or after, aren't part of a cycle" {
  expect spans([(0, 10), (60, 45), (300, 90), (310, 45), (600, 0)]) == [span(300, 310)]
}

test "in a sampled log, a move may have come just after the row before" {
  expect spans([(0, 30), (5, 30), (10, 70), (15, 70), (20, 30)]) == [span(5, 20)]
}

test "an hourly row from a resting valve doesn't make a log sampled" {
  expect not log_of([(0, 30), (60, 30), (120, 30), (180, 30)] + swings(200, 20, 3)).is_sampled
}

test "a noisy log is sampled, unless it falls silent while the valve rests" {
  noisy = List.filled_by(30, minute => (minute, 30 + minute % 2 * 3))
  expect log_of(noisy).is_sampled
  expect not log_of([(-60, 31)] + noisy).is_sampled
}

type Amplitude = Int where 15 <= it <= 45
type PeriodMinutes = Int where 20 <= it <= 90
type RestMinutes = Int where 240 <= it <= 3000

// A valve that rests, swings smoothly for five cycles, and then rests again.
data Motion { rest: RestMinutes, amplitude: Amplitude, period: PeriodMinutes }

fn Motion.minutes(self) -> Int { @rest + @period * 5 + 60 }

fn Motion.reading(self, second: Int) -> Reading {
  periods = (F64(second - @rest * 60) / F64(@period * 60)).clamp(0.0, 5.0)
  tenths = ((periods * tau).sin() * F64(@amplitude * 10)).round().to_int() else panic("it's small")
  Reading { at: at(0) + second * 1s, position: Percent.units(500 + tenths) }
}

type Interval = Int where 1 <= it <= 15
type Change = Int where 0 <= it <= 3500

test "samples are known for what they are, even if their interval changes" (
  motion: Motion,
  first: Interval,
  second: Interval,
  change: Change,
) {
  var readings = List<Reading>(), minute = 0
  while minute < motion.minutes() {
    readings.push(motion.reading(minute * 60))
    minute += if minute < change { first } else { second }
  }

  expect Log(readings).is_sampled
}

type Tenths = Int where 1 <= it <= 50
type Seconds = Int where 5 <= it <= 60

test "movements are known for what they are, however fine" (
  motion: Motion,
  step: Tenths,
  poll: Seconds,
  has_hourly_rows: Bool,
) {
  var readings: List<Reading> = [motion.reading(0)]
  for second in 0..motion.minutes() * 60 by poll {
    reading = motion.reading(second)
    last = readings[readings.size - 1]
    if (reading.position - last.position).abs() >= Percent.units(step)
        or (has_hourly_rows and reading.at - last.at >= 1h) {
      readings.push(reading)
    }
  }

  expect not Log(readings).is_sampled
}

// Counts the strokes in the longest zigzag that can be picked from the positions.
fn most_strokes(positions: [Int]) -> Int {
  var ending_up = positions.map(_ => 0), ending_down = positions.map(_ => 0)
  for i, position in positions {
    for j, earlier in positions[..i] {
      if position - earlier >= 20 { ending_up[i] = max(ending_up[i], ending_down[j] + 1) }
      if earlier - position >= 20 { ending_down[i] = max(ending_down[i], ending_up[j] + 1) }
    }
  }

  (ending_up + ending_down).max() else 0
}

test "no turn is missed" (steps: List<u8>) {
  positions = steps.map(step => Int(step) % 11 * 10)
  rows = List.filled_by(positions.size, row => (row, positions[row]))
  expect spans(rows).size == max(most_strokes(positions) - 1, 0)
}
