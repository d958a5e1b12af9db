// Short ways to write the tests' inputs. Times are in minutes after 2027-01-05 00:00.
import time
import ../clock { Span }
import ../criteria { Criteria }
import ../episodes { Episode }
import ../greenhouse { Zone }
import ../onset { Onset }
import ../schedule { Change, Minutes, Schedule }
import ../valve { Log, Percent, Reading }

pub fn at(minutes: Int) -> Moment {
  (clock.parse("2027-01-05 00:00") else panic("that's a time")) + minutes * 1m
}

pub fn span(start: Int, end: Int) -> Span { Span { start: at(start), end: at(end) } }

pub fn between(earliest: Int, latest: Int) -> Onset {
  Onset { earliest: at(earliest), first_sign: at(earliest), latest: at(latest) }
}

// A schedule whose changes begin at these times every day.
pub fn daily(starts: [Int], minutes: Minutes) -> Schedule {
  Schedule {
    changes: starts.map(start => Change { when: :daily(time.time_of_day(at(start))), minutes }),
  }
}

// A valve's readings, from pairs of a time and a position.
pub fn readings_of(rows: [(Int, Int)]) -> List<Reading> {
  rows.map(((minute, position)) => Reading { at: at(minute), position: Percent(position) })
}

// The same as a log, whose kind the program guesses.
pub fn log_of(rows: [(Int, Int)]) -> Log { Log(readings_of(rows)) }

pub type Step = Int where 1 <= it <= 10  // The smallest move that gets a row.
pub type Logging = samples | movements(Step)

// Returns the readings that this kind of logger would write.
pub fn Logging.keep(self, readings: [Reading]) -> List<Reading> {
  :movements(step) = self else return copy readings
  var moves = List<Reading>()
  for reading in readings {
    if moves.last() is some(last) and (reading.position - last.position).abs() < Percent(step) {
      continue
    }

    moves.push(reading)
  }

  moves
}

// The same as a log, whose kind is known.
pub fn Logging.log(self, readings: [Reading]) -> Log {
  Log { readings: @keep(readings), is_sampled: self is :samples }
}

// The rows of a valve that opens to `top` and closes to 30, `count` times.
pub fn swings(start: Int, period: Int, count: Int, top: Int = 70) -> List<(Int, Int)> {
  List.filled_by(2 * count, k => (start + k * period / 2, if k % 2 == 0 { top } else { 30 }))
}

// What a logger would see of these moves, from one minute to another. The valve begins at 30.
pub fn sampled(moves: [(Int, Int)], from: Int, to: Int, interval: Int) -> List<(Int, Int)> {
  List.filled_by((to - from) / interval + 1, k => {
    minute = from + k * interval
    (minute, moves.last_where(move => move.0 <= minute)?.1 else 30)
  })
}

// The rows, without those between two minutes.
pub fn with_gap(rows: [(Int, Int)], from: Int, to: Int) -> List<(Int, Int)> {
  rows.filter(row => not from < row.0 < to)
}

// The episode of a valve that's calm for hours, and then swings `count` times.
pub fn episode_of(zone: Str, start: Int, period: Int = 20, count: Int = 3) -> Episode {
  valve = log_of([(-600, 30)] + swings(start, period, count))
  episodes.find(Zone { name: zone, valve }, Criteria {})[0]
}
