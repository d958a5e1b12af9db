// Plants a swing whose starter is known, in logs of many kinds.
import math { tau }
import random
import ../criteria { Criteria }
import ../greenhouse { Greenhouse, Zone }
import ../swings { Swing }
import ../valve { Log }
import ./helpers { Logging, at, daily, readings_of }

pub type Amplitude = Int where 15 <= it <= 45
pub type Noise = Int where 0 <= it <= 2
pub type PeriodMinutes = Int where 20 <= it <= 90
pub type Interval = Int where 1 <= it <= 5
pub type Start = Int where 180 <= it <= 420  // Before, during or after the scheduled change.
pub type Lag = Int where 0 <= it <= 90

// How much longer each cycle is than the last, in percent.
pub type Drift = Int where -20 <= it <= 20

pub type FineLogging = Logging where it is :samples | :movements(1..=5)
pub type Minute = Int where 100 <= it <= 700

pub data Wave {
  amplitude: Amplitude,
  noise: Noise,
  is_square: Bool,
  opens_first: Bool,
  grows: Bool,
  logging: FineLogging = :samples,
}

pub data Scene {
  lead: Wave,
  follow: Wave,
  start: Start,
  period: PeriodMinutes,  // That of the starter's first cycle.
  interval: Interval,
  drift: Drift = 0,
}

// Every zone keeps to the rhythm that the swing has at the time.
fn Scene.period_at(self, minute: Int) -> Int {
  (@period + (minute - @start) * @drift / 100).clamp(20, 90)
}

// Returns when each cycle begins for a zone that joins at `start`, and then when the last one ends.
pub fn Scene.beats(self, start: Int, count: Int = 10) -> List<Int> {
  var beats: List<Int> = [start]
  for k in 0..count { beats.push(beats[k] + @period_at(beats[k])) }
  beats
}

pub fn Scene.zone(self, name: Str, wave: Wave, start: Int, count: Int = 10) -> Zone {
  interval = if wave.logging is :samples { @interval } else { 1 }
  var rng = random.new(start + wave.amplitude)
  beats = @beats(start, count)
  rows = List.filled_by(beats[count] / interval, k => {
    minute = k * interval
    done = beats.find_last_where(beat => beat <= minute) else 0
    periods = F64(done) + F64(minute - beats[done]) / F64(beats[done + 1] - beats[done])
    sine = (periods * tau).sin()
    shape = if not wave.is_square { sine } else if sine >= 0.0 { 1.0 } else { -1.0 }
    strength = if periods < 0.0 {
      0.0
    } else if wave.grows {
      min(0.5 + periods / 4.0, 1.0)
    } else {
      1.0
    }

    offset = (shape * strength * F64(wave.amplitude)).round().to_int() else panic("it's small")
    (
      minute,
      50 + (if wave.opens_first { offset } else { -offset }) + rng.between(-wave.noise, wave.noise),
    )
  })

  valve = Log(wave.logging.keep(readings_of(rows)))
  Zone { name, supplies: ["north"], valve, schedule: daily([360], 20) }
}

pub fn zone_of(name: Str, valve: Log) -> Zone { Zone { name, supplies: ["north"], valve } }

// Returns the zone as it's seen if its logger was down for these minutes.
pub fn with_outage(zone: Zone, start: Int, end: Int) -> Zone {
  readings = zone.valve.readings.filter(reading => not at(start) < reading.at < at(end))
  Zone { ..zone, valve: Log { ..zone.valve, readings } }
}

pub fn swings_in(zones: [Zone]) -> List<Swing> {
  swings.find(Greenhouse { zones: Map.of(zones, zone => (zone.name, zone)) }, Criteria {})
}

pub fn clears_starter(zones: [Zone]) -> Bool {
  swings_in(zones).any(swing => {
    swing.episodes.any(episode => episode.zone == "starter") and swing.role("starter") is :followed
  })
}
