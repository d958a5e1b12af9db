// All that the grower has told us about the greenhouse.
import ./clock { Span }
import ./schedule { Schedule }
import ./valve

pub type Device = vent | lamp
pub data Event { at: Moment, device: Device, action: Text }

pub type Degrees = Decimal(2)
pub type Celsius = Degrees where -100 <= it <= 100  // Anything else is a sensor's error code.
pub data Temperature { at: Moment, celsius: Celsius }

pub data Zone {
  name: Text,
  supplies: List<Text> = [],  // The pipes that feed it.
  valve: valve.Log = valve.Log { readings: [], is_sampled: false },
  schedule: Schedule = Schedule {},
  events: List<Event> = [],              // Its own, and those of the whole greenhouse.
  temperatures: List<Temperature> = [],  // Oldest first.
}

pub fn Zone.temperatures_during(self, span: Span) -> [Temperature] {
  rest = @temperatures[@temperatures.partition_point(reading => reading.at < span.start)..]
  rest[..rest.partition_point(reading => reading.at <= span.end)]
}

pub fn lowest_and_highest(temperatures: [Temperature]) -> (Degrees, Degrees)? {
  degrees = temperatures.map(reading => Degrees(reading.celsius))
  (try degrees.min(), try degrees.max())
}

pub data Greenhouse { zones: Map<Text, Zone> = Map() }

pub fn Greenhouse.share_a_supply(self, a: Str, b: Str) -> Bool {
  @zones[a].supplies.any(supply => @zones[b].supplies.has(supply))
}
