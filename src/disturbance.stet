// Looks for what set a swing off.
import ./clock { Span }
import ./criteria { Window }
import ./greenhouse { Event, Zone }
import ./onset { Onset }

pub data Disturbance { event: Event?, is_after_scheduled_change: Bool }

spec fn precedes(event: Event, onset: Onset, lookback: Window) -> Bool {
  onset.earliest - lookback <= event.at <= onset.latest
}

// Of the events that could have come just before the onset, picks the closest to the first sign of
// it. A later one is more likely to be a vent's answer to the swing than its cause.
pub fn find(zone: Zone, onset: Onset, lookback: Window) -> Disturbance {
  claim (result.event is not none) == zone.events.any(event => precedes(event, onset, lookback))
  claim if result.event is some(event) {
    zone.events.has(event) and precedes(event, onset, lookback)
  }

  window = Span { start: onset.earliest - lookback, end: onset.latest }
  candidates = zone.events.filter(event => window.start <= event.at <= window.end)
  Disturbance {
    event: candidates.min_by(event => ((event.at - onset.earliest).abs(), event.at)),
    is_after_scheduled_change: zone.schedule.touches(window),
  }
}
