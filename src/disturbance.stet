// Looks for what set a swing off.
import ./clock { Span }
import ./criteria { Window }
import ./greenhouse { Event, Zone }
import ./onset { Onset }

pub data Disturbance { zone: Text, event: Event?, is_after_scheduled_change: Bool }

// Says that the disturbance has one of the zone's own events from this window, unless there's none,
// and that it tells whether a scheduled change was under way.
pub spec fn Disturbance.is_from(self, zone: Zone, start: Moment, end: Moment) -> Bool {
  has_right_event = match @event {
    some(event) => zone.events.has(event) and start <= event.at <= end
    none => every event in zone.events { not start <= event.at <= end }
  }

  @zone == zone.name
    and has_right_event
    and @is_after_scheduled_change == not zone.schedule.is_clear(Span { start, end })
}

// Of the events that could have come just before the onset, picks the closest to the first sign of
// it. A later one is more likely to be a vent's answer to the swing than its cause.
pub fn find(zone: Zone, onset: Onset, lookback: Window) -> Disturbance {
  claim result.is_from(zone, onset.earliest - lookback, onset.latest)

  window = Span { start: onset.earliest - lookback, end: onset.latest }
  candidates = zone.events.filter(event => window.start <= event.at <= window.end)
  Disturbance {
    zone: zone.name,
    event: candidates.min_by(event => ((event.at - onset.first_sign).abs(), event.at)),
    is_after_scheduled_change: zone.schedule.touches(window),
  }
}
