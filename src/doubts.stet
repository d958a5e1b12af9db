// Decides whether a disturbance may have come after its swing began. An onset is a range, so what
// falls within it may have been the swing's effect and not its cause.
import ./clock { Span }
import ./criteria { Window }
import ./disturbance { Disturbance }
import ./greenhouse { Zone }
import ./starter
import ./swings { Swing }

pub data Doubts { about_event: Bool, about_change: Bool }

// Takes the disturbance that was found in one of the swing's suspects, and that zone.
pub fn find(found: Disturbance, zone: Zone, swing: Swing, lookback: Window) -> Doubts {
  // Rule 6 of NOTES.md. Whenever each episode really began, an event that isn't doubted came first.
  claim if found.event is some(event) and not result.about_event {
    every episode in swing.episodes {
      every began: Moment {
        if starter.could_begin(episode, began) { event.at <= began }
      }
    }
  }

  // Nothing is known to have come before a swing that may have begun before the logs.
  earliest = swing.earliest() else return Doubts {
    about_event: found.event is not none,
    about_change: found.is_after_scheduled_change,
  }

  just_before = Span { start: earliest - lookback, end: earliest }
  Doubts {
    about_event: found.event is some(event) and event.at > earliest,
    about_change: found.is_after_scheduled_change and not zone.schedule.touches(just_before),
  }
}
