// The times at which a zone's heating changes on purpose, as from night to day.
import time
import ./clock { Span }

// How long a change takes, until the valve has settled at its new position.
pub type Minutes = Int where 0 <= it < 24 * 60

pub type When =
  | daily(time.TimeOfDay)
  | once(Moment)  // For a change that follows the sun, and so has a new time every day.

pub data Change { when: When, minutes: Minutes }
pub data Schedule { changes: List<Change> = [] }

const day_micros = 24h.micros()

// Says whether a change that began at `began` is under way at any time in the span.
spec fn is_under_way(began: Int, minutes: Int, span: Span) -> Bool {
  began <= span.end.micros() and span.start.micros() <= began + minutes * 60_000_000
}

spec fn on_day(day: Int, time_of_day: time.TimeOfDay) -> Int {
  day * 86_400_000_000 + time_of_day.ms_since_midnight() * 1000
}

spec fn happens_during(change: Change, span: Span) -> Bool {
  match change.when {
    :once(began) => is_under_way(began.micros(), change.minutes, span)
    :daily(time_of_day) => any day: Int {
      is_under_way(on_day(day, time_of_day), change.minutes, span)
    }
  }
}

// Says whether no change is under way at any time in the span, on any day.
pub spec fn Schedule.is_clear(self, span: Span) -> Bool {
  every change in @changes { not happens_during(change, span) }
}

fn Change.touches(self, span: Span) -> Bool {
  claim result == happens_during(self, span)

  end = span.end.micros()
  began = match @when {
    :once(moment) => moment.micros()
    :daily(time_of_day) => {
      // Of all the days' changes, only the last to begin by the span's end needs testing.
      offset = time_of_day.ms_since_midnight() * 1000
      day = (end - offset).floor_div(day_micros)
      prove on_day(day, time_of_day) <= end < on_day(day + 1, time_of_day)
      day * day_micros + offset
    }
  }

  began <= end and span.start.micros() <= began + @minutes * 60_000_000
}

pub fn Schedule.touches(self, span: Span) -> Bool {
  claim result == not @is_clear(span)

  @changes.any(change => change.touches(span))
}

fn Change.next(self, after: Moment) -> Span? {
  length = @minutes * 1m
  start = match @when {
    :once(moment) => moment
    :daily(time_of_day) => {
      offset = time_of_day.ms_since_midnight() * 1ms
      (after - length - offset).round_up(24h) + offset
    }
  }

  if start + length < after { none } else { Span { start, end: start + length } }
}

// Returns the first change that hasn't ended before this time.
pub fn Schedule.next_change(self, after: Moment) -> Span? {
  @changes.filter_map(change => change.next(after)).min_by(change => change.start)
}
