// Short ways to write the tests' inputs. Times are in minutes after 2027-01-05 00:00.
import time
import ./clock { Span }
import ./schedule { Change, Minutes, Schedule }

pub fn at(minutes: Int) -> Moment {
  (clock.parse("2027-01-05 00:00") else panic("that's a time")) + minutes * 1m
}

pub fn span(start: Int, end: Int) -> Span { Span { start: at(start), end: at(end) } }

// A schedule whose changes begin at these times every day.
pub fn daily(starts: [Int], minutes: Minutes) -> Schedule {
  Schedule {
    changes: starts.map(start => Change { when: :daily(time.time_of_day(at(start))), minutes }),
  }
}
