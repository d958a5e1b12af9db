// Times as the greenhouse's own clock shows them. The logs have no time zone, so a reading of that
// clock is kept as the Moment that has the same date and time in UTC.
import time

// A stretch of time that includes both of its ends.
pub data Span { start: Moment, end: Moment }

pub fn Span.length(self) -> Duration { @end - @start }

pub fn Span.middle(self) -> Moment { @start + @length() / 2 }

pub fn Span.overlaps(self, other: Span) -> Bool { @start <= other.end and other.start <= @end }

// Returns the span as the report prints it, without any fractions of a second.
pub fn Span.as_shown(self) -> Span {
  Span { start: @start.round_down(1s), end: @end.round_down(1s) }
}

// Reads "2027-01-05 02:10". It may have seconds, and a T in place of the space.
pub fn parse(text: Str) -> Moment? {
  (date, time_of_day) = text.cut(if text.has('T') { 'T' } else { ' ' })
  (try time.Date.parse(date)).at(try time.TimeOfDay.parse(try time_of_day))
}

// Returns "02:10", with the seconds too unless they're zero.
pub fn show_time(moment: Moment) -> Text {
  time.TimeOfDay { hour, minute, second, .. } = time.time_of_day(moment)
  seconds = if second == 0 { "" } else { ":{second.zero_pad(2)}" }
  "{hour.zero_pad(2)}:{minute.zero_pad(2)}{seconds}"
}

pub fn show(moment: Moment) -> Text { "{time.date(moment)} {show_time(moment)}" }

// Leaves out the date if it's that of `context`.
pub fn show_near(moment: Moment, context: Moment) -> Text {
  if time.date(moment) == time.date(context) { show_time(moment) } else { show(moment) }
}

// Returns a length such as "1h30m" or "45s", in whole seconds.
pub fn show_length(length: Duration) -> Text {
  seconds = length.seconds()
  var text = ""
  if seconds >= 3600 { text.add("{seconds / 3600}h") }
  if seconds / 60 % 60 > 0 { text.add("{seconds / 60 % 60}m") }
  if seconds % 60 > 0 or seconds == 0 { text.add("{seconds % 60}s") }
  text
}

test "a time reads back as it's shown" {
  text = each("2027-01-05 02:10", "2027-12-31 23:59:07", "0001-01-01 00:00")
  expect parse(text).map(moment => show(moment)) == text
  expect parse(text.replace(" ", "T")) == parse(text)
}

test "a time has to be whole, real and without a zone" {
  expect parse(each("", "2027-01-05", "02:10", "2027-02-30 02:10", "2027-01-05T02:10:00Z")) is none
}

expect [0s, 45s, 12m, 90m, 2h + 5s].map(length => show_length(length))
  == ["0s", "45s", "12m", "1h30m", "2h5s"]
