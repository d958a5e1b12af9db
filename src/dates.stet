// Picks the swings that the grower wants to see, by their dates.
import time
import ./clock { Span }

// What `--from` or `--to` names: one instant, or the whole of a day.
pub type Bound = instant(Moment) | day(time.Date)

pub Bound is Shown {
  fn text(self) -> Text {
    match self {
      :instant(moment) => "{time.date(moment)} {time.time_of_day(moment)}"
      :day(date) => "{date}"
    }
  }
}

pub Bound is FromText {
  misfit = "must be like 2027-01-05 or \"2027-01-05 02:10\", with no time zone"

  fn read(text: Str) -> Bound? {
    if time.Date.parse(text) is some(date) { :day(date) } else { :instant(try clock.parse(text)) }
  }
}

fn Bound.span(self) -> Span {
  match self {
    :instant(moment) => Span { start: moment, end: moment }
    :day(date) => Span { start: date.start_of_day(), end: date.start_of_day() + (24h - 1us) }
  }
}

// A stretch of time that includes its ends, and may be open at either.
pub data Dates { from: Bound? = none, to: Bound? = none }

pub fn Dates.are_given(self) -> Bool { @from is not none or @to is not none }

pub fn Dates.are_backward(self) -> Bool {
  @from is some(from) and @to is some(to) and from.span().start > to.span().end
}

spec fn Dates.include(self, moment: Moment) -> Bool {
  (if @from is some(from) { from.span().start <= moment })
    and (if @to is some(to) { moment <= to.span().end })
}

pub fn Dates.keep(self, heading: Span) -> Bool {
  claim if heading.start <= heading.end and not @are_backward() {
    result == any moment: Moment { heading.start <= moment <= heading.end and @include(moment) }
  }

  if @from is some(from) and heading.end < from.span().start { return false }
  if @to is some(to) and to.span().end < heading.start { return false }
  true
}
