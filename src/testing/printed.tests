// Generated greenhouses, and a reader of their printed reports, for the models that go by those.
import time
import ../clock
import ../criteria { Criteria }
import ../dates { Bound, Dates }
import ../greenhouse { Event, Greenhouse, Temperature, Zone }
import ./helpers { at, log_of, sampled, with_gap }
import ../report
import ../swings { Swing }
import ../valve { Log, Percent, Reading }

pub type Slot = Int where 0 <= it <= 4
pub type Pace = quick | slow
pub type Top = Int where 0 <= it <= 5

// Three cycles, which begin within a few minutes of one of several times around midnight.
pub data Burst { slot: Slot, delay: Slot, pace: Pace, top: Top, is_gradual: Bool, is_stuck: Bool }
pub type Bursts = List<Burst> where 1 <= it.size <= 3
pub type Pipes = north | south | both
pub data Bed { pipes: Pipes, bursts: Bursts, has_event: Bool, log_begins: Slot }
pub type Beds = List<Bed> where 2 <= it.size <= 6

fn Pipes.names(self) -> List<Text> {
  if self is :both { ["north", "south"] } else { [@name] }
}

const tops = [540, 594, 595, 640, 695, 800]  // In tenths. Some are 10 points apart once rounded.

fn Bed.zone(self, name: Str) -> Zone {
  var rows = List<(Int, Int)>(), temperatures = List<Temperature>(), events = List<Event>()
  var free_from = 1380
  for burst in @bursts {
    period = if burst.pace is :quick { 20 } else { 40 }
    start = free_from + burst.slot * 25 + burst.delay
    if rows.is_empty() {
      rows.push((if @log_begins == 4 { start - period } else { 0 }, 300))
    }

    if burst.is_gradual { rows.extend([(start - 8, 420), (start - 4, 300)]) }
    for (minute, to) in helpers.swings(start, period, 3) {
      rows.push((minute, if to == 30 { 300 } else { tops[burst.top] }))
    }

    for k in 0..if burst.is_stuck { period * 3 / 4 } else { 0 } {
      temperatures.push(Temperature { at: at(start + k * 4), celsius: 18 })
    }

    if @has_event {
      events.push(Event { at: at(start - 5), device: :lamp, action: "on" })
    }

    free_from += burst.slot * 25 + period * 3 + 20
  }

  readings = rows.map(((minute, to)) => Reading { at: at(minute), position: Percent.units(to) })
  supplies = @pipes.names()
  Zone { name, supplies, valve: Log { readings, is_sampled: false }, temperatures, events }
}

// A calm zone that's sampled every five minutes, whose logger is down for a while.
pub data Outage { pipes: Pipes, from: Minute, until: Minute }
pub type Outages = List<Outage> where it.size <= 3

fn Outage.zone(self, name: Str) -> Zone {
  valve = log_of(with_gap(sampled([], 1300, 2295, 5), @from, @until))
  Zone { name, supplies: @pipes.names(), valve }
}

fn greenhouse_of(beds: [Bed], outages: [Outage]) -> Greenhouse {
  var greenhouse = Greenhouse {}
  for k, bed in beds { greenhouse.zones["bed{9 - k}"] = bed.zone("bed{9 - k}") }
  for k, outage in outages { greenhouse.zones["bed{k}"] = outage.zone("bed{k}") }
  greenhouse
}

// A row of a swing's table, and then the whole swing, as they're read from the report.
pub data Line {
  zone: Text,
  role: Text,
  onset: Moment,
  is_unlogged: Bool,
  until: Moment,
  cycles: Int,
  width: Int,
}

pub data Printed { text: Text, start: Moment, end: Moment, lines: List<Line> }

fn read_time(text: Str, start: Moment) -> Moment {
  clock.parse(text) else clock.parse("{time.date(start)} {text}") else panic("it's a time")
}

fn read_line(text: Str, start: Moment) -> Line {
  cells = text.split_text("  ").map(cell => cell.trim()).filter(cell => not cell.is_empty())
  [zone, role, onset, until, cycles, _, valve, _] = cells else panic("a row has eight cells")
  range = onset.trim_suffix(" or before the log")
  ends = valve.trim_suffix("%").split('-').filter_map(end => end.to_int())
  Line {
    zone,
    role,
    onset: read_time(range.cut_text(" to ").1 else range, start),
    is_unlogged: range != onset,
    until: read_time(until, start),
    cycles: cycles.to_int() else panic("it's a count"),
    width: ends[1] - ends[0],
  }
}

fn read_swing(text: Str) -> Printed {
  heading = text.lines()[0].cut(',').0.cut_text(": ").1 else panic("it has a number")
  (from, some(to)) = heading.cut_text(" to ") else panic("it has two times")
  start = clock.parse(from) else panic("it has a date")
  rows = text.lines().filter(line => line.starts_with("  bed"))
  Printed { text, start, end: read_time(to, start), lines: rows.map(row => read_line(row, start)) }
}

// Returns each swing's text, from its number on.
pub fn swing_texts(report: Str) -> List<Text> {
  report.split_text("\nSwing ").list()[1..].map(text => "{text}")
}

pub type Margin = Int where 0 <= it <= 4  // --too-close, in minutes.

// A generated greenhouse, with the swings that the program finds in it and those that it prints.
pub data Season {
  greenhouse: Greenhouse,
  criteria: Criteria,
  found: List<Swing>,
  printed: List<Printed>,
}

pub fn Season.new(beds: [Bed], outages: [Outage], margin: Margin = 2) -> Season {
  greenhouse = greenhouse_of(beds, outages)
  criteria = Criteria { too_close: margin * 1m }
  found = swings.find(greenhouse, criteria)
  texts = swing_texts(report.write(found, greenhouse, criteria, false))
  Season { greenhouse, criteria, found, printed: texts.map(text => read_swing(text)) }
}

pub fn Printed.own(self, zone: Str) -> List<Line> { @lines.filter(line => line.zone == zone) }

// Returns the lines that sum up what's listed as not checked, in the swings that count for each
// zone.
pub fn warnings(greenhouse: Greenhouse, counted: fn(Str) -> List<Printed>) -> Text {
  var text = ""
  for zone in greenhouse.zones.keys().sorted() {
    count = counted(zone).count(swing => swing.text.contains("Not checked: {zone} "))
    swings = if count == 1 { "1 swing" } else { "{count} swings" }
    if count > 0 {
      text.add("Not checked: {zone} is missing valve rows in {swings}.\n")
    }
  }

  text
}

pub type Minute = Int where 1380 <= it <= 1700

// A time, or the whole of its day.
pub data Limit { minute: Minute, is_day: Bool }

fn Limit.bound(self) -> Bound {
  if @is_day { :day(time.date(at(@minute))) } else { :instant(at(@minute)) }
}

// Returns how this time compares with the limit, by the text that the report would have.
fn Limit.compare(self, moment: Moment) -> Int {
  size = if @is_day { 10 } else { 16 }
  (ours, theirs) = (clock.show(at(@minute)), clock.show(moment))
  if theirs[..size] < ours[..size] { -1 } else if theirs[..size] > ours[..size] { 1 } else { 0 }
}

pub fn dates_of(from: Limit?, to: Limit?) -> Dates {
  Dates { from: from.map(limit => limit.bound()), to: to.map(limit => limit.bound()) }
}

pub fn Printed.is_kept(self, from: Limit?, to: Limit?) -> Bool {
  not (from is some(first) and first.compare(@end) < 0)
    and not (to is some(last) and last.compare(@start) > 0)
}
