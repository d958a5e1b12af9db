// These tests weigh the printed report by hand, as a grower would, and expect the same worklist.
import time
import unicode
import ./clock { Span }
import ./criteria { Criteria }
import ./dates { Bound }
import ./greenhouse { Event, Greenhouse, Temperature, Zone }
import ./helpers { at }
import ./report
import ./swings
import ./valve { Log, Percent, Reading }

type Slot = Int where 0 <= it <= 4
type Pace = quick | slow
type Top = Int where 0 <= it <= 5

// Three cycles, which begin within a few minutes of one of several times around midnight.
data Burst { slot: Slot, delay: Slot, pace: Pace, top: Top, is_gradual: Bool, is_stuck: Bool }
type Bursts = List<Burst> where 1 <= it.size <= 3
type Pipes = north | south | both
data Bed { pipes: Pipes, bursts: Bursts, has_event: Bool, log_begins: Slot }
type Beds = List<Bed> where 2 <= it.size <= 6

const tops = [540, 594, 595, 640, 695, 800]  // In tenths. Some are 10 points apart once rounded.

fn Bed.zone(self, name: Str) -> Zone {
  var rows = List<(Int, Int)>(), temperatures = List<Temperature>(), events = List<Event>()
  var free_from = 1380
  for burst in @bursts {
    period = if burst.pace is :quick { 20 } else { 40 }
    start = free_from + burst.slot * 25 + burst.delay
    if rows.is_empty() {
      rows.push((if @log_begins == 4 { start - period } else { 0 }, 300))
    }

    if burst.is_gradual { rows.extend([(start - 8, 420), (start - 4, 300)]) }
    for (minute, to) in helpers.swings(start, period, 3) {
      rows.push((minute, if to == 30 { 300 } else { tops[burst.top] }))
    }

    for k in 0..if burst.is_stuck { period * 3 / 4 } else { 0 } {
      temperatures.push(Temperature { at: at(start + k * 4), celsius: 18 })
    }

    if @has_event {
      events.push(Event { at: at(start - 5), device: :lamp, action: "on" })
    }

    free_from += burst.slot * 25 + period * 3 + 20
  }

  readings = rows.map(((minute, to)) => Reading { at: at(minute), position: Percent.units(to) })
  supplies: List<Text> = if @pipes is :both { ["north", "south"] } else { [@pipes.name] }
  Zone { name, supplies, valve: Log { readings, is_sampled: false }, temperatures, events }
}

fn greenhouse_of(beds: [Bed]) -> Greenhouse {
  var greenhouse = Greenhouse {}
  for k, bed in beds { greenhouse.zones["bed{9 - k}"] = bed.zone("bed{9 - k}") }
  greenhouse
}

// A row of a swing's table, and then the whole swing, as they're read from the report.
data Line { zone: Text, role: Text, onset: Moment, is_unlogged: Bool, until: Moment, width: Int }
data Printed { text: Text, start: Moment, end: Moment, lines: List<Line> }

fn read_time(text: Str, start: Moment) -> Moment {
  clock.parse(text) else clock.parse("{time.date(start)} {text}") else panic("it's a time")
}

fn read_line(text: Str, start: Moment) -> Line {
  cells = text.split_text("  ").map(cell => cell.trim()).filter(cell => not cell.is_empty())
  [zone, role, onset, until, _, _, valve, _] = cells else panic("a row has eight cells")
  range = onset.trim_suffix(" or before the log")
  ends = valve.trim_suffix("%").split('-').filter_map(end => end.to_int())
  Line {
    zone,
    role,
    onset: read_time(range.cut_text(" to ").1 else range, start),
    is_unlogged: range != onset,
    until: read_time(until, start),
    width: ends[1] - ends[0],
  }
}

fn read_swing(text: Str) -> Printed {
  heading = text.lines()[0].cut(',').0.cut_text(": ").1 else panic("it has a number")
  (from, some(to)) = heading.cut_text(" to ") else panic("it has two times")
  start = clock.parse(from) else panic("it has a date")
  rows = text.lines().filter(line => line.starts_with("  bed"))
  Printed { text, start, end: read_time(to, start), lines: rows.map(row => read_line(row, start)) }
}

// Returns each swing's text, from its number on.
fn swing_texts(report: Str) -> List<Text> {
  report.split_text("\nSwing ").list()[1..].map(text => "{text}")
}

fn Printed.sticks(self, zone: Str) -> Bool { @text.contains("Valve in {zone} may be sticking") }

fn Printed.own(self, zone: Str) -> List<Line> { @lines.filter(line => line.zone == zone) }

fn Printed.is_in_a_wake(self, swings: [Printed], greenhouse: Greenhouse) -> Bool {
  own = @lines[0]
  own.role == "alone" and not @sticks(own.zone) and swings.any(swing => swing.lines.any(other => {
    other.zone != own.zone
      and greenhouse.zones[other.zone].supplies.any(
        pipe => greenhouse.zones[own.zone].supplies.has(pipe)
      )
      and other.width >= own.width + 10
      and other.onset <= @start <= other.until
  }))
}

fn Printed.suspects(self) -> List<Text> {
  Set.of(@lines.filter(line => line.role == "may have started").map(line => line.zone)).keys()
}

fn Printed.clues(self, zone: Str, too_close: Duration) -> List<Text> {
  suspects = @suspects()
  rivals = suspects.filter(other => other != zone)
  var clues = List<Text>()
  if suspects.filter(name => @sticks(name)) == ["{zone}"] { clues.push("sticking") }
  if @own(zone)
      .any(own => rivals.all(rival => @own(rival).all(line => own.width >= line.width + 10))) {
    clues.push("widest")
  }

  if not @lines.any(line => line.is_unlogged and suspects.has(line.zone))
      and rivals.all(rival => @own(zone)[0].onset + too_close < @own(rival)[0].onset) {
    clues.push("first in full")
  }

  if suspects.filter(name => @text.contains("Disturbance in {name}: lamp")) == ["{zone}"] {
    clues.push("disturbed")
  }

  clues
}

fn Printed.is_marked_by_clues(self, zone: Str, too_close: Duration) -> Bool {
  count = @clues(zone, too_close).size
  @suspects().has(zone)
    and count >= 2
    and @suspects().all(other => other == zone or @clues(other, too_close).size < count)
}

// Returns "a 2, c 1" for a list of words, in the order that's given.
fn counted(words: [Text], order: [Str]) -> Text {
  used = order.filter(name => words.has(name))
  used.map(name => "{name} {words.count(word => word == name)}").join(", ")
}

data Weighed { time: Duration, sticking: Int, cells: List<Text> }

fn weigh(
  zone: Str,
  kept: [Printed],
  swings: [Printed],
  greenhouse: Greenhouse,
  too_close: Duration,
) -> Weighed {
  own = kept.filter(swing => not swing.own(zone).is_empty())
  var reasons = List<Text>(), clues = List<Text>(), time = 0s, last = "-"
  for swing in own {
    role = swing.own(zone)[0].role
    if swing.is_marked_by_clues(zone, too_close) {
      reasons.push("by clues")
      clues.append(swing.clues(zone, too_close))
    } else if role is "started" | "alone" | "began apart"
        and not swing.is_in_a_wake(swings, greenhouse) {
      reasons.push(role)
    } else {
      continue
    }

    time += swing.end - swing.start
    last = clock.show(swing.start)
  }

  var why = counted(reasons, ["started", "alone", "began apart", "by clues"])
  if not clues.is_empty() {
    why.add(" ({counted(clues, ["sticking", "widest", "first in full", "disturbed"])})")
  }

  sticking = own.count(swing => swing.sticks(zone))
  (length, reason): (Text, Text) = if reasons.is_empty() {
    ("-", "-")
  } else {
    (clock.show_length(time), why)
  }

  Weighed {
    time,
    sticking,
    cells: [zone, "{own.size}", "{reasons.size}", length, "{sticking}", last, reason],
  }
}

// Returns the lines that sum up what these swings list as not checked.
fn warnings(counted: [Printed], greenhouse: Greenhouse) -> Text {
  var text = ""
  for zone in greenhouse.zones.keys().sorted() {
    count = counted.count(swing => swing.text.contains("Not checked: {zone} "))
    swings = if count == 1 { "1 swing" } else { "{count} swings" }
    if count > 0 {
      text.add("Not checked: {zone} is missing valve rows in {swings}.\n")
    }
  }

  text
}

// Returns what the worklist has after its opening lines.
fn model(kept: [Printed], swings: [Printed], greenhouse: Greenhouse, too_close: Duration) -> Text {
  if kept.is_empty() { return "" }
  zones = Set.of(kept.flat_map(swing => swing.lines.map(line => line.zone))).keys().sorted()
  var rows = zones.map(zone => weigh(zone, kept, swings, greenhouse, too_close))
  rows.sort_by(row => -row.sticking)
  rows.sort_by(row => -row.time)
  header: List<Text> = ["zone", "swings", "marks", "time", "sticking", "last", "why"]
  table = unicode.format_table([header] + rows.map(row => row.cells), [])
  undecided = kept.count(swing => {
    swing.text.contains("No starter named")
      and not swing.suspects().any(zone => swing.is_marked_by_clues(zone, too_close))
  })

  in_a_wake = kept.count(swing => swing.is_in_a_wake(swings, greenhouse))
  "\n{table.lines().map(line => "  {line}\n").join("")}\nUndecided: {undecided}. In a wake: {in_a_wake}.\n"
}

type Minute = Int where 1380 <= it <= 1700
type Margin = Int where 0 <= it <= 4

// A time, or the whole of its day.
data Limit { minute: Minute, is_day: Bool }

fn Limit.bound(self) -> Bound {
  if @is_day { :day(time.date(at(@minute))) } else { :instant(at(@minute)) }
}

// Returns how this time compares with the limit, by the text that the report would have.
fn Limit.compare(self, moment: Moment) -> Int {
  size = if @is_day { 10 } else { 16 }
  (ours, theirs) = (clock.show(at(@minute)), clock.show(moment))
  if theirs[..size] < ours[..size] { -1 } else if theirs[..size] > ours[..size] { 1 } else { 0 }
}

fn expect_agreement(beds: [Bed], from: Limit?, to: Limit?, too_close: Duration) {
  greenhouse = greenhouse_of(beds)
  criteria = Criteria { too_close }
  found = swings.find(greenhouse, criteria)
  printed =
    swing_texts(report.write(found, greenhouse, criteria, false)).map(text => read_swing(text))
  kept = printed.filter(swing => {
    not (from is some(first) and first.compare(swing.end) < 0)
      and not (to is some(last) and last.compare(swing.start) > 0)
  })

  dates = Dates { from: from.map(limit => limit.bound()), to: to.map(limit => limit.bound()) }
  shown = report.write(found, greenhouse, criteria, false, dates)
  expect swing_texts(shown) == kept.map(swing => swing.text)
  expect shown.starts_with("Found {kept.size} swing")
  expect report.write_worklist(found, greenhouse, criteria, dates)
    == shown.cut_text("\nSwing ").0
      + warnings(kept, greenhouse)
      + model(kept, printed, greenhouse, too_close)
}

test "the worklist agrees with the report" (beds: Beds, margin: Margin) {
  expect_agreement(beds, none, none, margin * 1m)
}

test "picking dates never changes a swing, its number or whom it marks" (
  beds: Beds,
  from: Limit?,
  to: Limit?,
) {
  expect_agreement(beds, from, to, 2m)
}
