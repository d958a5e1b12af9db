// Reads the grower's CSV files into a Greenhouse. The layout has to be read first.
import csv
import time
import unicode
import ./clock
import ./greenhouse { Celsius, Degrees, Device, Event, Greenhouse, Temperature, Zone }
import ./schedule { Change, Minutes, When }
import ./valve { Log, Percent, Position, Reading }

pub data BadRow { line: Int, problem: Text }

// What's wrong with a row whose line isn't known yet.
type Problem { text: Text }

fn problem(take text: Text) -> Problem { Problem { text } }

// Calls `handle` with each row, and adds the line to whatever goes wrong.
fn each_row<Row: csv.Csv + Owned>(text: Str, handle: fn(Row) fails Problem) fails BadRow {
  var reader = csv.named_reader(text, ',') catch e { fail unparsable(e) }
  reader.rename_columns(name => name.trim().lower_ascii()) catch e { fail unparsable(e) }
  for column in csv.column_names<Row>() {
    if not reader.names.has(column) {
      fail BadRow { line: reader.line, problem: "there's no column named {column}" }
    }
  }

  while reader.next() catch e { fail unparsable(e) } {
    row = reader.decode<Row>(csv.RecordOptions { trim_cells: true }) catch e {
      fail BadRow { line: reader.line, problem: "{e.column}: {e.message}" }
    }

    handle(row) catch e { fail BadRow { line: reader.line, problem: e.text } }
  }
}

fn unparsable(error: csv.ParseError) -> BadRow {
  BadRow { line: error.line, problem: "{error.kind.message()}" }
}

// Returns the number of the first line that isn't UTF-8, in a file that has one.
pub fn line_that_is_not_text(file: [u8]) -> Int {
  var number = 1
  for line in file.split('\n') {
    if line.utf8() is none { break }
    number += 1
  }

  number
}

fn parse_time(text: Str) -> Moment {
  clock.parse(text) else fail problem("time: must be like 2027-01-05 02:10, with no time zone")
}

fn unknown_zone(name: Str) -> Problem { problem("the zone \"{name}\" isn't in layout.csv") }

// A row with no zone is about the whole greenhouse.
fn for_zones(edit greenhouse: Greenhouse, name: Text?, change: fn(edit Zone)) {
  if name is some(only) {
    edit zone = greenhouse.zones.get(only) else fail unknown_zone(only)
    change(edit zone)
  } else {
    for _, edit zone in greenhouse.zones { change(edit zone) }
  }
}

// Adds a reading to a zone's series. Of two for the same time, the later row stands. One that goes
// back in time is refused, since sorting would shuffle together the two passes of the hour that
// repeats when the clocks go back, and could make up a swing.
fn add_in_order<T: Plain>(edit series: List<T>, take reading: T, time_of: fn(T) -> Moment) {
  if series.last() is some(last) and time_of(last) >= time_of(reading) {
    if time_of(last) > time_of(reading) {
      fail problem("time: is before this zone's previous row (did the clocks go back?)")
    }

    _ = series.pop()
  }

  series.push(reading)
}

type Name = Text
  where not it.is_empty(), "can't be blank",
    it.chars.all(c => not c.is_unsafe_to_print()), "can't have control characters"

data LayoutRow is csv.Csv { zone: Name, supply: Name }

pub fn read_layout(edit greenhouse: Greenhouse, text: Str) {
  var spellings = Map<Text, Text>()
  each_row<LayoutRow>(text, row => {
    // Taking North and north for two pipes would hide the links between their zones.
    first = spellings.get_or_insert(unicode.fold_full(row.supply), row.supply)
    if first != row.supply {
      fail problem(
        "supply: \"{row.supply}\" differs only in upper and lower case from \"{first}\" in an earlier row"
      )
    }

    edit zone = greenhouse.zones.get_or_insert(row.zone, Zone { name: row.zone })
    zone.supplies.push_unique(row.supply)
  })
}

data ValveRow is csv.Csv { time: Text, zone: Text, position: F64 }

fn to_position(percent: F64) -> Position? {
  if not 0.0 <= percent <= 100.0 { return none }
  Position.of(try Percent.from_float(percent, :half_even))
}

pub fn read_valves(edit greenhouse: Greenhouse, text: Str) {
  each_row<ValveRow>(text, row => {
    at = parse_time(row.time)
    position = to_position(row.position) else fail problem("position: must be from 0 to 100")
    edit zone = greenhouse.zones.get(row.zone) else fail unknown_zone(row.zone)
    add_in_order(edit zone.valve.readings, Reading { at, position }, reading => reading.at)
  })

  for _, edit zone in greenhouse.zones { zone.valve = Log(replace(edit zone.valve.readings, [])) }
}

data TemperatureRow is csv.Csv { time: Text, zone: Text, celsius: F64 }

fn to_celsius(degrees: F64) -> Celsius? { Celsius.of(try Degrees.from_float(degrees, :half_even)) }

pub fn read_temperatures(edit greenhouse: Greenhouse, text: Str) {
  each_row<TemperatureRow>(text, row => {
    at = parse_time(row.time)
    celsius = to_celsius(row.celsius) else fail problem("celsius: must be from -100 to 100")
    edit zone = greenhouse.zones.get(row.zone) else fail unknown_zone(row.zone)
    add_in_order(edit zone.temperatures, Temperature { at, celsius }, reading => reading.at)
  })
}

data EventRow is csv.Csv { time: Text, zone: Text?, device: Text, action: Name }

pub fn read_events(edit greenhouse: Greenhouse, text: Str) {
  each_row<EventRow>(text, row => {
    device = Device.from_name(row.device) else fail problem("device: must be vent or lamp")
    event = Event { at: parse_time(row.time), device, action: row.action }
    for_zones(edit greenhouse, row.zone, zone => zone.events.push(event))
  })
}

data ScheduleRow is csv.Csv { time: Text, zone: Text?, minutes: Minutes }

fn parse_when(text: Str) -> When {
  if time.TimeOfDay.parse(text) is some(time_of_day) { return :daily(time_of_day) }
  :once(clock.parse(text) else fail problem("time: must be like 06:00 or 2027-01-05 06:00"))
}

pub fn read_schedule(edit greenhouse: Greenhouse, text: Str) {
  each_row<ScheduleRow>(text, row => {
    change = Change { when: parse_when(row.time), minutes: row.minutes }
    for_zones(edit greenhouse, row.zone, zone => zone.schedule.changes.push(change))
  })
}
