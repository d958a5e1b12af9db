// Writes the logs for the tests that run the real main on a simulated machine.
import server/scenarios { run_command, write_file }
import ../clock
import ../main
import ./helpers { at, sampled, swings, with_gap }

pub const one_pipe = "beans,north\nfigs,north\n"
pub const two_pipes = "beans,north\nfigs,south\nmelons,north\nmelons,south\n"

// Returns a zone's rows for valves.csv.
pub fn csv_rows(zone: Str, rows: [(Int, Int)]) -> Text {
  rows.map(((minute, to)) => "{clock.show(at(minute))},{zone},{to}\n").join("")
}

// The same, for a valve that's at 30 from midnight.
pub fn valve_rows(zone: Str, rows: [(Int, Int)]) -> Text { csv_rows(zone, [(0, 30)] + rows) }

pub fn write_valves(rows: Str) { write_file("logs/valves.csv", "time,zone,position\n{rows}") }

// Has each of these zones swing every 40 minutes, from a minute and for a count.
pub fn write_swings(zones: [(Str, Int, Int)]) {
  write_valves(
    zones.map(((zone, start, count)) => valve_rows(zone, swings(start, 40, count))).join("")
  )
}

pub fn write_events(rows: Str) {
  write_file("logs/events.csv", "time,zone,device,action\n{rows}")
}

pub fn write_vent_openings(rows: [(Int, Str)]) {
  lines = rows.map(((minute, zone)) => "{clock.show(at(minute))},{zone},vent,opened\n")
  write_events(lines.join(""))
}

pub fn write_schedule(rows: Str) { write_file("logs/schedule.csv", "time,zone,minutes\n{rows}") }

// At 5 minutes apart, each of these takes a period of 40 minutes.
pub const warming = [17.0, 17.3, 18.0, 18.7, 19.0, 18.7, 18.0, 17.3]
pub const drifting = [18.0, 18.5, 19.0, 19.5, 20.0, 19.5, 19.0, 18.5]

// Gives one zone a temperature from one minute to another, which goes round and round `degrees`.
pub fn write_temperatures(zone: Str, from: Int, to: Int, interval: Int, degrees: [F64]) {
  rows = List.filled_by((to - from) / interval + 1, k => {
    "{clock.show(at(from + k * interval))},{zone},{degrees[k % degrees.size]}\n"
  })

  write_file("logs/temperatures.csv", "time,zone,celsius\n{rows.join("")}")
}

// Runs a test's commands on a machine whose folder `logs` has these rows, and no readings.
fn with_rows(layout: Str, schedule: Str, events: Str, scene: fn()) {
  texts: List<(Str, Text)> = [
    ("logs/layout.csv", "zone,supply\n{layout}"),
    ("logs/schedule.csv", "time,zone,minutes\n{schedule}"),
    ("logs/events.csv", "time,zone,device,action\n{events}"),
    ("logs/valves.csv", "time,zone,position\n"),
    ("logs/temperatures.csv", "time,zone,celsius\n"),
  ]

  files: List<(Str, [u8])> = List.filled_by(texts.size, k => (texts[k].0, texts[k].1.bytes))
  scenarios.run(main.main, autostart: false, files: files, scene)
}

// Runs them on logs that have just a layout.
pub fn with_layout(layout: Str, scene: fn()) { with_rows(layout, "", "", scene) }

// Runs them on logs in which figs swings for three cycles after its vent opens, and basil is calm.
// There's a change at 06:00.
pub fn with_logs(scene: fn()) {
  events = "2027-01-05 01:32,figs,vent,opened\n"
  with_rows("basil,north\nfigs,north\n", "06:00,,30\n", events, () => {
    write_valves(valve_rows("figs", swings(100, 20, 3)) + valve_rows("basil", []))
    scene()
  })
}

// Beans swings three times. The log of peas misses the first two, and that of figs the second.
// Melons is on another pipe.
pub fn with_outages(more_layout: Str, scene: fn()) {
  with_layout("peas,north\nbeans,north\nfigs,north\nmelons,south\n{more_layout}", () => {
    calm = sampled([], -60, 960, 10)
    write_valves(
      valve_rows("beans", [60, 420, 780].flat_map(start => swings(start, 40, 3)))
        + csv_rows("figs", with_gap(calm, 420, 540))
        + csv_rows("melons", with_gap(calm, 30, 600))
        + csv_rows("peas", with_gap(calm, 30, 600))
    )
    scene()
  })
}

// Returns the `part` column of a zone's history, which has one swing.
pub fn part_of(zone: Str) -> Text {
  [_, "", header, row] =
    run_command("logs --history {zone}").stdout.lines() else panic("there's one swing")
  row[header.size - "part".size..]
}
