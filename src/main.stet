// Reads a folder of heating logs, and prints a report on the swings in them.
import cli
import io
import system
import ./criteria { Criteria, CycleCount, Period, Tolerance, Window }
import ./dates { Bound, Dates }
import ./greenhouse { Greenhouse }
import ./history_page
import ./input
import ./report
import ./selection { Selection }
import ./swings
import ./valve { Travel }
import ./worklist_page

const defaults = Criteria {}

// Finds swinging valves in a greenhouse's heating logs, and says which one started it.
data Options {
  folder: cli.File,  // holds layout.csv, schedule.csv, events.csv, valves.csv and temperatures.csv
  cycles: CycleCount = defaults.cycles,  // complete cycles that an episode needs
  min_swing: Travel = defaults.min_swing,  // how far a valve has to open and close in a cycle
  max_period: Period = defaults.max_period,  // the slowest rhythm that counts as swinging
  tolerance: Tolerance = defaults.tolerance,  // how much longer a linked zone's period may be
  too_close: Window = defaults.too_close,  // onsets no further apart than this aren't ordered
  lookback: Window = defaults.lookback,  // how long before an onset to look for a disturbance
  list_cycles: Bool,  // list each cycle that was counted
  from: Bound?,  // leave out the swings that ended before this date or time
  to: Bound?,  // leave out the swings that began after this date or time
  worklist: Bool,  // in place of the swings, list the valves to check first
  history: Text?,  // in place of the swings, give a line for each that this zone is in
}
  where not Dates { from, to }.are_backward(), "--from is after --to",
    history is none or not (worklist or list_cycles),
    "--history can't be used with --worklist or --list-cycles",
    not (worklist and list_cycles), "--worklist can't be used with --list-cycles"

Options is cli.Cli {
  folder as "FOLDER",
  min_swing as "--min-swing PERCENT",
  tolerance as "--tolerance PERCENT",
  from as "--from WHEN",
  to as "--to WHEN",
  history as "--history ZONE"
}

fn Options.criteria(self) -> Criteria {
  Criteria {
    cycles: @cycles,
    min_swing: @min_swing,
    max_period: @max_period,
    tolerance: @tolerance,
    too_close: @too_close,
    lookback: @lookback,
  }
}

fn Options.selection(self) -> Selection {
  Selection { dates: Dates { from: @from, to: @to }, zone: @history }
}

type Failure =
  | bad_row(file: Text, input.BadRow)
  | not_text(file: Text, line: Int)
  | unreadable(io.Error)

fn read_file(folder: Path, file: Str, parse: fn(Str) fails input.BadRow) {
  bytes = io.read("{folder}/{file}") catch e { fail Failure.unreadable(e) }
  text = bytes.utf8() else fail Failure.not_text(file, input.line_that_is_not_text(bytes))
  parse(text) catch e { fail Failure.bad_row(file, e) }
}

fn read_greenhouse(folder: Path) -> Greenhouse {
  var greenhouse = Greenhouse {}
  read_file(folder, "layout.csv", text => input.read_layout(edit greenhouse, text))
  read_file(folder, "schedule.csv", text => input.read_schedule(edit greenhouse, text))
  read_file(folder, "events.csv", text => input.read_events(edit greenhouse, text))
  read_file(folder, "valves.csv", text => input.read_valves(edit greenhouse, text))
  read_file(folder, "temperatures.csv", text => input.read_temperatures(edit greenhouse, text))
  greenhouse
}

fn report_error(exit_code: u8, message: Str) -> u8 {
  io.report(exit_code, "valveswing: {system.unquoted_line(message)}")
}

pub fn main() -> u8 {
  options = cli.read<Options>("valveswing") catch e { return cli.report(e) }
  criteria = options.criteria()
  greenhouse = read_greenhouse(options.folder.path()) catch failure {
    return match failure {
      :bad_row(file, row) => report_error(1, "{file}, line {row.line}: {row.problem}")
      :not_text(file, line) => report_error(2, "{file}, line {line}: it isn't UTF-8 text")
      :unreadable(error) => report_error(2, error.unquoted())
    }
  }

  if options.history is some(zone) and not greenhouse.zones.has(zone) {
    return report_error(2, "--history: the zone \"{zone}\" isn't in layout.csv")
  }

  found = swings.find(greenhouse, criteria)
  counted = options.selection()
  text = if counted.zone is some(zone) {
    history_page.write(zone, found, greenhouse, criteria, counted)
  } else if options.worklist {
    worklist_page.write(found, greenhouse, criteria, counted)
  } else {
    report.write(found, greenhouse, criteria, options.list_cycles, counted)
  }

  io.with_stdout(print => print(text)) catch e {
    return report_error(3, "the report is incomplete: {e.text()}")
  }

  0
}
