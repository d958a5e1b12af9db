// Runs the command with bad options and bad files. The tests of what it finds are in command/.
import server/scenarios { CommandResult, read_file_bytes, run_command, start_command, write_file }
import ./testing/logs {
  csv_rows, one_pipe, valve_rows, with_layout, with_logs, write_swings, write_valves,
}

type File = layout | schedule | events | valves | temperatures

table sample(file: File) -> (Str, Str) {
  :layout       => ("zone,supply", "figs,north")
  :schedule     => ("time,zone,minutes", "06:00,figs,30")
  :events       => ("time,zone,device,action", "2027-01-05 01:00,figs,vent,opened")
  :valves       => ("time,zone,position", "2027-01-05 01:00,figs,30")
  :temperatures => ("time,zone,celsius", "2027-01-05 01:00,figs,18")
}

type Filler = row | blank | row_of_two_lines
type Fault = blank_cell | missing_cell | extra_cell | stray_quote | not_utf8

fn filler_text(fillers: [Filler], row: Str) -> Text {
  fillers
    .map(filler => match filler {
      :row => "{row},\n"
      :blank => "\n"
      :row_of_two_lines => "{row},\"a\nnote\"\n"
    })
    .join("")
}

test "the thresholds are options" with scenarios {
  with_logs(() => {
    option = each("--cycles 4", "--min-swing 40.1", "--max-period 19m")
    expect run_command("logs {option}").stdout.starts_with("Found 0 swings")
  })
}

test "a threshold that makes no sense is refused" with scenarios {
  with_logs(() => {
    option = each("--cycles 1", "--min-swing 0", "--max-period 0s", "--max-period 24h")
    expect run_command("logs {option}").exit_code == 2
  })
}

test "a bad row exits with 1, and a missing file with 2" with scenarios {
  with_logs(() => {
    write_valves(valve_rows("fig", []))
    expect run_command("logs") == CommandResult {
      exit_code: 1,
      stderr: "valveswing: valves.csv, line 2: the zone \"fig\" isn't in layout.csv\n",
    }

    expect run_command("x") == CommandResult {
      exit_code: 2,
      stderr: "valveswing: x/layout.csv: no such file or folder\n",
    }
  })
}

test "a zone's rows can't go back in time, even with another zone's between them" with scenarios {
  with_layout(one_pipe, () => {
    write_valves(
      csv_rows("figs", [(170, 30)]) + csv_rows("beans", [(120, 30)]) + csv_rows("figs", [(130, 70)])
    )
    problem = "time: is before this zone's previous row (did the clocks go back?)"
    expect run_command("logs")
      == CommandResult { exit_code: 1, stderr: "valveswing: valves.csv, line 4: {problem}\n" }
  })
}

test "a supply that's spelled in two cases is refused" with scenarios {
  with_layout("beans,North\nfigs,north\n", () => {
    write_swings([("beans", 60, 4), ("figs", 80, 4)])
    problem = `supply: "north" differs only in upper and lower case from "North" in an earlier row`
    expect run_command("logs")
      == CommandResult { exit_code: 1, stderr: "valveswing: layout.csv, line 3: {problem}\n" }
  })
}

test "a bad row is refused with its file and line, wherever it is" (
  before: List<Filler>,
  after: List<Filler>,
  file: File,
  fault: Fault,
) with scenarios {
  with_logs(() => {
    (header, row) = sample(file)
    bad = match fault {
      :blank_cell => concat([row.cut_last(',').0, ",,"])
      :missing_cell => concat([row])
      :extra_cell => concat([row, ",,"])
      :stray_quote => concat([row, ",a\"b"])
      :not_utf8 => concat([row, ","]) + [0xf6]
    }

    above = "{header},note\n{filler_text(before, row)}"
    write_file("logs/{file.name}.csv", concat([above, bad, "\n", filler_text(after, row)]))
    outcome = run_command("logs")
    expect outcome.exit_code == if fault is :not_utf8 { 2 } else { 1 }
    expect outcome.stderr.starts_with("valveswing: {file.name}.csv, line {above.count("\n") + 1}: ")
    expect outcome.stdout == ""
  })
}

test "a damaged file is refused or read, and never crashes the tool" (
  file: File,
  position: u16,
  new_byte: u8?,
) with scenarios {
  with_logs(() => {
    path = "logs/{file.name}.csv"
    var bytes = read_file_bytes(path) else panic("with_logs writes every file")
    index = Int(position) % bytes.size
    if new_byte is some(byte) { bytes[index] = byte } else { bytes.truncate(index) }
    write_file(path, bytes)
    outcome = run_command("logs")
    if bytes.utf8() is none {
      expect outcome.exit_code == 2
    } else if outcome.exit_code != 0 {
      expect outcome.exit_code == 1 and outcome.stderr.contains(".csv, line ")
    }
  })
}

test "a reader that goes away ends the tool with 141" with scenarios {
  with_logs(() => {
    process = start_command("logs")
    process.close_output()
    expect process.wait_for_exit(1m) == 141
  })
}
