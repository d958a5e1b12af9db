// Runs the command with --from and --to.
import server/scenarios { CommandResult, run_command }
import ../testing/helpers { swings }
import ../testing/logs { one_pipe, valve_rows, with_layout, with_logs, write_valves }

// Has four swings. The second ends as January 6 begins, and the third begins as that day ends.
fn with_three_days(scene: fn()) {
  with_layout(one_pipe, () => {
    write_valves(
      valve_rows("beans", swings(60, 40, 3) + swings(2879, 40, 3))
        + valve_rows("figs", swings(1340, 40, 3) + swings(3600, 40, 3))
    )
    scene()
  })
}

// Returns the numbers of the swings that are shown with these options.
fn swings_shown(options: Str) -> List<Int> {
  outcome = run_command("logs {options}")
  expect outcome.exit_code == 0
  outcome.stdout.lines().filter_map(line => (try line.strip_prefix("Swing ")).cut(':').0.to_int())
}

test "dates keep the swings that overlap them, whole and under their usual numbers" with scenarios {
  with_three_days(() => {
    expect run_command("logs --from 2027-01-06 --to 2027-01-06") == CommandResult {
      stdout: """
        Found 2 swings of 3 or more cycles, out of 4 in the logs.

        Swing 2: 2027-01-05 22:20 to 2027-01-06 00:00
          Likely starter: figs. No other zone followed.
          Disturbance in figs: none in the 30m before.
          Sticking in figs: too few temperatures to tell.

          zone  role   onset  until             cycles  period  valve   temperature
          figs  alone  22:20  2027-01-06 00:00  3       40m     30-70%  unknown

        Swing 3: 2027-01-06 23:59 to 2027-01-07 01:39
          Likely starter: beans. No other zone followed.
          Disturbance in beans: none in the 30m before.
          Sticking in beans: too few temperatures to tell.

          zone   role   onset  until             cycles  period  valve   temperature
          beans  alone  23:59  2027-01-07 01:39  3       40m     30-70%  unknown

        """,
    }
  })
}

test "a stretch includes its ends, and may be open at one" with scenarios {
  with_three_days(() => {
    expect swings_shown("--from '2027-01-06 00:00'") == [2, 3, 4]
    expect swings_shown("--from 2027-01-06T00:00:01") == [3, 4]
    expect swings_shown("--to '2027-01-06 23:59'") == [1, 2, 3]
    expect swings_shown("--to '2027-01-06 23:58:59'") == [1, 2]
    expect swings_shown("--from '2027-01-05 02:00' --to '2027-01-05 02:00'") == [1]
    expect swings_shown("--from '2027-01-06 23:59:59' --to 2027-01-06") == [3]
    expect swings_shown("--from 0001-01-01 --to 9999-12-31") == [1, 2, 3, 4]
    expect run_command("logs --from 2027-01-08").stdout
      == "Found 0 swings of 3 or more cycles, out of 4 in the logs.\n"
  })
}

test "a day ends just before the next midnight" with scenarios {
  with_logs(() => {
    write_valves(valve_rows("figs", swings(1440, 20, 3)))
    expect swings_shown("--to 2027-01-05") == []
    expect swings_shown("--to 2027-01-06") == [1]
  })
}

test "dates go by the heading, which has no fractions of a second" with scenarios {
  with_logs(() => {
    write_valves(valve_rows("figs", swings(100, 20, 3)).replace("01:40,", "01:40:00.9,"))
    expect run_command("logs --to '2027-01-05 01:40'").stdout
      .contains("Swing 1: 2027-01-05 01:40 to")
  })
}

test "a bad date is refused by its option's name, before any log is read" with scenarios {
  with_logs(() => {
    option = each("--from", "--to")
    date = each("", "2027-02-30", "5/1/2027", "02:10", "2027-01-05 24:00", "2027-01-05T02:10Z")
    outcome = run_command("missing {option} '{date}'")
    expect outcome.exit_code == 2 and outcome.stdout == ""
    expect outcome.stderr.starts_with("valveswing: {option} must be like 2027-01-05 or ")
  })
}

test "dates that run backward are refused" with scenarios {
  with_logs(() => {
    to = each("2027-01-05", "'2027-01-05 23:59:59'")
    expect run_command("logs --from 2027-01-06 --to {to}")
      == CommandResult { exit_code: 2, stderr: "valveswing: --from is after --to (see --help)\n" }
  })
}
