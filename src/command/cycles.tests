// Runs the command, to see which cycles it counts, and how the table sums them up.
import server/scenarios { CommandResult, run_command, write_file }
import ../testing/helpers { swings }
import ../testing/logs {
  valve_rows, with_layout, with_logs, write_events, write_schedule, write_valves,
}

test "the cycles that were counted can be listed" with scenarios {
  with_logs(() => {
    write_valves(valve_rows("figs", swings(320, 20, 5)))
    expect run_command("logs --list-cycles").stdout.ends_with("""

        zone  cycle  from   to     valve
        figs  1      05:20  05:30  opened to 70%
        figs  2      05:40  05:50  opened to 70%
        figs  3      06:40  06:50  opened to 70%

      """)
  })
}

test "a cycle that begins by closing is listed as that" with scenarios {
  with_logs(() => {
    write_valves(valve_rows("figs", [100, 120, 140].flat_map(t => [(t, 5), (t + 10, 30)])))
    expect run_command("logs --list-cycles").stdout.ends_with("02:20  02:30  closed to 5%\n")
  })
}

test "the schedule is applied" with scenarios {
  with_logs(() => {
    write_schedule("01:40,figs,0\n")
    expect run_command("logs") == CommandResult { stdout: "Found 0 swings of 3 or more cycles.\n" }
  })
}

test "a cycle in a scheduled change isn't among those in the table" with scenarios {
  with_logs(() => {
    write_valves(valve_rows("figs", swings(320, 20, 5)))
    expect run_command("logs").stdout.contains("figs  alone  05:20  06:50  3  ")
  })
}

test "a valve's range takes in the troughs between its cycles" with scenarios {
  with_logs(() => {
    rows = [100, 120, 140].flat_map(t => [(t, 70), (t + 8, 40), (t + 12, 5), (t + 16, 40)])
    write_valves(valve_rows("figs", rows))
    expect run_command("logs").stdout.contains(" 5-70% ")
  })
}

test "the temperatures during an episode are summed up" with scenarios {
  with_logs(() => {
    write_file(
      "logs/temperatures.csv",
      """
        time,zone,celsius
        2027-01-05 01:39,figs,5
        2027-01-05 01:40,figs,16.24
        2027-01-05 01:50,basil,30
        2027-01-05 02:30,figs,21
        2027-01-05 02:31,figs,25
        """,
    )

    expect run_command("logs").stdout.contains("30-70%  16.2 to 21.0 °C\n")
  })
}

test "the listed cycles are numbered without the one in a scheduled change" with scenarios {
  with_layout("figs,north\n", () => {
    write_schedule("06:00,,30\n")
    write_events("2027-01-05 04:30,figs,vent,opened\n")
    cycles = [0, 1, 2, 3, 4].flat_map(k => swings(280 + k * 40, 40, 1, top: 70 + k * 2))
    write_valves(valve_rows("figs", cycles))
    expect run_command("logs --list-cycles") == CommandResult {
      stdout: """
        Found 1 swing of 3 or more cycles.

        Swing 1: 2027-01-05 04:40 to 07:40
          Likely starter: figs. No other zone followed.
          Disturbance in figs: vent opened at 04:30.
          Sticking in figs: too few temperatures to tell.

          zone  role   onset  until  cycles  period  valve   temperature
          figs  alone  04:40  07:40  4       40m     30-78%  unknown

          zone  cycle  from   to     valve
          figs  1      04:40  05:00  opened to 70%
          figs  2      05:20  05:40  opened to 72%
          figs  3      06:40  07:00  opened to 76%
          figs  4      07:20  07:40  opened to 78%

        """,
    }
  })
}
