// Runs the command on logs with rows missing, to see what each page warns of.
import server/scenarios { CommandResult, run_command }
import ../testing/helpers { sampled, swings, with_gap }
import ../testing/logs {
  csv_rows, one_pipe, valve_rows, with_layout, with_logs, with_outages, write_valves,
}

type Minute = Int where 0 <= it <= 300
type Loss = none_before(Minute) | none_after(Minute) | none_between(Minute, Minute)

fn Loss.spares(self, minute: Int) -> Bool {
  match self {
    :none_before(first) => minute >= first
    :none_after(last) => minute <= last
    :none_between(start, end) => not start < minute < end
  }
}

test "a zone with no valve rows is pointed out" with scenarios {
  with_logs(() => {
    write_valves(valve_rows("figs", []))
    expect run_command("logs").stdout.contains("Not checked: basil has no valve rows.\n")
  })
}

test "a zone whose logger was down during a swing is pointed out" with scenarios {
  with_logs(() => {
    samples = with_gap(sampled([], 5, 300, 5), 50, 140)
    write_valves(valve_rows("figs", swings(100, 20, 3)) + valve_rows("basil", samples))
    expect run_command("logs").stdout.contains("""
      Likely starter: figs. No other zone followed.
        Not checked: basil has no valve rows from 01:40 to 02:20.
      """)
  })
}

test "a neighbor is pointed out just when its log misses over a period of the swing" (
  loss: Loss,
  shares_a_pipe: Bool,
) with scenarios {
  pipe = if shares_a_pipe { "north" } else { "south" }
  with_layout("basil,{pipe}\nfigs,north\n", () => {
    minutes = List.filled_by(320, k => k - 10).filter(minute => loss.spares(minute))
    basil = csv_rows("basil", minutes.map(minute => (minute, 30)))
    write_valves(valve_rows("figs", swings(100, 20, 3)) + basil)

    // Figs swings from 100 to 150, with a period of 20.
    is_missed = any start in 100..130 { not minutes.any(minute => start < minute <= start + 20) }
    expect run_command("logs").stdout.contains("Not checked: basil")
      == (shares_a_pipe and is_missed)
  })
}

test "the worklist warns of each log that misses part of a swing" with scenarios {
  with_outages("", () => {
    expect run_command("logs --worklist") == CommandResult {
      stdout: """
        Found 3 swings of 3 or more cycles.
        Not checked: figs is missing valve rows in 1 swing.
        Not checked: peas is missing valve rows in 2 swings.

          zone   swings  marks  time  sticking  last              why
          beans  3       3      5h    0         2027-01-05 13:00  alone 3

        Undecided: 0. In a wake: 0.

        """,
    }

    expect not run_command("logs").stdout.contains("is missing")
  })
}

test "the warnings are for the kept swings, and end the opening lines" with scenarios {
  with_outages("sage,north\n", () => {
    expect run_command("logs --worklist --to '2027-01-05 06:00'").stdout.starts_with("""
      Found 1 swing of 3 or more cycles, out of 3 in the logs.
      Not checked: sage has no valve rows.
      Not checked: peas is missing valve rows in 1 swing.


      """)
  })
}

test "a history warns of other zones in just the swings that it counts" with scenarios {
  with_outages("", () => {
    expect run_command("logs --history beans --to '2027-01-05 06:00'").stdout == """
      Found 1 swing of 3 or more cycles in beans, out of 3 in the logs.
      Not checked: peas is missing valve rows in 1 swing.

        swing  start             length  cycles  part
        1      2027-01-05 01:00  1h40m   3       alone

      """

    expect run_command("logs --history melons").stdout
      == "Found 0 swings of 3 or more cycles in melons, out of 3 in the logs.\n"
  })
}

test "a history warns of its own zone's gaps in all of the kept swings" with scenarios {
  with_outages("", () => {
    expect run_command("logs --history figs").stdout == """
      Found 0 swings of 3 or more cycles in figs, out of 3 in the logs.
      Not checked: figs is missing valve rows in 1 swing.

      """

    expect run_command("logs --history peas --from '2027-01-05 06:00'").stdout == """
      Found 0 swings of 3 or more cycles in peas, out of 3 in the logs.
      Not checked: peas is missing valve rows in 1 swing.

      """
  })
}

test "a log that begins late leaves its zone a suspect, or not checked" with scenarios {
  with_layout("{one_pipe}melons,north\n", () => {
    write_valves(
      valve_rows("beans", swings(60, 40, 3))
        + csv_rows("figs", [(80, 30)] + swings(90, 40, 3))
        + csv_rows("melons", [(150, 30)])
    )
    expect run_command("logs") == CommandResult {
      stdout: """
        Found 1 swing of 3 or more cycles.

        Swing 1: 2027-01-05 01:00 to 03:10, on north
          No starter named: the onsets of beans and figs are too close to order.
          Not checked: melons has no valve rows from 01:00 to 02:30.
          Disturbance in beans: none in the 30m before.
          Disturbance in figs: none in the 30m before.
          Sticking in beans: too few temperatures to tell.
          Sticking in figs: too few temperatures to tell.

          zone   role              onset                    until  cycles  period  valve   temperature
          beans  may have started  01:00                    02:40  3       40m     30-70%  unknown
          figs   may have started  01:30 or before the log  03:10  3       40m     30-70%  unknown

        """,
    }
  })
}
