// Runs the command, to see what it says set a swing off.
import server/scenarios { CommandResult, run_command }
import ../testing/helpers { swings }
import ../testing/logs {
  one_pipe, valve_rows, with_layout, with_logs, write_events, write_schedule, write_temperatures,
  write_valves, write_vent_openings,
}

test "a disturbance has to have reached the starter" with scenarios {
  with_logs(() => {
    write_schedule("01:00,,15\n")
    write_events("2027-01-05 01:38,basil,vent,opened\n2027-01-05 01:30,,lamp,off\n")
    expect run_command("logs").stdout.contains("figs: lamp off at 01:30 and a scheduled change.\n")
    expect run_command("logs --lookback 9m").stdout.contains("figs: none in the 9m before.\n")
  })
}

test "each suspect's disturbance goes by its own onset" with scenarios {
  with_logs(() => {
    write_valves(valve_rows("basil", swings(102, 20, 3)) + valve_rows("figs", swings(100, 20, 3)))
    write_vent_openings([(71, "basil"), (101, "figs")])
    expect run_command("logs").stdout.contains("""
      are too close to order.
        Disturbance in figs: none in the 30m before.
        Disturbance in basil: none in the 30m before.
      """)

    write_vent_openings([(70, "figs"), (101, "basil")])
    expect run_command("logs").stdout.contains("""
      are too close to order.
        Disturbance in figs: vent opened at 01:10.
        Disturbance in basil: vent opened at 01:41 (maybe after the swing began).
      """)
  })
}

test "what happened once the swing was under way isn't its disturbance" with scenarios {
  with_logs(() => {
    // Basil's onset is anywhere from 01:35 to 02:20, but figs was swinging by 01:40.
    faint = [(100, 42), (110, 30), (120, 42), (130, 30)]
    write_valves(
      valve_rows("basil", faint + swings(140, 20, 3)) + valve_rows("figs", swings(100, 20, 5))
    )

    write_vent_openings([(103, "basil")])
    expect run_command("logs").stdout.contains("Disturbance in basil: none in the 30m before.")
    write_vent_openings([(102, "basil")])
    expect run_command("logs").stdout
      .contains("Disturbance in basil: vent opened at 01:42 (maybe after the swing began).")
  })
}

test "an event that may have come after the swing began is marked as that" with scenarios {
  with_logs(() => {
    // Figs has swung by 18% for nearly two hours when its vent opens.
    small = swings(100, 20, 6, top: 48)
    write_valves(valve_rows("figs", small + swings(220, 20, 3)))
    write_vent_openings([(215, "figs")])
    expect run_command("logs").stdout
      .contains("figs: vent opened at 03:35 (maybe after the swing began).\n")

    // Figs opens at 05:50, before the change at 06:00.
    write_valves(valve_rows("figs", swings(350, 20, 8)))
    expect run_command("logs").stdout
      .contains("figs: a scheduled change (maybe after the swing began).\n")
  })
}

test "a wider margin makes suspects of both zones, and doubts the later event" with scenarios {
  with_layout(one_pipe, () => {
    write_events("2027-01-05 00:50,beans,vent,opened\n2027-01-05 01:05,figs,lamp,on\n")
    write_valves(valve_rows("beans", swings(60, 40, 3)) + valve_rows("figs", swings(70, 40, 3)))
    expect run_command("logs --too-close 10m") == CommandResult {
      stdout: """
        Found 1 swing of 3 or more cycles.

        Swing 1: 2027-01-05 01:00 to 02:50, on north
          No starter named: the onsets of beans and figs are too close to order.
          Disturbance in beans: vent opened at 00:50.
          Disturbance in figs: lamp on at 01:05 (maybe after the swing began).
          Sticking in beans: too few temperatures to tell.
          Sticking in figs: too few temperatures to tell.

          zone   role              onset  until  cycles  period  valve   temperature
          beans  may have started  01:00  02:40  3       40m     30-70%  unknown
          figs   may have started  01:10  02:50  3       40m     30-70%  unknown

        """,
    }
  })
}

test "a longer lookback reaches an event at its very start, and a dated change" with scenarios {
  with_layout("figs,north\n", () => {
    write_schedule("2027-01-05 00:15,figs,10\n")
    write_events("2027-01-05 00:00,,lamp,off\n")
    write_valves(valve_rows("figs", swings(60, 40, 3)))
    write_temperatures("figs", 60, 180, 10, [18.0])
    expect run_command("logs --lookback 1h") == CommandResult {
      stdout: """
        Found 1 swing of 3 or more cycles.

        Swing 1: 2027-01-05 01:00 to 02:40
          Likely starter: figs. No other zone followed.
          Disturbance in figs: lamp off at 00:00 and a scheduled change.
          Valve in figs may be sticking: the temperature didn't follow it in 3 of 3 cycles.

          zone  role   onset  until  cycles  period  valve   temperature
          figs  alone  01:00  02:40  3       40m     30-70%  18.0 to 18.0 °C

        """,
    }
  })
}
