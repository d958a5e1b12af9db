// Runs the command, to see what it says set a swing off.
import server/scenarios { run_command, write_file }
import ../testing/helpers { swings }
import ../testing/logs { valve_rows, with_logs, write_events, write_schedule, write_valves }

test "a disturbance has to have reached the starter" with scenarios {
  with_logs(() => {
    write_schedule("01:00,,15\n")
    write_file(
      "logs/events.csv",
      """
        time,zone,device,action
        2027-01-05 01:38,basil,vent,opened
        2027-01-05 01:30,,lamp,off
        """,
    )

    expect run_command("logs").stdout.contains("figs: lamp off at 01:30 and a scheduled change.\n")
    expect run_command("logs --lookback 9m").stdout.contains("figs: none in the 9m before.\n")
  })
}

test "each suspect's disturbance goes by its own onset" with scenarios {
  with_logs(() => {
    write_valves(valve_rows("basil", swings(102, 20, 3)) + valve_rows("figs", swings(100, 20, 3)))
    write_events([(71, "basil"), (101, "figs")])
    expect run_command("logs").stdout.contains("""
      are too close to order.
        Disturbance in figs: none in the 30m before.
        Disturbance in basil: none in the 30m before.
      """)

    write_events([(70, "figs"), (101, "basil")])
    expect run_command("logs").stdout.contains("""
      are too close to order.
        Disturbance in figs: vent opened at 01:10.
        Disturbance in basil: vent opened at 01:41 (maybe after the swing began).
      """)
  })
}

test "what happened once the swing was under way isn't its disturbance" with scenarios {
  with_logs(() => {
    // Basil's onset is anywhere from 01:35 to 02:20, but figs was swinging by 01:40.
    faint = [(100, 42), (110, 30), (120, 42), (130, 30)]
    write_valves(
      valve_rows("basil", faint + swings(140, 20, 3)) + valve_rows("figs", swings(100, 20, 5))
    )

    write_events([(103, "basil")])
    expect run_command("logs").stdout.contains("Disturbance in basil: none in the 30m before.")
    write_events([(102, "basil")])
    expect run_command("logs").stdout
      .contains("Disturbance in basil: vent opened at 01:42 (maybe after the swing began).")
  })
}

test "an event that may have come after the swing began is marked as that" with scenarios {
  with_logs(() => {
    // Figs has swung by 18% for nearly two hours when its vent opens.
    small = swings(100, 20, 6, top: 48)
    write_valves(valve_rows("figs", small + swings(220, 20, 3)))
    write_events([(215, "figs")])
    expect run_command("logs").stdout
      .contains("figs: vent opened at 03:35 (maybe after the swing began).\n")

    // Figs opens at 05:50, before the change at 06:00.
    write_valves(valve_rows("figs", swings(350, 20, 8)))
    expect run_command("logs").stdout
      .contains("figs: a scheduled change (maybe after the swing began).\n")
  })
}
