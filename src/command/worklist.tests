// Runs the command with --worklist.
import server/scenarios { CommandResult, run_command }
import ../testing/helpers { sampled, swings }
import ../testing/logs {
  csv_rows, drifting, one_pipe, two_pipes, valve_rows, warming, with_layout, with_logs,
  write_events, write_swings, write_temperatures, write_valves, write_vent_openings,
}

test "the worklist adds up each zone's marks" with scenarios {
  with_layout("{two_pipes}peas,north\n", () => {
    write_valves(
      valve_rows("beans", swings(60, 40, 4) + swings(1500, 40, 3))
        + valve_rows("figs", swings(80, 40, 4) + swings(2940, 40, 9))
        + valve_rows("melons", swings(120, 40, 3))
    )

    expect run_command("logs --worklist") == CommandResult {
      stdout: """
        Found 3 swings of 3 or more cycles.
        Not checked: peas has no valve rows.

          zone    swings  marks  time   sticking  last              why
          figs    2       2      8h20m  0         2027-01-07 01:00  alone 1, began apart 1
          beans   2       2      4h20m  0         2027-01-06 01:00  started 1, alone 1
          melons  1       0      -      0         -                 -

        Undecided: 0. In a wake: 0.

        """,
    }
  })
}

test "a zone counts once for a swing, and ties go by sticking and then by name" with scenarios {
  with_layout("figs,north\nsage,north\nmint,north\nbasil,north\n", () => {
    // Figs and sage each swing twice. Only sage's second episode has a sign of sticking.
    write_valves(
      valve_rows("figs", swings(60, 20, 3) + swings(200, 20, 3))
        + valve_rows("mint", swings(70, 20, 10))
        + valve_rows("sage", swings(80, 20, 3) + swings(210, 20, 3))
        + valve_rows("basil", swings(90, 20, 3))
    )

    write_temperatures("sage", 200, 299, 1, [18.0])
    expect run_command("logs --worklist").stdout == """
      Found 1 swing of 3 or more cycles.

        zone   swings  marks  time   sticking  last              why
        figs   1       1      3h20m  0         2027-01-05 01:00  started 1
        sage   1       0      -      1         -                 -
        basil  1       0      -      0         -                 -
        mint   1       0      -      0         -                 -

      Undecided: 0. In a wake: 0.

      """
  })
}

test "the worklist is just its opening lines if no swing is kept" with scenarios {
  with_layout(one_pipe, () => {
    write_swings([("beans", 60, 3)])
    expect run_command("logs --worklist --to '2027-01-05 00:59'") == CommandResult {
      stdout: """
        Found 0 swings of 3 or more cycles, out of 1 in the logs.
        Not checked: figs has no valve rows.

        """,
    }
  })
}

test "the worklist has no cycles to list" with scenarios {
  with_logs(() => {
    expect run_command("logs --worklist --list-cycles") == CommandResult {
      exit_code: 2,
      stderr: "valveswing: --worklist can't be used with --list-cycles (see --help)\n",
    }
  })
}

test "a suspect can have all four clues" with scenarios {
  with_layout(one_pipe, () => {
    beans = sampled(swings(60, 40, 3, top: 60), -60, 240, 5)
    figs = sampled(swings(65, 40, 3, top: 50), -60, 240, 5)
    write_valves(csv_rows("beans", beans) + csv_rows("figs", figs))
    write_temperatures("beans", 60, 180, 5, drifting)
    write_vent_openings([(50, "beans")])
    expect run_command("logs --worklist").stdout == """
      Found 1 swing of 3 or more cycles.

        zone   swings  marks  time   sticking  last              why
        beans  1       1      1h45m  1         2027-01-05 01:00  by clues 1 (sticking 1, widest 1, first in full 1, disturbed 1)
        figs   1       0      -      0         -                 -

      Undecided: 0. In a wake: 0.

      """
  })
}

test "a swing is undecided with one clue, or with two each" with scenarios {
  with_layout(one_pipe, () => {
    beans = sampled(swings(60, 40, 3, top: 59) + swings(420, 40, 3), -60, 600, 5)
    figs = sampled(swings(65, 40, 3, top: 50) + swings(425, 40, 3, top: 50), -60, 600, 5)
    write_valves(csv_rows("beans", beans) + csv_rows("figs", figs))
    write_temperatures("figs", 425, 545, 5, drifting)
    write_events("2027-01-05 06:50,figs,lamp,on\n")
    expect run_command("logs --worklist").stdout == """
      Found 2 swings of 3 or more cycles.

        zone   swings  marks  time  sticking  last  why
        figs   2       0      -     1         -     -
        beans  2       0      -     0         -     -

      Undecided: 2. In a wake: 0.

      """
  })
}

test "widths are compared as they're printed" with scenarios {
  with_logs(() => {
    // Basil's range is 30-70%. Figs' is 9.1 points wider in the first log, and 9.9 in the second.
    (low, high, is_widest) = each(("30.4", "79.5", true), ("29.5", "79.4", false))
    figs = valve_rows("figs", swings(100, 20, 3)).replace(",30", ",{low}").replace(",70", ",{high}")
    write_valves(figs + valve_rows("basil", swings(101, 20, 3)))
    expect run_command("logs --worklist").stdout.contains("by clues 1 (widest 1, disturbed 1)")
      == is_widest
  })
}

test "a lone zone is in the wake of a wider one on its pipe, which needn't be kept" with scenarios {
  with_layout("beans,north\nfigs,north\nmelons,north\npeas,south\n", () => {
    write_valves(
      valve_rows("beans", swings(60, 20, 6))
        + valve_rows("figs", swings(120, 60, 3, top: 60))
        + valve_rows("melons", swings(120, 90, 3, top: 61))
        + valve_rows("peas", swings(120, 60, 3, top: 60))
    )

    expect run_command("logs --worklist --from '2027-01-05 03:00'").stdout == """
      Found 3 swings of 3 or more cycles, out of 4 in the logs.

        zone    swings  marks  time   sticking  last              why
        melons  1       1      3h45m  0         2027-01-05 02:00  alone 1
        peas    1       1      2h30m  0         2027-01-05 02:00  alone 1
        figs    1       0      -      0         -                 -

      Undecided: 0. In a wake: 1.

      """
  })
}

test "a wake runs from the end of the onset's range to the episode's end" with scenarios {
  with_logs(() => {
    // Basil has a small cycle first, so its onset is 00:35 to 01:00. It swings until 02:50.
    basil = valve_rows("basil", [(40, 42), (50, 30)] + swings(60, 20, 6))
    (start, count) = each((59, 0), (60, 1), (170, 1), (171, 0))
    write_valves(basil + valve_rows("figs", swings(start, 60, 3, top: 60)))
    expect run_command("logs --worklist").stdout.ends_with("In a wake: {count}.\n")
  })
}

test "wakes and times go by the report, which has no fractions of a second" with scenarios {
  with_logs(() => {
    basil = valve_rows("basil", swings(60, 20, 6)).replace("01:00,", "01:00:00.9,")
    write_valves(
      basil + valve_rows("figs", swings(170, 60, 3, top: 60)).replace("02:50,", "02:50:00.9,")
    )
    worklist = run_command("logs --worklist").stdout
    expect worklist.contains("basil  1       1      1h50m  ") and worklist.ends_with("wake: 1.\n")
  })
}

test "a wake excuses neither a sticking valve nor a starter with a follower" with scenarios {
  with_layout("basil,north\nfigs,north\nmint,north\n", () => {
    rows = valve_rows("basil", swings(60, 20, 6)) + valve_rows("figs", swings(120, 60, 3, top: 60))
    write_valves(rows + valve_rows("mint", swings(130, 60, 3, top: 60)))
    expect run_command("logs --worklist").stdout.contains("02:00  started 1\n")

    write_valves(rows)
    write_temperatures("figs", 100, 299, 1, [18.0])
    expect run_command("logs --worklist").stdout.contains("1         2027-01-05 02:00  alone 1\n")
  })
}

test "a valve that only rests part open between its cycles is sticking, and is marked"
    with scenarios {
  with_layout(one_pipe, () => {
    write_temperatures("figs", 60, 260, 5, warming)
    beans = List.filled_by(8, k => (k * 40, [100, 10][k % 2]))
    figs = List.filled_by(10, k => (60 + k * 20, [100, 30][k % 2]))
    write_valves(
      "2027-01-04 20:00,beans,10\n{valve_rows("beans", beans)}{valve_rows("figs", figs)}"
    )
    expect run_command("logs --worklist").stdout == """
      Found 2 swings of 3 or more cycles.

        zone   swings  marks  time   sticking  last              why
        beans  1       1      4h40m  0         2027-01-05 00:00  alone 1
        figs   1       1      3h     1         2027-01-05 01:00  alone 1

      Undecided: 0. In a wake: 0.

      """
  })
}
