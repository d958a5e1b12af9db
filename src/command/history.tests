// Runs the command with --history.
import server/scenarios { CommandResult, run_command }
import ../testing/helpers { sampled, swings }
import ../testing/logs {
  csv_rows, one_pipe, part_of, two_pipes, valve_rows, with_layout, with_logs, write_swings,
  write_valves,
}

// Has four swings. Figs starts the first, is alone in the third and follows in the fourth.
fn with_four_swings(scene: fn()) {
  with_layout("beans,north\nfigs,north\nmelons,north\n", () => {
    write_valves(
      valve_rows("beans", swings(80, 40, 4) + swings(2940, 40, 4))
        + valve_rows("figs", swings(60, 40, 4) + swings(1500, 40, 3) + swings(2990, 40, 4))
        + valve_rows("melons", swings(720, 40, 3) + swings(2960, 40, 3))
    )
    scene()
  })
}

test "a history has a line for each swing that its zone is in" with scenarios {
  with_four_swings(() => {
    expect run_command("logs --history figs") == CommandResult {
      stdout: """
        Found 3 swings of 3 or more cycles in figs, out of 4 in the logs.

          swing  start             length  cycles  part
          1      2027-01-05 01:00  2h40m   4       started it
          3      2027-01-06 01:00  1h40m   3       alone
          4      2027-01-07 01:00  3h10m   4       followed beans by 50m

        """,
    }
  })
}

test "dates narrow a history" with scenarios {
  with_four_swings(() => {
    expect run_command("logs --history beans --from 2027-01-06").stdout == """
      Found 1 swing of 3 or more cycles in beans, out of 4 in the logs.

        swing  start             length  cycles  part
        4      2027-01-07 01:00  3h10m   4       started it

      """
  })
}

test "a history adds up a zone's episodes, and times the first of them" with scenarios {
  with_layout(one_pipe, () => {
    // Both are sampled, figs 30 seconds after beans. Figs pauses for hours while beans swings on.
    beans = csv_rows("beans", sampled(swings(60, 40, 14), -60, 660, 5))
    figs = csv_rows("figs", sampled(swings(90, 40, 3) + swings(420, 40, 4), -60, 655, 5))
    write_valves(beans + figs.replace(",figs", ":30,figs"))
    expect run_command("logs --history figs").stdout == """
      Found 1 swing of 3 or more cycles in figs, out of 1 in the logs.

        swing  start             length  cycles  part
        1      2027-01-05 01:00  9h      7       followed beans by 30m30s

      """
  })
}

test "a history goes by the report, which has no fractions of a second" with scenarios {
  with_logs(() => {
    figs = valve_rows("figs", swings(100, 20, 3)).replace("01:40,", "01:40:00.9,")
    write_valves(figs + valve_rows("basil", swings(110, 20, 3)).replace("01:50,", "01:50:00.1,"))
    expect run_command("logs --history basil").stdout
      .ends_with("01:40  1h      3       followed figs by 10m\n")
  })
}

test "a history neither blames nor clears a zone if the onsets are too close" with scenarios {
  layout = "beans,north\nfigs,north\nmelons,north\n"
  with_layout(layout, () => {
    write_swings([("beans", 60, 4), ("figs", each(60, 62), 4), ("melons", 80, 4)])
    expect ["beans", "figs", "melons"].map(zone => part_of(zone))
      == ["may have started", "may have started", "followed"]

    write_swings([("beans", 60, 4), ("figs", 63, 4), ("melons", 80, 4)])
    expect ["beans", "figs"].map(zone => part_of(zone)) == ["started it", "followed beans by 3m"]
  })
}

test "a history doesn't call a zone that began apart a follower" with scenarios {
  with_layout(two_pipes, () => {
    write_swings([("beans", 60, 4), ("figs", 80, 4), ("melons", 120, 3)])
    expect ["beans", "figs", "melons"].map(zone => part_of(zone))
      == ["started it", "began apart", "followed beans by 1h"]
  })
}

test "a history is just its opening lines if its zone is in no swing" with scenarios {
  with_layout("beans,north\nfigs,north\npeas,north\n", () => {
    // Figs is calm, or only moves first. Peas has no rows.
    write_swings([("beans", 60, 3), ("figs", 40, each(0, 2))])
    zone = each("figs", "peas")
    expect run_command("logs --history {zone}") == CommandResult {
      stdout: """
        Found 0 swings of 3 or more cycles in {zone}, out of 1 in the logs.
        Not checked: peas has no valve rows.

        """,
    }
  })
}

test "a history's zone has to be spelled as in the layout" with scenarios {
  with_logs(() => {
    zone = each("Figs", "fig", "figs ", "north", "")
    expect run_command("logs --history '{zone}'") == CommandResult {
      exit_code: 2,
      stderr: "valveswing: --history: the zone \"{zone}\" isn't in layout.csv\n",
    }
  })
}

test "a history can't be had with the worklist or the cycles" with scenarios {
  with_logs(() => {
    options = each("--worklist", "--list-cycles", "--worklist --list-cycles")
    expect run_command("logs --history figs {options}") == CommandResult {
      exit_code: 2,
      stderr: "valveswing: --history can't be used with --worklist or --list-cycles (see --help)\n",
    }
  })
}
