// Runs the command, to see which zones it says moved first.
import server/scenarios { CommandResult, run_command }
import ../testing/helpers { swings }
import ../testing/logs {
  one_pipe, two_pipes, valve_rows, with_layout, with_logs, write_swings, write_valves,
}

const figs_alone = """
  Found 1 swing of 3 or more cycles.

  Swing 1: 2027-01-05 01:20 to 03:40
    Likely starter: figs. No other zone followed.
    Disturbance in figs: none in the 30m before.
    Sticking in figs: too few temperatures to tell.

    zone  role   onset  until  cycles  period  valve   temperature
    figs  alone  01:20  03:40  4       40m     30-70%  unknown

  """

test "a zone that moved first is mentioned, though it had too few cycles" with scenarios {
  with_layout(one_pipe, () => {
    write_swings([("beans", 60, 2), ("figs", 80, 4)])
    line = "  Moved first: beans at 01:00, with too few cycles for an episode.\n"
    expect run_command("logs").stdout == figs_alone.replace("followed.\n", "followed.\n{line}")
  })
}

test "a zone on another pipe, one that's too close and a single cycle aren't" with scenarios {
  with_layout("beans,south\nfigs,north\nmelons,north\npeppers,north\n", () => {
    write_swings([("beans", 60, 2), ("figs", 80, 4), ("melons", 78, 2), ("peppers", 60, 1)])

    expect run_command("logs").stdout == figs_alone
  })
}

test "first movers come by time and name, after those that began apart" with scenarios {
  layout = "{two_pipes}sage,north\nmint,north\nkale,north\ndill,south\nleeks,north\n"
  with_layout(layout, () => {
    // Dill is only linked to figs, which is no suspect. The log of leeks begins late.
    swinging: List<(Str, Int, Int)> = [
      ("beans", 1450, 4),
      ("figs", 1460, 4),
      ("melons", 1500, 4),
      ("sage", 1430, 2),
      ("mint", 1445, 3),
      ("kale", 1445, 2),
      ("dill", 1430, 2),
    ]

    rows = swinging.map(((zone, start, count)) => valve_rows(zone, swings(start, 40, count)))
    write_valves(rows.join("") + "2027-01-06 02:00,leeks,30\n")
    expect run_command("logs --cycles 4").stdout.contains("""
      Likely starter: beans, at least 10m ahead of figs.
        Began apart: figs, before the swing could reach its pipes.
        Moved first: sage at 2027-01-05 23:50, with too few cycles for an episode.
        Moved first: kale at 00:05, with too few cycles for an episode.
        Moved first: mint at 00:05, with too few cycles for an episode.
        Not checked: leeks has no valve rows from 00:10 to 02:00.
      """)
  })
}

test "a zone that moved first twice is mentioned once, with the earlier time" with scenarios {
  with_logs(() => {
    // Basil breaks its rhythm. Its two runs have onsets that end at 01:40 and 02:20.
    first_run = [(100, 70), (110, 30), (120, 70), (130, 15), (140, 70), (146, 30)]
    write_valves(
      valve_rows("basil", first_run + swings(149, 20, 3)) + valve_rows("figs", swings(145, 20, 6))
    )

    expect run_command("logs --cycles 2").stdout.count("  basil  started ") == 2
    report = run_command("logs --cycles 6").stdout
    expect report.count("basil") == 1 and report.contains("Moved first: basil at 01:40,")
  })
}

test "a starter that a missed cycle leaves with too few only moved first" with scenarios {
  with_layout(one_pipe, () => {
    beans = swings(60, 40, 1) + swings(100, 40, 1, top: 45) + swings(140, 40, 1)
    write_valves(valve_rows("beans", beans) + valve_rows("figs", swings(80, 40, 4)))
    expect run_command("logs") == CommandResult {
      stdout: """
        Found 1 swing of 3 or more cycles.

        Swing 1: 2027-01-05 01:20 to 03:40
          Likely starter: figs. No other zone followed.
          Moved first: beans at 01:00, with too few cycles for an episode.
          Disturbance in figs: none in the 30m before.
          Sticking in figs: too few temperatures to tell.

          zone  role   onset  until  cycles  period  valve   temperature
          figs  alone  01:20  03:40  4       40m     30-70%  unknown

        """,
    }
  })
}
