// Runs the command, to see whom it names as a starter, a follower or a zone that began apart.
import server/scenarios { CommandResult, run_command }
import ../testing/helpers { swings }
import ../testing/logs {
  one_pipe, two_pipes, valve_rows, with_layout, with_logs, write_swings, write_valves,
  write_vent_openings,
}

test "a zone that swings by itself is its own starter" with scenarios {
  with_logs(() => {
    expect run_command("logs") == CommandResult {
      stdout: """
        Found 1 swing of 3 or more cycles.

        Swing 1: 2027-01-05 01:40 to 02:30
          Likely starter: figs. No other zone followed.
          Disturbance in figs: vent opened at 01:32.
          Sticking in figs: too few temperatures to tell.

          zone  role   onset  until  cycles  period  valve   temperature
          figs  alone  01:40  02:30  3       20m     30-70%  unknown

        """,
    }
  })
}

test "the starter is told from its follower" with scenarios {
  with_logs(() => {
    write_valves(valve_rows("basil", swings(107, 22, 4)) + valve_rows("figs", swings(100, 20, 3)))
    expect run_command("logs").stdout == """
      Found 1 swing of 3 or more cycles.

      Swing 1: 2027-01-05 01:40 to 03:04, on north
        Likely starter: figs, at least 7m ahead of basil.
        Disturbance in figs: vent opened at 01:32.
        Sticking in figs: too few temperatures to tell.
        Sticking in basil: too few temperatures to tell.

        zone   role      onset  until  cycles  period  valve   temperature
        figs   started   01:40  02:30  3       20m     30-70%  unknown
        basil  followed  01:47  03:04  4       22m     30-70%  unknown

      """

    expect run_command("logs --tolerance 9").stdout.starts_with("Found 2 swings")
    expect run_command("logs --too-close 7m").stdout.contains("No starter named")
  })
}

test "the lead is over the follower that may have begun soonest" with scenarios {
  with_layout("basil,north\nfigs,north\nmint,north\n", () => {
    // Basil is the first follower to swing fully, but mint had a small cycle before that.
    write_valves(
      valve_rows("figs", swings(100, 20, 4))
        + valve_rows("basil", swings(120, 20, 3))
        + valve_rows("mint", [(110, 42), (120, 30)] + swings(130, 20, 3))
    )

    expect run_command("logs").stdout.contains("Likely starter: figs, at least 5m ahead of mint.\n")
  })
}

test "no starter is named if the onsets are too close" with scenarios {
  with_logs(() => {
    write_valves(valve_rows("basil", swings(1401, 20, 3)) + valve_rows("figs", swings(1400, 20, 3)))
    expect run_command("logs").stdout == """
      Found 1 swing of 3 or more cycles.

      Swing 1: 2027-01-05 23:20 to 2027-01-06 00:11, on north
        No starter named: the onsets of figs and basil are too close to order.
        Disturbance in figs: none in the 30m before.
        Disturbance in basil: none in the 30m before.
        Sticking in figs: too few temperatures to tell.
        Sticking in basil: too few temperatures to tell.

        zone   role              onset  until             cycles  period  valve   temperature
        figs   may have started  23:20  2027-01-06 00:10  3       20m     30-70%  unknown
        basil  may have started  23:21  2027-01-06 00:11  3       20m     30-70%  unknown

      """
  })
}

test "several swings are reported in order, each with all of its suspects" with scenarios {
  layout = "basil,north\nfigs,north\nfigs,east\nmint,north\nsage,north\nkale,south\n"
  with_layout(layout, () => {
    // Figs pauses and resumes, and mint has a small cycle first. Kale's swing is within theirs.
    write_valves(
      valve_rows("figs", swings(1300, 20, 4) + swings(1400, 20, 4))
        + valve_rows("basil", swings(1301, 20, 10))
        + valve_rows("mint", [(1290, 42), (1300, 30)] + swings(1310, 20, 4))
        + valve_rows("sage", swings(1330, 20, 4))
        + valve_rows("kale", swings(1305, 10, 4))
    )

    write_vent_openings([(1295, "mint")])
    expect run_command("logs --cycles 4").stdout == """
      Found 2 swings of 4 or more cycles.

      Swing 1: 2027-01-05 21:40 to 2027-01-06 00:51, on north
        No starter named: the onsets of figs, basil and mint are too close to order.
        Disturbance in figs: none in the 30m before.
        Disturbance in basil: none in the 30m before.
        Disturbance in mint: vent opened at 21:35 (maybe after the swing began).
        Sticking in figs: too few temperatures to tell.
        Sticking in basil: too few temperatures to tell.
        Sticking in mint: too few temperatures to tell.
        Sticking in sage: too few temperatures to tell.

        zone   role              onset           until             cycles  period  valve   temperature
        figs   may have started  21:40           22:50             4       20m     30-70%  unknown
        basil  may have started  21:41           2027-01-06 00:51  10      20m     30-70%  unknown
        mint   may have started  21:25 to 21:50  23:00             4       20m     30-70%  unknown
        sage   followed          22:10           23:20             4       20m     30-70%  unknown
        figs   may have started  21:40 to 23:20  2027-01-06 00:30  4       20m     30-70%  unknown

      Swing 2: 2027-01-05 21:45 to 22:20
        Likely starter: kale. No other zone followed.
        Disturbance in kale: none in the 30m before.
        Sticking in kale: too few temperatures to tell.

        zone  role   onset  until  cycles  period  valve   temperature
        kale  alone  21:45  22:20  4       10m     30-70%  unknown

      """
  })
}

test "no starter is named if the swing was under way when the log began" with scenarios {
  with_logs(() => {
    write_valves(valve_rows("basil", swings(9, 20, 3)) + valve_rows("figs", swings(1, 20, 3)))
    report = run_command("logs").stdout
    expect report.contains("No starter named") and report.contains("00:09 or before the log")
  })
}

test "a starter that opens slowly and drops shut isn't a follower" with scenarios {
  with_layout(one_pipe, () => {
    beans = List.filled_by(721, t => (t, if 240 <= t < 640 { (t - 240) % 100 } else { 0 }))
    figs =
      List.filled_by(721, t => (t, if 265 <= t < 665 and (t - 265) % 100 < 50 { 70 } else { 30 }))
    write_valves(valve_rows("beans", beans) + valve_rows("figs", figs))
    expect run_command("logs --history figs").stdout == """
      Found 1 swing of 3 or more cycles in figs, out of 1 in the logs.

        swing  start             length  cycles  part
        1      2027-01-05 04:20  6h20m   4       followed beans by 5m

      """

    expect run_command("logs").stdout.contains("beans  started   03:59 to 04:20")
  })
}

test "a zone isn't cleared by one that couldn't have reached it" with scenarios {
  with_layout("{two_pipes}peppers,south\n", () => {
    write_swings([("beans", 60, 4), ("figs", 80, 4), ("peppers", 90, 4), ("melons", 120, 3)])

    expect run_command("logs").stdout == """
      Found 1 swing of 3 or more cycles.

      Swing 1: 2027-01-05 01:00 to 03:50, on north and south
        Likely starter: beans, at least 20m ahead of figs.
        Began apart: figs, before the swing could reach its pipes.
        Disturbance in beans: none in the 30m before.
        Sticking in beans: too few temperatures to tell.
        Sticking in figs: too few temperatures to tell.
        Sticking in peppers: too few temperatures to tell.
        Sticking in melons: too few temperatures to tell.

        zone     role         onset  until  cycles  period  valve   temperature
        beans    started      01:00  03:20  4       40m     30-70%  unknown
        figs     began apart  01:20  03:40  4       40m     30-70%  unknown
        peppers  followed     01:30  03:50  4       40m     30-70%  unknown
        melons   followed     02:00  03:40  3       40m     30-70%  unknown

      """
  })
}

test "a swing can pass through a zone that isn't clearly later" with scenarios {
  with_layout(two_pipes, () => {
    write_swings([("beans", 60, 4), ("figs", 78, 4), ("melons", 80, 4)])
    expect run_command("logs").stdout == """
      Found 1 swing of 3 or more cycles.

      Swing 1: 2027-01-05 01:00 to 03:40, on north and south
        Likely starter: beans, at least 18m ahead of figs.
        Disturbance in beans: none in the 30m before.
        Sticking in beans: too few temperatures to tell.
        Sticking in figs: too few temperatures to tell.
        Sticking in melons: too few temperatures to tell.

        zone    role      onset  until  cycles  period  valve   temperature
        beans   started   01:00  03:20  4       40m     30-70%  unknown
        figs    followed  01:18  03:38  4       40m     30-70%  unknown
        melons  followed  01:20  03:40  4       40m     30-70%  unknown

      """

    expect run_command("logs --too-close 119s").stdout.contains("Began apart: figs,")
  })
}

test "zones that began apart together are each listed once, in the table's order" with scenarios {
  with_layout("{two_pipes}sage,south\n", () => {
    write_valves(
      valve_rows("beans", swings(60, 20, 10))
        + valve_rows("sage", swings(80, 20, 3) + swings(200, 20, 3))
        + valve_rows("figs", swings(82, 20, 4))
        + valve_rows("melons", swings(120, 20, 7))
    )

    report = run_command("logs").stdout
    expect report.count("sage    began apart") == 2
    expect report.contains("""
      ahead of sage.
        Began apart: sage, before the swing could reach its pipes.
        Began apart: figs, before the swing could reach its pipes.
        Disturbance in beans:
      """)
  })
}

test "each step of a route is judged by itself" with scenarios {
  // Beans are on north, and figs on south. Melons and kale carry the swing across, through west.
  layout = "beans,north\nmelons,north\nmelons,west\nkale,west\nkale,south\nfigs,south\n"
  with_layout(layout, () => {
    ends: List<(Str, Int, Int)> = [("beans", 60, 4), ("figs", 80, 4)]
    write_swings(ends + [("melons", 84, 4), ("kale", 82, 4)])
    expect run_command("logs").stdout.count(" followed ") == 3

    write_swings(ends + [("melons", 85, 4), ("kale", 82, 4)])
    expect run_command("logs").stdout.count("Began apart") == 2
  })
}

test "looser thresholds link a short, narrow swing to a slower one" with scenarios {
  with_layout(one_pipe, () => {
    write_valves(
      valve_rows("beans", swings(60, 40, 2, top: 40))
        + valve_rows("figs", swings(80, 60, 2, top: 45))
    )
    expect run_command("logs --cycles 2 --min-swing 10 --tolerance 50") == CommandResult {
      stdout: """
        Found 1 swing of 2 or more cycles.

        Swing 1: 2027-01-05 01:00 to 02:50, on north
          Likely starter: beans, at least 20m ahead of figs.
          Disturbance in beans: none in the 30m before.
          Sticking in beans: too few temperatures to tell.
          Sticking in figs: too few temperatures to tell.

          zone   role      onset  until  cycles  period  valve   temperature
          beans  started   01:00  02:00  2       40m     30-40%  unknown
          figs   followed  01:20  02:50  2       1h      30-45%  unknown

        """,
    }
  })
}
