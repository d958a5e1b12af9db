// Runs the command on swings that miss a cycle, or that a scheduled change comes into.
import math { tau }
import server/scenarios { CommandResult, run_command }
import ../testing/helpers { swings, with_gap }
import ../testing/logs { one_pipe, part_of, valve_rows, with_layout, write_schedule, write_valves }

// Returns a sample for each minute of a valve that swings smoothly about a level, every 40 minutes.
fn sine_samples(
  start: Int,
  cycles: Int,
  amplitude: Int,
  level: fn(Int) -> Int,
) -> List<(Int, Int)> {
  List.filled_by(720, minute => {
    sine = (F64((minute - start).clamp(0, cycles * 40)) / 40.0 * tau).sin()
    (minute, level(minute) + ((sine * F64(amplitude)).round().to_int() else panic("it's small")))
  })
}

test "a follower whose cycles are large and small by turns keeps its period" with scenarios {
  with_layout(one_pipe, () => {
    figs = List.filled_by(10, k => (80 + k * 20, [52, 30, 46, 30][k % 4]))
    write_valves(valve_rows("beans", swings(60, 40, 6)) + valve_rows("figs", figs))
    expect run_command("logs").stdout == """
      Found 1 swing of 3 or more cycles.

      Swing 1: 2027-01-05 01:00 to 04:40, on north
        Likely starter: beans, at least 20m ahead of figs.
        Disturbance in beans: none in the 30m before.
        Sticking in beans: too few temperatures to tell.
        Sticking in figs: too few temperatures to tell.

        zone   role      onset  until  cycles  period  valve   temperature
        beans  started   01:00  04:40  6       40m     30-70%  unknown
        figs   followed  01:20  04:20  3       40m     30-52%  unknown

      """
  })
}

test "a gap in either zone's samples doesn't split their swing" with scenarios {
  with_layout(one_pipe, () => {
    (beans, figs) = (sine_samples(180, 6, 25, _ => 50), sine_samples(200, 6, 25, _ => 50))
    write_valves(valve_rows("beans", with_gap(beans, 235, 265)) + valve_rows("figs", figs))

    expect run_command("logs --history figs").stdout == """
      Found 1 swing of 3 or more cycles in figs, out of 1 in the logs.

        swing  start             length  cycles  part
        1      2027-01-05 03:06  3h53m   6       followed beans by 20m

      """

    write_valves(valve_rows("beans", beans) + valve_rows("figs", with_gap(figs, 255, 285)))

    expect run_command("logs --history figs").stdout.ends_with("5       followed beans by 20m\n")
    expect run_command("logs").stdout.count(" 40m ") == 2
  })
}

test "a change of level in the morning doesn't cut a swing in two" with scenarios {
  with_layout(one_pipe, () => {
    write_schedule("06:00,beans,30\n")
    beans = List.filled_by(10, k => (280 + k * 20, [45, 20, 45, 20, 45, 50, 75, 50, 75, 50][k]))
    write_valves(valve_rows("beans", [(0, 20)] + beans) + valve_rows("figs", swings(300, 40, 5)))
    expect run_command("logs").stdout == """
      Found 1 swing of 3 or more cycles.

      Swing 1: 2027-01-05 04:40 to 08:00, on north
        Likely starter: beans, at least 20m ahead of figs.
        Disturbance in beans: none in the 30m before.
        Sticking in beans: too few temperatures to tell.
        Sticking in figs: too few temperatures to tell.

        zone   role      onset  until  cycles  period  valve   temperature
        beans  started   04:40  07:40  4       40m     20-75%  unknown
        figs   followed  05:00  08:00  5       40m     30-70%  unknown

      """
  })
}

test "a smooth swing that rides up the morning change stays whole" with scenarios {
  with_layout(one_pipe, () => {
    write_schedule("06:00,,30\n")
    write_valves(
      valve_rows("beans", sine_samples(240, 6, 15, t => 30 + (t - 360).clamp(0, 30) * 2 / 3))
        + valve_rows("figs", sine_samples(270, 7, 15, t => 30 + (t - 360).clamp(0, 30) * 2 / 3))
    )

    report = run_command("logs").stdout
    expect report.starts_with("Found 1 swing ") and report.count(" 40m ") == 2
    expect part_of("beans") == "may have started"  // As it is without the change of level.
    write_valves(
      valve_rows("beans", sine_samples(160, 12, 15, t => 30 + (t - 360).clamp(0, 30) * 2 / 3))
    )

    expect run_command("logs").stdout.starts_with("Found 1 swing ")
  })
}

test "a cycle that's over half short isn't a missed one" with scenarios {
  with_layout(one_pipe, () => {
    figs = swings(60, 40, 3) + swings(180, 40, 1, top: 39) + swings(220, 40, 3)
    write_valves(valve_rows("beans", swings(60, 80, 3)) + valve_rows("figs", figs))
    expect run_command("logs --max-period 1h --history figs") == CommandResult {
      stdout: """
        Found 2 swings of 3 or more cycles in figs, out of 2 in the logs.

          swing  start             length  cycles  part
          1      2027-01-05 01:00  1h40m   3       alone
          2      2027-01-05 03:40  1h40m   3       alone

        """,
    }
  })
}
