// Runs the command, to see which valves it says may be sticking.
import server/scenarios { run_command }
import ../clock
import ../testing/helpers { at, swings }
import ../testing/logs {
  csv_rows, valve_rows, warming, with_layout, with_logs, write_temperatures, write_valves,
}

// Writes four hours of samples from beans, 5 minutes apart. From 01:05, it goes four times through
// these positions and temperatures.
fn write_samples(cycle: [(Int, F64)]) {
  samples = List.filled_by(49, k => {
    if 13 <= k < 13 + 4 * cycle.size { cycle[(k - 13) % cycle.size] } else { (50, 18.0) }
  })

  write_valves(csv_rows("beans", List.filled_by(samples.size, k => (k * 5, samples[k].0))))
  write_temperatures("beans", 0, 240, 5, samples.map(sample => sample.1))
}

test "a valve that has no effect is reported" with scenarios {
  with_logs(() => {
    write_temperatures("figs", 0, 199, 1, [18.0])
    expect run_command("logs").stdout
      .contains("figs may be sticking: the temperature didn't follow it in 3 of 3 cycles.\n")
  })
}

test "signs of sticking are counted by cycle" with scenarios {
  with_logs(() => {
    // The valve makes four cycles, and the temperature follows the first two. So it still drifts in
    // the rest before the third.
    tenths = List.filled_by(200, minute => {
      180 + if 100 <= minute < 140 { 10 - (minute % 20 - 10).abs() } else { 0 }
    })

    write_temperatures("figs", 0, 199, 1, tenths.map(tenth => F64(tenth) / 10.0))
    write_valves(valve_rows("figs", swings(100, 20, 4)))
    expect run_command("logs").stdout.contains("""
      Valve in figs may be sticking: it sat still and then jumped in 3 of 4 cycles.
        Valve in figs may be sticking: the temperature didn't follow it in 2 of 4 cycles.
      """)

    write_valves(valve_rows("figs", [100, 120, 140].flat_map(t => [(t, 100), (t + 10, 0)])))
    expect run_command("logs").stdout.contains("\n  No sign of a sticking valve.\n")
  })
}

test "a smooth valve that's sampled four times a period isn't sticking" with scenarios {
  with_layout("beans,north\n", () => {
    write_samples([(71, 17.5), (71, 18.5), (29, 18.5), (29, 17.5)])
    expect run_command("logs").stdout == """
      Found 1 swing of 3 or more cycles.

      Swing 1: 2027-01-05 01:05 to 02:15
        Likely starter: beans. No other zone followed.
        Disturbance in beans: none in the 30m before.
        No sign of a sticking valve.

        zone   role   onset           until  cycles  period  valve   temperature
        beans  alone  01:00 to 01:05  02:15  4       20m     29-71%  17.5 to 18.5 °C

      """
  })
}

test "three samples are enough to show a rest" with scenarios {
  with_layout("beans,north\n", () => {
    write_samples([(71, 17.5), (71, 18.0), (71, 18.5), (29, 18.5), (29, 18.0), (29, 17.5)])
    expect run_command("logs").stdout == """
      Found 1 swing of 3 or more cycles.

      Swing 1: 2027-01-05 01:05 to 02:50
        Likely starter: beans. No other zone followed.
        Disturbance in beans: none in the 30m before.
        Valve in beans may be sticking: it sat still and then jumped in 4 of 4 cycles.

        zone   role   onset           until  cycles  period  valve   temperature
        beans  alone  01:00 to 01:05  02:50  4       30m     29-71%  17.5 to 18.5 °C

      """
  })
}

test "a jump may take several rows" with scenarios {
  with_layout("figs,north\n", () => {
    write_temperatures("figs", 180, 420, 5, warming)
    rows = List.filled_by(48, k => {
      time = at(180 + k / 4 * 20) + k % 4 * 10s
      "{clock.show(time)},figs,{[40, 50, 60, 70, 60, 50, 40, 30][k % 8]}\n"
    })

    write_valves(valve_rows("figs", []) + rows.join(""))
    expect run_command("logs").stdout == """
      Found 1 swing of 3 or more cycles.

      Swing 1: 2027-01-05 03:00:10 to 06:40:10
        Likely starter: figs. No other zone followed.
        Disturbance in figs: none in the 30m before.
        Valve in figs may be sticking: it sat still and then jumped in 6 of 6 cycles.

        zone  role   onset              until     cycles  period  valve   temperature
        figs  alone  02:59 to 03:00:10  06:40:10  6       40m     30-70%  17.0 to 19.0 °C

      """

    cycle = [40] + List.filled(19, 70) + [60] + List.filled(19, 30)
    samples = List.filled_by(240, k => (180 + k, cycle[k % 40]))
    write_valves(valve_rows("figs", samples))
    expect run_command("logs").stdout.contains("jumped in 6 of 6 cycles")
  })
}
