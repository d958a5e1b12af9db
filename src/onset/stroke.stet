// Times an episode's first stroke.
part of onset

data Stroke {
  start: Moment,
  end: Moment,           // When it had gone a whole swing.
  hidden_start: Moment,  // When it began, if that was with moves too small for the log to show.
}

// How long the valve takes over its strokes once it's swinging. That tells a slow first stroke from
// a drift that came before it.
data Gait {
  lead_in: Duration,    // From leaving its rest to the start of the cycle's span.
  per_swing: Duration,  // To go `min_swing`, at the pace that it sets off with.
}

// Goes by the quickest of these cycles, since a change of level can make a stroke look slow.
fn Gait.new(log: Log, cycles: [Cycle], min_swing: Travel) -> Gait {
  gaits = cycles.map(cycle => {
    rows = log.readings[cycle.turn..=cycle.peak]
    travels = rows.map(reading => cycle.side.travel(rows[0].position, reading.position))
    (still, whole) = stroke_rows(travels, min_swing)
    shown = rows[still + 1].at
    distance = travels[whole] - travels[still + 1]
    per_swing = if distance == 0 {
      0s
    } else {
      (rows[whole].at - shown) * min_swing.units / distance.units
    }

    Gait { lead_in: cycle.span.start - shown, per_swing }
  })

  gaits.min_by(gait => gait.lead_in) else panic("an episode has a second cycle")
}

// Returns how long before its cycle's span a stroke can have been this far short of it. The first
// stroke may be wider than the later ones, and a little slower.
fn Gait.time_for(self, distance: Percent, min_swing: Travel) -> Duration {
  max(@lead_in, @per_swing * distance.units / min_swing.units) * 5 / 4
}

// Takes how far a stroke had gone at each row. Returns the last row at which it looked like noise,
// and the first at which it had gone a whole swing.
fn stroke_rows(travels: [Percent], min_swing: Travel) -> (Int, Int) {
  whole = travels.find_where(travel => travel >= min_swing) else panic("the peak is a swing away")
  still = travels[..whole].find_last_where(travel => travel * 4 < min_swing)
    else panic("the stroke starts from rest")
  (still, whole)
}

// Times the cycle's first stroke. The cycle's own span won't do, since a wide stroke is mostly over
// by the time that begins.
fn time_stroke(
  log: Log,
  schedule: Schedule,
  cycle: Cycle,
  gait: Gait,
  period: Duration,
  min_swing: Travel,
) -> Stroke {
  readings = log.readings
  var from = cycle.before
  for row in reverse 1..=cycle.before {
    since = Span { start: log.move_began(row), end: cycle.span.start }
    distance = cycle.side.travel(readings[row].position, readings[cycle.before].position)
    if since.length() > max(period / 2, gait.time_for(distance, min_swing))
        or schedule.touches(since) {
      break
    }

    if cycle.side.travel(readings[row - 1].position, readings[from].position) > 0 { from = row - 1 }
  }

  rest = readings[from].position
  travels = readings[from..=cycle.peak].map(reading => cycle.side.travel(rest, reading.position))
  (still, whole) = stroke_rows(travels, min_swing)

  // A gradual stroke's first quarter can't be told from noise, so it's assumed to have had the same
  // pace as the other three.
  end = readings[from + whole].at
  shown = readings[from + still + 1].at
  start = log.move_began(from + still + 1) - ((end - shown) / 3).round_up(1m)

  // A log that leaves out small moves may not show the stroke until it's up to half done. In a
  // sampled one, what looks like a jump may have been under way at the sample before.
  near_rest = readings[from + still].at
  hidden_start = if not log.is_sampled {
    min(start, shown - (end - shown))
  } else if shown == end and travels[still] > 0 {
    near_rest - ((end - near_rest) / 3).round_up(1m)
  } else {
    start
  }

  Stroke { start, end, hidden_start }
}

// Times the first stroke of an episode that has these cycles.
fn first_stroke(zone: Zone, cycles: [Cycle], period: Duration, min_swing: Travel) -> Stroke {
  gait = Gait(zone.valve, cycles[1..].first_items(2), min_swing)
  stroke = time_stroke(zone.valve, zone.schedule, cycles[0], gait, period, min_swing)
  just_before = Span { start: stroke.start - period / 5, end: stroke.start }
  if not zone.schedule.touches(just_before) { return stroke }

  // A stroke that runs straight on from a scheduled change may have begun during it.
  unscheduled = time_stroke(zone.valve, Schedule {}, cycles[0], gait, period, min_swing)
  Stroke { ..stroke, hidden_start: min(stroke.hidden_start, unscheduled.hidden_start) }
}
