// Words the full report, which has a heading, a verdict and a table for each swing.
import unicode
import ./clock
import ./criteria { Criteria }
import ./disturbance { Disturbance }
import ./doubts { Doubts }
import ./episodes { Episode }
import ./greenhouse { Greenhouse, Zone, lowest_and_highest }
import ./movers { Mover }
import ./onset { Onset }
import ./page { indent }
import ./selection { Selection }
import ./sticking { Sign }
import ./swings { Role, Swing }
import ./unchecked

fn show_onset(onset: Onset, context: Moment) -> Text {
  latest = clock.show_near(onset.latest, context)
  if onset.may_predate_log { return "{latest} or before the log" }
  if onset.earliest == onset.latest { return latest }
  "{clock.show_near(onset.earliest, context)} to {latest}"
}

fn valve_range(episode: Episode, zone: Zone) -> Text {
  (low, high) = episode.valve_range(zone)
  "{low}-{high}%"
}

fn temperature_range(episode: Episode, zone: Zone) -> Text {
  (low, high) = lowest_and_highest(zone.temperatures_during(episode.span())) else return "unknown"
  "{F64(low).to_fixed(1)} to {F64(high).to_fixed(1)} °C"
}

table show_role(role: Role) -> Str {
  :alone            => "alone"
  :started          => "started"
  :may_have_started => "may have started"
  :began_apart      => "began apart"
  :followed         => "followed"
}

// Returns "a", "a and b" or "a, b and c".
fn show_names(names: [Text]) -> Text {
  if names.size < 2 { return names.join("") }
  "{names[..names.size - 1].join(", ")} and {names[names.size - 1]}"
}

fn episode_table(swing: Swing, greenhouse: Greenhouse) -> Text {
  start = swing.span().start
  var rows: List<List<Text>> = [
    ["zone", "role", "onset", "until", "cycles", "period", "valve", "temperature"],
  ]
  for episode in swing.episodes {
    zone = greenhouse.zones[episode.zone]
    rows.push([
      zone.name,
      show_role(swing.role(zone.name)),
      show_onset(episode.onset, start),
      clock.show_near(episode.span().end, start),
      "{episode.cycles.size}",
      clock.show_length(episode.rhythm.period),
      valve_range(episode, zone),
      temperature_range(episode, zone),
    ])
  }

  unicode.format_table(rows, [])
}

fn verdict(swing: Swing) -> Text {
  [starter] = swing.suspects
    else return "No starter named: the onsets of {show_names(swing.suspects)} are too close to order."

  lead = swing.lead else return "Likely starter: {starter}. No other zone followed."
  "Likely starter: {starter}, at least {clock.show_length(lead.length)} ahead of {lead.over}."
}

fn unchecked_lines(swing: Swing, greenhouse: Greenhouse) -> List<Text> {
  start = swing.span().start
  unchecked.gaps(swing, greenhouse).map(gap => {
    (from, to) = (clock.show_near(gap.missed.start, start), clock.show_near(gap.missed.end, start))
    "Not checked: {gap.zone} has no valve rows from {from} to {to}."
  })
}

fn show_doubt(is_doubtful: Bool) -> Str {
  if is_doubtful { " (maybe after the swing began)" } else { "" }
}

fn disturbance_line(found: Disturbance, zone: Zone, swing: Swing, criteria: Criteria) -> Text {
  Doubts { about_event, about_change } = doubts.find(found, zone, swing, criteria.lookback)
  var causes = List<Text>()
  if found.event is some(event) {
    time = clock.show_near(event.at, swing.span().start)
    causes.push("{event.device.name} {event.action} at {time}{show_doubt(about_event)}")
  }

  if found.is_after_scheduled_change { causes.push("a scheduled change{show_doubt(about_change)}") }

  if causes.is_empty() {
    causes.push("none in the {clock.show_length(criteria.lookback)} before")
  }

  "Disturbance in {found.zone}: {show_names(causes)}."
}

fn show_sign(sign: Sign, cycles: Int) -> Text {
  match sign {
    :jumps(count) => "it sat still and then jumped in {count} of {cycles} cycles"
    :has_no_effect(count) => "the temperature didn't follow it in {count} of {cycles} cycles"
  }
}

fn sticking_lines(swing: Swing, greenhouse: Greenhouse, criteria: Criteria) -> List<Text> {
  var lines = List<Text>()
  for episode in swing.episodes {
    zone = greenhouse.zones[episode.zone]
    signs = sticking.signs(zone, episode, criteria.min_swing) else {
      lines.push_unique("Sticking in {zone.name}: too few temperatures to tell.")
      continue
    }

    for sign in signs {
      lines.push("Valve in {zone.name} may be sticking: {show_sign(sign, episode.cycles.size)}.")
    }
  }

  if lines.is_empty() { ["No sign of a sticking valve."] } else { lines }
}

fn cycle_table(swing: Swing, greenhouse: Greenhouse) -> Text {
  start = swing.span().start
  var rows: List<List<Text>> = [["zone", "cycle", "from", "to", "valve"]]
  for episode in swing.episodes {
    readings = greenhouse.zones[episode.zone].valve.readings
    for index, cycle in episode.cycles {
      peak = readings[cycle.peak].position.to_int(:half_up)
      rows.push([
        episode.zone,
        "{index + 1}",
        clock.show_near(cycle.span.start, start),
        clock.show_near(cycle.span.end, start),
        if cycle.side is :open { "opened to {peak}%" } else { "closed to {peak}%" },
      ])
    }
  }

  unicode.format_table(rows, [])
}

fn describe(
  number: Int,
  swing: Swing,
  moved_first: [Mover],
  greenhouse: Greenhouse,
  criteria: Criteria,
) -> Text {
  span = swing.span()
  supplies = swing.shared_supplies(greenhouse)
  pipes = if supplies.is_empty() { "" } else { ", on {show_names(supplies)}" }
  var lines: List<Text> = [verdict(swing)]
  for zone in swing.began_apart {
    lines.push("Began apart: {zone}, before the swing could reach its pipes.")
  }

  for mover in moved_first {
    time = clock.show_near(mover.by, span.start)
    lines.push("Moved first: {mover.zone} at {time}, with too few cycles for an episode.")
  }

  lines.append(unchecked_lines(swing, greenhouse))
  for found in swing.disturbances {
    lines.push(disturbance_line(found, greenhouse.zones[found.zone], swing, criteria))
  }

  lines.append(sticking_lines(swing, greenhouse, criteria))
  lines.push("\n{episode_table(swing, greenhouse)}")
  "Swing {number}: {clock.show(span.start)} to {clock.show_near(span.end, span.start)}{pipes}\n"
    + indent(lines.join("\n"))
}

pub fn write(
  found: [Swing],
  greenhouse: Greenhouse,
  criteria: Criteria,
  list_cycles: Bool,
  counted: Selection = Selection {},
) -> Text {
  var text = page.opening(found, greenhouse, criteria, counted)
  moved_first = movers.find(found, greenhouse, criteria)
  for index in counted.pick(found) {
    swing = found[index]
    text.add("\n{describe(index + 1, swing, moved_first[index], greenhouse, criteria)}")
    if list_cycles { text.add("\n{indent(cycle_table(swing, greenhouse))}") }
  }

  text
}
