// Words the findings for the grower.
import unicode
import ./clock { Span }
import ./clues { Clue }
import ./criteria { Criteria }
import ./disturbance { Disturbance }
import ./episodes { Episode }
import ./greenhouse { Greenhouse, Zone }
import ./history { Part }
import ./marks { Reason }
import ./movers { Mover }
import ./onset { Onset }
import ./selection { Selection }
import ./sticking { Sign }
import ./swings { Role, Swing }
import ./unchecked
import ./worklist { Row }

fn show_onset(onset: Onset, context: Moment) -> Text {
  latest = clock.show_near(onset.latest, context)
  if onset.may_predate_log { return "{latest} or before the log" }
  if onset.earliest == onset.latest { return latest }
  "{clock.show_near(onset.earliest, context)} to {latest}"
}

fn valve_range(episode: Episode, zone: Zone) -> Text {
  (low, high) = episode.valve_range(zone)
  "{low}-{high}%"
}

fn temperature_range(episode: Episode, zone: Zone) -> Text {
  temperatures = zone.temperatures_in(episode.span())
  (some(low), some(high)) = (temperatures.min(), temperatures.max()) else return "unknown"
  "{F64(low).to_fixed(1)} to {F64(high).to_fixed(1)} °C"
}

table show_role(role: Role) -> Str {
  :alone            => "alone"
  :started          => "started"
  :may_have_started => "may have started"
  :began_apart      => "began apart"
  :followed         => "followed"
}

// Returns "a", "a and b" or "a, b and c".
fn show_names(names: [Text]) -> Text {
  if names.size < 2 { return names.join("") }
  "{names[..names.size - 1].join(", ")} and {names[names.size - 1]}"
}

fn episode_table(swing: Swing, greenhouse: Greenhouse) -> Text {
  start = swing.span().start
  var rows: List<List<Text>> = [
    ["zone", "role", "onset", "until", "cycles", "period", "valve", "temperature"],
  ]
  for episode in swing.episodes {
    zone = greenhouse.zones[episode.zone]
    rows.push([
      zone.name,
      show_role(swing.role(zone.name)),
      show_onset(episode.onset, start),
      clock.show_near(episode.span().end, start),
      "{episode.cycles.size}",
      clock.show_length(episode.rhythm.period),
      valve_range(episode, zone),
      temperature_range(episode, zone),
    ])
  }

  unicode.format_table(rows, [])
}

fn verdict(swing: Swing) -> Text {
  [starter] = swing.suspects
    else return "No starter named: the onsets of {show_names(swing.suspects)} are too close to order."

  lead = swing.lead else return "Likely starter: {starter}. No other zone followed."
  "Likely starter: {starter}, at least {clock.show_length(lead.length)} ahead of {lead.over}."
}

fn unchecked_lines(swing: Swing, greenhouse: Greenhouse) -> List<Text> {
  start = swing.span().start
  unchecked.gaps(swing, greenhouse).map(gap => {
    (from, to) = (clock.show_near(gap.missed.start, start), clock.show_near(gap.missed.end, start))
    "Not checked: {gap.zone} has no valve rows from {from} to {to}."
  })
}

// An onset is a range, so what falls within it may have been the swing's effect and not its cause.
fn show_doubt(came_first: Bool) -> Str {
  if came_first { "" } else { " (maybe after the swing began)" }
}

fn disturbance_line(found: Disturbance, zone: Zone, swing: Swing, criteria: Criteria) -> Text {
  earliest = swing.earliest()
  var causes = List<Text>()
  if found.event is some(event) {
    time = clock.show_near(event.at, swing.span().start)
    came_first = earliest is some(start) and event.at <= start
    causes.push("{event.device.name} {event.action} at {time}{show_doubt(came_first)}")
  }

  if found.is_after_scheduled_change {
    came_first =
      earliest is some(end) and zone.schedule.touches(Span { start: end - criteria.lookback, end })
    causes.push("a scheduled change{show_doubt(came_first)}")
  }

  if causes.is_empty() {
    causes.push("none in the {clock.show_length(criteria.lookback)} before")
  }

  "Disturbance in {found.zone}: {show_names(causes)}."
}

fn show_sign(sign: Sign, cycles: Int) -> Text {
  match sign {
    :jumps(count) => "it sat still and then jumped in {count} of {cycles} cycles"
    :has_no_effect(count) => "the temperature didn't follow it in {count} of {cycles} cycles"
  }
}

fn sticking_lines(swing: Swing, greenhouse: Greenhouse, criteria: Criteria) -> List<Text> {
  var lines = List<Text>()
  for episode in swing.episodes {
    zone = greenhouse.zones[episode.zone]
    signs = sticking.signs(zone, episode, criteria.min_swing) else {
      lines.push_unique("Sticking in {zone.name}: too few temperatures to tell.")
      continue
    }

    for sign in signs {
      lines.push("Valve in {zone.name} may be sticking: {show_sign(sign, episode.cycles.size)}.")
    }
  }

  if lines.is_empty() { ["No sign of a sticking valve."] } else { lines }
}

fn cycle_table(swing: Swing, greenhouse: Greenhouse) -> Text {
  start = swing.span().start
  var rows: List<List<Text>> = [["zone", "cycle", "from", "to", "valve"]]
  for episode in swing.episodes {
    readings = greenhouse.zones[episode.zone].valve.readings
    for index, cycle in episode.cycles {
      peak = readings[cycle.peak].position.to_int(:half_up)
      rows.push([
        episode.zone,
        "{index + 1}",
        clock.show_near(cycle.span.start, start),
        clock.show_near(cycle.span.end, start),
        if cycle.side is :open { "opened to {peak}%" } else { "closed to {peak}%" },
      ])
    }
  }

  unicode.format_table(rows, [])
}

fn indent(text: Str) -> Text {
  text.lines().map(line => if line.is_empty() { "\n" } else { "  {line}\n" }).join("")
}

fn describe(
  number: Int,
  swing: Swing,
  moved_first: [Mover],
  greenhouse: Greenhouse,
  criteria: Criteria,
) -> Text {
  span = swing.span()
  pipes = if swing.supplies.is_empty() { "" } else { ", on {show_names(swing.supplies)}" }
  var lines: List<Text> = [verdict(swing)]
  for zone in swing.began_apart {
    lines.push("Began apart: {zone}, before the swing could reach its pipes.")
  }

  for mover in moved_first {
    time = clock.show_near(mover.by, span.start)
    lines.push("Moved first: {mover.zone} at {time}, with too few cycles for an episode.")
  }

  lines.append(unchecked_lines(swing, greenhouse))
  for found in swing.disturbances {
    lines.push(disturbance_line(found, greenhouse.zones[found.zone], swing, criteria))
  }

  lines.append(sticking_lines(swing, greenhouse, criteria))
  lines.push("\n{episode_table(swing, greenhouse)}")
  "Swing {number}: {clock.show(span.start)} to {clock.show_near(span.end, span.start)}{pipes}\n"
    + indent(lines.join("\n"))
}

fn opening(found: [Swing], greenhouse: Greenhouse, criteria: Criteria, counted: Selection) -> Text {
  count = counted.pick(found).size.with_noun("swing", "swings")
  var text = "Found {count} of {criteria.cycles} or more cycles"
  if counted.zone is some(zone) { text.add(" in {zone}") }
  if counted.is_narrowed() { text.add(", out of {found.size.with_commas()} in the logs") }

  text.add(".\n")

  // A zone that we can't see could be the real starter.
  for name, zone in greenhouse.zones {
    if zone.valve.readings.is_empty() { text.add("Not checked: {name} has no valve rows.\n") }
  }

  text
}

pub fn write(
  found: [Swing],
  greenhouse: Greenhouse,
  criteria: Criteria,
  list_cycles: Bool,
  counted: Selection = Selection {},
) -> Text {
  var text = opening(found, greenhouse, criteria, counted)
  moved_first = movers.find(found, greenhouse, criteria)
  for index in counted.pick(found) {
    swing = found[index]
    text.add("\n{describe(index + 1, swing, moved_first[index], greenhouse, criteria)}")
    if list_cycles { text.add("\n{indent(cycle_table(swing, greenhouse))}") }
  }

  text
}

// Sums up the swings' own warnings, for the top of a page that doesn't show those swings in full.
fn warnings(found: [Swing], greenhouse: Greenhouse, counted: Selection) -> Text {
  var text = ""
  for warning in unchecked.tally(found, greenhouse, counted) {
    count = warning.swings.with_noun("swing", "swings")
    text.add("Not checked: {warning.zone} is missing valve rows in {count}.\n")
  }

  text
}

table show_reason(reason: Reason) -> Str {
  :started     => "started"
  :alone       => "alone"
  :began_apart => "began apart"
  :by_clues    => "by clues"
}

table show_clue(clue: Clue) -> Str {
  :sticking      => "sticking"
  :widest        => "widest"
  :first_in_full => "first in full"
  :disturbed     => "disturbed"
}

// Returns "a 2, c 1", leaving out what has a count of zero.
fn show_counts(counts: [(Str, Int)]) -> Text {
  counts.filter(((_, count)) => count > 0).map(((name, count)) => "{name} {count}").join(", ")
}

fn show_why(row: Row) -> Text {
  reasons = show_counts(Reason.all.map(reason => {
    (show_reason(reason), row.entries.count(entry => entry.mark == reason))
  }))

  clues = show_counts(Clue.all.map(clue => {
    (show_clue(clue), row.entries.count(entry => entry.clues.has(clue)))
  }))

  if clues.is_empty() { reasons } else { "{reasons} ({clues})" }
}

fn worklist_cells(row: Row) -> List<Text> {
  (time, last, why): (Text, Text, Text) = match row.last() {
    some(start) => (clock.show_length(row.time()), clock.show(start), show_why(row))
    none => ("-", "-", "-")
  }

  [row.zone, "{row.entries.size}", "{row.marked().size}", time, "{row.sticking()}", last, why]
}

pub fn write_worklist(
  found: [Swing],
  greenhouse: Greenhouse,
  criteria: Criteria,
  counted: Selection,
) -> Text {
  text = opening(found, greenhouse, criteria, counted) + warnings(found, greenhouse, counted)
  list = worklist.tally(found, marks.find(found, greenhouse, criteria), counted)
  if list.rows.is_empty() { return text }

  var rows: List<List<Text>> = [["zone", "swings", "marks", "time", "sticking", "last", "why"]]
  for row in list.rows { rows.push(worklist_cells(row)) }
  totals = "Undecided: {list.undecided}. In a wake: {list.in_a_wake}."
  "{text}\n{indent(unicode.format_table(rows, []))}\n{totals}\n"
}

fn show_part(part: Part) -> Text {
  match part {
    :alone => "alone"
    :started => "started it"
    :may_have_started => "may have started"
    :began_apart => "began apart"
    :followed => "followed"
    :followed_starter(starter, delay) => "followed {starter} by {clock.show_length(delay)}"
  }
}

pub fn write_history(
  zone: Str,
  found: [Swing],
  greenhouse: Greenhouse,
  criteria: Criteria,
  counted: Selection,
) -> Text {
  proved require counted.zone == zone

  text = opening(found, greenhouse, criteria, counted) + warnings(found, greenhouse, counted)
  past = history.find(zone, found, counted)
  if past.is_empty() { return text }

  var rows: List<List<Text>> = [["swing", "start", "length", "cycles", "part"]]
  for row in past {
    rows.push([
      "{row.number}",
      clock.show(row.heading.start),
      clock.show_length(row.heading.length()),
      "{row.cycles}",
      show_part(row.part),
    ])
  }

  "{text}\n{indent(unicode.format_table(rows, []))}"
}
