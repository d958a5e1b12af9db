// Words what the report, the worklist and a history have in common.
import ./criteria { Criteria }
import ./greenhouse { Greenhouse }
import ./selection { Selection }
import ./swings { Swing }
import ./unchecked

pub fn indent(text: Str) -> Text {
  text.lines().map(line => if line.is_empty() { "\n" } else { "  {line}\n" }).join("")
}

pub fn opening(
  found: [Swing],
  greenhouse: Greenhouse,
  criteria: Criteria,
  counted: Selection,
) -> Text {
  count = counted.pick(found).size.with_noun("swing", "swings")
  var text = "Found {count} of {criteria.cycles} or more cycles"
  if counted.zone is some(zone) { text.add(" in {zone}") }
  if counted.is_narrowed() { text.add(", out of {found.size.with_commas()} in the logs") }

  text.add(".\n")

  // A zone that we can't see could be the real starter.
  for name, zone in greenhouse.zones {
    if zone.valve.readings.is_empty() { text.add("Not checked: {name} has no valve rows.\n") }
  }

  text
}

// Sums up the swings' own warnings, for the top of a page that doesn't show those swings in full.
pub fn warnings(found: [Swing], greenhouse: Greenhouse, counted: Selection) -> Text {
  var text = ""
  for warning in unchecked.tally(found, greenhouse, counted) {
    count = warning.swings.with_noun("swing", "swings")
    text.add("Not checked: {warning.zone} is missing valve rows in {count}.\n")
  }

  text
}
