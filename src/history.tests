// These tests page through the printed report, as a grower would, and expect the same history.
import unicode
import ./history_page
import ./testing/printed { Beds, Limit, Margin, Outages, Printed, Season, dates_of, warnings }

fn part(zone: Str, swing: Printed) -> Text {
  (first, own) = (swing.lines[0], swing.own(zone)[0])
  if swing.lines.all(line => line.zone == zone) { return "alone" }

  // Rules 4 and 5 of NOTES.md.
  if own.role is "may have started" | "began apart" { return own.role }
  if first.zone == zone { return "started it" }
  if swing.text.contains("No starter named") { return "followed" }
  "followed {first.zone} by {clock.show_length(own.onset - first.onset)}"
}

// Returns what the history has after its opening lines.
fn model(zone: Str, counted: [Printed]) -> Text {
  if counted.is_empty() { return "" }
  var rows: List<List<Text>> = [["swing", "start", "length", "cycles", "part"]]
  for swing in counted {
    rows.push([
      swing.text.cut(':').0,
      clock.show(swing.start),
      clock.show_length(swing.end - swing.start),
      "{swing.own(zone).sum(line => line.cycles)}",
      part(zone, swing),
    ])
  }

  "\n" + unicode.format_table(rows, []).lines().map(line => "  {line}\n").join("")
}

fn expect_agreement(season: Season, from: Limit?, to: Limit?) {
  Season { greenhouse, criteria, found, printed } = season
  for zone in greenhouse.zones.keys() {
    kept = printed.filter(swing => swing.is_kept(from, to))
    counted = kept.filter(swing => not swing.own(zone).is_empty())
    count = if counted.size == 1 { "1 swing" } else { "{counted.size} swings" }
    selection = Selection { dates: dates_of(from, to), zone }
    expect history_page.write(zone, found, greenhouse, criteria, selection)
      == "Found {count} of 3 or more cycles in {zone}, out of {printed.size} in the logs.\n"
        + warnings(greenhouse, name => if name == zone { kept } else { counted })
        + model(zone, counted)
  }
}

test "every zone's history agrees with the report" (beds: Beds, outages: Outages, margin: Margin) {
  expect_agreement(Season(beds, outages, margin), none, none)
}

test "picking dates only leaves lines out of a history" (
  beds: Beds,
  outages: Outages,
  from: Limit?,
  to: Limit?,
) {
  expect_agreement(Season(beds, outages), from, to)
}
