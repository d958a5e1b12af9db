// These tests weigh the printed report by hand, as a grower would, and expect the same worklist.
import unicode
import ./clock
import ./greenhouse { Greenhouse }
import ./testing/printed {
  Beds, Limit, Margin, Outages, Printed, Season, dates_of, swing_texts, warnings,
}
import ./report
import ./worklist_page

fn Printed.sticks(self, zone: Str) -> Bool { @text.contains("Valve in {zone} may be sticking") }

fn Printed.is_in_a_wake(self, swings: [Printed], greenhouse: Greenhouse) -> Bool {
  own = @lines[0]
  own.role == "alone" and not @sticks(own.zone) and swings.any(swing => swing.lines.any(other => {
    other.zone != own.zone
      and greenhouse.zones[other.zone].supplies.any(
        pipe => greenhouse.zones[own.zone].supplies.has(pipe)
      )
      and other.width >= own.width + 10
      and other.onset <= @start <= other.until
  }))
}

fn Printed.suspects(self) -> List<Text> {
  Set.of(@lines.filter(line => line.role == "may have started").map(line => line.zone)).keys()
}

fn Printed.clues(self, zone: Str, too_close: Duration) -> List<Text> {
  suspects = @suspects()
  rivals = suspects.filter(other => other != zone)
  var clues = List<Text>()
  if suspects.filter(name => @sticks(name)) == ["{zone}"] { clues.push("sticking") }
  if @own(zone)
      .any(own => rivals.all(rival => @own(rival).all(line => own.width >= line.width + 10))) {
    clues.push("widest")
  }

  if not @lines.any(line => line.is_unlogged and suspects.has(line.zone))
      and rivals.all(rival => @own(zone)[0].onset + too_close < @own(rival)[0].onset) {
    clues.push("first in full")
  }

  if suspects.filter(name => @text.contains("Disturbance in {name}: lamp")) == ["{zone}"] {
    clues.push("disturbed")
  }

  clues
}

fn Printed.is_marked_by_clues(self, zone: Str, too_close: Duration) -> Bool {
  count = @clues(zone, too_close).size
  @suspects().has(zone)
    and count >= 2
    and @suspects().all(other => other == zone or @clues(other, too_close).size < count)
}

// Returns "a 2, c 1" for a list of words, in the order that's given.
fn counted(words: [Text], order: [Str]) -> Text {
  used = order.filter(name => words.has(name))
  used.map(name => "{name} {words.count(word => word == name)}").join(", ")
}

data Weighed { time: Duration, sticking: Int, cells: List<Text> }

fn weigh(
  zone: Str,
  kept: [Printed],
  swings: [Printed],
  greenhouse: Greenhouse,
  too_close: Duration,
) -> Weighed {
  own = kept.filter(swing => not swing.own(zone).is_empty())
  var reasons = List<Text>(), clues = List<Text>(), time = 0s, last = "-"
  for swing in own {
    role = swing.own(zone)[0].role
    if swing.is_marked_by_clues(zone, too_close) {
      reasons.push("by clues")
      clues.append(swing.clues(zone, too_close))
    } else if role is "started" | "alone" | "began apart"
        and not swing.is_in_a_wake(swings, greenhouse) {
      reasons.push(role)
    } else {
      continue
    }

    time += swing.end - swing.start
    last = clock.show(swing.start)
  }

  var why = counted(reasons, ["started", "alone", "began apart", "by clues"])
  if not clues.is_empty() {
    why.add(" ({counted(clues, ["sticking", "widest", "first in full", "disturbed"])})")
  }

  sticking = own.count(swing => swing.sticks(zone))
  (length, reason): (Text, Text) = if reasons.is_empty() {
    ("-", "-")
  } else {
    (clock.show_length(time), why)
  }

  Weighed {
    time,
    sticking,
    cells: [zone, "{own.size}", "{reasons.size}", length, "{sticking}", last, reason],
  }
}

// Returns what the worklist has after its opening lines.
fn model(kept: [Printed], swings: [Printed], greenhouse: Greenhouse, too_close: Duration) -> Text {
  if kept.is_empty() { return "" }
  zones = Set.of(kept.flat_map(swing => swing.lines.map(line => line.zone))).keys().sorted()
  var rows = zones.map(zone => weigh(zone, kept, swings, greenhouse, too_close))
  rows.sort_by(row => -row.sticking)
  rows.sort_by(row => -row.time)
  header: List<Text> = ["zone", "swings", "marks", "time", "sticking", "last", "why"]
  table = unicode.format_table([header] + rows.map(row => row.cells), [])
  undecided = kept.count(swing => {
    swing.text.contains("No starter named")
      and not swing.suspects().any(zone => swing.is_marked_by_clues(zone, too_close))
  })

  in_a_wake = kept.count(swing => swing.is_in_a_wake(swings, greenhouse))
  "\n{table.lines().map(line => "  {line}\n").join("")}\nUndecided: {undecided}. In a wake: {in_a_wake}.\n"
}

fn expect_agreement(season: Season, from: Limit?, to: Limit?) {
  Season { greenhouse, criteria, found, printed } = season
  kept = printed.filter(swing => swing.is_kept(from, to))
  selection = Selection { dates: dates_of(from, to) }
  shown = report.write(found, greenhouse, criteria, false, selection)
  expect swing_texts(shown) == kept.map(swing => swing.text)
  expect shown.starts_with("Found {kept.size} swing")
  expect worklist_page.write(found, greenhouse, criteria, selection)
    == shown.cut_text("\nSwing ").0
      + warnings(greenhouse, _ => kept)
      + model(kept, printed, greenhouse, criteria.too_close)
}

test "the worklist agrees with the report" (beds: Beds, outages: Outages, margin: Margin) {
  expect_agreement(Season(beds, outages, margin), none, none)
}

test "picking dates never changes a swing, its number or whom it marks" (
  beds: Beds,
  outages: Outages,
  from: Limit?,
  to: Limit?,
) {
  expect_agreement(Season(beds, outages), from, to)
}
