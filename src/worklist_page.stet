// Words the worklist, which has a row for each zone that swung.
import unicode
import ./clock
import ./clues { Clue }
import ./criteria { Criteria }
import ./greenhouse { Greenhouse }
import ./marks { Reason }
import ./page
import ./selection { Selection }
import ./swings { Swing }
import ./worklist { Row }

table show_reason(reason: Reason) -> Str {
  :started     => "started"
  :alone       => "alone"
  :began_apart => "began apart"
  :by_clues    => "by clues"
}

table show_clue(clue: Clue) -> Str {
  :sticking      => "sticking"
  :widest        => "widest"
  :first_in_full => "first in full"
  :disturbed     => "disturbed"
}

// Returns "a 2, c 1", leaving out what has a count of zero.
fn show_counts(counts: [(Str, Int)]) -> Text {
  counts.filter(((_, count)) => count > 0).map(((name, count)) => "{name} {count}").join(", ")
}

fn show_why(row: Row) -> Text {
  reasons = show_counts(Reason.all.map(reason => {
    (show_reason(reason), row.entries.count(entry => entry.mark == reason))
  }))

  clues = show_counts(Clue.all.map(clue => {
    (show_clue(clue), row.entries.count(entry => entry.clues.has(clue)))
  }))

  if clues.is_empty() { reasons } else { "{reasons} ({clues})" }
}

fn cells(row: Row) -> List<Text> {
  (time, last, why): (Text, Text, Text) = match row.last() {
    some(start) => (clock.show_length(row.time()), clock.show(start), show_why(row))
    none => ("-", "-", "-")
  }

  [row.zone, "{row.entries.size}", "{row.marked().size}", time, "{row.sticking()}", last, why]
}

pub fn write(
  found: [Swing],
  greenhouse: Greenhouse,
  criteria: Criteria,
  counted: Selection,
) -> Text {
  text =
    page.opening(found, greenhouse, criteria, counted) + page.warnings(found, greenhouse, counted)
  list = worklist.tally(found, marks.find(found, greenhouse, criteria), counted)
  if list.rows.is_empty() { return text }

  var rows: List<List<Text>> = [["zone", "swings", "marks", "time", "sticking", "last", "why"]]
  for row in list.rows { rows.push(cells(row)) }
  totals = "Undecided: {list.undecided}. In a wake: {list.in_a_wake}."
  "{text}\n{page.indent(unicode.format_table(rows, []))}\n{totals}\n"
}
