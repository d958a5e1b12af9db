// Words one zone's history, which has a line for each swing that it's in.
import unicode
import ./clock
import ./criteria { Criteria }
import ./greenhouse { Greenhouse }
import ./history { Part }
import ./page
import ./selection { Selection }
import ./swings { Swing }

fn show_part(part: Part) -> Text {
  match part {
    :alone => "alone"
    :started => "started it"
    :may_have_started => "may have started"
    :began_apart => "began apart"
    :followed => "followed"
    :followed_starter(starter, delay) => "followed {starter} by {clock.show_length(delay)}"
  }
}

pub fn write(
  zone: Str,
  found: [Swing],
  greenhouse: Greenhouse,
  criteria: Criteria,
  counted: Selection,
) -> Text {
  proved require counted.zone == zone

  text =
    page.opening(found, greenhouse, criteria, counted) + page.warnings(found, greenhouse, counted)
  past = history.find(zone, found, counted)
  if past.is_empty() { return text }

  var rows: List<List<Text>> = [["swing", "start", "length", "cycles", "part"]]
  for row in past {
    rows.push([
      "{row.number}",
      clock.show(row.heading.start),
      clock.show_length(row.heading.length()),
      "{row.cycles}",
      show_part(row.part),
    ])
  }

  "{text}\n{page.indent(unicode.format_table(rows, []))}"
}
