// Sums up what one zone did in each of its swings.
import ./clock { Span }
import ./dates { Dates }
import ./selection { Selection }
import ./swings { Swing }

pub type Part =
  | alone
  | started
  | may_have_started
  | began_apart
  | followed(first: Text, delay: Duration)  // `first` has the first row of the swing's table.

pub data Row { number: Int, heading: Span, cycles: Int, part: Part }

// This goes by the zone's role, and not just by its place in the table. The first row may be only
// one of several suspects, and a later one needn't have followed (rules 5 and 8 of NOTES.md).
fn part_in(swing: Swing, zone: Str) -> Part {
  match swing.role(zone) {
    :alone => :alone
    :started => :started
    :may_have_started => :may_have_started
    :began_apart => :began_apart
    :followed => {
      first = swing.episodes[0]
      own = swing.episodes.first_where(episode => episode.zone == zone)
        else panic("the zone is in the swing")
      wait = Span { start: first.onset.latest, end: own.onset.latest }
      :followed(first.zone, wait.as_shown().length())
    }
  }
}

// Returns a row for each kept swing that the zone is in. It needs them all, to number them.
pub fn find(zone: Str, found: [Swing], dates: Dates) -> List<Row> {
  counted = Selection { dates, zone }
  var rows = List<Row>()
  for index, swing in found {
    if not counted.has(swing) { continue }
    own = swing.episodes.filter(episode => episode.zone == zone)
    rows.push(Row {
      number: index + 1,
      heading: swing.heading(),
      cycles: own.sum(episode => episode.cycles.size),
      part: part_in(swing, zone),
    })
  }

  rows
}
