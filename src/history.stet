// Sums up what one zone did in each of its swings.
import ./clock { Span }
import ./dates { Dates }
import ./selection { Selection }
import ./swings { Role, Swing }

pub type Part =
  | alone
  | started
  | may_have_started
  | began_apart
  | followed  // No starter is named.
  | followed_starter(starter: Text, delay: Duration)

pub data Row { number: Int, heading: Span, cycles: Int, part: Part }

// Says that the zone is blamed or cleared just as it is in the report.
spec fn Part.agrees_with(self, role: Role) -> Bool {
  (self is :alone) == (role is :alone)
    and (self is :started) == (role is :started)
    and (self is :may_have_started) == (role is :may_have_started)
    and (self is :began_apart) == (role is :began_apart)
    and (self is :followed | :followed_starter(_, _)) == (role is :followed)
}

// Says that no zone is said to have started or led a swing that has another suspect, and that no
// suspect or zone that began apart is passed off as a follower.
spec fn Part.does_no_harm(self, swing: Swing, zone: Str) -> Bool {
  (if self is :started {
    every name in swing.suspects { name == zone }
  })
    and (if self is :followed_starter(starter, _) {
      every name in swing.suspects { name == starter }
    })
    and if self is :followed | :followed_starter(_, _) {
      (every name in swing.suspects { name != zone })
        and every name in swing.began_apart { name != zone }
    }
}

// This goes by the zone's role, and not just by its place in the table. The first row may be only
// one of several suspects, and a later one needn't have followed (rules 4 and 5 of NOTES.md).
fn part_in(swing: Swing, zone: Str) -> Part {
  claim result.agrees_with(swing.role(zone)) and result.does_no_harm(swing, zone)

  match swing.role(zone) {
    :alone => :alone
    :started => :started
    :may_have_started => :may_have_started
    :began_apart => :began_apart
    :followed => {
      [starter] = swing.suspects else return :followed
      first = swing.episodes[0]
      own = swing.episodes_of(zone)[0]
      wait = Span { start: first.onset.latest, end: own.onset.latest }
      :followed_starter(starter, wait.as_shown().length())
    }
  }
}

spec fn belongs(swing: Swing, zone: Str, dates: Dates) -> Bool {
  dates.keep(swing.heading()) and any episode in swing.episodes { episode.zone == zone }
}

// Returns a row for each kept swing that the zone is in. It needs them all, to number them.
pub fn find(zone: Str, found: [Swing], counted: Selection) -> List<Row> {
  proved require counted.zone == zone

  // Rule 8 of NOTES.md.
  claim every k, swing in found {
    belongs(swing, zone, counted.dates) == any row in result { row.number == k + 1 }
  }

  claim every k, row in result {
    every j in 0..k { result[j].number < row.number }
  }

  // Rules 4 and 5.
  claim every row in result {
    found.get(row.number - 1) is some(swing)
      and row.heading == swing.heading()
      and row.part.agrees_with(swing.role(zone))
      and row.part.does_no_harm(swing, zone)
  }

  counted.pick(found).map(index => {
    swing = found[index]
    Row {
      number: index + 1,
      heading: swing.heading(),
      cycles: swing.episodes_of(zone).sum(episode => episode.cycles.size),
      part: part_in(swing, zone),
    }
  })
}
