// Adds up the swings' marks by zone, to say which valves to check first.
import ./marks { Advice, Entry }
import ./selection { Selection }
import ./swings { Swing }

// A zone, with its entry from each kept swing that it's in.
pub data Row { zone: Text, entries: List<Entry> }

pub fn Row.marked(self) -> List<Entry> { @entries.filter(entry => entry.mark is not none) }

pub fn Row.time(self) -> Duration { @marked().map(entry => entry.heading.length()).sum() }

pub fn Row.last(self) -> Moment? { @marked().map(entry => entry.heading.start).max() }

pub fn Row.sticking(self) -> Int { @entries.count(entry => entry.is_sticking) }

pub data Worklist { rows: List<Row>, undecided: Int, in_a_wake: Int }

spec fn kept_entries(found: [Swing], advice: [Advice], counted: Selection) -> [Entry] {
  counted.pick(found).flat_map(k => advice[k].entries)
}

// Takes all of the swings, and the advice for each.
pub fn tally(found: [Swing], advice: [Advice], counted: Selection) -> Worklist {
  proved require advice.size == found.size

  // Rule 9 of NOTES.md. The selection only decides which swings' entries are counted.
  claim every row in result.rows {
    not row.entries.is_empty()
      and row.entries
        == kept_entries(found, advice, counted).filter(entry => entry.zone == row.zone)
  }

  claim every entry in kept_entries(found, advice, counted) {
    any row in result.rows { row.zone == entry.zone }
  }

  claim every k, row in result.rows {
    every j in 0..k { result.rows[j].zone != row.zone }
  }

  kept = counted.pick(found)
  by_zone = kept.flat_map(k => advice[k].entries).group_by(entry => entry.zone)
  rows = by_zone.map((zone, entries) => Row { zone, entries })
  Worklist {
    rows: rows.sorted_by(row => (-row.time(), -row.sticking(), row.zone)),
    undecided: kept.count(k => advice[k].is_undecided),
    in_a_wake: kept.count(k => advice[k].is_in_a_wake),
  }
}
