// Says which swings a report, a worklist or a history counts. main makes the one Selection, and
// everything else asks that.
import ./dates { Dates }
import ./swings { Swing }

// The swings that the dates keep. If there's a zone, it's just those that the zone is in.
pub data Selection { dates: Dates = Dates {}, zone: Text? = none }

// Says whether the grower asked for less than every swing.
pub fn Selection.is_narrowed(self) -> Bool { @zone is not none or @dates.are_given() }

pub fn Selection.is_in_dates(self, swing: Swing) -> Bool { @dates.keep(swing.heading()) }

pub fn Selection.has(self, swing: Swing) -> Bool {
  claim result
    == (@dates.keep(swing.heading())
      and if @zone is some(zone) {
        any episode in swing.episodes { episode.zone == zone }
      })

  if @zone is some(zone) and not swing.episodes.any(episode => episode.zone == zone) {
    return false
  }

  @is_in_dates(swing)
}

// Takes all of the swings, and returns the indexes of those that are counted.
pub fn Selection.pick(self, found: [Swing]) -> List<Int> {
  claim every k, swing in found { result.has(k) == @has(swing) }
  claim every k, index in result {
    0 <= index < found.size and every j in 0..k { result[j] < index }
  }

  var picked = List<Int>()
  for index, swing in found {
    if @has(swing) { picked.push(index) }
  }

  picked
}

// Says whether a gap in this zone's log during the swing is warned of. A history's own zone may be
// missing from a swing just because of that gap.
pub fn Selection.warns_of(self, zone: Str, swing: Swing) -> Bool {
  @has(swing) or (@zone is some(own) and own == zone and @is_in_dates(swing))
}
