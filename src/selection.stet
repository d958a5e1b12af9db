// Says which swings a report, a worklist or a history counts.
import ./dates { Dates }
import ./swings { Swing }

// The swings that the dates keep. If there's a zone, it's just those that the zone is in.
pub data Selection { dates: Dates, zone: Text? = none }

pub fn Selection.has(self, swing: Swing) -> Bool {
  claim result
    == (@dates.keep(swing.heading())
      and if @zone is some(zone) {
        any episode in swing.episodes { episode.zone == zone }
      })

  if @zone is some(zone) and not swing.episodes.any(episode => episode.zone == zone) {
    return false
  }

  @dates.keep(swing.heading())
}

// Says whether a gap in this zone's log during the swing is warned of. A history's own zone may be
// missing from a swing just because of that gap.
pub fn Selection.warns_of(self, zone: Str, swing: Swing) -> Bool {
  @has(swing) or (@zone is some(own) and own == zone and @dates.keep(swing.heading()))
}
