// Finds the zones whose logs miss part of a swing. They may have started it or followed it unseen.
import ./clock { Span }
import ./greenhouse { Greenhouse }
import ./selection { Selection }
import ./swings { Swing }

pub data Gap { zone: Text, missed: Span }

// Returns the longest gap of each zone on the swing's pipes whose log misses a cycle.
pub fn gaps(swing: Swing, greenhouse: Greenhouse) -> List<Gap> {
  span = swing.span()
  swung = Set.of(swing.episodes.map(episode => episode.zone))
  var found = List<Gap>()
  for name, zone in greenhouse.zones {
    // One with no rows at all is listed once, at the top of the report.
    if zone.valve.readings.is_empty() { continue }
    if not swung.any(other => greenhouse.share_a_supply(name, other)) { continue }
    missed = zone.valve.blind_spot(span)
    if missed.length() > swing.episodes[0].period { found.push(Gap { zone: name, missed }) }
  }

  found
}

// A zone, and how many swings list it as not checked.
pub data Warning { zone: Text, swings: Int }

// Returns the warnings for the counted swings, in order of name.
pub fn tally(found: [Swing], greenhouse: Greenhouse, counted: Selection) -> List<Warning> {
  var counts = Map<Text, Int>()
  for swing in found {
    if not counted.has(swing) { continue }
    for gap in gaps(swing, greenhouse) { counts.increment(gap.zone) }
  }

  counts.map((zone, swings) => Warning { zone, swings }).sorted_by(warning => warning.zone)
}
