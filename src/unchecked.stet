// Finds the zones whose logs miss part of a swing. They may have started it or followed it unseen.
import ./clock { Span }
import ./greenhouse { Greenhouse }
import ./selection { Selection }
import ./swings { Swing }

pub data Gap { zone: Text, missed: Span }

// Returns the longest gap of each zone on the swing's pipes whose log misses a cycle.
pub fn gaps(swing: Swing, greenhouse: Greenhouse) -> List<Gap> {
  claim every k, gap in result {
    every j in 0..k { result[j].zone != gap.zone }
  }

  span = swing.span()
  swung = swing.zones()
  var found = List<Gap>()
  for name, zone in greenhouse.zones {
    invariant every gap in found { not _rest.has(gap.zone) }

    // One with no rows at all is listed once, at the top of the report.
    if zone.valve.readings.is_empty() { continue }
    if not swung.any(other => greenhouse.share_a_supply(name, other)) { continue }
    missed = zone.valve.blind_spot(span)
    if missed.length() > swing.episodes[0].rhythm.period { found.push(Gap { zone: name, missed }) }
  }

  found
}

// A zone, and how many swings list it as not checked.
pub data Warning { zone: Text, swings: Int }

spec fn lists(swing: Swing, zone: Str, greenhouse: Greenhouse) -> Bool {
  any gap in gaps(swing, greenhouse) { gap.zone == zone }
}

spec fn times_listed(zone: Str, found: [Swing], greenhouse: Greenhouse, counted: Selection) -> Int {
  found.count(swing => counted.warns_of(zone, swing) and lists(swing, zone, greenhouse))
}

// Returns the warnings for a worklist or a history, in order of name.
pub fn tally(found: [Swing], greenhouse: Greenhouse, counted: Selection) -> List<Warning> {
  // Rule 10 of NOTES.md.
  claim every swing in found {
    every gap in gaps(swing, greenhouse) {
      if counted.has(swing) or (counted.zone == gap.zone and counted.dates.keep(swing.heading())) {
        any warning in result { warning.zone == gap.zone }
      }
    }
  }

  claim every warning in result {
    warning.swings >= 1 and warning.swings == times_listed(warning.zone, found, greenhouse, counted)
  }

  claim every k, warning in result {
    every j in 0..k { result[j].zone < warning.zone }
  }

  var counts = Map<Text, Int>()
  for at, swing in found {
    invariant every _, count in counts { count >= 1 }
    invariant every zone: Text {
      (counts.get(zone) else 0) == times_listed(zone, found[..at], greenhouse, counted)
    }

    invariant every earlier in found[..at] {
      every gap in gaps(earlier, greenhouse) {
        if counted.warns_of(gap.zone, earlier) { counts.has(gap.zone) }
      }
    }

    if not counted.is_in_dates(swing) { continue }
    listed = gaps(swing, greenhouse)
    spec before = counts
    for k, gap in listed {
      invariant every _, count in counts { count >= 1 }
      invariant every zone: Text {
        (counts.get(zone) else 0)
          == (before.get(zone) else 0)
            + if counted.warns_of(zone, swing) and any j in 0..k { listed[j].zone == zone } {
              1
            } else {
              0
            }
      }

      if counted.warns_of(gap.zone, swing) { counts.increment(gap.zone) }
    }
  }

  counts.map((zone, swings) => Warning { zone, swings }).sorted_by(warning => warning.zone)
}
