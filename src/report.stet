// Words the findings for the grower.
import time
import unicode
import ./clock
import ./criteria { Criteria }
import ./episodes { Episode }
import ./greenhouse { Greenhouse, Zone }
import ./onset { Onset }
import ./valve { Percent }

fn show_percent(percent: Percent) -> Text { "{percent.to_int(:half_up)}" }

fn show_onset(onset: Onset, context: Moment) -> Text {
  latest = clock.show_near(onset.latest, context)
  if onset.may_predate_log { return "{latest} or before the log" }
  if onset.earliest == onset.latest { return latest }
  "{clock.show_near(onset.earliest, context)} to {latest}"
}

fn valve_range(episode: Episode, zone: Zone) -> Text {
  positions = episode.cycles.flat_map(cycle => {
    zone.valve.readings[cycle.before..=cycle.after].map(reading => reading.position)
  })

  low = positions.min() else panic("a cycle has readings")
  high = positions.max() else panic("a cycle has readings")
  "{show_percent(low)}-{show_percent(high)}%"
}

fn episode_table(found: [Episode], greenhouse: Greenhouse) -> Text {
  var rows: List<List<Text>> = [["zone", "date", "onset", "until", "cycles", "period", "valve"]]
  for episode in found {
    span = episode.span()
    rows.push([
      episode.zone,
      "{time.date(span.start)}",
      show_onset(episode.onset, span.start),
      clock.show_near(span.end, span.start),
      "{episode.cycles.size}",
      clock.show_length(episode.period),
      valve_range(episode, greenhouse.zones[episode.zone]),
    ])
  }

  unicode.format_table(rows, [])
}

pub fn write(found: [Episode], greenhouse: Greenhouse, criteria: Criteria) -> Text {
  var text = """
    Found {found.size.with_noun("episode", "episodes")} of {criteria.cycles} or more cycles.

    """

  // A zone that we can't see could be the real starter.
  for name, zone in greenhouse.zones {
    if zone.valve.readings.is_empty() { text.add("Not checked: {name} has no valve rows.\n") }
  }

  if not found.is_empty() { text.add("\n{episode_table(found, greenhouse)}") }
  text
}
