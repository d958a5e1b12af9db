// Words the findings for the grower.
import unicode
import ./clock
import ./criteria { Criteria }
import ./episodes { Episode }
import ./greenhouse { Greenhouse, Zone }
import ./valve { Percent }

fn show_percent(percent: Percent) -> Text { "{percent.to_int(:half_up)}" }

fn valve_range(episode: Episode, zone: Zone) -> Text {
  positions = episode.cycles.flat_map(cycle => {
    zone.valve.readings[cycle.before..=cycle.after].map(reading => reading.position)
  })

  low = positions.min() else panic("a cycle has readings")
  high = positions.max() else panic("a cycle has readings")
  "{show_percent(low)}-{show_percent(high)}%"
}

fn episode_table(found: [Episode], greenhouse: Greenhouse) -> Text {
  var rows: List<List<Text>> = [["zone", "from", "until", "cycles", "period", "valve"]]
  for episode in found {
    span = episode.span()
    rows.push([
      episode.zone,
      clock.show(span.start),
      clock.show_near(span.end, span.start),
      "{episode.cycles.size}",
      clock.show_length(episode.period),
      valve_range(episode, greenhouse.zones[episode.zone]),
    ])
  }

  unicode.format_table(rows, [])
}

pub fn write(found: [Episode], greenhouse: Greenhouse, criteria: Criteria) -> Text {
  var text = """
    Found {found.size.with_noun("episode", "episodes")} of {criteria.cycles} or more cycles.

    """

  // A zone that we can't see could be the real starter.
  for name, zone in greenhouse.zones {
    if zone.valve.readings.is_empty() { text.add("Not checked: {name} has no valve rows.\n") }
  }

  if not found.is_empty() { text.add("\n{episode_table(found, greenhouse)}") }
  text
}
