// These tests expect the report to give the same first movers as a simple model.
import ./clock
import ./episodes
import ./greenhouse { Zone }
import ./report
import ./testing/helpers { log_of, sampled }

type Pipes = north | south | both
type Few = Int where 1 <= it <= 4
type Early = Int where 0 <= it <= 60
type Pace = Int where 20 <= it <= 28

// A zone that swings for a few cycles, and does so again each night.
data Burst { pipes: Pipes, start: Early, period: Pace, count: Few, is_sampled: Bool }
type Bursts = List<Burst> where 2 <= it.size <= 6

fn Burst.zone(self, name: Str) -> Zone {
  moves = [1410, 2850].flat_map(night => helpers.swings(night + @start, @period, @count))
  valve = if @is_sampled {
    log_of(sampled(moves, 1200, 3147, 3))
  } else {
    log_of([(0, 30)] + moves)
  }

  Zone { name, supplies: if @pipes is :both { ["north", "south"] } else { [@pipes.name] }, valve }
}

// Tries every episode that `--cycles 2` would give against every suspect.
fn model_moved_first(swing: Swing, greenhouse: Greenhouse) -> List<Text> {
  suspected = swing.episodes.filter(episode => swing.suspects.has(episode.zone))
  var moved = List<(Moment, Text)>()
  for name, zone in greenhouse.zones {
    if swing.episodes.any(episode => episode.zone == name) { continue }
    earlier = episodes.find(zone, Criteria { cycles: 2 }).filter(brief => {
      suspected.any(other => links.are_linked(brief, other, greenhouse, 20))
        and suspected.all(other => {
          not other.onset.may_predate_log and brief.onset.latest + 2m < other.onset.earliest
        })
    })

    if earlier.map(brief => brief.onset.latest).min() is some(time) { moved.push((time, name)) }
  }

  moved.sorted().map(((time, name)) => {
    shown = clock.show_near(time, swing.span().start)
    "  Moved first: {name} at {shown}, with too few cycles for an episode."
  })
}

test "each swing's report has all of the zones that moved first, and no others" (bursts: Bursts) {
  var greenhouse = Greenhouse {}
  for k, burst in bursts { greenhouse.zones["bed {9 - k}"] = burst.zone("bed {9 - k}") }
  found = swings.find(greenhouse, Criteria {})
  parts = report.write(found, greenhouse, Criteria {}, false).split_text("\nSwing ").list()
  expect parts[1..].map(
    part => part.lines().filter(line => line.contains("Moved first")).join("\n")
  ) == found.map(swing => model_moved_first(swing, greenhouse).join("\n"))
}
