import ./criteria { Criteria }
import ./greenhouse { Zone }
import ./testing/helpers { log_of }
import ./swings { Swing }

type Pipe = Int where 0 <= it <= 5
type Start = Int where 0 <= it <= 12
type Habit = calm | sudden | gradual | twice | unlogged_before

// A zone on a pipe, and perhaps on the next one too, so that routes can be long.
data Bed { pipe: Pipe, is_on_next: Bool, start: Start, habit: Habit }

fn Bed.zone(self, name: Str) -> Zone {
  (calm, swinging) = ([(-600, 30)], helpers.swings(@start, 20, 8))
  rows: List<(Int, Int)> = match @habit {
    :calm => calm
    :sudden => calm + swinging
    :gradual => calm + [(@start, 42), (@start + 10, 30)] + swinging[2..]
    :twice => calm + swinging[..6] + helpers.swings(@start + 120, 20, 3)
    :unlogged_before => [(@start - 1, 30)] + swinging
  }

  pipes = if @is_on_next { ["{@pipe}", "{@pipe + 1}"] } else { ["{@pipe}"] }
  Zone { name, supplies: pipes.map(pipe => "pipe {pipe}"), valve: log_of(rows) }
}

// Returns the zones that the swing can get to from a clearly earlier one, by trying each of those.
fn model_followers(swing: Swing, greenhouse: Greenhouse) -> Set<Text> {
  onsets = Map.of(swing.episodes.reversed(), episode => (episode.zone, episode.onset))
  var earlier = Set<(Text, Text)>()
  for a, ours in onsets {
    for b, theirs in onsets {
      if not theirs.may_predate_log and ours.latest + 2m < theirs.earliest { earlier.add((a, b)) }
    }
  }

  var followers = Set<Text>()
  for source, _ in onsets {
    var reached = Set.of([source])
    for _ in 0..onsets.size {
      for from in reached.keys() {
        for to, _ in onsets {
          if greenhouse.share_a_supply(from, to) and not earlier.has((to, from)) { reached.add(to) }
        }
      }
    }

    followers.extend(reached.keys().filter(zone => earlier.has((source, zone))))
  }

  followers
}

type Beds = List<Bed> where 3 <= it.size <= 12

test "a zone is a follower just when the swing could have come from an earlier one" (beds: Beds) {
  var greenhouse = Greenhouse {}
  for k, bed in beds { greenhouse.zones["bed {k}"] = bed.zone("bed {k}") }
  for swing in swings.find(greenhouse, Criteria {}) {
    followers = model_followers(swing, greenhouse)
    for episode in swing.episodes {
      expect (swing.role(episode.zone) is :followed)
        == (followers.has(episode.zone) and not swing.suspects.has(episode.zone))
    }
  }
}
