import ./criteria { Criteria }
import ./greenhouse { Zone }
import ./testing/helpers { between, episode_of, log_of, swings }
import ./input

// a and b are on north, c and d are on south, and x is on both.
fn pipes() -> Greenhouse {
  var greenhouse = Greenhouse {}
  layout = "zone,supply\na,north\nb,north\nx,north\nx,south\nc,south\nd,south\n"
  input.read_layout(edit greenhouse, layout)
  greenhouse
}

fn grouped(found: [Episode]) -> List<Text> {
  group(found, pipes(), 20).map(members => members.map(episode => episode.zone).sorted().join(""))
}

test "zones in perfect step aren't linked without a shared supply" {
  expect grouped(["a", "b", "c", "d"].map(zone => episode_of(zone, 0))) == ["ab", "cd"]
}

test "a zone on two supplies joins them only while it swings too" {
  ends = [episode_of("a", 0), episode_of("c", 10)]
  expect grouped(ends + [episode_of("x", 20)]) == ["acx"]
  expect grouped(ends + [episode_of("x", 200)]) == ["a", "c", "x"]
}

test "the periods have to match" {
  expect grouped([episode_of("a", 0, 50), episode_of("b", 0, 60)]) == ["ab"]
  expect grouped([episode_of("a", 0, 50), episode_of("b", 0, 62)]) == ["a", "b"]
}

test "a rhythm that slows down is matched as it was at the time, or by its mean" {
  rows = [0, 20, 40, 60, 80, 108, 148, 188, 228].flat_map(start => swings(start, 16, 1))
  valve = log_of([(-600, 30)] + rows)
  slowing = episodes.find(Zone { name: "a", valve }, Criteria {})
  expect grouped(slowing + [episode_of("b", 10, 20)]) == ["ab"]
  expect grouped(slowing + [episode_of("b", 150, 40)]) == ["ab"]
  expect grouped(slowing + [episode_of("b", 150, 20)]) == ["a", "b"]
  expect grouped(slowing + [episode_of("b", -40, 40)]) == ["b", "a"]
  expect grouped(slowing + [episode_of("b", 0, 28)]) == ["ab"]  // That's its mean period.
}

test "a single period that happens to match isn't enough" {
  rows = [0, 20, 40, 60, 88].flat_map(start => swings(start, 16, 1))
  late = episodes.find(Zone { name: "a", valve: log_of([(-600, 30)] + rows) }, Criteria {})
  expect grouped(late + [episode_of("b", 90, 30)]) == ["a", "b"]
}

test "the episodes have to overlap" {
  expect grouped([episode_of("b", 50), episode_of("a", 0)]) == ["ab"]
  expect grouped([episode_of("b", 51), episode_of("a", 0)]) == ["a", "b"]
}

test "a zone is linked from its first sign of swinging" {
  late = episode_of("b", 80)
  hinted = Episode { ..late, onset: between(50, 80) }
  expect grouped([hinted, episode_of("a", 0)]) == ["ab"]
}

test "a zone is linked for as long as it keeps its rhythm, even with small cycles" {
  small = [60, 80, 150].flat_map(start => [(start, 45), (start + 10, 30)])
  valve = log_of([(-600, 30)] + swings(0, 20, 3) + small)
  fading = episodes.find(Zone { name: "a", valve }, Criteria {})
  expect grouped(fading + [episode_of("b", 90)]) == ["ab"]
  expect grouped(fading + [episode_of("b", 91)]) == ["a", "b"]
}

type Bay = a | b | x | c | d
data Swing { bay: Bay, start: u8, is_slow: Bool }

fn model_links(one: Swing, other: Swing) -> Bool {
  ends = [one, other].map(swing => Int(swing.start) + if swing.is_slow { 100 } else { 50 })
  one.bay != other.bay
    and one.is_slow == other.is_slow
    and max(one.start, other.start) <= min(ends[0], ends[1])
    and ["abx", "xcd"].any(pipe => pipe.contains(one.bay.name) and pipe.contains(other.bay.name))
}

test "the groups match a simple model" (planted: List<Swing>) {
  found = planted.map(s => episode_of(s.bay.name, s.start, if s.is_slow { 40 } else { 20 }))
  var labels = List.filled_by(planted.size, i => i)
  for i, one in planted {
    for j, other in planted {
      if not model_links(one, other) { continue }
      (kept, merged) = (labels[i], labels[j])
      labels = labels.map(label => if label == merged { kept } else { label })
    }
  }

  names = found.map(episode => "{episode}")
  expected = List.filled_by(planted.size, i => i).group_by(i => labels[i]).values()
  expect group(found, pipes(), 20).map(members => members.map(e => "{e}").sorted()).sorted()
    == expected.map(members => members.map(i => names[i]).sorted()).sorted()
}
