// These tests plant a swing, and then take some of a zone's samples away.
import ./greenhouse { Zone }
import ./swings { Role }
import ./testing/helpers { log_of, sampled }
import ./testing/planted {
  Lag, Minute, Scene, Wave, clears_starter, swings_in, with_outage, zone_of,
}

type Downtime = Int where 0 <= it <= 400
data Outage { start: Minute, length: Downtime }

// Returns the starter and a follower. The starter's valve is sampled, but not during the outage.
fn Scene.zones_with(self, outage: Outage, lag: Int) -> List<Zone> {
  starter = @zone("starter", Wave { ..@lead, logging: :samples }, @start)
  [
    with_outage(starter, outage.start, outage.start + outage.length),
    @zone("follower", @follow, @start + lag),
  ]
}

// Four days of samples from a valve that swings for four cycles at each of these minutes.
fn sampled_zone(name: Str, starts: [Int]) -> Zone {
  moves = starts.flat_map(start => helpers.swings(start, 20, 4))
  zone_of(name, log_of(sampled(moves, 0, 4 * 1440 - 5, 5)))
}

fn nightly(name: Str, minute: Int) -> Zone {
  sampled_zone(name, List.filled_by(4, night => night * 1440 + minute))
}

type AnyMinute = Int where 0 <= it <= 5600

test "a starter whose logger comes back in the middle of a stroke isn't cleared" {
  sine = Wave { amplitude: 30, noise: 0, is_square: false, opens_first: true, grows: false }
  scene = Scene { lead: sine, follow: sine, start: 420, period: 40, interval: 2 }
  zones = [
    with_outage(scene.zone("starter", sine, 420), 400, 520),
    scene.zone("follower", sine, 450),
  ]
  expect swings_in(zones).map(swing => swing.role("starter")) == [Role.may_have_started]
}

test "no outage makes a follower of the starter" (scene: Scene, outage: Outage, lag: Lag) {
  expect not clears_starter(scene.zones_with(outage, lag))
}

test "a zone that never stopped swinging isn't a follower of one that began meanwhile" {
  // An outage splits the starter's episode in two, while its rhythm slows down.
  sine = Wave { amplitude: 20, noise: 0, is_square: false, opens_first: false, grows: false }
  follow = Wave { ..sine, amplitude: 15 }
  scene = Scene { lead: sine, follow, start: 180, period: 20, interval: 1, drift: 18 }
  split = scene.zones_with(Outage { start: 246, length: 21 }, 14)

  // The starter's first quick cycle is taken for the last of its slow ones.
  quickened: List<Zone> = [
    zone_of("starter", log_of([(0, 30)] + helpers.swings(100, 60, 3) + helpers.swings(280, 20, 6))),
    zone_of("follower", log_of([(0, 30)] + helpers.swings(285, 20, 6))),
  ]

  expect swings_in(split).map(swing => swing.role("starter")) == [Role.started]
  expect swings_in(quickened).map(swing => swing.role("starter")) == [Role.alone, :may_have_started]
}

// The planted outages found these.
test "what a valve did just before an outage is part of its swing" {
  square = Wave { amplitude: 15, noise: 0, is_square: true, opens_first: false, grows: false }
  wide = Wave { ..square, amplitude: 20 }
  one_stroke = Scene { lead: square, follow: wide, start: 360, period: 50, interval: 1 }
  expect not clears_starter(one_stroke.zones_with(Outage { start: 385, length: 26 }, 22))

  sine = Wave { ..square, is_square: false }
  lead = Wave { ..sine, grows: true }
  slower = Scene { lead, follow: sine, start: 352, period: 65, interval: 1, drift: -16 }
  expect not clears_starter(slower.zones_with(Outage { start: 526, length: 90 }, 0))
}

test "an outage of under half a period can hide the starter's first peak" {
  lead = Wave { amplitude: 15, noise: 0, is_square: false, opens_first: false, grows: false }
  follow = Wave { ..lead, amplitude: 16, noise: 2 }
  scene = Scene { lead, follow, start: 247, period: 90, interval: 3 }
  expect not clears_starter(scene.zones_with(Outage { start: 250, length: 36 }, 0))
}

test "one lost sample in four to a period can hide the starter's first peak" {
  lead = Wave { amplitude: 15, noise: 0, is_square: false, opens_first: false, grows: false }
  follow = Wave { ..lead, amplitude: 20, is_square: true }
  scene = Scene { lead, follow, start: 255, period: 20, interval: 5 }
  expect not clears_starter(scene.zones_with(Outage { start: 255, length: 6 }, 0))
}

test "a logger that's down for days doesn't join each night's swing into one" {
  mint = with_outage(sampled_zone("mint", [4600]), 30, 4590)
  expect swings_in([nightly("figs", 100), nightly("basil", 120), mint]).map(swing => swing.suspects)
    == [["figs"], ["figs"], ["figs"], ["figs"], ["mint"]]
}

test "swings on different nights stay apart, whatever a neighbor's logger does" (
  down: AnyMinute,
  back: AnyMinute,
  swings_before: Bool,
  wait: Lag,
) {
  (start, end) = (min(down, back), max(down, back))
  starts = [start - 60, end + wait - 20].filter(minute => swings_before or minute > start - 60)
  found = swings_in([nightly("figs", 100), with_outage(sampled_zone("mint", starts), start, end)])
  expect found.all(swing => swing.episodes.count(episode => episode.zone == "figs") <= 1)
  expect found.sum(swing => swing.episodes.count(episode => episode.zone == "figs")) == 4
}

test "a cycle that spans a long outage doesn't carry a rhythm on" {
  mint = with_outage(sampled_zone("mint", [1, 1501]), 61, 1521)
  expect swings_in([nightly("figs", 100), mint]).all(swing => swing.span().length() < 3h)
}
