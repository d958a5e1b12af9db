// These tests plant a swing whose starter is known, and see what's made of its logs.
import ./report
import ./schedule { Change, Schedule }
import ./testing/helpers { at, daily, log_of, sampled, swings }
import ./testing/planted {
  Lag, Minute, PeriodMinutes, Scene, Wave, clears_starter, swings_in, zone_of,
}
import ./valve { Log, Percent, Reading }

fn Scene.swings(self, lag: Int) -> List<Swing> {
  swings_in([@zone("follower", @follow, @start + lag), @zone("starter", @lead, @start)])
}

data Follower { wave: Wave, lag: Lag }
type Followers = List<Follower> where 1 <= it.size <= 4

data Row { is_figs: Bool, wait: u8, position: u8 }

// A motor that's trimmed shortly before it starts to swing, and logs each half percent.
fn motor(start: Int) -> Log {
  var readings = log_of([(0, 29), (start - 20, 30)]).readings
  for stroke in 0..6 {
    for step in 1..=80 {
      tenths = if stroke % 2 == 0 { 300 + step * 5 } else { 700 - step * 5 }
      readings.push(Reading {
        at: at(start + stroke * 20) + step * 1s,
        position: Percent.units(tenths),
      })
    }
  }

  Log(readings)
}

type Count = Int where 3 <= it <= 6
data Spell { period: PeriodMinutes, count: Count }
type Spells = List<Spell> where 1 <= it.size <= 4

type Tail = small | scheduled
type Beat = Int where 6 <= it <= 8

// Returns the zone with no cycle that counts after this minute, though its valve swings on.
fn with_tail(zone: Zone, tail: Tail, minute: Int) -> Zone {
  match tail {
    :small => {
      readings = zone.valve.readings.map(reading => {
        if reading.at < at(minute) { return reading }
        Reading { ..reading, position: reading.position.clamp(42, 58) }
      })

      Zone { ..zone, valve: Log { ..zone.valve, readings } }
    }
    :scheduled => {
      changes = zone.schedule.changes + [Change { when: :once(at(minute)), minutes: 1000 }]
      Zone { ..zone, schedule: Schedule { changes } }
    }
  }
}

// Returns a starter whose last seven cycles don't count, and a zone that joins it at this beat.
fn Scene.zones_ending(self, tail: Tail, joins: Beat) -> List<Zone> {
  beats = @beats(@start)
  [
    with_tail(@zone("starter", @lead, @start, count: 14), tail, beats[7]),
    @zone("follower", @follow, beats[joins]),
  ]
}

// A valve that's calm until `start`, and then swings by each of these widths in turn.
fn growing(start: Int, period: Int, widths: [Int]) -> List<(Int, Int)> {
  var rows: List<(Int, Int)> = [(0, 30)]
  for k, width in widths {
    rows.extend([(start + k * period, 30 + width), (start + k * period + period / 2, 30)])
  }

  rows
}

type Cycles = Int where 1 <= it <= 12

// Returns a starter whose first `slow` cycles are faint, and a follower.
fn Scene.zones_growing(self, slow: Int, lag: Int) -> List<Zone> {
  full = @zone("starter", @lead, @start, count: slow + 10)
  grown = at(@beats(@start, slow)[slow])

  // Each stroke, even the first, is over a quarter of --min-swing and under half.
  low: Percent = if @lead.opens_first { 48 } else { 43 }
  readings = full.valve.readings.map(reading => {
    if reading.at >= grown { return reading }
    Reading { ..reading, position: reading.position.clamp(low, low + 9) }
  })

  [
    Zone { ..full, valve: Log { ..full.valve, readings } },
    @zone("follower", @follow, @start + lag, count: slow + 10),
  ]
}

test "the zone that really started is never cleared" (scene: Scene, lag: Lag) {
  [swing] = scene.swings(lag) else panic("one swing was planted")
  expect swing.episodes.size == 2
  expect swing.role("starter") is :started | :may_have_started
}

test "a starter that's well ahead is named" (scene: Scene) {
  // That leaves it time to grow, and to wait out the scheduled change, in which nothing counts.
  [swing] =
    scene.swings(scene.beats(scene.start)[4] - scene.start + 30) else panic("one swing was planted")
  expect swing.suspects == ["starter"]
}

test "a starter whose first counted cycle is only just ahead isn't named" {
  follow = Wave { amplitude: 15, noise: 1, is_square: false, opens_first: true, grows: true }
  lead = Wave { ..follow, noise: 0, opens_first: false, logging: :movements(5) }
  scene = Scene { lead, follow, start: 294, period: 31, interval: 1, drift: -20 }
  lag = scene.beats(294)[4] - 294
  expect scene.swings(lag + 20).map(swing => swing.suspects) == [["starter", "follower"]]
  expect scene.swings(lag + 30).map(swing => swing.suspects) == [["starter"]]
}

test "among several followers, none is blamed and no lead is overstated" (
  scene: Scene,
  followers: Followers,
) {
  var zones = List<Zone>()
  for k, follower in followers {
    zones.push(scene.zone("follower {k}", follower.wave, scene.start + follower.lag))
  }

  zones.push(scene.zone("starter", scene.lead, scene.start))
  [swing] = swings_in(zones) else panic("one swing was planted")
  expect Set.of(swing.episodes.map(episode => episode.zone)).size == zones.size
  expect swing.suspects.has("starter")
  if swing.lead is some(lead) {
    for Follower { wave, lag } in followers {
      // Noise, or a step that's too small to log, can hide the first of a gradual beginning.
      hidden = if wave.is_square { 0s } else { 2m }
      expect lead.length <= lag * 1m + hidden
    }
  }
}

test "a zone with a rhythm of its own isn't linked" (scene: Scene, lag: Lag) {
  quick = Scene { ..scene, period: 20 + scene.period / 3, drift: 0 }
  slow = Scene { ..quick, period: quick.period * 3 / 2 }
  zones = [
    quick.zone("a", scene.lead, scene.start),
    slow.zone("b", scene.follow, scene.start + lag),
  ]
  expect swings_in(zones).map(swing => swing.episodes.size) == [1, 1]
}

// The search above found these. Each once split a swing, or cleared the zone that started it.
test "coarse samples, noise and faint beginnings don't mislead it" {
  sine = Wave { amplitude: 15, noise: 0, is_square: false, opens_first: false, grows: false }
  square = Wave { ..sine, is_square: true }
  faint = Wave { ..sine, amplitude: 17, noise: 2, opens_first: true, grows: true }
  usual = Scene { lead: sine, follow: sine, start: 180, period: 20, interval: 5 }
  cases = [
    (
      Scene {
        ..usual,
        lead: Wave { ..faint, amplitude: 20 },
        follow: Wave { ..faint, amplitude: 15 },
        start: 214,
      },
      100,
    ),
    (
      Scene {
        ..usual,
        follow: Wave { ..sine, noise: 2, opens_first: true },
        start: 227,
        period: 21,
      },
      104,
    ),
    (Scene { ..usual, follow: square, start: 242 }, 3),
    (Scene { ..usual, follow: Wave { ..sine, amplitude: 20, noise: 2 } }, 80),
    (
      Scene {
        ..usual,
        lead: Wave { ..sine, grows: true },
        follow: Wave { ..sine, amplitude: 18, noise: 1 },
        interval: 1,
      },
      0,
    ),
    (
      Scene {
        lead: faint,
        follow: Wave { ..square, amplitude: 18, noise: 1, opens_first: true },
        start: 187,
        period: 65,
        interval: 1,
      },
      0,
    ),
    (
      Scene { ..usual, lead: square, follow: Wave { ..sine, amplitude: 19, noise: 1 }, start: 200 },
      0,
    ),
  ]

  for (scene, lag) in cases {
    [swing] = scene.swings(lag) else panic("one swing was planted")
    expect swing.episodes.size == 2 and swing.role("starter") != :followed
  }
}

// Each of these once blamed a follower whose valve jumped, and so could be timed exactly.
test "a beginning that the log hides doesn't clear the starter" {
  sine = Wave { amplitude: 45, noise: 1, is_square: false, opens_first: false, grows: false }
  jump = Wave { ..sine, is_square: true, noise: 0, logging: :movements(1) }
  coarse = Wave { ..sine, noise: 2, opens_first: true, grows: true, logging: :movements(4) }
  faint = Wave { ..sine, amplitude: 15, grows: true, logging: :movements(4) }
  cases = [
    (Scene { lead: faint, follow: jump, start: 300, period: 20, interval: 1, drift: -1 }, 0),
    (Scene { lead: coarse, follow: jump, start: 199, period: 67, interval: 1 }, 0),
    (
      Scene { lead: Wave { ..sine, noise: 0 }, follow: jump, start: 379, period: 64, interval: 5 },
      2,
    ),
  ]

  for (scene, lag) in cases {
    [swing] = scene.swings(lag) else panic("one swing was planted")
    expect swing.role("starter") is :may_have_started
  }
}

// Each of these once came out as two swings, one of which the follower was said to have started.
test "a rhythm that changes doesn't cut a follower off from its starter" {
  sine = Wave { amplitude: 18, noise: 2, is_square: false, opens_first: false, grows: false }
  square = Wave { amplitude: 28, noise: 1, is_square: true, opens_first: true, grows: true }
  coarse = Wave { ..sine, amplitude: 15, noise: 1, opens_first: true, logging: :movements(5) }
  clean = Wave { ..square, noise: 0, opens_first: false, logging: :movements(4) }
  plain = Wave { ..sine, amplitude: 15, noise: 0 }
  faint = Wave { ..plain, grows: true, logging: :movements(4) }
  smooth = Wave { ..plain, amplitude: 20, logging: :movements(1) }
  noisy = Wave { ..sine, amplitude: 16, is_square: true }
  cases = [
    (Scene { lead: smooth, follow: noisy, start: 182, period: 20, interval: 3, drift: 2 }, 101),
    (Scene { lead: plain, follow: faint, start: 180, period: 20, interval: 1, drift: 13 }, 115),
    (Scene { lead: clean, follow: clean, start: 180, period: 30, interval: 1, drift: 10 }, 160),
    (Scene { lead: sine, follow: square, start: 303, period: 55, interval: 5, drift: -9 }, 214),
    (Scene { lead: coarse, follow: clean, start: 338, period: 67, interval: 3, drift: -18 }, 225),
  ]

  for (scene, lag) in cases {
    expect scene.swings(lag).map(swing => swing.suspects) == [["starter"]]
  }
}

test "a follower's jitter isn't taken for its beginning" {
  lead = Wave { amplitude: 15, noise: 0, is_square: false, opens_first: false, grows: false }
  follow = Wave { ..lead, amplitude: 16, noise: 2, grows: true, logging: :movements(3) }
  scene = Scene { lead, follow, start: 182, period: 21, interval: 1, drift: 18 }
  expect scene.swings(128).map(swing => swing.suspects) == [["starter"]]
}

test "any log gets a report" (rows: List<Row>, is_tight: Bool) {
  var greenhouse = Greenhouse {}
  for name in ["figs", "basil"] {
    var minute = 0, moves = List<(Int, Int)>()
    for row in rows.filter(row => row.is_figs == (name == "figs")) {
      minute += 1 + row.wait % 8
      moves.push((minute, Int(row.position) % 101))
    }

    greenhouse.zones[name] = Zone { name, supplies: ["north"], valve: log_of(moves) }
  }

  criteria = Criteria { cycles: 2, min_swing: if is_tight { 0.1 } else { 20 } }
  expect report.write(find(greenhouse, criteria), greenhouse, criteria, true).starts_with("Found ")
}

test "a log of fine movements isn't taken for samples with gaps in them" {
  zones = [zone_of("figs", motor(200)), zone_of("basil", motor(260))]
  expect swings_in(zones).map(swing => swing.suspects) == [["figs"]]
}

test "samples aren't taken for exact times because the logger was sped up later" {
  later = List.filled_by(1000, k => (14410 + k, 30 + (k % 20 - 10).abs() * 4))
  zones = [("figs", 302, 0), ("basil", 306, 7)].map(((name, start, offset)) => {
    moves = swings(start, 90, 4) + later
    zone_of(name, log_of(sampled(moves, offset, 14399, 15) + sampled(moves, 14400, 15409, 1)))
  })

  expect swings_in(zones)[0].role("figs") is :may_have_started
}

test "no change of rhythm makes a follower of a zone that has swung all along" (
  spells: Spells,
  follower: Spell,
  joins: Minute,
) {
  var rows: List<(Int, Int)> = [(-200, 30)], start = 100
  for spell in spells {
    rows.append(swings(start, spell.period, spell.count))
    start += spell.period * spell.count
  }

  followed = [(-200, 30)] + swings(joins, follower.period, follower.count)
  expect not clears_starter([
    zone_of("starter", log_of(rows)),
    zone_of("follower", log_of(followed)),
  ])
}

test "a zone that joins during the starter's uncounted cycles is still its follower" {
  is_scheduled = each(true, false)
  later = swings(360, 20, 3, top: if is_scheduled { 70 } else { 48 })
  schedule = if is_scheduled { daily([360], 60) } else { daily([], 0) }
  figs = zone_of("figs", log_of([(0, 30)] + swings(280, 20, 4) + later))
  basil = zone_of("basil", log_of([(0, 30)] + swings(370, 20, 8)))
  zones = [figs, basil].map(zone => Zone { ..zone, schedule })
  expect swings_in(zones).map(swing => swing.suspects) == [["figs"]]
}

test "a follower is linked for as long as the starter swings, whether that counts or not" (
  scene: Scene,
  tail: Tail,
  joins: Beat,
) {
  expect swings_in(scene.zones_ending(tail, joins)).map(swing => swing.suspects) == [["starter"]]
}

// A longer search of the test above found this.
test "uncounted cycles are followed while they quicken" {
  follow = Wave { amplitude: 15, noise: 0, is_square: false, opens_first: false, grows: false }
  lead = Wave {
    ..follow,
    amplitude: 22,
    noise: 1,
    opens_first: true,
    grows: true,
    logging: :movements(5),
  }

  scene = Scene { lead, follow, start: 419, period: 89, interval: 1, drift: -20 }
  expect swings_in(scene.zones_ending(:scheduled, 6)).map(swing => swing.suspects) == [["starter"]]
}

test "a starter whose swing grows slowly isn't cleared" {
  expect not clears_starter([
    zone_of("starter", log_of(growing(200, 30, [6, 7, 8, 9, 12, 16, 20, 30, 40]))),
    zone_of("follower", log_of(growing(260, 30, [30, 40, 40, 40, 40, 40]))),
  ])
}

test "faint cycles are traced back, though their rhythm wasn't yet the swing's" {
  sine = Wave { amplitude: 15, noise: 0, is_square: false, opens_first: false, grows: false }
  lead = Wave { ..sine, amplitude: 22, is_square: true }
  scene = Scene { lead, follow: sine, start: 180, period: 31, interval: 1, drift: -14 }
  expect not clears_starter(scene.zones_growing(2, 0))
  expect not clears_starter(Scene { ..scene, period: 84, drift: -20 }.zones_growing(5, 0))

  moves = Scene { ..scene, lead: Wave { ..sine, is_square: true, logging: :movements(1) } }
  expect not clears_starter(
    Scene { ..moves, start: 227, period: 21, drift: 13 }.zones_growing(5, 0)
  )
  expect not clears_starter(Scene { ..moves, period: 66, drift: -19 }.zones_growing(3, 0))
  expect not clears_starter(Scene { ..moves, period: 20, drift: 20 }.zones_growing(7, 0))

  noisy = Wave { ..sine, noise: 1, opens_first: true, logging: :movements(1) }
  quickening = Scene { ..scene, lead: noisy, start: 358, period: 75, drift: -20 }
  expect not clears_starter(quickening.zones_growing(5, 0))

  coarse = Wave { ..noisy, amplitude: 18, noise: 2, grows: true, logging: :movements(5) }
  lopsided = Scene { ..quickening, lead: coarse, start: 255, period: 77 }
  expect not clears_starter(lopsided.zones_growing(4, 0))

  gradual = Wave { ..coarse, amplitude: 21, opens_first: false, logging: :movements(3) }
  jump = Wave { ..sine, amplitude: 20, is_square: true }
  slow_start = Scene { ..scene, lead: gradual, follow: jump, period: 84, drift: -18 }
  expect not clears_starter(slow_start.zones_growing(6, 0))
}

test "however long a starter takes to grow, it isn't cleared" (
  scene: Scene,
  slow: Cycles,
  lag: Lag,
) {
  expect not clears_starter(scene.zones_growing(slow, lag))
}

// Longer searches found these. In each, noise makes the first cycle look far too long.
test "a first cycle that reaches back into the calm doesn't lead over a change" {
  sine = Wave { amplitude: 15, noise: 0, is_square: false, opens_first: false, grows: false }
  noisy = Wave { ..sine, amplitude: 16, noise: 2, is_square: true, opens_first: true }
  scene = Scene { lead: noisy, follow: sine, start: 284, period: 29, interval: 4 }
  expect swings_in([scene.zone("figs", noisy, 284)]).map(swing => swing.episodes[0].rhythm.period)
    == [29m]

  lead = Wave { ..noisy, opens_first: false }
  follow = Wave { ..lead, is_square: false }
  expect Scene { lead, follow, start: 232, period: 41, interval: 3, drift: -12 }.swings(84).size
    == 1

  slowing = Scene { lead: sine, follow: noisy, start: 182, period: 21, interval: 3, drift: 4 }
  expect slowing.swings(slowing.beats(182)[4] - 152).size == 1
}
