import ./episodes
import ./testing/helpers {
  Logging, at, between, daily, log_of, readings_of, sampled, swings, with_gap,
}
import ./schedule { Schedule }

fn onset_of(rows: [(Int, Int)], schedule: Schedule = Schedule {}) -> Onset {
  zone = Zone { name: "figs", valve: log_of(rows), schedule }
  [episode] = episodes.find(zone, Criteria {}) else panic("the rows have one episode")
  episode.onset
}

test "a clean start in a log of movements is exact" {
  expect onset_of([(0, 30)] + swings(100, 20, 3)) == between(100, 100)
}

test "a sampled start lies between two samples" {
  expect onset_of(sampled(swings(102, 20, 3), 0, 300, 5)) == between(100, 105)
}

test "a sample that's just off its rest may show a stroke under way" {
  expect onset_of(sampled([(99, 34)] + swings(102, 20, 3), 0, 300, 5)) == between(98, 105)
}

test "a wide stroke is timed from its beginning" {
  ramp = [(0, 0), (90, 2), (92, 10), (94, 25), (96, 45), (98, 60)]
  expect onset_of(ramp + swings(100, 40, 3)) == between(90, 94)
}

test "neither an old move nor a scheduled one is the first stroke" {
  expect onset_of([(0, 0), (40, 30)] + swings(100, 40, 3)) == between(100, 100)
  expect onset_of([(0, 0), (90, 30)] + swings(100, 40, 3), daily([90], 0)) == between(100, 100)
}

test "a stroke that runs on from a scheduled change may have begun during it" {
  ramp = [(0, 0), (86, 10), (88, 20), (90, 30), (92, 40), (94, 50), (96, 60)]
  expect onset_of(ramp + swings(100, 40, 3), daily([80], 10)) == between(84, 94)
}

test "a swing may have begun with small cycles" {
  expect onset_of([(0, 30), (60, 42), (70, 30), (80, 46), (90, 30)] + swings(100, 20, 3))
    == between(55, 100)
}

test "a faint ripple is a first sign, unless the valve always jitters like that" {
  expect onset_of([(0, 30), (80, 36), (90, 30)] + swings(100, 20, 3)) == between(75, 100)
  jitter = List.filled_by(30, k => (k * 10 - 200, 36 - k % 2 * 6))
  expect onset_of(jitter + swings(100, 20, 3)) == between(100, 100)
}

test "faint cycles that began from calm are a first sign, unless they're quick or days old" {
  faint = List.filled_by(200, k => (k * 10 - 1900, 36 - k % 2 * 6))
  calm: List<(Int, Int)> = [(-3000, 30)]
  expect onset_of(calm + faint.last_items(20) + swings(100, 20, 3)) == between(-105, 100)
  expect onset_of(calm + faint + swings(100, 20, 3)) == between(100, 100)

  quick = List.filled_by(100, k => (k * 2 - 100, 36 - k % 2 * 6))
  expect onset_of(calm + quick + swings(100, 20, 3)) == between(100, 100)
}

test "faint moves that keep no rhythm aren't a first sign" {
  waits = [5, 5, 15, 20, 5, 5, 5, 10, 20, 20, 5, 10]
  var rows: List<(Int, Int)> = [(-3000, 30)], minute = -280
  for k in 0..36 {
    minute += waits[k % waits.size]
    rows.push((minute, 36 - k % 2 * 6))
  }

  expect onset_of(rows + swings(100, 30, 3)) == between(100, 100)
}

test "a swing may have begun before a missed beat, but not before a long calm" {
  expect onset_of([(0, 30)] + swings(100, 20, 2) + swings(170, 20, 3)) == between(95, 170)
  expect onset_of([(0, 30)] + swings(100, 20, 2) + swings(171, 20, 3)) == between(171, 171)
}

fn onsets_of(rows: [(Int, Int)]) -> List<Onset> {
  episodes.find(Zone { name: "figs", valve: log_of(rows) }, Criteria {}).map(found => found.onset)
}

test "an onset takes in the episode before, unless the valve calmed down in between" {
  expect onsets_of([(0, 30)] + swings(100, 20, 3) + swings(180, 20, 3))
    == [between(100, 100), Onset { ..between(150, 180), earliest: at(100) }]
  expect onsets_of([(0, 30)] + swings(100, 20, 3) + swings(191, 20, 3))
    == [between(100, 100), between(191, 191)]
  expect onsets_of([(90, 30)] + swings(100, 20, 3) + swings(180, 20, 3))[1].may_predate_log
}

test "a swing may have begun during a scheduled change" {
  expect onset_of([(0, 30)] + swings(100, 20, 5), daily([95], 30)) == between(95, 130)
}

test "a swing may have begun while the logger was down" {
  expect onset_of(with_gap(sampled(swings(112, 20, 3), 0, 300, 5), 50, 100))
    == Onset { ..between(50, 115), first_sign: at(60) }
}

test "a gap can hide a cycle if it's over half a period, and the search goes on before it" {
  rows = sampled(swings(112, 20, 3), 0, 300, 5)
  expect onset_of(with_gap(rows, 90, 100)) == between(110, 115)
  expect onset_of(with_gap(rows, 85, 100)) == between(85, 115)
  rippled = sampled([(27, 42), (37, 30)] + swings(112, 20, 3), 0, 300, 5)
  expect onset_of(with_gap(rippled, 50, 100)).earliest == at(13)
}

test "a move just before a gap may be half of a cycle that the gap hides" {
  rows = sampled([(82, 45)] + swings(122, 20, 3), 0, 300, 5)
  expect onset_of(with_gap(rows, 90, 120)) == between(80, 125)
}

test "a rhythm that speeds up is traced back at the pace that it began with" {
  rows = [200, 260, 304, 336, 360, 380, 400, 420].flat_map(start => swings(start, 20, 1))
  expect onset_of([(0, 30), (100, 42), (130, 30)] + rows) == between(82, 200)
}

test "a swing may have begun before the log did" {
  expect onset_of([(81, 30)] + swings(100, 20, 3)).may_predate_log
  expect not onset_of([(80, 30)] + swings(100, 20, 3)).may_predate_log
}

type PeriodMinutes = Int where 20 <= it <= 110
type Share = Int where 5 <= it <= 95  // How much of a period the stroke out takes, in percent.
type Width = Int where 30 <= it <= 70
type Extra = Int where 0 <= it <= 30  // How much further the very first stroke has to go.

// A valve that rests until minute 300, and then goes out and back at two even paces, four times.
data Ramps { period: PeriodMinutes, share: Share, width: Width, extra: Extra, opens: Bool }

fn Ramps.travel(self, minute: Int) -> Int {
  out = @period * @share / 100
  since = minute - 300 - @extra * out / @width
  if since < 0 { return (@extra + since * @width / out).clamp(0, @extra) }
  phase = if since < 4 * @period { since % @period } else { 0 }
  @extra
    + if phase <= out { @width * phase / out } else { @width * (@period - phase) / (@period - out) }
}

// The test that calls this runs twice, for samples every minute and for a log of every movement.
fn onset_when_logged(position: fn(Int) -> Int) -> Onset {
  logging = each(Logging.samples, Logging.movements(1))
  valve = logging.log(readings_of(List.filled_by(1000, minute => (minute, position(minute)))))
  episodes.find(Zone { name: "figs", valve }, Criteria {})[0].onset
}

test "an onset runs from a quarter of a swing to a whole one, however slow the stroke" (
  ramps: Ramps,
) {
  onset = onset_when_logged(t => if ramps.opens { ramps.travel(t) } else { 100 - ramps.travel(t) })
  travels = List.filled_by(1000, minute => ramps.travel(minute))
  (some(quarter), some(whole)) = (
    travels.find_where(travel => travel >= 5),
    travels.find_where(travel => travel >= 20),
  ) else panic("it goes a whole swing")
  expect at(300) - ramps.period * 1m / 2 <= onset.earliest <= at(quarter)
  expect onset.latest == at(whole)
}

type MinutesPerPoint = Int where 4 <= it <= 20
type QuickPeriod = Int where 20 <= it <= 40

test "a slow drift before a quick swing isn't its onset" (
  drift: MinutesPerPoint,
  period: QuickPeriod,
  share: Share,
) {
  ramps = Ramps { period, share, width: 50, extra: 0, opens: true }
  onset = onset_when_logged(t => 50 - max(300 - t, 0).clamp(0, 200) / drift + ramps.travel(t))
  expect at(300 - period / 2) <= onset.earliest and at(300) < onset.latest
}
