import ./testing/helpers { at, daily, log_of, span, swings }

// Returns each episode's span, count of cycles and period, for a valve that starts at 30.
fn found(
  rows: [(Int, Int)],
  schedule: Schedule = Schedule {},
  criteria: Criteria = Criteria {},
) -> List<(Span, Int, Duration)> {
  find(Zone { name: "figs", valve: log_of([(-600, 30)] + rows), schedule }, criteria)
    .map(episode => (episode.span(), episode.cycles.size, episode.rhythm.period))
}

test "an episode needs the stated number of complete cycles" {
  cycles = each(2..6)
  criteria = Criteria { cycles }
  rows = swings(100, 20, cycles)
  expect found(rows, criteria: criteria) == [(span(100, 90 + cycles * 20), cycles, 20m)]
  expect found(rows[..rows.size - 1], criteria: criteria).is_empty()
}

test "a calm spell or a new rhythm ends an episode" {
  expect found(swings(100, 20, 3) + swings(200, 20, 4))
    == [(span(100, 150), 3, 20m), (span(200, 270), 4, 20m)]
  expect found(swings(100, 10, 6) + swings(180, 60, 3))
    == [(span(100, 155), 6, 10m), (span(180, 330), 3, 1h)]
}

test "a rhythm may drift" {
  rows = [100, 120, 150, 194].flat_map(start => swings(start, 16, 1))
  expect found(rows) == [(span(100, 202), 4, 31m + 20s)]
}

test "a rhythm is steady if its cycles' starts are, or their middles" {
  widths = [2, 18, 2, 18]
  expect found([0, 1, 2, 3].flat_map(k => swings(100 + k * 20, widths[k] * 2, 1)))
    == [(span(100, 178), 4, 20m)]
  expect found([0, 1, 2, 3].flat_map(k => swings(100 + k * 20 - widths[k] / 2, widths[k] * 2, 1)))
    == [(span(99, 169), 4, 17m + 20s)]
}

test "a rhythm that only looks uneven because of sampling is steady" {
  starts = [100, 115, 140, 155, 180]
  rows = List
    .filled_by(170, k => k * 5 - 595)
    .map(
      minute => (minute, if starts.any(start => start <= minute < start + 10) { 70 } else { 30 })
    )
  expect found(rows) == [(span(95, 190), 5, 20m)]
}

test "scattered moves and slow rhythms aren't episodes" {
  expect found([100, 110, 150, 165, 260].flat_map(start => swings(start, 8, 1))).is_empty()
  expect found(swings(0, 120, 3)).size == 1
  expect found(swings(0, 122, 3)).is_empty()
}

test "stray moves beforehand don't join an episode or take a cycle from it" {
  criteria = Criteria { cycles: each(2, 3) }
  expect found([(40, 70), (45, 30)] + swings(100, 20, 3), criteria: criteria)
    == [(span(100, 150), 3, 20m)]
  expect found([(-300, 70), (45, 30)] + swings(100, 20, 3), criteria: criteria)
    == [(span(100, 150), 3, 20m)]
}

test "a move long afterward doesn't complete a cycle" {
  expect found(swings(100, 20, 2) + [(140, 70), (200, 30)]).is_empty()
}

test "day and night aren't a swing, even with no schedule" {
  expect found(swings(360, 1440, 30), criteria: Criteria { cycles: 2, max_period: 6h }).is_empty()
}

test "a morning program of quick steps isn't a swing if it's scheduled" {
  rows = swings(300, 60, 3)
  expect found(rows).size == 1
  expect found(rows, daily(rows.map(row => row.0), 0)).is_empty()
}

test "a scheduled move can't complete an episode at either end" {
  expect found(swings(360, 20, 3), daily([each(360, 410)], 0)).is_empty()
}

test "a swing that a scheduled move sets off begins with the next stroke" {
  expect found(swings(360, 20, 3) + [(420, 70)], daily([360], 5)) == [(span(370, 420), 3, 20m)]
}

test "a swing that outlasts a change is one episode, without the cycles in the change" {
  expect found(swings(300, 20, 8), daily([360], 30)) == [(span(300, 450), 6, 20m)]
}

// The rows of a valve that opens to each of these positions in turn, and closes to 30 in between.
fn opening_to(tops: [Int], period: Int) -> List<(Int, Int)> {
  List.filled_by(
    2 * tops.size,
    k => (100 + k * period / 2, if k % 2 == 0 { tops[k / 2] } else { 30 }),
  )
}

test "a cycle that's up to half short keeps the rhythm, but doesn't count" {
  small = each(40, 49)
  expect found(opening_to([70, 70, small, 70, 70], 20)) == [(span(100, 190), 4, 20m)]
  expect found(opening_to([70, small, 70, small, 70], 90)) == [(span(100, 505), 3, 90m)]
  expect found(opening_to([70, small, small, 70, 70], 20)) == [(span(100, 190), 3, 20m)]
  expect found(opening_to([70, small, 70], 20)).is_empty()
}

test "a cycle that's smaller still ends an episode, and so do three small ones" {
  between = each([39, 39], [45, 45, 45], [39])
  expect found(opening_to([70, 70, 70] + between + [70, 70, 70], 20)).map(episode => episode.1)
    == [3, 3]
}

test "a valve that stays out for a whole cycle keeps its period" {
  rows = swings(100, 20, 5).filter(row => not 130 <= row.0 <= 140)
  expect found(rows) == [(span(100, 190), 4, 20m)]
}

test "a stray ripple between two cycles isn't a cycle that was missed" {
  pulses = [100, 140, 180, 220].flat_map(start => swings(start, 16, 1))
  rows = (pulses + [(160, 45), (168, 30)]).sorted()
  expect found(rows) == [(span(100, 228), 4, 40m)]
}

// The rows of a valve that swings between 50 and 90.
fn lifted(start: Int, period: Int, count: Int) -> List<(Int, Int)> {
  swings(start, period, count).map(((minute, to)) => (minute, to + 20))
}

test "a swing has to reach a change, and be taken up again, within a period" {
  morning = daily([360], 30)
  expect found(swings(260, 40, 2) + [(360, 50)] + lifted(430, 40, 2), morning)
    == [(span(260, 490), 4, 40m)]
  expect found(swings(260, 40, 2) + [(360, 50)] + lifted(431, 40, 2), morning).is_empty()
  expect found(swings(259, 40, 2) + [(360, 50)] + lifted(430, 40, 2), morning).is_empty()
}

test "changes that come close together are one pause" {
  rows = swings(280, 40, 2) + [(360, 40), (410, 50)] + lifted(450, 40, 2)
  expect found(rows, daily([360, 410], 10)) == [(span(280, 510), 4, 40m)]
  expect found(rows, daily([359, 410], 10)).is_empty()
}

test "one cycle on the far side of a change has to be in time with the others" {
  morning = daily([360], 30)
  expect found(swings(280, 40, 2) + [(360, 50)] + lifted(400, 40, 1), morning)
    == [(span(280, 420), 3, 40m)]
  expect found(swings(320, 40, 1) + [(360, 50)] + lifted(400, 40, 2), morning)
    == [(span(320, 460), 3, 40m)]
  expect found(swings(320, 40, 1) + [(360, 50)] + lifted(420, 40, 2), morning).is_empty()
}
