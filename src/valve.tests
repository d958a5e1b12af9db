import ./helpers { log_of, span, swings }

fn spans(rows: [(Int, Int)]) -> List<Span> { log_of(rows).cycles(20).map(cycle => cycle.span) }

test "a cycle is a stroke out and a stroke back, in either direction" {
  expect spans([(0, 30), (10, 70), (20, 30)]) == [span(10, 20)]
  expect spans([(0, 70), (10, 30), (20, 70)]) == [span(10, 20)]
  expect spans([(0, 30), (10, 70)]).is_empty()
  expect spans([]).is_empty()
}

test "both strokes have to be a whole swing" {
  expect spans([(0, 30), (10, 50), (20, 30)]).size == 1
  expect spans([(0, 31), (10, 50), (20, 30)]).is_empty()
  expect spans([(0, 30), (10, 50), (20, 31)]).is_empty()
}

test "neighboring cycles share a stroke" {
  expect spans([(0, 30)] + swings(10, 20, 2)) == [span(10, 20), span(20, 30), span(30, 40)]
}

test "jitter at the top doesn't split a cycle" {
  expect spans([(0, 30), (10, 70), (12, 60), (14, 72), (20, 30)]) == [span(10, 20)]
}

test "moves in the same direction, hours before or after, aren't part of a cycle" {
  expect spans([(0, 10), (60, 45), (300, 90), (310, 45), (600, 0)]) == [span(300, 310)]
}

test "in a sampled log, a move may have come just after the row before" {
  expect spans([(0, 30), (5, 30), (10, 70), (15, 70), (20, 30)]) == [span(5, 20)]
}

test "an hourly row from a resting valve doesn't make a log sampled" {
  expect not log_of([(0, 30), (60, 30), (120, 30), (180, 30)] + swings(200, 20, 3)).is_sampled
}

test "a noisy log is sampled, unless it falls silent while the valve rests" {
  noisy = List.filled_by(30, minute => (minute, 30 + minute % 2 * 3))
  expect log_of(noisy).is_sampled
  expect not log_of([(-60, 31)] + noisy).is_sampled
}

// Counts the strokes in the longest zigzag that can be picked from the positions.
fn most_strokes(positions: [Int]) -> Int {
  var ending_up = positions.map(_ => 0), ending_down = positions.map(_ => 0)
  for i, position in positions {
    for j, earlier in positions[..i] {
      if position - earlier >= 20 { ending_up[i] = max(ending_up[i], ending_down[j] + 1) }
      if earlier - position >= 20 { ending_down[i] = max(ending_down[i], ending_up[j] + 1) }
    }
  }

  (ending_up + ending_down).max() else 0
}

test "no turn is missed" (steps: List<u8>) {
  positions = steps.map(step => Int(step) % 11 * 10)
  rows = List.filled_by(positions.size, row => (row, positions[row]))
  expect spans(rows).size == max(most_strokes(positions) - 1, 0)
}
