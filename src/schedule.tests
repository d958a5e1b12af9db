import ./helpers { at, daily, span }

test "a daily change covers both of its ends, on every day" {
  midnight = each(-30_000, -1, 0, 1, 900_000) * 1440
  morning = daily([360], 30)
  expect not morning.touches(span(midnight + 300, midnight + 359))
  expect morning.touches(span(midnight + 300, midnight + 360))
  expect morning.touches(span(midnight + 300, midnight + 400))
  expect morning.touches(span(midnight + 390, midnight + 400))
  expect not morning.touches(span(midnight + 391, midnight + 1440 + 359))
}

test "a change can run past midnight" {
  expect daily([1430], 30).touches(span(15, 25))
  expect not daily([1430], 30).touches(span(21, 25))
}

test "a dated change happens only once" {
  sunrise = Schedule { changes: [Change { when: :once(at(480)), minutes: 20 }] }
  expect sunrise.touches(span(490, 495))
  expect not sunrise.touches(span(1440 + 490, 1440 + 495))
}
