import ./testing/helpers { at, daily, span }

test "a daily change covers both of its ends, on every day" {
  midnight = each(-30_000, -1, 0, 1, 900_000) * 1440
  morning = daily([360], 30)
  expect not morning.touches(span(midnight + 300, midnight + 359))
  expect morning.touches(span(midnight + 300, midnight + 360))
  expect morning.touches(span(midnight + 300, midnight + 400))
  expect morning.touches(span(midnight + 390, midnight + 400))
  expect not morning.touches(span(midnight + 391, midnight + 1440 + 359))
}

test "a change can run past midnight" {
  expect daily([1430], 30).touches(span(15, 25))
  expect not daily([1430], 30).touches(span(21, 25))
}

test "a dated change happens only once" {
  sunrise = Schedule { changes: [Change { when: :once(at(480)), minutes: 20 }] }
  expect sunrise.touches(span(490, 495))
  expect not sunrise.touches(span(1440 + 490, 1440 + 495))
}

test "the next change is the first that hasn't ended" {
  twice = daily([1430, 360], 30)
  expect twice.next_change(at(20)) == span(-10, 20)
  expect twice.next_change(at(21)) == span(360, 390)
  expect twice.next_change(at(391 - 30_000 * 1440))
    == span(1430 - 30_000 * 1440, 1460 - 30_000 * 1440)
  sunrise = Schedule { changes: [Change { when: :once(at(480)), minutes: 20 }] }
  expect sunrise.next_change(at(0)) == span(480, 500) and sunrise.next_change(at(501)) is none
}
