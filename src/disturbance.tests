import ./testing/helpers { at, between, daily }

// Returns the time of the event that's picked for an onset between 100 and 110.
fn picked(minutes: [Int]) -> Moment? {
  events = minutes.map(minute => Event { at: at(minute), device: :vent, action: "opened" })
  onset = between(100, 110)
  find(Zone { name: "figs", events }, onset, 30m).event?.at
}

test "an event has to come shortly before the onset" {
  expect picked([]) is none
  expect picked([69, 111]) is none
  expect picked([70]) == at(70)
  expect picked([110]) == at(110)
}

test "the event closest to the first sign is picked, and the earlier in a tie" {
  expect picked([109, 75, 95, 80]) == at(95)
  expect picked([80, 102]) == at(102)
  expect picked([103, 97]) == at(97)
}

test "an episode's own trigger is picked, and not that of the one that it ran on from" {
  events = [15, 95].map(minute => Event { at: at(minute), device: :vent, action: "opened" })
  onset = Onset { ..between(100, 110), earliest: at(20) }
  expect find(Zone { name: "figs", events }, onset, 30m).event?.at == at(95)
}

test "a scheduled change shortly before is noticed" {
  zone = Zone { name: "figs", schedule: daily([40], 30) }
  onset = between(100, 100)
  expect find(zone, onset, 30m).is_after_scheduled_change
  expect not find(zone, onset, 29m).is_after_scheduled_change
}
