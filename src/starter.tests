import ./testing/helpers { between, episode_of }

fn began(zone: Str, earliest: Int, latest: Int, may_predate_log: Bool = false) -> Episode {
  onset = Onset { ..between(earliest, latest), may_predate_log }
  Episode { ..episode_of(zone, latest), onset }
}

test "the starter has to lead by more than the margin" {
  expect suspects([began("b", 13, 13), began("a", 10, 10)], 2m) == ["a"]
  expect suspects([began("b", 12, 12), began("a", 10, 10)], 2m) == ["a", "b"]
}

test "a tie names nobody, even with no margin" {
  expect suspects([began("a", 10, 10), began("b", 10, 10)], 0s) == ["a", "b"]
}

test "a late zone is cleared even when the first two are tied" {
  expect suspects([began("a", 10, 10), began("b", 11, 11), began("c", 30, 30)], 2m) == ["a", "b"]
}

test "a zone whose onset is uncertain stays a suspect" {
  expect suspects([began("a", 10, 10), began("b", 5, 40)], 2m) == ["a", "b"]
  expect suspects([began("a", 10, 10), began("b", 40, 40, true)], 2m) == ["a", "b"]
}

test "the first zone's own uncertainty doesn't matter" {
  expect suspects([began("a", 0, 10, true), began("a", 0, 90), began("b", 20, 20)], 2m) == ["a"]
}

test "the lead is over the zone that may have begun soonest, not the first that surely had" {
  group = [began("a", 5, 10), began("b", 20, 20), began("c", 15, 40), began("a", 12, 90)]
  expect lead(group[0], group) == Lead { over: "c", length: 5m }
}
