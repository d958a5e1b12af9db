// Lemmas for the proofs of spread.stet.
part of spread

spec fn are_firsts(firsts: [Episode], group: [Episode]) -> Bool {
  (every first in firsts { is_first(first, group) }) and every episode in group {
    any first in firsts { first.zone == episode.zone }
  }
}

// Says that the swing could have come to each zone from its source, which is no later than itself.
spec fn are_sources(
  sources: [Int],
  firsts: [Episode],
  group: [Episode],
  greenhouse: Greenhouse,
  too_close: Window,
) -> Bool {
  sources.size == firsts.size and every k, source in sources {
    0 <= source < firsts.size
      and firsts[source].onset.latest <= firsts[k].onset.latest
      and reaches(firsts[source], firsts[k], group, greenhouse, too_close)
  }
}

// Says that none of the first `count` zones is a step away from this one and has a later source.
spec fn has_passed_on(
  from: Int,
  count: Int,
  sources: [Int],
  firsts: [Episode],
  greenhouse: Greenhouse,
  too_close: Window,
) -> Bool {
  every to in 0..count {
    if is_step(firsts[from], firsts[to], greenhouse, too_close) {
      firsts[sources[to]].onset.latest <= firsts[sources[from]].onset.latest
    }
  }
}

proof fn by_route(route: Route, group: [Episode], greenhouse: Greenhouse, too_close: Window) {
  require route.is_open(group, greenhouse, too_close)
  claim reaches(route.stops[0], route.stops[route.stops.size - 1], group, greenhouse, too_close)
}

proof fn reaches_itself(
  first: Episode,
  group: [Episode],
  greenhouse: Greenhouse,
  too_close: Window,
) {
  require is_first(first, group)
  claim reaches(first, first, group, greenhouse, too_close)

  by_route(Route { stops: [first] }, group, greenhouse, too_close)
}

proof fn one_more_step(
  source: Episode,
  from: Episode,
  to: Episode,
  group: [Episode],
  greenhouse: Greenhouse,
  too_close: Window,
) {
  require reaches(source, from, group, greenhouse, too_close)
  require is_first(to, group), is_step(from, to, greenhouse, too_close)
  claim reaches(source, to, group, greenhouse, too_close)

  prove every route: Route {
    if route.is_open(group, greenhouse, too_close)
        and route.stops[0] == source
        and route.stops[route.stops.size - 1] == from {
      reaches(source, to, group, greenhouse, too_close)
    }
  } by {
    by_route(Route { stops: route.stops + [to] }, group, greenhouse, too_close)
  }
}

// Once every zone has passed its source on, each stop's source is no later than the route's start.
proof fn along_route(
  route: Route,
  stop: Int,
  sources: [Int],
  firsts: [Episode],
  group: [Episode],
  greenhouse: Greenhouse,
  too_close: Window,
) {
  require are_firsts(firsts, group), are_sources(sources, firsts, group, greenhouse, too_close)
  require every k in 0..firsts.size {
    has_passed_on(k, firsts.size, sources, firsts, greenhouse, too_close)
  }

  require route.is_open(group, greenhouse, too_close), 0 <= stop < route.stops.size
  claim every k, first in firsts {
    if first == route.stops[stop] {
      firsts[sources[k]].onset.latest <= route.stops[0].onset.latest
    }
  }

  if stop > 0 {
    along_route(route, stop - 1, sources, firsts, group, greenhouse, too_close)
  }
}

// So if any zone that reaches this one is clearly earlier, its source is.
proof fn source_decides(
  at: Int,
  sources: [Int],
  firsts: [Episode],
  group: [Episode],
  greenhouse: Greenhouse,
  too_close: Window,
) {
  require are_firsts(firsts, group), are_sources(sources, firsts, group, greenhouse, too_close)
  require every k in 0..firsts.size {
    has_passed_on(k, firsts.size, sources, firsts, greenhouse, too_close)
  }

  require 0 <= at < firsts.size
  claim is_ahead(firsts[sources[at]], firsts[at], too_close)
    == could_have_followed(firsts[at].zone, group, greenhouse, too_close)

  prove every route: Route {
    if route.is_open(group, greenhouse, too_close)
        and route.stops[route.stops.size - 1] == firsts[at] {
      firsts[sources[at]].onset.latest <= route.stops[0].onset.latest
    }
  } by {
    along_route(route, route.stops.size - 1, sources, firsts, group, greenhouse, too_close)
  }
}
