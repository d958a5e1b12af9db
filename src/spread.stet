// Works out which zones a swing could have reached through the pipes, by the time that they began.
part proofs/spread

import ./criteria { Window }
import ./episodes { Episode }
import ./greenhouse { Greenhouse }
import ./links
import ./starter

// Says that the episode is its zone's first in the swing.
spec fn is_first(episode: Episode, group: [Episode]) -> Bool {
  group.first_where(other => other.zone == episode.zone) == episode
}

spec fn is_ahead(a: Episode, b: Episode, too_close: Window) -> Bool {
  not b.onset.may_predate_log and b.onset.earliest - a.onset.latest > too_close
}

// Says that two zones share a supply, and that the second isn't clearly earlier.
spec fn is_step(from: Episode, to: Episode, greenhouse: Greenhouse, too_close: Window) -> Bool {
  opaque

  links.have_one_supply(from, to, greenhouse) and not is_ahead(to, from, too_close)
}

spec data Route { stops: List<Episode> }

// Says that each step is between two of the swing's zones, going by their first episodes.
spec fn Route.is_open(self, group: [Episode], greenhouse: Greenhouse, too_close: Window) -> Bool {
  not @stops.is_empty()
    and (every stop in @stops { is_first(stop, group) })
    and every k in 1..@stops.size { is_step(@stops[k - 1], @stops[k], greenhouse, too_close) }
}

spec fn reaches(
  from: Episode,
  to: Episode,
  group: [Episode],
  greenhouse: Greenhouse,
  too_close: Window,
) -> Bool {
  opaque

  any route: Route {
    route.is_open(group, greenhouse, too_close)
      and route.stops[0] == from
      and route.stops[route.stops.size - 1] == to
  }
}

// Says that a clearly earlier zone could have passed the swing to this one.
pub spec fn could_have_followed(
  zone: Str,
  group: [Episode],
  greenhouse: Greenhouse,
  too_close: Window,
) -> Bool {
  opaque

  group.first_where(episode => episode.zone == zone) is some(own) and any source in group {
    is_ahead(source, own, too_close) and reaches(source, own, group, greenhouse, too_close)
  }
}

fn first_episodes(group: [Episode]) -> List<Episode> {
  claim are_firsts(result, group)

  var firsts = List<Episode>()
  for episode in group {
    if not firsts.any(first => first.zone == episode.zone) { firsts.push(episode) }
  }

  firsts
}

fn can_pass(from: Episode, to: Episode, greenhouse: Greenhouse, too_close: Window) -> Bool {
  claim result == is_step(from, to, greenhouse, too_close)

  not starter.is_clearly_before(to.onset, from.onset, too_close)
    and greenhouse.share_a_supply(from.zone, to.zone)
}

// Returns the zones that no clearly earlier one could have passed the swing to, in the group's
// order.
pub fn out_of_reach(group: [Episode], greenhouse: Greenhouse, too_close: Window) -> List<Text> {
  claim every episode in group {
    result.has(episode.zone) == not could_have_followed(episode.zone, group, greenhouse, too_close)
  }

  // For each zone, this finds the earliest one that the swing could have come from, which may be
  // itself. The earliest are taken first, so that each answer only changes once.
  firsts = first_episodes(group)
  var sources = List.filled_by(firsts.size, k => k)
  var pending = sources.reversed()
  prove every first in firsts { reaches(first, first, group, greenhouse, too_close) } by {
    reaches_itself(first, group, greenhouse, too_close)
  }

  while pending.pop() is some(from) {
    invariant are_sources(sources, firsts, group, greenhouse, too_close)
    invariant every k in pending { 0 <= k < firsts.size }
    invariant every k in 0..firsts.size {
      pending.has(k) or has_passed_on(k, firsts.size, sources, firsts, greenhouse, too_close)
    }

    for to in 0..firsts.size {
      invariant are_sources(sources, firsts, group, greenhouse, too_close)
      invariant every k in pending { 0 <= k < firsts.size }
      invariant has_passed_on(from, to, sources, firsts, greenhouse, too_close)
      invariant every k in 0..firsts.size {
        k == from
          or pending.has(k)
          or has_passed_on(k, firsts.size, sources, firsts, greenhouse, too_close)
      }

      if firsts[sources[from]].onset.latest < firsts[sources[to]].onset.latest
          and can_pass(firsts[from], firsts[to], greenhouse, too_close) {
        proof one_more_step(
          firsts[sources[from]],
          firsts[from],
          firsts[to],
          group,
          greenhouse,
          too_close,
        )
        sources[to] = sources[from]
        pending.push(to)
      }
    }
  }

  prove every k, first in firsts {
    is_ahead(firsts[sources[k]], first, too_close)
      == could_have_followed(first.zone, group, greenhouse, too_close)
  } by {
    source_decides(k, sources, firsts, group, greenhouse, too_close)
  }

  var zones = List<Text>()
  for k, first in firsts {
    invariant every zone in zones { not could_have_followed(zone, group, greenhouse, too_close) }
    invariant every j in 0..k {
      zones.has(firsts[j].zone) or could_have_followed(firsts[j].zone, group, greenhouse, too_close)
    }

    if not starter.is_clearly_before(firsts[sources[k]].onset, first.onset, too_close) {
      zones.push(first.zone)
    }
  }

  zones
}
