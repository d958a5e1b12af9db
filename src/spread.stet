// Works out which zones a swing could have reached through the pipes, by the time that they began.
import ./criteria { Window }
import ./episodes { Episode }
import ./greenhouse { Greenhouse }
import ./links

// Says that the episode is its zone's first in the swing.
spec fn is_first(episode: Episode, group: [Episode]) -> Bool {
  group.first_where(other => other.zone == episode.zone) == episode
}

spec fn is_ahead(a: Episode, b: Episode, too_close: Window) -> Bool {
  not b.onset.may_predate_log and b.onset.earliest - a.onset.latest > too_close
}

// Says that each step is between two of the swing's zones on one supply, and that none is to a zone
// that's clearly earlier.
spec fn is_route(
  route: [Episode],
  group: [Episode],
  greenhouse: Greenhouse,
  too_close: Window,
) -> Bool {
  (every episode in route { is_first(episode, group) }) and every k in 1..route.size {
    links.have_one_supply(route[k - 1], route[k], greenhouse)
      and not is_ahead(route[k], route[k - 1], too_close)
  }
}

// Says that a clearly earlier zone could have passed the swing to this one.
pub spec fn could_have_followed(
  zone: Str,
  group: [Episode],
  greenhouse: Greenhouse,
  too_close: Window,
) -> Bool {
  any route: [Episode] {
    not route.is_empty()
      and is_route(route, group, greenhouse, too_close)
      and route[route.size - 1].zone == zone
      and is_ahead(route[0], route[route.size - 1], too_close)
  }
}
