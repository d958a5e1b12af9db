// Decides which zone began a swing, if the onsets allow it.
import ./criteria { Window }
import ./episodes { Episode }
import ./onset { Onset }

pub fn is_clearly_before(a: Onset, b: Onset, too_close: Window) -> Bool {
  not b.may_predate_log and b.earliest - a.latest > too_close
}

// Says that, going by the log, the episode could really have begun at this time.
pub spec fn could_begin(episode: Episode, at: Moment) -> Bool {
  at <= episode.onset.latest and (episode.onset.may_predate_log or episode.onset.earliest <= at)
}

pub spec fn leads(first: Episode, group: [Episode], too_close: Window) -> Bool {
  every other in group {
    other.zone == first.zone
      or (not other.onset.may_predate_log and other.onset.earliest - first.onset.latest > too_close)
  }
}

// Says that no episode is known to have begun clearly before this one.
spec fn may_be_first(episode: Episode, group: [Episode], too_close: Window) -> Bool {
  episode.onset.may_predate_log
    or every other in group { episode.onset.earliest - other.onset.latest <= too_close }
}

// Says that these are all of the zones that may have been first, and no others.
pub spec fn are_suspects(zones: [Text], group: [Episode], too_close: Window) -> Bool {
  (every episode in group {
    if may_be_first(episode, group, too_close) { zones.has(episode.zone) }
  })
    and every zone in zones {
      any episode in group {
        episode.zone == zone and may_be_first(episode, group, too_close)
      }
    }
}

// Returns the zones that may have started the swing: the first that's known to have been swinging,
// and any that weren't clearly later. A starter is named only if there's just one.
pub fn suspects(group: [Episode], too_close: Window) -> List<Text> {
  require not group.is_empty()

  claim not result.is_empty() and are_suspects(result, group, too_close)
  claim (result.size == 1) == any episode in group { leads(episode, group, too_close) }

  // Nobody is blamed wrongly: whenever each episode really began, the starter's was well ahead.
  claim if result.size == 1 {
    any named in group {
      named.zone == result[0] and every other in group {
        every ours: Moment {
          every theirs: Moment {
            if other.zone != named.zone
                and could_begin(named, ours)
                and could_begin(other, theirs) {
              theirs - ours > too_close
            }
          }
        }
      }
    }
  }

  first = group.min_by(episode => episode.onset.latest) else panic("the group isn't empty")
  var zones: List<Text> = [first.zone]
  for episode in group {
    if not is_clearly_before(first.onset, episode.onset, too_close) {
      zones.push_unique(episode.zone)
    }
  }

  zones
}

// How far the starter was ahead of the next zone, at the least.
pub data Lead { over: Text, length: Duration }

// Says that no other zone's onset range begins sooner than `lead.length` after `first`'s ends, and
// that the zone which is named begins just then.
pub spec fn is_lead(lead: Lead, first: Episode, group: [Episode]) -> Bool {
  lead.over != first.zone
    and (every other in group {
      other.zone == first.zone or other.onset.earliest - first.onset.latest >= lead.length
    })
    and any next in group {
      next.zone == lead.over and next.onset.earliest - first.onset.latest == lead.length
    }
}

// Returns none if no other zone swung.
pub fn lead(first: Episode, group: [Episode]) -> Lead? {
  claim (result is none) == every other in group { other.zone == first.zone }
  claim if result is some(found) { is_lead(found, first, group) }

  // It's never overstated: whenever each episode really began, the starter's was that far ahead.
  claim if result is some(found) and leads(first, group, 0s) {
    every other in group {
      every ours: Moment {
        every theirs: Moment {
          if other.zone != first.zone and could_begin(first, ours) and could_begin(other, theirs) {
            theirs - ours >= found.length
          }
        }
      }
    }
  }

  followers = group.filter(episode => episode.zone != first.zone)
  next = try followers.min_by(episode => episode.onset.earliest)
  Lead { over: next.zone, length: next.onset.earliest - first.onset.latest }
}
