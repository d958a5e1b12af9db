// Decides which zone began a swing, if the onsets allow it.
import ./criteria { Window }
import ./episodes { Episode }
import ./onset { Onset }

fn is_clearly_before(a: Onset, b: Onset, too_close: Window) -> Bool {
  not b.may_predate_log and b.earliest - a.latest > too_close
}

// Says that, going by the log, the episode could really have begun at this time.
spec fn could_begin(episode: Episode, at: Moment) -> Bool {
  at <= episode.onset.latest and (episode.onset.may_predate_log or episode.onset.earliest <= at)
}

spec fn leads(first: Episode, group: [Episode], too_close: Window) -> Bool {
  every other in group {
    other.zone == first.zone
      or (not other.onset.may_predate_log and other.onset.earliest - first.onset.latest > too_close)
  }
}

// Returns the zones that may have started the swing: the first that's known to have been swinging,
// and any that weren't clearly later. A starter is named only if there's just one.
pub fn suspects(group: [Episode], too_close: Window) -> List<Text> {
  require not group.is_empty()

  claim not result.is_empty()
  claim (result.size == 1) == any episode in group { leads(episode, group, too_close) }

  // Nobody is blamed wrongly: whenever each episode really began, the starter's was well ahead.
  claim if result.size == 1 {
    any named in group {
      named.zone == result[0] and every other in group {
        every ours: Moment {
          every theirs: Moment {
            if other.zone != named.zone
                and could_begin(named, ours)
                and could_begin(other, theirs) {
              theirs - ours > too_close
            }
          }
        }
      }
    }
  }

  first = group.min_by(episode => episode.onset.latest) else panic("the group isn't empty")
  var zones: List<Text> = [first.zone]
  for at, episode in group {
    invariant (zones.size == 1) == leads(first, group[..at], too_close)

    if not is_clearly_before(first.onset, episode.onset, too_close) {
      zones.push_unique(episode.zone)
    }
  }

  zones
}
