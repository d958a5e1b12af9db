// Finds the zones that moved before a swing's suspects, but too briefly to be among them. The
// swings are only read here, so such a zone can't change one or its verdict.
import ./criteria { Criteria }
import ./episodes { Episode }
import ./greenhouse { Greenhouse }
import ./links
import ./starter
import ./swings { Swing }

pub data Mover { zone: Text, by: Moment }  // `by` is the end of its onset's range.

// Says that the zone isn't in the swing but is on a suspect's pipe, and that whenever the swing's
// episodes really began, that was well after the time that's given.
spec fn is_fair(mover: Mover, swing: Swing, greenhouse: Greenhouse, criteria: Criteria) -> Bool {
  opaque

  (any suspect in swing.suspects {
    greenhouse.zones.get(mover.zone) is some(own)
      and greenhouse.zones.get(suspect) is some(other)
      and any supply in own.supplies { other.supplies.has(supply) }
  })
    and every episode in swing.episodes {
      episode.zone != mover.zone and every began: Moment {
        if starter.could_begin(episode, began) { began - mover.by > criteria.too_close }
      }
    }
}

// What's clearly earlier than the suspects is clearly earlier than the rest of the swing too.
fn moved_first(brief: Episode, swing: Swing, greenhouse: Greenhouse, criteria: Criteria) -> Bool {
  claim if result {
    is_fair(Mover { zone: brief.zone, by: brief.onset.latest }, swing, greenhouse, criteria)
  }

  swing.episodes.all(episode => {
    episode.zone != brief.zone
      and starter.is_clearly_before(brief.onset, episode.onset, criteria.too_close)
  })
    and swing.episodes.any(episode => {
      links.are_linked(brief, episode, greenhouse, criteria.tolerance)
        and swing.suspects.has(episode.zone)
    })
}

spec fn are_fair(
  movers: [List<Mover>],
  found: [Swing],
  greenhouse: Greenhouse,
  criteria: Criteria,
) -> Bool {
  movers.size == found.size and every k, listed in movers {
    every mover in listed { is_fair(mover, found[k], greenhouse, criteria) }
  }
}

data Start { earliest: Moment, swing: Int }

// Returns a list for each swing, in order of time and then of name.
pub fn find(found: [Swing], greenhouse: Greenhouse, criteria: Criteria) -> List<List<Mover>> {
  claim are_fair(result, found, greenhouse, criteria)

  // Nothing is clearly earlier than a swing that may have begun before the logs.
  var starts = List<Start>()
  for k, swing in found {
    if swing.earliest() is some(earliest) { starts.push(Start { earliest, swing: k }) }
  }

  starts.sort_by(start => start.earliest)
  var movers = List.filled(found.size, List<Mover>())
  for _, zone in greenhouse.zones {
    invariant are_fair(movers, found, greenhouse, criteria)

    var briefs = episodes.find(zone, Criteria { ..criteria, cycles: 2 })
    briefs.sort_by(brief => brief.onset.latest)
    for brief in briefs {
      // To be both earlier and linked, it has to be swinging when the swing can first have begun.
      for start in starts[starts.partition_point(each => each.earliest <= brief.onset.latest)..] {
        if start.earliest > brief.last_sign { break }
        if moved_first(brief, found[start.swing], greenhouse, criteria)
            and not movers[start.swing].any(mover => mover.zone == brief.zone) {
          movers[start.swing].push(Mover { zone: brief.zone, by: brief.onset.latest })
        }
      }
    }
  }

  movers.map(listed => listed.sorted_by(mover => (mover.by, mover.zone)))
}
