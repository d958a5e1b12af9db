// Puts the steps together, from a greenhouse's logs to its swings.
part proofs/swings

import ./clock { Span }
import ./criteria { Criteria, Tolerance, Window }
import ./disturbance { Disturbance }
import ./episodes { Episode }
import ./greenhouse { Greenhouse, Zone }
import ./links
import ./onset { Onset }
import ./spread
import ./starter { Lead }

// A group of linked episodes, or one that has no links.
pub data Swing {
  episodes: List<Episode>,          // In order of their onsets.
  suspects: List<Text>,             // The zones that may have started it. If just one, it did.
  began_apart: List<Text>,          // The other zones that can't have followed, in the same order.
  lead: Lead?,                      // The starter's, if one is named and another zone followed it.
  disturbances: List<Disturbance>,  // One for each suspect.
} where not episodes.is_empty() and not suspects.is_empty()

pub type Role = alone | started | may_have_started | began_apart | followed

pub fn Swing.role(self, zone: Str) -> Role {
  // A zone is only blamed if it's the one suspect, and only cleared if it's no suspect.
  claim (result is :started)
    == (@episodes.size > 1 and @suspects.size == 1 and @suspects[0] == zone)
  claim (result is :followed | :began_apart)
    == (@episodes.size > 1 and every name in @suspects { name != zone })
  claim (result is :alone) == (@episodes.size == 1)

  if @episodes.size == 1 { return :alone }
  if not @suspects.any(suspect => suspect == zone) {
    return if @began_apart.any(name => name == zone) { :began_apart } else { :followed }
  }

  if @suspects.size == 1 { :started } else { :may_have_started }
}

pub fn Swing.span(self) -> Span {
  last = @episodes.max_by(episode => episode.span().end) else panic("a swing has episodes")
  Span { start: @episodes[0].onset.latest, end: last.span().end }
}

// Returns each of its zones once.
pub fn Swing.zones(self) -> List<Text> {
  claim every episode in @episodes { result.has(episode.zone) }
  claim every k, zone in result {
    (any episode in @episodes { episode.zone == zone }) and every j in 0..k { result[j] != zone }
  }

  Set.of(@episodes.map(episode => episode.zone)).keys()
}

// Returns one zone's episodes, in order of their onsets.
pub fn Swing.episodes_of(self, zone: Str) -> List<read Episode> {
  var own = List<read Episode>()
  for episode in @episodes {
    if episode.zone == zone { own.push(episode) }
  }

  own
}

// Returns the times in the swing's heading.
pub fn Swing.heading(self) -> Span { @span().as_shown() }

// Returns the earliest time at which the swing can have begun, or none if that's before the logs.
pub fn Swing.earliest(self) -> Moment? {
  claim (result is none) == any episode in @episodes { episode.onset.may_predate_log }

  // Whenever each episode really began, what came by then wasn't an answer to it.
  claim if result is some(earliest) {
    (any episode in @episodes { starter.could_begin(episode, earliest) })
      and every episode in @episodes {
        every began: Moment {
          if starter.could_begin(episode, began) { earliest <= began }
        }
      }
  }

  if @episodes.any(episode => episode.onset.may_predate_log) { return none }
  first = @episodes.min_by(episode => episode.onset.earliest) else panic("a swing has episodes")
  first.onset.earliest
}

// Returns the pipes that feed more than one of its zones.
pub fn Swing.shared_supplies(self, greenhouse: Greenhouse) -> List<Text> {
  var zones_fed = Map<Text, Int>()
  for zone in @zones() {
    for supply in greenhouse.zones[zone].supplies { zones_fed.increment(supply) }
  }

  zones_fed.keys().filter(supply => zones_fed[supply] > 1).sorted()
}

// Says that the disturbance was looked for before the zone's own first onset, and no later than can
// be told apart from the start of the swing.
spec fn explains(found: Disturbance, zone: Zone, group: [Episode], criteria: Criteria) -> Bool {
  own = group.first_where(episode => episode.zone == zone.name) else return false
  limit = group[0].onset.latest + criteria.too_close
  found.is_from(
    zone,
    min(own.onset.earliest, limit) - criteria.lookback,
    min(own.onset.latest, limit),
  )
}

// Looks for what set the swing off, supposing that this zone started it. It then can't have begun
// clearly later than the first zone that's known to have been swinging.
fn disturbance_in(zone: Zone, group: [Episode], criteria: Criteria) -> Disturbance {
  claim explains(result, zone, group, criteria)

  own = group.first_where(episode => episode.zone == zone.name)
    else panic("a suspect has an episode")
  limit = group[0].onset.latest + criteria.too_close
  onset = Onset {
    earliest: min(own.onset.earliest, limit),
    first_sign: min(own.onset.first_sign, limit),
    latest: min(own.onset.latest, limit),
  }

  disturbance.find(zone, onset, criteria.lookback)
}

// Says that a starter is named just when the first episode is clearly ahead of every other zone's,
// and that the suspects and the lead are right.
spec fn Swing.is_fairly_blamed(self, too_close: Window) -> Bool {
  first = @episodes[0]
  has_right_lead = match @lead {
    some(lead) => @suspects.size == 1 and starter.is_lead(lead, first, @episodes)
    none => @suspects.size > 1 or every other in @episodes { other.zone == first.zone }
  }

  (every other in @episodes { first.onset.latest <= other.onset.latest })
    and starter.are_suspects(@suspects, @episodes, too_close)
    and (@suspects == [first.zone]) == starter.leads(first, @episodes, too_close)
    and (@suspects.size == 1) == starter.leads(first, @episodes, too_close)
    and has_right_lead
}

spec fn Swing.is_explained(self, greenhouse: Greenhouse, criteria: Criteria) -> Bool {
  @disturbances.size == @suspects.size and every k, name in @suspects {
    greenhouse.zones.get(name) is some(zone)
      and explains(@disturbances[k], zone, @episodes, criteria)
  }
}

// Says that a zone which is no suspect is cleared just when the swing could have come to it from a
// clearly earlier one, and that it's listed as having begun apart if not.
spec fn Swing.is_fairly_cleared(self, greenhouse: Greenhouse, too_close: Window) -> Bool {
  every episode in @episodes {
    was_in_reach = spread.could_have_followed(episode.zone, @episodes, greenhouse, too_close)
    is_suspect = @suspects.has(episode.zone)
    (@role(episode.zone) is :followed) == (not is_suspect and was_in_reach)
      and @began_apart.has(episode.zone) == (not is_suspect and not was_in_reach)
  }
}

// Works out who started a group's swing, and what set it off.
fn judge(members: [Episode], greenhouse: Greenhouse, criteria: Criteria) -> Swing {
  claim is_permutation(result.episodes, members)
  claim result.is_fairly_blamed(criteria.too_close)
  claim result.is_fairly_cleared(greenhouse, criteria.too_close)
  claim result.is_explained(greenhouse, criteria)

  group = members.sorted_by(episode => (episode.onset.latest, episode.zone))
  suspects = starter.suspects(group, criteria.too_close)
  Swing {
    lead: if suspects.size == 1 { starter.lead(group[0], group) } else { none },
    disturbances: suspects.map(name => disturbance_in(greenhouse.zones[name], group, criteria)),
    began_apart: spread.out_of_reach(group, greenhouse, criteria.too_close)
      .filter(zone => not suspects.has(zone)),
    suspects,
    episodes: group,
  }
}

// Says that the episode has enough cycles, all of which its zone's log shows outside its schedule.
spec fn is_real(episode: Episode, greenhouse: Greenhouse, criteria: Criteria) -> Bool {
  greenhouse.zones.get(episode.zone) is some(zone) and episodes.is_sound(episode, zone, criteria)
}

fn all_episodes(greenhouse: Greenhouse, criteria: Criteria) -> List<Episode> {
  require every name, zone in greenhouse.zones { zone.name == name }

  claim result == greenhouse.zones.values().flat_map(zone => episodes.find(zone, criteria))
  claim every episode in result { is_real(episode, greenhouse, criteria) }

  var found = List<Episode>()
  for _, zone in greenhouse.zones { found.append(episodes.find(zone, criteria)) }
  found
}

// Says that links connect all of the swing's episodes, and that none leads to one outside it.
spec fn Swing.is_one_group(
  self,
  found: [Episode],
  greenhouse: Greenhouse,
  tolerance: Tolerance,
) -> Bool {
  links.is_whole(@episodes, found, greenhouse, tolerance) and any order: List<Episode> {
    is_permutation(@episodes, order) and links.is_connected(order, greenhouse, tolerance)
  }
}

// Returns the swings, oldest first.
pub fn find(greenhouse: Greenhouse, criteria: Criteria) -> List<Swing> {
  // Each of the zones' episodes is in just one swing.
  claim is_permutation(result.flat_map(swing => swing.episodes), all_episodes(greenhouse, criteria))

  // Rules 1 and 2 of NOTES.md.
  claim every swing in result {
    every episode in swing.episodes { is_real(episode, greenhouse, criteria) }
  }

  // Rules 3 to 6.
  claim every swing in result {
    swing.is_one_group(all_episodes(greenhouse, criteria), greenhouse, criteria.tolerance)
  }

  claim every swing in result { swing.is_fairly_blamed(criteria.too_close) }
  claim every swing in result { swing.is_fairly_cleared(greenhouse, criteria.too_close) }
  claim every swing in result { swing.is_explained(greenhouse, criteria) }

  // No event is given as a cause unless it reached the zone, by about when the swing had begun.
  claim every swing in result {
    every cause in swing.disturbances {
      if cause.event is some(event) {
        greenhouse.zones.get(cause.zone) is some(zone)
          and zone.events.has(event)
          and every episode in swing.episodes {
            event.at <= episode.onset.latest + criteria.too_close
          }
      }
    }
  }

  found = all_episodes(greenhouse, criteria)
  groups = links.group(found, greenhouse, criteria.tolerance)
  swings = groups.map(members => judge(members, greenhouse, criteria))
  prove every k, swing in swings { swing.is_one_group(found, greenhouse, criteria.tolerance) } by {
    carried_over(swing, groups[k], found, greenhouse, criteria.tolerance)
  }

  proof regrouped(swings, groups)
  proof has_each(swings)
  prove every swing in swings {
    every episode in swing.episodes { is_real(episode, greenhouse, criteria) }
  }

  spec unsorted = swings
  sorted = swings.sorted_by(swing => swing.span().start)
  proof reordered(sorted, unsorted)
  sorted
}
