// Marks the zones that are worth a look in each swing. A mark is advice, and no verdict reads it.
// No dates are known here, so picking some can't change whom a swing marks.
import ./clock { Span }
import ./clues { Clue, Score, Suspect }
import ./criteria { Criteria }
import ./greenhouse { Greenhouse }
import ./sticking
import ./swings { Role, Swing }
import ./wakes

pub type Reason = started | alone | began_apart | by_clues  // In the worklist's order.

// What one swing says of one of its zones.
pub data Entry {
  zone: Text,
  heading: Span,
  is_sticking: Bool,
  mark: Reason?,
  clues: List<Clue>,  // Empty unless they earned it the mark.
}

pub data Advice {
  heading: Span,
  entries: List<Entry>,  // One for each of the swing's zones.
  is_undecided: Bool,
  is_in_a_wake: Bool,
}

fn is_sticking(zone: Str, swing: Swing, greenhouse: Greenhouse, criteria: Criteria) -> Bool {
  swing.episodes.any(episode => {
    episode.zone == zone
      and sticking.signs(greenhouse.zones[zone], episode, criteria.min_swing) is some([_, ..])
  })
}

fn suspect(zone: Str, swing: Swing, greenhouse: Greenhouse, criteria: Criteria) -> Suspect {
  own = swing.episodes.filter(episode => episode.zone == zone)
  widths = own.map(episode => episode.width(greenhouse.zones[zone]))
  Suspect {
    zone,
    is_sticking: is_sticking(zone, swing, greenhouse, criteria),
    width: widths.max() else panic("a suspect has an episode"),
    in_full_by: own[0].onset.latest,
    may_predate_log: own.any(episode => episode.onset.may_predate_log),
    is_disturbed: swing.disturbances.any(found => found.zone == zone and found.event is not none),
  }
}

fn favorite(swing: Swing, greenhouse: Greenhouse, criteria: Criteria) -> Score? {
  if swing.suspects.size == 1 { return none }
  suspects = swing.suspects.map(zone => suspect(zone, swing, greenhouse, criteria))
  clues.favorite(suspects, criteria.too_close)
}

table mark_for(role: Role, is_favorite: Bool) -> Reason? {
  :started          | _     => :started
  :alone            | _     => :alone
  :began_apart      | _     => :began_apart
  :may_have_started | true  => :by_clues
  :may_have_started | false => none
  :followed         | _     => none
}

fn advise(swing: Swing, is_stirred: Bool, greenhouse: Greenhouse, criteria: Criteria) -> Advice {
  heading = swing.heading()
  first = swing.episodes[0].zone
  is_in_a_wake = is_stirred
    and swing.role(first) is :alone
    and not is_sticking(first, swing, greenhouse, criteria)
  best = favorite(swing, greenhouse, criteria)
  entries = Set.of(swing.episodes.map(episode => episode.zone)).keys().map(zone => {
    Entry {
      zone,
      heading,
      is_sticking: is_sticking(zone, swing, greenhouse, criteria),
      mark: if is_in_a_wake { none } else { mark_for(swing.role(zone), best?.zone == zone) },
      clues: if best is some(score) and score.zone == zone { score.clues } else { [] },
    }
  })

  Advice { heading, entries, is_undecided: swing.suspects.size > 1 and best is none, is_in_a_wake }
}

// Returns the advice for each swing. It needs them all, oldest first, since any can leave a wake.
pub fn find(found: [Swing], greenhouse: Greenhouse, criteria: Criteria) -> List<Advice> {
  is_stirred = wakes.find(found, greenhouse)
  List.filled_by(found.size, k => advise(found[k], is_stirred[k], greenhouse, criteria))
}
