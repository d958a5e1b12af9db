// Marks the zones that are worth a look in each swing. A mark is advice, and no verdict reads it.
// No dates are known here, so picking some can't change whom a swing marks.
import ./clock { Span }
import ./clues { Clue, Score, Suspect }
import ./criteria { Criteria }
import ./greenhouse { Greenhouse }
import ./sticking
import ./swings { Role, Swing }
import ./wakes

pub type Reason = started | alone | began_apart | by_clues  // In the worklist's order.

// What one swing says of one of its zones.
pub data Entry {
  zone: Text,
  heading: Span,
  is_sticking: Bool,
  mark: Reason?,
  clues: List<Clue>,  // Empty unless they earned it the mark.
}

pub data Advice {
  entries: List<Entry>,  // One for each of the swing's zones.
  is_undecided: Bool,
  is_in_a_wake: Bool,
}

fn is_sticking(zone: Str, swing: Swing, greenhouse: Greenhouse, criteria: Criteria) -> Bool {
  swing.episodes_of(zone).any(episode => {
    sticking.signs(greenhouse.zones[zone], episode, criteria.min_swing) is some([_, ..])
  })
}

fn suspect(zone: Str, swing: Swing, greenhouse: Greenhouse, criteria: Criteria) -> Suspect {
  own = swing.episodes_of(zone)
  widths = own.map(episode => episode.width(greenhouse.zones[zone]))
  Suspect {
    zone,
    is_sticking: is_sticking(zone, swing, greenhouse, criteria),
    width: widths.max() else panic("a suspect has an episode"),
    in_full_by: own[0].onset.latest,
    may_predate_log: own.any(episode => episode.onset.may_predate_log),
    is_disturbed: swing.disturbances.any(found => found.zone == zone and found.event is not none),
  }
}

fn favorite(swing: Swing, greenhouse: Greenhouse, criteria: Criteria) -> Score? {
  if swing.suspects.size == 1 { return none }
  suspects = swing.suspects.map(zone => suspect(zone, swing, greenhouse, criteria))
  clues.favorite(suspects, criteria.too_close)
}

table mark_for(role: Role, is_favorite: Bool) -> Reason? {
  :started          | _     => :started
  :alone            | _     => :alone
  :began_apart      | _     => :began_apart
  :may_have_started | true  => :by_clues
  :may_have_started | false => none
  :followed         | _     => none
}

// Says that each of the swing's zones has one entry, whose mark goes by its role in the report.
spec fn Advice.agrees_with(self, swing: Swing) -> Bool {
  (every episode in swing.episodes {
    any entry in @entries { entry.zone == episode.zone }
  })
    and (every k, entry in @entries {
      every j in 0..k { @entries[j].zone != entry.zone }
    })
    and every entry in @entries {
      role = swing.role(entry.zone)
      (any episode in swing.episodes { episode.zone == entry.zone })
        and (entry.mark == :started) == (role is :started)
        and (entry.mark == :alone) == (role is :alone and not @is_in_a_wake)
        and (entry.mark == :began_apart) == (role is :began_apart)
        and (if entry.mark == :by_clues { role is :may_have_started })
    }
}

// Says that if the onsets are too close to order, no zone started the swing, and at most one
// suspect is marked, on two clues or more.
spec fn Advice.blames_nobody(self, swing: Swing) -> Bool {
  if swing.episodes.size > 1 and swing.suspects.size > 1 {
    every entry in @entries {
      entry.mark != :started
        and if entry.mark is not none and swing.suspects.has(entry.zone) {
          entry.mark == :by_clues
            and entry.clues.size >= 2
            and not @is_undecided
            and every other in @entries {
              if other.mark is not none and swing.suspects.has(other.zone) {
                other.zone == entry.zone
              }
            }
        }
    }
  } else {
    true
  }
}

// Says that nobody is sent to a follower's valve, or kept from a lone one that may be sticking.
spec fn Advice.does_no_harm(self, swing: Swing) -> Bool {
  every entry in @entries {
    (if swing.role(entry.zone) is :followed { entry.mark is none })
      and (if swing.episodes.size == 1 and entry.is_sticking { entry.mark is not none })
  }
}

fn advise(swing: Swing, is_stirred: Bool, greenhouse: Greenhouse, criteria: Criteria) -> Advice {
  claim result.agrees_with(swing) and result.blames_nobody(swing) and result.does_no_harm(swing)
  claim if result.is_in_a_wake { is_stirred and swing.episodes.size == 1 }
  claim if is_stirred and swing.episodes.size == 1 {
    every entry in result.entries { result.is_in_a_wake == not entry.is_sticking }
  }

  claim every entry in result.entries {
    (entry.mark == :by_clues)
      == (swing.role(entry.zone) is :may_have_started
        and favorite(swing, greenhouse, criteria)?.zone == entry.zone)
  }

  heading = swing.heading()
  first = swing.episodes[0].zone
  is_in_a_wake = is_stirred
    and swing.role(first) is :alone
    and not is_sticking(first, swing, greenhouse, criteria)
  best = favorite(swing, greenhouse, criteria)
  entries = swing.zones().map(zone => {
    Entry {
      zone,
      heading,
      is_sticking: is_sticking(zone, swing, greenhouse, criteria),
      mark: if is_in_a_wake { none } else { mark_for(swing.role(zone), best?.zone == zone) },
      clues: if best is some(score) and score.zone == zone { score.clues } else { [] },
    }
  })

  Advice { entries, is_undecided: swing.suspects.size > 1 and best is none, is_in_a_wake }
}

// Returns the advice for each swing. It needs them all, oldest first, since any can leave a wake.
pub fn find(found: [Swing], greenhouse: Greenhouse, criteria: Criteria) -> List<Advice> {
  // Rules 4 and 8 of NOTES.md.
  claim result.size == found.size and every k, advice in result {
    advice.agrees_with(found[k])
      and advice.blames_nobody(found[k])
      and advice.does_no_harm(found[k])
  }

  is_stirred = wakes.find(found, greenhouse)
  List.filled_by(found.size, k => advise(found[k], is_stirred[k], greenhouse, criteria))
}
