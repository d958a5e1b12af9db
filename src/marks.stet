// Marks the zones that are worth a look in each swing. A mark is advice, and no verdict reads it.
// No dates are known here, so picking some can't change whom a swing marks.
import ./clock { Span }
import ./criteria { Criteria }
import ./greenhouse { Greenhouse }
import ./sticking
import ./swings { Swing }

pub type Reason = started | alone | began_apart  // In the worklist's order.

// What one swing says of one of its zones.
pub data Entry { zone: Text, heading: Span, is_sticking: Bool, mark: Reason? }

pub data Advice {
  heading: Span,
  entries: List<Entry>,  // One for each of the swing's zones.
  is_undecided: Bool,
}

fn is_sticking(zone: Str, swing: Swing, greenhouse: Greenhouse, criteria: Criteria) -> Bool {
  swing.episodes.any(episode => {
    episode.zone == zone
      and sticking.signs(greenhouse.zones[zone], episode, criteria.min_swing) is some([_, ..])
  })
}

fn advise(swing: Swing, greenhouse: Greenhouse, criteria: Criteria) -> Advice {
  heading = swing.heading()
  entries = Set.of(swing.episodes.map(episode => episode.zone)).keys().map(zone => {
    mark: Reason? = match swing.role(zone) {
      :started => :started
      :alone => :alone
      :began_apart => :began_apart
      :may_have_started | :followed => none
    }

    Entry { zone, heading, is_sticking: is_sticking(zone, swing, greenhouse, criteria), mark }
  })

  Advice { heading, entries, is_undecided: swing.suspects.size > 1 }
}

// Returns the advice for each swing.
pub fn find(found: [Swing], greenhouse: Greenhouse, criteria: Criteria) -> List<Advice> {
  found.map(swing => advise(swing, greenhouse, criteria))
}
