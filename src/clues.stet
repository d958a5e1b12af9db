// Compares the suspects of a swing that has no starter, to see if one is worth a look.
import ./criteria { Window }
import ./episodes

pub type Clue = sticking | widest | first_in_full | disturbed  // In the worklist's order.

const clues_needed = 2

// What the report shows of a suspect.
pub data Suspect {
  zone: Text,
  is_sticking: Bool,
  width: Int,          // That of its widest episode.
  in_full_by: Moment,  // The end of its first onset's range.
  may_predate_log: Bool,
  is_disturbed: Bool,  // Whether it's given a vent or lamp event.
}

fn Suspect.beats(self, other: Suspect, clue: Clue, too_close: Window) -> Bool {
  match clue {
    :sticking => @is_sticking and not other.is_sticking
    :widest => episodes.is_clearly_wider(@width, other.width)
    :first_in_full => not @may_predate_log
      and not other.may_predate_log
      and other.in_full_by - @in_full_by > too_close
    :disturbed => @is_disturbed and not other.is_disturbed
  }
}

spec fn Suspect.earns(self, clue: Clue, suspects: [Suspect], too_close: Window) -> Bool {
  match clue {
    :sticking => @is_sticking and every other in suspects {
      if other.is_sticking { other.zone == @zone }
    }
    :widest => every other in suspects { other.zone == @zone or @width >= other.width + 10 }
    :first_in_full => not @may_predate_log and every other in suspects {
      other.zone == @zone
        or (not other.may_predate_log and other.in_full_by - @in_full_by > too_close)
    }
    :disturbed => @is_disturbed and every other in suspects {
      if other.is_disturbed { other.zone == @zone }
    }
  }
}

// A clue goes to the suspect that beats every other on it.
fn clues_of(suspect: Suspect, suspects: [Suspect], too_close: Window) -> List<Clue> {
  claim if any other in suspects { other.zone != suspect.zone } {
    every clue: Clue { result.has(clue) == suspect.earns(clue, suspects, too_close) }
  }

  claim every k in 1..result.size { Int(result[k - 1]) < Int(result[k]) }

  Clue.all.filter(clue => {
    suspects.all(other => other.zone == suspect.zone or suspect.beats(other, clue, too_close))
  })
}

pub data Score { zone: Text, clues: List<Clue> }

spec fn Suspect.stands_out(self, suspects: [Suspect], too_close: Window) -> Bool {
  count = clues_of(self, suspects, too_close).size
  count >= 2 and every other in suspects {
    other.zone == @zone or clues_of(other, suspects, too_close).size < count
  }
}

// Returns the suspect that has enough clues, and more than any other.
pub fn favorite(suspects: [Suspect], too_close: Window) -> Score? {
  claim if result is none {
    every suspect in suspects { not suspect.stands_out(suspects, too_close) }
  }

  claim if result is some(best) {
    best.clues.size >= 2 and any suspect in suspects {
      suspect.zone == best.zone
        and suspect.stands_out(suspects, too_close)
        and best.clues == clues_of(suspect, suspects, too_close)
    }
  }

  scores = suspects.map(suspect => {
    Score { zone: suspect.zone, clues: clues_of(suspect, suspects, too_close) }
  })

  best = try scores.max_by(score => score.clues.size)
  is_tied = scores.any(other => other.zone != best.zone and other.clues.size == best.clues.size)
  if best.clues.size < clues_needed or is_tied { none } else { best }
}
