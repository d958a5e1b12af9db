// Finds the swings that start during a wider episode on the same pipe, and may only be its wake.
import ./clock { Span }
import ./episodes { Episode }
import ./greenhouse { Greenhouse }
import ./swings { Swing }

// An episode as the report's table shows it, from the end of its onset's range to its `until`.
data Footprint { zone: Text, span: Span, width: Int }

fn footprint_of(episode: Episode, greenhouse: Greenhouse) -> Footprint {
  Footprint {
    zone: episode.zone,
    span: Span { start: episode.onset.latest, end: episode.span().end }.as_shown(),
    width: episode.width(greenhouse.zones[episode.zone]),
  }
}

fn can_stir(wide: Footprint, narrow: Footprint, greenhouse: Greenhouse) -> Bool {
  episodes.is_clearly_wider(wide.width, narrow.width)
    and wide.zone != narrow.zone
    and greenhouse.share_a_supply(wide.zone, narrow.zone)
}

spec fn leaves_wake(wide: Footprint, narrow: Footprint, greenhouse: Greenhouse) -> Bool {
  wide.span.start <= narrow.span.start <= wide.span.end
    and wide.width >= narrow.width + 10
    and wide.zone != narrow.zone
    and greenhouse.zones.get(wide.zone) is some(one)
    and greenhouse.zones.get(narrow.zone) is some(other)
    and any supply in one.supplies { other.supplies.has(supply) }
}

fn stirred_by(footprints: [Footprint], firsts: [Footprint], greenhouse: Greenhouse) -> List<Bool> {
  require firsts.map(first => first.span.start).is_sorted()

  claim result.size == firsts.size and every k, first in firsts {
    result[k] == any wide in footprints { leaves_wake(wide, first, greenhouse) }
  }

  var is_stirred = List.filled(firsts.size, false)
  for done, wide in footprints {
    invariant is_stirred.size == firsts.size and every j, first in firsts {
      is_stirred[j] == any i in 0..done { leaves_wake(footprints[i], first, greenhouse) }
    }

    for k in firsts.partition_point(first => first.span.start < wide.span.start)..firsts.size {
      invariant is_stirred.size == firsts.size and every j, first in firsts {
        is_stirred[j]
          == ((j < k and leaves_wake(wide, first, greenhouse))
            or any i in 0..done { leaves_wake(footprints[i], first, greenhouse) })
      }

      if firsts[k].span.start > wide.span.end { break }
      if can_stir(wide, firsts[k], greenhouse) { is_stirred[k] = true }
    }
  }

  is_stirred
}

// Says of each swing whether its first episode starts in a wake. They have to be oldest first.
pub fn find(found: [Swing], greenhouse: Greenhouse) -> List<Bool> {
  firsts = found.map(swing => footprint_of(swing.episodes[0], greenhouse))
  footprints =
    found.flat_map(swing => swing.episodes.map(episode => footprint_of(episode, greenhouse)))
  stirred_by(footprints, firsts, greenhouse)
}
