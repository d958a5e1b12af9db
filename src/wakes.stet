// Finds the swings that start during a wider episode on the same pipe, and may only be its wake.
import ./clock { Span }
import ./episodes { Episode }
import ./greenhouse { Greenhouse }
import ./swings { Swing }

// An episode as the report's table shows it, from the end of its onset's range to its `until`.
data Run { zone: Text, span: Span, width: Int }

fn run_of(episode: Episode, greenhouse: Greenhouse) -> Run {
  Run {
    zone: episode.zone,
    span: Span { start: episode.onset.latest, end: episode.span().end }.as_shown(),
    width: episode.width(greenhouse.zones[episode.zone]),
  }
}

fn can_stir(wide: Run, narrow: Run, greenhouse: Greenhouse) -> Bool {
  episodes.is_clearly_wider(wide.width, narrow.width)
    and wide.zone != narrow.zone
    and greenhouse.share_a_supply(wide.zone, narrow.zone)
}

// Says of each swing whether its first episode starts in a wake. They have to be oldest first.
pub fn find(found: [Swing], greenhouse: Greenhouse) -> List<Bool> {
  firsts = found.map(swing => run_of(swing.episodes[0], greenhouse))
  runs = found.flat_map(swing => swing.episodes.map(episode => run_of(episode, greenhouse)))
  var is_stirred = List.filled(firsts.size, false)
  for run in runs {
    for k in firsts.partition_point(first => first.span.start < run.span.start)..firsts.size {
      if firsts[k].span.start > run.span.end { break }
      if can_stir(run, firsts[k], greenhouse) { is_stirred[k] = true }
    }
  }

  is_stirred
}
