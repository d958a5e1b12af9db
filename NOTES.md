# Notes

## Rules that must always hold
1. A cycle only counts if the log shows the valve opening and closing by as much as I asked for, and
   never during one of my scheduled day and night changes.
2. An episode has at least the number of complete cycles that I asked for. A zone with too few may
   be mentioned, but never changes a swing or its verdict.
3. Zones are only linked through a supply that they share.
4. When the onsets are too close to order, no zone is blamed. The worklist then counts none as
   `started`, and marks at most one suspect, on two clues or more. A mark is advice, not a verdict.
5. A zone is called a follower only if the swing could have reached it through the pipes from a zone
   that began clearly earlier.
6. A disturbance that's reported reached the zone, and came before the swing or is marked as
   doubtful.
7. A row that can't be understood is refused with its file and line, and never skipped.
8. The worklist and a history agree with the report. A history has each kept swing that its zone is
   in, once and under its usual number, and no other.
9. Picking dates never changes a swing, its number or whom it marks.
10. No "Not checked" warning under a counted swing is left out of the worklist or the history.
    Nor is one for a history's own zone, under any swing that the dates keep.
11. One missed cycle amid a steady rhythm never parts a follower from its starter, so long as both
    still have enough cycles. A starter that's left with too few has no episode, and at most "moved
    first".
12. A valve that swings smoothly is never said to jump.

## Other rules that a user would notice
**Reading the logs**
- Of a zone's two readings for the same time, the later row stands.
- Supplies' case is compared in any alphabet, and `ß` counts as `ss`. Accents make a different name.
- Positions are rounded to a tenth of a percent. A temperature outside -100 to 100 °C is refused as
  a sensor's error code.
- A valve's log is taken to be sampled if it often repeats a position, or nearly does at a steady
  pace. Its moves may then have come at any time since the row before. Fine steps within a stroke
  aren't repeats, and nor are rows that only come now and then to show that the log is alive.
- A zone in the layout with no valve rows is listed as not checked, at the top. A starter is still
  named among the others, as it is when a zone's log misses part of a swing.

**Rhythms**
- From one cycle to the next, an episode's period may change by up to half, plus one sample, going
  by either the cycles' starts or their middles.
- A missed cycle may be short on its way out or back, and a gap that hides one may last up to two
  periods. An episode goes on across one or two in a row, if its period stays within a third. A
  valve that stays out for one whole cycle doesn't stretch the period either.
- Small cycles have to keep time with the large ones. They shorten an episode's period if they fit
  the rest of its rhythm, or come between most of its cycles.
- A swing that runs through a scheduled change stays one episode. One that pauses for it has to
  swing to within a period of the change, and may be taken up to either side. The periods have to
  agree within a third, and a single cycle on one side has to be in time with the rest. Changes
  within a period of each other are one. If the change broke the rhythm off, or put it nearly half a
  period out, the time across it is left out of the period, and counting goes on from the first
  stroke after it.

**Onsets**
- An onset's range reaches back over smaller or uncounted cycles, and over gaps in the samples,
  until the valve was calm for two periods. If there wasn't a period of calm after the zone's
  previous episode, the range takes in that one's too. Links and the choice of a disturbance still
  go by the first sign after that episode.
- A zone whose log doesn't begin with a period of calm is never cleared of having started a swing.
- Cycles of a quarter to a half of `--min-swing` are part of an onset if they began within three
  periods, or if they keep a rhythm that began from calm within a day. Others are jitter.
- For an onset, a gap in the samples is over half a period, or over a fifth if it's more than twice
  their interval. With four samples to a period, one that's lost is a gap too, if the valve is on
  the move straight after it. Before a gap, the rhythm may have been slower by half of the gap's
  length, and any move in the last such period may be the swing's first.
- A first stroke is traced back for half a period, or for as long as the swing's own next strokes
  would take over it, plus a quarter. What came before that is drift.
- A first stroke may have begun before the log shows it. One that runs straight on from a scheduled
  change may have begun during that. A jump between two samples may have begun before the first, if
  that one is off the valve's rest. A gradual stroke in a log of movements may have been half done
  by its first row, and there a still valve's first move counts as a sign if a small cycle follows.

**Links and roles**
- Two zones share a supply only if layout.csv names it for both. A zone on two supplies can join
  them into one swing.
- Two rhythms match if their mean periods do, over the whole episodes or while both were swinging.
  Where cycles are large and small by turns, the period of the large ones alone can match too.
- Linked episodes have to overlap in time, from their first signs to their last. The last is the end
  of any cycles that keep up the rhythm but don't count, down to half of `--min-swing`. Of a gap in
  the samples, only the last two periods count for this.
- A zone that swings alone is reported as its own starter.
- A zone that began apart can still have passed the swing to others.
- A zone that moved first has to be linked straight to one of a suspect's episodes in the swing.
  None is mentioned if a suspect may have begun before its log did.

**Disturbances**
- Each suspect gets its own disturbance, and no other zone gets one. Only the zone's own events and
  those of the whole greenhouse can be that. The one that's closest to its own episode's first
  sign is given.

**Sticking**
- A sign of sticking has to show in half of an episode's cycles. One is a valve that rests part
  open for a quarter of a period, while the temperature drifts by 0.3 °C, and then jumps. In a
  sampled log, three or more samples have to show that rest. The other is a temperature that doesn't
  follow the valve: for a period, it stays within 0.3 °C of one level or of one steady pace.
- A cycle's rests are those before its two strokes. The calm before an episode, or after a scheduled
  change, only counts if one of the episode's other rests shows the sign too.
- A jump of several rows doesn't count if the rest could be the top of a smooth swing: that's if the
  smallest move that the log shows takes over an eighth as long as the rest.

**Dates, the worklist and histories**
- Dates, wakes, the worklist and a history go by the times that the report prints, so without any
  fraction of a second. A time in `--from` or `--to` is one instant, not the whole of its minute.
- A zone with several episodes in a swing counts once for it, and has a sign of sticking if any of
  them does. Too few temperatures to tell is no sign.
- A swing in which no suspect is marked is undecided, even if it marks a zone that began apart.
- Any episode can leave a wake, whatever its zone's role, and even if it's in a wake itself.
- A zone that only moved first, or wasn't checked, isn't in that swing for its history.
- The zone of `--history` is looked up after the logs are read, so a bad row is reported first.
