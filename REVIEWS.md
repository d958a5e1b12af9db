# Reviews

## 2027-01-09, after `--history`
Three bugs were found, none of them in the history's own rules. The program wasn't changed.

Below, times are on 2027-01-05, `beans` and `figs` share one supply, options are the defaults, and
files that aren't mentioned have just their headers.

### What was tried
- The 23 given cases, which pass.
- 3,000 random greenhouses, with both kinds of log, outages, odd zone names, options and dates. None
  crashed. Every history and warning agreed with the printed report, and so did the worklist's
  counts of swings, sticking, `started` and `began apart`.
- 4,000 planted starters, of four shapes, with periods of 12 to 115 minutes. None was called a
  follower. Five went unreported, all in greenhouses with a schedule, which led to bug 1.
- Files with a BOM, CR LF, decimal commas, stray quotes, NULs, a cut row or everything twice, years
  from 1 to 9999, and options at their limits. Every bad row was refused with its file and line.
- Two years of 12 zones, logged every minute. With 1.3 million events and a schedule that follows
  the sun, that took 4 seconds, and 22 if the valves were pure noise.

### Bugs, worst first
**1. A swing that runs through the morning change is cut in two, and its follower gets the blame.**

- Input: the schedule is `06:00,,30`. Both valves are sampled every minute from 00:00 to 11:59, in
  whole percent. They rest at 30, and rise evenly to 50 from 06:00 to 06:30. On top of that, each
  swings by `15 * sin(2π * minutes since its start / 40)`: beans for 6 cycles from 04:00, and figs
  for 7 from 04:30.
- Right answer: one swing with both zones. NOTES.md says that "a swing that runs through a scheduled
  change stays one episode", and beans has enough cycles outside the change. `--cycles 2
  --list-cycles` shows four. With the same schedule but no rise, both zones are reported, from 04:22.
- It printed: one swing, from 06:52, with "Likely starter: figs. No other zone followed." Beans isn't
  mentioned. The worklist has only figs, and beans' history says "Found 0 swings".
- Also: beans alone, for 12 cycles from 02:40, is reported as two swings.

**2. A sign of sticking is missed, depending on which way the valve first moved.**

- Input: figs' log of movements has 30 at 20:00 the day before, and then ten rows 20 minutes apart
  from 01:00: 100, 30, 100, 30 and so on. Its temperature is logged every 5 minutes, and swings
  between 17 and 19 °C to the same rhythm.
- Right answer: "may be sticking". Between its strokes, the valve rests part open for half a period
  while the temperature drifts, and then jumps by 70 points. That's the sign in NOTES.md.
- It printed: "No sign of a sticking valve." With 30 and 100 swapped, it prints "it sat still and
  then jumped in 5 of 5 cycles".
- Also: a sampled valve that rests at 30, jumps to 70 and glides back is missed in the same way. So
  is the other sign. In a zone that just warms by 1 °C an hour, whatever its valve does, a smooth
  swing gets "No sign" if it opens first, and "didn't follow it in 5 of 5 cycles" if it closes first.
- It reaches the worklist. Beside a wider neighbor with another rhythm, a valve that goes 0, 60, 0 is
  marked, but one that goes 60, 0, 60 is left unmarked, as in a wake.

**3. A rhythm that's within `--max-period` is dropped, and its follower gets the blame.**

- Input: `valveswing example --max-period 50m`.
- Right answer: the same swing as without the option, started by tomatoes. README.md calls the
  option "the slowest rhythm that counts", and the report gives all three zones a period of 48m.
- It printed: "Likely starter: cucumbers. No other zone followed." Tomatoes only "moved first", and
  peppers is gone. The worklist has just cucumbers, which was the last to follow.
- Also: six cycles of a perfectly steady 46-minute sine, sampled every 10 minutes, give "Found 0
  swings" with `--max-period 49m`.

### For the owner to decide
Each of these was seen, and could send you to the wrong valve. They look deliberate, or are named as
limits or open questions.

- **Should a dead logger always be warned of?** There was no "Not checked" line in these cases:
  - Beans is sampled every 5 minutes without noise, swings nearly all the time, and has no rows for
    23 hours, in which figs swings. Its log passes for one of movements.
  - Beans' log of movements stops for good before figs swings. That looks like a valve at rest.
  - Beans' samples are missing for almost five hours, until 35 minutes into figs' swing. That's
    less than one period of the swing itself.
- **What about the night when the clocks go forward?** In logs of movements, beans swings from 01:15
  and figs from 01:30, each for 8 cycles of 20 minutes, and 02:00 becomes 03:00. The lost hour passes
  for calm: "Likely starter: figs, at least 5m ahead of beans". The docs only mention going back.
- **Should a zone be mentioned if its swing was mostly inside a scheduled change?** With `06:00,,45`,
  beans makes three 40-minute cycles from 05:50, and figs four from 06:50. Figs is the likely starter,
  and beans isn't mentioned.
- **Is one step and a long rest a first cycle?** Figs opens at 00:00, and sits still until it begins
  a 40-minute rhythm at 01:00. Beans has had that rhythm since 00:20. Figs is named, "at least 20m
  ahead". If the step comes at 23:50, beans is named.
- **Should supplies that look the same be refused, as those in another case are?** A trailing
  no-break space, or `ü` typed as `u` and a separate accent, makes a second pipe. The example then has
  two swings and two starters, with no warning.
- **Should a history say that its own zone's logger was down?** With no rows from beans during figs'
  swing, the worklist warns of it, but beans' history just says "Found 0 swings". It's in NOTES.md.
- **Should "followed beans" be said where no starter is named?** With beans from 01:00, figs from
  01:01 and peas from 01:30, peas' history says "followed beans by 30m". It's in NOTES.md too.
- **Should the report warn when one of README.md's limits is in play?** A starter that grows by 1.2
  points an hour is said to have followed a zone that began 40 minutes after it. Jitter of 7 points
  either way joins two swings that are a day apart.

## 2027-01-09, a second look
Four more bugs were found. The program wasn't changed, so the three above are still open too. The
inputs follow the conventions above. Unless it says otherwise, valves are sampled every minute in
whole percent, from 00:00 until well after their swings.

### What was tried
- 2,000 days of a heat model, in which three controllers share a pipe and beans' is overactive. Beans
  was never called a follower, but on 76 days a follower got a swing of its own, which is bug 5.
- 4,000 pairs of zones that begin at the same instant, in seven shapes and both kinds of log. A
  starter was named in 131. Of those, 56 had a sawtooth, which led to bug 4. The rest had a stroke
  that eases in, and README.md warns of such faint beginnings.
- 8,000 pairs with steady rhythms. None that differed by 35% or more was linked. Of the 4,000 with
  the same rhythm, 8 were split into two swings, all with periods of 25 minutes or less.
- A short outage or one stray sample, moved through the whole of a swing, and a sticking valve at
  several rates of sampling.
- Linked folders and files, a pipe, an empty file, bare CRs, spare or repeated columns, zones with
  names such as `null` or in other scripts, and a full disk. Each was read rightly or refused.
- A file of 4.5 GB took 4 seconds. 1,000 zones on one pipe took under one, and so did half a year of
  small hunting on a logger that drops samples.

### Bugs, worst first
**4. A starter that opens slowly and shuts quickly is dated late, and called a follower.**

- Input: beans rests at 0. From 04:00 it opens by a point a minute to 99 and drops back to 0, four
  times in a row. Figs rests at 30. From 04:15 it's at 70 for 50 minutes and at 30 for 50, four
  times. Beans' vent opened at 03:55.
- Right answer: beans started it, after its vent opened, or at worst no starter is named. Beans had
  opened by 15 points when figs first moved. README.md only allows a late date for moves of under a
  quarter of `--min-swing`, which beans passed at 04:05.
- It printed: "Likely starter: figs, at least 13m ahead of beans", with no disturbance. Beans' onset
  is "04:28 to 04:49", though it was already 28% open at 04:28. The worklist marks only figs.
- Also: the same happens in logs of movements. It does with a period of an hour too, if beans goes
  from 10 to 90 in 55 minutes and back in 5, and figs begins at 04:05.

**5. One missed cycle stretches a zone's period, so the follower is named as a starter.**

- Input: both valves rest at 50, and swing for 6 cycles by `25 * sin(2π * minutes since its start /
  40)`, beans from 03:00 and figs from 03:20. Beans has no rows between 03:55 and 04:25.
- Right answer: one swing that beans started, with a period of 40m, as it prints with no rows
  missing. Both onsets are in plain view, and the valves keep the same time before and after the gap.
- It printed: two swings. Beans has a period of 50m, and the second says "Likely starter: figs. No
  other zone followed." The worklist marks both zones alike. Nothing mentions the gap, which is under
  one period.
- Also: the same happens if the gap is in figs' log, from 04:15 to 04:45.
- It needs no gap. From 03:00, let beans rise smoothly from 40 and fall back every 30 minutes, ten
  times, to 62 and 58 by turns. Figs does so from 03:20, always to 70. Beans gets a period of 1h, and
  figs is again a likely starter. In the heat model, each of the 76 days had a follower with too long
  a period, though there the worklist left it unmarked.
- A stray sample does the reverse. With no rows missing in the first input, but a 0 for beans at
  04:00, its period is 32m, and figs starts swing 1.

**6. A sticking valve is cleared if the log catches it partway through its jump.**

- Input: figs rests at 30. From 03:00 it goes to 70 and back every 40 minutes, six times. Each stroke
  takes 30 seconds, and it then sits still for the rest of its 20 minutes. Its temperature is logged
  every 5 minutes, and swings between 17 and 19 °C to the same rhythm. The valve is sampled every 10
  seconds.
- Right answer: "it sat still and then jumped in 6 of 6 cycles", which it prints for the same valve
  if that's sampled every 30 seconds, every minute or every 5. A better log shouldn't hide the fault.
- It printed: "No sign of a sticking valve."
- Also: so it does for a log of every 5 points of movement, and for samples every minute that go
  30, 40, 70 and, after the rest, 70, 60, 30. Unlike in bug 2, the valve opens first in all of these.

**7. A scheduled change counts toward a swing's width, and takes a wilder neighbor off the worklist.**

- Input: the schedule is `06:00,beans,15`, and beans is at 100 from 06:00 to 06:14. Otherwise it rises
  smoothly from 40 to 64 and falls back every 40 minutes, ten times from 03:00. Figs does so from 20
  to 65 every 25 minutes, five times from 07:40.
- Right answer: both zones are marked `alone`, as they are without the boost. Figs swings by 45
  points and beans by 24, and SPEC.md says that scheduled changes are never called oscillation.
- It printed: `40-100%` for beans' swing. In the worklist, figs has no mark, and is "In a wake".

### For the owner to decide
Each of these was seen, and goes by the rules in NOTES.md or README.md.

- **Should an event before the swing win over a closer one during it?** From 03:00, beans rises
  smoothly from 30 to 60 and falls back every hour. Its vent opened at 02:50 and closed at 03:08. Only
  "vent closed at 03:08 (maybe after the swing began)" is given, and never the opening.
- **Should a sensor's flicker clear a valve?** Both of these get "No sign of a sticking valve", and
  "may be sticking" without the flicker:
  - A zone stays at 18 °C whatever its valve does, but its sensor flips between 18.0 and 18.5.
  - Bug 6's valve is sampled every minute, and its readings are off by a point either way.
- **Should a neighbor that swung by just under `--min-swing` be mentioned?** Beans goes evenly between
  38 and 62 every 12 minutes, but its samples, 2 minutes apart, only show 42 to 58. Figs begins a
  wider swing at the same instant. It's the likely starter, and "No other zone followed".
- **May a log be a link to a file in another folder?** It's refused with "access is denied", after a
  message that tells you to edit package.stet. README.md doesn't mention it.
