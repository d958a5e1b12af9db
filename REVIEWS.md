# Reviews

## 2027-01-09, after `--history`
Three bugs were found, none of them in the history's own rules. The program wasn't changed.

Below, times are on 2027-01-05, `beans` and `figs` share one supply, options are the defaults, and
files that aren't mentioned have just their headers.

### What was tried
- The 23 given cases, which pass.
- 3,000 random greenhouses, with both kinds of log, outages, odd zone names, options and dates. None
  crashed. Every history and warning agreed with the printed report, and so did the worklist's
  counts of swings, sticking, `started` and `began apart`.
- 4,000 planted starters, of four shapes, with periods of 12 to 115 minutes. None was called a
  follower. Five went unreported, all in greenhouses with a schedule, which led to bug 1.
- Files with a BOM, CR LF, decimal commas, stray quotes, NULs, a cut row or everything twice, years
  from 1 to 9999, and options at their limits. Every bad row was refused with its file and line.
- Two years of 12 zones, logged every minute. With 1.3 million events and a schedule that follows
  the sun, that took 4 seconds, and 22 if the valves were pure noise.

### Bugs, worst first
**1. A swing that runs through the morning change is cut in two, and its follower gets the blame.**

- Input: the schedule is `06:00,,30`. Both valves are sampled every minute from 00:00 to 11:59, in
  whole percent. They rest at 30, and rise evenly to 50 from 06:00 to 06:30. On top of that, each
  swings by `15 * sin(2π * minutes since its start / 40)`: beans for 6 cycles from 04:00, and figs
  for 7 from 04:30.
- Right answer: one swing with both zones. NOTES.md says that "a swing that runs through a scheduled
  change stays one episode", and beans has enough cycles outside the change. `--cycles 2
  --list-cycles` shows four. With the same schedule but no rise, both zones are reported, from 04:22.
- It printed: one swing, from 06:52, with "Likely starter: figs. No other zone followed." Beans isn't
  mentioned. The worklist has only figs, and beans' history says "Found 0 swings".
- Also: beans alone, for 12 cycles from 02:40, is reported as two swings.

**2. A sign of sticking is missed, depending on which way the valve first moved.**

- Input: figs' log of movements has 30 at 20:00 the day before, and then ten rows 20 minutes apart
  from 01:00: 100, 30, 100, 30 and so on. Its temperature is logged every 5 minutes, and swings
  between 17 and 19 °C to the same rhythm.
- Right answer: "may be sticking". Between its strokes, the valve rests part open for half a period
  while the temperature drifts, and then jumps by 70 points. That's the sign in NOTES.md.
- It printed: "No sign of a sticking valve." With 30 and 100 swapped, it prints "it sat still and
  then jumped in 5 of 5 cycles".
- Also: a sampled valve that rests at 30, jumps to 70 and glides back is missed in the same way. So
  is the other sign. In a zone that just warms by 1 °C an hour, whatever its valve does, a smooth
  swing gets "No sign" if it opens first, and "didn't follow it in 5 of 5 cycles" if it closes first.
- It reaches the worklist. Beside a wider neighbor with another rhythm, a valve that goes 0, 60, 0 is
  marked, but one that goes 60, 0, 60 is left unmarked, as in a wake.

**3. A rhythm that's within `--max-period` is dropped, and its follower gets the blame.**

- Input: `valveswing example --max-period 50m`.
- Right answer: the same swing as without the option, started by tomatoes. README.md calls the
  option "the slowest rhythm that counts", and the report gives all three zones a period of 48m.
- It printed: "Likely starter: cucumbers. No other zone followed." Tomatoes only "moved first", and
  peppers is gone. The worklist has just cucumbers, which was the last to follow.
- Also: six cycles of a perfectly steady 46-minute sine, sampled every 10 minutes, give "Found 0
  swings" with `--max-period 49m`.

### For the owner to decide
Each of these was seen, and could send you to the wrong valve. They look deliberate, or are named as
limits or open questions.

- **Should a dead logger always be warned of?** There was no "Not checked" line in these cases:
  - Beans is sampled every 5 minutes without noise, swings nearly all the time, and has no rows for
    23 hours, in which figs swings. Its log passes for one of movements.
  - Beans' log of movements stops for good before figs swings. That looks like a valve at rest.
  - Beans' samples are missing for almost five hours, until 35 minutes into figs' swing. That's
    less than one period of the swing itself.
- **What about the night when the clocks go forward?** In logs of movements, beans swings from 01:15
  and figs from 01:30, each for 8 cycles of 20 minutes, and 02:00 becomes 03:00. The lost hour passes
  for calm: "Likely starter: figs, at least 5m ahead of beans". The docs only mention going back.
- **Should a zone be mentioned if its swing was mostly inside a scheduled change?** With `06:00,,45`,
  beans makes three 40-minute cycles from 05:50, and figs four from 06:50. Figs is the likely starter,
  and beans isn't mentioned.
- **Is one step and a long rest a first cycle?** Figs opens at 00:00, and sits still until it begins
  a 40-minute rhythm at 01:00. Beans has had that rhythm since 00:20. Figs is named, "at least 20m
  ahead". If the step comes at 23:50, beans is named.
- **Should supplies that look the same be refused, as those in another case are?** A trailing
  no-break space, or `ü` typed as `u` and a separate accent, makes a second pipe. The example then has
  two swings and two starters, with no warning.
- **Should a history say that its own zone's logger was down?** With no rows from beans during figs'
  swing, the worklist warns of it, but beans' history just says "Found 0 swings". It's in NOTES.md.
- **Should "followed beans" be said where no starter is named?** With beans from 01:00, figs from
  01:01 and peas from 01:30, peas' history says "followed beans by 30m". It's in NOTES.md too.
- **Should the report warn when one of README.md's limits is in play?** A starter that grows by 1.2
  points an hour is said to have followed a zone that began 40 minutes after it. Jitter of 7 points
  either way joins two swings that are a day apart.
