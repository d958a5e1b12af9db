# Notes

## Open questions about the spec
- **Where does the schedule come from?** The spec says that scheduled changes are never called
  oscillation, but doesn't list a schedule among the inputs. A promise of "never" can't rest on a
  guess, so the grower has to give one, in schedule.csv.
- **Who states the number of cycles?** The spec gives none. It's `--cycles`, which is 3 unless it's
  given. It's at least 2, since a single cycle isn't repeated and has no rhythm.
- **How far up the pipes does a shared supply go?** Every zone shares the spring in the end. Here,
  two zones share a supply only if layout.csv names the same one for both.
- **The thresholds are guesses,** made without a real greenhouse's logs. Most are options.

## Rules that must always hold
1. My scheduled day and night changes are never counted as cycles.
2. An episode has at least the number of complete cycles that I asked for.
3. In every cycle, the valve really did open and close by as much as I asked for.
4. Zones are only linked through a supply that they share.
5. When the onsets are too close to order, no zone is blamed.
6. A disturbance that's reported came before the swing, and reached the zone.
7. A row that can't be understood is refused with its file and line, and never skipped.
