// Follows a valve's rhythm from each cycle to the next, even where a cycle between them was missed.
//
// A *step* is the way from one cycle to the next, and a *run* is a chain of steps that keep up one
// rhythm. Most steps are one period long. A longer one can still be in a run, if it has a *pace*
// that fits its neighbor's. That's a period which the rhythm may have had on the way.
// rhythm/paces.stet says where paces come from.
part rhythm/paces, rhythm/missed, rhythm/changes, rhythm/measure

import ./clock { Span }
import ./greenhouse { Zone }
import ./schedule { Schedule }
import ./valve { Cycle, Log, cycles_per_period, earlier_on_side, later_on_side }

const most_missed = 2  // After more than this many in a row, a rhythm has to begin afresh.

fn mean(periods: [Duration]) -> Duration {
  require not periods.is_empty()

  periods.sum() / periods.size
}

// A rhythm may speed up or slow down by half from one cycle to the next.
pub fn is_uneven(one: Duration, other: Duration, blur: Duration) -> Bool {
  is_much_longer(max(one, other) - blur, min(one, other))
}

fn is_much_longer(length: Duration, than: Duration) -> Bool { length * 2 > than * 3 }

// Across a missed cycle it has to be steadier, or nearly any two rhythms could pass for one.
fn is_same_pace(one: Duration, other: Duration, blur: Duration) -> Bool {
  (max(one, other) - blur) * 3 <= min(one, other) * 4
}

fn is_about(length: Duration, periods: Int, period: Duration, blur: Duration = 0s) -> Bool {
  (length - period * periods).abs() <= period / 4 + blur
}

fn periods_in(length: Duration, period: Duration) -> Int { max((length + period / 2) / period, 1) }

type Paces = List<Duration> where not it.is_empty()

// Why a step may have more periods in it than the log shows, and the paces that it then had.
type Interruption =
  | missed_turn(Paces)       // A gap in the samples hid the turn, or the valve was held through it.
  | scheduled_change(Paces)  // The swing paused for it, so the step's length says nothing.

fn Interruption.paces(self) -> [Duration] {
  match self {
    :missed_turn(paces) | :scheduled_change(paces) => paces
  }
}

// The way from a cycle to the next one on the same side, or to the first after a scheduled change.
data Step {
  from: Cycle,
  to: Cycle,
  next: Int,                     // The index of `to`.
  small_pace: Duration? = none,  // The period, if small cycles keep time with these two.
  gap: Span? = none,             // The longest time during these two with samples missing.
  interruption: Interruption? = none,
}

fn Step.by_starts(self) -> Duration { @to.span.start - @from.span.start }

fn Step.by_middles(self) -> Duration { @to.span.middle() - @from.span.middle() }

fn Step.by_ends(self) -> Duration { @to.span.end - @from.span.end }

// Sampling alone can make a steady rhythm look uneven by this much.
fn Step.blur(self) -> Duration { min(@from.blur, @to.blur) }

fn Step.is_over_change(self) -> Bool { @interruption is some(:scheduled_change(_)) }

fn Step.is_one_period(self, max_period: Duration) -> Bool {
  @by_starts() <= max_period and not is_much_longer(@to.span.length() - @blur(), @by_starts())
}

// A faint cycle's start is easily mistimed, and a cycle's middle moves if it lasts longer. The
// rhythm has only changed if both say so.
fn Step.is_as_long_as(self, before: Step) -> Bool {
  if @is_over_change() or before.is_over_change() { return false }
  not is_uneven(before.by_starts(), @by_starts(), @blur())
    or not is_uneven(before.by_middles(), @by_middles(), @blur())
}

// Says whether this step would keep the other's pace if it had missed a cycle.
fn Step.is_mended_by(self, other: Step, max_period: Duration) -> Bool {
  @mended_paces(max_period).any(pace => {
    (other.mended_paces(max_period) + [other.by_starts(), other.by_middles()]).any(
      theirs => is_same_pace(pace, theirs, @blur())
    )
  })
}

// Says whether a rhythm can take this step, after the one before it if it had one.
fn Step.follows(self, previous: Step?, max_period: Duration) -> Bool {
  if not @is_one_period(max_period) and @mended_paces(max_period).is_empty() { return false }
  before = previous else return true
  @is_as_long_as(before)
    or @is_mended_by(before, max_period)
    or before.is_mended_by(self, max_period)
}

// All of the ways from one of a valve's cycles to the next. Each is at its first cycle's index.
pub type Steps { steps: List<Step>, max_period: Duration }

// Says that each step leads to a later cycle, which has none of the same strokes.
pub spec fn Steps.lead_on(self, candidates: [Cycle]) -> Bool {
  every k, step in @steps {
    k < step.next < candidates.size and candidates[k].after <= candidates[step.next].before
  }
}

pub fn Steps.new(candidates: [Cycle], ripples: [Cycle], zone: Zone, max_period: Duration) -> Steps {
  proved require every k in cycles_per_period..candidates.size {
    candidates[earlier_on_side(k)].after <= candidates[k].before
  }

  claim result.lead_on(candidates)

  var steps = List.filled_by(max(candidates.size - cycles_per_period, 0), k => {
    next = later_on_side(k)
    (from, to) = (candidates[k], candidates[next])
    Step {
      from,
      to,
      next,
      small_pace: small_pace(from, to, ripples),
      gap: longest_gap(zone.valve, from, to),
    }
  })

  for k in 0..steps.size { steps[k].interruption = missed_turn(steps, k, max_period) }
  for (k, step) in steps_over_changes(candidates, steps, zone, max_period) { steps[k] = step }
  Steps { steps, max_period }
}

// Returns the indexes of the cycles that keep up a rhythm which begins at `first`.
pub fn Steps.run_from(self, first: Size) -> List<Int> {
  claim not result.is_empty()
    and result[0] == first
    and every k in 1..result.size { @steps.get(result[k - 1])?.next == result[k] }

  var run: List<Int> = [first]
  while @steps.get(run[run.size - 1]) is some(step) {
    if not step.follows(if run.size == 1 { none } else { @steps[run[run.size - 2]] }, @max_period) {
      break
    }

    run.push(step.next)
  }

  run
}
