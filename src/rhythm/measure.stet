// Measures the rhythm of a run.
part of rhythm

pub data Rhythm {
  period: Duration,  // The mean time from one cycle to the next, including any that were missed.
  stride: Int,  // If its cycles are large and small by turns, the periods between large ones. Or 1.
  beats: List<Moment>,  // The middle of each cycle that wasn't missed, whether it counts or not.
  periods: List<Duration>,  // The period that it had between each two beats.
} where beats.size >= 2 and periods.size == beats.size - 1

// How fast a rhythm went, over some or all of its length. Two rhythms are compared by this.
pub data Tempo {
  period: Duration,
  large_period: Duration,  // The same, unless its cycles are large and small by turns.
}

fn Rhythm.tempo_at(self, period: Duration) -> Tempo {
  Tempo { period, large_period: period * @stride }
}

pub fn Rhythm.tempo(self) -> Tempo { @tempo_at(@period) }

fn Rhythm.nearest_beat(self, moment: Moment) -> Int {
  next = @beats.partition_point(beat => beat < moment).clamp(1, @beats.size - 1)
  if moment - @beats[next - 1] < @beats[next] - moment { next - 1 } else { next }
}

// Goes by the mean period while the other was swinging too. One period alone is easily mistimed, so
// if they shared fewer than two, this takes the nearest two.
pub fn Rhythm.tempo_alongside(self, other: Rhythm) -> Tempo {
  fewest = min(2, @beats.size - 1)
  first = min(@nearest_beat(other.beats[0]), @beats.size - 1 - fewest)
  last = max(@nearest_beat(other.beats[other.beats.size - 1]), first + fewest)
  @tempo_at(mean(@periods[first..last]))
}

pub fn Rhythm.period_at_first(self) -> Duration { mean(@periods.first_items(2)) }

// Adds a later beat, or returns false if that wouldn't keep up the rhythm.
pub fn Rhythm.add_beat(edit self, beat: Moment, blur: Duration) -> Bool {
  period = beat - @beats[@beats.size - 1]

  // The last period is easily mistimed, and the mean of two lags behind a changing rhythm.
  if [1, 2].all(count => is_uneven(period, mean(@periods.last_items(count)), blur)) { return false }
  @beats.push(beat)
  @periods.push(period)
  true
}

// Returns the period in each of these steps, none of which was interrupted. Small cycles are part
// of the rhythm if most of the steps have them, or if it would be too slow without them. Otherwise
// they only are where they fit in with the rest.
fn plain_periods(steps: [(Step, Duration)], max_period: Duration) -> List<Duration> {
  by_turns = steps.count(((step, _)) => step.small_pace is not none) * 2 > steps.size
    or steps.any(((step, _)) => step.by_starts() > max_period)
  (typical, typical_length) =
    steps.first_where(((step, _)) => (step.small_pace is not none) == by_turns) else return []
  var periods = List<Duration>(), period = typical.small_pace else typical_length
  for (step, length) in steps {
    if step.small_pace is some(pace) and (period - pace).abs() < (period - length).abs() {
      period = pace
    } else if not (by_turns and is_much_longer(length, period)) {
      period = length
    }

    periods.push(period)
  }

  periods
}

// Takes a run and the time of each of its cycles, and returns the period that it had between each
// two. That's the time between them, unless a cycle was missed.
fn Steps.periods(self, run: [Int], times: [Moment]) -> List<Duration> {
  taken = List.filled_by(times.size - 1, k => (@steps[run[k]], times[k + 1] - times[k]))
  plain = plain_periods(taken.filter(((step, _)) => step.interruption is none), @max_period)
  var periods = List<Duration>(), done = 0
  for (step, _) in taken {
    if step.interruption is some(interruption) {
      nearby = plain[..done].last_items(2) + plain[done..].first_items(2)
      periods.push(mean(if nearby.is_empty() { interruption.paces() } else { nearby }))
    } else {
      periods.push(plain[done])
      done += 1
    }
  }

  periods
}

// Takes what `periods` returned. Where cycles are large and small by turns, this returns how many
// periods there are from one large cycle to the next. Otherwise it returns 1.
fn Steps.stride(self, run: [Int], periods: [Duration]) -> Int {
  strides = List.filled_by(periods.size, k => {
    step = @steps[run[k]]
    if step.small_pace is none { 1 } else { periods_in(step.by_starts(), periods[k]) }
  })

  if strides.size == 1 { return strides[0] }
  for k in 1..strides.size {
    if strides[k] > 1 and strides[k] == strides[k - 1] { return strides[k] }
  }

  1
}

// Returns the middle of each cycle. The first may reach back into the calm before it, so it's taken
// to last no more than a period.
fn beats_of(cycles: [Cycle]) -> List<Moment> {
  var beats = cycles.map(cycle => cycle.span.middle())
  end = cycles[0].span.end
  beats[0] = max(beats[0], end - (cycles[1].span.end - end) / 2)
  beats
}

// Takes a run of two cycles or more, and the `candidates` that the steps were made from.
pub fn Steps.measure(self, run: [Int], candidates: [Cycle]) -> Rhythm {
  cycles = run.map(index => candidates[index])
  beats = beats_of(cycles)
  periods = @periods(run, beats)
  Rhythm {
    period: mean(@periods(run, cycles.map(cycle => cycle.span.start))),
    stride: @stride(run, periods),
    beats,
    periods,
  }
}
