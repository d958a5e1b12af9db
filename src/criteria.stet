// The thresholds that the grower can set. The options in main.stet say what each one means.
import ./valve { Travel }

pub type CycleCount = Int where it >= 2, "must be at least 2, since a rhythm takes two cycles"

// The limit keeps the rhythm of day and night well out of reach, even if the schedule omits it.
pub type Period = Duration where 0s < it <= 6h, "must be more than 0 and at most 6h"

pub type Tolerance = Int where 0 <= it <= 100  // In percent of the shorter period.

pub type Window = Duration where it >= 0s, "can't be negative"

pub data Criteria {
  cycles: CycleCount = 3,  // how many complete cycles an episode needs
  min_swing: Travel = 20,  // how far a valve has to open and to close, in percent of its travel
  max_period: Period = 2h,
  tolerance: Tolerance = 20,
  too_close: Window = 2m,
  lookback: Window = 30m,
}

// README.md gives these defaults.
expect Criteria {} == Criteria {
  cycles: 3,
  min_swing: 20,
  max_period: 2h,
  tolerance: 20,
  too_close: 2m,
  lookback: 30m,
}
