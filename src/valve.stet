// One valve's log, and the single cycles in it.
import ./clock { Span }

pub type Percent = Decimal(1)
pub type Position = Percent where 0 <= it <= 100  // 0 is shut, and 100 is fully open.
pub type Travel = Percent where 0 < it <= 100, "must be more than 0 and at most 100"

pub data Reading { at: Moment, position: Position }

pub data Log {
  readings: List<Reading>,  // Oldest first.
  is_sampled: Bool,  // Whether rows are taken at intervals, and not written as the valve moves.
}

fn median(lengths: [Duration]) -> Duration? { lengths.sorted().get(lengths.size / 2) }

// A sampled log often repeats a position, and does so as promptly as it shows a move. A log of
// movements repeats none, or only does so now and then to show that it's alive.
fn repeats_itself(readings: [Reading]) -> Bool {
  var repeats = List<Duration>(), moves = List<Duration>()
  for row in 1..readings.size {
    previous = readings[row - 1]
    reading = readings[row]
    is_repeat = reading.position.round(0, :half_up) == previous.position.round(0, :half_up)
    edit intervals = if is_repeat { repeats } else { moves }
    intervals.push(reading.at - previous.at)
  }

  usual_repeat = median(repeats) else return false
  usual_move = median(moves) else return true
  repeats.size * 10 >= readings.size and usual_repeat <= usual_move * 2
}

// A noisy sensor seldom repeats itself. Its log is known by rows that hardly differ, and that come
// at a steady pace for nearly all of the time.
fn keeps_a_beat(readings: [Reading]) -> Bool {
  var intervals = List<Duration>(), small_moves = 0
  for row in 1..readings.size {
    intervals.push(readings[row].at - readings[row - 1].at)
    if (readings[row].position - readings[row - 1].position).abs() < 5 { small_moves += 1 }
  }

  usual = median(intervals) else return false
  off_beat = intervals.filter(interval => interval * 2 > usual * 3).sum()
  small_moves * 10 >= readings.size and off_beat * 10 <= intervals.sum()
}

pub fn Log.new(take readings: List<Reading>) -> Log {
  Log { is_sampled: repeats_itself(readings) or keeps_a_beat(readings), readings }
}

// Returns the earliest time at which the valve can have made the move that this row shows.
pub fn Log.move_began(self, row: Int) -> Moment {
  require 1 <= row < @readings.size

  @readings[if @is_sampled { row - 1 } else { row }].at
}

// Where a valve is in the middle of a cycle.
pub type Side = open | closed

// Returns how far a move from one position to another goes toward this side.
pub fn Side.travel(self, from: Position, to: Position) -> Percent {
  match self {
    :open => to - from
    :closed => from - to
  }
}

// A stroke to one side, and a stroke back. `before`, `peak` and `after` are rows of the log: the
// valve's furthest point, and the nearest rows around it that are a whole swing away from that.
pub data Cycle {
  side: Side,
  before: Int,
  peak: Int,
  after: Int,
  span: Span,
  blur: Duration,  // How much later than the span's start it may have begun, between two samples.
}

// Says that the log shows both strokes, each of at least `min_swing`, within the cycle's span.
pub spec fn Log.shows(self, cycle: Cycle, min_swing: Travel) -> Bool {
  if not 0 <= cycle.before < cycle.peak < cycle.after < @readings.size { return false }
  first = @readings[cycle.before]
  peak = @readings[cycle.peak]
  last = @readings[cycle.after]
  has_both_strokes = match cycle.side {
    :open => peak.position >= max(first.position, last.position) + min_swing
    :closed => peak.position + min_swing <= min(first.position, last.position)
  }

  has_both_strokes
    and cycle.span.start == (if @is_sampled { first.at } else { @readings[cycle.before + 1].at })
    and cycle.span.end == last.at
}

// Returns a cycle for each time that the valve turns back, ignoring moves of under `min_swing`.
// Each one's second stroke is the next one's first, so only every other cycle can be counted.
pub fn Log.cycles(self, min_swing: Travel) -> List<Cycle> {
  claim every cycle in result { @shows(cycle, min_swing) }
  claim every k in 1..result.size {
    result[k - 1].peak <= result[k].before and result[k - 1].after <= result[k].peak
  }

  // The log's first stroke may go either way. If it closes the valve, the turn before it has no
  // stroke leading up to it, and so isn't a cycle.
  var cycles = List<Cycle>(), side = Side.open, last_turn = 0, peak = 0
  for row, reading in @readings {
    invariant 0 <= last_turn <= peak <= row
    invariant if cycles.last() is some(last) { last.peak <= last_turn and last.after <= peak }

    furthest = @readings[peak].position
    if side.travel(furthest, reading.position) > 0 {
      peak = row
    } else if side.travel(reading.position, furthest) >= min_swing {
      approach = @readings[last_turn..peak]
      if approach.find_last_where(r => side.travel(r.position, furthest) >= min_swing) is some(at) {
        before = last_turn + at
        span = Span { start: @move_began(before + 1), end: reading.at }
        blur = @readings[before + 1].at - span.start
        cycles.push(Cycle { side, before, peak, after: row, span, blur })
      }

      side = if side is :open { :closed } else { :open }
      last_turn = peak
      peak = row
    }
  }

  cycles
}
