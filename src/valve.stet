// One valve's log, and the single cycles in it.
import ./clock { Span }

pub type Percent = Decimal(1)
pub type Position = Percent where 0 <= it <= 100  // 0 is shut, and 100 is fully open.
pub type Travel = Percent where 0 < it <= 100, "must be more than 0 and at most 100"

pub data Reading { at: Moment, position: Position }

pub data Log {
  readings: List<Reading>,  // Oldest first.
  is_sampled: Bool,  // Whether rows are taken at intervals, and not written as the valve moves.
}

fn median(lengths: [Duration]) -> Duration? { lengths.sorted().get(lengths.size / 2) }

// Says whether the move to this row is one of four in a row that go the same way.
fn is_in_stroke(readings: [Reading], row: Int) -> Bool {
  side = if readings[row].position > readings[row - 1].position { Side.open } else { :closed }
  var first = row, last = row
  while first > max(row - 3, 1) and side.is_moved_to(readings, first - 1) { first -= 1 }
  while last < min(row + 3, readings.size - 1) and side.is_moved_to(readings, last + 1) {
    last += 1
  }

  last - first >= 3
}

// Says whether the row shows a valve that hasn't moved. A sensor's noise may change its position a
// little, but so may a stroke that's logged in fine steps.
fn is_repeat(readings: [Reading], row: Int) -> Bool {
  (previous, position) = (readings[row - 1].position, readings[row].position)
  position == previous
    or (position.round(0, :half_up) == previous.round(0, :half_up)
      and not is_in_stroke(readings, row))
}

// Says whether the rows keep their pace, give or take a quarter, at half of the places where a rest
// begins or ends. `repeats` has an item for each of the intervals.
fn rests_keep_pace(intervals: [Duration], repeats: [Bool]) -> Bool {
  var edges = 0, even_edges = 0
  for k in 2..repeats.size - 1 {
    around = repeats[k - 2..k + 2]
    if around is not [true, true, false, _] | [_, false, true, true] { continue }
    edges += 1
    if intervals[k - 2..k + 2].all(other => (other - intervals[k]).abs() * 4 <= intervals[k]) {
      even_edges += 1
    }
  }

  even_edges > 0 and even_edges * 2 >= edges
}

// A sampled log often repeats a position, and does so as promptly as it shows a move. A log of
// movements repeats none, or only does so now and then to show that it's alive.
fn repeats_itself(readings: [Reading]) -> Bool {
  var intervals = List<Duration>(), repeats = List<Bool>()
  var resting = List<Duration>(), moving = List<Duration>()
  for row in 1..readings.size {
    interval = readings[row].at - readings[row - 1].at
    is_resting = is_repeat(readings, row)
    intervals.push(interval)
    repeats.push(is_resting)
    if is_resting { resting.push(interval) } else { moving.push(interval) }
  }

  usual_repeat = median(resting) else return false
  usual_move = median(moving) else return true

  // If the logger's interval was changed, the two medians may be from different times.
  resting.size * 10 >= readings.size
    and (usual_repeat <= usual_move * 2 or rests_keep_pace(intervals, repeats))
}

// A noisy sensor seldom repeats itself. Its log is known by rows that hardly differ, and that come
// at a steady pace for nearly all of the time. That's the pace of the rows that do differ, since
// the rest may only show that a log of movements is alive.
fn keeps_a_beat(readings: [Reading]) -> Bool {
  var intervals = List<Duration>(), moves = List<Duration>(), small_moves = 0
  for row in 1..readings.size {
    interval = readings[row].at - readings[row - 1].at
    distance = (readings[row].position - readings[row - 1].position).abs()
    intervals.push(interval)
    if distance > 0 { moves.push(interval) }
    if distance < 5 { small_moves += 1 }
  }

  usual = median(moves) else return false
  off_beat = intervals.filter(interval => interval * 2 > usual * 3).sum()
  small_moves * 10 >= readings.size and off_beat * 10 <= intervals.sum()
}

pub fn Log.new(take readings: List<Reading>) -> Log {
  Log { is_sampled: repeats_itself(readings) or keeps_a_beat(readings), readings }
}

// Returns the time from the row before to this one.
pub fn Log.wait_for(self, row: Int) -> Span {
  Span { start: @readings[row - 1].at, end: @readings[row].at }
}

// Returns the earliest time at which the valve can have made the move that this row shows.
pub fn Log.move_began(self, row: Int) -> Moment {
  require 1 <= row < @readings.size

  @readings[if @is_sampled { row - 1 } else { row }].at
}

// Returns the longest part of the span in which the log can't show what the valve did. A log of
// movements is silent while its valve rests, so that only misses what came before its first row.
// onset/gaps.stet says how this differs from the other kinds of gap.
pub fn Log.blind_spot(self, span: Span) -> Span {
  if not @is_sampled {
    seen = min(@readings.first()?.at else span.end, span.end)
    return Span { start: span.start, end: max(seen, span.start) }
  }

  var longest = Span { start: span.start, end: span.start }, seen = span.start
  for reading in @readings[@readings.partition_point(reading => reading.at <= span.start)..] {
    if reading.at >= span.end { break }
    if reading.at - seen > longest.length() { longest = Span { start: seen, end: reading.at } }
    seen = reading.at
  }

  if span.end - seen > longest.length() { Span { start: seen, end: span.end } } else { longest }
}

// Where a valve is in the middle of a cycle.
pub type Side = open | closed

pub fn Side.opposite(self) -> Side {
  if self is :open { :closed } else { :open }
}

// Returns how far a move from one position to another goes toward this side.
pub fn Side.travel(self, from: Position, to: Position) -> Percent {
  match self {
    :open => to - from
    :closed => from - to
  }
}

fn Side.is_moved_to(self, readings: [Reading], row: Int) -> Bool {
  @travel(readings[row - 1].position, readings[row].position) > 0
}

// A stroke to one side, and a stroke back. `before`, `peak` and `after` are rows of the log: the
// valve's furthest point, and the nearest rows around it that are a whole swing away from that.
pub data Cycle {
  side: Side,
  turn: Int,  // The row of the valve's furthest point on the other side, before this cycle.
  before: Int,
  peak: Int,
  after: Int,
  span: Span,
  blur: Duration,  // How much later than the span's start it may have begun, between two samples.
}

// Says that the log shows both strokes, each of at least `min_swing`, within the cycle's span.
pub spec fn Log.shows(self, cycle: Cycle, min_swing: Travel) -> Bool {
  if not 0 <= cycle.before < cycle.peak < cycle.after < @readings.size { return false }
  first = @readings[cycle.before]
  peak = @readings[cycle.peak]
  last = @readings[cycle.after]
  has_both_strokes = match cycle.side {
    :open => peak.position >= max(first.position, last.position) + min_swing
    :closed => peak.position + min_swing <= min(first.position, last.position)
  }

  has_both_strokes
    and cycle.span.start == (if @is_sampled { first.at } else { @readings[cycle.before + 1].at })
    and cycle.span.end == last.at
}

// Returns a cycle for each time that the valve turns back, ignoring moves of under `min_swing`.
// Each one's second stroke is the next one's first, so only every other cycle can be counted.
pub fn Log.cycles(self, min_swing: Travel) -> List<Cycle> {
  claim every cycle in result { @shows(cycle, min_swing) }
  claim every k in 1..result.size {
    result[k - 1].peak <= result[k].before and result[k - 1].after <= result[k].peak
  }

  // The log's first stroke may go either way. If it closes the valve, the turn before it has no
  // stroke leading up to it, and so isn't a cycle.
  var cycles = List<Cycle>(), side = Side.open, last_turn = 0, peak = 0
  for row, reading in @readings {
    invariant 0 <= last_turn <= peak <= row
    invariant if cycles.last() is some(last) { last.peak <= last_turn and last.after <= peak }

    furthest = @readings[peak].position
    if side.travel(furthest, reading.position) > 0 {
      peak = row
    } else if side.travel(reading.position, furthest) >= min_swing {
      approach = @readings[last_turn..peak]
      if approach.find_last_where(r => side.travel(r.position, furthest) >= min_swing) is some(at) {
        before = last_turn + at
        span = Span { start: @move_began(before + 1), end: reading.at }
        blur = @readings[before + 1].at - span.start
        cycles.push(Cycle { side, turn: last_turn, before, peak, after: row, span, blur })
      }

      side = side.opposite()
      last_turn = peak
      peak = row
    }
  }

  cycles
}

// `Log.cycles` go to the two sides by turns, so a rhythm is made of every other one.
pub const cycles_per_period = 2

// Takes a cycle's index, and returns that of the one on the same side, this many periods later.
pub fn later_on_side(index: Int, periods: Int = 1) -> Int { index + periods * cycles_per_period }

pub fn earlier_on_side(index: Int, periods: Int = 1) -> Int { index - periods * cycles_per_period }
