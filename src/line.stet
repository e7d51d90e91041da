// Straight lines between readings, and the test of whether one stays close enough to the readings
// that it passes.
import ./units { Bound, Level, Second }

pub data Point { time: Second, level: Level }

// The level that a line has at `time`, to the nearest tenth of a decibel. A half rounds up.
pub fn level_at(start: Point, end: Point, time: Second) -> Level {
  require start.time < time < end.time

  claim min(start.level, end.level) <= result <= max(start.level, end.level)

  // It's within half a tenth of the true straight line.
  claim is_at_least(start, end, time, result) and not is_at_least(start, end, time, result + 1)

  run = end.time - start.time
  rise = end.level - start.level
  start.level + (2 * rise * (time - start.time) + run).floor_div(2 * run)
}

// Whether the unrounded line is at `level` minus a half, or above that.
pub spec fn is_at_least(start: Point, end: Point, time: Int, level: Int) -> Bool {
  (2 * (level - start.level) - 1) * (end.time - start.time)
    <= 2 * (end.level - start.level) * (time - start.time)
}

// The levels that a line may have at one second, including both ends.
pub data Gate { time: Second, low: Bound, high: Bound }

pub spec fn passes(start: Point, end: Point, gate: Gate) -> Bool {
  is_at_least(start, end, gate.time, gate.low)
    and not is_at_least(start, end, gate.time, gate.high + 1)
}

// A rise over a number of seconds. The rise is in twentieths of a decibel, because rounding changes
// a line's level halfway between two tenths.
data Slope { rise: Rise, run: Run }
type Rise = Int where -60_000 <= it <= 60_000
type Run = Int where 1 <= it <= units.last_second - units.first_second

fn Slope.is_below(self, other: Slope) -> Bool { @rise * other.run < other.rise * @run }

// The least slope that doesn't round to less than the gate allows.
fn least_slope(start: Point, gate: Gate) -> Slope {
  require start.time < gate.time

  Slope { rise: 2 * (gate.low - start.level) - 1, run: gate.time - start.time }
}

// The least slope that rounds to more than the gate allows.
fn limit_slope(start: Point, gate: Gate) -> Slope {
  require start.time < gate.time

  Slope { rise: 2 * (gate.high - start.level) + 1, run: gate.time - start.time }
}

// All the lines from `start` that pass through every gate so far. They make up one range of
// slopes, so a reading costs the same however long the line has grown.
pub type Fan {
  pub readonly start: Point,
  least: Slope,
  limit: Slope,
  pub readonly gates: ProofOnly<List<Gate>>,
}
  claim every end: Point {
    if end.time > @start.time {
      is_between(@least, @limit, @start, end) == every gate in @gates { passes(@start, end, gate) }
    }
  }

fn is_between(least: Slope, limit: Slope, start: Point, end: Point) -> Bool {
  require start.time < end.time

  slope = Slope { rise: 2 * (end.level - start.level), run: end.time - start.time }
  not slope.is_below(least) and slope.is_below(limit)
}

pub fn Fan.new(start: Point, gate: Gate) -> Fan {
  require start.time < gate.time

  claim result.start == start and result.gates == [gate]

  Fan {
    start,
    least: least_slope(start, gate),
    limit: limit_slope(start, gate),
    gates: proof_only([gate]),
  }
}

pub fn Fan.narrow(edit self, gate: Gate) {
  require @start.time < gate.time

  claim @start == old @start and @gates == old @gates + [gate]

  least = least_slope(@start, gate)
  limit = limit_slope(@start, gate)
  if @least.is_below(least) { @least = least }
  if limit.is_below(@limit) { @limit = limit }
  @gates = proof_only(@gates + [gate])
}

pub fn Fan.admits(self, end: Point) -> Bool {
  require @start.time < end.time

  claim result == every gate in @gates { passes(@start, end, gate) }

  is_between(@least, @limit, @start, end)
}
