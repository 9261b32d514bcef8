// The loss that says how badly a set of parameters fits one device's logs, and its gradient.

import extra/dual { Dual, Elementary }
import ./devices { Positive }
import ./logs { Samples, Tally }
import ./model { Line, Model }

// A Line, as descent sees it. `level` is its value at the mean logged length, and `slope` is its
// rise over one standard deviation of the lengths, both in units of the logs' average. That makes
// the loss about equally steep in each parameter, so that one step size suits them all.
pub data Scaled { level: F64, slope: F64 }
pub data Params { erase: Scaled, write: Scaled, link: Scaled }

pub Scaled is vector
pub Params is vector

// Each model starts at the logs' average, whatever the length.
const flat = Scaled { level: 1.0, slope: 0.0 }
pub const start = Params { erase: flat, write: flat, link: flat }

fn Params.array(self) -> [F64; 6] {
  [@erase.level, @erase.slope, @write.level, @write.slope, @link.level, @link.slope]
}

fn Params.from_array(values: [F64; 6]) -> Params {
  Params {
    erase: Scaled { level: values[0], slope: values[1] },
    write: Scaled { level: values[2], slope: values[3] },
    link: Scaled { level: values[4], slope: values[5] },
  }
}

pub fn Params.dot(self, other: Params) -> F64 {
  a = @array()
  b = other.array()
  var sum = 0.0
  for i in 0..a.size { sum += a[i] * b[i] }
  sum
}

// The lines of one kind at one length.
type Point {
  offset: F64,  // The distance from the mean length, in standard deviations.
  share: F64,   // These lines' fraction of all the lines of their kind.
  mean: F64,    // Their mean duration, or the fraction that was lost.
}

// The lines of one kind.
type Series { points: List<Point>, count: F64, mean: F64, mean_length: F64, deviation: F64 }

fn Series.new(tallies: Map<Positive, Tally>) -> Series {
  // Sorting makes the rounding the same, whatever order the lines came in.
  rows = tallies.entry_list().sorted_by(row => row.key)
  count = F64(rows.sum(row => row.value.count))
  mean_length = rows.sum(row => F64(row.value.count) / count * F64(row.key))
  variance = rows.sum(row => F64(row.value.count) / count * (F64(row.key) - mean_length).powi(2))
  deviation = variance.sqrt()
  points = rows.map(row => Point {
    offset: if deviation > 0.0 { (F64(row.key) - mean_length) / deviation } else { 0.0 },
    share: F64(row.value.count) / count,
    mean: F64(row.value.total) / F64(row.value.count),
  })

  mean = points.sum(point => point.share * point.mean)
  Series { points, count, mean, mean_length, deviation }
}

// The unit isn't less than the logs' one microsecond, since every duration may be 0.
fn Series.time_unit(self) -> F64 { max(@mean, 1.0) }

// Half the mean squared error, less the part that no parameter changes.
fn Series.time_loss<T: Elementary>(self, level: T, slope: T) -> T {
  var loss = level * 0.0
  for point in @points {
    error = level + slope * point.offset - point.mean / @time_unit()
    loss += error * error * (point.share / 2.0)
  }

  loss
}

// Adds half a lost chunk and half a delivered one to the logs, spread over their lengths. Without
// them, the best fit to a link that never failed would be a probability of 0.
fn Series.smoothed(self, lost: F64) -> F64 { (lost * @count + 0.5) / (@count + 1.0) }

fn Series.hazard_unit(self) -> F64 { -(-@smoothed(@mean)).log1p() }

// The negative log-likelihood of the outcomes, over its curvature at the start.
fn Series.link_loss<T: Elementary>(self, level: T, slope: T) -> T {
  unit = @hazard_unit()
  var loss = level * 0.0
  for point in @points {
    hazard = (level + slope * point.offset) * unit
    failure = -(-hazard).expm1()
    lost = @smoothed(point.mean)
    loss += (hazard * (1.0 - lost) - failure.ln() * lost) * point.share
  }

  loss * (unit.expm1() / (unit * unit))
}

// Returns the nearest line that has no negative part. Those lines form a wedge, between the flat
// ones and the ones that pass through the origin.
fn Series.nearest_allowed(self, line: Scaled) -> Scaled {
  steepest = @deviation / @mean_length
  if line.slope <= 0.0 { return Scaled { level: max(line.level, 0.0), slope: 0.0 } }
  if line.slope <= line.level * steepest { return line }
  level = max((line.level + line.slope * steepest) / (1.0 + steepest * steepest), 0.0)
  Scaled { level, slope: level * steepest }
}

fn Series.unscaled(self, line: Scaled) -> Line {
  // One length can't tell a fixed cost from one that grows. Taking it all to grow never makes a
  // larger chunk look better than the logs have shown it to be.
  if @deviation == 0.0 {
    return Line { fixed: 0.0, per_unit: line.level / @mean_length }
  }

  // For a line through the origin, rounding can leave the difference just below 0.
  per_unit = line.slope / @deviation
  Line { fixed: max(line.level - per_unit * @mean_length, 0.0), per_unit }
}

pub type Objective { erases: Series, writes: Series, transfers: Series }
pub type MissingLines = erase | write | link

pub fn Objective.new(samples: Samples) -> Objective {
  if samples.erases.is_empty() { fail MissingLines.erase }
  if samples.writes.is_empty() { fail MissingLines.write }
  if samples.transfers.is_empty() { fail MissingLines.link }
  Objective {
    erases: Series(samples.erases),
    writes: Series(samples.writes),
    transfers: Series(samples.transfers),
  }
}

fn Objective.loss_of<T: Elementary>(self, values: [T; 6]) -> T {
  @erases.time_loss(values[0], values[1])
    + @writes.time_loss(values[2], values[3])
    + @transfers.link_loss(values[4], values[5])
}

// This is infinite or NaN if the parameters give a logged length no chance of failing.
pub fn Objective.loss(self, params: Params) -> F64 { @loss_of(params.array()) }

pub fn Objective.gradient(self, params: Params) -> Params {
  Params.from_array(@loss_of(Dual.variables(params.array())).d)
}

// Returns the nearest parameters in which no time or hazard is negative, at any length.
pub fn Objective.nearest_allowed(self, params: Params) -> Params {
  Params {
    erase: @erases.nearest_allowed(params.erase),
    write: @writes.nearest_allowed(params.write),
    link: @transfers.nearest_allowed(params.link),
  }
}

pub fn Objective.model(self, params: Params) -> Model {
  Model {
    erase: @erases.unscaled(params.erase * @erases.time_unit()),
    write: @writes.unscaled(params.write * @writes.time_unit()),
    hazard: @transfers.unscaled(params.link * @transfers.hazard_unit()),
  }
}
