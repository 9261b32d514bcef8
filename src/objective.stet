// The loss that says how badly a model fits one device's logs, and the way down it.

import extra/dual { Dual, Elementary }
import ./devices { Positive }
import ./logs { Samples, Tally }
import ./model { Line, Model }

// The lines of one kind at one length.
type Point {
  length: F64,
  share: F64,  // These lines' fraction of all the lines of their kind.
  mean: F64,   // Their mean duration, or the fraction that was lost.
}

// The lines of one kind.
type Series { points: List<Point>, count: F64, mean: F64 }

// Sorting makes the rounding the same, whatever order the lines came in.
fn by_length(tallies: Map<Positive, Tally>) -> List<MapEntry<Positive, Tally>> {
  claim is_permutation(result, tallies.entry_list())
  claim every i in 1..result.size { result[i - 1].key < result[i].key }

  tallies.entry_list().sorted_by(row => row.key)
}

fn Series.new(rows: [MapEntry<Positive, Tally>]) -> Series {
  count = F64(rows.sum(row => row.value.count))
  points = rows.map(row => Point {
    length: F64(row.key),
    share: F64(row.value.count) / count,
    mean: F64(row.value.total) / F64(row.value.count),
  })

  // Adding up the points' rounded shares could make the fraction that was lost more than 1.
  mean = F64(rows.sum(row => row.value.total)) / count
  Series { points, count, mean }
}

// One length can't tell a fixed cost from one that grows. It's all taken to grow, so that a longer
// chunk never looks better than the logs have shown it to be.
fn Series.only_length(self) -> F64? {
  if @points is [point] { point.length } else { none }
}

fn Series.line_at(self, average: F64) -> Line {
  if @only_length() is some(length) { return Line { fixed: 0.0, slope: average / length } }
  Line { fixed: average, slope: 0.0 }
}

// Errors are measured against the mean duration, or one microsecond if that's less, as it may be 0.
fn Series.time_weight(self, point: Point) -> F64 { point.share / max(@mean, 1.0).powi(2) }

// Half the mean squared error, less the part that no parameter changes.
fn Series.time_loss<T: Elementary>(self, fixed: T, slope: T) -> T {
  var loss = fixed * 0.0
  for point in @points {
    error = fixed + slope * point.length - point.mean
    loss += error * error * (@time_weight(point) / 2.0)
  }

  loss
}

// Adds half a lost chunk and half a delivered one to the logs, spread over their lengths. Without
// them, the best fit to a link that never failed would be a probability of 0.
fn Series.smoothed(self, lost: F64) -> F64 { (lost * @count + 0.5) / (@count + 1.0) }

// The negative log-likelihood of the outcomes, for each chunk that was lost.
fn Series.link_loss<T: Elementary>(self, fixed: T, slope: T) -> T {
  var loss = fixed * 0.0
  for point in @points {
    hazard = fixed + slope * point.length
    failure = -(-hazard).expm1()
    lost = @smoothed(point.mean)
    loss += (hazard * (1.0 - lost) - failure.ln() * lost) * point.share
  }

  loss / @smoothed(@mean)
}

// The second derivative of link_loss in one point's hazard.
fn Series.link_curvature(self, point: Point, line: Line) -> F64 {
  hazard = line.fixed + line.slope * point.length
  lost = point.share * @smoothed(point.mean) / @smoothed(@mean)
  lost / (2.0 * (hazard / 2.0).sinh()).powi(2)
}

// How sharply the loss bends around a line: by `weight` as the line is raised, and by `spread` as
// it's turned about the length `center`. Those two moves don't affect each other.
type Curvature { weight: F64, center: F64, spread: F64 }

fn Series.curvature(self, of_point: fn(Point) -> F64) -> Curvature {
  weight = @points.sum(point => of_point(point))
  center = @points.sum(point => of_point(point) * point.length) / weight
  spread = @points.sum(point => of_point(point) * (point.length - center).powi(2))
  Curvature { weight, center, spread }
}

// Returns the line that a full step against the gradient leads to, with no part of it negative.
//
// The gradient is divided by the curvature. With a fixed scale, descent stalls far from the best
// fit if the long chunks were all lost, since the loss is then a very narrow valley.
fn Series.target(self, line: Line, gradient: Line, curvature_of: fn(Point) -> F64) -> Line {
  Curvature { weight, center, spread } = @curvature(curvature_of)
  level = line.fixed + line.slope * center - gradient.fixed / weight
  turning = gradient.slope - gradient.fixed * center

  // This is the best line through the origin, for when the best of all would pass below it.
  origin_slope =
    (weight * center * level + spread * line.slope - turning) / (weight * center * center + spread)
  proportional = Line { fixed: 0.0, slope: max(origin_slope, 0.0) }
  if @only_length() is not none { return proportional }

  slope = line.slope - turning / spread
  if not (slope > 0.0) { return Line { fixed: max(level, 0.0), slope: 0.0 } }
  fixed = level - slope * center
  if fixed >= 0.0 { Line { fixed, slope } } else { proportional }
}

pub type Objective { erases: Series, writes: Series, transfers: Series }
pub type MissingLines = erase | write | link

pub fn Objective.new(samples: Samples) -> Objective {
  if samples.erases.is_empty() { fail MissingLines.erase }
  if samples.writes.is_empty() { fail MissingLines.write }
  if samples.transfers.is_empty() { fail MissingLines.link }
  Objective {
    erases: Series(by_length(samples.erases)),
    writes: Series(by_length(samples.writes)),
    transfers: Series(by_length(samples.transfers)),
  }
}

// For a link alone. Its flash takes no time, which the start fits exactly, so only the link lines
// decide the loss and the steps.
pub fn Objective.of_link(transfers: Map<Positive, Tally>) -> Objective {
  instant = Series { points: [Point { length: 1.0, share: 1.0, mean: 0.0 }], count: 1.0, mean: 0.0 }
  Objective { erases: instant, writes: instant, transfers: Series(by_length(transfers)) }
}

// Each model starts at the logs' average.
pub fn Objective.start(self) -> Model {
  Model {
    erase: @erases.line_at(@erases.mean),
    write: @writes.line_at(@writes.mean),
    hazard: @transfers.line_at(-(-@transfers.smoothed(@transfers.mean)).log1p()),
  }
}

fn to_array(fitted: Model) -> [F64; 6] {
  Model { erase, write, hazard } = fitted
  [erase.fixed, erase.slope, write.fixed, write.slope, hazard.fixed, hazard.slope]
}

fn from_array(values: [F64; 6]) -> Model {
  Model {
    erase: Line { fixed: values[0], slope: values[1] },
    write: Line { fixed: values[2], slope: values[3] },
    hazard: Line { fixed: values[4], slope: values[5] },
  }
}

fn Objective.loss_of<T: Elementary>(self, values: [T; 6]) -> T {
  @erases.time_loss(values[0], values[1])
    + @writes.time_loss(values[2], values[3])
    + @transfers.link_loss(values[4], values[5])
}

// This is infinite if the model gives a logged length no chance of failing.
pub fn Objective.loss(self, fitted: Model) -> F64 { @loss_of(to_array(fitted)) }

fn Objective.gradient(self, fitted: Model) -> Model {
  from_array(@loss_of(Dual.variables(to_array(fitted))).d)
}

// Returns where a full step of descent leads. The loss falls at first on the way there, but it may
// rise again before the end.
pub fn Objective.target(self, from: Model) -> Model {
  gradient = @gradient(from)
  Model {
    erase: @erases.target(from.erase, gradient.erase, point => @erases.time_weight(point)),
    write: @writes.target(from.write, gradient.write, point => @writes.time_weight(point)),
    hazard: @transfers.target(from.hazard, gradient.hazard, point => {
      @transfers.link_curvature(point, from.hazard)
    }),
  }
}

proof fn same_rows(a: Map<Positive, Tally>, b: Map<Positive, Tally>) {
  require a == b
  claim identical(by_length(a), by_length(b))

  permutation_of_equal_maps(a, b)
  permutation_sorted(by_length(a), by_length(b), (x, y) => x.key < y.key)
}

// Equal tallies give the same objective to the last bit, whatever order they were made in.
pub proof fn same_objective(a: Samples, b: Samples) {
  require a == b
  claim if Objective(a) returns x and Objective(b) returns y { identical(x, y) }

  // The objective reads the tallies only as sorted rows, and those are the same for each kind.
  same_rows(a.erases, b.erases)
  same_rows(a.writes, b.writes)
  same_rows(a.transfers, b.transfers)
}

pub proof fn same_link(a: Map<Positive, Tally>, b: Map<Positive, Tally>) {
  require a == b
  claim if Objective.of_link(a) returns x and Objective.of_link(b) returns y { identical(x, y) }

  same_rows(a, b)
}
