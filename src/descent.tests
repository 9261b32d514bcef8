import random
import ./helpers { is_close, tallies }
import ./logs { Samples }
import ./model { Line }

type Row = (Int, Int, Int)  // A length, a number of lines and their total.

fn samples_of(times: [Row], transfers: [Row]) -> Samples {
  Samples { erases: tallies(times), writes: tallies(times), transfers: tallies(transfers) }
}

fn fit_of(times: [Row], transfers: [Row]) -> Fit {
  fitted = fit(Objective(samples_of(times, transfers)) catch _ { panic("there are no lines") })
  if not fitted.is_settled { panic("the fit didn't settle") }
  fitted
}

test "exact timings are recovered, even from lengths that are close together" {
  gap = each(1, 100, 100_000)
  times = [4096, 4096 + gap].map(bytes => (bytes, 1, 900 + 7 * bytes))
  line = fit_of(times, [(256, 100, 3), (4096, 100, 30)]).model.write
  expect is_close(line.fixed, 900.0, 1e-3) and is_close(line.slope, 7.0, 1e-3)
}

test "one logged length gives costs in proportion to the length" {
  fitted = fit_of([(4, 2, 800)], [(100, 99, 49)]).model
  expect fitted.erase.fixed == 0.0 and is_close(fitted.erase.slope, 100.0)
  expect is_close(fitted.failure_probability(200), 1.0 - 0.505 * 0.505)
}

test "a link that never failed, or never worked, still has a chance of each" {
  clean = fit_of([(1, 1, 0)], [(256, 500, 0), (512, 499, 0)]).model
  dead = fit_of([(1, 1, 0)], [(256, 500, 500), (512, 499, 499)]).model
  expect is_close(clean.failure_probability(each(1, 4096)), 0.0005, 1e-4)
  expect is_close(dead.failure_probability(each(1, 4096)), 0.9995, 1e-4)
}

test "each step lowers the loss, and a fit that's cut short says so" {
  objective = Objective(samples_of([(1, 5, 70), (9, 1, 90)], [(64, 900, 1), (4096, 20, 19)]))
  whole = fit(objective)
  expect whole.is_settled and whole.steps > 3
  for steps in 0..whole.steps {
    expect not fit(objective, steps).is_settled
    expect fit(objective, steps + 1).last_loss < fit(objective, steps).last_loss
  }
}

// The plain versions below work on unscaled lines, and use no gradient.

fn squared_error(rows: [Row], line: Line) -> F64 {
  rows.sum(((length, count, total)) => {
    F64(count) * (line.fixed + line.slope * F64(length) - F64(total) / F64(count)).powi(2)
  })
}

fn link_error(rows: [Row], line: Line) -> F64 {
  attempts = F64(rows.sum(row => row.1))
  rows.sum(((length, count, total)) => {
    lost = (F64(total) * attempts + 0.5 * F64(count)) / (attempts + 1.0)
    hazard = line.fixed + line.slope * F64(length)
    (F64(count) - lost) * hazard - lost * (-(-hazard).expm1()).ln()
  })
}

// The least value of a convex function from 0 to `limit`, by ternary search.
fn least(limit: F64, f: fn(F64) -> F64) -> F64 {
  var low = 0.0, high = limit
  for _ in 0..80 {
    third = (high - low) / 3.0
    if f(low + third) < f(high - third) { high -= third } else { low += third }
  }

  f(high)
}

fn least_error(limit: F64, error: fn(Line) -> F64) -> F64 {
  least(limit, fixed => least(limit, slope => error(Line { fixed, slope })))
}

fn is_best_fit(times: [Row], transfers: [Row]) -> Bool {
  fitted = fit_of(times, transfers).model
  slack = 1e-8 * (1.0 + squared_error(times, Line { fixed: 0.0, slope: 0.0 }))
  time_limit = least_error(5e9, line => squared_error(times, line)) + slack
  link_limit = least_error(20.0, line => link_error(transfers, line)) + 1e-3
  [fitted.erase, fitted.write, fitted.hazard].all(line => line.fixed >= 0.0 and line.slope >= 0.0)
    and squared_error(times, fitted.erase) <= time_limit
    and squared_error(times, fitted.write) <= time_limit
    and link_error(transfers, fitted.hazard) <= link_limit
}

test "logs that make the loss a narrow valley, where descent once stalled" {
  times = [(1, 1, 1)]
  expect is_best_fit(times, [(1, 25217, 0), (170418, 509, 509)])
  expect is_best_fit(times, [(59, 644290, 284352), (4464, 492, 492), (4570, 1, 1)])
  expect is_best_fit(times, [(5, 2173556, 70363), (33, 3, 3), (104749, 9, 9), (108561, 12, 12)])
}

// Each power of two below 2^bits is about as likely as any other.
fn any_magnitude(edit rng: random.Rng, bits: Int) -> Int { 1 + rng.below(1 << rng.below(bits + 1)) }

// Returns the rows for the timings, and those for the link.
fn lopsided_rows(seed: u32) -> (List<Row>, List<Row>) {
  var rng = random.new(seed), times = List<Row>(), transfers = List<Row>(), length = 0
  for _ in 0..rng.between(1, 5) {
    length += any_magnitude(edit rng, 18)
    count = any_magnitude(edit rng, 22)
    rare = min(any_magnitude(edit rng, 22) - 1, count)
    times.push((length, count, count * (any_magnitude(edit rng, 32) - 1)))
    transfers.push((length, count, if rng.chance(0.8) { rare } else { count - rare }))
  }

  (times, transfers)
}

test "no line fits the logs better, however lopsided they are" (seed: u32) {
  (times, transfers) = lopsided_rows(seed)
  expect is_best_fit(times, transfers)
}

test "a link that's fitted alone is fitted as well" (seed: u32) {
  (_, transfers) = lopsided_rows(seed)
  alone = fit(Objective.of_link(tallies(transfers)))
  expect alone.is_settled
  expect link_error(transfers, alone.model.hazard)
    <= least_error(20.0, line => link_error(transfers, line)) + 1e-3
}

// The claims take `loss` on trust, so this measures each step with the plain versions.
fn plain_loss(times: [Row], transfers: [Row], fitted: Model) -> F64 {
  timings = F64(times.sum(row => row.1))
  mean = max(times.sum(row => F64(row.2)) / timings, 1.0)
  attempts = F64(transfers.sum(row => row.1))
  lost = (F64(transfers.sum(row => row.2)) + 0.5) * attempts / (attempts + 1.0)
  time_error = squared_error(times, fitted.erase) + squared_error(times, fitted.write)
  time_error / (2.0 * timings * mean * mean) + link_error(transfers, fitted.hazard) / lost
}

test "the loss that each step lowers is the misfit to the logs" (seed: u32) {
  (times, transfers) = lopsided_rows(seed)
  objective = Objective(samples_of(times, transfers))
  for steps in 0..=fit(objective).steps {
    so_far = fit(objective, steps)
    expect is_close(so_far.last_loss, plain_loss(times, transfers, so_far.model))
  }
}
