import ./helpers { is_close, tallies }

fn samples() -> Samples {
  Samples {
    erases: tallies([(1, 2, 200), (3, 2, 600)]),
    writes: tallies([(100, 3, 900), (200, 1, 450), (800, 2, 3000)]),
    transfers: tallies([(100, 50, 2), (400, 30, 5), (800, 20, 9)]),
  }
}

test "the gradient matches the loss's change in each parameter" {
  objective = Objective(samples())
  params = Params.from_array([0.7, 0.1, 1.3, 0.2, 1.6, 0.3])
  var nudge = [0.0; 6]
  at = each(0..6)
  nudge[at] = 1e-5
  step = Params.from_array(nudge)
  change = objective.loss(params + step) - objective.loss(params - step)
  expect is_close(objective.gradient(params).array()[at], change / 2e-5)
}

test "descent starts from the logs' averages" {
  fitted = Objective(samples()).model(start)
  expect is_close(fitted.erase.at(9), 200.0)
  expect is_close(fitted.write.at(9), 725.0)
  expect is_close(fitted.failure_probability(9), 16.5 / 101.0)
}

test "a line is moved to the nearest one that has no negative part" {
  // The lengths have a mean of 2 and a deviation of 1, so the slope can be half of the level.
  series = Series(samples().erases)
  nearest = series.nearest_allowed(Scaled { level: 1.0, slope: 3.0 })
  expect nearest == Scaled { level: 2.0, slope: 1.0 }
  expect series.unscaled(nearest) == Line { fixed: 0.0, per_unit: 1.0 }
  expect series.nearest_allowed(Scaled { level: 1.0, slope: -1.0 }) == flat
  expect series.nearest_allowed(Scaled { level: -1.0, slope: each(-1.0, 1.0) }) == flat * 0.0

  allowed = Scaled { level: 1.0, slope: 0.25 }
  expect series.nearest_allowed(allowed) == allowed
}

test "every kind of line is needed" {
  expect Objective(Samples { ..samples(), erases: Map() }) fails :erase
  expect Objective(Samples { ..samples(), writes: Map() }) fails :write
  expect Objective(Samples { ..samples(), transfers: Map() }) fails :link
}
