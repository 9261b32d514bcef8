import ./helpers { is_close, tallies }

fn samples() -> Samples {
  Samples {
    erases: tallies([(1, 2, 200), (3, 2, 600)]),
    writes: tallies([(100, 3, 900), (200, 1, 450), (800, 2, 3000)]),
    transfers: tallies([(100, 50, 2), (400, 30, 5), (800, 20, 9)]),
  }
}

test "the gradient matches the loss's change in each parameter" {
  objective = Objective(samples())
  values = [30.0, 70.0, 200.0, 2.0, 0.05, 0.0003]
  at = each(0..6)
  var nudge = [0.0; 6]
  nudge[at] = values[at] * 1e-4
  fitted = from_array(values)
  change = objective.loss(fitted + from_array(nudge)) - objective.loss(fitted - from_array(nudge))
  expect is_close(to_array(objective.gradient(fitted))[at], change / (2.0 * nudge[at]))
}

test "the link's curvature matches its gradient's change" {
  objective = Objective(samples())
  link = objective.transfers
  fitted = from_array([0.0, 0.0, 0.0, 0.0, 0.05, 0.0003])
  nudge = from_array([0.0, 0.0, 0.0, 0.0, 1e-6, 0.0])
  change = (objective.gradient(fitted + nudge) - objective.gradient(fitted - nudge)).hazard / 2e-6
  curvature = link.curvature(point => link.link_curvature(point, fitted.hazard))
  expect is_close(curvature.weight, change.fixed)
  expect is_close(curvature.weight * curvature.center, change.slope)
}

test "descent starts from the logs' averages" {
  fitted = Objective(samples()).start()
  expect is_close(fitted.erase.at(9), 200.0)
  expect is_close(fitted.write.at(9), 725.0)
  expect is_close(fitted.failure_probability(9), 16.5 / 101.0)
}

test "the start is sound, however many chunks were logged and lost" {
  count = each(1, 1_000_000, 100_000_000_000)
  lost = each(0, count)
  transfers = tallies(List.filled_by(each(1, 9, 1000, 9999), i => (i + 1, count, lost)))
  expect Objective(Samples { ..samples(), transfers }).start().is_sound()
}

// The target for erases of 1 page and 3 pages that took these times.
fn is_erase_target(one: Int, three: Int, expected: Line) -> Bool {
  erases = tallies([(1, 1, one), (3, 1, three)])
  objective = Objective(Samples { ..samples(), erases }) catch _ { return false }
  error = objective.target(objective.start()).erase - expected
  error.fixed.abs() < 1e-9 and error.slope.abs() < 1e-9
}

test "a step leads to the best line that has no negative part" {
  expect is_erase_target(15, 25, Line { fixed: 10.0, slope: 5.0 })
  expect is_erase_target(25, 15, Line { fixed: 20.0, slope: 0.0 })
  expect is_erase_target(0, 30, Line { fixed: 0.0, slope: 9.0 })
  expect is_erase_target(0, 0, Line { fixed: 0.0, slope: 0.0 })
}

test "every kind of line is needed" {
  expect Objective(Samples { ..samples(), erases: Map() }) fails :erase
  expect Objective(Samples { ..samples(), writes: Map() }) fails :write
  expect Objective(Samples { ..samples(), transfers: Map() }) fails :link
}
