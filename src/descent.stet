// Projected gradient descent, which keeps only the steps that lower the loss.

import ./model { Model }
import ./objective { Objective, Params }

pub data Fit {
  model: Model,
  steps: Int,
  first_loss: F64,
  last_loss: F64,
  is_settled: Bool,  // False if the steps ran out while the loss was still falling.
}

type Descent { params: Params, gradient: Params, rate: F64 }

// Halving a step this often makes it too short to change the loss.
const max_halvings = 80

// The rate that suited the last step can be too small to get anywhere, so descent tries this one
// before it stops.
const long_rate = 1e6

// Moves against the gradient, halving the step until the loss falls. Returns none if it never does.
fn Descent.find_step(self, goal: Objective, rate: F64) -> Params? {
  claim if result is some(next) { goal.loss(next) < goal.loss(@params) }

  loss = goal.loss(@params)
  var move = @gradient * rate
  for _ in 0..max_halvings {
    next = goal.nearest_allowed(@params - move)
    if goal.loss(next) < loss { return next }  // A NaN is never kept.
    move = move / 2.0
  }

  none
}

// The Barzilai-Borwein step size, which is one over the loss's curvature along the last step.
fn next_rate(moved: Params, gradient_change: Params) -> F64 {
  rate = moved.dot(moved) / moved.dot(gradient_change)
  if rate.is_finite() and rate > 0.0 { rate } else { 1.0 }
}

// Returns whether it took a step.
fn Descent.step(edit self, goal: Objective) -> Bool {
  // No step is kept if it raises the loss on the logs.
  claim if result {
    goal.loss(@params) < goal.loss(old @params)
  } else {
    identical(@params, old @params)
  }

  params = @find_step(goal, @rate) else @find_step(goal, long_rate) else return false
  gradient = goal.gradient(params)
  @rate = next_rate(params - @params, gradient - @gradient)
  @params = params
  @gradient = gradient
  true
}

pub fn fit(goal: Objective, max_steps: Size = 10_000) -> Fit {
  claim result.steps == 0 or result.last_loss < result.first_loss

  start = objective.start
  var descent = Descent { params: start, gradient: goal.gradient(start), rate: 1.0 }
  var steps = 0
  while steps < max_steps {
    invariant if steps == 0 {
      identical(descent.params, start)
    } else {
      goal.loss(descent.params) < goal.loss(start)
    }

    if not descent.step(goal) { break }
    steps += 1
  }

  Fit {
    model: goal.model(descent.params),
    steps,
    first_loss: goal.loss(start),
    last_loss: goal.loss(descent.params),
    is_settled: steps < max_steps,
  }
}
