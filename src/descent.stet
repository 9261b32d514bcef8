// Gradient descent, which keeps only the steps that lower the loss.

import ./model { Model }
import ./objective { Objective }

pub data Fit {
  model: Model,
  steps: Int,
  first_loss: F64,
  last_loss: F64,
  is_settled: Bool,  // False if the steps ran out while the loss was still falling.
}

// Halving a step this often makes it too short to change the loss.
const max_halvings = 80

// Takes one step, halving it until the loss falls. Returns false if it never does.
fn step(goal: Objective, edit fitted: Model) -> Bool {
  // No step is kept if it raises the loss on the logs.
  claim if result {
    goal.loss(fitted) < goal.loss(old fitted)
  } else {
    identical(fitted, old fitted)
  }

  claim if result { fitted.is_sound() }

  loss = goal.loss(fitted)
  var move = goal.target(fitted) - fitted
  for _ in 0..max_halvings {
    next = fitted + move
    if next.is_sound() and goal.loss(next) < loss {  // A loss that's NaN is never lower.
      fitted = next
      return true
    }

    move = move / 2.0
  }

  false
}

pub fn fit(goal: Objective, max_steps: Size = 1000) -> Fit {
  claim identical(result.model, goal.start()) or goal.loss(result.model) < goal.loss(goal.start())

  // The parameters are finite and not negative, and the link has a chance of failing.
  claim every line in [result.model.erase, result.model.write, result.model.hazard] {
    every value in [line.fixed, line.per_unit] { value.is_finite() and value >= 0.0 }
  }

  claim result.model.hazard.fixed > 0.0 or result.model.hazard.per_unit > 0.0
  claim result.model.is_sound()

  start = goal.start()
  if not start.is_sound() { panic("the logs' averages don't make a sound model") }
  var fitted = start, steps = 0
  while steps < max_steps {
    if not step(goal, edit fitted) { break }
    steps += 1
  }

  Fit {
    model: fitted,
    steps,
    first_loss: goal.loss(start),
    last_loss: goal.loss(fitted),
    is_settled: steps < max_steps,
  }
}
