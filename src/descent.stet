// Gradient descent, which keeps only the steps that lower the loss.

import ./model { Model }
import ./objective { Objective }

pub data Fit {
  model: Model,
  steps: Int,
  first_loss: F64,
  last_loss: F64,
  is_settled: Bool,  // False if the steps ran out while the loss was still falling.
}

pub const step_limit = 1000

// Halving a step this often makes it too short to change the loss.
const max_halvings = 80

// Returns where one step leads, halving it until the loss falls. Returns none if it never does.
fn step(objective: Objective, from: Model) -> Model? {
  claim if result is some(next) {
    next.is_sound() and objective.loss(next) < objective.loss(from)
  }

  loss = objective.loss(from)
  var move = objective.target(from) - from
  for _ in 0..max_halvings {
    next = from + move
    if next.is_sound() and objective.loss(next) < loss { return next }  // A NaN is never lower.
    move = move / 2.0
  }

  none
}

// Where descent stands after this many steps, or where it stopped if that was sooner.
spec fn after_steps(objective: Objective, start: Model, steps: Int) -> Model {
  if steps <= 0 { return start }
  last = after_steps(objective, start, steps - 1)
  step(objective, last) else last
}

pub fn fit(objective: Objective, max_steps: Size = step_limit) -> Fit {
  claim identical(result.model, objective.start())
    or objective.loss(result.model) < objective.loss(objective.start())

  // The model is reached by steps alone, and each of them lowered the loss.
  claim identical(result.model, after_steps(objective, objective.start(), result.steps))
  claim every done in 0..result.steps {
    objective.loss(after_steps(objective, objective.start(), done + 1))
      < objective.loss(after_steps(objective, objective.start(), done))
  }

  // It's called settled only if no step is left to take, and otherwise it has used all its steps.
  claim 0 <= result.steps <= max_steps
  claim if result.is_settled {
    step(objective, result.model) is none
  } else {
    result.steps == max_steps
  }

  // The losses that are reported are the real ones.
  claim identical(result.first_loss, objective.loss(objective.start()))
  claim identical(result.last_loss, objective.loss(result.model))

  // The parameters are finite and not negative, and the link has a chance of failing.
  claim every line in [result.model.erase, result.model.write, result.model.hazard] {
    every value in [line.fixed, line.slope] { value.is_finite() and value >= 0.0 }
  }

  claim result.model.hazard.fixed > 0.0 or result.model.hazard.slope > 0.0
  claim result.model.is_sound()

  start = objective.start()
  if not start.is_sound() { panic("the logs' averages don't make a sound model") }
  var fitted = start, steps = 0
  while steps < max_steps {
    fitted = step(objective, fitted) else break
    steps += 1
  }

  Fit {
    model: fitted,
    steps,
    first_loss: objective.loss(start),
    last_loss: objective.loss(fitted),
    is_settled: steps < max_steps,
  }
}

// Wherever a fit is cut short, letting it take one more step never raises the loss.
pub proof fn another_step_never_hurts(objective: Objective, limit: Size, longer_limit: Size) {
  require longer_limit == limit + 1

  claim if fit(objective, limit) returns shorter and fit(objective, longer_limit) returns longer {
    identical(longer.model, shorter.model)
      or objective.loss(longer.model) < objective.loss(shorter.model)
  }
}
