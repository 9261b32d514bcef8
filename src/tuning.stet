// What's decided for one device or fleet, before any of it is put in words.

import ./advice
import ./descent { Fit }
import ./devices { Positive }
import ./fleet { Goal, Times, Unit }
import ./logs { Samples }
import ./model { ExpectedMicros, Probability, Update }
import ./objective { Objective }
import ./search

pub type Tuning {
  pub readonly update: Update,
  pub readonly goal: Goal,
  pub readonly fit: Fit,            // From all the device's lines.
  pub readonly units: List<Unit>,   // In order of name. Only a fleet has any.
  pub readonly winner: Positive,    // In bytes.
  pub readonly ranked: List<Unit>,  // The units again, from the slowest at the winner.
}
  claim @fit.model.is_sound()
  claim advice.can_use(@update.device, @winner)

// The sort is stable, so equals stay in order of name.
fn slowest_first(units: [Unit], update: Update, winner: Positive) -> List<Unit> {
  claim is_permutation(result, units)
  claim every at in 1..result.size {
    result[at - 1].model.update_micros(update, winner)
      >= result[at].model.update_micros(update, winner)
  }

  // No unit is slower than the first, so its time is the slowest time in the winner's row and line.
  claim every unit in units {
    unit.model.update_micros(update, winner) <= result[0].model.update_micros(update, winner)
  }

  units.sorted_by(unit => -unit.model.update_micros(update, winner))
}

pub fn Tuning.new(fit: Fit, take units: List<Unit>, update: Update, goal: Goal) -> Tuning {
  proved require fit.model.is_sound()

  claim identical(result.fit, fit) and identical(result.units, old units)
  claim result.update == update and result.goal == goal

  // The winner is the size that the search found, and the units are ranked at that size.
  claim if result.units.is_empty() {
    result.winner == search.winner_for_model(fit.model, update)
  } else {
    result.winner == search.winner_for_fleet(result.units, goal, update)
  }

  claim identical(result.ranked, slowest_first(result.units, update, result.winner))

  winner = if units.is_empty() {
    search.winner_for_model(fit.model, update)
  } else {
    search.winner_for_fleet(units, goal, update)
  }

  ranked = slowest_first(units, update, winner)
  Tuning { update, goal, fit, units, winner, ranked }
}

pub fn Tuning.is_fleet(self) -> Bool { not @units.is_empty() }

// What the models predict at one chunk size.
pub type Forecast = device(lost: Probability, micros: ExpectedMicros) | fleet(Times)

pub fn Tuning.forecast(self, bytes: Positive) -> Forecast {
  claim match result {
    :device(lost, micros) => @units.is_empty()
      and identical(lost, @fit.model.failure_probability(min(bytes, @update.patch_bytes)))
      and identical(micros, @fit.model.update_micros(@update, bytes))
    :fleet(times) => not @units.is_empty() and identical(times, fleet.times(@units, @update, bytes))
  }

  if @is_fleet() { return :fleet(fleet.times(@units, @update, bytes)) }
  lost = @fit.model.failure_probability(@update.longest_chunk(bytes))
  :device(lost, @fit.model.update_micros(@update, bytes))
}

// The time that a size is judged by.
pub fn Forecast.of_goal(self, goal: Goal) -> ExpectedMicros {
  claim match self {
    :device(_, micros) => identical(result, micros)
    :fleet(times) => identical(result, times.of_goal(goal))
  }

  match self {
    :device(_, micros) => micros
    :fleet(times) => times.of_goal(goal)
  }
}

// Fails with the first kind of line that the device lacks.
pub fn tune(samples: Samples, update: Update, goal: Goal) -> Tuning {
  claim succeeds
    == (samples.erases.size > 0 and samples.writes.size > 0 and samples.transfers.size > 0)
  claim if succeeds {
    found = descent.fit(Objective(samples))
    identical(result, Tuning(found, fleet.units_of(samples, found.model), update, goal))
  }

  claim if succeeds { result.is_fleet() == (samples.units.size > 0) }

  fit = descent.fit(Objective(samples))
  Tuning(fit, fleet.units_of(samples, fit.model), update, goal)
}

// Equal tallies are tuned the same to the last bit, whatever order they were made in.
pub proof fn same_tuning(a: Samples, b: Samples, update: Update, goal: Goal) {
  require a == b
  claim if tune(a, update, goal) returns x and tune(b, update, goal) returns y { identical(x, y) }

  // The same objective gives the same fit, and with it the same units.
  objective.same_objective(a, b)
  if Objective(a) returns whole and descent.fit(whole) returns fit {
    fleet.same_units(a, b, fit.model)
  }
}
