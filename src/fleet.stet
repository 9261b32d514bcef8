// A device's units, each with the model that predicts its updates.

import ./descent { Fit }
import ./devices { Device, Positive }
import ./logs { Samples, Tally }
import ./model { ExpectedMicros, Model }
import ./objective { Objective }

const min_own_lines = 10

// Whether a unit's link model is fitted from its own lines, or is its device's.
pub type Link = own | shared

// What a unit's link lines hold, as far as the warnings ask.
pub data LinkCoverage { shortest: Positive, longest: Positive, is_all_lost: Bool }

fn LinkCoverage.new(transfers: Map<Positive, Tally>) -> LinkCoverage {
  claim transfers.has(result.shortest) and transfers.has(result.longest)
  claim every bytes, _ in transfers { result.shortest <= bytes <= result.longest }
  claim result.is_all_lost == every _, tally in transfers { tally.total == tally.count }

  lengths = transfers.keys()
  LinkCoverage {
    shortest: lengths.min() else panic("a unit has a link line"),
    longest: lengths.max() else panic("a unit has a link line"),
    is_all_lost: transfers.all((_, tally) => tally.total == tally.count),
  }
}

pub type Unit {
  pub readonly name: Text,
  pub readonly lines: Int,  // Its used link lines.
  pub readonly link: Link,
  pub readonly model: Model,
  pub readonly is_settled: Bool,  // False if it has a fit of its own, whose steps ran out.
  pub readonly coverage: LinkCoverage,
}
  claim @model.is_sound()

// A loss that falls by no more than this part of itself has only been rounded differently.
const loss_rounding = 1e-13

// Descent often starts at the best fit, as it does for a link that never failed. Steps that only
// gain by rounding are then dropped, or they'd decide the order of units that are equally slow.
fn fit_link(transfers: Map<Positive, Tally>, max_steps: Size) -> Fit {
  claim result.model.is_sound()

  link = Objective.of_link(transfers)
  found = descent.fit(link, max_steps)
  is_start_best = found.last_loss >= found.first_loss * (1.0 - loss_rounding)
  if not is_start_best { return found }
  Fit { ..found, model: link.start(), steps: 0, last_loss: found.first_loss }
}

// `pooled` is the device's model, which was fitted from all its lines.
pub fn Unit.new(
  name: Str,
  transfers: Map<Positive, Tally>,
  pooled: Model,
  max_steps: Size = descent.step_limit,
) -> Unit {
  proved require pooled.is_sound()

  claim result.name == name and result.lines == transfers.values().sum(tally => tally.count)
  claim (result.link == :own) == (result.lines >= 10)
  claim identical(result.model.erase, pooled.erase) and identical(result.model.write, pooled.write)
  claim if result.link == :own {
    own = fit_link(transfers, max_steps)
    identical(result.model.hazard, own.model.hazard) and result.is_settled == own.is_settled
  } else {
    identical(result.model.hazard, pooled.hazard) and result.is_settled
  }

  lines = transfers.values().sum(tally => tally.count)
  coverage = LinkCoverage(transfers)
  if lines < min_own_lines {
    return Unit { name, lines, link: :shared, model: pooled, is_settled: true, coverage }
  }

  own = fit_link(transfers, max_steps)
  fitted = Model { ..pooled, hazard: own.model.hazard }
  Unit { name, lines, link: :own, model: fitted, is_settled: own.is_settled, coverage }
}

// The units are in order of name, so that a sum over them rounds the same way whatever order the
// lines came in.
pub fn units_of(samples: Samples, pooled: Model) -> List<Unit> {
  proved require pooled.is_sound()

  samples.units.keys().sorted().map(name => Unit(name, samples.units[name], pooled))
}

// Which of a fleet's times the winner has the least of.
pub type Goal = mean | slowest

pub data Times { mean: ExpectedMicros, slowest: ExpectedMicros }

pub fn Times.of_goal(self, goal: Goal) -> ExpectedMicros {
  match goal {
    :mean => @mean
    :slowest => @slowest
  }
}

// The units' expected update times at one chunk size.
pub fn times(units: [Unit], device: Device, patch_bytes: Positive, chunk_bytes: Positive) -> Times {
  // No unit is slower than the slowest time, and one is that slow.
  claim every unit in units {
    unit.model.update_micros(device, patch_bytes, chunk_bytes) <= result.slowest
  }

  claim units.is_empty() or any unit in units {
    unit.model.update_micros(device, patch_bytes, chunk_bytes) == result.slowest
  }

  var mean = 0.0, fastest = F64.infinity(), slowest = 0.0
  for unit in units {
    micros = unit.model.update_micros(device, patch_bytes, chunk_bytes)
    mean += micros / F64(units.size)  // The sum could overflow where the mean doesn't.
    if micros < fastest { fastest = micros }
    if micros > slowest { slowest = micros }
  }

  // Rounding can leave the mean just outside the units' times, which could show if they're all
  // equal.
  Times { mean: min(max(mean, fastest), slowest), slowest }
}
