// A device's units, each with the model that predicts its updates.

import ./descent { Fit }
import ./devices { Positive }
import ./link_coverage { LinkCoverage }
import ./logs { Samples, Tally }
import ./model { ExpectedMicros, Model, Update }
import ./objective { Objective }

const min_own_lines = 10

// Whether a unit's link model is fitted from its own lines, or is its device's.
pub type Link = own | shared

pub type Unit {
  pub readonly name: Text,
  pub readonly lines: Int,  // Its used link lines.
  pub readonly link: Link,
  pub readonly model: Model,
  pub readonly is_settled: Bool,  // False if it has a fit of its own, whose steps ran out.
  pub readonly coverage: LinkCoverage,
}
  claim @model.is_sound()

// A loss that falls by no more than this part of itself has only been rounded differently.
const loss_rounding = 1e-13

// Descent often starts at the best fit, as it does for a link that never failed. Steps that only
// gain by rounding are then dropped, or they'd decide the order of units that are equally slow.
fn fit_link(transfers: Map<Positive, Tally>, max_steps: Size) -> Fit {
  // It's where descent ended or where it began, and is settled only if descent was.
  spec whole = descent.fit(Objective.of_link(transfers), max_steps)
  claim identical(result.model, whole.model)
    or identical(result.model, Objective.of_link(transfers).start())
  claim result.is_settled == whole.is_settled
  claim result.model.is_sound()

  link = Objective.of_link(transfers)
  found = descent.fit(link, max_steps)
  is_start_best = found.last_loss >= found.first_loss * (1.0 - loss_rounding)
  if not is_start_best { return found }
  Fit { ..found, model: link.start(), steps: 0, last_loss: found.first_loss }
}

// `pooled` is the device's model, which was fitted from all its lines.
pub fn Unit.new(
  name: Str,
  transfers: Map<Positive, Tally>,
  pooled: Model,
  max_steps: Size = descent.step_limit,
) -> Unit {
  proved require pooled.is_sound()

  claim result.name == name and result.lines == transfers.values().sum(tally => tally.count)
  claim identical(result.coverage, LinkCoverage(transfers))
  claim (result.link == :own) == (result.lines >= 10)
  claim identical(result.model.erase, pooled.erase) and identical(result.model.write, pooled.write)
  claim if result.link == :own {
    own = fit_link(transfers, max_steps)
    identical(result.model.hazard, own.model.hazard) and result.is_settled == own.is_settled
  } else {
    identical(result.model.hazard, pooled.hazard) and result.is_settled
  }

  lines = transfers.values().sum(tally => tally.count)
  coverage = LinkCoverage(transfers)
  if lines < min_own_lines {
    return Unit { name, lines, link: :shared, model: pooled, is_settled: true, coverage }
  }

  own = fit_link(transfers, max_steps)
  fitted = Model { ..pooled, hazard: own.model.hazard }
  Unit { name, lines, link: :own, model: fitted, is_settled: own.is_settled, coverage }
}

// Sorting makes a sum over the units round the same way, whatever order the lines came in.
fn names_in_order(samples: Samples) -> List<Text> {
  claim is_permutation(result, samples.units.keys())
  claim every i in 1..result.size { result[i - 1] < result[i] }

  samples.units.keys().sorted()
}

pub fn units_of(samples: Samples, pooled: Model) -> List<Unit> {
  proved require pooled.is_sound()

  // Each name is one unit, which is made from that name's lines.
  claim result.size == samples.units.size
  claim every at, name in names_in_order(samples) {
    Unit(name, samples.units[name], pooled) returns _
      and identical(result[at], Unit(name, samples.units[name], pooled))
  }

  names_in_order(samples).map(name => Unit(name, samples.units[name], pooled))
}

// Which of a fleet's times the winner has the least of.
pub type Goal = mean | slowest

pub data Times { mean: ExpectedMicros, slowest: ExpectedMicros }

fn Times.new(all: [ExpectedMicros]) -> Times {
  claim every micros in all { micros <= result.slowest }
  claim any micros in all { identical(micros, result.slowest) }
  claim result.mean <= result.slowest and any micros in all { micros <= result.mean }

  fastest = all.min() else panic("a fleet has a unit")
  slowest = all.max() else panic("a fleet has a unit")
  mean = all.sum(micros => micros / F64(all.size))  // The total may overflow where this doesn't.

  // Rounding can leave the mean just outside the times, which could show if they're all equal.
  Times { mean: mean.clamp(fastest, slowest), slowest }
}

pub fn Times.of_goal(self, goal: Goal) -> ExpectedMicros {
  match goal {
    :mean => @mean
    :slowest => @slowest
  }
}

// Each unit's expected update time at one chunk size.
fn unit_times(units: [Unit], update: Update, chunk_bytes: Positive) -> List<ExpectedMicros> {
  // Every unit counts once, however many lines it has.
  claim result.size == units.size
  claim every at, unit in units {
    identical(result[at], unit.model.update_micros(update, chunk_bytes))
  }

  var found = List<ExpectedMicros>()
  for unit in units { found.push(unit.model.update_micros(update, chunk_bytes)) }

  found
}

pub fn times(units: [Unit], update: Update, chunk_bytes: Positive) -> Times {
  claim identical(result, Times(unit_times(units, update, chunk_bytes)))

  // No unit is slower than the slowest time, and one is that slow.
  claim every unit in units {
    unit.model.update_micros(update, chunk_bytes) <= result.slowest
  }

  claim any unit in units {
    identical(unit.model.update_micros(update, chunk_bytes), result.slowest)
  }

  Times(unit_times(units, update, chunk_bytes))
}

// Every size that holds the whole patch takes a fleet the same times.
pub proof fn one_chunk(units: [Unit], update: Update, a: Positive, b: Positive) {
  require a >= update.patch_bytes, b >= update.patch_bytes
  claim if times(units, update, a) returns x and times(units, update, b) returns y {
    identical(x, y)
  }

  if unit_times(units, update, a) returns x and unit_times(units, update, b) returns y {
    prove every at in 0..units.size { identical(x[at], y[at]) } by {
      model.one_chunk(units[at].model, update, a, b)
    }
  }
}

// A unit's own link model depends on its tallies alone, and not on their order or on the device's
// fit.
pub proof fn same_unit(
  name: Text,
  a: Map<Positive, Tally>,
  b: Map<Positive, Tally>,
  a_pooled: Model,
  b_pooled: Model,
) {
  require a == b, a_pooled.is_sound(), b_pooled.is_sound()
  claim if Unit(name, a, a_pooled) returns x and Unit(name, b, b_pooled) returns y {
    x.link == y.link
      and (x.link == :shared or identical(x.model.hazard, y.model.hazard))
      and (not identical(a_pooled, b_pooled) or identical(x, y))
  }

  permutation_of_equal_maps(a, b)
  objective.same_link(a, b)
  link_coverage.same_coverage(a, b)
}

// Equal tallies give the same units to the last bit, whatever order they were made in.
pub proof fn same_units(a: Samples, b: Samples, pooled: Model) {
  require a == b, pooled.is_sound()
  claim if units_of(a, pooled) returns x and units_of(b, pooled) returns y { identical(x, y) }

  if units_of(a, pooled) returns x and units_of(b, pooled) returns y {
    names = names_in_order(a)
    same_members_sorted(names, names_in_order(b), (first, second) => first < second)
    prove every at in 0..names.size { identical(x[at], y[at]) } by {
      same_unit(names[at], a.units[names[at]], b.units[names[at]], pooled, pooled)
    }
  }
}
