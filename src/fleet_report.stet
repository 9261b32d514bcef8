// What's printed for a device whose link lines name units.

part of report

// With fewer link lines than this, a unit may be the slowest by luck.
const min_trusted_lines = 100

fn fleet_row(units: [Unit], update: Update, pages: Positive, winner: Positive) -> List<Text> {
  // A row has its own size's times, and a star only if that size is the winner.
  spec size = pages * update.device.page_bytes
  claim result.size == if size == winner { 5 } else { 4 }
  claim result[0] == signed_decimal(pages) and result[1] == signed_decimal(size)
  claim result[2] == seconds(fleet.times(units, update, size).mean)
  claim result[3] == seconds(fleet.times(units, update, size).slowest)
  claim if size == winner { result[4] == "*" }

  bytes = pages * update.device.page_bytes
  Times { mean, slowest } = fleet.times(units, update, bytes)
  var row: List<Text> = ["{pages}", "{bytes}", seconds(mean), seconds(slowest)]
  if bytes == winner { row.push("*") }
  row
}

fn fleet_rows(units: [Unit], update: Update, winner: Positive) -> List<List<Text>> {
  // Below the headings, there's a row for each candidate, in order.
  claim result.size == 1 + search.max_pages(update)
  claim every pages in 1..result.size { result[pages] == fleet_row(units, update, pages, winner) }

  var rows: List<List<Text>> = [["pages", "bytes", "mean time", "slowest time"]]
  for done in 0..search.max_pages(update) { rows.push(fleet_row(units, update, done + 1, winner)) }

  rows
}

fn unit_row(unit: Unit, update: Update, winner: Positive) -> List<Text> {
  // A row has its own unit's figures, at the fleet's winner and then at its own.
  spec fastest = search.winner_for_model(unit.model, update)
  claim result.size == 7
  claim result[0] == printf.replace_control_chars(unit.name)
  claim result[1] == signed_decimal(unit.lines) and result[2] == unit.link.name
  claim result[3] == percent(unit.model.failure_probability(min(winner, update.patch_bytes)))
  claim result[4] == seconds(unit.model.update_micros(update, winner))
  claim result[5] == signed_decimal(fastest)
  claim result[6] == seconds(unit.model.update_micros(update, fastest))

  best = search.winner_for_model(unit.model, update)
  [
    printf.replace_control_chars(unit.name),
    "{unit.lines}",
    unit.link.name,
    percent(unit.model.failure_probability(min(winner, update.patch_bytes))),
    seconds(unit.model.update_micros(update, winner)),
    "{best}",
    seconds(unit.model.update_micros(update, best)),
  ]
}

// The sort is stable, so equals stay in order of name.
fn slowest_first(units: [Unit], update: Update, winner: Positive) -> List<Unit> {
  claim is_permutation(result, units)
  claim every at in 1..result.size {
    result[at - 1].model.update_micros(update, winner)
      >= result[at].model.update_micros(update, winner)
  }

  // No unit is slower than the first, so its time is the slowest time in the winner's row and line.
  claim every unit in units {
    unit.model.update_micros(update, winner) <= result[0].model.update_micros(update, winner)
  }

  units.sorted_by(unit => -unit.model.update_micros(update, winner))
}

fn unit_rows(ranked: [Unit], update: Update, winner: Positive) -> List<List<Text>> {
  // Below the headings, there's a row for each unit, in order.
  claim result.size == 1 + ranked.size
  claim every at in 1..result.size { result[at] == unit_row(ranked[at - 1], update, winner) }

  var rows: List<List<Text>> = [
    ["unit", "lines", "link", "P(lost)", "time", "best bytes", "best time"],
  ]

  for unit in ranked { rows.push(unit_row(unit, update, winner)) }
  rows
}

fn fleet_winner_line(times: Times, device: Device, winner: Positive) -> Text {
  proved require winner % device.page_bytes == 0
  claim result
    == "winner: ".bytes
      + signed_decimal(winner)
      + " bytes ("
      + (winner / device.page_bytes).with_noun("page", "pages")
      + "), mean time "
      + seconds(times.mean)
      + ", slowest time "
      + seconds(times.slowest)
      + "\n"

  pages = device.pages_for(winner).with_noun("page", "pages")
  mean = seconds(times.mean)
  slowest = seconds(times.slowest)
  "winner: {winner} bytes ({pages}), mean time {mean}, slowest time {slowest}\n"
}

fn fleet_tables(units: [Unit], update: Update, winner: Positive) -> Text {
  proved require winner % update.device.page_bytes == 0

  // Both tables and the winner's line are for the same units and the same winner.
  spec in_order = slowest_first(units, update, winner)
  claim result == concat([
    aligned(fleet_rows(units, update, winner)),
    "\n",
    aligned(unit_rows(in_order, update, winner)),
    "\n",
    fleet_winner_line(fleet.times(units, update, winner), update.device, winner),
  ])

  candidates = aligned(fleet_rows(units, update, winner))
  ranked = slowest_first(units, update, winner)
  by_unit = aligned(unit_rows(ranked, update, winner))
  verdict = fleet_winner_line(fleet.times(units, update, winner), update.device, winner)
  "{candidates}\n{by_unit}\n{verdict}"
}

// The two lines on the size that's in use today, if it was given.
fn fleet_current_lines(
  units: [Unit],
  goal: Goal,
  update: Update,
  winner: Positive,
  current: Positive?,
) -> Text {
  proved require advice.can_use(update.device, winner)

  // The times are those that a row for that size has, and the advice goes by the goal's.
  claim if current is some(size) {
    now = fleet.times(units, update, size)
    least = fleet.times(units, update, winner).of_goal(goal)
    result
      == "current: ".bytes
        + signed_decimal(size)
        + " bytes, mean time "
        + seconds(now.mean)
        + ", slowest time "
        + seconds(now.slowest)
        + "\n"
        + advice_line(
          update.device,
          Choice { bytes: winner, micros: least },
          Choice { bytes: size, micros: now.of_goal(goal) },
        )
  } else {
    result.is_empty()
  }

  bytes = current else return ""
  times = fleet.times(units, update, bytes)
  today = Choice { bytes, micros: times.of_goal(goal) }
  best = Choice { bytes: winner, micros: fleet.times(units, update, winner).of_goal(goal) }

  mean = seconds(times.mean)
  slowest = seconds(times.slowest)
  verdict = advice_line(update.device, best, today)
  "current: {bytes} bytes, mean time {mean}, slowest time {slowest}\n{verdict}"
}

// A shared unit isn't counted, since its model doesn't come from just its own lines.
fn unit_warnings(units: [Unit], sent_bytes: Positive) -> List<Text> {
  dead = units.count(unit => unit.link == :own and unit.coverage.is_all_lost)
  outside = units.count(unit => {
    unit.link == :own and not (unit.coverage.shortest <= sent_bytes <= unit.coverage.longest)
  })

  var found = List<Text>()
  if dead > 0 {
    found.push("for {dead} of {units.size} units, every logged chunk was lost")
  }

  if outside > 0 {
    found.push(
      "for {outside} of {units.size} units, the winner is outside the lengths in the link lines"
    )
  }

  found
}

// The device's fit, which counts as settled only if its units' fits are too.
fn overall_fit(fit: Fit, units: [Unit]) -> Fit {
  Fit { ..fit, is_settled: fit.is_settled and units.all(unit => unit.is_settled) }
}

// The unit that the goal picks out, if it picks one. That's the first in the table.
fn deciding_unit(units: [Unit], goal: Goal, update: Update, winner: Positive) -> Unit? {
  claim (result is not none) == (goal == :slowest)
  claim if result is some(unit) { identical(unit, slowest_first(units, update, winner)[0]) }

  if goal == :slowest { slowest_first(units, update, winner)[0] } else { none }
}

fn luck_warning(lines: Int) -> Text {
  "the slowest unit has only {lines} link lines, so the winner may follow its luck"
}

// The reasons to doubt a fleet's winner.
fn fleet_warnings(
  samples: Samples,
  fit: Fit,
  units: [Unit],
  sent_bytes: Positive,
  decider: Unit?,
) -> List<Text> {
  claim (fit.is_settled and every unit in units { unit.is_settled }) or result.has(unsettled)
  claim names_odd_lines(result, samples)

  // The device's own warnings come first, and one of luck comes last.
  spec overall = overall_fit(fit, units)
  spec others = warnings(samples, overall, sent_bytes) + unit_warnings(units, sent_bytes)
  claim warnings(samples, overall, sent_bytes) returns _
  claim if decider is some(unit) and unit.link == :own and unit.lines < 100 {
    identical(result, others + [luck_warning(unit.lines)])
  } else {
    identical(result, others)
  }

  var found =
    warnings(samples, overall_fit(fit, units), sent_bytes) + unit_warnings(units, sent_bytes)
  if decider is some(unit) and unit.link == :own and unit.lines < min_trusted_lines {
    found.push(luck_warning(unit.lines))
  }

  found
}

// Returns a device's parameters, its candidates, its units, the winner, and any advice and
// warnings.
fn fleet_tuning(
  samples: Samples,
  fit: Fit,
  update: Update,
  goal: Goal,
  current: Positive?,
) -> Text {
  proved require fit.model.is_sound()

  // All that follows the fit is for the device's units, and the size that the search found.
  spec all = fleet.units_of(samples, fit.model)
  spec best = search.winner_for_fleet(all, goal, update)
  spec picked = deciding_unit(all, goal, update, best)
  claim result == concat([
    parameters(fit),
    "\n",
    fleet_tables(all, update, best),
    fleet_current_lines(all, goal, update, best, current),
    warning_lines(fleet_warnings(samples, fit, all, min(best, update.patch_bytes), picked)),
  ])

  units = fleet.units_of(samples, fit.model)
  winner = search.winner_for_fleet(units, goal, update)
  tables = fleet_tables(units, update, winner)
  comparison = fleet_current_lines(units, goal, update, winner, current)
  decider = deciding_unit(units, goal, update, winner)
  doubts =
    warning_lines(fleet_warnings(samples, fit, units, min(winner, update.patch_bytes), decider))
  "{parameters(fit)}\n{tables}{comparison}{doubts}"
}
