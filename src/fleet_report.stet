// What's printed for a device whose link lines name units.

part of report

// With fewer link lines than this, a unit may be the slowest by luck.
const min_trusted_lines = 100

fn fleet_row(units: [Unit], update: Update, pages: Positive, winner: Positive) -> List<Text> {
  // A row has its own size's times, and a star only if that size is the winner.
  spec size = pages * update.device.page_bytes
  claim result.size == if size == winner { 5 } else { 4 }
  claim result[0] == signed_decimal(pages) and result[1] == signed_decimal(size)
  claim result[2] == seconds(fleet.times(units, update, size).mean)
  claim result[3] == seconds(fleet.times(units, update, size).slowest)
  claim if size == winner { result[4] == "*" }

  bytes = pages * update.device.page_bytes
  Times { mean, slowest } = fleet.times(units, update, bytes)
  var row: List<Text> = ["{pages}", "{bytes}", seconds(mean), seconds(slowest)]
  if bytes == winner { row.push("*") }
  row
}

fn fleet_rows(units: [Unit], update: Update, winner: Positive) -> List<List<Text>> {
  // Below the headings, there's a row for each candidate, in order.
  claim result.size == 1 + search.max_pages(update)
  claim every pages in 1..result.size { result[pages] == fleet_row(units, update, pages, winner) }

  var rows: List<List<Text>> = [["pages", "bytes", "mean time", "slowest time"]]
  for done in 0..search.max_pages(update) { rows.push(fleet_row(units, update, done + 1, winner)) }

  rows
}

fn unit_row(tuned: Tuning, unit: Unit) -> List<Text> {
  // A row has its own unit's figures, at the fleet's winner and then at its own.
  spec fastest = search.winner_for_model(unit.model, tuned.update)
  spec sent_bytes = min(tuned.winner, tuned.update.patch_bytes)
  claim result.size == 7
  claim result[0] == printf.replace_control_chars(unit.name)
  claim result[1] == signed_decimal(unit.lines) and result[2] == unit.link.name
  claim result[3] == percent(unit.model.failure_probability(sent_bytes))
  claim result[4] == seconds(unit.model.update_micros(tuned.update, tuned.winner))
  claim result[5] == signed_decimal(fastest)
  claim result[6] == seconds(unit.model.update_micros(tuned.update, fastest))

  best = search.winner_for_model(unit.model, tuned.update)
  [
    printf.replace_control_chars(unit.name),
    "{unit.lines}",
    unit.link.name,
    percent(unit.model.failure_probability(tuned.update.longest_chunk(tuned.winner))),
    seconds(unit.model.update_micros(tuned.update, tuned.winner)),
    "{best}",
    seconds(unit.model.update_micros(tuned.update, best)),
  ]
}

fn unit_rows(tuned: Tuning) -> List<List<Text>> {
  // Below the headings, there's a row for each unit, slowest first.
  claim result.size == 1 + tuned.ranked.size
  claim every at in 1..result.size { result[at] == unit_row(tuned, tuned.ranked[at - 1]) }

  var rows: List<List<Text>> = [
    ["unit", "lines", "link", "P(lost)", "time", "best bytes", "best time"],
  ]

  for unit in tuned.ranked { rows.push(unit_row(tuned, unit)) }
  rows
}

// Only a fleet has this table, and the blank line below it.
fn unit_table(tuned: Tuning) -> Text {
  claim if tuned.units.is_empty() {
    result.is_empty()
  } else {
    result == aligned(unit_rows(tuned)).bytes + "\n"
  }

  if tuned.is_fleet() { "{aligned(unit_rows(tuned))}\n" } else { "" }
}

fn fleet_winner_line(times: Times, device: Device, winner: Positive) -> Text {
  proved require winner % device.page_bytes == 0
  claim result
    == "winner: ".bytes
      + signed_decimal(winner)
      + " bytes ("
      + (winner / device.page_bytes).with_noun("page", "pages")
      + "), mean time "
      + seconds(times.mean)
      + ", slowest time "
      + seconds(times.slowest)
      + "\n"

  pages = device.pages_for(winner).with_noun("page", "pages")
  mean = seconds(times.mean)
  slowest = seconds(times.slowest)
  "winner: {winner} bytes ({pages}), mean time {mean}, slowest time {slowest}\n"
}

// The two lines on the size that's in use today, if it was given.
fn fleet_current_lines(
  units: [Unit],
  goal: Goal,
  update: Update,
  winner: Positive,
  current: Positive?,
) -> Text {
  proved require advice.can_use(update.device, winner)

  // The times are those that a row for that size has, and the advice goes by the goal's.
  claim if current is some(size) {
    now = fleet.times(units, update, size)
    least = fleet.times(units, update, winner).of_goal(goal)
    result
      == "current: ".bytes
        + signed_decimal(size)
        + " bytes, mean time "
        + seconds(now.mean)
        + ", slowest time "
        + seconds(now.slowest)
        + "\n"
        + advice_line(
          update.device,
          Choice { bytes: winner, micros: least },
          Choice { bytes: size, micros: now.of_goal(goal) },
        )
  } else {
    result.is_empty()
  }

  bytes = current else return ""
  times = fleet.times(units, update, bytes)
  today = Choice { bytes, micros: times.of_goal(goal) }
  best = Choice { bytes: winner, micros: fleet.times(units, update, winner).of_goal(goal) }

  mean = seconds(times.mean)
  slowest = seconds(times.slowest)
  verdict = advice_line(update.device, best, today)
  "current: {bytes} bytes, mean time {mean}, slowest time {slowest}\n{verdict}"
}

// A shared unit isn't counted, since its model doesn't come from just its own lines.
fn unit_warnings(units: [Unit], sent_bytes: Positive) -> List<Text> {
  dead = units.count(unit => unit.link == :own and unit.coverage.is_all_lost)
  outside = units.count(unit => {
    unit.link == :own and not (unit.coverage.shortest <= sent_bytes <= unit.coverage.longest)
  })

  var found = List<Text>()
  if dead > 0 {
    found.push("for {dead} of {units.size} units, every logged chunk was lost")
  }

  if outside > 0 {
    found.push(
      "for {outside} of {units.size} units, the winner is outside the lengths in the link lines"
    )
  }

  found
}

fn may_be_unlucky(unit: Unit) -> Bool { unit.link == :own and unit.lines < min_trusted_lines }

fn luck_warning(lines: Int) -> Text {
  "the slowest unit has only {lines} link lines, so the winner may follow its luck"
}
