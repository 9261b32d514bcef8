// A fleet's table of units.

part of report

fn unit_row(tuned: Tuning, unit: Unit) -> List<Text> {
  // A row has its own unit's figures, at the fleet's winner and then at its own.
  spec fastest = search.winner_for_model(unit.model, tuned.update)
  spec sent_bytes = min(tuned.winner, tuned.update.patch_bytes)
  claim result.size == 7
  claim result[0] == printf.replace_control_chars(unit.name)
  claim result[1] == signed_decimal(unit.lines) and result[2] == unit.link.name
  claim result[3] == percent(unit.model.failure_probability(sent_bytes))
  claim result[4] == seconds(unit.model.update_micros(tuned.update, tuned.winner))
  claim result[5] == signed_decimal(fastest)
  claim result[6] == seconds(unit.model.update_micros(tuned.update, fastest))

  best = search.winner_for_model(unit.model, tuned.update)
  [
    printf.replace_control_chars(unit.name),
    "{unit.lines}",
    unit.link.name,
    percent(unit.model.failure_probability(tuned.update.longest_chunk(tuned.winner))),
    seconds(unit.model.update_micros(tuned.update, tuned.winner)),
    "{best}",
    seconds(unit.model.update_micros(tuned.update, best)),
  ]
}

fn unit_rows(tuned: Tuning) -> List<List<Text>> {
  // Below the headings, there's a row for each unit, slowest first.
  claim result.size == 1 + tuned.ranked.size
  claim every at in 1..result.size { result[at] == unit_row(tuned, tuned.ranked[at - 1]) }

  var rows: List<List<Text>> = [
    ["unit", "lines", "link", "P(lost)", "time", "best bytes", "best time"],
  ]

  for unit in tuned.ranked { rows.push(unit_row(tuned, unit)) }
  rows
}

// Only a fleet has this table, and the blank line below it.
fn unit_table(tuned: Tuning) -> Text {
  claim if tuned.units.is_empty() {
    result.is_empty()
  } else {
    result == aligned(unit_rows(tuned)).bytes + "\n"
  }

  if tuned.is_fleet() { "{aligned(unit_rows(tuned))}\n" } else { "" }
}
