// Proofs that the current size's line agrees with the table, and that it disturbs no other line.

part of report

// If the current size has a row, its line shows that row's time.
pub proof fn current_line_repeats_its_row(
  fitted: Model,
  update: Update,
  winner: Positive,
  pages: Positive,
  current: Positive,
) {
  require fitted.is_sound(),
    advice.can_use(update.device, winner),
    current == pages * update.device.page_bytes
  claim if candidate_row(fitted, update, pages, winner) returns row
      and current_lines(fitted, update, winner, current) returns lines {
    start = "current: ".bytes + row[1] + " bytes, expected time " + row[3] + "\n"
    lines.bytes[..start.size] == start
  }
}

// A fleet's shows both of that row's times.
pub proof fn fleet_current_line_repeats_its_row(
  units: [Unit],
  goal: Goal,
  update: Update,
  winner: Positive,
  pages: Positive,
  current: Positive,
) {
  require advice.can_use(update.device, winner), current == pages * update.device.page_bytes
  claim if fleet_row(units, update, pages, winner) returns row
      and fleet_current_lines(units, goal, update, winner, current) returns lines {
    start =
      "current: ".bytes + row[1] + " bytes, mean time " + row[2] + ", slowest time " + row[3] + "\n"
    lines.bytes[..start.size] == start
  }
}

// The current size doesn't decide whether a device is tuned, and adds nothing to one that isn't.
// For one that is, `tuning_text` claims that it only goes into its own two lines.
pub proof fn untuned_device_gets_no_advice(
  by_name: Map<Text, Samples>,
  name: Text,
  device: Device,
  request: Request,
) {
  claim if outcome(by_name, name, device, Request { ..request, current_bytes: none }) returns plain
      and outcome(by_name, name, device, request) returns advised {
    advised.is_tuned == plain.is_tuned and (plain.is_tuned or advised.text == plain.text)
  }
}
