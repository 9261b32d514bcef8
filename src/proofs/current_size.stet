// Proofs that the current size's line agrees with the table, and that it disturbs no other line.

part of report

// If the current size has a row, its line shows that row's time, or for a fleet both its times.
pub proof fn current_line_repeats_its_row(tuned: Tuning, pages: Positive, current: Positive) {
  require current == pages * tuned.update.device.page_bytes
  claim if candidate_row(tuned, pages) returns row and current_lines(tuned, current) returns lines {
    times = if tuned.units.is_empty() {
      "expected time ".bytes + row[3]
    } else {
      "mean time ".bytes + row[2] + ", slowest time " + row[3]
    }

    start = "current: ".bytes + row[1] + " bytes, " + times + "\n"
    lines.bytes[..start.size] == start
  }
}

// The current size doesn't decide whether a device is tuned, and adds nothing to one that isn't.
// For one that is, `tuning_text` claims that it only goes into its own two lines.
pub proof fn untuned_device_gets_no_advice(
  by_name: Map<Text, Samples>,
  name: Text,
  device: Device,
  request: Request,
) {
  claim if outcome(by_name, name, device, Request { ..request, current_bytes: none }) returns plain
      and outcome(by_name, name, device, request) returns advised {
    advised.is_tuned == plain.is_tuned and (plain.is_tuned or advised.text == plain.text)
  }
}
