// Proofs that the order of the log lines doesn't change the report, and that a rejected line only
// changes the counts. The same used lines give the same tallies, though perhaps in another order,
// and nothing that's printed depends on that order.

part of report

spec fn used_lines(read: Logs) -> [List<u8>] {
  read.lines.filter(line => log_rules.is_used(line, read.devices))
}

spec fn use_same_lines(a: Logs, b: Logs) -> Bool {
  identical(a.devices, b.devices) and is_permutation(used_lines(a), used_lines(b))
}

proof fn own_lines_are_used(
  lines: [List<u8>],
  known: Map<Text, Device>,
  name: Text,
  kind: Kind,
  length: Positive,
) {
  claim identical(
    lines
      .filter(line => log_rules.is_used(line, known))
      .filter(line => log_rules.belongs_to(line, known, name, kind, length)),
    lines.filter(line => log_rules.belongs_to(line, known, name, kind, length)),
  )
}

proof fn one_tally(a: Tally?, b: Tally?, a_lines: [List<u8>], b_lines: [List<u8>]) {
  require logs.is_tally_of(a, a_lines), logs.is_tally_of(b, b_lines)
  require is_permutation(a_lines, b_lines)
  claim a == b
}

proof fn same_tally(a: Logs, b: Logs, name: Text, kind: Kind, length: Positive) {
  require use_same_lines(a, b)
  claim logs.tally_in(a.samples, name, kind, length) == logs.tally_in(b.samples, name, kind, length)

  own_lines_are_used(a.lines, a.devices, name, kind, length)
  own_lines_are_used(b.lines, b.devices, name, kind, length)
  one_tally(
    logs.tally_in(a.samples, name, kind, length),
    logs.tally_in(b.samples, name, kind, length),
    a.lines.filter(line => log_rules.belongs_to(line, a.devices, name, kind, length)),
    b.lines.filter(line => log_rules.belongs_to(line, b.devices, name, kind, length)),
  )
}

proof fn same_samples(a: Logs, b: Logs, name: Text) {
  require use_same_lines(a, b)
  claim (a.samples.get(name) else Samples {}) == (b.samples.get(name) else Samples {})

  prove every kind: Kind, length: Positive {
    logs.tally_in(a.samples, name, kind, length) == logs.tally_in(b.samples, name, kind, length)
  } by {
    same_tally(a, b, name, kind, length)
  }
}

proof fn same_counts(a: Logs, b: Logs) {
  require identical(a.devices, b.devices), is_permutation(a.lines, b.lines)
  claim a.used == b.used
  claim every reason: logs.Rejection { a.rejected(reason) == b.rejected(reason) }
  claim line_counts(a) == line_counts(b)
}

proof fn same_warnings(a: Samples, b: Samples, fit: Fit, sent_bytes: Positive) {
  require a == b
  claim identical(warnings(a, fit, sent_bytes), warnings(b, fit, sent_bytes))

  odd_lines.same_stall(a.erases, b.erases)
  odd_lines.same_stall(a.writes, b.writes)
  odd_lines.same_other_lines(a.transfers, b.transfers)
  prove identical(Coverage(a, sent_bytes), Coverage(b, sent_bytes))
}

proof fn same_tuning(a: Samples, b: Samples, fit: Fit, device: Device, patch_bytes: Positive) {
  require a == b, fit.model.is_sound()
  claim if tuning(a, fit, device, patch_bytes) returns x
      and tuning(b, fit, device, patch_bytes) returns y {
    x == y
  }

  prove every sent_bytes: Positive {
    identical(warnings(a, fit, sent_bytes), warnings(b, fit, sent_bytes))
  } by {
    same_warnings(a, b, fit, sent_bytes)
  }
}

proof fn same_outcome(
  a: Logs,
  b: Logs,
  name: Text,
  device: Device,
  patch_bytes: Positive,
  goal: Goal,
) {
  require use_same_lines(a, b)
  claim if outcome(a.samples, name, device, patch_bytes, goal) returns x
      and outcome(b.samples, name, device, patch_bytes, goal) returns y {
    x.text == y.text and x.is_tuned == y.is_tuned
  }

  same_samples(a, b, name)
  own_a = a.samples.get(name) else Samples {}
  own_b = b.samples.get(name) else Samples {}
  objective.same_objective(own_a, own_b)
  if Objective(own_a) returns whole and descent.fit(whole) returns fit {
    same_tuning(own_a, own_b, fit, device, patch_bytes)
  }
}

proof fn same_sections(a: Logs, b: Logs, patch_bytes: Positive, goal: Goal) {
  require use_same_lines(a, b)
  require every name, device in a.devices {
    outcome(a.samples, name, device, patch_bytes, goal) returns _
      and outcome(b.samples, name, device, patch_bytes, goal) returns _
  }

  claim sections(a.samples, a.devices.entry_list(), patch_bytes, goal)
    == sections(b.samples, b.devices.entry_list(), patch_bytes, goal)

  listed = a.devices.entry_list()
  prove every device in listed {
    outcome(a.samples, device.key, device.value, patch_bytes, goal).text
      == outcome(b.samples, device.key, device.value, patch_bytes, goal).text
  } by {
    same_outcome(a, b, device.key, device.value, patch_bytes, goal)
  }

  prove sections(a.samples, listed, patch_bytes, goal)
    == sections(b.samples, listed, patch_bytes, goal)
}

// Two runs that read the same lines, in any order, print the same report.
pub proof fn order_is_ignored(a: Logs, b: Logs, patch_bytes: Positive, goal: Goal) {
  require identical(a.devices, b.devices), is_permutation(a.lines, b.lines)
  require every name, device in a.devices {
    outcome(a.samples, name, device, patch_bytes, goal) returns _
      and outcome(b.samples, name, device, patch_bytes, goal) returns _
  }

  claim whole_text(a, patch_bytes, goal) == whole_text(b, patch_bytes, goal)

  same_counts(a, b)
  same_sections(a, b, patch_bytes, goal)
}

// A line that's rejected, wherever it comes, adds 1 to its reason's count and changes nothing else.
pub proof fn rejected_line_is_only_counted(
  a: Logs,
  b: Logs,
  at: Size,
  patch_bytes: Positive,
  goal: Goal,
) {
  require identical(a.devices, b.devices),
    at < a.lines.size,
    identical(b.lines, a.lines.without(at))
  require log_rules.rejection(a.lines[at], a.devices) is not none
  require every name, device in a.devices {
    outcome(a.samples, name, device, patch_bytes, goal) returns _
      and outcome(b.samples, name, device, patch_bytes, goal) returns _
  }

  claim a.used == b.used
  claim every reason: Rejection {
    a.rejected(reason)
      == b.rejected(reason) + Int(log_rules.rejection(a.lines[at], a.devices) == reason)
  }

  claim sections(a.samples, a.devices.entry_list(), patch_bytes, goal)
    == sections(b.samples, b.devices.entry_list(), patch_bytes, goal)

  // The rejected line was never among the used ones, which are all that a device's section reads.
  prove identical(used_lines(a), used_lines(b))

  same_sections(a, b, patch_bytes, goal)
}
