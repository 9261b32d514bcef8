// Proofs that the order of the log lines doesn't change the report, and that a rejected line only
// changes the counts. The same used lines give the same tallies, though perhaps in another order,
// and nothing that's printed depends on that order.

part of report

spec fn used_lines(read: Logs) -> [List<u8>] {
  read.lines.filter(line => log_rules.is_used(line, read.devices))
}

spec fn use_same_lines(a: Logs, b: Logs) -> Bool {
  identical(a.devices, b.devices) and is_permutation(used_lines(a), used_lines(b))
}

proof fn own_lines_are_used(
  lines: [List<u8>],
  known: Map<Text, Device>,
  name: Text,
  kind: Kind,
  length: Positive,
) {
  claim identical(
    lines
      .filter(line => log_rules.is_used(line, known))
      .filter(line => log_rules.belongs_to(line, known, name, kind, length)),
    lines.filter(line => log_rules.belongs_to(line, known, name, kind, length)),
  )
}

proof fn one_tally(a: Tally?, b: Tally?, a_lines: [List<u8>], b_lines: [List<u8>]) {
  require logs.is_tally_of(a, a_lines), logs.is_tally_of(b, b_lines)
  require is_permutation(a_lines, b_lines)
  claim a == b
}

proof fn same_tally(a: Logs, b: Logs, name: Text, kind: Kind, length: Positive) {
  require use_same_lines(a, b)
  claim logs.tally_in(a.samples, name, kind, length) == logs.tally_in(b.samples, name, kind, length)

  own_lines_are_used(a.lines, a.devices, name, kind, length)
  own_lines_are_used(b.lines, b.devices, name, kind, length)
  one_tally(
    logs.tally_in(a.samples, name, kind, length),
    logs.tally_in(b.samples, name, kind, length),
    a.lines.filter(line => log_rules.belongs_to(line, a.devices, name, kind, length)),
    b.lines.filter(line => log_rules.belongs_to(line, b.devices, name, kind, length)),
  )
}

spec fn unit_lines(read: Logs, name: Text, unit: Text, length: Positive) -> [List<u8>] {
  read.lines.filter(line => log_rules.belongs_to_unit(line, read.devices, name, unit, length))
}

proof fn same_unit_tally(a: Logs, b: Logs, name: Text, unit: Text, length: Positive) {
  require is_permutation(unit_lines(a, name, unit, length), unit_lines(b, name, unit, length))
  claim logs.unit_tally_in(a.samples, name, unit, length)
    == logs.unit_tally_in(b.samples, name, unit, length)

  one_tally(
    logs.unit_tally_in(a.samples, name, unit, length),
    logs.unit_tally_in(b.samples, name, unit, length),
    unit_lines(a, name, unit, length),
    unit_lines(b, name, unit, length),
  )
}

// Whether two runs have the same tallies for a device's units, as claims see them.
spec fn have_same_unit_tallies(a: Samples, b: Samples, name: Text) -> Bool {
  a.has_real_units(name) and b.has_real_units(name) and every unit: Text, length: Positive {
    a.unit_tally(name, unit, length) == b.unit_tally(name, unit, length)
  }
}

proof fn has_same_unit(a: Samples, b: Samples, name: Text, unit: Text) {
  require have_same_unit_tallies(a, b, name), a.units.has(unit)
  claim b.units.has(unit) and a.units[unit] == b.units[unit]

  // A unit that isn't the bare name has a line in `a`, and so in `b`, which is then a fleet too.
  other = a.units.keys().first_where(key => key != name) else unit
  prove other != name and a.units.has(other)
  prove b.unit_tally(name, other, a.units[other].keys()[0]) is not none
  prove b.unit_tally(name, unit, a.units[unit].keys()[0]) is not none
}

proof fn same_device_maps(a: Samples, b: Samples) {
  require every kind: Kind, length: Positive { a.tally(kind, length) == b.tally(kind, length) }
  claim a.erases == b.erases and a.writes == b.writes and a.transfers == b.transfers
}

proof fn same_unit_maps(a: Samples, b: Samples, name: Text) {
  require have_same_unit_tallies(a, b, name)
  claim a.units == b.units

  prove every unit: Text { a.units.get(unit) == b.units.get(unit) } by {
    // Each run has every unit that the other has.
    if a.units.has(unit) { has_same_unit(a, b, name, unit) }
    if b.units.has(unit) { has_same_unit(b, a, name, unit) }
  }
}

proof fn same_samples(a: Logs, b: Logs, name: Text) {
  require use_same_lines(a, b)
  claim (a.samples.get(name) else Samples {}) == (b.samples.get(name) else Samples {})

  prove every kind: Kind, length: Positive {
    logs.tally_in(a.samples, name, kind, length) == logs.tally_in(b.samples, name, kind, length)
  } by {
    same_tally(a, b, name, kind, length)
  }

  own_a = a.samples.get(name) else Samples {}
  own_b = b.samples.get(name) else Samples {}
  prove every unit: Text, length: Positive {
    own_a.unit_tally(name, unit, length) == own_b.unit_tally(name, unit, length)
  } by {
    same_unit_tally(a, b, name, unit, length)
  }

  same_unit_maps(own_a, own_b, name)
  same_device_maps(own_a, own_b)
}

proof fn same_counts(a: Logs, b: Logs) {
  require identical(a.devices, b.devices), is_permutation(a.lines, b.lines)
  claim a.used == b.used
  claim every reason: logs.Rejection { a.rejected(reason) == b.rejected(reason) }
  claim line_counts(a) == line_counts(b)
}

proof fn same_text(a: Samples, b: Samples, tuned: Tuning, current: Positive?) {
  require a == b
  claim if tuning_text(a, tuned, current) returns x and tuning_text(b, tuned, current) returns y {
    x == y
  }

  warnings.same_warnings(a, b, tuned)
}

proof fn same_outcome(a: Logs, b: Logs, name: Text, device: Device, request: Request) {
  require use_same_lines(a, b)
  claim if outcome(a.samples, name, device, request) returns x
      and outcome(b.samples, name, device, request) returns y {
    x.text == y.text and x.is_tuned == y.is_tuned
  }

  same_samples(a, b, name)
  own_a = a.samples.get(name) else Samples {}
  own_b = b.samples.get(name) else Samples {}
  update = Update { device, patch_bytes: request.patch_bytes }
  tuning.same_tuning(own_a, own_b, update, request.goal)
  if tuning.tune(own_a, update, request.goal) returns tuned {
    same_text(own_a, own_b, tuned, request.current_bytes)
  }
}

proof fn same_sections(a: Logs, b: Logs, request: Request) {
  require use_same_lines(a, b)
  require every name, device in a.devices {
    outcome(a.samples, name, device, request) returns _
      and outcome(b.samples, name, device, request) returns _
  }

  claim sections(a.samples, a.devices.entry_list(), request)
    == sections(b.samples, b.devices.entry_list(), request)

  listed = a.devices.entry_list()
  prove every device in listed {
    outcome(a.samples, device.key, device.value, request).text
      == outcome(b.samples, device.key, device.value, request).text
  } by {
    same_outcome(a, b, device.key, device.value, request)
  }
}

// Two runs that read the same lines, in any order, print the same report.
pub proof fn order_is_ignored(a: Logs, b: Logs, request: Request) {
  require identical(a.devices, b.devices), is_permutation(a.lines, b.lines)
  require every name, device in a.devices {
    outcome(a.samples, name, device, request) returns _
      and outcome(b.samples, name, device, request) returns _
  }

  claim whole_text(a, request) == whole_text(b, request)

  same_counts(a, b)
  same_sections(a, b, request)
}

// A line that's rejected, wherever it comes, adds 1 to its reason's count and changes nothing else.
pub proof fn rejected_line_is_only_counted(a: Logs, b: Logs, at: Size, request: Request) {
  require identical(a.devices, b.devices),
    at < a.lines.size,
    identical(b.lines, a.lines.without(at))
  require log_rules.rejection(a.lines[at], a.devices) is not none
  require every name, device in a.devices {
    outcome(a.samples, name, device, request) returns _
      and outcome(b.samples, name, device, request) returns _
  }

  claim a.used == b.used
  claim every reason: Rejection {
    a.rejected(reason)
      == b.rejected(reason) + Int(log_rules.rejection(a.lines[at], a.devices) == reason)
  }

  claim sections(a.samples, a.devices.entry_list(), request)
    == sections(b.samples, b.devices.entry_list(), request)

  // The rejected line was never among the used ones, which are all that a device's section reads.
  prove identical(used_lines(a), used_lines(b))

  same_sections(a, b, request)
}

// If a unit has the same link lines in two runs, it has the same own link model in both, or none.
// The other lines, and so the device's fits, may be anything.
pub proof fn other_units_are_ignored(
  a: Logs,
  b: Logs,
  name: Text,
  unit: Text,
  a_pooled: Model,
  b_pooled: Model,
) {
  require a_pooled.is_sound(), b_pooled.is_sound()
  require a.samples.has(name) and a.samples[name].units.has(unit)
  require b.samples.has(name) and b.samples[name].units.has(unit)
  require every length: Positive {
    is_permutation(unit_lines(a, name, unit, length), unit_lines(b, name, unit, length))
  }

  claim if Unit(unit, a.samples[name].units[unit], a_pooled) returns x
      and Unit(unit, b.samples[name].units[unit], b_pooled) returns y {
    x.link == y.link and (x.link == :shared or identical(x.model.hazard, y.model.hazard))
  }

  own_a = a.samples[name].units[unit]
  own_b = b.samples[name].units[unit]
  prove every length: Positive { own_a.get(length) == own_b.get(length) } by {
    same_unit_tally(a, b, name, unit, length)
  }

  fleet.same_unit(unit, own_a, own_b, a_pooled, b_pooled)
}
