// The reasons to doubt a winner. None of them changes a number, the advice or the exit code.

import ./devices { Positive }
import ./fleet { Unit }
import ./link_coverage { LinkCoverage }
import ./logs { Samples }
import ./odd_lines
import ./tuning { Tuning }

const unsettled = "the fit was still improving when its steps ran out"
const few_link_lines = "apart from the commonest length, there are fewer than 30 link lines"

fn stall_warning(kind: Str, micros: Int) -> Text {
  "one {kind} took {micros} us, over 10 times the others of its length"
}

// What the warnings ask of a device's lines. Unlike the tallies, it has no trace of their order.
type Evidence {
  erase_lengths: Int,
  write_lengths: Int,
  link_lengths: Int,
  link: LinkCoverage,
  erase_stall: Int?,
  write_stall: Int?,
  other_link_lines: Int,  // Those that aren't at the commonest length.
}

fn Evidence.new(samples: Samples) -> Evidence {
  Samples { erases, writes, transfers, units: _ } = samples
  Evidence {
    erase_lengths: erases.size,
    write_lengths: writes.size,
    link_lengths: transfers.size,
    link: LinkCoverage(transfers),
    erase_stall: odd_lines.longest_stall(erases),
    write_stall: odd_lines.longest_stall(writes),
    other_link_lines: odd_lines.lines_at_other_lengths(transfers),
  }
}

fn Evidence.warnings(self, is_settled: Bool, sent_bytes: Positive) -> List<Text> {
  var found = List<Text>()
  if not is_settled { found.push(unsettled) }
  for (kind, lengths) in [
    ("erase", @erase_lengths),
    ("write", @write_lengths),
    ("link", @link_lengths),
  ] {
    if lengths == 1 {
      found.push("the {kind} lines have one length, so no fixed part was fitted")
    }
  }

  if @link.is_none_lost { found.push("no logged chunk was lost") }
  if @link.is_all_lost { found.push("every logged chunk was lost") }
  if sent_bytes > @link.longest {
    found.push("the winner is longer than any chunk in the link lines")
  } else if sent_bytes < @link.shortest {
    found.push("the winner is shorter than any chunk in the link lines")
  }

  for (kind, stall) in [("erase", @erase_stall), ("write", @write_stall)] {
    if stall is some(micros) { found.push(stall_warning(kind, micros)) }
  }

  if 1 <= @other_link_lines <= 29 { found.push(few_link_lines) }
  found
}

// Whether the longest stall of each kind, and a shortage of link lines, each have their warning.
spec fn names_odd_lines(found: [Text], samples: Samples) -> Bool {
  if odd_lines.longest_stall(samples.erases) is some(micros)
      and not found.has(stall_warning("erase", micros)) {
    return false
  }

  if odd_lines.longest_stall(samples.writes) is some(micros)
      and not found.has(stall_warning("write", micros)) {
    return false
  }

  not (0 < odd_lines.lines_at_other_lengths(samples.transfers) < 30) or found.has(few_link_lines)
}

// Those that go by all the device's lines, for a winner whose longest chunk holds `sent_bytes`.
fn device_warnings(samples: Samples, is_settled: Bool, sent_bytes: Positive) -> List<Text> {
  claim is_settled or result.has(unsettled)
  claim names_odd_lines(result, samples)

  Evidence(samples).warnings(is_settled, sent_bytes)
}

// A shared unit isn't counted, since its model doesn't come from just its own lines.
fn unit_warnings(units: [Unit], sent_bytes: Positive) -> List<Text> {
  dead = units.count(unit => unit.link == :own and unit.coverage.is_all_lost)
  outside = units.count(unit => {
    unit.link == :own and not (unit.coverage.shortest <= sent_bytes <= unit.coverage.longest)
  })

  var found = List<Text>()
  if dead > 0 {
    found.push("for {dead} of {units.size} units, every logged chunk was lost")
  }

  if outside > 0 {
    found.push(
      "for {outside} of {units.size} units, the winner is outside the lengths in the link lines"
    )
  }

  found
}

// With fewer link lines than this, a unit may be the slowest by luck.
const min_trusted_lines = 100

fn may_be_unlucky(unit: Unit) -> Bool { unit.link == :own and unit.lines < min_trusted_lines }

fn luck_warning(lines: Int) -> Text {
  "the slowest unit has only {lines} link lines, so the winner may follow its luck"
}

// A device's or a fleet's warnings, in the order that they're printed.
pub fn about(samples: Samples, tuned: Tuning) -> List<Text> {
  spec are_all_settled = tuned.fit.is_settled and every unit in tuned.units { unit.is_settled }
  claim are_all_settled or result.has(unsettled)
  claim names_odd_lines(result, samples)

  // The device's own warnings come first, and one of luck comes last.
  spec sent = min(tuned.winner, tuned.update.patch_bytes)
  spec others = device_warnings(samples, are_all_settled, sent) + unit_warnings(tuned.units, sent)
  claim device_warnings(samples, are_all_settled, sent) returns _
  claim if tuned.goal == :slowest
      and tuned.ranked.first() is some(unit)
      and unit.link == :own
      and unit.lines < 100 {
    identical(result, others + [luck_warning(unit.lines)])
  } else {
    identical(result, others)
  }

  is_settled = tuned.fit.is_settled and tuned.units.all(unit => unit.is_settled)
  sent_bytes = tuned.update.longest_chunk(tuned.winner)
  var found =
    device_warnings(samples, is_settled, sent_bytes) + unit_warnings(tuned.units, sent_bytes)
  if tuned.goal == :slowest and tuned.ranked.first() is some(slowest) and may_be_unlucky(slowest) {
    found.push(luck_warning(slowest.lines))
  }

  found
}

proof fn same_device_warnings(a: Samples, b: Samples, is_settled: Bool, sent_bytes: Positive) {
  require a == b
  claim if device_warnings(a, is_settled, sent_bytes) returns x
      and device_warnings(b, is_settled, sent_bytes) returns y {
    identical(x, y)
  }

  // Each part of the Evidence is the same.
  odd_lines.same_stall(a.erases, b.erases)
  odd_lines.same_stall(a.writes, b.writes)
  odd_lines.same_other_lines(a.transfers, b.transfers)
  link_coverage.same_coverage(a.transfers, b.transfers)
}

// Equal tallies give the same warnings, whatever order they were made in.
pub proof fn same_warnings(a: Samples, b: Samples, tuned: Tuning) {
  require a == b
  claim if about(a, tuned) returns x and about(b, tuned) returns y { identical(x, y) }

  is_settled = tuned.fit.is_settled and every unit in tuned.units { unit.is_settled }
  same_device_warnings(a, b, is_settled, min(tuned.winner, tuned.update.patch_bytes))
}
